# Notes

## Rules that must always hold
1. Mixing food never extends the time left on any part of it.
2. Splitting a batch preserves its portion count and history.
3. A batch marked for discard can never be released, even after it is reheated.
4. A batch takes only the steps that its history and the kitchen's rules allow. So no food is
   released that wasn't cooked through, that has run out of time, or that the rules now in force
   reject for a reading or its number of coolings, within the limits that README.md gives.
5. No portion appears or vanishes. Each is counted once, as on hand, released or thrown out.
6. A step that was answered with OK is never lost, even in a power cut.
7. Food that can't be marked for lack of room can't be released, and food running out of time never
   stops a cook from discarding or recalling another batch.
8. After a start, no food moves on or goes out until a cook has said how long the server was off.
9. RESUME never gives food more time, and never undoes a mark. Answered honestly, with the same
   rules and a true clock, it costs no good food.
10. TRACE lists exactly a batch's ends, and RECALL marks or recalls nothing else.
11. Once a RECALL is answered OK, no food that it reaches can ever be released, and each batch of
    that food which was then out stays on the board until its shelter has been told.
12. A batch that has left the kitchen changes only by its recall, its call and its return. Coming
    back never restarts its clocks, and loses none of its history.

## Other rules that a user would notice

### Lines and limits
- Commands may be in any letter case, and blank lines are ignored. A connection is closed if its
  first line isn't a command, if a line is over 2,048 bytes, or after 12 idle hours.
- There may be 5,000 batches on hand, of up to 1,000,000 portions each. Temperatures are from -40 to
  110C, to a tenth. Names, reasons and notes are up to 120 bytes.

### Steps
- One set of holding rules covers every dish.
- Time has run out at the very moment of the limit. Time left is shown rounded down to a minute.
- A step goes by the latest reading, and a mistyped one can't be taken back. So cooling food that
  warms past the first step's temperature again is back under that step's limit.
- Hot or cold food that's found outside its temperature may be served for what's left of the serving
  time, counted from its last good reading. It can't be reheated or chilled again. Changed rules
  don't judge the bad reading, as the food wasn't held on it.
- A batch is released, marked or mixed whole. To use part of one, split it first.
- A mixture takes the earliest of its parts' clocks, their worst reading, and their most coolings.
  One that would be out of time at once is refused, and its parts stay as they were.
- DISCARD is refused for a batch that was split, mixed or released. The reply says where the food
  went, and suggests RECALL.
- A marked batch refuses every step but DUMPED, including readings. Only a marked batch can be
  dumped.
- A batch that changed rules both reject and leave without time is marked as not meeting them,
  unless it's a carrier that comes back.

### Carriers, recalls and calls
- A released batch is off the board, and SHOW still counts its time down.
- A batch that comes back out of time is marked for the limit that it reached first. Its history has
  the return, and then the mark. If it was recalled as well, its line gives both reasons.
- RETURN gets "ERR order" for a batch that isn't out, even with 5,000 on hand, and CALLED gets it
  for any batch that isn't waiting for a call.
- RECALL leaves an end that's already marked, out of time, thrown out or recalled with its first
  reason. It recalls a released one even if its time has run out.
- A recalled batch isn't on hand, so it doesn't count toward the 5,000. Its line shows no time left,
  and the note of its call is only in its history. Any step on it but RECALL, CALLED and RETURN gets
  "ERR gone".

### Reports
- The board asks for a check of hot or cold food when the stage's interval has passed, or when its
  reading doesn't meet the rules. Food that's cooking, cooling or reheating is to be moved on if a
  fresh reading shows that it has reached its temperature. It's to be checked if that reading is no
  longer fresh, if the interval has passed, or if it's within `fresh_reading_minutes` of its limit.
- The order of the board's calls ignores ASCII letter case in a shelter's name.
- TRACE counts a marked batch's portions as on hand, and a recalled one's as released.
- A history is in UTC, grouped by batch, in pages of 200 entries of which the first is the latest.

### The clock and the wait for RESUME
- Time passes while the server is off. If the machine's clock is set back while it runs, the food's
  clocks carry on, even while nothing can be saved. If it's set forward, they jump with it, as that
  looks just like a machine that slept. So setting it a day back and then right again marks all hot
  food, and putting right a clock that started in 1970 marks all food, even before RESUME.
- A step that has to wait for RESUME gets "ERR resume", even if nothing can be saved. During the
  wait, BOARD, SHOW, HISTORY and TRACE begin with a warning, and so does the reply to a RECALL that
  leaves it going. At any other time, RESUME gets "ERR order".
- Food that's "due for DISCARD" doesn't keep a wait going. A carrier does for as long as SHOW gives
  it time, which is by the rules that it left with.
- RESUME adds the cook's figure to the history of each usable batch, with `90m` shown as 1h30m. A
  figure needs its unit, and minutes that follow hours are under 60, so `9h5m` is taken, and `9`,
  `9h05` and `9h75m` aren't.

### When the disk fails or memory is short
- While nothing can be saved, steps are refused and reports go on. A report shows only saved marks.
  Food that's out of time but has no mark yet is on the board as "due for DISCARD", even after a
  RECALL that reaches it, and every step on it is refused.
- If the disk hangs, steps wait for it, but a report waits 2 seconds at most. So it can call a batch
  "due for DISCARD" while a step that was taken in time is still being saved. That step stands.
- The server starts on a full disk if the rules haven't changed. It can't on one that fails its
  syncs.
- Records are kept for ever, at about 400 bytes a batch and more for each reading. Only more memory
  or a new data folder makes room.
- Recalls of many thousands can use up the memory that's kept for marks, and then only a small
  change is saved. A RECALL that changes 20 batches is, and one that changes 50 gets "ERR unsaved".
  Nothing can be released by then.
- While it runs, a RECALL needs free memory, about 6 KB for each end with the longest names, and it
  may take 10 seconds (150,000 ends took 5). Past either limit, the connection is closed.
