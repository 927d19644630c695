# Notes

## Open questions for the owner
- **Should a shelter be told when corrected rules reject a carrier that it has?** Taken as no, since
  the ticket leaves it released. Nothing points it out, so the cook has to think of a RECALL.
- **May readings and releases be refused sooner, as well as new batches?** Taken as yes. Otherwise
  they could use up the memory that a large RECALL needs. The food on hand still gets 5% of the
  limit.

## Rules that must always hold
1. Mixing food never extends the time left on any part of it.
2. Splitting a batch preserves its portion count and history.
3. A batch marked for discard can never be released, even after it is reheated.
4. No food is released that wasn't cooked through, or that has run out of time.
5. A batch takes only the steps that its history and the kitchen's rules allow.
6. No portion appears or vanishes: each is on hand, released or thrown out.
7. A step that was answered with OK is never lost, even in a power cut.
8. Food that can't be marked for lack of room can't be released.
9. After a start, no food moves on or goes out until a cook has said how long the server was off.
10. RESUME never gives food more time, and never undoes a mark.
11. Once a RECALL is answered OK, no food that it reaches can ever be released.
12. Every batch of that food which went out stays on the board until its shelter has been told.
13. TRACE lists exactly a batch's ends, and RECALL marks or recalls nothing else.
14. Apart from its recall, its call and its return, a batch that has left the kitchen never changes.
15. Coming back never restarts a batch's clocks, and loses none of its history.
16. A returned batch's portions are counted once, and no longer as released.
17. No food is released on the strength of a reading, or a number of coolings, that the rules now in
    force reject, within the limits that README.md gives.
18. An honestly answered restart, with the same rules and a true clock, costs no good food.
19. Food running out of time never stops a cook from discarding or recalling another batch.

## Other rules that a user would notice
- The holding rules are one JSON file, in Celsius and minutes, with one set for every dish.
- There is no sign-in. Anyone who can reach the address can record any step.
- Time has run out at the very moment of the limit. Time left is shown rounded down to a minute.
- A step goes by the latest reading, and a mistyped one can't be taken back.
- Hot or cold food that's found outside its temperature may be served for what's left of the serving
  time, counted from its last good reading. It can't be reheated or chilled again.
- A missed check alone doesn't condemn food. The board asks for one, and stops listing it to serve.
- DISCARD marks only the batch that's named. It's refused for one that was split, mixed or released,
  says where the food went, and suggests RECALL.
- RECALL leaves an end that's already marked, out of time, thrown out or recalled as it is, with its
  first reason and no new entry. It recalls a released one even if its time has run out.
- TRACE counts a marked batch's portions as on hand, and a recalled one's as released.
- A recalled batch isn't on hand, so it doesn't count toward the 5,000 or keep a wait going. Its
  line shows no time left, and the note of its call is only in its history. Any step on it but
  RECALL, CALLED and RETURN gets "ERR gone".
- A recalled carrier that comes back still needs its call. If its shelter hasn't been told, it stays
  among the board's calls until CALLED, even once it's thrown out.
- CALLED gets "ERR order" for any batch that isn't waiting for a call.
- The calls on the board are in order of shelter, ignoring ASCII letter case, and then of number.
- A marked batch refuses everything but DUMPED, including readings. Only a marked batch can be
  dumped.
- Only batches at the same stage may be mixed.
- A mixture takes the earliest of its parts' clocks, their worst reading, and their most coolings.
- Hot, cooling and cold batches each need a fresh reading before they're mixed.
- A mixture that would be out of time at once is refused, and its parts stay as they were.
- Cooling food that warms past the first step's temperature again is back under that step's limit.
- A batch is released, marked or mixed whole. To use part of one, split it first.
- A released batch can't be marked while it's out. Until it's recalled or returned, it's off the
  board, and SHOW still counts its time down.
- A batch that comes back out of time is marked for the limit that it reached first, under the rules
  that it left with or those in force. Its history has the return, and then the mark. If it was
  recalled as well, its line gives both reasons.
- A batch that comes back in time goes by the rules in force from then on. A later RECALL marks it,
  and asks for no call to a shelter that it has come back from.
- RETURN gets "ERR order" for a batch that isn't out, even with 5,000 on hand. It makes no new
  batch, so it still works when there's no memory for OPEN.
- The board asks for a check of hot or cold food when the stage's interval has passed, or when its
  reading doesn't meet the rules. Food that's cooking, cooling or reheating is to be moved on if a
  fresh reading shows that it has reached its temperature. It's to be checked if that reading is no
  longer fresh, if the interval has passed, or if it's within `fresh_reading_minutes` of its limit.
  Ties go by batch number.
- A history is in UTC, grouped by batch, in pages of 200 entries of which the first is the latest.
- Changed rules apply to all food on hand from the next start. What had run out of time under the
  old ones, by the server's own count, stays marked. A batch that the new rules both reject and
  leave without time is marked as not meeting them, unless it's a carrier that comes back.
- A reading that ended hot or cold holding isn't judged again, as the food wasn't held on it.
- Time passes while the server is off. If the machine's clock is set back while it runs, the food's
  clocks carry on, even while nothing can be saved. If it's set forward, they jump with it, as
  that looks just like a machine that slept. So setting it a day back and then right again marks all
  hot food.
- Putting right a clock that started behind the last save counts as a jump forward too, even before
  RESUME. So if a machine starts in 1970 and its clock is then set, all of its food is marked.
  A batch that's opened afterward gets its full time, however many jumps there have been.
- While the server waits for RESUME, OPEN, TEMP, STAGE, SPLIT, MIX, RELEASE and RETURN get
  "ERR resume", even if nothing can be saved. BOARD, SHOW, HISTORY and TRACE begin with a warning,
  and so does the reply to a RECALL that leaves the wait going. Food that's "due for DISCARD"
  doesn't keep it going. At any other time, RESUME gets "ERR order".
- A carrier keeps a wait going for as long as SHOW gives it time, which is by the rules that it left
  with.
- RESUME adds the cook's figure to the history of each usable batch, with `90m` shown as 1h30m. A
  figure needs its unit, and minutes that follow hours are under 60, so `9h5m` is taken, and `9`,
  `9h05` and `9h75m` aren't.
- While nothing can be saved, steps are refused and reports go on. A report shows only saved marks.
  Food that's out of time but not yet marked is on the board to discard, as "due for DISCARD".
- If the disk hangs, steps wait for it, but a report waits 2 seconds at most. So it can call a batch
  "due for DISCARD" while a step that was taken in time is still being saved. That step stands.
- The server starts on a full disk if the rules haven't changed. It can't on one that fails its
  syncs.
- As memory fills, OPEN, SPLIT and MIX are refused first, with "ERR full", and the rest is kept for
  the food on hand. If that runs out too, DISCARD and RECALL have a reserve, which RELEASE, RETURN,
  RESUME and CALLED can't use. They get "ERR unsaved". README.md has the figures.
- Recalls of many thousands can use up that reserve, and then only a small change is saved. A RECALL
  that changes 20 batches is, and one that changes 50 gets "ERR unsaved". Nothing can be released by
  then, and the cook can recall a pot's ends one at a time.
- The marks of food that has run out of time are no part of a DISCARD's or a RECALL's change. While
  there's no room for them, that food is "due for DISCARD", even after a RECALL that reaches it, and
  every step on it is refused.
- While it runs, a RECALL needs free memory, about 6 KB for each end with the longest names, and it
  may take 10 seconds (150,000 ends took 5). Past either limit, the connection is closed.
- Records are kept for ever, and all in memory, at about 400 bytes a batch and more for each
  reading. Only more memory or a new data folder makes room.
- Commands may be in any letter case, and blank lines are ignored. A connection is closed if its
  first line isn't a command, if a line is over 2,048 bytes, or after 12 idle hours.
- There may be 5,000 batches on hand, of up to 1,000,000 portions each. Temperatures are from -40 to
  110C, to a tenth. Names, reasons and notes are up to 120 bytes.
