# Notes

## Open questions for the owner
- **What form do the kitchen's holding rules take?** SPEC.md doesn't say. They are a JSON file of
  temperatures in Celsius and times in minutes, with one set for every dish.
- **May batches at different stages be mixed?** Taken as no, since hot stew poured on chilled stew
  is at neither stage.
- **May hot or cold food that's found outside its temperature be rescued?** Taken as: it may be
  served for what's left of the serving time, counted from its last good reading, but it can't be
  reheated or chilled again.
- **Who may connect?** SPEC.md names no accounts, so there is no sign-in. Anyone who can reach the
  address can record any step.
- **Should a missed check alone condemn food?** Taken as no. The board asks for a check and stops
  listing the batch to serve. A move, or mixing hot, cooling or cold food, needs a fresh reading.
- **Does the kitchen's machine keep time while it's off?** Taken as yes. If it comes back with its
  clock slow, but no more than a minute before the last save, the server can't tell, and that much
  time goes uncounted. A machine with no clock battery often starts at just the time it stopped, so
  food that stood all night could be released. The same goes for a clock that was set back while
  nothing could be saved, so food that was "due for DISCARD" can be usable after a restart. The
  alternative is to have a cook confirm the time at each start with food on hand.
- **Should a jump forward of the clock count against food?** Taken as yes, since it looks just like
  a machine that slept. So setting the clock a day back and then right again marks all hot food.
- **Should DISCARD reach other batches?** Taken as no. It's refused for a pot that was split or
  mixed, and says where the food went.
  The alternative is a recall, which marks all that came from a pot and lists what was released.
- **How long must records be kept?** Taken as for ever, and they're all in memory, at about 400
  bytes a batch and more for each reading. A terminal that splits and mixes without end can add some
  6 MB a second, and only more memory or a new data folder then makes room. The alternatives are to
  drop old records, or to read them from the disk.

## Rules that must always hold
1. Mixing food never extends the time left on any part of it.
2. Splitting a batch preserves its portion count and history.
3. A batch marked for discard can never be released, even after it is reheated.
4. No food is released that wasn't cooked through, or that has run out of time.
5. A batch takes only the steps that its history and the kitchen's rules allow.
6. No portion appears or vanishes: each is on hand, released or thrown out.
7. A step that was answered with OK is never lost, even in a power cut.
8. Food that can't be marked for lack of room can't be released.

## Other rules that a user would notice
- Time has run out at the very moment of the limit. Time left is shown rounded down to a minute.
- Only the latest reading counts, and a mistyped one can't be taken back.
- A marked batch refuses everything but DUMPED, including readings. Only a marked batch can be dumped.
- A mixture takes the earliest of its parts' clocks, their worst reading, and their most coolings.
- Hot, cooling and cold batches each need a fresh reading before they're mixed.
- A mixture that would be out of time at once is refused, and its parts stay as they were.
- Cooling food that warms past the first step's temperature again is back under that step's limit.
- A batch is released, marked or mixed whole. To use part of one, split it first.
- A released batch is off the board and can't be marked, but SHOW still counts its time down.
- The board asks for a check of hot or cold food when the stage's interval has passed, or when its
  reading doesn't meet the rules. Food that's cooking, cooling or reheating is to be moved on if a
  fresh reading shows that it has reached its temperature. It's to be checked if that reading is no
  longer fresh, if the interval has passed, or if it's within `fresh_reading_minutes` of its limit.
  Ties go by batch number.
- A history is in UTC, grouped by batch, in pages of 200 entries of which the first is the latest.
- Changed rules apply to all food on hand from the next start. What had run out of time under the
  old ones stays marked.
- Time passes while the server is off. If the machine's clock is set back while it runs, the food's
  clocks carry on, even while nothing can be saved. If it's set forward, they jump with it.
- With usable food on hand, the server won't start on a clock that's over a minute behind its last
  save, unless it's given `--trust-clock`. The time that it was off then goes uncounted.
- While nothing can be saved, steps are refused and reports go on. A report shows only saved marks.
  Food that's out of time but not yet marked is on the board to discard, as "due for DISCARD".
- If the disk hangs, steps wait for it, but a report waits 2 seconds at most. So it can call a batch
  "due for DISCARD" while a step that was taken in time is still being saved. That step stands.
- The server starts on a full disk if the rules haven't changed. It can't on one that fails its
  syncs.
- Once the records take 70% of the server's memory, OPEN, SPLIT and MIX are refused with "ERR full",
  and the rest is kept for the food on hand. If that runs out too, DISCARD has a small reserve,
  which RELEASE can't use.
- Commands may be in any letter case, and blank lines are ignored. A connection is closed if its
  first line isn't a command, if a line is over 2,048 bytes, or after 12 idle hours.
- There may be 5,000 batches on hand, of up to 1,000,000 portions each. Temperatures are from -40 to
  110C, to a tenth. Names and reasons are up to 120 bytes. Records are kept for ever.
