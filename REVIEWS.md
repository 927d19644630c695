# Reviews

## 2027-01-07, of 1648a4d

Two bugs, both on a server that's short of memory. I found none with memory to spare.

**Tried on the built server:** odd numbers, temperatures and names, and a line that's cut off; the
cooling, holding and serving limits, with RESUME to pass the time; returns with recalls, waits,
changed rules and the previous build's data; 16 cooks releasing and returning through a recall, and
then a kill; 5,000 on hand, a mixture of 400, and 300 round trips of one carrier; a second server on
the same folder, a linked folder, a journal that's damaged or cut short, and writes that fail for a
while; and memory limits from 48M to 256M. **In the simulator:** clocks that stop or are reset.

### Bugs
"Fill the memory" means `fill_memory` in test/harness.stet, which splits and mixes another pot until
`ERR full`. The rules are the example's, unless it says otherwise.

1. **With many batches on hand and memory at 70%, commands lose the connection, and a restart locks
   the kitchen.**
   - Input: with `STET_MEMORY=48M`, send `OPEN 4500 stew`, `TEMP 1 90`, `STAGE 1 serving` and
     `SPLIT 1 900 900 900 900 900`, and split each of #2 to #6 into single portions. Fill the memory
     from #4507. Send `BOARD`. Restart with the same limit, and send `RESUME 0m`, `DISCARD 8 glass`,
     `RECALL 9 glass`, `BOARD` and `HELP`.
   - Right: each gets OK. NOTES.md allows 5,000 on hand, and says that at 70% only OPEN, SPLIT and
     MIX are refused, while "the rest is kept for the food on hand". Even when nothing can be saved,
     "steps are refused and reports go on".
   - Seen: every one of those reset the connection with no reply, and the log said "task stopped:
     Memory". Waiting a minute didn't help, nor did more restarts, so the wait for RESUME can't be
     ended. BOARD came back with a higher limit. At 64M only RESUME was lost. At 128M and 256M, or
     at 48M with 1,000 on hand, the commands were answered.

2. **Once memory is full, food that runs out of time stops every DISCARD and RECALL, however
   small.**
   - Input: with `STET_MEMORY=48M` and a serving time of 3 minutes, send `OPEN 100 stew`,
     `TEMP 1 90` and `STAGE 1 serving`, and split #1 into single portions. Send `OPEN 40 rice`,
     `TEMP 102 90`, `STAGE 102 hot` and `SPLIT 102 10 10 10 10`. Move #103 and #104 to serving,
     release both to North, and send `OPEN 5 soup`. Fill the memory from #108, and repeat
     `TEMP 107 50` until it stays at `ERR unsaved`, as slow/reserve.stet does. `RECALL 103 glass`
     and `DISCARD 105 glass` get OK. Wait until the stew's time is up, and send `RECALL 104 glass`
     and `DISCARD 106 glass`.
   - Right: both get OK, as the first two did. Each names one batch, and the reserve is nearly
     unused. NOTES.md gives them that reserve, and it and README.md tell a cook whose recall is too
     large to "recall its ends one at a time".
   - Seen: both got `ERR unsaved`, and again a minute later. The board had no call for #104, and
     listed #106 under SERVE, though releases were refused too. With 40 portions of stew in place of
     100, both got OK. In a like run, a restart let them through.

### For the owner to decide
README.md or NOTES.md allows each of these. I saw each one, and each could hurt.

1. **A restart of a second can cost all of the food that's on the road.** Release every carrier,
   restart cleanly on a true clock, and send `OPEN 20 rice`. `RETURN 2 road closed` then marks #2,
   though SHOW has just given it 3h59m. The cook can't head that off: `RESUME 0m` gets `ERR order:`,
   and neither BOARD nor OPEN warns. The ticket marks a return only if its time has run out. This is
   the second open question in NOTES.md.
2. **A carrier that's out can be shown with time that it doesn't have, and no warning.** After a
   start with no usable batch on hand, or once the last is discarded, `RESUME 9h` gets `ERR order:`.
   If the clock stood still, SHOW and TRACE go on saying "released to North school, 3h59m left", and
   a cook may pass that on to the shelter. They also ignore rules that have since been tightened.
3. **RESUME can count from an earlier stop than the one that it asks about.** Release the only
   batch, and cut the power twice with the clock standing still. The first start asks nothing. After
   the second, RETURN asks "how long ago the server stopped". A cook who answers `RESUME 5m` can
   release the food with 3h54m left, however long the first cut was. Only README.md says to count
   from the first stop.
4. **Food that was "due for DISCARD" can go out after an honest RESUME.** The disk is full for five
   hours, and SHOW says that the pot's time has run out. The power fails, and the machine starts
   with its clock back at the last save. After `RESUME 5m`, RELEASE gets OK, with 3h54m left.
5. **A line that names two carriers can get OK and act on one.** `RELEASE 2 3 North school` sends #2
   to "3 North school", and keeps #3 on hand. If both really went, a RECALL asks for no call about
   #3. After `DISCARD 3 and 4 glass` or `DISCARD 2 3-4 glass`, `RELEASE 4 W` gets OK.

Already settled by the owner, and as described: anyone who can connect can record any step, and
putting a wrong clock right can mark good food.
