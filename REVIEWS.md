# Reviews

## 2027-01-07, of 1648a4d

Two bugs, both on a server that's short of memory. I found none with memory to spare.

**Tried on the built server:** odd numbers, temperatures and names, and a line that's cut off; the
cooling, holding and serving limits, with RESUME to pass the time; returns with recalls, waits,
changed rules and the previous build's data; 16 cooks releasing and returning through a recall, and
then a kill; 5,000 on hand, a mixture of 400, and 300 round trips of one carrier; a second server on
the same folder, a linked folder, a journal that's damaged or cut short, and writes that fail for a
while; and memory limits from 48M to 256M. **In the simulator:** clocks that stop or are reset.

### Bugs
"Fill the memory" means `fill_memory` in test/harness.stet, which splits and mixes another pot until
`ERR full`. The rules are the example's, unless it says otherwise.

1. **With many batches on hand and memory at 70%, commands lose the connection, and a restart locks
   the kitchen.**
   - Input: with `STET_MEMORY=48M`, send `OPEN 4500 stew`, `TEMP 1 90`, `STAGE 1 serving` and
     `SPLIT 1 900 900 900 900 900`, and split each of #2 to #6 into single portions. Fill the memory
     from #4507. Send `BOARD`. Restart with the same limit, and send `RESUME 0m`, `DISCARD 8 glass`,
     `RECALL 9 glass`, `BOARD` and `HELP`.
   - Right: each gets OK. NOTES.md allows 5,000 on hand, and says that at 70% only OPEN, SPLIT and
     MIX are refused, while "the rest is kept for the food on hand". Even when nothing can be saved,
     "steps are refused and reports go on".
   - Seen: every one of those reset the connection with no reply, and the log said "task stopped:
     Memory". Waiting a minute didn't help, nor did more restarts, so the wait for RESUME can't be
     ended. BOARD came back with a higher limit. At 64M only RESUME was lost. At 128M and 256M, or
     at 48M with 1,000 on hand, the commands were answered.

2. **Once memory is full, food that runs out of time stops every DISCARD and RECALL, however
   small.**
   - Input: with `STET_MEMORY=48M` and a serving time of 3 minutes, send `OPEN 100 stew`,
     `TEMP 1 90` and `STAGE 1 serving`, and split #1 into single portions. Send `OPEN 40 rice`,
     `TEMP 102 90`, `STAGE 102 hot` and `SPLIT 102 10 10 10 10`. Move #103 and #104 to serving,
     release both to North, and send `OPEN 5 soup`. Fill the memory from #108, and repeat
     `TEMP 107 50` until it stays at `ERR unsaved`, as slow/reserve.stet does. `RECALL 103 glass`
     and `DISCARD 105 glass` get OK. Wait until the stew's time is up, and send `RECALL 104 glass`
     and `DISCARD 106 glass`.
   - Right: both get OK, as the first two did. Each names one batch, and the reserve is nearly
     unused. NOTES.md gives them that reserve, and it and README.md tell a cook whose recall is too
     large to "recall its ends one at a time".
   - Seen: both got `ERR unsaved`, and again a minute later. The board had no call for #104, and
     listed #106 under SERVE, though releases were refused too. With 40 portions of stew in place of
     100, both got OK. In a like run, a restart let them through.

### For the owner to decide
README.md or NOTES.md allows each of these. I saw each one, and each could hurt.

1. **A restart of a second can cost all of the food that's on the road.** Release every carrier,
   restart cleanly on a true clock, and send `OPEN 20 rice`. `RETURN 2 road closed` then marks #2,
   though SHOW has just given it 3h59m. The cook can't head that off: `RESUME 0m` gets `ERR order:`,
   and neither BOARD nor OPEN warns. The ticket marks a return only if its time has run out. This is
   the second open question in NOTES.md.
2. **A carrier that's out can be shown with time that it doesn't have, and no warning.** After a
   start with no usable batch on hand, or once the last is discarded, `RESUME 9h` gets `ERR order:`.
   If the clock stood still, SHOW and TRACE go on saying "released to North school, 3h59m left", and
   a cook may pass that on to the shelter. They also ignore rules that have since been tightened.
3. **RESUME can count from an earlier stop than the one that it asks about.** Release the only
   batch, and cut the power twice with the clock standing still. The first start asks nothing. After
   the second, RETURN asks "how long ago the server stopped". A cook who answers `RESUME 5m` can
   release the food with 3h54m left, however long the first cut was. Only README.md says to count
   from the first stop.
4. **Food that was "due for DISCARD" can go out after an honest RESUME.** The disk is full for five
   hours, and SHOW says that the pot's time has run out. The power fails, and the machine starts
   with its clock back at the last save. After `RESUME 5m`, RELEASE gets OK, with 3h54m left.
5. **A line that names two carriers can get OK and act on one.** `RELEASE 2 3 North school` sends #2
   to "3 North school", and keeps #3 on hand. If both really went, a RECALL asks for no call about
   #3. After `DISCARD 3 and 4 glass` or `DISCARD 2 3-4 glass`, `RELEASE 4 W` gets OK.

Already settled by the owner, and as described: anyone who can connect can record any step, and
putting a wrong clock right can mark good food.

## 2027-01-07, a second look, of bf60c8d

One new bug, which takes about a year on a machine that forgets the date. The code is as it was in
the review above, whose findings I didn't try again.

**Tried on the built server:** 28 odd or broken rules files; rules other than the serving time,
tightened with food on hand; a start that can't listen; the data folder or its files removed, moved,
replaced or overwritten while in use; HTTP, telnet options and a byte order mark as a first line;
pipelined lines, a half-closed connection, and the server's replies fed back to it; the limit on
terminals, and 100 that never read; SIGTERM, SIGINT and SIGHUP with 16 cooks at work; a history of
200,000 entries, and 1,200 rounds of splitting and mixing; and recalls too large for memory.
**In the simulator:** thousands of small steps back of the clock, and a wrong date at every start.

### Bug
1. **A machine that starts with a 1970s date each day ends up unable to open any usable batch.**
   - Input, in the simulator, with the example rules and the helpers of src/main.tests: each day,
     `cut_power(clock_moves: -55 * 365 * 24h)`, and then put the clock right with
     `move_clock(55 * 365 * 24h + 24h)`. Only then send `OPEN 5 soup`, and DISCARD and DUMPED it, so
     that no food is ever on hand while the clock is wrong. That's a machine with no clock battery,
     which gets the time just after the server starts.
   - Right: every OPEN gets `cooking, 4h00m left`. NOTES.md allows for such a machine, and says only
     that the food which it has at that moment is marked.
   - Seen: that for 331 days. On day 332, `OK #333 soup, 5 portions: due for DISCARD, as its shelf
     life ran out`, and TEMP got `ERR discard:`. After a further restart on a true clock, the next
     OPEN was out of time at once too.

### For the owner to decide
README.md or NOTES.md can be read as allowing each of these. I saw each one, and each could hurt.

1. **Tightened rules don't reach what food has already been through, and nothing warns of it.**
   NOTES.md says that changed rules "apply to all food on hand". In each case below, the rule was
   then corrected to the example's, with a restart and `RESUME 0m`, and RELEASE got OK with 3h59m
   left.
   - With cold at 8C, rice reads 4C, then 8C, and 8C again 48 hours later. Under 5C, `TEMP 1 8` says
     that it "counts as serving since its last good reading", but counts from the last 8C. Its last
     reading that meets the rule is two days old. This one is the nearest to a bug.
   - With cooking at 60C, chicken reads 60C and moves to hot. Under 74C, it's listed to SERVE.
   - With two coolings allowed, rice is cooled twice. Under one, it's listed to SERVE.
2. **A RETURN with a mistyped number can take a shelter off a later recall.** Release #2 to North
   and #3 to South, and let five hours pass. `RETURN 2 road closed`, meant for #3, marks #2, so it
   can't be released again to put the record right. `RECALL 1 people are ill` then asks for no call
   to North. Any carrier that ever went out can be hit in this way, however long ago it was eaten.
3. **After a power cut of days, one cold reading clears the fridge.** Rice is cold at 4C. After
   `RESUME 60h`, `TEMP 1 4` and `STAGE 1 serving`, RELEASE gets OK. The fridge may have been warm
   for most of that time, and have chilled again before the reading. The board only asks for a
   check.
4. **A RECALL that's too large for memory stops nothing, and releases go on.** With
   `STET_MEMORY=48M`, release 20,000 single portions of one pot, and keep one. Memory is under 70%,
   as OPEN still works. `RECALL 1 glass` resets the connection, BOARD shows no trace of it, and the
   last portion can be released. It's the same with 60,000 at 128M. TRACE works, but the documented
   way on is 20,001 separate recalls.
5. **A start that fails can still mark food for good.** With stew that has been serving for 30
   minutes, start with a serving time of 24 in place of 240, on a port that's in use. The server
   exits with 1. After a start with the right rules, the stew is marked, "as its serving time ran
   out". Neither its history nor the log says that the rules had changed.
