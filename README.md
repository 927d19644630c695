# Field Kitchen Batch Clock

This is a server for the cooks of a disaster relief kitchen, where one pot of stew may fill six
carriers for different shelters. Cooks connect from simple terminals, and record each batch's
temperatures, splits, mixtures and changes of stage. The server carries the food's time limits along
through all of that, and permits only the steps that the kitchen's rules allow. It says what to
serve first, what needs checking and what must be discarded.

## Running it

Build the server and start it. It keeps its records in the folder `data`.

    stet build
    tmp/main --listen 127.0.0.1:7000 --rules rules.example.json --data data

Connect with any line terminal, such as `nc 127.0.0.1 7000`. There is no sign-in, so listen only
where just the kitchen's own terminals can reach.

In this first example, a cook in a new kitchen makes a pot of stew, fills three carriers, sends one
out and discards another. The times are those that you see if you type it all within a minute.

    OPEN 120 bean stew
    OK #1 bean stew, 120 portions: cooking, 4h00m left (cooking time)
    TEMP 1 82
    OK #1 bean stew, 120 portions: cooking, 82C, 3h59m left (cooking time)
    STAGE 1 serving
    OK #1 bean stew, 120 portions: serving, 82C, 3h59m left (serving time)
    SPLIT 1 40 40 40
      #2 bean stew, 40 portions: serving, 82C, 3h59m left (serving time)
      #3 bean stew, 40 portions: serving, 82C, 3h59m left (serving time)
      #4 bean stew, 40 portions: serving, 82C, 3h59m left (serving time)
    OK #1 bean stew, 120 portions: split into #2 to #4
    RELEASE 2 North school
    OK #2 bean stew, 40 portions: released to North school, 3h59m left (serving time)
    DISCARD 3 lid came off
    OK #3 bean stew, 40 portions: marked for DISCARD, as a cook said "lid came off"
    BOARD
    DISCARD, and then type DUMPED
      #3 bean stew, 40 portions: marked for DISCARD, as a cook said "lid came off"
    SERVE, from the top down
      #4 bean stew, 40 portions: serving, 82C, 3h59m left (serving time)
    OK 2 batches on hand, 80 portions

## Commands

A *batch* is one pot or carrier of food. It's *on hand* while it's in the kitchen, and it's *usable*
if it's on hand and isn't marked for discard. A *step* is a command that changes something, and a
*report* is one that only reads.

| Command | What it does |
|-|-|
| `OPEN portions dish` | Starts cooking a batch, and gives it a number to write on the pot |
| `TEMP batch celsius` | Records a temperature |
| `STAGE batch stage` | Moves it to its next stage |
| `SPLIT batch portions...` | Divides all of it into new batches |
| `MIX batch batch... AS dish` | Combines batches at the same stage into a new one |
| `RELEASE batch shelter` | Hands over a batch that's serving |
| `RETURN batch reason` | Takes back a carrier that came back whole and unopened |
| `DISCARD batch reason` | Marks it for discard, for good. Running out of time does that too |
| `DUMPED batch` | Confirms that a marked batch was thrown out |
| `RECALL batch reason` | Marks or recalls all of its food, wherever that has gone, for good |
| `CALLED batch note` | Confirms that a recalled batch's shelter was told |
| `RESUME time` | Says how long ago the server stopped, as `45m`, `9h` or `9h05m`, up to `9999h` |
| `BOARD` | Lists whom to call, then what to discard, check, move on and serve, least time first |
| `SHOW batch` | Says how a batch stands |
| `HISTORY batch [page]` | Lists all that has happened to its food |
| `TRACE batch` | Says where all of its food is now |
| `RULES`, `HELP`, `QUIT` | List the kitchen's rules, list the commands, and disconnect |

The last line of a reply, and no other, begins with `OK` or `ERR word:`. After `ERR unsure` or a
lost connection a step may or may not have been recorded, so look before you repeat it.

Only MIX takes more than one batch. RETURN, DISCARD, RECALL and CALLED are refused if the first word
of the reason or note has only digits, `#` and commas. So `DISCARD 2 3 glass` marks nothing, and
`DISCARD 2 40C in the van` marks #2. That doesn't catch every list: `RELEASE 2 3 North` sends only
#2, to "3 North", and `DISCARD 2 and 3 glass` marks only #2.

## Stages and rules

The kitchen supplies its rules in a JSON file, in Celsius and minutes, which is read at each start.
The figures here are those of rules.example.json. That file is an example and not advice, so put in
the figures that you work under.

| Stage | Time limit | To leave it | May move to |
|-|-|-|-|
| cooking | 4 hours | 74C or above | hot, cooling, serving |
| hot | 8 hours, which run on into serving | 57C or above | cooling, serving |
| cooling | 2 hours while above 21C, 6 in all | 5C or below | cold |
| cold | | 5C or below | reheating, serving |
| reheating | 2 hours | 74C or above | hot, cooling, serving |
| serving (off temperature control) | 4 hours | | |

A move needs a reading from the last 15 minutes, and the new stage's clock starts at that reading.
Food may be cooled once, and keeps for 72 hours from OPEN at most. NOTES.md has the finer points.

A missed check doesn't mark food, though the board asks for one and stops listing the food to serve.
One good reading clears cold food, however long the gap before it.

## Taking a carrier back

RETURN is only for a carrier that came back whole and unopened, and the cook's word is trusted on
that. The batch is on hand again under its own number, with the portions, the reading and the clocks
that it left with, which kept running. Its history keeps the release, and gains the shelter and the
reason. It may go out and come back any number of times. This follows the first example:

    RETURN 2 road closed
    OK #2 bean stew, 40 portions: serving, 82C, 3h59m left (serving time)

The reply is still OK if the batch comes back marked for discard, which it does in four cases:

- Its time has run out, under the rules that it left with or those now in force.
- It doesn't meet the rules now in force (see "Changing the rules").
- It was recalled. If its shelter hasn't been told, the call stays on the board until CALLED.
- Its age isn't known (see "Data from earlier builds").

A later RECALL asks for no call to a shelter that a batch has come back from. So a RETURN with the
wrong number can take a shelter off a later recall.

## Recalling food

A batch *reaches* itself and everything made from it, through any splits and mixtures. A mixture is
reached whole, and nothing is reached backward or sideways. A batch's *ends* are those that it
reaches which weren't split or mixed. TRACE lists them, and names any batches that it was made from,
since the trouble may have begun there. RECALL marks the ends that are usable, and recalls those
that were released. This follows the first example, with #2 still out:

    RECALL 1 glass
      #2 bean stew, 40 portions: RECALLED from North school, as a cook recalled #1 and said "glass"
      #3 bean stew, 40 portions: marked for DISCARD, as a cook said "lid came off"
      #4 bean stew, 40 portions: marked for DISCARD, as a cook recalled #1 and said "glass"
    OK 1 batch marked, 1 to call

BOARD then begins with the batches to call about, by shelter, and each stays there until a line such
as `CALLED 2 they binned it`. A recall is saved whole or not at all, and can't be taken back.
Repeating one is harmless.

If a large RECALL gets `ERR unsaved` or loses the connection, TRACE the pot and recall its ends one
at a time. NOTES.md says when that can happen.

## After a start

The machine's clock may have stood still while it was off, and the server can't tell. So it waits
for a cook to type RESUME whenever it starts with good food. That means a usable batch, or a carrier
that's out, isn't recalled and has time left. Until RESUME, or until there's no such food, only
DISCARD, DUMPED, RECALL, CALLED and reports work, and the clocks keep running. Here the server was
started again after the first example:

    RELEASE 4 North school
    ERR resume: type RESUME and how long ago the server stopped, as in RESUME 9h05m
    RESUME 9h
    OK 9h00m counted since the server stopped, 1 batch marked

If the server has stopped more than once since the last RESUME or OPEN, count from the first of
those stops. All of the food, wherever it is, ages by the larger of the cook's figure and what the
server has counted itself. What's then on hand and out of time under the rules now in force is
marked. RESUME can't be taken back, and it has these limits:

- The cook's word is trusted. Too short a figure can let food out late, and too long a one marks
  good food.
- The figure is counted from the last save, which is normally within 10 seconds of the stop. Time in
  which nothing could be saved may go uncounted. So food that was only "due for DISCARD" on a full
  disk can go out after a power cut and an honest RESUME.
- A wrong clock has to be set before RESUME, since a later jump forward counts again. If the clock
  is behind the time at which the server stopped, set it before you start the server, since the
  whole of a jump forward counts.

## Changing the rules

Changed rules apply to all food on hand from the next start. That start marks a usable batch, as it
"doesn't meet the changed rules", in either of two cases:

- Some part of its food left a stage, or stayed hot or cold, on a reading that the temperatures now
  in force wouldn't accept, whatever it read later.
- Some part of its food was cooled more often than is now allowed.

A first cooling step that's done isn't judged again, and nor are the time limits of finished stages.

Changing the rules back doesn't undo a mark, so check the file before you start. A start that can't
listen has still adopted its rules, and made its marks.

A carrier that's out stays released, and gets the same test if it comes back. No call is raised for
one that the new rules reject, so RECALL it if its shelter should be warned.

## Memory

The server needs a memory limit of **64M at least**. Set it with the environment variable
`STET_MEMORY`, as in `STET_MEMORY=256M tmp/main ...`. Otherwise it's the container's limit, or all
of the machine's memory. A server that has too little exits with 2, and says what limit to set.

All records are in memory, and 32M more is kept free so that any command which touches up to 5,000
batches is answered, before a restart and after. So 64M holds about 27,000 batches in all, 96M holds
87,000, and each further 1M holds about 1,800. Even readings and releases are refused to keep that
32M free for a recall.

| Once the records take | The server |
|-|-|
| 70% of the limit, less 32M | refuses OPEN, SPLIT and MIX with `ERR full` |
| 75% of the limit, less 32M | saves only marks and recalls. Other steps get `ERR unsaved` |
| 75% of the limit, less 26M | won't start again until the limit is raised |

The 32M covers one of the largest recalls, or six of the largest reports at once. Beyond that, a
command can lose its connection when memory is nearly full.

## Data from earlier builds

This section matters only if an earlier build of the server has written to your data folder.

- Copy the data folder before you upgrade. Once this build has saved anything, an earlier one may
  not be able to open it.
- Records that filled an earlier build's 48M now need about 96M.
- Changed rules don't judge the readings that an earlier build passed, if it didn't keep them with
  the food.
- Some earlier builds didn't wait for RESUME on account of carriers. A carrier that was out during
  such a stop comes back marked if a batch has been opened since, as its age isn't known.
- A carrier that a build without RETURN released may hold no wait until it's taken back, so take it
  back before you open a batch. Its count may also miss time in which nothing on hand was usable,
  and a stop that that build didn't ask about.

## What's proved

`stet prove` proves the statements below for any rules file, within three limits:

- Times are by the server's own count, and a reading is whatever the cook typed. That the count
  follows real time is only tested, and it can fall short (see "After a start").
- The proofs are about steps that were saved, and don't promise that a step can be saved or
  answered. That there's memory for it is only tested.
- They take on trust the storage library, and whatever an earlier build saved.

### The three rules of SPEC.md

1. **Mixing never extends the time left on any part.** Nor does it pay off later, while the rules
   stay the same. After the same readings and moves, the mixture has no more time than the part
   would have had alone, and can make no move that the part couldn't. Food that's marked or out of
   time can't go into a mixture, and nor can hot, cooling or cold food without a fresh reading.
2. **Splitting preserves the portions and the history.** Each piece is usable, and has the pot's
   dish and clocks. The pieces have the portions that were asked for, which add up to the pot's. A
   piece's history is the whole of the pot's, and then its own entries.
3. **A batch marked for discard can never be released, and can only be thrown out.** That covers any
   batch that a report shows as marked, but not one that's only "due for DISCARD".

### Cooking and releasing

- No food is released that wasn't cooked through. All of a released batch's food once had a reading,
  while it was cooking, at the temperature then required. When it went out, it was unmarked, serving
  and within every time limit.
- Food changes only by a reading or a move that the rules allow, and never once it's marked or out
  of time.
- A new batch either starts at cooking with no reading, or is at least as old, on every clock, as
  each batch that went into it.
- A reading changes the stage only when it shows that hot or cold food has lost its temperature, and
  that never earns it time.
- No portions appear or vanish.

### Time

- Time never goes back. Each step first brings the kitchen's time up to date, and only RESUME moves
  it on further.
- New food gets its full cooking time, or its shelf life if that's shorter, however far the
  kitchen's time has run.
- The marks for running out of time go to just the usable batches that have run out.
- Once a saved step finds a batch out of time, it can only be got rid of, even if there's no room
  for its mark, or the rules are then loosened.

### Returns

- A batch that has been released, thrown out, split or mixed never changes again, except that one
  which went to a shelter may be recalled, called about or taken back.
- Coming back never restarts a batch's clocks, and loses none of its history, however often it goes
  out.
- Only a batch that's out can come back. It's then on hand and no longer released, with the same
  portions and reading, and its next entry has the shelter and the reason.
- It comes back marked in just the four cases under "Taking a carrier back". Otherwise it goes by
  the rules now in force, so looser ones can give it more time than it left with.

### Recalls

- After a RECALL, none of the batch's food is ever released again. All of it that's on hand is
  marked or out of time, and all of it that's out at a shelter is recalled.
- Any batch can be recalled, even during a wait for RESUME.
- TRACE finds exactly a batch's ends, once each and in order of number.
- RECALL marks the usable ends that have time left, and recalls the released ones. Each of those
  gets the named batch, the reason and one new entry, and no other batch or history changes.
- A DISCARD or a RECALL changes only the food that it stops, however much else has run out of time.
- A recalled batch waits for its call until a CALLED names it, even if it comes back or is then
  thrown out. That the calls outlast a restart is only tested.

### Starts and RESUME

- After a start, no food from before it moves on or goes out until RESUME. A batch that was on hand
  can only be marked or thrown out, and while any is usable, no batch is opened or taken back.
- A carrier from before the start either waits for RESUME or comes back marked. That each start is
  noticed, and that carriers with time left hold the wait and so are saved, is only tested.
- RESUME never gives food more time, and never undoes a mark. It marks just the usable batches that
  are then out of time.
- RESUME counts exactly the larger of the cook's figure and the server's own count, from the last
  save before the first stop that no cook has accounted for.

### Changed rules

- No step changes the rules. When a start does, a usable batch stays so exactly if it has time under
  both the old ones and the new, and the new ones don't reject it.
- No food goes out, or comes back usable, that the rules in force reject, within the limits under
  "Changing the rules" and "Data from earlier builds".
- Rules reject food if they wouldn't accept its number of coolings, or a reading on which some part
  of it left a stage or stayed hot or cold. No later reading, move, split or mixture undoes that.
  That they reject no other food is only tested.

### Histories and the board

- Each change to a batch adds to its history, and no entry is ever changed or removed.
- Every entry of a batch is in the history of each batch that's split or mixed from it. A page has
  its stretch of the history, whole and in order.
- The board's calls are exactly the batches that wait for one, once each, in order of shelter and
  then of number.
- Its other sections have each batch on hand once, and no other. Each is in order of time left, and
  then of number.
- A batch is in the section that NOTES.md gives. So hot or cold food whose check is overdue is never
  among those to serve, and the section to discard has exactly the batches that are marked or out of
  time.

For TRACE, HISTORY and BOARD, the proofs cover which batches and entries are picked, and their
order. Putting those into a reply is only tested.

The rules in src/kitchen_rules.stet are also checked as the server runs, and a change that broke one
wouldn't be saved.

## What's only tested

`stet test --scripts` runs these tests, apart from the longer scripts in slow/.

- **Reading lines and writing replies.** Tests check that each line is parsed and calls the right
  step, and that a DISCARD which lists several numbers is refused and marks none. They check how
  each reply is written, with a history's entries and pages, the counts that end TRACE and RECALL,
  and the reason that a batch is given when it comes back marked.
- **A fair command is accepted,** and a reading or a move that leaves a batch out of time marks it
  at once. Random runs compare this, BOARD, HISTORY, TRACE, RECALL and RETURN with a separate model,
  in which every helping keeps its own clocks. They draw the rules, change them partway, restart and
  resume, and mix up to five batches.
- **A start with good food begins a wait,** even on a full disk, and reports warn of it. Random runs
  cut the power, stop or set back the clock, and compare each release with the food's true age.
- **An honestly answered restart costs no good food.** Random runs compare a kitchen that's
  restarted with one that never stops.
- **The kitchen's time follows real time,** neither slower nor faster. Tests try a restart, a clock
  that's set back or jumps by centuries, a disk that fails meanwhile, and a kitchen with all of its
  food out. So it's only tested that food which a report calls "due for DISCARD" is refused
  afterward. The exceptions are the limits of RESUME, and a step that's still being saved
  (NOTES.md).
- **A step that was answered with OK survives a power cut or a disk fault,** and a recall or a
  return is saved whole or not at all. Reports go on while the disk is full, failing or hung. A full
  disk is only simulated, as one that refuses every write.
- **A DISCARD or a RECALL first saves the marks that are due,** if there's room for them.
- **Cooks can act at the same time,** and the server can be restarted with other rules.
- **The built server copes with its largest sizes.** Scripts run it with 100 terminals and 5,000
  batches on hand, and with a recall of 100,000. With its memory full, they check that releases stop
  before marks do, and that commands on 5,000 batches are answered.
