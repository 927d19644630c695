# Field Kitchen Batch Clock

A TCP console that follows relief kitchen food through cooking, cooling and serving. It carries each
batch's time limits along when pots are split or combined, permits only the steps that the batch's
history allows, and says what to serve first, what needs checking and what must be discarded.

## Running it

    stet build
    tmp/main --listen 127.0.0.1:7000 --rules rules.example.json --data data

Once this build has saved anything, an earlier one can't open the data folder, so copy it before you
upgrade.

Connect with any line terminal, such as `nc 127.0.0.1 7000`. There is no sign-in, so listen only
where just the kitchen's own terminals can reach.

    OPEN 120 bean stew
    OK #1 bean stew, 120 portions: cooking, 4h00m left (cooking time)
    TEMP 1 82
    OK #1 bean stew, 120 portions: cooking, 82C, 3h10m left (cooking time)
    STAGE 1 serving
    OK #1 bean stew, 120 portions: serving, 82C, 3h59m left (serving time)
    SPLIT 1 40 40 40
      #2 bean stew, 40 portions: serving, 82C, 3h59m left (serving time)
      #3 bean stew, 40 portions: serving, 82C, 3h59m left (serving time)
      #4 bean stew, 40 portions: serving, 82C, 3h59m left (serving time)
    OK #1 bean stew, 120 portions: split into #2 to #4
    RELEASE 2 North school
    OK #2 bean stew, 40 portions: released to North school, 3h58m left (serving time)
    DISCARD 3 lid came off
    OK #3 bean stew, 40 portions: marked for DISCARD, as a cook said "lid came off"
    BOARD
    DISCARD, and then type DUMPED
      #3 bean stew, 40 portions: marked for DISCARD, as a cook said "lid came off"
    SERVE, from the top down
      #4 bean stew, 40 portions: serving, 82C, 3h57m left (serving time)
    OK 2 batches on hand, 80 portions

## Memory

The server needs a memory limit of **64M at least**. Set it with the environment variable
`STET_MEMORY`, as in `STET_MEMORY=256M tmp/main ...`. Otherwise it's the container's limit, or all
of the machine's memory.

All records are in memory, and 32M more is kept free so that any command which touches up to 5,000
batches is answered, before a restart and after. So 64M holds about 27,000 batches in all, 96M holds
87,000, and each further 1M about 1,800.

| Once the records take | The server |
|-|-|
| 70% of the limit, less 32M | refuses OPEN, SPLIT and MIX with `ERR full` |
| 75% of the limit, less 32M | saves only marks and recalls. Other steps get `ERR unsaved` |
| 75% of the limit, less 26M | won't start again until the limit is raised |

A server that refuses to start exits with 2, and says what limit to set. Records that filled an
earlier build's 48M need about 96M. The 32M covers one of the largest recalls, or six of the
largest reports at once. Beyond that, a command can lose its connection when memory is nearly full.

## Commands

| Command | What it does |
|-|-|
| `OPEN portions dish` | Starts cooking a batch, and gives it a number to write on the pot |
| `TEMP batch celsius` | Records a temperature |
| `STAGE batch stage` | Moves it to its next stage |
| `SPLIT batch portions...` | Divides all of it into new batches |
| `MIX batch batch... AS dish` | Combines batches at the same stage into a new one |
| `RELEASE batch shelter` | Hands over a batch that's serving |
| `RETURN batch reason` | Takes back a carrier that came back whole and unopened |
| `DISCARD batch reason` | Marks it for discard, for good. Running out of time does that too |
| `DUMPED batch` | Confirms that a marked batch was thrown out |
| `RECALL batch reason` | Marks or recalls all of its food, wherever that has gone, for good |
| `CALLED batch note` | Confirms that a recalled batch's shelter was told |
| `RESUME time` | Says how long ago the server stopped, as `45m`, `9h` or `9h05m`, up to `9999h` |
| `BOARD` | Whom to call, then what to discard, check, move on and serve, least time left first |
| `SHOW batch`, `HISTORY batch [page]` | How it stands, and all that has happened to its food |
| `TRACE batch` | Where all of its food is now |
| `RULES`, `HELP`, `QUIT` | |

RETURN, DISCARD, RECALL and CALLED take one batch at a time. They're refused if the first word of
the reason or note has only digits, `#` and commas, so `DISCARD 2 3 glass` marks nothing, and
`DISCARD 2 40C in the van` marks #2.

The last line of a reply, and no other, begins with `OK` or `ERR word:`. After `ERR unsure` or a
lost connection a step may or may not have been recorded, so look before you repeat it.

## Taking a carrier back

RETURN is only for a carrier that came back whole and unopened, and the cook's word is trusted on
that. The batch is on hand again under its own number, with the portions, the reading and the clocks
that it left with, which kept running. Its history keeps the release, and gains the shelter and the
reason. It may go out and come back any number of times.

    RETURN 2 road closed
    OK #2 bean stew, 40 portions: serving, 82C, 2h58m left (serving time)

The reply is still OK if it comes back marked for discard, which it does in four cases:

- Its time has run out, under the rules that it left with or those now in force.
- It doesn't meet the rules now in force (see "Changing the rules").
- It was recalled. If its shelter hasn't been told, the call stays on the board until CALLED.
- Its age isn't known, which can only be so if an earlier build released it (see "After a start").

## Recalling food

A batch reaches itself and everything made from it, through any splits and mixtures. A mixture is
reached whole, and nothing is reached backward or sideways. Its ends are the batches that it reaches
which weren't split or mixed. TRACE lists them, and names any batches that it was made from, since
the trouble may have begun there. RECALL marks the ends that are usable, and recalls those that were
released. After the steps at the top of this page:

    RECALL 1 glass
      #2 bean stew, 40 portions: RECALLED from North school, as a cook recalled #1 and said "glass"
      #3 bean stew, 40 portions: marked for DISCARD, as a cook said "lid came off"
      #4 bean stew, 40 portions: marked for DISCARD, as a cook recalled #1 and said "glass"
    OK 1 batch marked, 1 to call

BOARD then begins with the batches to call about, by shelter, and each stays there until a line such
as `CALLED 2 they binned it`. A recall is saved whole or not at all, and can't be taken back.
Repeating one is harmless.

If a large RECALL gets `ERR unsaved` or loses the connection, TRACE the pot and recall its ends one
at a time. NOTES.md says when that can happen.

## After a start

The machine's clock may have stood still while it was off, and the server can't tell. So it waits
for a cook to type RESUME whenever it starts with good food: a usable batch on hand, or a carrier
that's out, isn't recalled and has time left. Until then, or until there's no such food, only
DISCARD, DUMPED, RECALL, CALLED and reports work, and the clocks keep running.

    RELEASE 4 North school
    ERR resume: type RESUME and how long ago the server stopped, as in RESUME 9h05m
    RESUME 9h
    OK 9h00m counted since the server stopped, 1 batch marked

If the server has stopped more than once since the last RESUME or OPEN, count from the first of
those stops. The food ages by the larger of the cook's figure and what the server has counted
itself, wherever it is, and what's then on hand and out of time under the rules now in force is
marked. RESUME can't be taken back, and has these limits:

- The cook's word is trusted. Too short a figure can let food out late, and too long a one marks
  good food.
- The figure is counted from the last save, which is normally within 10 seconds of the stop. Time in
  which nothing could be saved may go uncounted.
- Earlier builds didn't wait for carriers. One that was out during such a stop comes back marked if
  a batch has been opened since, as its age isn't known. A carrier that a build without RETURN
  released may hold no wait until it's taken back, so take it back before you open a batch. Its
  count may also miss time in which nothing on hand was usable, and a stop that that build didn't
  ask about.
- Set a wrong clock before RESUME, since a later jump forward counts again. If the clock is behind
  the time at which the server stopped, set it before you start the server, since the whole of a
  jump forward counts.

## Stages and rules

The kitchen supplies its rules in a JSON file, which is read at startup. The figures here are those
of rules.example.json, which is an example and not advice: put in the ones that you work under.

| Stage | Time limit | To leave it | May move to |
|-|-|-|-|
| cooking | 4 hours | 74C or above | hot, cooling, serving |
| hot | 8 hours, which run on into serving | 57C or above | cooling, serving |
| cooling | 2 hours while above 21C, 6 in all | 5C or below | cold |
| cold | | 5C or below | reheating, serving |
| reheating | 2 hours | 74C or above | hot, cooling, serving |
| serving (off temperature control) | 4 hours | | |

A move needs a reading from the last 15 minutes, and the new stage's clock starts at that reading.
Food may be cooled once, and keeps for 72 hours from OPEN at most. NOTES.md has the finer points.

## Changing the rules

Changed rules apply to all food on hand from the next start. That marks each usable batch, as it
"doesn't meet the changed rules", if any part of its food:

- left a stage, or stayed hot or cold, on a reading that the temperatures now in force wouldn't
  accept, whatever it read later; or
- was cooled more often than is now allowed.

Changing the rules back doesn't undo a mark, so check the file before you start. A carrier that's
out stays released, and gets the same test if it comes back. To warn its shelter, RECALL it.

Three things aren't judged again: a first cooling step that's done, the time limits of finished
stages, and readings that an earlier build passed, since it didn't keep them with the food.

## What's proved

These hold for any rules file, within three limits:

- Times are by the server's own count, and a reading is whatever the cook typed. That the count
  follows real time is only tested, and it can fall short (see "After a start").
- They're about steps that were saved, and don't promise that a step can be saved or answered. That
  there's memory for it is only tested (see "Memory").
- They take on trust the storage library, and whatever an earlier build saved.

A batch is *usable* if it's on hand and isn't marked for discard.

- **Mixing never extends the time left on any part.** Nor does it pay off later, while the rules
  stay the same: after the same readings and moves, the mixture has no more time than the part would
  have had alone, and can make no move that the part couldn't. Food that's marked or out of time
  can't go into a mixture, and nor can hot, cooling or cold food without a fresh reading.
- **Splitting preserves the portions, the clocks and the history.** Each piece is usable, and has
  the pot's dish and clocks, and the portions that were asked for, which add up to the pot's. Its
  history is the whole of the pot's, and then its own entries.
- **A batch marked for discard can only ever be thrown out.** That covers any batch that a report
  shows as marked, but not one that's only "due for DISCARD".
- **Once a saved step finds a batch out of time, it too can only be got rid of,** even if there's no
  room for its mark, or the rules are then loosened.
- **A DISCARD or a RECALL changes only the food that it stops,** however much else has run out.
- **A batch that has been released, thrown out, split or mixed never changes again,** except that
  one which went to a shelter may be recalled, called about or taken back.
- **Coming back never restarts a batch's clocks, and loses none of its history,** however often it
  goes out. Only a batch that's out can come back. It's then on hand and no longer released, with
  the same portions and reading, and its next entry has the shelter and the reason. It's marked in
  just the four cases under "Taking a carrier back". Otherwise it goes by the rules now in force,
  so looser ones can give it more time than it left with.
- **After a RECALL, none of the batch's food is ever released again.** All of it that's on hand is
  marked or out of time, and all of it that is out at a shelter is recalled. Any batch can be
  recalled, even during a wait for RESUME.
- **TRACE finds exactly a batch's ends,** once each and by number. RECALL marks the usable ends that
  have time left and recalls the released ones, each with the named batch, the reason and one new
  entry. It changes no other batch or history.
- **A recalled batch waits for its call until a CALLED names it,** even if it comes back or is then
  thrown out. The board's calls are exactly those batches, once each, in order of shelter and then
  of number. That the calls outlast a restart is only tested.
- **No food is released that wasn't cooked through.** All of a released batch's food once had a
  reading, while it was cooking, at the temperature then required. When it went out, it was
  unmarked, serving and within every time limit.
- **No food goes out, or comes back usable, that the rules in force reject,** within the limits
  under "Changing the rules". Rules reject food if they wouldn't accept its number of coolings, or a
  reading on which some part of it left a stage or stayed hot or cold. No later reading, move, split
  or mixture undoes that. That they reject no other food is only tested.
- **New food gets its full cooking time,** or its shelf life if that's shorter, however far the
  kitchen's time has run.
- **Food changes only by a reading or a move that the rules allow,** and never once it's marked or
  out of time. A new batch either starts at cooking with no reading, or is at least as old, on every
  clock, as each batch that went into it. No portions appear or vanish, and time never goes back.
- **After a start, no food from before it moves on or goes out until RESUME.** A batch that was on
  hand can only be marked or thrown out, and while any is usable, no batch is opened or taken back.
  A carrier from before the start either waits for RESUME or comes back marked. That each start is
  noticed, and that carriers with time left hold the wait and so are saved, is only tested.
- **RESUME never gives food more time, and never undoes a mark.** It counts exactly the larger of
  the cook's figure and the server's own count, from the last save before the first stop that no
  cook has accounted for. It marks just the usable batches that are then out of time.
- A reading changes the stage only when it shows that hot or cold food has lost its temperature, and
  that never earns it time.
- Each step first brings the kitchen's time up to date. Only RESUME moves it on further, and no
  step changes the rules. The marks that are then due go to just the usable batches that have run
  out.
- When the rules change, a usable batch stays so exactly if it has time under both the old ones and
  the new, and the new ones don't reject it.
- Each change to a batch adds to its history, and no entry is ever changed or removed. Every entry
  of a batch is in the history of each batch that's split or mixed from it. A page has its stretch
  of the history, whole and in order.
- Apart from the calls, the board's sections have each batch on hand once, and no other. Each is in
  order of time left, and then of number. A batch is in the section that NOTES.md gives, so hot or
  cold food whose check is overdue is never among those to serve, and the section to discard has
  exactly the batches that are marked or out of time.

For TRACE, HISTORY and BOARD, the proofs cover which batches and entries are picked, and their
order. Putting those into a reply is only tested.

The rules in `Kitchen.rules`, in src/kitchen_rules.stet, are also checked as the server runs. A
change that broke one wouldn't be saved.

## What's only tested

- Parsing, and that each command calls the right step. What a history's entries say, how a page
  number becomes a stretch of it, and how the board and other replies are written out, with the
  counts that end TRACE and RECALL. Which reason a batch is given when it comes back marked.
- That a fair command is accepted, and that a reading or a move which leaves a batch out of time
  marks it at once. Random runs compare these, BOARD, HISTORY, TRACE, RECALL and RETURN with a
  separate model, in which every helping keeps its own clocks. They draw the rules, change them
  partway, restart and resume, and mix up to five batches.
- That a DISCARD which lists several batches marks none.
- That each start begins a wait, even on a full disk, and that reports warn of it. Random runs cut
  the power, stop or set back the clock, and compare each release with the food's true age.
- That an honestly answered restart costs no good food. Random runs compare a kitchen that's
  restarted with one that never stops.
- That a DISCARD or a RECALL first saves the marks that are due, if there's room for them.
- That the kitchen's time follows real time, neither slower nor faster: through a restart, a clock
  that's set back or jumps by centuries, and a disk that fails meanwhile, and while all of the food
  is out. So it's only tested that food which a report calls "due for DISCARD", since nothing could
  be saved, is refused afterward. The exceptions are the limits of RESUME, above, and a step that's
  still being saved (NOTES.md).
- That a step which was answered with OK survives a power cut or a disk fault, that a recall or a
  return is saved whole or not at all, and that reports go on while the disk is full, failing or
  hung.
- Cooks who act at the same time, and a restart with other rules.
- The built server, with 100 terminals and 5,000 batches on hand, with a recall of 100,000, and with
  its memory full, where releases have to stop before marks do, and commands on 5,000 batches have
  to be answered. The longer runs are in slow/, which `stet test --scripts` leaves out. A full disk
  is only simulated, as one that refuses every write.
