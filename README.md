# Field Kitchen Batch Clock

A TCP console that follows relief kitchen food through cooking, cooling and serving. It carries each
batch's time limits along when pots are split or combined, permits only the steps that the batch's
history allows, and says what to serve first, what needs checking and what must be discarded.

## Running it

    stet build
    tmp/main --listen 127.0.0.1:7000 --rules rules.example.json --data data

Connect with any line terminal, such as `nc 127.0.0.1 7000`. There is no sign-in, so listen only
where just the kitchen's own terminals can reach.

    OPEN 120 bean stew
    OK #1 bean stew, 120 portions: cooking, 4h00m left (cooking time)
    TEMP 1 82
    OK #1 bean stew, 120 portions: cooking, 82C, 3h10m left (cooking time)
    STAGE 1 serving
    OK #1 bean stew, 120 portions: serving, 82C, 3h59m left (serving time)
    SPLIT 1 40 40 40
      #2 bean stew, 40 portions: serving, 82C, 3h59m left (serving time)
      #3 bean stew, 40 portions: serving, 82C, 3h59m left (serving time)
      #4 bean stew, 40 portions: serving, 82C, 3h59m left (serving time)
    OK #1 bean stew, 120 portions: split into #2 to #4
    RELEASE 2 North school
    OK #2 bean stew, 40 portions: released to North school, 3h58m left (serving time)
    DISCARD 3 lid came off
    OK #3 bean stew, 40 portions: marked for DISCARD, as a cook said "lid came off"
    BOARD
    DISCARD, and then type DUMPED
      #3 bean stew, 40 portions: marked for DISCARD, as a cook said "lid came off"
    SERVE, from the top down
      #4 bean stew, 40 portions: serving, 82C, 3h57m left (serving time)
    OK 2 batches on hand, 80 portions

## Commands

| Command | What it does |
|-|-|
| `OPEN portions dish` | Starts cooking a batch, and gives it a number to write on the pot |
| `TEMP batch celsius` | Records a temperature |
| `STAGE batch stage` | Moves it to its next stage |
| `SPLIT batch portions...` | Divides all of it into new batches |
| `MIX batch batch... AS dish` | Combines batches at the same stage into a new one |
| `RELEASE batch shelter` | Hands over a batch that's serving |
| `DISCARD batch reason` | Marks it for discard, for good. Running out of time does that too |
| `DUMPED batch` | Confirms that a marked batch was thrown out |
| `BOARD` | What to discard, check, move on and serve, with the least time left first |
| `SHOW batch`, `HISTORY batch [page]` | How it stands, and all that has happened to its food |
| `RULES`, `HELP`, `QUIT` | |

The last line of a reply, and no other, begins with `OK` or `ERR word:`. After `ERR unsure` or a
lost connection a step may or may not have been recorded, so look before you repeat it.

## Stages and rules

The kitchen supplies its rules in a JSON file, which is read at startup. The figures here are those
of rules.example.json, which is an example and not advice: put in the ones that you work under.

| Stage | Time limit | To leave it | May move to |
|-|-|-|-|
| cooking | 4 hours | 74C or above | hot, cooling, serving |
| hot | 8 hours, which run on into serving | 57C or above | cooling, serving |
| cooling | 2 hours while above 21C, 6 in all | 5C or below | cold |
| cold | | 5C or below | reheating, serving |
| reheating | 2 hours | 74C or above | hot, cooling, serving |
| serving (off temperature control) | 4 hours | | |

A move needs a reading from the last 15 minutes, and the new stage's clock starts at that reading.
Food may be cooled once, and keeps for 72 hours from OPEN at most. NOTES.md has the finer points.

## What's proved

These hold for any rules file. The proofs take the storage library on trust.

- **Mixing never extends the time left on any part.** It doesn't pay off later either: after the
  same readings and moves, the mixture has no more time than the part would have had alone, and can
  make no move that the part couldn't. Food that's marked or out of time can't go into a mixture.
- **Splitting preserves the portions and the clocks.** Each piece has the portions that were asked
  for, they add up to the pot's, and each names the pot as its parent. No entry in a history is ever
  changed or removed. Writing the entries, and listing a parent's under its pieces, is only tested.
- **A batch marked for discard can only ever be thrown out,** and one that has been released, thrown
  out, split or mixed never changes again.
- A batch is released only if it's unmarked, is serving, and is within every time limit.
- Food is moved on only when the table above allows it, and never once it's marked or out of time.
  A reading changes the stage only when it shows that hot or cold food has lost its temperature, and
  that never earns it time.
- No saved change makes portions appear or vanish, or turns the kitchen's time back.
- The board's sections leave no batch out and are in order of time left. The one to discard has
  exactly the batches that are marked or out of time.

## What's only tested

- Parsing, the wording of replies, and that each command calls the right step.
- That a fair move or mixture is accepted, and that a batch is marked as soon as its time runs out.
  Random runs compare these with a separate model, in which every helping keeps its own clocks.
- Which batches are on hand, and when the board asks for a check.
- Cooks who act at the same time, power cuts, disk faults, changed rules and a clock that's set back.
- The built server, with 100 terminals and 5,000 batches on hand.
