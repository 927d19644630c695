// These tests break each rule in `Kitchen.rules` on purpose, which the commands never do.
import ./samples { Terminal }

const first = BatchId(1)

// Returns whether the rules allow this edit, after these lines.
fn is_allowed(lines: [Str], make_edit: fn(edit Kitchen) fails Refusal) -> Bool {
  var cook = Terminal()
  cook.run(lines)
  allows(cook, make_edit)
}

fn allows(cook: Terminal, make_edit: fn(edit Kitchen) fails Refusal) -> Bool {
  var after = copy cook.kitchen, tx = saved_state.fake_tx("", cook.wall)
  make_edit(edit after)
  saved_state.run_rules(cook.kitchen, after, edit tx)
  tx.broken_rule is none
}

fn start_over(edit kitchen: Kitchen) {
  kitchen.batches.put(first, Batch.open("rice", 9, kitchen.now))
}

test "a mark can't be taken back" {
  marked: List<Str> = ["OPEN 9 rice", "DISCARD 1 burnt"]
  expect is_allowed(marked, kitchen => kitchen.dump(first))
  expect not is_allowed(marked, kitchen => start_over(edit kitchen))
  expect not is_allowed(marked + ["DUMPED 1"], kitchen => start_over(edit kitchen))
}

test "a released batch can't come back" {
  released: List<Str> = ["OPEN 9 rice", "TEMP 1 90", "STAGE 1 serving", "RELEASE 1 north"]
  expect not is_allowed(released, kitchen => start_over(edit kitchen))
}

test "a history can grow, but can't be rewritten" {
  expect is_allowed(["OPEN 9 rice"], kitchen => kitchen.record(first, 50))
  expect not is_allowed(["OPEN 9 rice", "TEMP 1 50"], kitchen => kitchen.entries.remove((first, 1)))
}

test "portions can't appear or vanish" {
  expect is_allowed(["OPEN 9 rice"], kitchen => { _ = kitchen.split(first, [4, 5]) })
  expect not is_allowed(["OPEN 9 rice"], kitchen => { _ = kitchen.add_child(kitchen.batch(first)) })
  expect not is_allowed(["OPEN 10 rice"], kitchen => start_over(edit kitchen))
}

test "time can't go back" {
  expect is_allowed([], kitchen => kitchen.catch_up(Moment.epoch()))
  expect not is_allowed([], kitchen => { kitchen.now -= 1s })
}

const serving: List<Str> = ["OPEN 9 rice", "TEMP 1 90", "STAGE 1 serving"]

test "food can't be given new clocks" {
  expect is_allowed(["OPEN 9 rice"], kitchen => { kitchen.now += 1h })
  expect not is_allowed(["OPEN 9 rice"], kitchen => {
    kitchen.now += 1h
    start_over(edit kitchen)
  })
}

// Replaces the first batch with the second, as a slip with their numbers might.
fn swap_in_second(edit kitchen: Kitchen) { kitchen.batches.put(first, kitchen.batch(BatchId(2))) }

test "a batch can't skip a stage, or turn into another dish" {
  raw: List<Str> = ["OPEN 9 rice", "OPEN 9 rice", "TEMP 2 90", "STAGE 2 serving"]
  expect not is_allowed(raw, swap_in_second)
  expect not is_allowed(raw + ["TEMP 1 73.9"], swap_in_second)
  expect is_allowed(raw + ["TEMP 1 90"], swap_in_second)
  expect not is_allowed(["OPEN 9 rice", "OPEN 9 soup"], swap_in_second)
}

test "a step can't go by other rules than those in force" {
  rules = samples.example_rules()
  lax = HoldingRules {
    ..rules,
    cooking: holding.HeatingRule { ..rules.cooking, reach_celsius: 60 },
  }

  expect not is_allowed(["OPEN 9 rice", "TEMP 1 60"], kitchen => {
    kitchen.rules_in_force = lax
    kitchen.move(first, :serving)
  })
}

test "a step can't rest on a stale reading, or be taken once the time has run out" {
  expect is_allowed(["OPEN 9 rice", "TEMP 1 90"], kitchen => {
    kitchen.move(first, :serving)
    kitchen.now += 15m
  })

  expect not is_allowed(["OPEN 9 rice", "TEMP 1 90"], kitchen => {
    kitchen.move(first, :serving)
    kitchen.now += 15m + 1ms
  })

  late = each(-1ms, 0s)
  expect (late < 0s) == is_allowed(serving, kitchen => {
    kitchen.release(first, "north")
    kitchen.now += 4h + late
  })
}

test "food that isn't serving can't be released" {
  expect not is_allowed(["OPEN 9 rice", "TEMP 1 90"], kitchen => {
    kitchen.move(first, :serving)
    kitchen.release(first, "north")
  })
}

test "a new batch can't start out cooked" {
  expect is_allowed(serving, kitchen => { _ = kitchen.open("rice", 9) })
  expect not is_allowed(serving, kitchen => {
    id = kitchen.open("rice", 9)
    kitchen.batches.put(id, kitchen.batch(first))
  })
}

// The first pot has been cooking for an hour, and the others have just been opened.
fn old_and_fresh_pots() -> Terminal {
  var cook = Terminal()
  cook.run(["OPEN 9 rice"])
  cook.wait(1h)
  cook.run(["OPEN 9 rice", "OPEN 9 rice"])
  cook
}

// Mixes the old pot with a fresh one, but makes the mixture from `names`, with the food of `foods`.
fn mix_carelessly(edit kitchen: Kitchen, names: [Int], foods: [Int]) {
  parts =
    [0, 1].map(i => Numbered { id: BatchId(names[i]), batch: kitchen.batch(BatchId(foods[i])) })
  mixture = batch.mix(parts, "rice", kitchen.holding_rules(), kitchen.now)
  into = kitchen.mix([first, BatchId(2)], "rice")
  kitchen.batches.put(into, mixture)
}

test "a mixture can't leave out a part, or that part's clocks" {
  cook = old_and_fresh_pots()
  expect allows(cook, kitchen => mix_carelessly(edit kitchen, [1, 2], [1, 2]))
  expect not allows(cook, kitchen => mix_carelessly(edit kitchen, [1, 2], [3, 2]))
  expect not allows(cook, kitchen => mix_carelessly(edit kitchen, [2, 2], [2, 2]))
}

// Splits the old pot, but saves its first piece as a piece of `name`, with the food of `source`.
fn split_carelessly(edit kitchen: Kitchen, name: Int, source: Int) {
  rules = kitchen.holding_rules()
  (_, pieces) =
    kitchen.batch(BatchId(source)).split(BatchId(name), [4, 5], first, rules, kitchen.now)
  ids = kitchen.split(first, [4, 5])
  kitchen.batches.put(ids[0], pieces[0])
}

test "a piece has its own pot's clocks and history" {
  cook = old_and_fresh_pots()
  expect allows(cook, kitchen => split_carelessly(edit kitchen, name: 1, source: 1))
  expect not allows(cook, kitchen => split_carelessly(edit kitchen, name: 1, source: 2))
  expect not allows(cook, kitchen => split_carelessly(edit kitchen, name: 2, source: 2))
}
