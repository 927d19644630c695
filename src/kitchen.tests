// These tests break each rule in `Kitchen.rules` on purpose, which the commands never do.
import ./samples { Terminal }

const first = BatchId(1)

// Returns whether the rules allow this edit, after these lines.
fn is_allowed(lines: [Str], make_edit: fn(edit Kitchen) fails Refusal) -> Bool {
  var cook = Terminal()
  cook.run(lines)
  var after = copy cook.kitchen, tx = saved_state.fake_tx("", cook.wall)
  make_edit(edit after)
  saved_state.run_rules(cook.kitchen, after, edit tx)
  tx.broken_rule is none
}

fn start_over(edit kitchen: Kitchen) {
  kitchen.batches.put(first, Batch.open("rice", 9, kitchen.now))
}

test "a mark can't be taken back" {
  marked: List<Str> = ["OPEN 9 rice", "DISCARD 1 burnt"]
  expect is_allowed(marked, kitchen => kitchen.dump(first))
  expect not is_allowed(marked, kitchen => start_over(edit kitchen))
  expect not is_allowed(marked + ["DUMPED 1"], kitchen => start_over(edit kitchen))
}

test "a released batch can't come back" {
  released: List<Str> = ["OPEN 9 rice", "TEMP 1 90", "STAGE 1 serving", "RELEASE 1 north"]
  expect not is_allowed(released, kitchen => start_over(edit kitchen))
}

test "a history can grow, but can't be rewritten" {
  expect is_allowed(["OPEN 9 rice"], kitchen => kitchen.record(first, 50))
  expect not is_allowed(["OPEN 9 rice", "TEMP 1 50"], kitchen => kitchen.entries.remove((first, 1)))
}

test "portions can't appear or vanish" {
  expect is_allowed(["OPEN 9 rice"], kitchen => { _ = kitchen.split(first, [4, 5]) })
  expect not is_allowed(["OPEN 9 rice"], kitchen => { _ = kitchen.add_child(kitchen.batch(first)) })
  expect not is_allowed(["OPEN 10 rice"], kitchen => start_over(edit kitchen))
}

test "time can't go back" {
  expect is_allowed([], kitchen => kitchen.catch_up(Moment.epoch()))
  expect not is_allowed([], kitchen => { kitchen.now -= 1s })
}
