// Tests that need the kitchen's private parts. Most break a rule in `Kitchen.rules` on purpose,
// which the commands never do. They name the rule, so that one can't stand in for another that has
// stopped working. The last two sections are about a full store, and about an earlier build's data.
import ./commands
import ./protocol
import ./samples { outline, Terminal }

const first = BatchId(1)
const serving: List<Str> = ["OPEN 9 rice", "TEMP 1 90", "STAGE 1 serving"]

const allowed = "allowed"
const time_rule = "time never goes back"
const mark_rule = "a batch that's marked for discard can only be thrown out"
const gone_rule = "a batch that has left changes only by its recall, call or return"
const entry_rule = "an entry in a history is never changed or removed"
const writing_rule = "each change to a batch adds to its history"
const portion_rule = "every portion is on hand, released or thrown out"
const step_rule = "food takes only the steps that the holding rules allow"
const release_rule = "only food that's serving and has time left is released"
const return_rule = "only food that's known to have time left comes back usable"
const start_rule = "a new batch is raw, or is no better than its parents"
const parent_rule = "a batch that's split or mixed is named by what it became"
const wait_rule = "food can only be got rid of during a wait"

// Returns the first rule that this edit breaks, after these lines.
fn verdict(lines: [Str], make_edit: fn(edit Kitchen) fails Refusal) -> Text {
  var cook = Terminal()
  cook.run(lines)
  verdict_for(cook, make_edit)
}

fn verdict_for(cook: Terminal, make_edit: fn(edit Kitchen) fails Refusal) -> Text {
  var after = copy cook.kitchen, tx = saved_state.fake_tx("", cook.wall)
  make_edit(edit after)
  saved_state.run_rules(cook.kitchen, after, edit tx)
  if tx.broken_rule is some(rule) { "{rule.text()}" } else { allowed }
}

fn start_over(edit kitchen: Kitchen) {
  kitchen.save_status(first, Batch.open("rice", 9, kitchen.now))
}

// Replaces the first batch with the second, as a slip with their numbers might.
fn swap_in_second(edit kitchen: Kitchen) { kitchen.save_status(first, kitchen.batch(BatchId(2))) }

// ## Rules about the records

test "time can't go back" {
  expect verdict([], kitchen => kitchen.catch_up(kitchen.last_start, Moment.epoch())) == allowed
  expect verdict([], kitchen => { kitchen.now = kitchen.now.plus(-1s) }) == time_rule
}

test "a mark can't be taken back" {
  marked: List<Str> = ["OPEN 9 rice", "DISCARD 1 burnt"]
  expect verdict(marked, kitchen => kitchen.dump(first)) == allowed
  expect verdict(marked, start_over) == mark_rule
  expect verdict(marked + ["DUMPED 1"], start_over) == mark_rule
}

test "a history can grow, but can't be rewritten" {
  expect verdict(["OPEN 9 rice"], kitchen => kitchen.record(first, 50)) == allowed
  expect verdict(["OPEN 9 rice", "TEMP 1 50"], kitchen => kitchen.entries.remove((first, 1)))
    == entry_rule
}

test "a step can't be left out of the history" {
  expect writing_rule == verdict(["OPEN 9 rice"], kitchen => {
    kitchen.record(first, 50)
    kitchen.entries.remove((first, 1))
  })
}

test "portions can't appear or vanish" {
  expect verdict(["OPEN 9 rice"], kitchen => { _ = kitchen.split(first, [4, 5]) }) == allowed
  expect verdict(["OPEN 9 rice"], kitchen => { _ = kitchen.add_child(kitchen.batch(first)) })
    == portion_rule
  expect verdict(["OPEN 10 rice"], start_over) == portion_rule
}

// ## Rules about steps

test "food can't be given new clocks" {
  expect verdict(["OPEN 9 rice"], kitchen => { kitchen.now = kitchen.now.plus(1h) }) == allowed
  expect step_rule == verdict(["OPEN 9 rice"], kitchen => {
    kitchen.now = kitchen.now.plus(1h)
    start_over(edit kitchen)
  })
}

test "a batch can't skip a stage, or turn into another dish" {
  raw: List<Str> = ["OPEN 9 rice", "OPEN 9 rice", "TEMP 2 90", "STAGE 2 serving"]
  expect verdict(raw, swap_in_second) == step_rule
  expect verdict(raw + ["TEMP 1 73.9"], swap_in_second) == step_rule
  expect verdict(raw + ["TEMP 1 90"], swap_in_second) == allowed
  expect verdict(["OPEN 9 rice", "OPEN 9 soup"], swap_in_second) == step_rule
}

test "a step can't go by other rules than those in force" {
  rules = samples.example_rules()
  cooking = holding.HeatingRule { ..rules.cooking, reach_celsius: 60 }
  expect step_rule == verdict(["OPEN 9 rice", "TEMP 1 60"], kitchen => {
    kitchen.rules_in_force = HoldingRules { ..rules, cooking }
    kitchen.move(first, :serving)
  })
}

test "a step can't rest on a stale reading" {
  (age, expected) = each((15m, allowed), (15m + 1ms, step_rule))
  expect expected == verdict(["OPEN 9 rice", "TEMP 1 90"], kitchen => {
    kitchen.move(first, :serving)
    kitchen.now = kitchen.now.plus(age)
  })
}

test "a step can't forget the reading on which food was cooked" {
  lines: List<Str> = ["OPEN 9 rice", "TEMP 1 80", "STAGE 1 hot", "OPEN 9 rice"]
  (cooked, expected) = each((80, allowed), (90, step_rule))
  expect expected
    == verdict(lines + ["TEMP 2 {cooked}", "STAGE 2 hot", "TEMP 2 60"], swap_in_second)
}

test "food can't be released once its time has run out" {
  (age, expected) = each((4h - 1ms, allowed), (4h, release_rule))
  expect expected == verdict(serving, kitchen => {
    kitchen.release(first, "north")
    kitchen.now = kitchen.now.plus(age)
  })
}

test "food that wasn't serving can't be released" {
  expect release_rule == verdict(["OPEN 9 rice", "TEMP 1 90"], kitchen => {
    kitchen.move(first, :serving)
    kitchen.release(first, "north")
  })
}

test "food that the rules reject can't go out or come back usable, though it isn't marked" {
  var cook = Terminal()
  cook.run(serving + ["OPEN 9 rice", "TEMP 2 90", "STAGE 2 serving", "RELEASE 2 north"])
  rules = samples.example_rules()
  cooking = holding.HeatingRule { ..rules.cooking, reach_celsius: 91 }
  cook.kitchen.rules_in_force = HoldingRules { ..rules, cooking }
  expect cook.send("RELEASE 1 north")
    == "ERR discard: it must be discarded, as it doesn't meet the changed rules"
  expect release_rule == verdict_for(cook, kitchen => {
    kitchen.rules_in_force = rules
    kitchen.release(first, "north")
  })

  expect return_rule == verdict_for(cook, kitchen => {
    kitchen.rules_in_force = rules
    kitchen.take_back(BatchId(2), "road closed")
  })
}

test "food can't move on or go out after a start, whether or not that has been saved" {
  var cook = Terminal()
  cook.run(serving)
  cook.restart()
  if each(false, true) { cook.run(["BOARD"]) }
  (step, expected) = each(
    ("discard", allowed),
    ("recall", allowed),
    ("resume", allowed),
    ("open", wait_rule),
    ("record", wait_rule),
    ("split", wait_rule),
    ("release", wait_rule),
    ("resume and release", wait_rule),
  )

  expect expected == verdict_for(cook, kitchen => {
    kitchen.catch_up(cook.start, cook.wall)
    if step.starts_with("resume") { _ = kitchen.resume(0) }
    if step.ends_with("release") { kitchen.release(first, "north") }
    if step == "discard" { kitchen.discard(first, "glass") }
    if step == "recall" { _ = kitchen.recall(first, "glass") }
    if step == "open" { _ = kitchen.open("rice", 9) }
    if step == "record" { kitchen.record(first, 80) }
    if step == "split" { _ = kitchen.split(first, [4, 5]) }
  })
}

// ## Rules about new batches

test "a new batch can't start out cooked" {
  expect verdict(serving, kitchen => { _ = kitchen.open("rice", 9) }) == allowed
  expect start_rule == verdict(serving, kitchen => {
    id = kitchen.open("rice", 9)
    kitchen.batches.put(id, kitchen.batch(first))
  })
}

// The first pot has been cooking for an hour, and the others have just been opened.
fn old_and_fresh_pots() -> Terminal {
  var cook = Terminal()
  cook.run(["OPEN 9 rice"])
  cook.wait(1h)
  cook.run(["OPEN 9 rice", "OPEN 9 rice"])
  cook
}

// Mixes the old pot with a fresh one, but makes the mixture from `names`, with the food of `foods`.
fn mix_carelessly(edit kitchen: Kitchen, names: [Int], foods: [Int]) {
  parts =
    [0, 1].map(i => Numbered { id: BatchId(names[i]), batch: kitchen.batch(BatchId(foods[i])) })
  mixture = batch.mix(parts, "rice", kitchen.holding_rules(), kitchen.now)
  into = kitchen.mix([first, BatchId(2)], "rice")
  kitchen.batches.put(into, mixture)
}

test "a mixture can't leave out a part, or that part's clocks" {
  cook = old_and_fresh_pots()
  expect verdict_for(cook, kitchen => mix_carelessly(edit kitchen, [1, 2], [1, 2])) == allowed
  expect verdict_for(cook, kitchen => mix_carelessly(edit kitchen, [1, 2], [3, 2])) == start_rule
  expect verdict_for(cook, kitchen => mix_carelessly(edit kitchen, [2, 2], [2, 2])) == parent_rule
}

// Splits the old pot, but saves its first piece as a piece of `name`, with the food of `source`.
fn split_carelessly(edit kitchen: Kitchen, name: Int, source: Int) {
  rules = kitchen.holding_rules()
  (_, pieces) =
    kitchen.batch(BatchId(source)).split(BatchId(name), [4, 5], first, rules, kitchen.now)
  ids = kitchen.split(first, [4, 5])
  kitchen.batches.put(ids[0], pieces[0])
}

test "a piece has its own pot's clocks and history" {
  cook = old_and_fresh_pots()
  expect verdict_for(cook, kitchen => split_carelessly(edit kitchen, name: 1, source: 1)) == allowed
  expect verdict_for(cook, kitchen => split_carelessly(edit kitchen, name: 1, source: 2))
    == start_rule
  expect verdict_for(cook, kitchen => split_carelessly(edit kitchen, name: 2, source: 2))
    == start_rule
}

// ## Rules about batches that have left

test "a released batch can come back only as it left" {
  released = serving + ["RELEASE 1 north"]
  expect verdict(released, kitchen => kitchen.take_back(first, "road closed")) == allowed
  expect verdict(released, start_over) == gone_rule

  var cook = Terminal()
  cook.run(released)
  cook.wait(1h)
  cook.run(["OPEN 9 rice", "TEMP 2 90", "STAGE 2 serving"])
  expect verdict_for(cook, swap_in_second) == gone_rule
}

test "food can't come back usable once its time has run out, under its old rules or the new" {
  (serving_minutes, limit): (units.Minutes, Duration) = each((60, 1h), (480, 4h))
  (age, expected) = each((limit - 1ms, allowed), (limit, return_rule))
  var cook = Terminal()
  cook.run(serving + ["RELEASE 1 north"])
  cook.adopt_serving_time(serving_minutes)
  expect expected == verdict_for(cook, kitchen => {
    kitchen.take_back(first, "road closed")
    kitchen.now = kitchen.now.plus(age)
  })
}

test "a batch that has left can be recalled, but only once, and only from where it went" {
  released = serving + ["RELEASE 1 north"]
  expect verdict(released, kitchen => { _ = kitchen.recall(first, "glass") }) == allowed
  expect verdict(released + ["RECALL 1 glass"], start_over) == gone_rule

  // The second batch is just like the first, but for what became of it.
  second: List<Str> = ["OPEN 9 rice", "TEMP 2 90", "STAGE 2 serving"]
  both = released + second + ["RELEASE 2 north"]
  expect verdict(both + ["RECALL 2 glass"], swap_in_second) == allowed
  expect verdict(both + ["RECALL 1 glass"], swap_in_second) == gone_rule
  expect verdict(both + ["RECALL 1 mould", "RECALL 2 glass"], swap_in_second) == gone_rule
  expect verdict(released + second + ["RELEASE 2 south", "RECALL 2 glass"], swap_in_second)
    == gone_rule
  expect verdict(serving + second + ["RELEASE 2 north", "RECALL 2 glass"], swap_in_second)
    == release_rule
}

test "a call can't be taken back, or change the reason for the recall" {
  recalled = serving + ["RELEASE 1 north", "RECALL 1 glass"]
  expect verdict(recalled, kitchen => kitchen.record_call(first, "told")) == allowed
  expect gone_rule == verdict(
    recalled + [
      "OPEN 9 rice", "TEMP 2 90", "STAGE 2 serving", "RELEASE 2 north", "RECALL 2 glass",
      "CALLED 2 told",
    ],
    swap_in_second,
  )

  var cook = Terminal()
  cook.run(recalled)
  untold = copy cook.kitchen.batch(first)
  cook.run(["CALLED 1 told"])
  expect verdict_for(cook, kitchen => kitchen.save_status(first, untold)) == gone_rule
}

test "a recalled batch can come back only marked, and with its call" {
  recalled = serving + ["RELEASE 1 north", "RECALL 1 glass"]
  expect verdict(recalled, kitchen => kitchen.take_back(first, "road closed")) == allowed
  second = recalled + ["OPEN 9 rice", "TEMP 2 90", "STAGE 2 serving"]
  expect verdict(second, swap_in_second) == gone_rule
  expect verdict(second + ["RECALL 2 glass"], swap_in_second) == gone_rule

  dumped = recalled + ["RETURN 1 road closed", "DUMPED 1"]
  expect verdict(dumped, kitchen => kitchen.record_call(first, "told")) == allowed
  expect verdict(dumped + ["OPEN 9 rice", "DISCARD 2 burnt", "DUMPED 2"], swap_in_second)
    == gone_rule
}

// ## A full store

// A scene can't show what this is for. slow/reserve.stet does.
test "a release frees no key of the index, which a full store would take for making room" {
  var cook = Terminal()
  cook.run(serving + ["RELEASE 1 north"])
  expect cook.kitchen.batches.count_by(it => it.place, at_shelter) == 1
  expect cook.kitchen.on_hand().is_empty()
}

test "a call frees no key either" {
  var cook = Terminal()
  cook.run(serving + ["RELEASE 1 north", "RECALL 1 glass"])
  if each(false, true) { cook.run(["RETURN 1 road closed"]) }
  cook.run(["CALLED 1 told"])
  expect cook.kitchen.batches.count_by(it => it.needs_call, false) == 1
  expect cook.kitchen.to_call().is_empty()
}

// Sends a line when there has been no room for the marks that are due. Returns the reply's last
// line, and how many entries it added.
fn send_when_full(edit cook: Terminal, line: Str) -> (Text, Int) {
  :command(command) = protocol.parse(line) else panic("that's a command")
  before = cook.kitchen.entries.size()
  reply = commands.run(edit cook.kitchen, command, cook.start, cook.wall, cook.kitchen.now)
  (reply.cut_last('\n').1 else reply, cook.kitchen.entries.size() - before)
}

type RunOut = Int where 1 <= it <= 300

test "a DISCARD or a RECALL saves just its own change, and what has run out stays so" (
  run_out: RunOut,
) {
  var cook = Terminal()
  cook.run(["OPEN 9 rice", "TEMP 1 90", "STAGE 1 hot"])
  cook.run(["OPEN {run_out + 1} stew", "TEMP 2 90", "STAGE 2 serving"])
  cook.run(["SPLIT 2 1{" 1".repeat(run_out)}", "RELEASE 3 North"])
  cook.wait(4h)
  for (line, reply, entries) in [
    ("DISCARD 4 glass", "ERR discard: it must be discarded, as its serving time ran out", 0),
    ("RECALL 2 glass", "OK 0 batches marked, 1 to call", 1),
    ("DISCARD 1 burnt", `OK #1 rice, 9 portions: marked for DISCARD, as a cook said "burnt"`, 1),
  ] {
    expect send_when_full(edit cook, line) == (reply, entries)
  }

  // The next start has room for the marks, looser rules, and a clock that's behind.
  cook.wait(-4h)
  cook.restart()
  cook.adopt_serving_time(600)
  expect cook.send("BOARD").count("marked for DISCARD, as its serving time ran out") == run_out
}

// ## Carriers that a build without RETURN released

// That build didn't save `out_until`, so its carriers hold no wait.
fn upgrade(edit cook: Terminal) {
  cook.kitchen.out_until = instant.zero
  cook.restart()
}

fn upgrade_with_carriers_out() -> Terminal {
  var cook = Terminal()
  cook.run(samples.three_carriers + ["RELEASE 4 West"])
  upgrade(edit cook)
  expect cook.send("RESUME 1h").starts_with("ERR order:")
  cook
}

test "such a carrier begins a wait when it comes back, if no cook has accounted for the stop" {
  var cook = upgrade_with_carriers_out()
  reply = cook.send("RETURN 2 road closed")
  expect reply == cook.send("SHOW 2")
  expect outline(reply)
    == "WARNING OK #2 bean stew, 40 portions: serving, 90C, 4h00m left (serving time)"
  for line in ["RELEASE 2 West", "RETURN 3 road closed", "OPEN 9 rice"] {
    expect cook.send(line).starts_with("ERR resume:")
  }

  cook.run(["RESUME 1h"])
  for line in ["RELEASE 2 West", "RETURN 3 road closed"] {
    expect cook.send(line).ends_with(", 3h00m left (serving time)")
  }
}

test "once a batch is opened after such a stop, the older carriers come back marked" {
  var cook = upgrade_with_carriers_out()
  cook.run(["OPEN 9 rice", "TEMP 5 90", "STAGE 5 serving", "RELEASE 5 West"])
  expect cook.send("RETURN 5 road closed").starts_with("OK #5 rice, 9 portions: serving,")

  // A later RESUME is about a later stop.
  cook.restart()
  cook.run(["RESUME 0m"])
  expect cook.send("RETURN 2 road closed")
    == "OK #2 bean stew, 40 portions: marked for DISCARD,"
      + " as the server stopped while it was out, so its age isn't known"
  cook.wait(4h)
  expect cook.send("RETURN 3 road closed").ends_with("as its serving time ran out")
}

test "food can't come back usable after a stop that can no longer be accounted for" {
  var cook = Terminal()
  cook.run(serving + ["RELEASE 1 north"])
  upgrade(edit cook)
  cook.run(["OPEN 9 rice"])
  expect verdict_for(cook, kitchen => kitchen.take_back(first, "road closed")) == allowed
  expect return_rule == verdict_for(cook, kitchen => {
    kitchen.first_timed = first
    kitchen.take_back(first, "road closed")
  })
}
