// Compares the kitchen with a slow model, which uses none of its code. The model never merges
// clocks: a mixture is a list of helpings, and each keeps its own. Nor does it look up a pot's
// parents: each has a copy of its whole history. Its times are in minutes.
import random { Rng }
import ./holding { ColdRule, CoolingRule, HeatingRule, HoldingRules, HotRule, ServingRule }
import ./samples { Terminal }
import ./units { Celsius, Minutes, Tenths }
import ./wording

// ## The model

data Helping {
  opened: Int,
  began: Int,
  checked: Int,
  hot_since: Int? = none,
  reading: Celsius? = none,
  coolings: Int = 0,
  passed: List<(Text, Celsius)> = [],  // Each stage that it left or stayed in, and on what reading.
}

type Fate = usable | marked | dumped | released | recalled | emptied

// The `count`th thing that happened in the kitchen, and how its line in a history begins.
data Note { pot: Int, count: Int, line: Text }

data Pot {
  portions: Int,
  stage: Text,
  helpings: List<Helping>,
  fate: Fate = :usable,
  shelter: Text = "",
  needs_call: Bool = false,
  ends_as_released: Int = 0,  // Under the rules that it last left with.
  notes: List<Note> = [],     // It has its own copy of its parents'.
}

// A pot's number is its position plus one. Each step returns whether it's allowed.
data Model {
  rules: HoldingRules,
  now: Int = 0,
  pots: List<Pot> = [],
  note_count: Int = 0,
  counted_since_stop: Int? = none,  // This is none unless RESUME could account for a stop.
}

// A Terminal's clock starts at 08:00.
fn Model.note(edit self, at: Int, what: Str) {
  time = "{((8 + @now / 60) % 24).zero_pad(2)}:{(@now % 60).zero_pad(2)} UTC"
  @pots[at].notes.push(Note { pot: at, count: @note_count, line: "{time} #{at + 1} {what}" })
  @note_count += 1
}

fn Model.add(edit self, take pot: Pot, what: Str) {
  @pots.push(pot)
  @note(@pots.size - 1, what)
}

fn Pot.all_read(self, is_good: fn(Celsius) -> Bool) -> Bool {
  @helpings.all(it => it.reading is some(reading) and is_good(reading))
}

fn Model.ends(self, pot: Pot) -> Int {
  stage_limit = match pot.stage[..] {
    "cooking" => @rules.cooking.within_minutes
    "cooling" if pot.all_read(it => it <= @rules.cooling.first_celsius) =>
      @rules.cooling.within_minutes
    "cooling" => @rules.cooling.first_minutes
    "reheating" => @rules.reheating.within_minutes
    "serving" => @rules.serving.max_minutes
    else => @rules.shelf_life_minutes
  }

  var ends = List<Int>()
  for helping in pot.helpings {
    ends.extend([helping.opened + @rules.shelf_life_minutes, helping.began + stage_limit])
    if helping.hot_since is some(since) { ends.push(since + @rules.hot.max_minutes) }
  }

  ends.min() else panic("a pot has food in it")
}

fn Model.is_fresh(self, pot: Pot) -> Bool {
  pot.all_read(_ => true)
    and pot.helpings.all(it => @now - it.checked <= @rules.fresh_reading_minutes)
}

fn Model.accepts(self, stage: Str, reading: Celsius) -> Bool {
  match stage {
    "cooking" => reading >= @rules.cooking.reach_celsius
    "hot" => reading >= @rules.hot.at_least_celsius
    "cooling" | "cold" => reading <= @rules.cold.at_most_celsius
    "reheating" => reading >= @rules.reheating.reach_celsius
    else => true
  }
}

fn Model.is_at_temperature(self, pot: Pot) -> Bool { pot.all_read(it => @accepts(pot.stage, it)) }

fn Model.rejects(self, pot: Pot) -> Bool {
  pot.helpings.any(it => {
    it.coolings > @rules.max_coolings
      or it.passed.any(((stage, reading)) => not @accepts(stage, reading))
  })
}

fn next_stages(stage: Str) -> List<Text> {
  match stage {
    "cooking" | "reheating" => ["hot", "cooling", "serving"]
    "hot" => ["cooling", "serving"]
    "cooling" => ["cold"]
    "cold" => ["reheating", "serving"]
    else => []
  }
}

fn Model.open(edit self, portions: Int) {
  @counted_since_stop = none
  helping = Helping { opened: @now, began: @now, checked: @now }
  @add(Pot { portions, stage: "cooking", helpings: [helping] }, "opened as {portions} portion")
}

fn Model.measure(edit self, at: Int, reading: Celsius) -> Bool {
  if @pots[at].fate is not :usable { return false }
  has_lapsed = (@pots[at].stage == "hot" and reading < @rules.hot.at_least_celsius)
    or (@pots[at].stage == "cold" and reading > @rules.cold.at_most_celsius)
  @note(at, "measured {reading.text().without_trailing_zeros()}C")
  if has_lapsed {
    @note(at, "wasn't kept {@pots[at].stage},")
    @pots[at].stage = "serving"
  }

  stage = copy @pots[at].stage
  for edit helping in @pots[at].helpings {
    if stage[..] is "hot" | "cold" { helping.passed.push((stage, reading)) }
    if has_lapsed { helping.began = helping.checked }
    helping.checked = @now
    helping.reading = reading
  }

  true
}

fn Model.move(edit self, at: Int, to: Str) -> Bool {
  pot = @pots[at]
  if pot.fate is not :usable or not next_stages(pot.stage).has(to) { return false }
  if not @is_fresh(pot) or not @is_at_temperature(pot) { return false }
  if to == "cooling" and pot.helpings.any(it => it.coolings >= @rules.max_coolings) { return false }

  @note(at, "moved to {to}")
  @pots[at].stage = to
  for edit helping in @pots[at].helpings {
    if helping.reading is some(reading) { helping.passed.push((pot.stage, reading)) }
    helping.began = helping.checked
    if to == "hot" { helping.hot_since = helping.checked }
    if to == "cooling" {
      helping = Helping { ..helping, hot_since: none, coolings: helping.coolings + 1 }
    }
  }

  true
}

fn Model.split(edit self, at: Int, sizes: [Int]) -> Bool {
  if @pots[at].fate is not :usable or sizes.sum() != @pots[at].portions { return false }
  @note(at, "split into #{@pots.size + 1} to #{@pots.size + sizes.size}")
  for size in sizes {
    @add(Pot { ..@pots[at], portions: size }, "made from #{at + 1} as {size} portion")
  }

  @pots[at].fate = :emptied
  true
}

fn Model.mix(edit self, parts: [Int]) -> Bool {
  if Set.of(parts).size < parts.size { return false }
  var mixture = Pot { portions: 0, stage: @pots[parts[0]].stage, helpings: [] }
  for at in parts {
    if @pots[at].fate is not :usable or @pots[at].stage != mixture.stage { return false }
    mixture.portions += @pots[at].portions
    for helping in @pots[at].helpings { mixture.helpings.push_unique(helping) }
  }

  needs_reading = mixture.stage[..] is "hot" | "cooling" | "cold"
  if (needs_reading and not @is_fresh(mixture)) or @ends(mixture) <= @now { return false }
  for at in parts {
    @pots[at].fate = :emptied
    @note(at, "mixed into #{@pots.size + 1}")
    for note in @pots[at].notes { mixture.notes.push_unique(note) }
  }

  names = parts.map(at => "#{at + 1}").join(" + ")
  @add(mixture, "made from {names} as {mixture.portions} portion")
  true
}

fn Model.end_if(edit self, is_allowed: Bool, at: Int, fate: Fate, what: Str) -> Bool {
  if not is_allowed { return false }
  @pots[at].fate = fate
  @note(at, what)
  true
}

fn Model.release(edit self, at: Int, shelter: Str) -> Bool {
  is_ready = @pots[at].fate is :usable and @pots[at].stage == "serving"
  if not @end_if(is_ready, at, :released, "released to {shelter}") { return false }
  @pots[at].shelter = shelter
  @pots[at].ends_as_released = @ends(@pots[at])
  true
}

fn Model.take_back(edit self, at: Int) -> Bool {
  pot = copy @pots[at]
  is_allowed = pot.fate is :released | :recalled and not @is_waiting()
  if not @end_if(
    is_allowed,
    at,
    :usable,
    "returned from {pot.shelter}, as a cook said \"closed\"",
  ) {
    return false
  }

  why = if pot.fate is :recalled {
    "a cook recalled"
  } else if pot.ends_as_released <= @now or @ends(pot) <= @now {
    "its"
  } else if @rejects(pot) {
    "it doesn't meet the changed rules"
  } else {
    return true
  }

  @end_if(true, at, :marked, "marked for DISCARD, as {why}")
}

fn Model.mark_expired(edit self) {
  for at in 0..@pots.size {
    has_run_out = @pots[at].fate is :usable and @ends(@pots[at]) <= @now
    _ = @end_if(has_run_out, at, :marked, "marked for DISCARD, as its")
  }
}

fn Model.adopt(edit self, rules: HoldingRules) {
  @rules = rules
  for at in 0..@pots.size {
    is_rejected = @pots[at].fate is :usable and @rejects(@pots[at])
    _ = @end_if(
      is_rejected,
      at,
      :marked,
      "marked for DISCARD, as it doesn't meet the changed rules",
    )
  }

  @mark_expired()
}

fn Model.is_waiting(self) -> Bool {
  @counted_since_stop is not none
    and @pots.any(
      pot => pot.fate is :usable or (pot.fate is :released and pot.ends_as_released > @now)
    )
}

// The model's clock stays as it is, and what it didn't count comes off each helping's times.
fn Model.resume(edit self, figure: Int) -> Bool {
  if not @is_waiting() { return false }
  uncounted = max(figure - (@counted_since_stop.take() else return false), 0)
  for at in 0..@pots.size {
    if @pots[at].fate is :usable { @note(at, "a cook said that the server stopped") }
    @pots[at].ends_as_released -= uncounted
    for edit helping in @pots[at].helpings {
      helping.opened -= uncounted
      helping.began -= uncounted
      helping.checked -= uncounted
      helping.hot_since = helping.hot_since.map(since => since - uncounted)
    }
  }

  true
}

// The first word of the heading that the board has this pot under.
fn Model.heading(self, pot: Pot) -> Text {
  if pot.fate is :marked { return "DISCARD" }
  interval = match pot.stage[..] {
    "cooking" => @rules.cooking.check_every_minutes
    "hot" => @rules.hot.check_every_minutes
    "cooling" => @rules.cooling.check_every_minutes
    "cold" => @rules.cold.check_every_minutes
    "reheating" => @rules.reheating.check_every_minutes
    else => return "SERVE"
  }

  is_overdue = pot.helpings.any(it => it.checked + interval <= @now)
  is_near_limit = @ends(pot) <= @now + @rules.fresh_reading_minutes
  match (pot.stage[..] is "hot" | "cold", @is_at_temperature(pot)) {
    (true, true) => if is_overdue { "CHECK" } else { "SERVE" }
    (true, false) => "CHECK"
    (false, true) => if @is_fresh(pot) { "MOVE" } else { "CHECK" }
    (false, false) => if is_overdue or is_near_limit { "CHECK" } else { "WAIT" }
  }
}

// How each line of the board begins.
fn Model.board(self) -> List<Text> {
  on_hand = List.filled_by(@pots.size, at => at).filter(at => @pots[at].fate is :usable | :marked)
  var lines = List<Text>()
  if @is_waiting() { lines.push("  WARNING") }
  to_call = @to_call()
  if not to_call.is_empty() { lines.push("CALL the shelter") }
  for at in to_call { lines.push("  #{at + 1} stew, {@pots[at].portions} portion") }
  for heading in ["DISCARD", "CHECK", "MOVE", "SERVE", "WAIT"] {
    listed = on_hand.filter(at => @heading(@pots[at]) == heading)
    if not listed.is_empty() { lines.push(heading) }
    for at in listed.sorted_by(at => (@ends(@pots[at]), at)) {
      lines.push("  #{at + 1} stew, {@pots[at].portions} portion")
    }
  }

  portions = on_hand.sum(at => @pots[at].portions).with_noun("portion", "portions")
  calls: Text = if to_call.is_empty() { "" } else { ", {to_call.size} to call" }
  lines + ["OK {on_hand.size.with_noun("batch", "batches")} on hand, {portions}{calls}"]
}

// The ways of writing each shelter's name, in the order that they're called in.
const shelters: List<List<Str>> = [["east"], ["north", "North", "NORTH"], ["South"]]

fn Model.to_call(self) -> List<Int> {
  recalled = List.filled_by(@pots.size, at => at).filter(at => @pots[at].needs_call)
  shelters.flat_map(names => recalled.filter(at => names.has(@pots[at].shelter)))
}

// The pots that have some of this one's food, and so its history, and haven't passed it on.
fn Model.pots_with_food_of(self, source: Int) -> List<Int> {
  List.filled_by(@pots.size, at => at).filter(at => {
    @pots[at].fate is not :emptied and @pots[at].notes.any(note => note.pot == source)
  })
}

// Returns the reply's last line.
fn Model.recall(edit self, source: Int) -> Text {
  why = "as a cook recalled #{source + 1} and said \"glass\""
  var marked = 0, to_call = 0
  for at in @pots_with_food_of(source) {
    fate = @pots[at].fate
    if @end_if(fate is :usable, at, :marked, "marked for DISCARD, {why}") { marked += 1 }
    if @end_if(fate is :released, at, :recalled, "RECALLED from {@pots[at].shelter}, {why}") {
      @pots[at].needs_call = true
      to_call += 1
    }
  }

  "OK {marked.with_noun("batch", "batches")} marked, {to_call} to call"
}

// How each line of a trace begins.
fn Model.trace(self, source: Int) -> List<Text> {
  listed = @pots_with_food_of(source)
  var lines = List<Text>()
  if @is_waiting() { lines.push("  WARNING") }
  for at in listed { lines.push("  #{at + 1} stew, {@pots[at].portions} portion") }
  if @pots[source].notes.any(note => note.pot != source) {
    lines.push("  NOTE: #{source + 1} was made from #")
  }

  pots = listed.map(at => @pots[at])
  on_hand = pots.filter(pot => pot.fate is :usable | :marked).sum(pot => pot.portions)
  dumped = pots.filter(pot => pot.fate is :dumped).sum(pot => pot.portions)
  released = pots.sum(pot => pot.portions) - on_hand - dumped
  lines + [
    "OK {pots.size.with_noun("batch", "batches")}: {on_hand.with_noun("portion", "portions")}"
      + " on hand, {released.with_commas()} released, {dumped.with_commas()} thrown out",
  ]
}

// ## Drawn rules

// The choices are few, so that limits often tie, and that waits often end just on one.
fn draw_minutes(edit rng: Rng) -> Minutes {
  choices: List<Minutes> = [5, 15, 30, 60, 120, 120, 240, 240, 480]
  choices[rng.below(choices.size)]
}

fn degrees(tenths: Int) -> Celsius { Celsius.of(Tenths.units(tenths)) else panic("it's in range") }

fn draw_heating(edit rng: Rng, hot: Int) -> HeatingRule {
  HeatingRule {
    reach_celsius: degrees(hot + 85 * rng.below(3)),
    within_minutes: draw_minutes(edit rng),
    check_every_minutes: draw_minutes(edit rng),
  }
}

fn draw_rules(edit rng: Rng) -> HoldingRules {
  (cold, hot) = (-10 + 45 * rng.below(3), 540 + 45 * rng.below(3))
  (one, other) = (draw_minutes(edit rng), draw_minutes(edit rng))
  HoldingRules {
    shelf_life_minutes: draw_minutes(edit rng) * 8,
    fresh_reading_minutes: draw_minutes(edit rng) / 4,
    max_coolings: u8(rng.below(4)),
    cooking: draw_heating(edit rng, hot),
    hot: HotRule {
      at_least_celsius: degrees(hot),
      max_minutes: draw_minutes(edit rng),
      check_every_minutes: draw_minutes(edit rng),
    },
    cooling: CoolingRule {
      first_celsius: degrees(cold + 80 * rng.below(3)),
      first_minutes: min(one, other),
      within_minutes: max(one, other),
      check_every_minutes: draw_minutes(edit rng),
    },
    cold: ColdRule { at_most_celsius: degrees(cold), check_every_minutes: draw_minutes(edit rng) },
    reheating: draw_heating(edit rng, hot),
    serving: ServingRule { max_minutes: draw_minutes(edit rng) },
  }
}

// ## Drawn steps

// The kitchen and the model, which take the same steps.
data Run { cook: Terminal, model: Model, rng: Rng }

fn Run.new(rules: HoldingRules, take rng: Rng) -> Run {
  var run = Run { cook: Terminal(), model: Model { rules }, rng }
  run.adopt(rules)
  run
}

fn Run.adopt(edit self, rules: HoldingRules) {
  @cook.kitchen.adopt(rules, @cook.start, @cook.wall)
  @model.adopt(rules)
  @check_pots()
}

// Draws one temperature or the number of coolings again, so that no other rule hides its effect.
fn Run.correct_a_rule(edit self) {
  rules = @model.rules
  shift = 10 * (@rng.below(5) - 2)
  @adopt(match @rng.below(5) {
    0 => HoldingRules {
      ..rules,
      cooking: HeatingRule { ..rules.cooking, reach_celsius: degrees(740 + shift) },
    }
    1 => HoldingRules {
      ..rules,
      hot: HotRule { ..rules.hot, at_least_celsius: degrees(570 + shift) },
    }
    2 => HoldingRules {
      ..rules,
      cold: ColdRule { ..rules.cold, at_most_celsius: degrees(50 + shift) },
    }
    3 => HoldingRules {
      ..rules,
      reheating: HeatingRule { ..rules.reheating, reach_celsius: degrees(740 + shift) },
    }
    else => HoldingRules { ..rules, max_coolings: u8(@rng.below(3)) }
  })
}

fn Run.draw_wait(edit self) -> Int { [1, 1, 4, 5, 15, 15, 16, 30, 60, 120][@rng.below(10)] }

fn Run.wait(edit self, minutes: Int) {
  @cook.wait(minutes * 1m)
  @model.now += minutes
  @model.counted_since_stop = @model.counted_since_stop.map(counted => counted + minutes)
  @model.mark_expired()
}

// Use this where another wait could come next. A Terminal makes its marks at the next line, and the
// model at each wait.
fn Run.wait_and_look(edit self, minutes: Int) {
  @wait(minutes)
  @check_board()
}

fn Run.restart(edit self) {
  @cook.restart()
  @model.counted_since_stop = @model.counted_since_stop else 0
  @model.mark_expired()
}

fn Run.resume(edit self) {
  figure = [0, 1, 5, 15, 16, 30, 60, 120, 240][@rng.below(9)]
  @send("RESUME {figure}m", @model.resume(figure))
}

// Call this once the model has taken the step.
fn Run.send(edit self, line: Str, is_allowed: Bool) {
  @model.mark_expired()
  expect (line, not @cook.send(line).starts_with("ERR")) == (line, is_allowed)
  @check_pots()
}

fn Run.check_pots(self) {
  for at, pot in @model.pots {
    batch = @cook.kitchen.batch(units.BatchId(at + 1))
    expect batch.portions == pot.portions and batch.food.stage.name == pot.stage
    expect (batch.status is :usable) == (pot.fate is :usable)
    expect (batch.status is :marked(_)) == (pot.fate is :marked)
    expect (batch.status is :recalled(_, _, _)) == (pot.fate is :recalled)
    expect pot.helpings.map(it => it.coolings).max() == Int(batch.food.coolings)
    time_left = batch.food.deadline(@model.rules).at.since(@cook.kitchen.now)
    expect time_left == (@model.ends(pot) - @model.now) * 1m
  }
}

fn expect_beginnings(lines: [Text], beginnings: [Text]) {
  expect lines.size == beginnings.size
  for at, line in lines {
    expect line.first_bytes(beginnings[at].size) == beginnings[at]
  }
}

fn Run.check_board(edit self) {
  expect_beginnings(@cook.send("BOARD").lines().map(line => "{line}"), @model.board())
}

fn Run.check_trace(edit self) {
  at = @rng.below(@model.pots.size)
  expect_beginnings(@cook.send("TRACE {at + 1}").lines().map(line => "{line}"), @model.trace(at))
}

// A drawn history seldom fills a page, so this also reads a short stretch from inside it.
fn Run.check_history(edit self, at: Int) {
  notes = @model.pots[at].notes.sorted_by(note => (note.pot, note.count))
  reply = @cook.send("HISTORY {at + 1}")
  listed = reply.lines().filter(line => line.contains("UTC")).map(line => "{line[13..]}")
  expect_beginnings(listed, notes.last_items(200).map(note => note.line))

  (skipped, count) = (@rng.below(notes.size + 2), @rng.below(12))
  stretch = @cook.kitchen.history(units.BatchId(at + 1), skipped, count)
  expect_beginnings(
    stretch.map(((id, entry)) => "{wording.entry(id, entry)[11..]}"),
    notes.first_items(max(notes.size - skipped, 0)).last_items(count).map(note => note.line),
  )
}

// This is usually a usable pot, so that runs reach the later stages.
fn Run.pick(edit self) -> Int {
  loop {
    at = @rng.below(@model.pots.size)
    if @model.pots[at].fate is :usable or @rng.below(30) == 0 { return at }
  }
}

fn Run.open(edit self) {
  @model.open(40)
  @send("OPEN 40 stew", true)
}

// A reading is usually good. The others are just off a temperature that the rules name, or on the
// first cooling step's.
fn Run.measure(edit self, at: Int) {
  rules = @model.rules
  (target, better) = match @model.pots[at].stage[..] {
    "cooking" => (rules.cooking.reach_celsius, 1)
    "reheating" => (rules.reheating.reach_celsius, 1)
    "cooling" | "cold" => (rules.cold.at_most_celsius, -1)
    else => (rules.hot.at_least_celsius, 1)
  }

  reading = degrees(match @rng.below(12) {
    0 => target.units - better
    1 => rules.cooling.first_celsius.units + @rng.below(2)
    2..=6 => target.units
    else => target.units + better * @rng.below(100)
  })

  @send("TEMP {at + 1} {reading.text()}", @model.measure(at, reading))
}

fn Run.move(edit self, at: Int) {
  // Food that's serving goes no further, so that move is drawn less often than the others.
  var stages = next_stages(@model.pots[at].stage).filter(stage => stage != "serving")
  if stages.is_empty() or @rng.below(4) == 0 {
    stages = ["cooking", "hot", "cooling", "cold", "reheating", "serving", "serving"]
  }

  if @rng.below(4) > 0 { @measure(at) }
  to = stages[@rng.below(stages.size)]
  @send("STAGE {at + 1} {to}", @model.move(at, to))
}

fn Run.split(edit self, at: Int) {
  var sizes: List<Int> = [@model.pots[at].portions]
  for _ in 0..=@rng.below(3) {
    size = 1 + @rng.below(sizes[0] / 2 + 1)
    sizes[0] = max(sizes[0] - size, 1)  // If the pot runs out, they add up to too many.
    sizes.push(size)
  }

  if @rng.below(10) == 0 { sizes[0] += 1 }
  @send("SPLIT {at + 1} {sizes.map(size => "{size}").join(" ")}", @model.split(at, sizes))
}

// Mixes up to five pots in any order, which are usually at one stage.
fn Run.mix(edit self, at: Int) {
  var parts: List<Int> = [at]
  for other, pot in @model.pots {
    if other != at and pot.fate is :usable and pot.stage == @model.pots[at].stage {
      parts.push(other)
    }
  }

  @rng.shuffle(edit parts)
  parts.truncate(2 + @rng.below(3))
  if parts.size < 2 or @rng.below(10) == 0 { parts.push(@pick()) }
  for part in parts {
    if @rng.below(3) == 0 { @measure(part) }
  }

  @send("MIX {parts.map(part => "{part + 1}").join(" ")} AS stew", @model.mix(parts))
}

fn Run.release(edit self, at: Int) {
  names = shelters.flat_map(names => names)
  shelter = names[(at + @model.pots[at].shelter.size) % names.size]
  @send("RELEASE {at + 1} {shelter}", @model.release(at, shelter))
}

fn Run.get_rid_of(edit self, at: Int, is_marking: Bool) {
  (id, fate) = (at + 1, @model.pots[at].fate)
  if is_marking {
    is_allowed = @model.end_if(fate is :usable, at, :marked, "marked for DISCARD, as a cook said")
    @send("DISCARD {id} burnt", is_allowed)
  } else {
    @send("DUMPED {id}", @model.end_if(fate is :marked, at, :dumped, "thrown out"))
  }
}

fn Run.step_while_waiting(edit self) {
  at = @pick()
  match @rng.below(10) {
    0 => @restart()
    1 => @wait_and_look(@draw_wait())
    2 => @get_rid_of(at, is_marking: @rng.below(2) == 0)
    3 => @check_board()
    4 | 5 => {
      lines = [
        "OPEN 40 stew",
        "TEMP {at + 1} 80",
        "STAGE {at + 1} serving",
        "RELEASE {at + 1} north",
      ]
      @send(lines[@rng.below(4)], false)
    }
    else => @resume()
  }
}

fn Run.recall(edit self) {
  at = @rng.below(@model.pots.size)
  last = @model.recall(at)
  @model.mark_expired()
  lines = @model.trace(at)
  reply = @cook.send("RECALL {at + 1} glass")
  expect_beginnings(reply.lines().map(line => "{line}"), lines[..lines.size - 1] + [last])
  @check_pots()
  for end in @model.pots_with_food_of(at) { @check_history(end) }
}

// This is usually for a pot that needs it.
fn Run.call(edit self) {
  choices = @model.to_call() + [@rng.below(@model.pots.size)]
  at = choices[@rng.below(choices.size)]
  is_allowed = replace(edit @model.pots[at].needs_call, false)
  if is_allowed { @model.note(at, "the shelter was told") }
  @send("CALLED {at + 1} binned", is_allowed)
  @check_history(at)
}

// This is usually for one of the latest pots that are out.
fn Run.take_back(edit self) {
  out = List
    .filled_by(@model.pots.size, at => at)
    .filter(at => @model.pots[at].fate is :released | :recalled)
  choices = out.last_items(3) + [@rng.below(@model.pots.size)]
  at = choices[@rng.below(choices.size)]
  @send("RETURN {at + 1} closed", @model.take_back(at))
  @check_history(at)
}

fn Run.step_on(edit self, at: Int) {
  match @rng.below(40) {
    0..=4 => @measure(at)
    5..=23 => @move(at)
    24..=29 => @mix(at)
    30..=32 => @split(at)
    33..=37 => @release(at)
    38 => @get_rid_of(at, is_marking: true)
    else => @get_rid_of(at, is_marking: false)
  }

  if @rng.below(3) == 0 { @check_board() }
  if @rng.below(10) == 0 { @check_history(@pick()) }
}

fn Run.step(edit self) {
  if @rng.below(40) == 0 { @restart() }
  while @model.is_waiting() { @step_while_waiting() }
  if @rng.below(100) == 0 { @resume() }
  if @rng.below(7) == 0 { @wait(@draw_wait()) }
  if @model.pots.count(pot => pot.fate is :usable) < 4 { @open() } else { @step_on(@pick()) }

  // Now and then, the cook follows up food that may have gone out.
  if @rng.below(10) > 0 { return }
  if @rng.below(6) == 0 { @restart() }
  @check_trace()
  if @rng.below(2) == 0 { @recall() }
  if @rng.below(4) == 0 { @call() }
  if @rng.below(2) == 0 { @take_back() }
  @check_board()
}

fn Run.serve_a_pot(edit self) {
  @open()
  id = @model.pots.size
  @send("TEMP {id} 90", @model.measure(id - 1, 90))
  @send("STAGE {id} serving", @model.move(id - 1, "serving"))
}

// `step` keeps food on hand, so it seldom starts the server with all of the food out.
fn Run.deliver(edit self) {
  at = @model.pots.find_where(pot => pot.fate is :usable) else @rng.below(@model.pots.size)
  match @rng.below(24) {
    0 | 1 => @restart()
    2 | 3 => @wait(@draw_wait())
    4 => @recall()
    5 => @call()
    6 => @get_rid_of(@rng.below(@model.pots.size), is_marking: @rng.below(2) == 0)
    7 => @adopt(draw_rules(edit @rng))
    8..=12 => @take_back()
    _ if @model.is_waiting() => @step_while_waiting()
    13 => @resume()
    14..=16 => @serve_a_pot()
    else => @release(at)
  }

  @check_board()
  @check_trace()
}

test "the kitchen agrees with a model in which every helping keeps its own clocks" (seed: u32) {
  var run = Run(samples.example_rules(), random.new(seed))
  for _ in 0..200 { run.step() }
}

test "the kitchen agrees with the model under other rules, and when they're changed" (seed: u32) {
  var rng = random.new(seed)
  var run = Run(draw_rules(edit rng), rng)
  for _ in 0..200 {
    if run.rng.below(50) == 0 { run.adopt(draw_rules(edit run.rng)) }
    run.step()
  }
}

test "the kitchen agrees with the model on which food a corrected rule rejects" (seed: u32) {
  var run = Run(samples.example_rules(), random.new(seed))
  for _ in 0..150 {
    if run.rng.below(8) == 0 { run.correct_a_rule() }
    run.step()
  }
}

test "the kitchen agrees with the model when food runs out of time during a wait" (seed: u32) {
  var run = Run(samples.example_rules(), random.new(seed))
  run.serve_a_pot()
  run.wait(180)
  run.open()
  run.restart()

  // The first pot runs out in the first of these hours, and the second keeps the wait going.
  for _ in 0..2 { run.wait_and_look(60) }
  expect run.model.is_waiting() and run.model.pots[0].fate is :marked
  run.check_history(0)
  run.resume()
  for at in 0..2 { run.check_history(at) }
}

test "the kitchen agrees with the model as carriers go out and come back" (seed: u32) {
  var run = Run(samples.example_rules(), random.new(seed))
  run.serve_a_pot()
  for _ in 0..100 { run.deliver() }
}
