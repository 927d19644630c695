// Compares the kitchen with a slow model of the example rules, which uses none of its code. The
// model never merges clocks: a mixture is a list of helpings, and each keeps its own. Its times are
// in minutes.
import random
import ./samples { Terminal }
import ./units

data Helping {
  opened: Int,
  began: Int,
  checked: Int,
  hot_since: Int? = none,
  reading: Int? = none,
  was_cooled: Bool = false,
}

type Fate = usable | marked | gone

data Pot { portions: Int, stage: Text, helpings: List<Helping>, fate: Fate = :usable }

data Model { now: Int = 0, pots: List<Pot> = [] }

fn Pot.ends(self) -> Int {
  is_warm = @helpings.any(helping => not (helping.reading is some(reading) and reading <= 21))
  stage_limit = match @stage[..] {
    "cooking" | "serving" => 240
    "cooling" => if is_warm { 120 } else { 360 }
    "reheating" => 120
    else => 1_000_000
  }

  var ends = List<Int>()
  for helping in @helpings {
    ends.extend([helping.opened + 4_320, helping.began + stage_limit])
    if helping.hot_since is some(since) { ends.push(since + 480) }
  }

  ends.min() else panic("a pot has food in it")
}

fn Pot.all_read(self, now: Int, is_good: fn(Int) -> Bool) -> Bool {
  @helpings.all(it => it.reading is some(reading) and is_good(reading) and now - it.checked <= 15)
}

fn Pot.measure(edit self, reading: Int, now: Int) {
  has_lapsed = (@stage == "hot" and reading < 57) or (@stage == "cold" and reading > 5)
  if has_lapsed { @stage = "serving" }
  for edit helping in @helpings {
    if has_lapsed { helping.began = helping.checked }
    helping.checked = now
    helping.reading = reading
  }
}

fn Pot.move(edit self, to: Str, now: Int) -> Bool {
  is_allowed = match (@stage[..], to) {
    ("cooking" | "reheating", "hot" | "cooling" | "serving") => @all_read(now, it => it >= 74)
    ("hot", "cooling" | "serving") => @all_read(now, it => it >= 57)
    ("cooling", "cold") | ("cold", "reheating" | "serving") => @all_read(now, it => it <= 5)
    else => false
  }

  if not is_allowed or (to == "cooling" and @helpings.any(it => it.was_cooled)) { return false }
  @stage = to
  for edit helping in @helpings {
    helping.began = helping.checked
    if to == "hot" { helping.hot_since = helping.checked }
    if to == "cooling" {
      helping = Helping { ..helping, hot_since: none, was_cooled: true }
    }
  }

  true
}

fn Model.mix(edit self, a: Int, b: Int) -> Bool {
  (first, second) = (@pots[a], @pots[b])
  if a == b or second.fate is not :usable or first.stage != second.stage { return false }
  var helpings = copy first.helpings
  for helping in second.helpings { helpings.push_unique(helping) }
  mixture = Pot { portions: first.portions + second.portions, stage: first.stage, helpings }
  needs_reading = mixture.stage[..] is "hot" | "cooling" | "cold"
  if (needs_reading and not mixture.all_read(@now, _ => true)) or mixture.ends() <= @now {
    return false
  }

  for part in [a, b] { @pots[part].fate = :gone }
  @pots.push(mixture)
  true
}

// Takes a random step. Returns its line, and whether the kitchen should accept that.
fn Model.step(edit self, edit rng: random.Rng) -> (Text, Bool) {
  if @pots.count(pot => pot.fate is :usable) < 3 {
    helping = Helping { opened: @now, began: @now, checked: @now }
    @pots.push(Pot { portions: 40, stage: "cooking", helpings: [helping] })
    return ("OPEN 40 stew", true)
  }

  (at, other) = (@pick(edit rng), @pick(edit rng))
  (id, is_usable, portions) = (at + 1, @pots[at].fate is :usable, @pots[at].portions)
  match rng.below(40) {
    0..=13 => {
      readings = if @pots[at].stage[..] is "cooling" | "cold" {
        [3, 4, 5, 5, 6, 21, 22]
      } else {
        [56, 57, 73, 74, 74, 80, 90]
      }

      reading = readings[rng.below(7)]
      if is_usable { @pots[at].measure(reading, @now) }
      ("TEMP {id} {reading}", is_usable)
    }
    14..=27 => {
      to = ["hot", "hot", "cooling", "cooling", "cold", "cold", "reheating", "serving"][rng.below(
        8
      )]
      ("STAGE {id} {to}", is_usable and @pots[at].move(to, @now))
    }
    28..=33 => ("MIX {id} {other + 1} AS stew", is_usable and @mix(at, other))
    34 => {
      sizes = [portions / 2, portions - portions / 2]
      is_allowed = is_usable and portions > 1
      if is_allowed {
        for size in sizes { @pots.push(Pot { ..@pots[at], portions: size }) }
        @pots[at].fate = :gone
      }

      ("SPLIT {id} {sizes[0]} {sizes[1]}", is_allowed)
    }
    35..=37 =>
      ("RELEASE {id} north", @end_if(is_usable and @pots[at].stage == "serving", at, :gone))
    38 => ("DISCARD {id} burnt", @end_if(is_usable, at, :marked))
    else => ("DUMPED {id}", @end_if(@pots[at].fate is :marked, at, :gone))
  }
}

fn Model.end_if(edit self, is_allowed: Bool, at: Int, fate: Fate) -> Bool {
  if is_allowed { @pots[at].fate = fate }
  is_allowed
}

// This is usually a usable pot, so that runs reach the later stages.
fn Model.pick(self, edit rng: random.Rng) -> Int {
  loop {
    at = rng.below(@pots.size)
    if @pots[at].fate is :usable or rng.below(30) == 0 { return at }
  }
}

fn Model.mark_expired(edit self) {
  for edit pot in @pots {
    if pot.fate is :usable and pot.ends() <= @now { pot.fate = :marked }
  }
}

test "the kitchen agrees with a model in which every helping keeps its own clocks" (seed: u32) {
  var cook = Terminal(), model = Model {}, rng = random.new(seed)
  for _ in 0..200 {
    if rng.below(6) == 0 {
      minutes = [1, 5, 15, 15, 16, 30, 60, 120][rng.below(8)]
      cook.wait(minutes * 1m)
      model.now += minutes
      model.mark_expired()
    }

    (line, is_allowed) = model.step(edit rng)
    model.mark_expired()
    expect (line, not cook.send(line).starts_with("ERR")) == (line, is_allowed)

    for at, pot in model.pots {
      batch = cook.kitchen.batch(units.BatchId(at + 1))
      expect batch.portions == pot.portions and batch.food.stage.name == pot.stage
      expect (batch.status is :usable) == (pot.fate is :usable)
      expect (batch.status is :marked(_)) == (pot.fate is :marked)
      time_left = batch.food.deadline(cook.kitchen.holding_rules()).at - cook.kitchen.now
      expect time_left == (pot.ends() - model.now) * 1m
    }
  }
}
