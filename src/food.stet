// The clocks that run on a quantity of food, and the stages that it may pass through.
//
// Food keeps only facts, such as when its stage began. Its deadlines are worked out from those and
// the kitchen's rules.
import server/store
import ./holding { HoldingRules }
import ./instant { Instant, Time }
import ./refusal { Refusal }
import ./units { Celsius }

// Food that's `serving` is off temperature control, in a carrier or on the counter.
pub type Stage = cooking | hot | cooling | cold | reheating | serving

pub table may_follow(from: Stage, to: Stage) -> Bool {
  :cooking or :reheating | :hot or :cooling or :serving => true
  :hot                   | :cooling or :serving         => true
  :cooling               | :cold                        => true
  :cold                  | :reheating or :serving       => true
  _                      | _                            => false
}

pub table Limit | title: Str {
  shelf_life    | "shelf life"
  cooking       | "cooking time"
  hot_holding   | "hot holding time"
  first_cooling | "first cooling step"
  cooling       | "cooling time"
  reheating     | "reheating time"
  serving       | "serving time"
}

pub data Deadline { at: Time, limit: Limit }

// The worst readings on which any of the food left a stage, or stayed hot or cold. They're kept so
// that changed rules can judge them again. Food that an earlier build saved starts with none.
pub data WorstReadings {
  cooked: Celsius? = none,
  hot: Celsius? = none,
  cold: Celsius? = none,  // This covers the end of cooling too.
  reheated: Celsius? = none,
}

pub type Food {
  pub readonly stage: Stage = :cooking,
  pub readonly opened: Instant,
  pub readonly stage_began: Instant,
  // The hot holding time goes on running while food is served, so losing heat never buys time.
  pub readonly hot_since: Instant? = none,
  pub readonly checked: Instant,  // When the latest reading was taken, or else `opened`.
  pub readonly temperature: Celsius? = none,
  pub readonly coolings: u8 = 0,
  pub readonly worst: WorstReadings = WorstReadings {},
}

pub Food is store.Row

pub fn Food.new(now: Instant) -> Food {
  claim result.stage is :cooking and result.temperature is none
  claim result.opened == now and result.stage_began == now and result.checked == now

  claim every rules: HoldingRules { result.meets(rules) }

  // It gets its full time, however far the kitchen's has run.
  claim every rules: HoldingRules {
    result.deadline(rules).at.since(now)
      == min(rules.cooking.within_minutes, rules.shelf_life_minutes) * 1m
  }

  Food { opened: now, stage_began: now, checked: now }
}

// ## Time limits

// The first limit that the food will reach. From that moment on it has to be discarded.
pub fn Food.deadline(self, rules: HoldingRules) -> Deadline {
  // Food has time left exactly while it's within every limit that applies to it.
  claim every now: Instant { (now < result.at) == @is_within_limits(rules, now) }

  var first = after(@opened, rules.shelf_life_minutes, :shelf_life)
  if @hot_since is some(since) {
    first = earlier(first, after(since, rules.hot.max_minutes, :hot_holding))
  }

  if @stage_deadline(rules) is some(deadline) { earlier(first, deadline) } else { first }
}

// The time limits as the kitchen's rules state them, for claims.
spec fn Food.is_within_limits(self, rules: HoldingRules, now: Instant) -> Bool {
  is_within_stage = match @stage {
    :cooking => now < @stage_began.plus(rules.cooking.within_minutes * 1m)
    :cooling => now < @stage_began.plus(rules.cooling.within_minutes * 1m)
      and (now < @stage_began.plus(rules.cooling.first_minutes * 1m)
        or (@temperature is some(reading) and reading <= rules.cooling.first_celsius))
    :reheating => now < @stage_began.plus(rules.reheating.within_minutes * 1m)
    :serving => now < @stage_began.plus(rules.serving.max_minutes * 1m)
    :hot | :cold => true
  }

  is_within_stage
    and now < @opened.plus(rules.shelf_life_minutes * 1m)
    and if @hot_since is some(since) { now < since.plus(rules.hot.max_minutes * 1m) } else { true }
}

fn Food.stage_deadline(self, rules: HoldingRules) -> Deadline? {
  match @stage {
    :cooking => after(@stage_began, rules.cooking.within_minutes, :cooking)
    :cooling if @is_warm(rules) => after(@stage_began, rules.cooling.first_minutes, :first_cooling)
    :cooling => after(@stage_began, rules.cooling.within_minutes, :cooling)
    :reheating => after(@stage_began, rules.reheating.within_minutes, :reheating)
    :serving => after(@stage_began, rules.serving.max_minutes, :serving)
    :hot | :cold => none
  }
}

fn after(start: Instant, minutes: units.Minutes, limit: Limit) -> Deadline {
  Deadline { at: start.plus(minutes * 1m), limit }
}

pub fn earlier(a: Deadline, b: Deadline) -> Deadline {
  if b.at < a.at { b } else { a }
}

// This goes by the latest reading, so food that warms up again is back under the first limit.
fn Food.is_warm(self, rules: HoldingRules) -> Bool {
  not (@temperature is some(reading) and reading <= rules.cooling.first_celsius)
}

// ## Temperatures

// The temperature that food has to be at before it leaves a stage.
pub type Target = at_least(Celsius) | at_most(Celsius)

pub fn target(stage: Stage, rules: HoldingRules) -> Target? {
  match stage {
    :cooking => :at_least(rules.cooking.reach_celsius)
    :hot => :at_least(rules.hot.at_least_celsius)
    :cooling | :cold => :at_most(rules.cold.at_most_celsius)
    :reheating => :at_least(rules.reheating.reach_celsius)
    :serving => none
  }
}

fn Target.is_met_by(self, temperature: Celsius?) -> Bool {
  reading = temperature else return false
  match self {
    :at_least(lowest) => reading >= lowest
    :at_most(highest) => reading <= highest
  }
}

pub fn Food.is_on_target(self, rules: HoldingRules) -> Bool {
  claim result == match (@stage, @temperature) {
    (:serving, _) => true
    (_, none) => false
    (:cooking, some(reading)) => reading >= rules.cooking.reach_celsius
    (:hot, some(reading)) => reading >= rules.hot.at_least_celsius
    (:cooling | :cold, some(reading)) => reading <= rules.cold.at_most_celsius
    (:reheating, some(reading)) => reading >= rules.reheating.reach_celsius
  }

  wanted = target(@stage, rules) else return true
  wanted.is_met_by(@temperature)
}

pub fn Food.has_fresh_reading(self, rules: HoldingRules, now: Instant) -> Bool {
  claim result
    == (@temperature is not none and now <= @checked.plus(rules.fresh_reading_minutes * 1m))

  @temperature is not none and now.plus(-rules.fresh_reading_minutes * 1m) <= @checked
}

// Whether these rules accept all that the food has been through, apart from how long it took.
pub fn Food.meets(self, rules: HoldingRules) -> Bool {
  @coolings <= rules.max_coolings
    and not (@worst.cooked is some(reading) and reading < rules.cooking.reach_celsius)
    and not (@worst.hot is some(reading) and reading < rules.hot.at_least_celsius)
    and not (@worst.cold is some(reading) and reading > rules.cold.at_most_celsius)
    and not (@worst.reheated is some(reading) and reading < rules.reheating.reach_celsius)
}

// Whether all rules that reject `earlier` reject this too.
pub fn Food.keeps_worst_of(self, earlier: Food) -> Bool {
  claim every rules: HoldingRules {
    if result and @meets(rules) { earlier.meets(rules) }
  }

  @coolings >= earlier.coolings
    and is_as_cold(@worst.cooked, earlier.worst.cooked)
    and is_as_cold(@worst.hot, earlier.worst.hot)
    and is_as_warm(@worst.cold, earlier.worst.cold)
    and is_as_cold(@worst.reheated, earlier.worst.reheated)
}

fn is_as_cold(kept: Celsius?, earlier: Celsius?) -> Bool {
  reading = earlier else return true
  kept is some(worst) and worst <= reading
}

fn is_as_warm(kept: Celsius?, earlier: Celsius?) -> Bool {
  reading = earlier else return true
  kept is some(worst) and worst >= reading
}

fn WorstReadings.after_passing(self, stage: Stage, reading: Celsius?) -> WorstReadings {
  @merged_with(match stage {
    :cooking => WorstReadings { cooked: reading }
    :hot => WorstReadings { hot: reading }
    :cooling | :cold => WorstReadings { cold: reading }
    :reheating => WorstReadings { reheated: reading }
    :serving => WorstReadings {}
  })
}

fn WorstReadings.merged_with(self, other: WorstReadings) -> WorstReadings {
  WorstReadings {
    cooked: colder(@cooked, other.cooked),
    hot: colder(@hot, other.hot),
    cold: warmer(@cold, other.cold),
    reheated: colder(@reheated, other.reheated),
  }
}

fn colder(a: Celsius?, b: Celsius?) -> Celsius? { min(a else return b, b else return a) }

fn warmer(a: Celsius?, b: Celsius?) -> Celsius? { max(a else return b, b else return a) }

// ## Steps

pub fn Food.after_reading(self, temperature: Celsius, rules: HoldingRules, now: Instant) -> Food {
  spec has_lapsed = (@stage is :hot and temperature < rules.hot.at_least_celsius)
    or (@stage is :cold and temperature > rules.cold.at_most_celsius)
  claim result.stage == if has_lapsed { :serving } else { @stage }
  claim result.stage_began == if has_lapsed { @checked } else { @stage_began }
  claim result.temperature == temperature and result.checked == now
  claim result.opened == @opened and result.coolings == @coolings

  // The only reading that earns time is one that shows the first cooling step is done.
  claim result.deadline(rules).at <= @deadline(rules).at
    or (@stage is :cooling and temperature <= rules.cooling.first_celsius)

  // Any rules accept the result exactly if they accept the food, and a reading that kept it held.
  claim every other: HoldingRules {
    result.meets(other)
      == (@meets(other) and (result.stage is not :hot | :cold or result.is_on_target(other)))
  }

  measured = Food { ..self, temperature, checked: now }
  if @stage is not :hot | :cold { return measured }
  if not measured.is_on_target(rules) {
    // For all that anyone knows, it left its temperature just after the reading before this one.
    return Food { ..measured, stage: :serving, stage_began: @checked }
  }

  Food { ..measured, worst: @worst.after_passing(@stage, temperature) }
}

// The new stage's clock starts at the reading that allowed the move, and not at `now`.
pub fn Food.after_move(self, to: Stage, rules: HoldingRules, now: Instant) -> Food {
  // **Steps.** Food moves on exactly when a fresh reading shows that it has met its stage's rule.
  spec has_met_rule = @temperature is some(reading)
    and now <= @checked.plus(rules.fresh_reading_minutes * 1m)
    and match @stage {
      :cooking => reading >= rules.cooking.reach_celsius and to is :hot | :cooling | :serving
      :hot => reading >= rules.hot.at_least_celsius and to is :cooling | :serving
      :cooling => reading <= rules.cold.at_most_celsius and to is :cold
      :cold => reading <= rules.cold.at_most_celsius and to is :reheating | :serving
      :reheating => reading >= rules.reheating.reach_celsius and to is :hot | :cooling | :serving
      :serving => false
    }

  claim succeeds == (has_met_rule and (to is not :cooling or @coolings < rules.max_coolings))
  claim if succeeds { result.stage == to and result.stage_began == @checked }
  claim if succeeds {
    result.coolings == @coolings + if to is :cooling { 1 } else { 0 }
  }

  claim if succeeds and to is :hot { result.hot_since == @checked }

  // No move renews the shelf life, and taking held food out to serve never earns it time.
  claim if succeeds { result.opened == @opened }
  claim if succeeds and @stage is :hot | :cold and to is :serving {
    result.deadline(rules).at <= @deadline(rules).at
  }

  // Any rules accept the result exactly if they accept the food, its reading and its coolings.
  claim if succeeds {
    every other: HoldingRules {
      result.meets(other)
        == (@meets(other) and @is_on_target(other) and result.coolings <= other.max_coolings)
    }
  }

  if not may_follow(@stage, to) { fail Refusal.wrong_order(@stage, to) }
  if to is :cooling and @coolings >= rules.max_coolings { fail Refusal.cooled_too_often }
  if not @has_fresh_reading(rules, now) { fail Refusal.needs_reading }
  if target(@stage, rules) is some(wanted) and not wanted.is_met_by(@temperature) {
    fail Refusal.off_target(wanted)
  }

  hot_since: Instant? = match to {
    :hot => @checked
    :serving => @hot_since
    :cooking | :cooling | :cold | :reheating => none
  }

  coolings = if to is :cooling { @coolings + 1 } else { @coolings }
  worst = @worst.after_passing(@stage, @temperature)
  Food { ..self, stage: to, stage_began: @checked, hot_since, coolings, worst }
}

// ## Mixing

// Once food is mixed, no reading can show that one part of it had lost its temperature. So food
// that's being held or cooled needs a fresh one first.
pub fn Food.check_can_mix(self, rules: HoldingRules, now: Instant) {
  if @stage is :hot | :cooling | :cold and not @has_fresh_reading(rules, now) {
    fail Refusal.needs_reading
  }
}

// A mixture takes the worse of each fact.
pub fn Food.mixed_with(self, other: Food) -> Food {
  claim succeeds == (@stage == other.stage)
  claim if succeeds {
    every rules: HoldingRules {
      result.is_no_better_than(self, rules) and result.is_no_better_than(other, rules)
    }
  }

  claim if succeeds {
    every rules: HoldingRules {
      result.meets(rules) == (@meets(rules) and other.meets(rules))
    }
  }

  claim if succeeds { result.keeps_worst_of(self) and result.keeps_worst_of(other) }

  if @stage != other.stage { fail Refusal.different_stages(@stage, other.stage) }
  Food {
    stage: @stage,
    opened: min(@opened, other.opened),
    stage_began: min(@stage_began, other.stage_began),
    hot_since: earliest(@hot_since, other.hot_since),
    checked: min(@checked, other.checked),
    temperature: worse_reading(@stage, @temperature, other.temperature),
    coolings: max(@coolings, other.coolings),
    worst: @worst.merged_with(other.worst),
  }
}

fn earliest(a: Instant?, b: Instant?) -> Instant? { min(a else return b, b else return a) }

fn worse_reading(stage: Stage, a: Celsius?, b: Celsius?) -> Celsius? {
  if stage is :cooling | :cold { max(try a, try b) } else { min(try a, try b) }
}

// ## Why mixing never gains time, now or later
//
// A mixture starts out no better than each of its parts. These lemmas show that it then has no more
// time left than that part, and stays no better through any readings and moves that follow.

pub fn Food.is_no_better_than(self, part: Food, rules: HoldingRules) -> Bool {
  @stage == part.stage
    and @opened <= part.opened
    and @stage_began <= part.stage_began
    and @checked <= part.checked
    and @coolings >= part.coolings
    and (part.hot_since is none
      or (@hot_since is some(since) and part.hot_since is some(other) and since <= other))
    and (@temperature is none or part.temperature is not none)
    and (not @is_on_target(rules) or part.is_on_target(rules))
    and (@stage is not :cooling or @is_warm(rules) or not part.is_warm(rules))
}

pub proof fn no_more_time(mixture: Food, part: Food, rules: HoldingRules) {
  require mixture.is_no_better_than(part, rules)

  claim mixture.deadline(rules).at <= part.deadline(rules).at
}

pub proof fn no_better_after_reading(
  mixture: Food,
  part: Food,
  temperature: Celsius,
  rules: HoldingRules,
  now: Instant,
) {
  require mixture.is_no_better_than(part, rules)

  claim mixture.after_reading(temperature, rules, now)
    .is_no_better_than(part.after_reading(temperature, rules, now), rules)
}

// Any move that the mixture may make, the part could have made too.
pub proof fn no_better_after_move(
  mixture: Food,
  part: Food,
  to: Stage,
  rules: HoldingRules,
  now: Instant,
) {
  require mixture.is_no_better_than(part, rules)

  claim if mixture.moved_or_none(to, rules, now) is some(moved) {
    part.moved_or_none(to, rules, now) is some(alone) and moved.is_no_better_than(alone, rules)
  }
}

fn Food.moved_or_none(self, to: Stage, rules: HoldingRules, now: Instant) -> Food? {
  @after_move(to, rules, now) catch _ { none }
}
