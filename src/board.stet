// What to serve first, what needs checking and what must be discarded.
import ./batch { Batch, Numbered }
import ./food { Food }
import ./holding { HoldingRules }
import ./units { Minutes }
import ./wording

// The board has a section for each of these, in this order.
pub table Advice | heading: Str {
  discard        | "DISCARD, and then type DUMPED"
  check          | "CHECK the temperature"
  move_on        | "MOVE to the next stage"
  serve          | "SERVE, from the top down"
  wait           | "WAIT, not ready yet"
}

// This is for a batch that's on hand.
pub fn advise(batch: Batch, rules: HoldingRules, now: Moment) -> Advice {
  claim (result is :discard)
    == (batch.status is not :usable or now >= batch.food.deadline(rules).at)
  claim if result is :serve {
    batch.food.stage is :hot | :cold | :serving and batch.food.is_on_target(rules)
  }

  food = batch.food
  time_left = food.deadline(rules).at - now
  if batch.status is not :usable or time_left <= 0s { return :discard }

  is_due = check_interval(food, rules) is some(minutes) and now - food.checked >= minutes * 1m
  match food.stage {
    // Held food can be off target after the rules have been tightened.
    :hot | :cold | :serving => if is_due or not food.is_on_target(rules) { :check } else { :serve }
    :cooking | :cooling | :reheating => {
      if food.is_on_target(rules) {
        return if food.has_fresh_reading(rules, now) { :move_on } else { :check }
      }

      // Without a last reading before its deadline, good food would be lost.
      if is_due or time_left <= rules.fresh_reading_minutes * 1m { :check } else { :wait }
    }
  }
}

fn check_interval(food: Food, rules: HoldingRules) -> Minutes? {
  match food.stage {
    :cooking => rules.cooking.check_every_minutes
    :hot => rules.hot.check_every_minutes
    :cooling => rules.cooling.check_every_minutes
    :cold => rules.cold.check_every_minutes
    :reheating => rules.reheating.check_every_minutes
    :serving => none
  }
}

// The batches that get this advice, with the least time left first. Ties stay in their order.
pub fn section(
  on_hand: [Numbered],
  advice: Advice,
  rules: HoldingRules,
  now: Moment,
) -> List<Numbered> {
  claim every item in result { advise(item.batch, rules, now) == advice }
  claim every item in on_hand {
    if advise(item.batch, rules, now) == advice { result.has(item) }
  }

  claim every i in 1..result.size {
    result[i - 1].batch.food.deadline(rules).at <= result[i].batch.food.deadline(rules).at
  }

  on_hand
    .filter(item => advise(item.batch, rules, now) == advice)
    .sorted_by(item => item.batch.food.deadline(rules).at)
}

pub fn report(on_hand: [Numbered], rules: HoldingRules, now: Moment) -> Text {
  var reply = ""
  for advice in Advice.all {
    items = section(on_hand, advice, rules, now)
    if not items.is_empty() { reply.add("{advice.heading}\n") }
    for item in items {
      reply.add("  {wording.summary(item.id, item.batch, rules, now)}\n")
    }
  }

  portions = wording.portions(on_hand.sum(item => item.batch.portions))
  "{reply}OK {on_hand.size.with_noun("batch", "batches")} on hand, {portions}"
}
