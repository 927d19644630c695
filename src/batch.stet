// One pot or carrier of food, and what may be done with it. Other modules can't write its fields,
// and each method makes its own checks.
import server/store
import ./food { Food, Stage }
import ./holding { HoldingRules }
import ./refusal { Refusal }
import ./units { Celsius, Label, Portions }

pub type Batch {
  pub readonly dish: Label,
  pub readonly portions: Portions,
  pub readonly food: Food,
}

pub Batch is store.Row

pub fn Batch.open(dish: Label, portions: Portions, now: Moment) -> Batch {
  Batch { dish, portions, food: Food(now) }
}

fn Batch.check_usable(self, rules: HoldingRules, now: Moment) {
  deadline = @food.deadline(rules)
  if now >= deadline.at { fail Refusal.must_discard(deadline.limit) }
}

pub fn Batch.after_reading(self, temperature: Celsius, rules: HoldingRules, now: Moment) -> Batch {
  @check_usable(rules, now)
  Batch { ..self, food: @food.after_reading(temperature, rules, now) }
}

pub fn Batch.after_move(self, to: Stage, rules: HoldingRules, now: Moment) -> Batch {
  @check_usable(rules, now)
  Batch { ..self, food: @food.after_move(to, rules, now) }
}
