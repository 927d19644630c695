// Whom to call, what to serve first, what needs checking and what must be discarded.
import ./batch { Batch, Numbered }
import ./food { Food }
import ./holding { HoldingRules }
import ./instant { Instant }
import ./units { Minutes }
import ./wording

// After the calls, the board has a section for each of these, in this order.
pub table Advice | heading: Str {
  discard        | "DISCARD, and then type DUMPED"
  check          | "CHECK the temperature"
  move_on        | "MOVE to the next stage"
  serve          | "SERVE, from the top down"
  wait           | "WAIT, not ready yet"
}

// This is for a batch that's on hand.
pub fn advise(batch: Batch, rules: HoldingRules, now: Instant) -> Advice {
  spec is_good = batch.status is :usable and now < batch.food.deadline(rules).at
  spec is_ready = batch.food.stage is :hot | :cold | :serving
  spec is_on_target = batch.food.is_on_target(rules)
  spec is_overdue = is_check_overdue(batch.food, rules, now)
  spec has_time = now.plus(rules.fresh_reading_minutes * 1m) < batch.food.deadline(rules).at

  // A batch that gets none of these is to be checked.
  claim (result is :discard) == not is_good
  claim (result is :serve) == (is_good and is_ready and is_on_target and not is_overdue)
  claim (result is :move_on)
    == (is_good and not is_ready and is_on_target and batch.food.has_fresh_reading(rules, now))
  claim (result is :wait)
    == (is_good and not is_ready and not is_on_target and not is_overdue and has_time)

  food = batch.food
  ends = food.deadline(rules).at
  if batch.status is not :usable or now >= ends { return :discard }

  is_due = check_interval(food, rules) is some(minutes) and now >= food.checked.plus(minutes * 1m)
  match food.stage {
    // Held food that an earlier build saved can be off target after the rules have been tightened.
    :hot | :cold | :serving => if is_due or not food.is_on_target(rules) { :check } else { :serve }
    :cooking | :cooling | :reheating => {
      if food.is_on_target(rules) {
        return if food.has_fresh_reading(rules, now) { :move_on } else { :check }
      }

      // Without a last reading before its deadline, good food would be lost.
      if is_due or ends <= now.plus(rules.fresh_reading_minutes * 1m) { :check } else { :wait }
    }
  }
}

// The checks as the kitchen's rules state them, for claims.
spec fn is_check_overdue(food: Food, rules: HoldingRules, now: Instant) -> Bool {
  match food.stage {
    :cooking => now >= food.checked.plus(rules.cooking.check_every_minutes * 1m)
    :hot => now >= food.checked.plus(rules.hot.check_every_minutes * 1m)
    :cooling => now >= food.checked.plus(rules.cooling.check_every_minutes * 1m)
    :cold => now >= food.checked.plus(rules.cold.check_every_minutes * 1m)
    :reheating => now >= food.checked.plus(rules.reheating.check_every_minutes * 1m)
    :serving => false
  }
}

fn check_interval(food: Food, rules: HoldingRules) -> Minutes? {
  match food.stage {
    :cooking => rules.cooking.check_every_minutes
    :hot => rules.hot.check_every_minutes
    :cooling => rules.cooling.check_every_minutes
    :cold => rules.cold.check_every_minutes
    :reheating => rules.reheating.check_every_minutes
    :serving => none
  }
}

// The batches that get this advice, with the least time left first. Ties stay in their order.
pub fn section(
  on_hand: [Numbered],
  advice: Advice,
  rules: HoldingRules,
  now: Instant,
) -> List<Numbered> {
  claim every item in result {
    advise(item.batch, rules, now) == advice and on_hand.has(item)
  }

  claim every item in on_hand {
    if advise(item.batch, rules, now) == advice { result.has(item) }
  }

  claim every i in 1..result.size {
    result[i - 1].batch.food.deadline(rules).at <= result[i].batch.food.deadline(rules).at
  }

  // No batch is listed twice, and ties go by number.
  claim if batch.is_in_order(on_hand) { result.all_distinct(item => item.id) }
  claim if batch.is_in_order(on_hand) {
    every i in 1..result.size {
      result[i - 1].batch.food.deadline(rules).at < result[i].batch.food.deadline(rules).at
        or result[i - 1].id < result[i].id
    }
  }

  on_hand
    .filter(item => advise(item.batch, rules, now) == advice)
    .sorted_by(item => item.batch.food.deadline(rules).at)
}

// Puts each shelter's batches together, so that one call covers them. Ties stay in their order.
pub fn calls(to_call: [Numbered]) -> List<Numbered> {
  claim is_permutation(result, to_call)
  claim if batch.is_in_order(to_call) {
    every i in 1..result.size {
      shelter_to_call(result[i - 1].batch) is some(first)
        and shelter_to_call(result[i].batch) is some(second)
        and (first.lower_ascii() < second.lower_ascii()
          or (first.lower_ascii() == second.lower_ascii() and result[i - 1].id < result[i].id))
    }
  }

  to_call.sorted_by(item => shelter_key(item.batch))
}

// This is for claims, and doesn't use `Batch.call`, so as not to share a slip.
spec fn shelter_to_call(batch: Batch) -> Text? {
  match batch.status {
    :recalled(shelter, _, _) => shelter
    :marked(reason) | :dumped(reason) if reason is :recalled_from(shelter, _, _, _) => shelter
    else => none
  }
}

fn shelter_key(batch: Batch) -> Text {
  call = batch.call() else panic("only a recalled batch needs a call")
  call.shelter.lower_ascii()
}

pub fn report(on_hand: [Numbered], to_call: [Numbered], rules: HoldingRules, now: Instant) -> Text {
  var reply = ""
  add_section(edit reply, "CALL the shelter, and then type CALLED", calls(to_call), rules, now)
  for advice in Advice.all {
    add_section(edit reply, advice.heading, section(on_hand, advice, rules, now), rules, now)
  }

  portions = wording.portions(on_hand.sum(item => item.batch.portions))
  reply.add("OK {on_hand.size.with_noun("batch", "batches")} on hand, {portions}")
  if not to_call.is_empty() { reply.add(", {to_call.size.with_commas()} to call") }
  reply
}

fn add_section(
  edit reply: Text,
  heading: Str,
  items: [Numbered],
  rules: HoldingRules,
  now: Instant,
) {
  if not items.is_empty() { reply.add("{heading}\n") }
  for item in items {
    reply.add("  {wording.summary(item.id, item.batch, rules, now)}\n")
  }
}
