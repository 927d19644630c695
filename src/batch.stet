// One pot or carrier of food, and what may be done with it. Other modules can't write its fields,
// and each method makes its own checks.
import server/store
import ./food { Deadline, Food, Limit, Stage }
import ./holding { HoldingRules }
import ./instant { Instant }
import ./refusal { Refusal }
import ./units { BatchId, Celsius, Label, Portions }

// The batch that a RECALL named, and the cook's reason. Each batch has its own copy, since sharing
// it as a Frozen makes all of the store's rows take nearly twice the memory.
pub data Recall { source: BatchId, reason: Label }

pub type Reason =
  | expired(Limit)
  | by_cook(Label)
  | by_recall(Recall)
  // It was recalled while it was out, and has come back with its call, and perhaps out of time.
  | recalled_from(shelter: Label, recall: Recall, is_told: Bool, ran_out: Limit?)
  // It was out during a stop of unknown length. Only a carrier that an earlier build released can
  // get this, since carriers now hold the wait for RESUME.
  | untimed
  | changed_rules

pub type Status =
  | usable
  | marked(Reason)  // It's marked for discard, and is still in the kitchen.
  | dumped(Reason)
  | released(shelter: Label, deadline: Deadline)
  | split(first: BatchId, last: BatchId)
  | mixed(into: BatchId)
  | recalled(shelter: Label, recall: Recall, is_told: Bool)  // It had been released.

pub type Batch {
  pub readonly dish: Label,
  pub readonly portions: Portions,
  pub readonly food: Food,
  pub readonly status: Status = :usable,
  pub readonly parents: List<BatchId> = [],  // The batches that its food came from.
}

pub Batch is store.Row

pub fn Batch.open(dish: Label, portions: Portions, now: Instant) -> Batch {
  Batch { dish, portions, food: Food(now) }
}

pub fn Batch.is_on_hand(self) -> Bool {
  claim result
    == not (@status is :dumped(_) | :released(_, _) | :recalled(_, _, _) | :split(_, _) | :mixed(_))

  @status is :usable | :marked(_)
}

pub fn Batch.has_gone_out(self) -> Bool { @status is :released(_, _) | :recalled(_, _, _) }

fn Batch.check_usable(self, rules: HoldingRules, now: Instant) {
  if @status is not :usable { fail Refusal.unusable(@status) }
  if @after_expiry(rules, now) is some(expired) { fail Refusal.unusable(expired.status) }
}

// ## Cooking

pub fn Batch.after_reading(self, temperature: Celsius, rules: HoldingRules, now: Instant) -> Batch {
  @check_usable(rules, now)
  Batch { ..self, food: @food.after_reading(temperature, rules, now) }
}

pub fn Batch.after_move(self, to: Stage, rules: HoldingRules, now: Instant) -> Batch {
  // A move can't restart the clock of food whose time has run out.
  claim if succeeds { @status is :usable and now < @food.deadline(rules).at }

  @check_usable(rules, now)
  Batch { ..self, food: @food.after_move(to, rules, now) }
}

// ## Splitting and mixing
//
// Both end the batches that they start from and make new ones, so a number always means the same
// food, and a line that's sent twice is refused the second time.

// Returns what's left of this batch, whose number is `id`, and its pieces, numbered from `first`.
pub fn Batch.split(
  self,
  id: BatchId,
  sizes: [Portions],
  first: BatchId,
  rules: HoldingRules,
  now: Instant,
) -> (Batch, List<Batch>) {
  claim succeeds
    == (@status is :usable and now < @food.deadline(rules).at and sizes.sum() == @portions)

  // **Splitting.** The pieces have all of the portions, and the same clocks and history.
  claim if succeeds { result.1.sum(piece => piece.portions) == @portions }
  claim if succeeds { result.1.map(piece => piece.portions) == sizes }
  claim if succeeds {
    every piece in result.1 {
      piece.food == @food
        and piece.parents == [id]
        and piece.dish == @dish
        and piece.status is :usable
    }
  }

  claim if succeeds {
    result.0.status is :split(from, to) and from == first and Int(to) == Int(first) + sizes.size - 1
  }

  @check_usable(rules, now)
  if sizes.sum() != @portions { fail Refusal.wrong_total(sizes.sum(), @portions) }
  last = BatchId(Int(first) + sizes.size - 1)
  pieces = sizes.map(portions => Batch { dish: @dish, portions, food: @food, parents: [id] })
  (Batch { ..self, status: :split(first, last) }, pieces)
}

// Whether its food hasn't gone on into other batches.
pub fn Batch.is_end(self) -> Bool { @status is not :split(_, _) | :mixed(_) }

pub spec fn Batch.went_into(self, child: BatchId) -> Bool {
  (@status is :split(first, last) and first <= child <= last) or @status == :mixed(child)
}

// The batches that its food went straight into.
pub fn Batch.children(self) -> List<BatchId> {
  claim every child: BatchId { result.has(child) == @went_into(child) }

  match @status {
    :split(first, last) => List.filled_by(Int(last) - Int(first) + 1, i => BatchId(Int(first) + i))
    :mixed(into) => [into]
    :usable | :marked(_) | :dumped(_) | :released(_, _) | :recalled(_, _, _) => []
  }
}

pub data Numbered { id: BatchId, batch: Batch }

// Whether the numbers rise, so that none comes twice.
pub spec fn is_in_order(items: [Numbered]) -> Bool {
  every j in 0..items.size {
    every i in 0..j { items[i].id < items[j].id }
  }
}

// Returns the mixture. Follow this with `after_mixing` on each of the parts.
pub fn mix(parts: [Numbered], dish: Label, rules: HoldingRules, now: Instant) -> Batch {
  require not parts.is_empty()

  // **Mixing.** A mixture runs out of time no later than any of its parts would have.
  claim if succeeds {
    every part in parts {
      result.food.deadline(rules).at <= part.batch.food.deadline(rules).at
    }
  }

  claim if succeeds {
    every part in parts { result.food.is_no_better_than(part.batch.food, rules) }
  }

  claim if succeeds {
    every part in parts { result.food.keeps_worst_of(part.batch.food) }
  }

  // Food that's marked or out of time can't be hidden in a mixture.
  claim if succeeds {
    every part in parts {
      part.batch.status is :usable and now < part.batch.food.deadline(rules).at
    }
  }

  // Nor can held or cooling food that has no fresh reading.
  claim if succeeds and result.food.stage is :hot | :cooling | :cold {
    every part in parts { part.batch.food.has_fresh_reading(rules, now) }
  }

  claim if succeeds { result.portions == parts.sum(part => part.batch.portions) }
  claim if succeeds {
    result.status is :usable and result.parents == parts.map(part => part.id)
  }

  var mixture = parts[0].batch.food
  for done, part in parts {
    invariant every i in 0..done { mixture.is_no_better_than(parts[i].batch.food, rules) }

    part.batch.check_can_mix(rules, now) catch refusal { fail Refusal.about(part.id, refusal) }
    mixture = mixture.mixed_with(part.batch.food)
  }

  // Warm food would put a part that's past its first cooling step back under that limit.
  deadline = mixture.deadline(rules)
  if now >= deadline.at { fail Refusal.would_spoil(deadline.limit) }

  portions = Portions.of(parts.sum(part => part.batch.portions)) else fail Refusal.bad_portions
  Batch { dish, portions, food: mixture, parents: parts.map(part => part.id) }
}

fn Batch.check_can_mix(self, rules: HoldingRules, now: Instant) {
  @check_usable(rules, now)
  @food.check_can_mix(rules, now)
}

pub fn Batch.after_mixing(self, into: BatchId) -> Batch {
  if @status is not :usable { fail Refusal.unusable(@status) }
  Batch { ..self, status: :mixed(into) }
}

// ## Releasing

pub fn Batch.after_release(self, shelter: Label, rules: HoldingRules, now: Instant) -> Batch {
  // **Release.** Food goes out exactly when it's unmarked, is being served, has time left and meets
  // the rules.
  claim succeeds
    == (@status is :usable
      and @food.stage is :serving
      and now < @food.deadline(rules).at
      and @food.meets(rules))

  @check_usable(rules, now)

  // A start marks such food, but one that couldn't be saved doesn't.
  if @after_rejection(rules) is some(rejected) { fail Refusal.unusable(rejected.status) }
  if @food.stage is not :serving { fail Refusal.not_serving }
  Batch { ..self, status: :released(shelter, @food.deadline(rules)) }
}

// ## Coming back

// Its time has run out if it has under the rules that it left with, which gave it the deadline
// `left_with`, or under those in force. Unless `is_timed`, its clocks may have missed some time,
// which can only matter if an earlier build released it.
pub fn Batch.after_return(
  self,
  left_with: Deadline,
  is_timed: Bool,
  rules: HoldingRules,
  now: Instant,
) -> Batch {
  deadline = food.earlier(left_with, @food.deadline(rules))
  ran_out: Limit? = if now >= deadline.at { deadline.limit } else { none }
  status: Status = match @status {
    :recalled(shelter, recall, is_told) =>
      :marked(:recalled_from(shelter, recall, is_told, ran_out))
    :released(_, _) if ran_out is some(limit) => :marked(:expired(limit))
    :released(_, _) if not @food.meets(rules) => :marked(:changed_rules)
    :released(_, _) => if is_timed { :usable } else { :marked(:untimed) }
    :usable | :marked(_) | :dumped(_) | :split(_, _) | :mixed(_) => fail Refusal.not_out
  }

  Batch { ..self, status }
}

// ## Discarding

// Returns none unless the batch has run out of time and hasn't been marked yet.
pub fn Batch.after_expiry(self, rules: HoldingRules, now: Instant) -> Batch? {
  deadline = @food.deadline(rules)
  if @status is not :usable or now < deadline.at { return none }
  Batch { ..self, status: :marked(:expired(deadline.limit)) }
}

// Returns none unless the batch is usable, and these rules reject what its food has been through.
pub fn Batch.after_rejection(self, rules: HoldingRules) -> Batch? {
  if @status is not :usable or @food.meets(rules) { return none }
  Batch { ..self, status: :marked(:changed_rules) }
}

pub fn Batch.after_marking(self, reason: Label, rules: HoldingRules, now: Instant) -> Batch {
  if @status is :split(_, _) | :mixed(_) | :released(_, _) { fail Refusal.needs_recall(@status) }
  @check_usable(rules, now)
  Batch { ..self, status: :marked(:by_cook(reason)) }
}

pub fn Batch.after_dumping(self) -> Batch {
  if @status is :usable { fail Refusal.not_marked }
  :marked(reason) = @status else fail Refusal.unusable(@status)
  Batch { ..self, status: :dumped(reason) }
}

// ## Recalling

// Returns none if there's nothing to change, so a batch keeps its first reason. One that has run
// out of time is stopped already, though there may be no room for its mark.
pub fn Batch.after_recall(self, recall: Recall, rules: HoldingRules, now: Instant) -> Batch? {
  match @status {
    :usable if now >= @food.deadline(rules).at => none
    :usable => Batch { ..self, status: :marked(:by_recall(recall)) }
    :released(shelter, _) => Batch { ..self, status: :recalled(shelter, recall, is_told: false) }
    :marked(_) | :dumped(_) | :recalled(_, _, _) | :split(_, _) | :mixed(_) => none
  }
}

// ## Calling its shelter
//
// A call is saved in `Status.recalled` while the batch is out, and in `Reason.recalled_from` once
// it has come back. Saved batches and histories have both, so merging them would take an upgrade of
// the data. Instead, `call` reads either, and `after_call` writes either.

// The shelter that a batch was recalled from, and whether it has been told.
pub data Call { shelter: Str, is_told: Bool }

pub fn Batch.call(self) -> Call? {
  match @status {
    :recalled(shelter, _, is_told)
      | :marked(:recalled_from(shelter, _, is_told, _))
      | :dumped(:recalled_from(shelter, _, is_told, _)) => Call { shelter, is_told }
    :usable | :marked(_) | :dumped(_) | :released(_, _) | :split(_, _) | :mixed(_) => none
  }
}

pub fn Batch.after_call(self) -> Batch {
  var called = copy self
  match edit called.status {
    :recalled(_, _, is_told)
        | :marked(:recalled_from(_, _, is_told, _))
        | :dumped(:recalled_from(_, _, is_told, _)) if not is_told => is_told = true
    else => fail Refusal.no_call_due
  }

  called
}
