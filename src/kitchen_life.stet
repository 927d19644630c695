// What can never happen in a kitchen's whole life, given that each saved change keeps the rules.
part of kitchen

// Whether these are the states that a kitchen has saved, in order, since it was empty.
pub spec fn is_life(states: [Kitchen]) -> Bool {
  states.size >= 1
    and (every id: BatchId { states[0].batches.row(id) is none })
    and (every key: (BatchId, Int) { states[0].entries.row(key) is none })
    and every i in 1..states.size { states[i].follows(states[i - 1]) }
}

pub proof fn new_kitchen_begins_a_life() { claim is_life([Kitchen.new()]) }

// Whether all of a batch's food has been cooked through. Either it was once cooking with a reading
// at the temperature that the rules then asked for, or that's so of every batch that it came from.
pub spec fn was_cooked(states: [Kitchen], id: BatchId) -> Bool {
  kitchen = states.last() else return false
  batch = kitchen.batches.row(id) else return false
  earlier = states[..states.size - 1]
  is_cooked_now = batch.food.stage is :cooking
    and batch.food.temperature is some(reading)
    and kitchen.rules_in_force is some(rules)
    and reading >= rules.cooking.reach_celsius
  has_cooked_parents = not batch.parents.is_empty()
    and every parent in batch.parents { was_cooked(earlier, parent) }
  is_cooked_now or has_cooked_parents or was_cooked(earlier, id)
}

// **Cooking.** No food gets past cooking, or is released, unless it was cooked through.
pub proof fn only_cooked_food_is_released(states: [Kitchen], id: BatchId) {
  require is_life(states)
  decreases states.size

  claim if states[states.size - 1].batches.row(id) is some(batch) {
    (batch.food.stage is :cooking and not batch.has_gone_out()) or was_cooked(states, id)
  }

  if states.size >= 2 and states[states.size - 1].batches.row(id) is some(batch) {
    earlier = states[..states.size - 1]
    only_cooked_food_is_released(earlier, id)
    prove every parent in batch.parents {
      if earlier[earlier.size - 1].batches.row(parent) is some(was) {
        was.food.stage is :cooking or was_cooked(earlier, parent)
      }
    } by {
      only_cooked_food_is_released(earlier, parent)
    }

    // Whatever has just left cooking had reached its temperature, or has parents that had.
    spec before = earlier[earlier.size - 1]
    spec after = states[states.size - 1]
    if before.batches.row(id) is some(was) {
      prove is_fair_step(was, batch, before.rules_in_force, after.now)
        and is_fair_release(was, batch, before.rules_in_force, after.now)
        and (batch.food.stage is :cooking or was_cooked(earlier, id))
    } else {
      prove after.is_fair_start(before, id, batch)
    }
  }
}

// **Discarding.** Once a batch is marked, it's never released, and none of its food goes into a new
// batch that could be.
pub proof fn marked_food_is_never_released(states: [Kitchen], id: BatchId, at: Int, later: Int) {
  require is_life(states), 0 <= at <= later < states.size
  require states[at].batches.row(id)?.status is some(:marked(_))
  decreases later

  claim states[later].batches.row(id)?.status is some(:marked(_) | :dumped(_))
  claim every other: BatchId {
    if states[at].batches.row(other) is none and states[later].batches.row(other) is some(added) {
      not added.parents.has(id)
    }
  }

  if later > at { marked_food_is_never_released(states, id, at, later - 1) }
}

// **Changed rules.** Take any rules, whether or not they were in force at the time. Once they would
// reject a batch, they always would, and any batch that's made from it. While they're in force, it
// doesn't go out.
pub proof fn rejected_food_is_never_released(
  states: [Kitchen],
  id: BatchId,
  rules: HoldingRules,
  at: Int,
  later: Int,
) {
  require is_life(states), 0 <= at <= later < states.size, states[at].is_rejected(id, rules)
  decreases later

  claim states[later].is_rejected(id, rules)
  claim if later > at {
    every child: BatchId {
      if states[later - 1].batches.row(child) is none
          and states[later].batches.row(child) is some(added)
          and added.parents.has(id) {
        states[later].is_rejected(child, rules)
      }
    }
  }

  claim if later > at
      and states[later - 1].rules_in_force == rules
      and states[later].batches.row(id)?.status is some(:released(_, _)) {
    states[later - 1].batches.row(id)?.status is some(:released(_, _))
  }

  if later > at {
    rejected_food_is_never_released(states, id, rules, at, later - 1)
    prove every child: BatchId {
      if states[later - 1].batches.row(child) is none
          and states[later].batches.row(child) is some(added)
          and added.parents.has(id) {
        states[later].is_rejected(child, rules)
      }
    } by {
      child_has_fair_parent(states[later - 1], states[later], id, child)
    }
  }
}

proof fn child_has_fair_parent(before: Kitchen, after: Kitchen, parent: BatchId, child: BatchId) {
  require after.is_fair_start(before, child, after.batches.row(child))
  claim if after.batches.row(child) is some(added) and added.parents.has(parent) {
    before.batches.row(parent) is some(was)
      and added.food.keeps_worst_of(was.food)
      and not before.has_run_out(parent, after.now)
  }
}

spec fn Kitchen.is_rejected(self, id: BatchId, rules: HoldingRules) -> Bool {
  @batches.row(id) is some(batch) and not batch.food.meets(rules)
}

// **Returning.** Once food is serving, its clocks never start again, however often it goes out and
// comes back.
pub proof fn serving_clocks_never_restart(states: [Kitchen], id: BatchId, at: Int, later: Int) {
  require is_life(states), 0 <= at <= later < states.size
  decreases later

  claim if states[at].batches.row(id) is some(was) and was.food.stage is :serving {
    states[later].batches.row(id) is some(now)
      and now.portions == was.portions
      and now.food.stage is :serving
      and now.food.opened == was.food.opened
      and now.food.stage_began == was.food.stage_began
      and now.food.hot_since == was.food.hot_since
  }

  if later > at { serving_clocks_never_restart(states, id, at, later - 1) }
}

// **History.** An entry that was ever saved for a batch is in the history of each batch that was
// split or mixed from it, just as it was written.
pub proof fn no_entry_is_lost(states: [Kitchen], at: Int, key: (BatchId, Int), child: BatchId) {
  require is_life(states), 0 <= at < states.size

  spec kitchen = states[states.size - 1]

  require states[at].entries.row(key) is not none
  require kitchen.batches.row(child) is some(batch) and batch.parents.has(key.0)

  claim kitchen.whole_history(child).has(key)
  claim kitchen.entries.row(key) == states[at].entries.row(key)

  stays_numbered(states, states.size - 1)
  keeps_entry(states, key, at, states.size - 1)
  prove kitchen.comes_from(key.0, key.0)
  kitchen.lists_entry(child, key, BatchId(0))
}

proof fn stays_numbered(states: [Kitchen], at: Int) {
  require is_life(states), 0 <= at < states.size
  decreases at
  claim states[at].is_numbered()

  if at > 0 { stays_numbered(states, at - 1) }
}

proof fn keeps_entry(states: [Kitchen], key: (BatchId, Int), at: Int, later: Int) {
  require is_life(states), 0 <= at <= later < states.size, states[at].entries.row(key) is not none
  decreases later
  claim states[later].entries.row(key) == states[at].entries.row(key)

  if later > at { keeps_entry(states, key, at, later - 1) }
}

// **Recalling.** Once a recall has stopped a batch's food, none of it is ever usable or released
// again. Whatever is later found to have gone out had already been recalled.
pub proof fn recalled_food_is_never_released(states: [Kitchen], id: BatchId, at: Int, later: Int) {
  require is_life(states), 0 <= at <= later < states.size, states[at].has_stopped(id)
  decreases later

  claim states[later].has_stopped(id)
  claim every other: BatchId {
    if states[later].reaches(id, other)
        and states[later].batches.row(other) is some(batch)
        and batch.has_gone_out() {
      states[at].batches.row(other)?.status is some(:recalled(_, _, _))
    }
  }

  if later > at {
    recalled_food_is_never_released(states, id, at, later - 1)
    prove every other: BatchId { states[later].keeps_run_out(states[later - 1], other) } by {
      stays_run_out(states[later - 1], states[later], other)
    }

    prove every other: BatchId {
      states[later].reaches(id, other) == states[later - 1].reaches(id, other)
    } by {
      same_reach(states[later - 1], states[later], id, other)
    }
  }
}

// **Running out.** A batch that has run out can only be got rid of, whether or not there has been
// room for its mark.
pub proof fn stays_run_out(before: Kitchen, after: Kitchen, id: BatchId) {
  require after.follows(before)
  claim after.keeps_run_out(before, id)

  // A new batch would have named it as a parent, and so would have needed it to have time left.
  if before.has_run_out(id, before.now)
      and after.batches.row(id)?.status is some(:split(child, _) | :mixed(child)) {
    prove after.has_new_child(before, id, child)
  }
}

pub spec fn Kitchen.keeps_run_out(self, before: Kitchen, id: BatchId) -> Bool {
  not before.has_run_out(id, before.now)
    or @has_run_out(id, @now)
    or @batches.row(id)?.status is some(:marked(_) | :dumped(_))
}

// **Tracing.** A batch reaches just those that have its food, and so its history.
pub proof fn reaches_just_its_food(states: [Kitchen], id: BatchId, other: BatchId) {
  require is_life(states)

  spec kitchen = states[states.size - 1]
  claim kitchen.reaches(id, other) == kitchen.comes_from(other, id)

  stays_linked(states, states.size - 1)
  if kitchen.reaches(id, other) { kitchen.reach_leads_back(id, other) }
  if kitchen.comes_from(other, id) { kitchen.descent_leads_on(id, other) }
}

// Whether each batch names as its parents just those that went into it.
spec fn Kitchen.is_linked(self) -> Bool {
  every parent: BatchId {
    every child: BatchId { @has_link(parent, child) }
  }
}

spec fn Kitchen.has_link(self, parent: BatchId, child: BatchId) -> Bool {
  (@batches.row(parent) is some(pot) and pot.went_into(child))
    == (@batches.row(child) is some(batch) and batch.parents.has(parent))
}

proof fn stays_linked(states: [Kitchen], at: Int) {
  require is_life(states), 0 <= at < states.size
  decreases at
  claim states[at].is_linked()

  if at > 0 {
    stays_linked(states, at - 1)
    prove every parent: BatchId {
      every child: BatchId { states[at].has_link(parent, child) }
    } by {
      keeps_link(states[at - 1], states[at], parent, child)
    }
  }
}

proof fn keeps_link(before: Kitchen, after: Kitchen, parent: BatchId, child: BatchId) {
  require after.follows(before), before.has_link(parent, child)
  claim after.has_link(parent, child)
}

proof fn Kitchen.reach_leads_back(self, id: BatchId, other: BatchId) {
  require @is_linked()
  decreases Int(other) - Int(id)
  claim if @reaches(id, other) { @comes_from(other, id) }

  prove every child: BatchId {
    if id < child <= other
        and @batches.row(id) is some(pot)
        and pot.went_into(child)
        and @reaches(child, other) {
      @comes_from(other, id)
    }
  } by {
    @reach_leads_back(child, other)
    @comes_from_parent(other, child, id)
  }
}

proof fn Kitchen.comes_from_parent(self, id: BatchId, source: BatchId, parent: BatchId) {
  require @comes_from(id, source),
    parent < source,
    @batches.row(source) is some(batch) and batch.parents.has(parent)
  decreases Int(id) - Int(source)
  claim @comes_from(id, parent)

  prove every between: BatchId {
    if between < id and @comes_from(between, source) { @comes_from(between, parent) }
  } by {
    @comes_from_parent(between, source, parent)
  }
}

proof fn Kitchen.descent_leads_on(self, id: BatchId, other: BatchId) {
  require @is_linked()
  decreases Int(other) - Int(id)
  claim if @comes_from(other, id) { @reaches(id, other) }

  prove every parent: BatchId {
    if id <= parent < other
        and @batches.row(other) is some(batch)
        and batch.parents.has(parent)
        and @comes_from(parent, id) {
      @reaches(id, other)
    }
  } by {
    @descent_leads_on(id, parent)
    @reaches_child(id, parent, other)
  }
}

proof fn Kitchen.reaches_child(self, id: BatchId, pot: BatchId, child: BatchId) {
  require @reaches(id, pot),
    pot < child,
    @batches.row(pot) is some(batch) and batch.went_into(child)
  decreases Int(pot) - Int(id)
  claim @reaches(id, child)

  prove every between: BatchId {
    if id < between and @reaches(between, pot) { @reaches(between, child) }
  } by {
    @reaches_child(between, pot, child)
  }
}
