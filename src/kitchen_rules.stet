// The rules that every saved change has to keep.
part of kitchen

pub Kitchen is saved_state.Stored {
  // This runs after every change, and nothing is saved if a rule is broken.
  fn rules(before: Kitchen, after: Kitchen, edit tx: saved_state.Tx) {
    kept_time = tx.keeps_rule("time never goes back", after.now >= before.now)
    proved require kept_time

    marks_stay = after.batches.all_changes(before.batches, (_, was, now) => keeps_mark(was, now))
    kept_marks_stay =
      tx.keeps_rule("a batch that's marked for discard can only be thrown out", marks_stay)
    proved require kept_marks_stay

    gone_stay = after.batches.all_changes(before.batches, (_, was, now) => stays_gone(was, now))
    kept_gone_stay =
      tx.keeps_rule("a batch that has left changes only by its recall, call or return", gone_stay)
    proved require kept_gone_stay

    history_is_fixed = after.entries.all_old_rows(before.entries, _ => false)
    kept_history_is_fixed =
      tx.keeps_rule("an entry in a history is never changed or removed", history_is_fixed)
    proved require kept_history_is_fixed

    is_written_down = after.batches.all_changes(before.batches, (id, _, _) => {
      after.entries.count_under(id) > before.entries.count_under(id)
    })

    kept_written_down = tx.keeps_rule("each change to a batch adds to its history", is_written_down)
    proved require kept_written_down

    gained = after.batches.total_change(before.batches, batch => portions_held(batch))
    opened = i128(after.portions_opened) - i128(before.portions_opened)
    kept_portions =
      tx.keeps_rule("every portion is on hand, released or thrown out", gained == opened)
    proved require kept_portions

    steps_are_fair = after.batches.all_changes(before.batches, (_, was, now) => {
      is_fair_step(was, now, before.rules_in_force, after.now)
    })

    kept_steps_are_fair =
      tx.keeps_rule("food takes only the steps that the holding rules allow", steps_are_fair)
    proved require kept_steps_are_fair

    releases_are_fair = after.batches.all_changes(before.batches, (_, was, now) => {
      is_fair_release(was, now, before.rules_in_force, after.now)
    })

    kept_releases_are_fair =
      tx.keeps_rule("only food that's serving and has time left is released", releases_are_fair)
    proved require kept_releases_are_fair

    returns_are_fair = after.batches.all_changes(before.batches, (id, was, now) => {
      after.is_fair_return(before, id, was, now)
    })

    kept_returns_are_fair =
      tx.keeps_rule("only food that's known to have time left comes back usable", returns_are_fair)
    proved require kept_returns_are_fair

    starts_are_fair = after.batches.all_changes(before.batches, (id, was, now) => {
      was is not none or after.is_fair_start(before, id, now)
    })

    kept_starts_are_fair =
      tx.keeps_rule("a new batch is raw, or is no better than its parents", starts_are_fair)
    proved require kept_starts_are_fair

    parents_are_named = after.batches.all_changes(before.batches, (id, was, now) => {
      after.names_parent(before, id, was, now)
    })

    kept_parents_are_named =
      tx.keeps_rule("a batch that's split or mixed is named by what it became", parents_are_named)
    proved require kept_parents_are_named

    food_waits = not after.had_untold_stop(before)
      or after.batches.all_changes(before.batches, (_, was, now) => after.is_held_back(was, now))
    kept_food_waits = tx.keeps_rule("food can only be got rid of during a wait", food_waits)
    proved require kept_food_waits

    // kitchen_life.stet builds on this.
    if not tx.skips_proof {
      proved require after.follows(before)
    }
  }
}

// Once a batch's food has gone into others, its portions count there.
fn portions_held(batch: Batch) -> Int {
  if batch.status is :split(_, _) | :mixed(_) { 0 } else { batch.portions }
}

fn keeps_mark(was: Batch?, now: Batch?) -> Bool {
  match was?.status {
    some(:marked(_)) => now?.status is some(:marked(_) | :dumped(_))
    some(:dumped(_)) => now?.status is some(:dumped(_))
    else => true
  }
}

fn stays_gone(earlier: Batch?, later: Batch?) -> Bool {
  was = earlier else return true
  now = later else return false
  if was.is_on_hand() or now == was { return true }
  is_next = match (was.status, now.status) {
    (:released(_, _), :usable | :marked(_)) => true
    (:released(place, _), :recalled(shelter, _, _)) => place == shelter
    (:recalled(place, first, is_told: false), :recalled(shelter, recall, is_told: true)) =>
      place == shelter and first == recall
    (:recalled(place, first, was_told), :marked(:recalled_from(shelter, recall, is_told, _))) =>
      place == shelter and first == recall and was_told == is_told
    (:dumped(:recalled_from(place, first, is_told: false, ran_out)), :dumped(reason)) =>
      reason == :recalled_from(place, first, is_told: true, ran_out: ran_out)
    else => false
  }

  is_next and is_same_but_for_status(was, now)
}

fn is_same_but_for_status(was: Batch, now: Batch) -> Bool {
  now.dish == was.dish
    and now.portions == was.portions
    and now.parents == was.parents
    and now.food == was.food
}

// These say again what a step may do to food, and don't call the steps, so as not to share a slip.
fn is_fair_step(earlier: Batch?, later: Batch?, in_force: HoldingRules?, time: Instant) -> Bool {
  was = earlier else return true
  now = later else return false
  if now.dish != was.dish or now.portions != was.portions or now.parents != was.parents {
    return false
  }

  if now.food == was.food { return true }
  rules = in_force else return false
  is_good(was, rules, time)
    and now.food.opened == was.food.opened
    and now.food.keeps_worst_of(was.food)
    and (is_reading(was.food, now.food, rules, time) or is_move(was.food, now.food, rules, time))
}

fn is_good(batch: Batch, rules: HoldingRules, time: Instant) -> Bool {
  batch.status is :usable and time < batch.food.deadline(rules).at
}

fn is_reading(was: Food, now: Food, rules: HoldingRules, time: Instant) -> Bool {
  reading = now.temperature else return false
  has_lapsed = (was.stage is :hot and reading < rules.hot.at_least_celsius)
    or (was.stage is :cold and reading > rules.cold.at_most_celsius)
  now.checked == time
    and now.stage == (if has_lapsed { :serving } else { was.stage })
    and now.stage_began == (if has_lapsed { was.checked } else { was.stage_began })
    and now.hot_since == was.hot_since
    and now.coolings == was.coolings
    and (now.stage is not :hot | :cold or remembers(now, was.stage, reading))
}

// Whether the food's worst reading for this stage is no better than `reading`.
fn remembers(food: Food, stage: Stage, reading: Celsius) -> Bool {
  match stage {
    :cooking => food.worst.cooked is some(worst) and worst <= reading
    :hot => food.worst.hot is some(worst) and worst <= reading
    :cooling | :cold => food.worst.cold is some(worst) and worst >= reading
    :reheating => food.worst.reheated is some(worst) and worst <= reading
    :serving => true
  }
}

fn is_move(was: Food, now: Food, rules: HoldingRules, time: Instant) -> Bool {
  is_cooled = now.stage is :cooling
  keeps_hot_clock = match now.stage {
    :hot => now.hot_since == was.checked
    :serving => now.hot_since == was.hot_since
    :cooking | :cooling | :cold | :reheating => now.hot_since is none
  }

  food.may_follow(was.stage, now.stage)
    and was.is_on_target(rules)
    and was.has_fresh_reading(rules, time)
    and now.temperature == was.temperature
    and (was.temperature is some(reading) and remembers(now, was.stage, reading))
    and now.checked == was.checked
    and now.stage_began == was.checked
    and keeps_hot_clock
    and Int(now.coolings) == Int(was.coolings) + Int(is_cooled)
    and (not is_cooled or now.coolings <= rules.max_coolings)
}

fn is_fair_release(earlier: Batch?, later: Batch?, in_force: HoldingRules?, time: Instant) -> Bool {
  now = later else return true
  if now.status is :recalled(_, _, _) {
    return earlier?.status is some(:released(_, _) | :recalled(_, _, _))
  }

  :released(_, deadline) = now.status else return true
  was = earlier else return false
  if was.status is :released(_, _) { return true }
  rules = in_force else return false
  is_good(was, rules, time)
    and was.food.stage is :serving
    and was.food.meets(rules)
    and now.food == was.food
    and deadline == was.food.deadline(rules)
}

fn Kitchen.is_fair_return(self, before: Kitchen, id: BatchId, was: Batch?, later: Batch?) -> Bool {
  some(:released(_, left_with)) = was?.status else return true
  now = later else return true
  if now.status is not :usable { return true }
  rules = before.rules_in_force else return false
  @now < left_with.at
    and is_good(now, rules, @now)
    and now.food.meets(rules)
    and id >= before.first_timed
}

fn Kitchen.is_fair_start(self, before: Kitchen, id: BatchId, later: Batch?) -> Bool {
  now = later else return true
  if now.status is not :usable { return false }
  if now.parents.is_empty() {
    return now.food.stage is :cooking
      and now.food.temperature is none
      and now.food.opened == @now
      and now.food.stage_began == @now
      and now.food.checked == @now
  }

  rules = before.rules_in_force else return false
  now.parents.all(parent => {
    before.batches.get(parent) is some(was)
      and is_good(was, rules, @now)
      and match @batches.get(parent)?.status {
        some(:split(first, last)) =>
          first <= id <= last and now.food == was.food and now.dish == was.dish
        some(:mixed(into)) => into == id
          and now.food.is_no_better_than(was.food, rules)
          and now.food.keeps_worst_of(was.food)
        else => false
      }
  })
}

// Otherwise old food could go into a batch that didn't take on its clocks or its history.
fn Kitchen.names_parent(self, before: Kitchen, id: BatchId, was: Batch?, now: Batch?) -> Bool {
  if was?.status == now?.status { return true }
  match now?.status {
    some(:mixed(into)) => @has_new_child(before, id, into)
    some(:split(first, last)) => first <= last
      and every child in Int(first)..=Int(last) { @has_new_child(before, id, BatchId(child)) }
    else => true
  }
}

fn Kitchen.has_new_child(self, before: Kitchen, parent: BatchId, child: BatchId) -> Bool {
  not before.batches.has(child) and @batches.get(child) is some(batch) and batch.parents.has(parent)
}

// Whether the change from `before` is the first since a start, or was made before a cook accounted
// for one. That's true throughout a wait, and also when there's no good food to wait for.
fn Kitchen.had_untold_stop(self, before: Kitchen) -> Bool {
  @last_start != before.last_start or before.stopped is not none
}

fn Kitchen.is_held_back(self, earlier: Batch?, later: Batch?) -> Bool {
  now = later else return earlier is none
  was = earlier else return @stopped is none
  is_recalled = was.has_gone_out() and now.status is :recalled(_, _, _)
  begins_wait = was.has_gone_out() and now.status is :usable and @stopped is not none
  is_got_rid_of = now.status is :marked(_) | :dumped(_) or is_recalled
  now.food == was.food and (now.status == was.status or is_got_rid_of or begins_wait)
}

// ## The rules as claims

// **Waiting.** After a start, no food moves on or goes out.
pub spec fn Kitchen.holds_food_back(self, before: Kitchen) -> Bool {
  not @had_untold_stop(before)
    or every id: BatchId { @is_held_back(before.batches.row(id), @batches.row(id)) }
}

// Whether a wait goes on, and still counts from the first stop, while any of its food is usable.
// Only RESUME may break this.
pub spec fn Kitchen.goes_on_waiting(self, before: Kitchen) -> Bool {
  every id: BatchId {
    if @had_untold_stop(before) and before.has_usable(id) and @has_usable(id) {
      @stopped == (before.stopped else before.now)
    }
  }
}

// Whether a stop that no cook has accounted for is still kept, or else all of the batches from
// before it are untimed. Only RESUME may break this.
pub spec fn Kitchen.keeps_stop(self, before: Kitchen) -> Bool {
  if @stopped == before.untold_stop(@last_start) { return @first_timed == before.first_timed }
  @stopped is none
    and Int(@first_timed) == before.batches.count_in(:all) + 1
    and every id: BatchId { not (before.has_usable(id) and @has_usable(id)) }
}

// The other rules as one claim, which lets each step be proved by itself.
pub spec fn Kitchen.follows(self, before: Kitchen) -> Bool {
  @keeps_records(before)
    and @portions_add_up(before, in_transit: 0)
    and @keeps_food_safe(before)
    and @keeps_descent(before)
    and @revives_nothing(before)
}

// Food that has run out can go without its mark for a while, but not past a change of the rules.
spec fn Kitchen.revives_nothing(self, before: Kitchen) -> Bool {
  @rules_in_force == before.rules_in_force
    or every id: BatchId { not (before.has_run_out(id, before.now) and @has_usable(id)) }
}

spec fn Kitchen.keeps_descent(self, before: Kitchen) -> Bool {
  every id: BatchId {
    (before.batches.row(id) is not none or @is_fair_start(before, id, @batches.row(id)))
      and @names_parent(before, id, before.batches.row(id), @batches.row(id))
  }
}

spec fn Kitchen.keeps_food_safe(self, before: Kitchen) -> Bool {
  every id: BatchId {
    is_fair_step(before.batches.row(id), @batches.row(id), before.rules_in_force, @now)
      and is_fair_release(before.batches.row(id), @batches.row(id), before.rules_in_force, @now)
      and @is_fair_return(before, id, before.batches.row(id), @batches.row(id))
      and stays_gone(before.batches.row(id), @batches.row(id))
  }
}

// Whether all that has happened to the batches since `before` is that some were marked.
pub spec fn Kitchen.has_only_marked(self, before: Kitchen) -> Bool {
  every id: BatchId { is_same_or_marked(before.batches.row(id), @batches.row(id)) }
}

spec fn is_same_or_marked(earlier: Batch?, later: Batch?) -> Bool {
  was = earlier else return later is none
  now = later else return false
  now.dish == was.dish
    and now.portions == was.portions
    and now.parents == was.parents
    and now.food == was.food
    and (now.status == was.status or (was.status is :usable and now.status is :marked(_)))
}

// This has to hold over any number of steps, so it leaves a batch that may come back to
// `keeps_food_safe`.
spec fn Kitchen.keeps_records(self, before: Kitchen) -> Bool {
  keeps_batches = every id: BatchId {
    if before.batches.row(id) is some(was) {
      @batches.row(id) is some(now)
        and keeps_mark(was, now)
        and (was.has_gone_out() or stays_gone(was, now))
    }
  }

  keeps_entries = every key: (BatchId, Int) {
    if before.entries.row(key) is some(was) {
      @entries.row(key) is some(now) and identical(now, was)
    }
  }

  writes_changes = every id: BatchId {
    added = @entries.count_in(:under(id)) - before.entries.count_in(:under(id))
    added > 0 or (added == 0 and identical(@batches.row(id), before.batches.row(id)))
  }

  @now >= before.now
    and keeps_batches
    and keeps_entries
    and writes_changes
    and (not before.is_numbered() or @is_numbered())
}

proof fn records_stay_kept(first: Kitchen, second: Kitchen, third: Kitchen) {
  require second.keeps_records(first), third.keeps_records(second)
  claim third.keeps_records(first)
}

// Batches count from 1 and come after their parents, and each one's entries count from 0. Listing a
// history relies on that.
spec fn Kitchen.is_numbered(self) -> Bool {
  numbers_batches = every id: BatchId {
    if @batches.row(id) is some(batch) {
      1 <= Int(id) <= @batches.count_in(:all)
        and every parent in batch.parents { BatchId(0) < parent < id }
    }
  }

  numbers_entries = every key: (BatchId, Int) {
    if @entries.row(key) is not none { 0 <= key.1 < @entries.count_in(:under(key.0)) }
  }

  numbers_batches and numbers_entries
}

// Partway through a split or a mix, some portions have left one batch and not yet reached the next.
spec fn Kitchen.portions_add_up(self, before: Kitchen, in_transit: Int) -> Bool {
  @batches.sum_change(before.batches, batch => portions_held(batch))
    == @portions_opened - before.portions_opened - in_transit
}
