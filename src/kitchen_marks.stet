// The marks that no cook asks for: on food that has run out of time, or that changed rules reject.
part of kitchen

// Moves the time on, and marks the batches that have run out of it.
pub fn Kitchen.catch_up(edit self, start: StartId, wall: Moment, reached: Instant = instant.zero) {
  claim @follows(old self) and @has_only_marked(old self)
  claim @now == max((old self).time_at(wall), reached) and @rules_in_force == old @rules_in_force

  // A start is remembered until a cook accounts for it.
  claim @last_start == start and @goes_on_waiting(old self)
  claim @stopped == (old self).untold_stop(start) and @first_timed == old @first_timed
  claim @batches.count_in(:all) == (old @batches).count_in(:all)

  // No time is lost, and a batch is left usable exactly when it has some left.
  claim @now >= (old @now).plus(wall - old @wall) and @wall == wall
  claim every id: BatchId {
    if (old @batches).row(id) is some(was)
        and was.status is :usable
        and @rules_in_force is some(rules) {
      (@batches.row(id)?.status is some(:usable)) == (@now < was.food.deadline(rules).at)
    }
  }

  @move_time_on(start, wall, reached)
  ids = @batches.all_with_key(it => it.is_on_hand, true).keys()
  for done, id in ids {
    invariant @keeps_records(old self) and @portions_add_up(old self, in_transit: 0)
    invariant @has_only_marked(old self)
    invariant @batches.count_in(:all) == (old @batches).count_in(:all)
    invariant every other: BatchId {
      if (old @batches).row(other) is some(was)
          and was.status is :usable
          and @rules_in_force is some(rules) {
        (@batches.row(other)?.status is some(:usable))
          == (@now < was.food.deadline(rules).at or not ids[..done].has(other))
      }
    }

    spec before = self
    @mark_if_expired(id)
    proof records_stay_kept(old self, before, self)
  }
}

fn Kitchen.mark_if_expired(edit self, id: BatchId) {
  claim @keeps_records(old self) and @has_only_marked(old self)
  claim @portions_add_up(old self, in_transit: 0)

  batch = @batches.get(id) else panic("the id is that of a stored batch")
  if batch.after_expiry(@holding_rules(), @now) is some(marked) { @save_status(id, marked) }
}

pub fn Kitchen.has_marks_due(self, now: Instant) -> Bool {
  @batches
    .all_with_key(it => it.is_on_hand, true)
    .any(row => row.value().after_expiry(@holding_rules(), now) is not none)
}

// What ran out of time under the old rules is marked first, so that looser ones can't revive it.
pub fn Kitchen.adopt(edit self, rules: HoldingRules, start: StartId, wall: Moment) {
  claim @follows(old self) and @rules_in_force == rules
  claim @last_start == start and @holds_food_back(old self) and @goes_on_waiting(old self)
  claim @keeps_stop(old self)

  // A batch is left usable exactly when it has time left under both the old rules and the new, and
  // the new ones accept what it has been through.
  claim every id: BatchId {
    if (old @batches).row(id) is some(was)
        and was.status is :usable
        and old @rules_in_force is some(earlier) {
      (@batches.row(id)?.status is some(:usable))
        == (@now < was.food.deadline(earlier).at
          and @now < was.food.deadline(rules).at
          and was.food.meets(rules))
    }
  }

  @catch_up(start, wall)
  @rules_in_force = rules
  @mark_rejected(rules)
  @catch_up(start, wall)
}

fn Kitchen.mark_rejected(edit self, rules: HoldingRules) {
  claim @keeps_records(old self) and @portions_add_up(old self, in_transit: 0)
  claim @has_only_marked(old self) and @batches.count_in(:all) == (old @batches).count_in(:all)
  claim every id: BatchId {
    if (old @batches).row(id) is some(was) and was.status is :usable {
      @has_usable(id) == was.food.meets(rules)
    }
  }

  ids = @batches.all_with_key(it => it.is_on_hand, true).keys()
  for done, id in ids {
    invariant @keeps_records(old self) and @portions_add_up(old self, in_transit: 0)
    invariant @has_only_marked(old self)
    invariant @batches.count_in(:all) == (old @batches).count_in(:all)
    invariant every other: BatchId {
      if (old @batches).row(other) is some(was) and was.status is :usable {
        @has_usable(other) == (was.food.meets(rules) or not ids[..done].has(other))
      }
    }

    spec before = self
    @mark_if_rejected(id, rules)
    proof records_stay_kept(old self, before, self)
  }
}

fn Kitchen.mark_if_rejected(edit self, id: BatchId, rules: HoldingRules) {
  claim @keeps_records(old self) and @has_only_marked(old self)
  claim @portions_add_up(old self, in_transit: 0)

  batch = @batches.get(id) else panic("the id is that of a stored batch")
  if batch.after_rejection(rules) is some(marked) { @save_status(id, marked) }
}
