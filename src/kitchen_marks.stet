// The marks that no cook asks for: on food that has run out of time, or that changed rules reject.
part of kitchen

// Moves the time on, and marks the batches that have run out of it.
pub fn Kitchen.catch_up(edit self, start: StartId, wall: Moment, reached: Instant = instant.zero) {
  claim @follows(old self) and @has_only_marked(old self)
  claim @now == max((old self).time_at(wall), reached) and @rules_in_force == old @rules_in_force

  // A start is remembered until a cook accounts for it.
  claim @last_start == start and @goes_on_waiting(old self)
  claim @stopped == (old self).untold_stop(start) and @first_timed == old @first_timed
  claim @batches.count_in(:all) == (old @batches).count_in(:all)

  // No time is lost, and a batch is left usable exactly when it has some left.
  claim @now >= (old @now).plus(wall - old @wall) and @wall == wall
  claim every id: BatchId {
    if (old @batches).row(id) is some(was)
        and was.status is :usable
        and @rules_in_force is some(rules) {
      (@batches.row(id)?.status is some(:usable)) == (@now < was.food.deadline(rules).at)
    }
  }

  @move_time_on(start, wall, reached)
  @mark_all(:out_of_time)
}

pub fn Kitchen.has_marks_due(self, now: Instant) -> Bool {
  @batches
    .all_with_key(it => it.place, in_kitchen)
    .any(row => row.value().after_expiry(@holding_rules(), now) is not none)
}

// What ran out of time under the old rules is marked first, so that looser ones can't revive it.
pub fn Kitchen.adopt(edit self, rules: HoldingRules, start: StartId, wall: Moment) {
  claim @follows(old self) and @rules_in_force == rules
  claim @last_start == start and @holds_food_back(old self) and @goes_on_waiting(old self)
  claim @keeps_stop(old self)

  // A batch is left usable exactly when it has time left under both the old rules and the new, and
  // the new ones accept what it has been through.
  claim every id: BatchId {
    if (old @batches).row(id) is some(was)
        and was.status is :usable
        and old @rules_in_force is some(earlier) {
      (@batches.row(id)?.status is some(:usable))
        == (@now < was.food.deadline(earlier).at
          and @now < was.food.deadline(rules).at
          and was.food.meets(rules))
    }
  }

  @catch_up(start, wall)
  @rules_in_force = rules
  @mark_all(:rejected)

  // Tighter limits can leave more food out of time. This comes last, so that a batch with both
  // faults is marked as rejected.
  @mark_all(:out_of_time)
}

// Why a usable batch has to be marked, by the rules in force.
type Fault = out_of_time | rejected

spec fn Kitchen.has_fault(self, food: Food, fault: Fault, rules: HoldingRules) -> Bool {
  match fault {
    :out_of_time => @now >= food.deadline(rules).at
    :rejected => not food.meets(rules)
  }
}

// Marks just the usable batches that have this fault.
fn Kitchen.mark_all(edit self, fault: Fault) {
  claim @keeps_records(old self) and @portions_add_up(old self, in_transit: 0)
  claim @has_only_marked(old self) and @batches.count_in(:all) == (old @batches).count_in(:all)
  claim every id: BatchId {
    if (old @batches).row(id) is some(was)
        and was.status is :usable
        and @rules_in_force is some(rules) {
      @has_usable(id) == not @has_fault(was.food, fault, rules)
    }
  }

  ids = @batches.all_with_key(it => it.place, in_kitchen).keys()
  for done, id in ids {
    invariant @keeps_records(old self) and @portions_add_up(old self, in_transit: 0)
    invariant @has_only_marked(old self)
    invariant @batches.count_in(:all) == (old @batches).count_in(:all)
    invariant every other: BatchId {
      if (old @batches).row(other) is some(was)
          and was.status is :usable
          and @rules_in_force is some(rules) {
        @has_usable(other) == (not @has_fault(was.food, fault, rules) or not ids[..done].has(other))
      }
    }

    spec before = self
    @mark_if(id, fault)
    proof records_stay_kept(old self, before, self)
  }
}

fn Kitchen.mark_if(edit self, id: BatchId, fault: Fault) {
  claim @keeps_records(old self) and @has_only_marked(old self)
  claim @portions_add_up(old self, in_transit: 0)

  batch = @batches.get(id) else panic("the id is that of a stored batch")
  after = match fault {
    :out_of_time => batch.after_expiry(@holding_rules(), @now)
    :rejected => batch.after_rejection(@holding_rules())
  }

  if after is some(marked) { @save_status(id, marked) }
}
