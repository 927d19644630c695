// A cook's steps, from opening a batch to throwing it out. Recalls are in kitchen_trace.stet.
part of kitchen

pub fn Kitchen.open(edit self, dish: Label, portions: Portions) -> BatchId {
  claim if succeeds { @follows(old self) and @keeps_stop(old self) }

  @check_room(1)
  id = @next_id()
  @give_up_on_stop(id)
  @portions_opened += portions
  @batches.insert(id, Batch.open(dish, portions, @now))
  @note(id, :opened(dish, portions))
  id
}

pub fn Kitchen.record(edit self, id: BatchId, temperature: Celsius) {
  claim if succeeds {
    @follows(old self) and (old self).has_usable(id) and @keeps_calls(old self)
  }

  batch = @batch(id)
  measured = batch.after_reading(temperature, @holding_rules(), @now)
  @batches.put(id, measured)
  @note(id, :measured(temperature))
  if measured.food.stage != batch.food.stage { @note(id, :lapsed(batch.food.stage)) }
  prove @follows(old self)
  spec unmarked = self

  // A bad reading can show that the time ran out earlier.
  @mark_if(id, :out_of_time)
  proof records_stay_kept(old self, unmarked, self)
}

pub fn Kitchen.move(edit self, id: BatchId, to: Stage) {
  claim if succeeds {
    @follows(old self) and (old self).has_usable(id) and @keeps_calls(old self)
  }

  @batches.put(id, @batch(id).after_move(to, @holding_rules(), @now))
  @note(id, :moved(to))
  prove @follows(old self)
  spec unmarked = self

  // The new stage's clock began at the last reading, so a short limit may have run out already.
  @mark_if(id, :out_of_time)
  proof records_stay_kept(old self, unmarked, self)
}

// Returns the pieces' numbers.
pub fn Kitchen.split(edit self, id: BatchId, sizes: [Portions]) -> List<BatchId> {
  claim if succeeds {
    @follows(old self) and (old self).has_usable(id) and @keeps_calls(old self)
  }

  // Each saved piece is usable, and has the portions that were asked for, and the pot's dish,
  // clocks and history.
  claim if succeeds {
    result.size == sizes.size and (old @batches).row(id) is some(pot) and every i in 0..sizes.size {
      @batches.row(result[i]) is some(piece)
        and piece.portions == sizes[i]
        and piece.status is :usable
        and piece.dish == pot.dish
        and piece.food == pot.food
        and piece.parents == [id]
    }
  }

  first = @next_id()
  (emptied, pieces) = @batch(id).split(id, sizes, first, @holding_rules(), @now)
  @check_room(pieces.size - 1)
  @save_status(id, emptied)
  spec pot_after = @batches.row(id)

  var ids = List<BatchId>()
  for done, piece in pieces {
    invariant @keeps_records(old self) and @keeps_food_safe(old self)
    invariant @portions_add_up(old self, pieces[done..].sum(each => each.portions))
    invariant ids.size == done and every i in 0..done { Int(ids[i]) == Int(first) + i }
    invariant @batches.count_in(:all) == Int(first) - 1 + done and @batches.row(id) == pot_after
    invariant every other: BatchId {
      if Int(first) <= Int(other) < Int(first) + done {
        (old @batches).row(other) is none and @batches.row(other) == pieces[Int(other) - Int(first)]
      } else {
        other == id or @batches.row(other) == (old @batches).row(other)
      }
    }

    spec before = self
    ids.push(@add_child(piece))
    proof records_stay_kept(old self, before, self)
  }

  ids
}

// Returns the mixture's number.
pub fn Kitchen.mix(edit self, ids: BatchIds, dish: Label) -> BatchId {
  claim if succeeds {
    @follows(old self) and (old self).has_usable(ids[0]) and @keeps_calls(old self)
  }

  // The saved mixture has no more time than any batch that was named had.
  claim if succeeds {
    @rules_in_force is some(rules) and @batches.row(result) is some(saved) and every id in ids {
      (old @batches).row(id) is some(part)
        and part.status is :usable
        and saved.food.deadline(rules).at <= part.food.deadline(rules).at
    }
  }

  for at, id in ids {
    if ids[..at].has(id) { fail Refusal.repeated(id) }
  }

  parts = ids.map(id => Numbered { id, batch: @batch(id) })
  mixture = batch.mix(parts, dish, @holding_rules(), @now)
  into = @next_id()
  @empty_parts(parts, into)
  prove @portions_add_up(old self, mixture.portions)
  spec emptied = self
  spec made = mixture
  added = @add_child(mixture)
  prove @keeps_records(emptied)
  proof records_stay_kept(old self, emptied, self)
  prove added == into and @batches.row(into) == made and (old @batches).row(into) is none
  prove every other: BatchId {
    other == into or @batches.row(other) == emptied.batches.row(other)
  }

  prove @keeps_food_safe(old self)
  prove @is_fair_start(old self, into, made)
  prove @keeps_descent(old self)
  added
}

// Saves that each of the parts has been mixed.
fn Kitchen.empty_parts(edit self, parts: [Numbered], into: BatchId) {
  proved require parts.all_distinct(part => part.id)
  proved require every part in parts { @batches.row(part.id) == part.batch }
  claim if succeeds { @has_emptied(old self, parts, into) }

  for done, part in parts {
    invariant @has_emptied(old self, parts[..done], into)
    invariant every i in done..parts.size { @batches.row(parts[i].id) == parts[i].batch }

    spec before = self
    @save_status(part.id, part.batch.after_mixing(into))
    proof records_stay_kept(old self, before, self)
    prove @keeps_food_safe(old self)
  }
}

spec fn Kitchen.has_emptied(self, before: Kitchen, parts: [Numbered], into: BatchId) -> Bool {
  are_mixed = every part in parts { @batches.row(part.id)?.status == some(:mixed(into)) }
  keeps_others = every other: BatchId {
    parts.any(part => part.id == other) or @batches.row(other) == before.batches.row(other)
  }

  are_mixed
    and keeps_others
    and @batches.count_in(:all) == before.batches.count_in(:all)
    and @keeps_records(before)
    and @keeps_food_safe(before)
    and @portions_add_up(before, parts.sum(part => part.batch.portions))
}

pub fn Kitchen.release(edit self, id: BatchId, shelter: Label) {
  claim if succeeds { @follows(old self) }
  claim if succeeds {
    @rules_in_force is some(rules)
      and (old @batches).row(id) is some(was)
      and was.status is :usable
      and was.food.stage is :serving
      and @now < was.food.deadline(rules).at
  }

  released = @batch(id).after_release(shelter, @holding_rules(), @now)
  @out_until = max(@out_until, released.food.deadline(@holding_rules()).at)
  @save_status(id, released)
}

pub fn Kitchen.take_back(edit self, id: BatchId, reason: Label) {
  claim if succeeds { @follows(old self) and @has_taken_back(old self, id, reason) }
  claim every other: BatchId {
    other == id or @batches.row(other) == (old @batches).row(other)
  }

  claim if succeeds { @awaits_call(id) == (old self).awaits_call(id) }

  batch = @batch(id)
  (shelter, left_with) = match batch.status {
    :released(place, deadline) => (place, deadline)
    :recalled(place, _, _) => (place, @deadline_at_release(id))
    :usable | :marked(_) | :dumped(_) | :split(_, _) | :mixed(_) => fail Refusal.not_out
  }

  @check_room(1)
  returned = batch.after_return(left_with, is_timed: id >= @first_timed, @holding_rules(), @now)
  @note(id, :returned(shelter, reason))
  if returned.status is :usable { @batches.put(id, returned) } else { @save_status(id, returned) }
}

// **Returning.** It's on hand just as it left, and is usable exactly if it wasn't recalled, meets
// the rules and is known to have time left. Its next entry has the shelter and the reason.
spec fn Kitchen.has_taken_back(self, before: Kitchen, id: BatchId, reason: Label) -> Bool {
  was = before.batches.row(id) else return false
  now = @batches.row(id) else return false
  rules = @rules_in_force else return false
  entry = @entries.row((id, before.entries.count_in(:under(id)))) else return false
  (shelter, is_good) = match was.status {
    :released(place, left_with) => (
      place,
      @now < left_with.at
        and @now < was.food.deadline(rules).at
        and id >= @first_timed
        and was.food.meets(rules),
    )
    :recalled(place, _, _) => (place, false)
    else => return false
  }

  is_same_but_for_status(was, now)
    and (if is_good { now.status is :usable } else { now.status is :marked(_) })
    and entry.event == :returned(shelter, reason)
}

// Once a batch is recalled, only its history has this.
fn Kitchen.deadline_at_release(self, id: BatchId) -> Deadline {
  for number in reverse 0..@entries.count_under(id) {
    if @entries.get((id, number))?.event is some(:became(:released(_, deadline))) {
      return deadline
    }
  }

  panic("a batch that went out has its release in its history")
}

pub fn Kitchen.discard(edit self, id: BatchId, reason: Label) {
  claim if succeeds { @follows(old self) and @has_only_stopped(old self, id) }

  @save_status(id, @batch(id).after_marking(reason, @holding_rules(), @now))
}

pub fn Kitchen.dump(edit self, id: BatchId) {
  claim if succeeds { @follows(old self) }

  @save_status(id, @batch(id).after_dumping())
}

fn Kitchen.next_id(self) -> BatchId { BatchId(@batches.size() + 1) }

// Saves a batch that was made from others.
fn Kitchen.add_child(edit self, take batch: Batch) -> BatchId {
  proved require every parent in batch.parents { @batches.row(parent) is not none }
  claim @keeps_records(old self)

  id = @next_id()
  @note(id, :taken_from(batch.parents, batch.dish, batch.portions))
  @batches.insert(id, batch)
  id
}

fn Kitchen.check_room(self, added: Int) {
  if @batches.all_with_key(it => it.place, in_kitchen).count() + added > max_on_hand {
    fail Refusal.full
  }
}
