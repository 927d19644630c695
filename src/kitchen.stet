// All that the server saves, and the steps that change it. Nothing here waits or reads a clock.
part kitchen_history, kitchen_life, kitchen_rules, kitchen_trace

import server/saved_state
import server/store
import ./batch { Batch, Numbered, Recall }
import ./food { Deadline, Food, Stage }
import ./history { Entry, Event }
import ./holding { HoldingRules }
import ./instant { Instant, Time }
import ./refusal { Refusal }
import ./units { BatchId, BatchIds, Celsius, Downtime, Label, Portions }

pub const max_on_hand = 5_000

// Which of the server's starts a change is made in. A start can't always be saved when it happens,
// so each change brings this, and the first one to be saved begins the wait for RESUME.
pub type StartId = distinct Int

// A batch is kept for its history after it has left, so those on hand have an index, and so do
// those that wait for a call.
data BatchIndexes { is_on_hand: store.Index<Bool>, needs_call: store.Index<Bool> }

BatchIndexes is store.Indexes<BatchId, Batch> {
  fn add_keys(edit self, _id: BatchId, batch: Batch) {
    // A full store accepts any change that frees more than it adds. So a released batch keeps a
    // key, or it could go out when there's no room to mark it. A called one does too, or calls
    // could use up that room.
    if batch.is_on_hand() or batch.status is :released(_, _) { @is_on_hand.add(batch.is_on_hand()) }
    if batch.recalled_from() is not none { @needs_call.add(batch.needs_call()) }
  }
}

pub type Kitchen {
  // The time that limits run on. It advances with the machine's clock, but doesn't follow it back,
  // so it may be ahead of that clock and is never shown.
  pub readonly now: Instant = instant.zero,
  wall: Moment = Moment.epoch(),  // What the machine's clock said at `now`.
  pub readonly last_start: StartId = StartId(0),
  // What `now` was at the last save before a stop that no cook has accounted for. The kitchen waits
  // for RESUME while it has this, and a usable batch or a carrier with time left.
  pub readonly stopped: Instant? = none,
  // Batches with lower numbers are from before a stop that can no longer be accounted for.
  pub readonly first_timed: BatchId = BatchId(1),
  out_until: Time = instant.zero,          // The latest deadline that a batch has left with.
  pub readonly time_added: Duration = 0s,  // How much of `now` came from RESUME, and from no clock.
  portions_opened: Int = 0,
  pub readonly rules_in_force: HoldingRules? = none,
  batches: store.Table<BatchId, Batch, store.InMemory, BatchIndexes> = store.Table(),
  entries: store.Table<(BatchId, Int), Entry> = store.Table(),  // Each batch's count from 0.
}

pub Kitchen is store.Tables

pub const database = saved_state.Database<Kitchen>.new()

pub fn Kitchen.new() -> Kitchen { Kitchen {} }

// ## Reading

pub fn Kitchen.holding_rules(self) -> HoldingRules {
  @rules_in_force else panic("main adopts the rules before it serves anyone")
}

pub fn Kitchen.batch(self, id: BatchId) -> Batch { @batches.get(id) else fail Refusal.missing(id) }

pub spec fn Kitchen.has_batch(self, id: BatchId) -> Bool { @batches.row(id) is not none }

pub spec fn Kitchen.has_on_hand(self, id: BatchId) -> Bool {
  @batches.row(id) is some(batch) and batch.is_on_hand()
}

pub spec fn Kitchen.has_usable(self, id: BatchId) -> Bool {
  @batches.row(id)?.status is some(:usable)
}

// The batches that are in the kitchen, in order of their numbers.
pub fn Kitchen.on_hand(self) -> List<Numbered> {
  claim batch.is_in_order(result)
  claim every item in result {
    @has_on_hand(item.id) and @batches.row(item.id) == item.batch
  }

  claim every id: BatchId {
    if @has_on_hand(id) { result.any(item => item.id == id) }
  }

  @batches
    .all_with_key(it => it.is_on_hand, true)
    .to_list()
    .map(((id, batch)) => Numbered { id, batch })
}

// ## Time

// What `now` would be if the kitchen caught up with the machine's clock.
pub fn Kitchen.time_at(self, wall: Moment) -> Time { @now.plus(max(wall - @wall, 0s)) }

// Call this or `catch_up` before each step. `reached` is a time that's known to have come, whatever
// the machine's clock says.
pub fn Kitchen.move_time_on(edit self, start: StartId, wall: Moment, reached: Instant) {
  @stopped = @untold_stop(start)
  @last_start = start
  @now = max(@time_at(wall), reached)
  @wall = wall
}

// Moves the time on, and marks the batches that have run out of it.
pub fn Kitchen.catch_up(edit self, start: StartId, wall: Moment, reached: Instant = instant.zero) {
  claim @follows(old self) and @has_only_marked(old self)
  claim @now == max((old self).time_at(wall), reached) and @rules_in_force == old @rules_in_force

  // A start is remembered until a cook accounts for it.
  claim @last_start == start and @goes_on_waiting(old self)
  claim @stopped == (old self).untold_stop(start) and @first_timed == old @first_timed
  claim @batches.count_in(:all) == (old @batches).count_in(:all)

  // No time is lost, and a batch is left usable exactly when it has some left.
  claim @now >= (old @now).plus(wall - old @wall) and @wall == wall
  claim every id: BatchId {
    if (old @batches).row(id) is some(was)
        and was.status is :usable
        and @rules_in_force is some(rules) {
      (@batches.row(id)?.status is some(:usable)) == (@now < was.food.deadline(rules).at)
    }
  }

  @move_time_on(start, wall, reached)
  ids = @batches.all_with_key(it => it.is_on_hand, true).keys()
  for done, id in ids {
    invariant @keeps_records(old self) and @portions_add_up(old self, in_transit: 0)
    invariant @has_only_marked(old self)
    invariant @batches.count_in(:all) == (old @batches).count_in(:all)
    invariant every other: BatchId {
      if (old @batches).row(other) is some(was)
          and was.status is :usable
          and @rules_in_force is some(rules) {
        (@batches.row(other)?.status is some(:usable))
          == (@now < was.food.deadline(rules).at or not ids[..done].has(other))
      }
    }

    spec before = self
    @mark_if_expired(id)
    proof records_stay_kept(old self, before, self)
  }
}

fn Kitchen.mark_if_expired(edit self, id: BatchId) {
  claim @keeps_records(old self) and @has_only_marked(old self)
  claim @portions_add_up(old self, in_transit: 0)

  batch = @batches.get(id) else panic("the id is that of a stored batch")
  if batch.after_expiry(@holding_rules(), @now) is some(marked) { @save_status(id, marked) }
}

pub fn Kitchen.has_marks_due(self, now: Instant) -> Bool {
  @batches
    .all_with_key(it => it.is_on_hand, true)
    .any(row => row.value().after_expiry(@holding_rules(), now) is not none)
}

pub fn Kitchen.has_running_clocks(self) -> Bool {
  claim result == any id: BatchId { @has_usable(id) }

  @on_hand().any(item => item.batch.status is :usable)
}

// Whether a batch that went out might still come back with time left.
pub fn Kitchen.has_clocks_out(self) -> Bool { @now < @out_until }

// Whether a carrier that's out, and isn't recalled, has time left.
pub fn Kitchen.has_good_carrier(self, now: Instant) -> Bool {
  claim result == (now < @out_until and any id: BatchId { @is_good_carrier(id, now) })

  // Released batches have no limit, so they're read only if one might do, and the latest first.
  now < @out_until and @batches.all_with_key(it => it.is_on_hand, false).reversed().any(row => {
    row.value().status is :released(_, deadline) and now < deadline.at
  })
}

pub spec fn Kitchen.is_good_carrier(self, id: BatchId, now: Instant) -> Bool {
  @batches.row(id)?.status is some(:released(_, deadline)) and now < deadline.at
}

// What ran out of time under the old rules is marked first, so that looser ones can't revive it.
pub fn Kitchen.adopt(edit self, rules: HoldingRules, start: StartId, wall: Moment) {
  claim @follows(old self) and @rules_in_force == rules
  claim @last_start == start and @holds_food_back(old self) and @goes_on_waiting(old self)
  claim @keeps_stop(old self)

  // A batch is left usable exactly when it has time left under both the old rules and the new, and
  // the new ones accept what it has been through.
  claim every id: BatchId {
    if (old @batches).row(id) is some(was)
        and was.status is :usable
        and old @rules_in_force is some(earlier) {
      (@batches.row(id)?.status is some(:usable))
        == (@now < was.food.deadline(earlier).at
          and @now < was.food.deadline(rules).at
          and was.food.meets(rules))
    }
  }

  @catch_up(start, wall)
  @rules_in_force = rules
  @mark_rejected(rules)
  @catch_up(start, wall)
}

fn Kitchen.mark_rejected(edit self, rules: HoldingRules) {
  claim @keeps_records(old self) and @portions_add_up(old self, in_transit: 0)
  claim @has_only_marked(old self) and @batches.count_in(:all) == (old @batches).count_in(:all)
  claim every id: BatchId {
    if (old @batches).row(id) is some(was) and was.status is :usable {
      @has_usable(id) == was.food.meets(rules)
    }
  }

  ids = @batches.all_with_key(it => it.is_on_hand, true).keys()
  for done, id in ids {
    invariant @keeps_records(old self) and @portions_add_up(old self, in_transit: 0)
    invariant @has_only_marked(old self)
    invariant @batches.count_in(:all) == (old @batches).count_in(:all)
    invariant every other: BatchId {
      if (old @batches).row(other) is some(was) and was.status is :usable {
        @has_usable(other) == (was.food.meets(rules) or not ids[..done].has(other))
      }
    }

    spec before = self
    @mark_if_rejected(id, rules)
    proof records_stay_kept(old self, before, self)
  }
}

fn Kitchen.mark_if_rejected(edit self, id: BatchId, rules: HoldingRules) {
  claim @keeps_records(old self) and @has_only_marked(old self)
  claim @portions_add_up(old self, in_transit: 0)

  batch = @batches.get(id) else panic("the id is that of a stored batch")
  if batch.after_rejection(rules) is some(marked) { @save_status(id, marked) }
}

// ## Waiting for RESUME
//
// A clock that stood still while the power was off looks just like a quick restart. So after each
// start, only a cook can say how old the food is. With no good food there's no wait. The stop is
// kept even so, since `out_until` misses the carriers that a build without RETURN released.

pub fn Kitchen.next_start(self) -> StartId { StartId(Int(@last_start) + 1) }

// The time of the last save before the first stop that no cook has accounted for.
pub fn Kitchen.untold_stop(self, start: StartId) -> Instant? {
  if @stopped is none and start != @last_start { @now } else { @stopped }
}

// `now` may be later than the time at which the kitchen was saved.
pub fn Kitchen.is_waiting(self, start: StartId, now: Instant) -> Bool {
  @untold_stop(start) is not none
    and (@has_good_carrier(now) or @on_hand().any(item => {
      item.batch.status is :usable and now < item.batch.food.deadline(@holding_rules()).at
    }))
}

pub data Resumed { counted: Duration, marked: Int }

pub fn Kitchen.resume(edit self, ago: Downtime) -> Resumed {
  claim succeeds == (old @stopped is not none)
  claim if succeeds { @follows(old self) and @stopped is none }
  claim @last_start == old @last_start and @first_timed == old @first_timed

  // It counts the larger of the cook's figure and the clocks', and marks what's then out of time.
  claim if old @stopped is some(stopped) { @now == max(old @now, stopped.plus(ago * 1m)) }
  claim every id: BatchId {
    if succeeds and (old @batches).row(id) is some(was) and @rules_in_force is some(rules) {
      @has_usable(id) == (was.status is :usable and @now < was.food.deadline(rules).at)
    }
  }

  // It gives no food more time, and undoes no mark.
  claim @now >= old @now and @rules_in_force == old @rules_in_force and @has_only_marked(old self)

  stopped = @stopped else fail Refusal.not_waiting
  usable = @usable_ids()
  for id in usable {
    invariant @keeps_records(old self)

    @note(id, :resumed(ago))
  }

  by_clock = @now
  @stopped = none
  @catch_up(@last_start, @wall, reached: stopped.plus(ago * 1m))
  @time_added += @now.since(by_clock)
  Resumed { counted: @now.since(stopped), marked: usable.size - @usable_ids().size }
}

fn Kitchen.usable_ids(self) -> List<BatchId> {
  @on_hand().filter(item => item.batch.status is :usable).map(item => item.id)
}

// ## Steps

pub fn Kitchen.open(edit self, dish: Label, portions: Portions) -> BatchId {
  claim if succeeds { @follows(old self) and @keeps_stop(old self) }

  @check_room(1)
  id = @next_id()

  // RESUME would age this batch too, so it's now too late to account for the stop.
  if @stopped is not none and not @has_running_clocks() {
    @stopped = none
    @first_timed = id
  }

  @portions_opened += portions
  @batches.insert(id, Batch.open(dish, portions, @now))
  @note(id, :opened(dish, portions))
  id
}

pub fn Kitchen.record(edit self, id: BatchId, temperature: Celsius) {
  claim if succeeds {
    @follows(old self) and (old self).has_usable(id) and @keeps_calls(old self)
  }

  batch = @batch(id)
  measured = batch.after_reading(temperature, @holding_rules(), @now)
  @batches.put(id, measured)
  @note(id, :measured(temperature))
  if measured.food.stage != batch.food.stage { @note(id, :lapsed(batch.food.stage)) }
  prove @follows(old self)
  spec unmarked = self

  // A bad reading can show that the time ran out earlier.
  @mark_if_expired(id)
  proof records_stay_kept(old self, unmarked, self)
}

pub fn Kitchen.move(edit self, id: BatchId, to: Stage) {
  claim if succeeds {
    @follows(old self) and (old self).has_usable(id) and @keeps_calls(old self)
  }

  @batches.put(id, @batch(id).after_move(to, @holding_rules(), @now))
  @note(id, :moved(to))
  prove @follows(old self)
  spec unmarked = self

  // The new stage's clock began at the last reading, so a short limit may have run out already.
  @mark_if_expired(id)
  proof records_stay_kept(old self, unmarked, self)
}

// Returns the pieces' numbers.
pub fn Kitchen.split(edit self, id: BatchId, sizes: [Portions]) -> List<BatchId> {
  claim if succeeds {
    @follows(old self) and (old self).has_usable(id) and @keeps_calls(old self)
  }

  // Each saved piece is usable, and has the portions that were asked for, and the pot's dish,
  // clocks and history.
  claim if succeeds {
    result.size == sizes.size and (old @batches).row(id) is some(pot) and every i in 0..sizes.size {
      @batches.row(result[i]) is some(piece)
        and piece.portions == sizes[i]
        and piece.status is :usable
        and piece.dish == pot.dish
        and piece.food == pot.food
        and piece.parents == [id]
    }
  }

  first = @next_id()
  (emptied, pieces) = @batch(id).split(id, sizes, first, @holding_rules(), @now)
  @check_room(pieces.size - 1)
  @save_status(id, emptied)
  spec pot_after = @batches.row(id)

  var ids = List<BatchId>()
  for done, piece in pieces {
    invariant @keeps_records(old self) and @keeps_food_safe(old self)
    invariant @portions_add_up(old self, pieces[done..].sum(each => each.portions))
    invariant ids.size == done and every i in 0..done { Int(ids[i]) == Int(first) + i }
    invariant @batches.count_in(:all) == Int(first) - 1 + done and @batches.row(id) == pot_after
    invariant every other: BatchId {
      if Int(first) <= Int(other) < Int(first) + done {
        (old @batches).row(other) is none and @batches.row(other) == pieces[Int(other) - Int(first)]
      } else {
        other == id or @batches.row(other) == (old @batches).row(other)
      }
    }

    spec before = self
    ids.push(@add_child(piece))
    proof records_stay_kept(old self, before, self)
  }

  ids
}

// Returns the mixture's number.
pub fn Kitchen.mix(edit self, ids: BatchIds, dish: Label) -> BatchId {
  claim if succeeds {
    @follows(old self) and (old self).has_usable(ids[0]) and @keeps_calls(old self)
  }

  // The saved mixture has no more time than any batch that was named had.
  claim if succeeds {
    @rules_in_force is some(rules) and @batches.row(result) is some(saved) and every id in ids {
      (old @batches).row(id) is some(part)
        and part.status is :usable
        and saved.food.deadline(rules).at <= part.food.deadline(rules).at
    }
  }

  for at, id in ids {
    if ids[..at].has(id) { fail Refusal.repeated(id) }
  }

  parts = ids.map(id => Numbered { id, batch: @batch(id) })
  mixture = batch.mix(parts, dish, @holding_rules(), @now)
  into = @next_id()
  @empty_parts(parts, into)
  prove @portions_add_up(old self, mixture.portions)
  spec emptied = self
  spec made = mixture
  added = @add_child(mixture)
  prove @keeps_records(emptied)
  proof records_stay_kept(old self, emptied, self)
  prove added == into and @batches.row(into) == made and (old @batches).row(into) is none
  prove every other: BatchId {
    other == into or @batches.row(other) == emptied.batches.row(other)
  }

  prove @keeps_food_safe(old self)
  prove @is_fair_start(old self, into, made)
  prove @keeps_descent(old self)
  added
}

// Saves that each of the parts has been mixed.
fn Kitchen.empty_parts(edit self, parts: [Numbered], into: BatchId) {
  proved require parts.all_distinct(part => part.id)
  proved require every part in parts { @batches.row(part.id) == part.batch }
  claim if succeeds { @has_emptied(old self, parts, into) }

  for done, part in parts {
    invariant @has_emptied(old self, parts[..done], into)
    invariant every i in done..parts.size { @batches.row(parts[i].id) == parts[i].batch }

    spec before = self
    @save_status(part.id, part.batch.after_mixing(into))
    proof records_stay_kept(old self, before, self)
    prove @keeps_food_safe(old self)
  }
}

spec fn Kitchen.has_emptied(self, before: Kitchen, parts: [Numbered], into: BatchId) -> Bool {
  are_mixed = every part in parts { @batches.row(part.id)?.status == some(:mixed(into)) }
  keeps_others = every other: BatchId {
    parts.any(part => part.id == other) or @batches.row(other) == before.batches.row(other)
  }

  are_mixed
    and keeps_others
    and @batches.count_in(:all) == before.batches.count_in(:all)
    and @keeps_records(before)
    and @keeps_food_safe(before)
    and @portions_add_up(before, parts.sum(part => part.batch.portions))
}

pub fn Kitchen.release(edit self, id: BatchId, shelter: Label) {
  claim if succeeds { @follows(old self) }
  claim if succeeds {
    @rules_in_force is some(rules)
      and (old @batches).row(id) is some(was)
      and was.status is :usable
      and was.food.stage is :serving
      and @now < was.food.deadline(rules).at
  }

  released = @batch(id).after_release(shelter, @holding_rules(), @now)
  @out_until = max(@out_until, released.food.deadline(@holding_rules()).at)
  @save_status(id, released)
}

pub fn Kitchen.take_back(edit self, id: BatchId, reason: Label) {
  claim if succeeds { @follows(old self) and @has_taken_back(old self, id, reason) }
  claim every other: BatchId {
    other == id or @batches.row(other) == (old @batches).row(other)
  }

  claim if succeeds { @awaits_call(id) == (old self).awaits_call(id) }

  batch = @batch(id)
  (shelter, left_with) = match batch.status {
    :released(place, deadline) => (place, deadline)
    :recalled(place, _, _) => (place, @deadline_at_release(id))
    :usable | :marked(_) | :dumped(_) | :split(_, _) | :mixed(_) => fail Refusal.not_out
  }

  @check_room(1)
  returned = batch.after_return(left_with, is_timed: id >= @first_timed, @holding_rules(), @now)
  @note(id, :returned(shelter, reason))
  if returned.status is :usable { @batches.put(id, returned) } else { @save_status(id, returned) }
}

// **Returning.** It's on hand just as it left, and is usable exactly if it wasn't recalled, meets
// the rules and is known to have time left. Its next entry has the shelter and the reason.
spec fn Kitchen.has_taken_back(self, before: Kitchen, id: BatchId, reason: Label) -> Bool {
  was = before.batches.row(id) else return false
  now = @batches.row(id) else return false
  rules = @rules_in_force else return false
  entry = @entries.row((id, before.entries.count_in(:under(id)))) else return false
  (shelter, is_good) = match was.status {
    :released(place, left_with) => (
      place,
      @now < left_with.at
        and @now < was.food.deadline(rules).at
        and id >= @first_timed
        and was.food.meets(rules),
    )
    :recalled(place, _, _) => (place, false)
    else => return false
  }

  is_same_but_for_status(was, now)
    and (if is_good { now.status is :usable } else { now.status is :marked(_) })
    and entry.event == :returned(shelter, reason)
}

// Once a batch is recalled, only its history has this.
fn Kitchen.deadline_at_release(self, id: BatchId) -> Deadline {
  for number in reverse 0..@entries.count_under(id) {
    if @entries.get((id, number))?.event is some(:became(:released(_, deadline))) {
      return deadline
    }
  }

  panic("a batch that went out has its release in its history")
}

pub fn Kitchen.discard(edit self, id: BatchId, reason: Label) {
  claim if succeeds { @follows(old self) and @has_only_stopped(old self, id) }

  @save_status(id, @batch(id).after_marking(reason, @holding_rules(), @now))
}

pub fn Kitchen.dump(edit self, id: BatchId) {
  claim if succeeds { @follows(old self) }

  @save_status(id, @batch(id).after_dumping())
}

fn Kitchen.next_id(self) -> BatchId { BatchId(@batches.size() + 1) }

// Saves a batch that was made from others.
fn Kitchen.add_child(edit self, take batch: Batch) -> BatchId {
  proved require every parent in batch.parents { @batches.row(parent) is not none }
  claim @keeps_records(old self)

  id = @next_id()
  @note(id, :taken_from(batch.parents, batch.dish, batch.portions))
  @batches.insert(id, batch)
  id
}

fn Kitchen.check_room(self, added: Int) {
  if @batches.all_with_key(it => it.is_on_hand, true).count() + added > max_on_hand {
    fail Refusal.full
  }
}

// Saves a batch whose status has changed.
fn Kitchen.save_status(edit self, id: BatchId, take batch: Batch) {
  @note(id, :became(batch.status))
  @batches.put(id, batch)
}
