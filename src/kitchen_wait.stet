// The wait for RESUME.
//
// A clock that stood still while the power was off looks just like a quick restart. So after each
// start, only a cook can say how old the food is. Until one has, the stop is *untold*. The kitchen
// *waits* while it has an untold stop and good food, and `is_waiting` alone decides that.
//
// With no good food the stop is kept even so, since `out_until` misses the carriers that a build
// without RETURN released. One of those begins a wait if it comes back.
part of kitchen

pub fn Kitchen.next_start(self) -> StartId { StartId(Int(@last_start) + 1) }

// The time of the last save before the first untold stop.
pub fn Kitchen.untold_stop(self, start: StartId) -> Instant? {
  if @stopped is none and start != @last_start { @now } else { @stopped }
}

// `now` may be later than the time at which the kitchen was saved.
pub fn Kitchen.is_waiting(self, start: StartId, now: Instant) -> Bool {
  claim result
    == (@untold_stop(start) is not none
      and (@has_good_carrier_out(now)
        or any id: BatchId { @has_usable(id) and not @has_run_out(id, now) }))

  @untold_stop(start) is not none and (@has_good_batch_on_hand(now) or @has_good_carrier_out(now))
}

// Whether a batch that's on hand, and isn't marked, has time left.
fn Kitchen.has_good_batch_on_hand(self, now: Instant) -> Bool {
  claim result == any id: BatchId { @has_usable(id) and not @has_run_out(id, now) }

  @batches.all_with_key(it => it.place, in_kitchen).any(row => {
    row.value().status is :usable and now < row.value().food.deadline(@holding_rules()).at
  })
}

// Whether a carrier that's out, and isn't recalled, has time left.
pub fn Kitchen.has_good_carrier_out(self, now: Instant) -> Bool {
  claim result == (now < @out_until and any id: BatchId { @is_good_carrier(id, now) })

  // Released batches have no limit, so they're read only if one might do, and the latest first.
  now < @out_until and @batches.all_with_key(it => it.place, at_shelter).reversed().any(row => {
    row.value().status is :released(_, deadline) and now < deadline.at
  })
}

pub spec fn Kitchen.is_good_carrier(self, id: BatchId, now: Instant) -> Bool {
  @batches.row(id)?.status is some(:released(_, deadline)) and now < deadline.at
}

// ## Ending it

pub data Resumed { counted: Duration, marked: Int }

pub fn Kitchen.resume(edit self, ago: Downtime) -> Resumed {
  claim succeeds == (old @stopped is not none)
  claim if succeeds { @follows(old self) and @stopped is none }
  claim @last_start == old @last_start and @first_timed == old @first_timed

  // It counts the larger of the cook's figure and the clocks', and marks what's then out of time.
  claim if old @stopped is some(stopped) { @now == max(old @now, stopped.plus(ago * 1m)) }
  claim every id: BatchId {
    if succeeds and (old @batches).row(id) is some(was) and @rules_in_force is some(rules) {
      @has_usable(id) == (was.status is :usable and @now < was.food.deadline(rules).at)
    }
  }

  // It gives no food more time, and undoes no mark.
  claim @now >= old @now and @rules_in_force == old @rules_in_force and @has_only_marked(old self)

  stopped = @stopped else fail Refusal.not_waiting
  usable = @usable_ids()
  for id in usable {
    invariant @keeps_records(old self)

    @note(id, :resumed(ago))
  }

  by_clock = @now
  @stopped = none
  @catch_up(@last_start, @wall, reached: stopped.plus(ago * 1m))
  @time_added += @now.since(by_clock)
  Resumed { counted: @now.since(stopped), marked: usable.size - @usable_ids().size }
}

fn Kitchen.usable_ids(self) -> List<BatchId> {
  @on_hand().filter(item => item.batch.status is :usable).map(item => item.id)
}

// Call this before a batch is opened as `id`, since RESUME would age that batch too. There's no
// wait by then, so the only good food that this can leave untimed is an earlier build's carriers.
fn Kitchen.give_up_on_stop(edit self, id: BatchId) {
  if @stopped is none or @has_usable_batch() { return }
  @stopped = none
  @first_timed = id
}
