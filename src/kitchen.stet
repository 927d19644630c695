// All that the server saves. Its parts have the code that changes it, and the rules that every
// change has to keep. Nothing in this module waits or reads a clock.
part kitchen_clock
part kitchen_history
part kitchen_life
part kitchen_marks
part kitchen_rules
part kitchen_steps
part kitchen_trace
part kitchen_wait

import server/saved_state
import server/store
import ./batch { Batch, Numbered, Recall }
import ./food { Deadline, Food, Stage }
import ./history { Entry, Event }
import ./holding { HoldingRules }
import ./instant { Instant, Time }
import ./refusal { Refusal }
import ./units { BatchId, BatchIds, Celsius, Downtime, Label, Portions }

pub const max_on_hand = 5_000

// Which of the server's starts a change is made in. A start can't always be saved when it happens,
// so each change brings this, and the first one to be saved begins the wait for RESUME.
pub type StartId = distinct Int

// A batch is kept for its history after it has left, so those that are still of use have indexes.
data BatchIndexes { place: store.Index<Place>, needs_call: store.Index<Bool> }

// A key can't be a variant, so these name its two values. A batch that's recalled, thrown out,
// split or mixed has neither.
type Place = Bool

const in_kitchen: Place = true
const at_shelter: Place = false

BatchIndexes is store.Indexes<BatchId, Batch> {
  fn add_keys(edit self, _id: BatchId, batch: Batch) {
    if batch.is_on_hand() { @place.add(in_kitchen) }

    // The wait for RESUME finds the carriers by this key. It's needed for another reason too: a
    // full store accepts any change that frees more than it adds, so without it a batch could go
    // out when there's no room to mark it.
    if batch.status is :released(_, _) { @place.add(at_shelter) }

    // A batch keeps a key once it's called about, or calls could use up that room in the same way.
    if batch.call() is some(call) { @needs_call.add(not call.is_told) }
  }
}

pub type Kitchen {
  // The time that limits run on. It advances with the machine's clock, but doesn't follow it back,
  // so it may be ahead of that clock and is never shown.
  pub readonly now: Instant = instant.zero,
  wall: Moment = Moment.epoch(),  // What the machine's clock said at `now`.
  pub readonly last_start: StartId = StartId(0),
  // What `now` was at the last save before a stop that no cook has accounted for. That alone isn't
  // a wait: see `is_waiting`.
  pub readonly stopped: Instant? = none,
  // Batches with lower numbers are from before a stop that can no longer be accounted for. This
  // matters only for an earlier build's carriers, since any other holds the wait while it has time.
  pub readonly first_timed: BatchId = BatchId(1),
  out_until: Time = instant.zero,          // The latest deadline that a batch has left with.
  pub readonly time_added: Duration = 0s,  // How much of `now` came from RESUME, and from no clock.
  portions_opened: Int = 0,
  pub readonly rules_in_force: HoldingRules? = none,
  batches: store.Table<BatchId, Batch, store.InMemory, BatchIndexes> = store.Table(),
  entries: store.Table<(BatchId, Int), Entry> = store.Table(),  // Each batch's count from 0.
}

pub Kitchen is store.Tables

pub const database = saved_state.Database<Kitchen>.new()

pub fn Kitchen.new() -> Kitchen { Kitchen {} }

// ## Reading

pub fn Kitchen.holding_rules(self) -> HoldingRules {
  @rules_in_force else panic("main adopts the rules before it serves anyone")
}

pub fn Kitchen.batch(self, id: BatchId) -> Batch { @batches.get(id) else fail Refusal.missing(id) }

pub spec fn Kitchen.has_batch(self, id: BatchId) -> Bool { @batches.row(id) is not none }

pub spec fn Kitchen.has_on_hand(self, id: BatchId) -> Bool {
  @batches.row(id) is some(batch) and batch.is_on_hand()
}

pub spec fn Kitchen.has_usable(self, id: BatchId) -> Bool {
  @batches.row(id)?.status is some(:usable)
}

// The batches that are in the kitchen, in order of their numbers.
pub fn Kitchen.on_hand(self) -> List<Numbered> {
  claim batch.is_in_order(result)
  claim every item in result {
    @has_on_hand(item.id) and @batches.row(item.id) == item.batch
  }

  claim every id: BatchId {
    if @has_on_hand(id) { result.any(item => item.id == id) }
  }

  @batches
    .all_with_key(it => it.place, in_kitchen)
    .to_list()
    .map(((id, batch)) => Numbered { id, batch })
}

fn Kitchen.has_usable_batch(self) -> Bool {
  claim result == any id: BatchId { @has_usable(id) }

  @on_hand().any(item => item.batch.status is :usable)
}

// ## Saving

// Saves a batch whose status has changed.
fn Kitchen.save_status(edit self, id: BatchId, take batch: Batch) {
  @note(id, :became(batch.status))
  @batches.put(id, batch)
}
