// All that the server saves, and the steps that change it. Nothing here waits or reads a clock.
import server/saved_state
import server/store
import ./batch { Batch, Numbered }
import ./food { Stage }
import ./history { Entry, Event }
import ./holding { HoldingRules }
import ./refusal { Refusal }
import ./units { BatchId, BatchIds, Celsius, Label, Portions }

pub const max_on_hand = 5_000
const clock_tolerance = 1m

// A batch is kept for its history after it has left, so those on hand have an index.
data BatchIndexes { on_hand: store.Index<BatchId> }

BatchIndexes is store.Indexes<BatchId, Batch> {
  fn add_keys(edit self, id: BatchId, batch: Batch) {
    if batch.is_on_hand() { @on_hand.add(id) }
  }
}

pub type Kitchen {
  // The time that limits run on. It advances with the machine's clock, but doesn't follow it back,
  // so it may be ahead of that clock and is never shown.
  pub readonly now: Moment = Moment.epoch(),
  wall: Moment = Moment.epoch(),  // What the machine's clock said at `now`.
  portions_opened: Int = 0,
  rules_in_force: HoldingRules? = none,
  batches: store.Table<BatchId, Batch, store.InMemory, BatchIndexes> = store.Table(),
  entries: store.Table<(BatchId, Int), Entry> = store.Table(),  // Each batch's count from 0.
}

pub Kitchen is store.Tables

pub const database = saved_state.Database<Kitchen>.new()

pub Kitchen is saved_state.Stored {
  // This runs after every change, and nothing is saved if a rule is broken.
  fn rules(before: Kitchen, after: Kitchen, edit tx: saved_state.Tx) {
    tx.guard_rule("time never goes back", after.now >= before.now)

    marks_stay = after.batches.all_changes(before.batches, (_, was, now) => keeps_mark(was, now))
    tx.guard_rule("a batch that's marked for discard can only be thrown out", marks_stay)

    only_on_hand = after.batches.all_old_rows(before.batches, batch => batch.is_on_hand())
    tx.guard_rule("a batch that has left the kitchen never changes", only_on_hand)

    history_is_fixed = after.entries.all_old_rows(before.entries, _ => false)
    tx.guard_rule("an entry in a history is never changed or removed", history_is_fixed)

    gained = after.batches.total_change(before.batches, batch => portions_held(batch))
    opened = i128(after.portions_opened) - i128(before.portions_opened)
    tx.guard_rule("every portion is on hand, released or thrown out", gained == opened)
  }
}

// Once a batch's food has gone into others, its portions count there.
fn portions_held(batch: Batch) -> Int {
  if batch.status is :split(_, _) | :mixed(_) { 0 } else { batch.portions }
}

fn keeps_mark(was: Batch?, now: Batch?) -> Bool {
  match was?.status {
    some(:marked(_)) => now?.status is some(:marked(_) | :dumped(_))
    some(:dumped(_)) => now?.status is some(:dumped(_))
    else => true
  }
}

pub fn Kitchen.new() -> Kitchen { Kitchen {} }

// ## Reading

pub fn Kitchen.holding_rules(self) -> HoldingRules {
  @rules_in_force else panic("main adopts the rules before it serves anyone")
}

pub fn Kitchen.batch(self, id: BatchId) -> Batch { @batches.get(id) else fail Refusal.missing(id) }

// The batches that are in the kitchen, in order of their numbers.
pub fn Kitchen.on_hand(self) -> List<Numbered> {
  @batches.all_by(it => it.on_hand).to_list().map(((id, batch)) => Numbered { id, batch })
}

// ## Time

// Moves the time on, marks the batches that have run out of it, and returns how many there were.
// Call this before each step or report.
pub fn Kitchen.catch_up(edit self, wall: Moment) -> Int {
  @now += max(wall - @wall, 0s)
  @wall = wall
  var marked = 0
  for id in @batches.all_by(it => it.on_hand).keys() {
    if @mark_if_expired(id) { marked += 1 }
  }

  marked
}

fn Kitchen.mark_if_expired(edit self, id: BatchId) -> Bool {
  batch = @batches.get(id) else panic("the id is that of a stored batch")
  @save_status(id, batch.after_expiry(@holding_rules(), @now) else return false)
  true
}

pub fn Kitchen.has_running_clocks(self) -> Bool {
  @on_hand().any(item => item.batch.status is :usable)
}

// If the machine starts with its clock behind, nothing says how long the food stood meanwhile.
pub fn Kitchen.has_lost_time(self, wall: Moment) -> Bool {
  @wall - wall > clock_tolerance and @has_running_clocks()
}

// What ran out of time under the old rules is marked first, so that looser ones can't revive it.
pub fn Kitchen.adopt(edit self, rules: HoldingRules, wall: Moment) {
  _ = @catch_up(wall)
  @rules_in_force = rules
  _ = @catch_up(wall)
}

// ## Steps

pub fn Kitchen.open(edit self, dish: Label, portions: Portions) -> BatchId {
  @check_room(1)
  id = @next_id()
  @portions_opened += portions
  @batches.insert(id, Batch.open(dish, portions, @now))
  @note(id, :opened(dish, portions))
  id
}

pub fn Kitchen.record(edit self, id: BatchId, temperature: Celsius) {
  batch = @batch(id)
  measured = batch.after_reading(temperature, @holding_rules(), @now)
  @batches.put(id, measured)
  @note(id, :measured(temperature))
  if measured.food.stage != batch.food.stage { @note(id, :lapsed(batch.food.stage)) }

  // A bad reading can show that the time ran out earlier.
  _ = @mark_if_expired(id)
}

pub fn Kitchen.move(edit self, id: BatchId, to: Stage) {
  @batches.put(id, @batch(id).after_move(to, @holding_rules(), @now))
  @note(id, :moved(to))

  // The new stage's clock began at the last reading, so a short limit may have run out already.
  _ = @mark_if_expired(id)
}

// Returns the pieces' numbers.
pub fn Kitchen.split(edit self, id: BatchId, sizes: [Portions]) -> List<BatchId> {
  (emptied, pieces) = @batch(id).split(id, sizes, @next_id(), @holding_rules(), @now)
  @check_room(pieces.size - 1)
  @save_status(id, emptied)

  var ids = List<BatchId>()
  for piece in pieces { ids.push(@add_child(piece)) }
  ids
}

// Returns the mixture's number.
pub fn Kitchen.mix(edit self, ids: BatchIds, dish: Label) -> BatchId {
  for at, id in ids {
    if ids[..at].has(id) { fail Refusal.repeated(id) }
  }

  parts = ids.map(id => Numbered { id, batch: @batch(id) })
  mixture = batch.mix(parts, dish, @holding_rules(), @now)
  into = @next_id()
  for id in ids { @save_status(id, @batch(id).after_mixing(into)) }

  @add_child(mixture)
}

pub fn Kitchen.release(edit self, id: BatchId, shelter: Label) {
  @save_status(id, @batch(id).after_release(shelter, @holding_rules(), @now))
}

pub fn Kitchen.discard(edit self, id: BatchId, reason: Label) {
  @save_status(id, @batch(id).after_marking(reason))
}

pub fn Kitchen.dump(edit self, id: BatchId) { @save_status(id, @batch(id).after_dumping()) }

fn Kitchen.next_id(self) -> BatchId { BatchId(@batches.size() + 1) }

// Saves a batch that was made from others.
fn Kitchen.add_child(edit self, take batch: Batch) -> BatchId {
  id = @next_id()
  @note(id, :taken_from(batch.parents, batch.dish, batch.portions))
  @batches.insert(id, batch)
  id
}

fn Kitchen.check_room(self, added: Int) {
  if @batches.all_by(it => it.on_hand).count() + added > max_on_hand { fail Refusal.full }
}

// Saves a batch whose status has changed.
fn Kitchen.save_status(edit self, id: BatchId, take batch: Batch) {
  @note(id, :became(batch.status))
  @batches.put(id, batch)
}

// ## History

fn Kitchen.note(edit self, id: BatchId, take event: Event) {
  @entries.insert((id, @entries.count_under(id)), Entry { at: @wall, event })
}

// A batch's history is its own entries, after those of every batch that its food came from. This
// returns up to `count` entries, in order of their batches, leaving out the last `skipped`.
pub fn Kitchen.history(self, id: BatchId, skipped: Size, count: Size) -> List<(BatchId, Entry)> {
  var found = List<(BatchId, Entry)>(), to_skip = skipped

  // Parents have lower numbers than their children, so going downward reads only what's needed.
  var to_read = Heap.of([id], (a, b) => a > b)
  while found.size < count and to_read.pop((a, b) => a > b) is some(owner) {
    if to_read.peek() is some(next) and next == owner { continue }
    for parent in @batch(owner).parents { to_read.push(parent, (a, b) => a > b) }

    size = @entries.count_under(owner)
    wanted = @entries.all().under(owner).before((owner, size - to_skip))
    for entry in wanted.reversed().limit(count - found.size).values() { found.push((owner, entry)) }
    to_skip = max(to_skip - size, 0)
  }

  found.reversed()
}
