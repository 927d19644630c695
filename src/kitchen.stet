// All that the server saves, and the steps that change it. Nothing here waits or reads a clock.
import server/saved_state
import server/store
import ./batch { Batch }
import ./food { Stage }
import ./holding { HoldingRules }
import ./refusal { Refusal }
import ./units { BatchId, Celsius, Label, Portions }

pub const max_on_hand = 5_000

pub type Kitchen {
  pub readonly now: Moment = Moment.epoch(),
  rules_in_force: HoldingRules? = none,
  batches: store.Table<BatchId, Batch> = store.Table(),
}

pub Kitchen is store.Tables

pub const database = saved_state.Database<Kitchen>.new()

pub Kitchen is saved_state.Stored {
  fn rules(_before: Kitchen, _after: Kitchen, edit _tx: saved_state.Tx) {}
}

pub fn Kitchen.new() -> Kitchen { Kitchen {} }

// Call this before each step or report.
pub fn Kitchen.catch_up(edit self, wall: Moment) { @now = wall }

pub fn Kitchen.holding_rules(self) -> HoldingRules {
  @rules_in_force else panic("main adopts the rules before it serves anyone")
}

pub fn Kitchen.adopt(edit self, rules: HoldingRules) { @rules_in_force = rules }

pub fn Kitchen.batch(self, id: BatchId) -> Batch { @batches.get(id) else fail Refusal.missing(id) }

pub fn Kitchen.open(edit self, dish: Label, portions: Portions) -> BatchId {
  if @batches.size() >= max_on_hand { fail Refusal.full }
  id = BatchId(@batches.size() + 1)
  @batches.insert(id, Batch.open(dish, portions, @now))
  id
}

pub fn Kitchen.record(edit self, id: BatchId, temperature: Celsius) {
  @batches.put(id, @batch(id).after_reading(temperature, @holding_rules(), @now))
}

pub fn Kitchen.move(edit self, id: BatchId, to: Stage) {
  @batches.put(id, @batch(id).after_move(to, @holding_rules(), @now))
}
