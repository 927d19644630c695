// Carries out the commands that change the kitchen.
import ./instant { Instant }
import ./kitchen { Kitchen, StartId }
import ./protocol { Command }
import ./queries
import ./refusal { Refusal }
import ./units { BatchId }
import ./wording

// Call this before `run`. Most commands save the marks that are due along with their own change.
// One that stops food doesn't, as that could be too large to save, so for it they're saved first.
pub fn prepare(command: Command, save_due_marks: fn()) {
  if command.stops_food() { save_due_marks() }
}

// Returns the reply. A refused command changes nothing, but the time that it brought is kept, so
// that a cook who is told to discard a batch is never told otherwise later.
pub fn run(
  edit kitchen: Kitchen,
  command: Command,
  start: StartId,
  wall: Moment,
  reached: Instant,
) -> Text {
  claim kitchen.follows(old kitchen)

  // After a start, nothing but RESUME lets usable food move again.
  claim kitchen.last_start == start and kitchen.holds_food_back(old kitchen)
  claim command is :resume(_) or kitchen.goes_on_waiting(old kitchen)
  claim kitchen.keeps_stop(old kitchen)
    or (command is :resume(_) and kitchen.first_timed == (old kitchen).first_timed)

  // A RECALL stops all of a batch's food, and only a CALLED that names a batch ends its call.
  claim if command is :recall(id, _) and (old kitchen).has_batch(id) { kitchen.has_stopped(id) }
  claim keeps_calls(old kitchen, kitchen, command)

  // The store's reserve takes only a small change, so these change nothing but what they stop.
  claim if command is :discard(id, _) | :recall(id, _) { kitchen.has_only_stopped(old kitchen, id) }

  // The rules above go by the kitchen's own time and holding rules, so those have to be right too.
  spec by_clock = max((old kitchen).time_at(wall), reached)
  claim if command is :resume(ago) and (old kitchen).untold_stop(start) is some(stopped) {
    kitchen.now == max(by_clock, stopped.plus(ago * 1m))
      or (kitchen.now == by_clock
        and not kitchen.has_good_carrier_out(by_clock)
        and every id: BatchId { not kitchen.has_usable(id) })
  } else {
    kitchen.now == by_clock
  }

  claim kitchen.rules_in_force == (old kitchen).rules_in_force

  if command.stops_food() {
    kitchen.move_time_on(start, wall, reached)
  } else {
    kitchen.catch_up(start, wall, reached)
  }

  var draft = copy kitchen
  reply = apply(edit draft, command) catch refusal { return "ERR {refusal.message()}" }
  kitchen = draft
  reply
}

spec fn keeps_calls(before: Kitchen, after: Kitchen, command: Command) -> Bool {
  every id: BatchId {
    if before.awaits_call(id) {
      after.awaits_call(id) or (command is :record_call(named, _) and named == id)
    }
  }
}

// While the kitchen waits for RESUME, food can only be got rid of.
pub fn check_turn(command: Command, is_waiting: Bool) {
  match command {
    :discard(_, _) | :dump(_) | :recall(_, _) | :record_call(_, _) => {}
    :resume(_) => if not is_waiting { fail Refusal.not_waiting }
    else => if is_waiting { fail Refusal.waiting }
  }
}

fn apply(edit kitchen: Kitchen, command: Command) -> Text {
  // Unless the command only stops food, all that has run out has been marked.
  proved require command is :discard(_, _) | :recall(_, _)
    or every id: BatchId { not kitchen.has_run_out(id, kitchen.now) }

  claim if succeeds {
    kitchen.follows(old kitchen) and kitchen.holds_food_back(old kitchen)
  }

  claim if succeeds { keeps_calls(old kitchen, kitchen, command) }
  claim if command is :recall(id, reason) and (old kitchen).has_batch(id) {
    succeeds and kitchen.has_recalled(old kitchen, id, reason) and kitchen.has_stopped(id)
  }

  claim if succeeds and command is :discard(id, _) | :recall(id, _) {
    kitchen.has_only_stopped(old kitchen, id)
  }

  claim kitchen.last_start == (old kitchen).last_start
  spec was_waiting = (old kitchen).stopped is not none
    and ((old kitchen).has_good_carrier_out((old kitchen).now)
      or any id: BatchId { (old kitchen).has_usable(id) })
  claim if was_waiting and command is :open(_, _) | :take_back(_, _) { fails }
  claim if not was_waiting and command is :resume(_) { fails }
  claim if command is :resume(ago) and was_waiting and (old kitchen).stopped is some(stopped) {
    succeeds
      and kitchen.now == max((old kitchen).now, stopped.plus(ago * 1m))
      and kitchen.first_timed == (old kitchen).first_timed
  } else {
    kitchen.now == (old kitchen).now and (fails or kitchen.keeps_stop(old kitchen))
  }

  check_turn(command, kitchen.is_waiting(kitchen.last_start, kitchen.now))
  match command {
    :open(dish, portions) => {
      id = kitchen.open(dish, portions)
      confirm(kitchen, id)
    }
    :record(id, temperature) => {
      stage = kitchen.batch(id).food.stage
      kitchen.record(id, temperature)
      if kitchen.batch(id).food.stage == stage { return confirm(kitchen, id) }
      "  WARNING: it wasn't kept {stage.name}, so it counts as serving since its last good reading\n"
        + confirm(kitchen, id)
    }
    :move(id, stage) => {
      kitchen.move(id, stage)
      confirm(kitchen, id)
    }
    :split(id, sizes) => {
      pieces = kitchen.split(id, sizes)
      pieces.map(piece => "  {summary(kitchen, piece)}\n").join("") + confirm(kitchen, id)
    }
    :mix(ids, dish) => {
      id = kitchen.mix(ids, dish)
      confirm(kitchen, id)
    }
    :release(id, shelter) => {
      kitchen.release(id, shelter)
      confirm(kitchen, id)
    }
    :take_back(id, reason) => {
      // A carrier that an earlier build released can begin a wait as it comes back.
      kitchen.take_back(id, reason)
      "{warning(kitchen)}{confirm(kitchen, id)}"
    }
    :discard(id, reason) => {
      kitchen.discard(id, reason)
      confirm(kitchen, id)
    }
    :dump(id) => {
      kitchen.dump(id)
      confirm(kitchen, id)
    }
    :recall(id, reason) => {
      counts = kitchen.recall(id, reason)
      marked = counts.marked.with_noun("batch", "batches")
      queries.trace_lines(kitchen, id, kitchen.ends(id), warning(kitchen), kitchen.now)
        + "OK {marked} marked, {counts.to_call.with_commas()} to call"
    }
    :record_call(id, note) => {
      kitchen.record_call(id, note)
      confirm(kitchen, id)
    }
    :resume(ago) => {
      resumed = kitchen.resume(ago)
      marked = resumed.marked.with_noun("batch", "batches")
      "OK {wording.span(resumed.counted)} counted since the server stopped, {marked} marked"
    }
  }
}

fn confirm(kitchen: Kitchen, id: BatchId) -> Text { "OK {summary(kitchen, id)}" }

fn warning(kitchen: Kitchen) -> Str {
  queries.waiting_warning(kitchen, kitchen.last_start, kitchen.now)
}

fn summary(kitchen: Kitchen, id: BatchId) -> Text { queries.summary(kitchen, id, kitchen.now) }
