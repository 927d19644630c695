// Keeps the kitchen's time between commands, even while nothing can be saved.
import tasks
import server/rules
import ./instant { Instant }
import ./kitchen { database, StartId }

// RESUME counts from the last save, so up to this much time before a stop can go uncounted.
const save_interval = 10s

// The two clocks are read one after the other, so they can seem to differ by this much.
const jitter = 1s

pub data Start { id: StartId }

pub shared port ThisStart = Start { number }

pub fn Start.number(self) -> StartId { @id }

// The kitchen's time without what RESUME has added, what the steady clock said then, and what the
// other clock should have said.
pub type Stopwatch { now: Instant, steady: MonotonicTime, wall: Moment }

pub shared port KitchenClock = Stopwatch { advance }

pub fn Stopwatch.new() -> Stopwatch {
  wall = Clock.now()
  saved = database.state()
  Stopwatch { now: saved.time_at(wall).plus(-saved.time_added), steady: Clock.monotonic(), wall }
}

// The steady clock can't be set back, but only the other counts the time that a machine sleeps.
pub fn Stopwatch.advance(edit self, wall: Moment, steady: MonotonicTime) -> Instant {
  claim result == @now and @steady == steady
  claim @now >= old @now and @now >= (old @now).plus(steady - old @steady)

  // It gains on the steady clock only to keep up with the other.
  spec by_wall = (old @now).plus(wall - old @wall)
  claim @now >= by_wall
  claim @now <= (old @now).plus(max(steady - old @steady, 0s)) or @now == by_wall

  passed = max(max(steady - @steady, 0s), wall - @wall)
  @now = @now.plus(passed)
  @steady = steady
  @wall += passed

  // This goes back only when the clock has been set back, or else the jitter would add up.
  if @wall - wall > jitter { @wall = wall }
  @now
}

// Give this to each change, so that none is judged at an earlier time than a report has shown.
pub fn now() -> Instant {
  KitchenClock.advance(Clock.now(), Clock.monotonic()).plus(database.state().time_added)
}

// ## Saving it
//
// A save can't be interrupted, and a bad disk can hang it. So a report leaves that to `run`.

const max_report_delay = 2s

// The latest times that a report has asked to have saved, and that a save has been tried for.
pub type Saves { asked: Instant, tried: Instant }

pub shared port TimeSaves = Saves { ask, is_asked, finish, has_tried }

const saves_changed = tasks.Notify.new()

pub fn Saves.new() -> Saves { Saves { asked: instant.zero, tried: instant.zero } }

pub fn Saves.ask(edit self, time: Instant) {
  @asked = time
  saves_changed.wake_all()
}

pub fn Saves.is_asked(self) -> Bool { @asked > @tried }

pub fn Saves.finish(edit self, time: Instant) {
  @tried = time
  saves_changed.wake_all()
}

pub fn Saves.has_tried(self, time: Instant) -> Bool { @tried >= time }

pub fn run() {
  loop {
    _ = saves_changed.wait_until(save_interval, () => TimeSaves.is_asked())
    if tasks.is_canceled() { return }
    reached = now()
    if database.state().needs_time_saved() { save_time(reached) }
    TimeSaves.finish(reached)
  }
}

// Marks what has run out of time, if that can be saved soon. Cooks still get reports when the disk
// fails.
pub fn save_due_marks() {
  reached = now()
  if not database.state().has_marks_due(reached) { return }
  TimeSaves.ask(reached)
  _ = saves_changed.wait_until(max_report_delay, () => TimeSaves.has_tried(reached))
}

fn save_time(reached: Instant) {
  start = ThisStart.number()
  database.change(
    rules.no_caller(),
    (kitchen, tx) => kitchen.catch_up(start, tx.now, reached),
  ) catch e {
    Log.line("can't save which batches have run out of time: {e}")
  }
}
