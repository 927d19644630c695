// Keeps the kitchen's time between commands, even while nothing can be saved.
import tasks
import server/rules
import ./kitchen { database }

// If the server restarts on a clock that was set back, the time since the last save goes uncounted.
const save_interval = 10s

// The kitchen's time, and what the machine's two clocks said at that time.
pub type Stopwatch { now: Moment, wall: Moment, steady: MonotonicTime }

pub shared port KitchenClock = Stopwatch { advance }

pub fn Stopwatch.new() -> Stopwatch {
  wall = Clock.now()
  Stopwatch { now: database.state().time_at(wall), wall, steady: Clock.monotonic() }
}

// The steady clock can't be set back, but only the other counts the time that a machine sleeps.
pub fn Stopwatch.advance(edit self, wall: Moment, steady: MonotonicTime) -> Moment {
  claim result == @now and @wall == wall and @steady == steady
  claim @now >= old @now and @now >= old @now + (steady - old @steady)

  @now += max(max(wall - @wall, steady - @steady), 0s)
  @wall = wall
  @steady = steady
  @now
}

// Give this to each change, so that none is judged at an earlier time than a report has shown.
pub fn now() -> Moment { KitchenClock.advance(Clock.now(), Clock.monotonic()) }

pub fn run() {
  while tasks.sleep(save_interval) is :woke {
    if database.state().has_running_clocks() { save_time() }
  }
}

// Marks what has run out of time, if that can be saved. Cooks still get reports when the disk
// fails.
pub fn save_due_marks() {
  if database.state().has_marks_due(now()) { save_time() }
}

fn save_time() {
  reached = now()
  database.change(rules.no_caller(), (kitchen, tx) => kitchen.catch_up(tx.now, reached)) catch e {
    Log.line("can't save which batches have run out of time: {e}")
  }
}
