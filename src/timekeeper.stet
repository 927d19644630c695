// Keeps the saved kitchen in step with the machine's clock between commands.
import tasks
import server/rules
import ./kitchen { database }

// If the machine's clock is set back, the time since the last save goes uncounted.
const save_interval = 10s

pub fn run() {
  while tasks.sleep(save_interval) is :woke {
    if database.state().has_running_clocks() { save_time() }
  }
}

// Marks what has run out of time, if that can be saved. Cooks still get reports when the disk
// fails.
pub fn save_due_marks() {
  saved = database.state()
  if saved.has_marks_due(saved.time_at(Clock.now())) { save_time() }
}

fn save_time() {
  database.change(rules.no_caller(), (kitchen, tx) => kitchen.catch_up(tx.now)) catch failure {
    Log.line("can't save which batches have run out of time: {failure}")
  }
}
