// Keeps the saved kitchen in step with the machine's clock between commands.
import tasks
import server/rules
import ./kitchen { database, Kitchen }

// If the machine's clock is set back, the time since the last save goes uncounted.
const save_interval = 10s

pub fn run() {
  while tasks.sleep(save_interval) is :woke {
    if database.state().has_running_clocks() { save_time() }
  }
}

// If a report would show a new mark, that's saved first. Cooks still get reports when the disk
// fails.
pub fn current_kitchen() -> Kitchen {
  var kitchen = copy database.state().value
  if kitchen.catch_up(Clock.now()) > 0 { save_time() }
  kitchen
}

fn save_time() {
  _ = database.change(rules.no_caller(), (kitchen, tx) => kitchen.catch_up(tx.now)) catch failure {
    Log.line("can't save which batches have run out of time: {failure}")
  }
}
