// batch-clock --listen HOST:PORT --rules FILE [--data DIR]
//
// A console that follows a relief kitchen's food through cooking, cooling and serving.
import cli
import net
import settings
import system
import tasks
import server/listener
import server/rules
import server/saved_state
import ./holding { HoldingRules }
import ./kitchen { database, StartId }
import ./memory
import ./talk
import ./timekeeper

// Follows a relief kitchen's food through cooking, cooling and serving.
data Options is cli.Cli {
  listen: net.Address,  // where terminals connect
  rules: cli.File,      // the kitchen's holding rules, in JSON
  data: cli.File?,      // the folder that holds the kitchen's records (data by default)
}

// Other rules can't come into force until they're saved. With the same ones, cooks can have their
// reports though the disk has failed.
fn adopt(holding_rules: HoldingRules, start: StartId) {
  database.change(
    rules.no_caller(),
    (kitchen, tx) => kitchen.adopt(holding_rules, start, tx.now),
  ) catch e {
    if database.state().rules_in_force != holding_rules { fail e }
    Log.line("starting, though nothing can be saved: {e}")
  }
}

fn serve(address: net.Address) {
  has_listened = listener.serve(
    address.host,
    address.port,
    talk.options,
    port => Console.line("listening on {address.line_with_port(port)}"),
    connection => talk.handle_connection(edit connection),
    talk.send_goodbye,
    background: timekeeper.run,
  )
  if not has_listened { tasks.quit(1) }
}

// The exit code is 2 for a bad setting, 3 if the data is in use, 4 if it's damaged, and 1 for any
// other failure.
fn main() {
  system.private_file_modes()  // so that this machine's other users can't read what it saves
  options = cli.read<Options>("batch-clock")

  // allow(mass-assignment): the file is the kitchen's own, and is meant to set every rule.
  holding_rules = settings.json_file<HoldingRules>(options.rules.path())
  data: Path = options.data?.path() else "data"

  // A recall is one change, however many batches it reaches.
  store_options = saved_state.Options { max_change_bytes: system.no_limit }
  with saved_state.Store = database.open_in(data, store_options) {
    memory.check_at_start()
    start = database.state().next_start()
    adopt(holding_rules, start)
    with timekeeper.ThisStart = timekeeper.Start { id: start },
        timekeeper.KitchenClock = timekeeper.Stopwatch(),
        timekeeper.TimeSaves = timekeeper.Saves() {
      database.upkeep().run(() => serve(options.listen))
    }
  }
}
