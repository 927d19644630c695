// Fills the built server's memory, and then lets food run out of time, which takes a few minutes.
// Run it in an empty folder, with PROGRAM and PORT set.
import exec
import tasks
import ../test/harness { ask, example_rules, fill_memory, start_server, try_step, with_terminal }

fn main() {
  port = harness.free_port()
  short_serving = example_rules.replace(`"max_minutes": 240`, `"max_minutes": 1`)
  server = start_server(port, short_serving, memory: harness.least_memory)
  with_terminal(port, terminal => {
    for line in ["OPEN 300 stew", "TEMP 1 90", "STAGE 1 serving"] {
      _ = ask(edit terminal, line, "OK")
    }

    _ = ask(edit terminal, "SPLIT 1{" 1".repeat(300)}", "OK")
    _ = ask(edit terminal, "OPEN 9 rice", "OK #302 ")
    fill_memory(edit terminal, first: 303)
    _ = tasks.sleep(1m)
    _ = ask(edit terminal, "SHOW 2", "OK #2 stew, 1 portion: marked for DISCARD")
    _ = ask(edit terminal, "DUMPED 2", "OK #2 stew, 1 portion: thrown out")

    // Readings can use up the rest, but for the reserve.
    for _ in 0..5 {
      _ = tasks.sleep(1s)  // The store may free a little meanwhile.
      while try_step(edit terminal, "TEMP 302 50", "ERR unsaved") {}
    }

    _ = ask(edit terminal, "DISCARD 302 glass", "OK #302 rice, 9 portions: marked for DISCARD")
  })

  _ = exec.stop(server, :kill, 10s)
}
