// Fills the built server's memory, and then lets food run out of time, which takes two minutes.
// Run it in an empty folder, with PROGRAM and PORT set.
import exec
import tasks
import ../test/harness { ask, example_rules, fill_memory, start_server, with_terminal }

fn main() {
  port = harness.free_port()
  server = start_server(port, memory: "48M")
  with_terminal(port, terminal => {
    for line in ["OPEN 60 stew", "TEMP 1 90", "STAGE 1 serving", "OPEN 9 rice"] {
      _ = ask(edit terminal, line, "OK")
    }

    fill_memory(edit terminal, first: 3)
  })

  _ = exec.stop(server, :kill, 10s)
  _ = tasks.sleep(1m)

  // A restart frees a little memory, so this one has less.
  shorter_rules = example_rules
    .replace(`"max_minutes": 240`, `"max_minutes": 1`)
    .replace(`"within_minutes": 240`, `"within_minutes": 2`)
  restarted = start_server(port, shorter_rules, memory: "44M")
  with_terminal(port, terminal => {
    _ = ask(edit terminal, "SHOW 1", "OK #1 stew, 60 portions: marked for DISCARD")
    _ = ask(edit terminal, "SHOW 2", "OK #2 rice, 9 portions: cooking")
    _ = tasks.sleep(1m)
    _ = ask(edit terminal, "SHOW 2", "OK #2 rice, 9 portions: marked for DISCARD")
    _ = ask(edit terminal, "OPEN 1 soup", "ERR unsaved")
  })

  _ = exec.stop(restarted, :kill, 10s)
}
