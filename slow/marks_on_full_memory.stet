// Fills the built server's memory, and then lets food run out of time, which takes a few minutes.
// Run it in an empty folder, with PROGRAM and PORT set.
import exec
import tasks
import ../test/harness {
  ask, cook_pot, fill_memory, fill_rest_of_memory, start_server, with_terminal,
}

fn main() {
  port = harness.free_port()
  server = start_server(port, harness.rules_serving_for(1), memory: harness.least_memory)
  with_terminal(port, terminal => {
    cook_pot(edit terminal, 1, 300, "stew")
    _ = ask(edit terminal, "SPLIT 1{" 1".repeat(300)}", "OK")
    _ = ask(edit terminal, "OPEN 9 rice", "OK #302 ")
    fill_memory(edit terminal, first: 303)
    _ = tasks.sleep(1m)
    _ = ask(edit terminal, "SHOW 2", "OK #2 stew, 1 portion: marked for DISCARD")
    _ = ask(edit terminal, "DUMPED 2", "OK #2 stew, 1 portion: thrown out")

    // Readings can use up the rest, but for the reserve.
    fill_rest_of_memory(edit terminal, id: 302, celsius: 50)
    _ = ask(edit terminal, "DISCARD 302 glass", "OK #302 rice, 9 portions: marked for DISCARD")
  })

  _ = exec.stop(server, :kill, 10s)
}
