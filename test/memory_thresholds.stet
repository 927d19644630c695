// Checks what the built server refuses at each level of memory: first new batches, then steps, and
// then the start itself. The scripts in slow/ reach the second of those by readings.
import exec
import net
import ./harness { ask, cook_pot, expect_no_release, fill_memory, start_server, with_terminal }

fn expect_no_start(port: net.Port, memory: Literal) {
  if harness.try_start(port, harness.example_rules, memory, "data") is some(server) {
    _ = exec.stop(server, :kill, 10s)
    panic("the server started with {memory}")
  }
}

fn main() {
  port = harness.free_port()
  expect_no_start(port, "63M")
  server = start_server(port, memory: "96M")
  with_terminal(port, terminal => {
    cook_pot(edit terminal, 1, 60, "stew")
    _ = ask(edit terminal, "SPLIT 1 30 30", "OK #1 ")
    cook_pot(edit terminal, 4, 60, "stew")
    fill_memory(edit terminal, first: 5)

    // About 87,000 fit. If rows grew much, a full store from an earlier build couldn't be used.
    _ = ask(edit terminal, "SHOW 75000", "OK #75000 ")
    _ = ask(edit terminal, "TEMP 2 70", "OK #2 stew, 30 portions: serving, 70C")
    _ = ask(edit terminal, "DISCARD 2 glass", "OK #2 stew, 30 portions: marked for DISCARD")
    _ = ask(edit terminal, "RELEASE 2 north", "ERR discard")
    _ = ask(edit terminal, "DUMPED 2", "OK #2 stew, 30 portions: thrown out")
    _ = ask(edit terminal, "RELEASE 3 north", "OK #3 stew, 30 portions: released")
    _ = ask(edit terminal, "RECALL 1 glass", "OK 0 batches marked, 1 to call")
    _ = ask(edit terminal, "CALLED 3 binned", "OK #3 stew, 30 portions: RECALLED")
  })

  _ = exec.stop(server, :kill, 10s)

  // With a lower limit, there's room only for marks, and then not even for reports.
  expect_no_start(port, harness.least_memory)
  restarted = start_server(port, memory: "86M")
  with_terminal(port, terminal => {
    _ = ask(edit terminal, "RESUME 0m", "ERR unsaved")
    _ = ask(edit terminal, "DISCARD 4 glass", "OK")
    expect_no_release(edit terminal, 4, "ERR resume")
  })

  _ = exec.stop(restarted, :kill, 10s)
}
