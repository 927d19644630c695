// The last of the built server's memory is for marks, so releases have to stop before marks do.
// Filling it by readings takes a few minutes. Run it in an empty folder, with PROGRAM and PORT
// set.
import exec
import ../test/harness {
  ask, cook_pot, expect_no_release, fill_memory, fill_rest_of_memory, with_terminal,
}

fn main() {
  port = harness.free_port()
  server = harness.start_server(port, memory: harness.least_memory)
  with_terminal(port, terminal => {
    cook_pot(edit terminal, 1, 1_000, "stew")
    _ = ask(edit terminal, "SPLIT 1{" 1".repeat(1_000)}", "OK #1 ")
    cook_pot(edit terminal, 1_002, 9, "rice")
    _ = ask(edit terminal, "SPLIT 1002 4 5", "OK #1002 ")

    // The longer the shelter's name, the more of its row a return frees.
    _ = ask(edit terminal, "RELEASE 1003 {"n".repeat(120)}", "OK #1003 ")

    fill_memory(edit terminal, first: 1_005)
    fill_rest_of_memory(edit terminal, id: 2, celsius: 80)

    // A recall may use the reserve, and a return or a call may not.
    _ = ask(edit terminal, "RETURN 1003 closed", "ERR unsaved")
    _ = ask(edit terminal, "RECALL 1002 glass", "OK 1 batch marked, 1 to call")
    _ = ask(edit terminal, "RETURN 1003 closed", "ERR unsaved")
    _ = ask(edit terminal, "CALLED 1003 told", "ERR unsaved")
    expect_no_release(edit terminal, 2, "ERR unsaved")

    // These marks go into the reserve.
    for id in 3..=501 {
      _ = ask(edit terminal, "DISCARD {id} {"x".repeat(120)}", "OK")
    }

    expect_no_release(edit terminal, 2, "ERR unsaved")
    _ = ask(edit terminal, "DISCARD 2 glass", "OK #2 stew, 1 portion: marked for DISCARD")
    _ = ask(edit terminal, "RECALL 1 glass", "OK 500 batches marked, 0 to call")
  })

  _ = exec.stop(server, :kill, 10s)
}
