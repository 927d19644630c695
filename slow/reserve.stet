// The last of the built server's memory is for marks, so releases have to stop before marks do.
// Filling it by readings takes about a minute. Run it in an empty folder, with PROGRAM and PORT
// set.
import exec
import tasks
import ../test/harness { ask, expect_no_release, fill_memory, try_step, with_terminal }

fn main() {
  port = harness.free_port()
  server = harness.start_server(port, memory: "48M")
  with_terminal(port, terminal => {
    for line in ["OPEN 1000 stew", "TEMP 1 90", "STAGE 1 serving", "SPLIT 1{" 1".repeat(1_000)}"] {
      _ = ask(edit terminal, line, "OK #1 ")
    }

    fill_memory(edit terminal, first: 1_002)
    for _ in 0..5 {
      _ = tasks.sleep(1s)  // The store may free a little meanwhile.
      while try_step(edit terminal, "TEMP 2 80", "ERR unsaved") {}
    }

    // These marks go into the store's reserve.
    for id in 3..=1_001 {
      _ = ask(edit terminal, "DISCARD {id} {"x".repeat(120)}", "OK")
    }

    expect_no_release(edit terminal, 2, "ERR unsaved")
    _ = ask(edit terminal, "DISCARD 2 glass", "OK #2 stew, 1 portion: marked for DISCARD")
  })

  _ = exec.stop(server, :kill, 10s)
}
