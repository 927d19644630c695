// A start that's refused says why, and does no harm to the kitchen's data.
import exec
import net
import ./harness { ask, start_server, with_terminal }

// Starts a server that has to exit with `code`, and returns what it logged.
fn refused_start(port: net.Port, memory: Literal, code: Int) -> Text {
  options = exec.Start { settings: [harness.memory_limit(memory)] }
  ended = exec.run(harness.server_command(port, "data"), options, timeout: 60s)
  if ended.code() != code { panic("a start with {memory} exited with {ended.code()}") }
  ended.error.utf8_lossy()
}

fn main() {
  port = harness.free_port()
  server = start_server(port)
  with_terminal(port, terminal => {
    _ = ask(edit terminal, "OPEN 9 rice", "OK")
    _ = refused_start(port, "1G", code: 3)  // The data folder is in use.
    _ = ask(edit terminal, "TEMP 1 90", "OK")
  })

  _ = exec.stop(server, :term, 10s)
  if not refused_start(port, "63M", code: 2).contains("Set it to 64M or more") {
    panic("the server didn't say what limit to set")
  }

  restarted = start_server(port)
  with_terminal(port, terminal => {
    _ = ask(edit terminal, "SHOW 1", "OK #1 rice, 9 portions: cooking, 90C,")
  })

  _ = exec.stop(restarted, :kill, 10s)
}
