// Fills the built server's memory while 4,500 batches are on hand. Ordinary commands still have to
// be answered after a restart, and so does a recall of them all.
import exec
import net
import ./harness { ask, ask_all, fill_memory, least_memory, share_out, start_server, with_terminal }

fn restart_crowded_kitchen(port: net.Port) {
  server = start_server(port, memory: least_memory)
  with_terminal(port, terminal => {
    share_out(edit terminal, "stew", 900)
    fill_memory(edit terminal, first: 4_507)
    _ = ask(edit terminal, "BOARD", "OK")
  })

  _ = exec.stop(server, :kill, 10s)

  restarted = start_server(port, memory: least_memory)
  with_terminal(port, terminal => {
    ask_all(edit terminal, ["RESUME 0m", "DISCARD 8 glass", "RECALL 9 glass", "BOARD", "HELP"])
  })

  _ = exec.stop(restarted, :kill, 10s)
}

fn recall_with_longest_names(port: net.Port) {
  name = "x".repeat(120)
  server = start_server(port, memory: least_memory, data: "longest")
  with_terminal(port, terminal => {
    share_out(edit terminal, name, 900)
    fill_memory(edit terminal, first: 4_507)
    if ask(edit terminal, "TRACE 1", "OK 4,500 batches") != 4_501 { panic("a batch is missing") }
    _ = ask(edit terminal, "RECALL 1 {name}", "OK 4,500 batches marked, 0 to call")
    _ = ask(edit terminal, "RELEASE 10 North", "ERR discard:")
  })

  _ = exec.stop(server, :kill, 10s)
}

fn main() {
  port = harness.free_port()
  restart_crowded_kitchen(port)
  recall_with_longest_names(port)
}
