// Sends the built server its costliest commands, on 5,000 batches with the longest names, when it
// has the least memory that it starts with and that's full. Each has to be answered.
import exec
import net
import tasks
import ./harness { ask, least_memory, start_server, try_step, with_terminal }

const name = "x".repeat(120)

// Leaves #7 to #256 out, and #257 to #5006 on hand, with no memory for new batches.
fn fill_kitchen(port: net.Port) {
  with_terminal(port, terminal => {
    harness.share_out(edit terminal, name, 1_000)
    for id in 7..=256 { _ = ask(edit terminal, "RELEASE {id} {name}", "OK") }
    harness.fill_memory(edit terminal, first: 5_007)
  })
}

// Three cooks ask for each report at once.
fn ask_for_reports(port: net.Port) {
  lines: List<Str> = ["BOARD", "TRACE 1", "HISTORY 5258", "SHOW 7", "HELP"]
  _ = tasks.map_index(3 * lines.size, at => with_terminal(port, terminal => {
    _ = ask(edit terminal, lines[at % lines.size], "OK")
  }))
}

// A recall takes the most memory when all of its batches are out. Before it, one carrier goes to
// and fro until no step can be saved.
fn recall_all_that_is_out(port: net.Port) {
  server = start_server(port, memory: least_memory)
  fill_kitchen(port)
  ask_for_reports(port)
  _ = exec.stop(server, :kill, 10s)

  second = start_server(port, memory: least_memory)
  ask_for_reports(port)
  with_terminal(port, terminal => {
    _ = ask(edit terminal, "RESUME 0m", "OK")
    for id in 257..=5_006 { _ = ask(edit terminal, "RELEASE {id} {name}", "OK") }
    while try_step(edit terminal, "RETURN 7 {name}", "ERR unsaved")
      and try_step(edit terminal, "RELEASE 7 {name}", "ERR unsaved") {}
  })

  // Another cook's trace is still unread.
  with_terminal(port, other => {
    other.send("TRACE 1\r\n")
    other.flush()
    with_terminal(port, terminal => { _ = ask(edit terminal, "RECALL 1 {name}", "OK") })
  })

  ask_for_reports(port)
  _ = exec.stop(second, :kill, 10s)

  third = start_server(port, memory: least_memory)
  ask_for_reports(port)
  with_terminal(port, terminal => {
    _ = ask(edit terminal, "RECALL 1 {name}", "OK 0 batches marked, 0 to call")
    if ask(edit terminal, "BOARD", "OK") < 5_000 { panic("a call is missing") }
  })

  _ = exec.stop(third, :kill, 10s)
}

// Either the start or its RESUME marks all of the stew.
fn mark_all_on_hand(port: net.Port, data: Literal, rules: [u8], figure: Str) {
  server = start_server(port, memory: least_memory, data: data)
  fill_kitchen(port)
  _ = exec.stop(server, :kill, 10s)

  restarted = start_server(port, rules, memory: least_memory, data: data)
  with_terminal(port, terminal => {
    _ = ask(edit terminal, "RESUME {figure}", "OK")
    _ = ask(edit terminal, "SHOW 5006", "OK #5006 {name}, 1 portion: marked for DISCARD")
  })

  ask_for_reports(port)
  _ = exec.stop(restarted, :kill, 10s)
}

fn main() {
  port = harness.free_port()
  recall_all_that_is_out(port)
  mark_all_on_hand(port, "resumed", harness.example_rules, "9h")
  hotter = harness.example_rules.replace(`"reach_celsius": 74`, `"reach_celsius": 91`)
  mark_all_on_hand(port, "corrected", hotter, "0m")
}
