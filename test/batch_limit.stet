// Takes the built server to its limit of 5,000 batches on hand, with 100 terminals and with memory
// to spare.
import exec
import tasks
import server/listener
import ./harness { ask, ask_all, cook_pot, start_server, with_terminal }

// Adds 4,900 batches with the longest name, from 5 pots.
fn fill_kitchen(edit terminal: listener.Connection) {
  for pot in 0..5 {
    id = 101 + pot * 981
    _ = ask(edit terminal, "OPEN 980 {"x".repeat(120)}", "OK #{id} ")
    if ask(edit terminal, "SPLIT {id}{" 1".repeat(980)}", "OK") != 981 {
      panic("a piece is missing")
    }
  }
}

fn use_full_kitchen(edit terminal: listener.Connection) {
  _ = ask(edit terminal, "OPEN 1 soup", "ERR resume")
  if ask(edit terminal, "BOARD", "OK 5,000 batches") != 5_003 { panic("the warning is missing") }
  _ = ask(edit terminal, "RESUME 1h", "OK 1h00m counted since the server stopped, 0 batches marked")
  _ = ask(edit terminal, "OPEN 1 soup", "ERR full")
  _ = ask(edit terminal, "SPLIT 1 1 999999", "ERR full")
  if ask(edit terminal, "BOARD", "OK 5,000 batches on hand, 100,004,900 portions") != 5_002 {
    panic("a batch is missing from the board")
  }

  parts = List.filled_by(500, i => "{102 + i}").join(" ")
  _ = ask(edit terminal, "MIX {parts} AS stew", "OK #5006 stew, 500 portions")
  if ask(edit terminal, "HISTORY 5006", "OK") != 202 { panic("the page isn't full") }
  if ask(edit terminal, "HISTORY 5006 8", "OK") != 104 { panic("the last page is wrong") }
}

// Remixes one pot 100 times, shares it out into 5,000 batches, and releases half of them.
fn share_out_one_pot(edit terminal: listener.Connection) {
  cook_pot(edit terminal, 1, 5_000, "stew")
  for pot in 1..300 by 3 {
    _ = ask(edit terminal, "SPLIT {pot} 2500 2500", "OK")
    _ = ask(edit terminal, "MIX {pot + 1} {pot + 2} AS stew", "OK")
  }

  _ = ask(edit terminal, "SPLIT 301{" 1000".repeat(5)}", "OK")
  for pot in 302..=306 {
    _ = ask(edit terminal, "SPLIT {pot}{" 1".repeat(1_000)}", "OK")
  }

  for id in 307..5_307 by 2 { _ = ask(edit terminal, "RELEASE {id} hall {id % 7}", "OK") }
}

fn recall_that_pot(edit terminal: listener.Connection) {
  for (line, last, size) in [
    ("TRACE 1", "OK 5,000 batches: 2,500 portions on hand, 2,500 released, 0 thrown out", 5_001),
    ("RECALL 1 glass", "OK 2,500 batches marked, 2,500 to call", 5_001),
    ("BOARD", "OK 2,500 batches on hand, 2,500 portions, 2,500 to call", 5_003),
  ] {
    began = Clock.monotonic()
    if ask(edit terminal, line, last) != size { panic("{line} has the wrong number of lines") }
    if Clock.monotonic() - began > 5s { panic("{line} is slow") }
  }

  // The batches to call don't count toward the 5,000.
  _ = ask(edit terminal, "OPEN 9 soup", "OK")
}

fn return_to_full_kitchen(edit terminal: listener.Connection) {
  cook_pot(edit terminal, 1, 120, "bean stew")
  ask_all(edit terminal, ["SPLIT 1 40 40 40", "RELEASE 2 North school", "RELEASE 3 South hall"])
  for _ in 0..4_999 { _ = ask(edit terminal, "OPEN 1 soup", "OK") }
  for (line, reply) in [
    ("RETURN 2 road closed", "ERR full:"),
    ("RETURN 4 road closed", "ERR order:"),
    ("SHOW 2", "OK #2 bean stew, 40 portions: released to North school"),
    ("DISCARD 4 burnt", "OK"),
    ("DUMPED 4", "OK"),
    ("RETURN 2 road closed", "OK #2 bean stew, 40 portions: serving"),
    ("RETURN 3 road closed", "ERR full:"),
  ] {
    _ = ask(edit terminal, line, reply)
  }
}

fn main() {
  port = harness.free_port()
  server = start_server(port)
  _ = tasks.map_index(100, _ => with_terminal(port, terminal => {
    _ = ask(edit terminal, "OPEN 1000000 soup", "OK")
  }))

  with_terminal(port, terminal => fill_kitchen(edit terminal))
  _ = exec.stop(server, :kill, 10s)

  restarted = start_server(port)
  with_terminal(port, terminal => use_full_kitchen(edit terminal))
  if exec.stop(restarted, :term, 10s) is not :exited(0) { panic("the server didn't stop cleanly") }

  other = start_server(port, data: "other")
  with_terminal(port, terminal => {
    share_out_one_pot(edit terminal)
    recall_that_pot(edit terminal)
  })

  _ = exec.stop(other, :kill, 10s)

  third = start_server(port, data: "third")
  with_terminal(port, terminal => return_to_full_kitchen(edit terminal))
  _ = exec.stop(third, :kill, 10s)
}
