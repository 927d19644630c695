// Released batches have no limit, so this recalls 100,000 with the longest names, which takes about
// a minute. Run it in an empty folder, with PROGRAM and PORT set.
import exec
import ../test/harness { ask, cook_pot, start_server, with_terminal }

fn main() {
  port = harness.free_port()
  server = start_server(port, memory: "2G")
  name = "x".repeat(120)
  with_terminal(port, terminal => {
    cook_pot(edit terminal, 1, 100_001, name)
    for round in 0..2_000 {
      (pot, rest) = (1 + round * 51, 100_001 - (round + 1) * 50)
      _ = ask(edit terminal, "SPLIT {pot}{" 1".repeat(50)} {rest}", "OK")
      for id in pot + 1..=pot + 50 { _ = ask(edit terminal, "RELEASE {id} {name}", "OK") }
    }

    _ = ask(edit terminal, "RECALL 1 {name}", "OK 1 batch marked, 100,000 to call")
  })

  _ = exec.stop(server, :kill, 10s)

  restarted = start_server(port, memory: "2G")
  with_terminal(port, terminal => {
    _ = ask(edit terminal, "TRACE 1", "OK 100,001 batches: 1 portion on hand, 100,000 released")
    _ = ask(edit terminal, "CALLED 2 {name}", "OK #2 ")
    _ = ask(edit terminal, "BOARD", "OK 1 batch on hand, 1 portion, 99,999 to call")
  })

  _ = exec.stop(restarted, :kill, 10s)
}
