// Fills the built server's memory to the last, and then lets 100 batches run out of time, which
// takes 3 minutes. Run it in an empty folder, with PROGRAM and PORT set.
import exec
import tasks
import ../test/harness {
  ask, ask_all, cook_pot, fill_memory, fill_rest_of_memory, start_server, with_terminal,
}

fn main() {
  port = harness.free_port()
  server = start_server(port, harness.rules_serving_for(3), memory: harness.least_memory)
  with_terminal(port, terminal => {
    cook_pot(edit terminal, 1, 100, "stew")
    ask_all(edit terminal, ["SPLIT 1{" 1".repeat(100)}"])
    cook_pot(edit terminal, 102, 40, "rice", stage: "hot")
    ask_all(edit terminal, ["SPLIT 102 10 10 10 10", "STAGE 103 serving", "STAGE 104 serving"])
    ask_all(edit terminal, ["RELEASE 103 North", "RELEASE 104 North", "OPEN 5 soup"])

    runs_out = Clock.monotonic() + 3m
    fill_memory(edit terminal, first: 108)
    fill_rest_of_memory(edit terminal, id: 107, celsius: 50)
    _ = ask(edit terminal, "SHOW 2", "OK #2 stew, 1 portion: serving")
    _ = tasks.sleep(runs_out - Clock.monotonic())
    _ = ask(edit terminal, "RECALL 104 glass", "OK 0 batches marked, 1 to call")
    _ = ask(edit terminal, "DISCARD 106 glass", "OK #106 rice, 10 portions: marked for DISCARD")
    board = harness.reply_to(edit terminal, "BOARD")
    if not board[0].starts_with("CALL") or not board[1].starts_with("  #104 ") {
      panic("the call is missing")
    }

    to_discard = List.filled_by(100, at => at + 2) + [106]
    for at, id in to_discard {
      if not board[3 + at].starts_with("  #{id} ") or not board[3 + at].contains("DISCARD") {
        panic("#{id} isn't to be discarded")
      }
    }

    _ = ask(edit terminal, "RELEASE 2 North", "ERR")
  })

  _ = exec.stop(server, :kill, 10s)
}
