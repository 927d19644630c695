// Fills the built server's memory to the last, and then lets 100 batches run out of time. That
// takes 3 minutes, or longer on a slow disk. Run it in an empty folder, with PROGRAM and PORT set.
import exec
import net
import tasks
import server/listener
import ../test/harness {
  ask, ask_all, cook_pot, fill_memory, fill_rest_of_memory, start_server, with_terminal,
}

// Leaves #2 to #101 serving, #103 and #104 out, #105 and #106 hot, and #107 cooking.
fn stock_kitchen(edit terminal: listener.Connection) {
  cook_pot(edit terminal, 1, 100, "stew")
  ask_all(edit terminal, ["SPLIT 1{" 1".repeat(100)}"])
  cook_pot(edit terminal, 102, 40, "rice", stage: "hot")
  ask_all(edit terminal, ["SPLIT 102 10 10 10 10", "STAGE 103 serving", "STAGE 104 serving"])
  ask_all(edit terminal, ["RELEASE 103 North", "RELEASE 104 North", "OPEN 5 soup"])
}

// Whether #2 is still serving. If it isn't, it has to have run out of time.
fn is_stew_good(edit terminal: listener.Connection) -> Bool {
  line = harness.reply_to(edit terminal, "SHOW 2").join("\n")
  if line.starts_with("OK #2 stew, 1 portion: serving") { return true }
  if not line.ends_with("DISCARD, as its serving time ran out") { panic("SHOW 2 got {line}") }
  false
}

fn stop_other_food(edit terminal: listener.Connection) {
  _ = ask(edit terminal, "RECALL 104 glass", "OK 0 batches marked, 1 to call")
  _ = ask(edit terminal, "DISCARD 106 glass", "OK #106 rice, 10 portions: marked for DISCARD")
  board = harness.reply_to(edit terminal, "BOARD")
  if not board[0].starts_with("CALL") or not board[1].starts_with("  #104 ") {
    panic("the call is missing")
  }

  to_discard = List.filled_by(100, at => at + 2) + [106]
  for at, id in to_discard {
    if not board[3 + at].starts_with("  #{id} ") or not board[3 + at].contains("DISCARD") {
      panic("#{id} isn't to be discarded")
    }
  }

  _ = ask(edit terminal, "RELEASE 2 North", "ERR")
}

// The stew's clock has to start before memory fills, since no step can be saved afterward. Returns
// false if the stew ran out first, as there was then room for its marks.
fn try_serving_time(port: net.Port, minutes: Int, data: Literal) -> Bool {
  server = start_server(port, harness.rules_serving_for(minutes), harness.least_memory, data)
  var was_full_in_time = false
  with_terminal(port, terminal => {
    stock_kitchen(edit terminal)
    runs_out = Clock.monotonic() + minutes * 1m
    fill_memory(edit terminal, first: 108)
    fill_rest_of_memory(edit terminal, id: 107, celsius: 50)
    was_full_in_time = is_stew_good(edit terminal)
    if not was_full_in_time { return }
    _ = tasks.sleep(runs_out - Clock.monotonic())
    stop_other_food(edit terminal)
  })

  _ = exec.stop(server, :kill, 10s)
  was_full_in_time
}

fn main() {
  port = harness.free_port()
  tries: List<(Int, Literal)> = [(3, "first"), (9, "second"), (27, "third")]
  for (minutes, data) in tries {
    if try_serving_time(port, minutes, data) { return }
    Log.line("memory took over {minutes} minutes to fill, so that try shows nothing")
  }

  panic("this machine is too slow to fill its memory before the stew runs out")
}
