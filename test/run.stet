// Runs the built server on real sockets, with many terminals and at its largest sizes. PROGRAM is
// its path, and PORT is a free port.
import exec
import io
import net
import settings
import tasks
import server/listener

const rules_file: [u8] = embed "../rules.example.json"

// Returns a reply's lines, of which only the last begins with OK or ERR.
fn read_reply(edit terminal: listener.Connection) -> List<Text> {
  var lines = List<Text>()
  loop {
    line = terminal.read_line(10_000).utf8_lossy()
    lines.push(line)
    if line.starts_with("OK") or line.starts_with("ERR") { return lines }
  }
}

// Sends a line, checks how the reply's last line begins, and returns the number of lines.
fn ask(edit terminal: listener.Connection, line: Str, expected: Str) -> Int {
  terminal.send("{line}\r\n")
  reply = read_reply(edit terminal)
  last = reply[reply.size - 1]
  if not last.starts_with(expected) { panic("{line.first_bytes(40)} got {last}") }
  reply.size
}

fn with_terminal<E>(port: net.Port, work: fn(edit listener.Connection) fails E) {
  socket = net.connect("127.0.0.1", port)
  var terminal = listener.wrap_outgoing(socket.id(), 60s)
  _ = read_reply(edit terminal)
  work(edit terminal)
}

// Adds 4,900 batches with the longest name, from 5 pots.
fn fill_kitchen(edit terminal: listener.Connection) {
  for pot in 0..5 {
    id = 101 + pot * 981
    _ = ask(edit terminal, "OPEN 980 {"x".repeat(120)}", "OK #{id} ")
    if ask(edit terminal, "SPLIT {id}{" 1".repeat(980)}", "OK") != 981 {
      panic("a piece is missing")
    }
  }
}

fn use_full_kitchen(edit terminal: listener.Connection) {
  _ = ask(edit terminal, "OPEN 1 soup", "ERR full")
  _ = ask(edit terminal, "SPLIT 1 1 999999", "ERR full")
  if ask(edit terminal, "BOARD", "OK 5,000 batches on hand, 100,004,900 portions") != 5_002 {
    panic("a batch is missing from the board")
  }

  parts = List.filled_by(500, i => "{102 + i}").join(" ")
  _ = ask(edit terminal, "MIX {parts} AS stew", "OK #5006 stew, 500 portions")
  if ask(edit terminal, "HISTORY 5006", "OK") != 202 { panic("the page isn't full") }
  if ask(edit terminal, "HISTORY 5006 6", "OK") != 4 { panic("the last page is wrong") }
}

fn start_server(port: net.Port) -> exec.Child {
  program = Env.get("PROGRAM") else panic("PROGRAM isn't set")
  command = exec.any_program(program, ["--listen", "127.0.0.1:{port}", "--rules", "rules.json"])
  :started(server) = exec.start(command, exec.Start { output: :pipe, error: :inherit })
    else panic("the server didn't start")
  if Exec.stream(server, :output)?.next() is none { panic("the server didn't start") }
  server
}

fn main() {
  port = settings.port("PORT") else panic("PORT isn't set")
  io.save("rules.json", rules_file)
  server = start_server(port)
  _ = tasks.map_index(100, _ => with_terminal(port, terminal => {
    _ = ask(edit terminal, "OPEN 1000000 soup", "OK")
  }))

  with_terminal(port, terminal => fill_kitchen(edit terminal))
  _ = exec.stop(server, :kill, 10s)

  restarted = start_server(port)
  with_terminal(port, terminal => use_full_kitchen(edit terminal))
  if exec.stop(restarted, :term, 10s) is not :exited(0) { panic("the server didn't stop cleanly") }
}
