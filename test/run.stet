// Runs the built server on real sockets. PROGRAM is its path, and PORT is a free port.
import exec
import io
import net
import settings
import server/listener

const rules_file: [u8] = embed "../rules.example.json"

fn read_line(edit terminal: listener.Connection) -> Text { terminal.read_line(1_000).utf8_lossy() }

fn main() {
  program = Env.get("PROGRAM") else panic("PROGRAM isn't set")
  port = settings.port("PORT") else panic("PORT isn't set")
  io.save("rules.json", rules_file)
  command = exec.any_program(program, ["--listen", "127.0.0.1:{port}", "--rules", "rules.json"])
  :started(server) = exec.start(command, exec.Start { output: :pipe, error: :inherit })
    else panic("the server didn't start")
  if Exec.stream(server, :output)?.next() is none { panic("the server didn't start") }

  socket = net.connect("127.0.0.1", port)
  var terminal = listener.wrap_outgoing(socket.id(), 30s)
  _ = read_line(edit terminal)
  terminal.send("OPEN 120 bean stew\n")
  if not read_line(edit terminal).starts_with("OK #1 ") { panic("no batch was opened") }

  if exec.stop(server, :term, 10s) is not :exited(0) { panic("the server didn't stop cleanly") }
}
