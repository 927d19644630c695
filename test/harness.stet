// What the scripts share. PROGRAM is the built server's path, and PORT is a free port.
import exec
import io
import net
import settings
import tasks
import server/listener

pub const example_rules: [u8] = embed "../rules.example.json"

pub const least_memory: Literal = "64M"

// The example rules, but with another serving time.
pub fn rules_serving_for(minutes: Int) -> List<u8> {
  example_rules.replace(`"max_minutes": 240`, "\"max_minutes\": {minutes}")
}

pub fn free_port() -> net.Port { settings.port("PORT") else panic("PORT isn't set") }

// `memory` is its limit, such as "64M".
pub fn start_server(
  port: net.Port,
  rules: [u8] = example_rules,
  memory: Literal = "1G",
  data: Literal = "data",
) -> exec.Child {
  try_start(port, rules, memory, data) else panic("the server didn't start")
}

// Returns none if the server refuses a setting.
pub fn try_start(port: net.Port, rules: [u8], memory: Literal, data: Literal) -> exec.Child? {
  io.save("rules.json", rules)
  options = exec.Start { output: :pipe, error: :inherit, settings: [memory_limit(memory)] }
  :started(server) =
    exec.start(server_command(port, data), options) else panic("the server can't be run")
  if Exec.stream(server, :output)?.next() is not none { return server }
  if Exec.wait(server) is not :exited(2) { panic("the server failed to start") }
  none
}

pub fn server_command(port: net.Port, data: Literal) -> exec.Command {
  program = Env.get("PROGRAM") else panic("PROGRAM isn't set")
  exec.any_program(program, [
    "--listen",
    "127.0.0.1:{port}",
    "--rules",
    "rules.json",
    "--data",
    data,
  ])
}

pub fn memory_limit(memory: Literal) -> exec.EnvVar {
  exec.EnvVar { name: "STET_MEMORY", value: "{memory}" }
}

// Returns a reply's lines, of which only the last begins with OK or ERR.
fn read_reply(edit terminal: listener.Connection) -> List<Text> {
  var lines = List<Text>()
  loop {
    line = terminal.read_line(10_000).utf8_lossy()
    lines.push(line)
    if line.starts_with("OK") or line.starts_with("ERR") { return lines }
  }
}

pub fn reply_to(edit terminal: listener.Connection, line: Str) -> List<Text> {
  terminal.send("{line}\r\n")
  read_reply(edit terminal)
}

// Sends a line, checks how the reply's last line begins, and returns the number of lines.
pub fn ask(edit terminal: listener.Connection, line: Str, expected: Str) -> Int {
  reply = reply_to(edit terminal, line)
  last = reply[reply.size - 1]
  if not last.starts_with(expected) { panic("{line.first_bytes(40)} got {last}") }
  reply.size
}

// Sends lines that all have to be accepted.
pub fn ask_all(edit terminal: listener.Connection, lines: [Str]) {
  for line in lines { _ = ask(edit terminal, line, "OK") }
}

pub fn with_terminal<E>(port: net.Port, work: fn(edit listener.Connection) fails E) {
  socket = net.connect("127.0.0.1", port)
  var terminal = listener.wrap_outgoing(socket.id(), 60s)
  _ = read_reply(edit terminal)
  work(edit terminal)
}

// Returns whether the step was taken. If it wasn't, the reply has to begin with `refusal`.
pub fn try_step(edit terminal: listener.Connection, line: Str, refusal: Str) -> Bool {
  reply = reply_to(edit terminal, line)
  last = reply[reply.size - 1]
  if last.starts_with(refusal) { return false }
  if not last.starts_with("OK") { panic("{line.first_bytes(40)} got {last}") }
  true
}

// Opens a pot, whose number has to be `id`, cooks it and moves it to `stage`.
pub fn cook_pot(
  edit terminal: listener.Connection,
  id: Int,
  portions: Int,
  dish: Str,
  stage: Str = "serving",
) {
  for line in ["OPEN {portions} {dish}", "TEMP {id} 90", "STAGE {id} {stage}"] {
    _ = ask(edit terminal, line, "OK #{id} ")
  }
}

// Leaves `5 * size` single portions on hand, from #7 on.
pub fn share_out(edit terminal: listener.Connection, dish: Str, size: Size) {
  cook_pot(edit terminal, 1, 5 * size, dish)
  _ = ask(edit terminal, "SPLIT 1{" {size}".repeat(5)}", "OK")
  for pot in 2..=6 {
    _ = ask(edit terminal, "SPLIT {pot}{" 1".repeat(size)}", "OK")
  }
}

// Splits and mixes a new pot, whose number is `first`, until there's no memory for more batches.
pub fn fill_memory(edit terminal: listener.Connection, first: Int) {
  (dish, refusal) = ("x".repeat(120), "ERR full: the server has no memory")
  _ = ask(edit terminal, "OPEN 250 {dish}", "OK #{first} ")
  var pot = first
  while try_step(edit terminal, "SPLIT {pot}{" 1".repeat(250)}", refusal) {
    parts = List.filled_by(250, i => "{pot + 1 + i}").join(" ")
    if not try_step(edit terminal, "MIX {parts} AS {dish}", refusal) { return }
    pot += 251
  }
}

// Repeats a reading until no step can be saved. After `fill_memory`, that takes a minute or more.
pub fn fill_rest_of_memory(edit terminal: listener.Connection, id: Int, celsius: Int) {
  for _ in 0..5 {
    _ = tasks.sleep(1s)  // The store may free a little meanwhile.
    while try_step(edit terminal, "TEMP {id} {celsius}", "ERR unsaved") {}
  }
}

// The store goes by how much a change adds, so this tries a shelter's name of every size.
pub fn expect_no_release(edit terminal: listener.Connection, id: Int, refusal: Str) {
  for size in 1..=120 {
    _ = ask(edit terminal, "RELEASE {id} {"n".repeat(size)}", refusal)
  }
}
