// A scene has no memory limit, so the scripts test which allowance a command gets.
import ./commands
import ./protocol
import ./samples { Terminal, three_carriers }

fn send_within(allowance: Allowance, edit cook: Terminal, line: Str) -> Text {
  :command(command) = protocol.parse(line) else panic("that's a command")
  var tx = saved_state.fake_tx("", cook.wall)
  (start, wall, now) = (cook.start, cook.wall, cook.kitchen.now)
  allowance.enforce(
    edit cook.kitchen,
    edit tx,
    draft => commands.run(edit draft, command, start, wall, now),
  )
}

test "with no room to grow, a step isn't saved, but a line that's at fault is told why" {
  var cook = Terminal()
  cook.run(three_carriers)
  expect send_within(:no_growth, edit cook, "TEMP 9 80") == "ERR missing: there is no batch #9"
  expect send_within(:usual, edit cook, "TEMP 4 80").starts_with("OK")
  expect send_within(:no_growth, edit cook, "TEMP 4 80") fails Full {}
}

test "with no room to grow, a RESUME is saved if only carriers wait for it" {
  var cook = Terminal()
  cook.run(three_carriers + ["RELEASE 4 West"])
  cook.restart()
  expect send_within(:no_growth, edit cook, "RESUME 1h").starts_with("OK")
}
