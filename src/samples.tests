// What the tests share.
import json
import ./commands
import ./holding { HoldingRules }
import ./kitchen { Kitchen, StartId }
import ./protocol
import ./queries

pub const rules_file: [u8] = embed "../rules.example.json"

pub fn example_rules() -> HoldingRules {
  json.try_decode<HoldingRules>(rules_file.utf8_lossy()) else panic("the example rules are valid")
}

// Handles lines as talk.stet does, but with no disk, and with a clock that the test moves.
pub data Terminal { kitchen: Kitchen, start: StartId, wall: Moment }

pub fn Terminal.new() -> Terminal {
  var kitchen = Kitchen.new()
  (start, wall) = (kitchen.next_start(), Moment.from_seconds(1_800_000_000))
  kitchen.adopt(example_rules(), start, wall)
  Terminal { kitchen, start, wall }
}

// Starts the server again, which saves nothing until the next line.
pub fn Terminal.restart(edit self) { @start = @kitchen.next_start() }

pub fn Terminal.wait(edit self, time: Duration) { @wall += time }

pub fn Terminal.send(edit self, line: Str) -> Text {
  @respond(line) catch refusal { "ERR {refusal.message()}" }
}

// Sends lines that all have to be accepted.
pub fn Terminal.run(edit self, lines: [Str]) {
  for line in lines { expect not @send(line).starts_with("ERR") }
}

fn Terminal.respond(edit self, line: Str) -> Text {
  match protocol.parse(line) {
    :command(command) => commands.run(edit @kitchen, command, @start, @wall, @kitchen.now)
    :query(query) => {
      @kitchen.catch_up(@start, @wall)
      queries.run(@kitchen, query, @start, @kitchen.now)
    }
    :quit => "OK goodbye"
  }
}
