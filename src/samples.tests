// What the tests share.
import json
import ./commands
import ./holding { HoldingRules }
import ./kitchen { Kitchen, StartId }
import ./protocol
import ./queries
import ./units

pub const rules_file: [u8] = embed "../rules.example.json"

pub fn example_rules() -> HoldingRules {
  json.try_decode<HoldingRules>(rules_file.utf8_lossy()) else panic("the example rules are valid")
}

// Handles lines as talk.stet does, but with no disk, and with a clock that the test moves.
pub data Terminal { kitchen: Kitchen, start: StartId, wall: Moment }

pub fn Terminal.new() -> Terminal {
  var kitchen = Kitchen.new()
  (start, wall) = (kitchen.next_start(), Moment.from_seconds(1_800_000_000))
  kitchen.adopt(example_rules(), start, wall)
  Terminal { kitchen, start, wall }
}

// Starts the server again, which saves nothing until the next line.
pub fn Terminal.restart(edit self) { @start = @kitchen.next_start() }

pub fn Terminal.adopt_serving_time(edit self, max_minutes: units.Minutes) {
  rules = HoldingRules { ..example_rules(), serving: holding.ServingRule { max_minutes } }
  @kitchen.adopt(rules, @start, @wall)
}

pub fn Terminal.wait(edit self, time: Duration) { @wall += time }

pub fn Terminal.send(edit self, line: Str) -> Text {
  @respond(line) catch refusal { "ERR {refusal.message()}" }
}

// Sends lines that all have to be accepted.
pub fn Terminal.run(edit self, lines: [Str]) {
  for line in lines { expect not @send(line).starts_with("ERR") }
}

fn Terminal.respond(edit self, line: Str) -> Text {
  match protocol.parse(line) {
    :command(command) => {
      commands.prepare(command, () => @kitchen.catch_up(@start, @wall))
      commands.run(edit @kitchen, command, @start, @wall, @kitchen.now)
    }
    :query(query) => {
      @kitchen.catch_up(@start, @wall)
      queries.run(@kitchen, query, @start, @kitchen.now)
    }
    :quit => "OK goodbye"
  }
}

// Stew (#1) and rice (#6) are split, a piece of each is mixed (#9), and that's split again. #4, #8
// and #11 are left on hand.
pub const stew_and_rice: List<Str> = [
  "OPEN 120 bean stew",
  "TEMP 1 90",
  "STAGE 1 serving",
  "SPLIT 1 30 30 30 30",
  "OPEN 50 rice",
  "TEMP 6 90",
  "STAGE 6 serving",
  "SPLIT 6 20 30",
  "MIX 5 7 AS stew and rice",
  "SPLIT 9 25 25",
  "RELEASE 2 South hall",
  "RELEASE 3 north school",
  "RELEASE 10 North school",
]

// #2 and #3 have gone out, and #4 is left on hand.
pub const three_carriers: List<Str> = [
  "OPEN 120 bean stew",
  "TEMP 1 90",
  "STAGE 1 serving",
  "SPLIT 1 40 40 40",
  "RELEASE 2 North school",
  "RELEASE 3 South hall",
]

// A reply in short: the numbers of the batches that it lists, and the first word of each other
// line, but all of the last.
pub fn outline(reply: Str) -> Text {
  lines = reply.lines()
  words =
    lines[..lines.size - 1].map(line => "{line.trim().cut(' ').0.trim_chars(ascii_set(",:"))} ")
  words.join("") + lines[lines.size - 1]
}
