// Parses a line into a request.
import ./food { Stage }
import ./refusal { Refusal }
import ./units { BatchId, BatchIds, Celsius, Downtime, Label, Page, Portions, Tenths }

pub type Request = command(Command) | query(Query) | quit

pub type Query =
  | board
  | show(BatchId)
  | history(id: BatchId, page: Page)
  | trace(BatchId)
  | rules
  | help

pub type Command =
  | open(dish: Label, portions: Portions)
  | record(id: BatchId, temperature: Celsius)
  | move(id: BatchId, to: Stage)
  | split(id: BatchId, sizes: List<Portions>)
  | mix(ids: BatchIds, dish: Label)
  | release(id: BatchId, shelter: Label)
  | take_back(id: BatchId, reason: Label)
  | discard(id: BatchId, reason: Label)
  | dump(BatchId)
  | recall(id: BatchId, reason: Label)
  | record_call(id: BatchId, note: Label)
  | resume(Downtime)

// Whether it has to work even when there's no room to save any other step.
pub fn Command.stops_food(self) -> Bool { self is :discard(_, _) | :recall(_, _) }

pub fn Command.makes_batches(self) -> Bool { self is :open(_, _) | :split(_, _) | :mix(_, _) }

table Verb | form: Str                    | purpose: Str {
  open     | "OPEN portions dish"         | "start cooking a batch"
  temp     | "TEMP batch celsius"         | "record a temperature"
  stage    | "STAGE batch stage"          | "move to hot, cooling, cold, reheating or serving"
  split    | "SPLIT batch portions..."    | "divide all of a batch, as in SPLIT 1 40 40 20"
  mix      | "MIX batch batch... AS dish" | "combine batches that are at the same stage"
  release  | "RELEASE batch shelter"      | "hand over a batch that's serving"
  return   | "RETURN batch reason"        | "take back a carrier that's whole and unopened"
  discard  | "DISCARD batch reason"       | "mark a batch for discard, for good"
  dumped   | "DUMPED batch"               | "confirm that a marked batch was thrown out"
  recall   | "RECALL batch reason"        | "mark or recall all of its food, for good"
  called   | "CALLED batch note"          | "confirm that a recalled batch's shelter was told"
  resume   | "RESUME time"                | "say how long ago the server stopped, as in RESUME 9h05m"
  board    | "BOARD"                      | "what to call about, discard, check and serve first"
  show     | "SHOW batch"                 | "how a batch stands"
  history  | "HISTORY batch [page]"       | "all that has happened to its food"
  trace    | "TRACE batch"                | "where all of its food is now"
  rules    | "RULES"                      | "the kitchen's holding rules"
  help     | "HELP"                       | "this list"
  quit     | "QUIT"                       | "disconnect"
}

pub fn help() -> Text {
  Verb.all.map(verb => "  {verb.form.pad_end(28)}{verb.purpose}\n").join("")
}

pub fn parse(line: Str) -> Request {
  words = line.words().list()
  first = words.first() else fail Refusal.unknown_command
  verb = Verb.from_name(first.lower_ascii()) else fail Refusal.unknown_command
  match (verb, words[1..]) {
    (:open, [portions, _, ..]) => :command(:open(parse_label(words[2..]), parse_portions(portions)))
    (:temp, [id, celsius]) => :command(:record(parse_id(id), parse_celsius(celsius)))
    (:stage, [id, stage]) => :command(:move(parse_id(id), parse_stage(stage)))
    (:split, [id, _, _, ..]) =>
      :command(:split(parse_id(id), words[2..].map(word => parse_portions(word))))
    (:mix, arguments) => :command(parse_mix(arguments))
    (:release, [id, _, ..]) => :command(:release(parse_id(id), parse_label(words[2..])))
    (:return, [id, _, ..]) => :command(:take_back(parse_id(id), parse_reason(verb, words[2..])))
    (:discard, [id, _, ..]) => :command(:discard(parse_id(id), parse_reason(verb, words[2..])))
    (:dumped, [id]) => :command(:dump(parse_id(id)))
    (:recall, [id, _, ..]) => :command(:recall(parse_id(id), parse_reason(verb, words[2..])))
    (:called, [id, _, ..]) => :command(:record_call(parse_id(id), parse_reason(verb, words[2..])))
    (:resume, [time]) => :command(:resume(parse_downtime(time) else fail Refusal.bad_downtime))
    (:board, []) => :query(:board)
    (:show, [id]) => :query(:show(parse_id(id)))
    (:history, [id]) => :query(:history(parse_id(id), 1))
    (:history, [id, page]) => :query(:history(parse_id(id), parse_page(page)))
    (:trace, [id]) => :query(:trace(parse_id(id)))
    (:rules, []) => :query(:rules)
    (:help, _) => :query(:help)
    (:quit, []) => :quit
    else => fail Refusal.usage(verb.form)
  }
}

fn parse_mix(arguments: [Str]) -> Command {
  usage = Refusal.usage(Verb.mix.form)
  at = arguments.find_where(word => word.equals_no_case_ascii("as")) else fail usage
  if at == arguments.size - 1 { fail usage }
  ids = BatchIds.of(arguments[..at].map(word => parse_id(word))) else fail usage
  :mix(ids, parse_label(arguments[at + 1..]))
}

fn parse_portions(word: Str) -> Portions {
  number = word.parse_digits(10) else fail Refusal.bad_portions
  Portions.of(number) else fail Refusal.bad_portions
}

fn parse_label(words: [Str]) -> Label { Label.of(words.join(" ")) else fail Refusal.bad_label }

// MIX takes several numbers, so a cook may try that with other commands, and must not be told OK.
fn looks_like_number(word: Str) -> Bool { word.bytes.all(c => c is '0'..='9' | '#' | ',') }

// Reads a reason, or the note of a call.
fn parse_reason(verb: Verb, words: [Str]) -> Label {
  if not looks_like_number(words[0]) { return parse_label(words) }
  fail if verb is :called { Refusal.several_calls } else { Refusal.several_batches(verb.name) }
}

fn parse_id(word: Str) -> BatchId {
  BatchId(word.trim_prefix("#").parse_digits(10) else fail Refusal.bad_number)
}

fn parse_page(word: Str) -> Page {
  number = word.parse_digits(10) else fail Refusal.bad_page
  Page.of(number) else fail Refusal.bad_page
}

fn parse_celsius(word: Str) -> Celsius {
  digits = word.trim_suffix("C").trim_suffix("c")

  // A decimal may have an exponent, but from a cook "8e1" is a slip of the finger.
  if digits.has('e') or digits.has('E') { fail Refusal.bad_temperature }
  number = Tenths.read(digits) else fail Refusal.bad_temperature
  Celsius.of(number) else fail Refusal.bad_temperature
}

// A number needs its unit, since a bare one could be hours or minutes.
fn parse_downtime(word: Str) -> Downtime? {
  text = word.lower_ascii()
  (first, after_hours) = text.cut('h')
  rest = after_hours else return Downtime.of(try parse_minutes(first))
  hours = try first.parse_digits(10)
  minutes = if rest.is_empty() { 0 } else { try parse_minutes(rest) }
  if hours > units.max_downtime_hours or minutes >= 60 { return none }
  Downtime.of(hours * 60 + minutes)
}

fn parse_minutes(text: Str) -> Int? { (try text.strip_suffix("m")).parse_digits(10) }

fn parse_stage(word: Str) -> Stage {
  Stage.from_name(word.lower_ascii()) else fail Refusal.bad_stage
}
