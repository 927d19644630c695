// Parses a line into a request.
import ./refusal { Refusal }
import ./units { BatchId, Label, Portions }

pub type Request = command(Command) | query(Query) | quit

pub type Query = rules | help

pub type Command = open(dish: Label, portions: Portions)

table Verb | form: Str            | purpose: Str {
  open     | "OPEN portions dish" | "start cooking a batch"
  rules    | "RULES"              | "the kitchen's holding rules"
  help     | "HELP"               | "this list"
  quit     | "QUIT"               | "disconnect"
}

pub fn help() -> Text {
  Verb.all.map(verb => "  {verb.form.pad_end(28)}{verb.purpose}\n").join("")
}

pub fn parse(line: Str) -> Request {
  words = line.words().list()
  first = words.first() else fail Refusal.unknown_command
  verb = Verb.from_name(first.lower_ascii()) else fail Refusal.unknown_command
  match (verb, words[1..]) {
    (:open, [portions, _, ..]) => :command(:open(parse_label(words[2..]), parse_portions(portions)))
    (:rules, []) => :query(:rules)
    (:help, _) => :query(:help)
    (:quit, []) => :quit
    else => fail Refusal.usage(verb.form)
  }
}

fn parse_portions(word: Str) -> Portions {
  number = word.parse_digits(10) else fail Refusal.bad_portions
  Portions.of(number) else fail Refusal.bad_portions
}

fn parse_label(words: [Str]) -> Label { Label.of(words.join(" ")) else fail Refusal.bad_label }
