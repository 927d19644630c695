// Parses a line into a request.
import ./refusal { Refusal }
import ./units { BatchId, Label, Portions }

pub type Request = command(Command)

pub type Command = open(dish: Label, portions: Portions)

table Verb | form: Str {
  open     | "OPEN portions dish"
}

pub fn parse(line: Str) -> Request {
  words = line.words().list()
  first = words.first() else fail Refusal.unknown_command
  verb = Verb.from_name(first.lower_ascii()) else fail Refusal.unknown_command
  match (verb, words[1..]) {
    (:open, [portions, _, ..]) => :command(:open(parse_label(words[2..]), parse_portions(portions)))
    else => fail Refusal.usage(verb.form)
  }
}

fn parse_portions(word: Str) -> Portions {
  number = word.parse_digits(10) else fail Refusal.bad_portions
  Portions.of(number) else fail Refusal.bad_portions
}

fn parse_label(words: [Str]) -> Label { Label.of(words.join(" ")) else fail Refusal.bad_label }
