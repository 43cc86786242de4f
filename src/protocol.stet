// Parses a line into a request. README.md lists the commands.
import ./rejection { Rejection }
import ./terms { Minutes, Name }

const max_parts_in_rules = 32  // How many other parts one part may name.

pub type Request = show(Query) | command(Command)

pub type Query = parts

pub type Command =
  | slot(name: Name, mount: Name?)
  | part(name: Name, slot: Name, minutes: Minutes, rules: FitRules)

pub data FitRules { needs: List<List<Name>> = [], clashes: List<Name> = [] }

pub fn parse(line: [u8]) -> Request {
  text = line.utf8() else fail unknown_command()
  words = text.words().list()
  match words[..] {
    ["SHOW", "parts"] => :show(:parts)
    ["SLOT", name] => :command(:slot(parse_name(name), none))
    ["SLOT", name, "ON", mount] => :command(:slot(parse_name(name), parse_name(mount)))
    ["PART", name, slot, minutes, ..] => :command(
      :part(parse_name(name), parse_name(slot), parse_minutes(minutes), parse_rules(words[4..]))
    )
    [verb, ..] => fail Rejection(:syntax, "write {usage(verb) else fail unknown_command()}")
    [] => fail unknown_command()
  }
}

table usage(verb: Str) -> Str? {
  "SHOW" => "SHOW parts"
  "SLOT" => "SLOT name [ON slot]"
  "PART" => "PART name slot minutes [needs:part|part]... [clashes:part]..."
  else   => none
}

fn unknown_command() -> Rejection { Rejection(:unknown, "not a command") }

fn parse_name(word: Str) -> Name {
  Name.of(word) else fail Rejection(:syntax, "a name is 1 to 32 letters, digits, '.', '_' or '-'")
}

fn parse_minutes(word: Str) -> Minutes {
  if word.parse_digits(10) is some(number) and Minutes.of(number) is some(minutes) {
    return minutes
  }

  fail Rejection(:syntax, "minutes are a whole number, up to a day")
}

fn parse_rules(words: [Str]) -> FitRules {
  var rules = FitRules {}
  for word in words {
    match word.cut(':') {
      ("needs", some(names)) => rules.needs.push(names.split('|').map(name => parse_name(name)))
      ("clashes", some(name)) => rules.clashes.push(parse_name(name))
      else => fail Rejection(:syntax, "write needs:part|part or clashes:part")
    }
  }

  if rules.needs.sum(choices => choices.size) + rules.clashes.size > max_parts_in_rules {
    fail Rejection(:full, "a part can name {max_parts_in_rules} others")
  }

  rules
}
