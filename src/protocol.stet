// Parses a line into a request. README.md lists the commands.
import ./rejection { Rejection }
import ./terms { Name }

pub type Request = show(Query) | command(Command)

pub type Query = parts

pub type Command = slot(name: Name, mount: Name?)

pub fn parse(line: [u8]) -> Request {
  text = line.utf8() else fail unknown_command()
  match text.words().list()[..] {
    ["SHOW", "parts"] => :show(:parts)
    ["SLOT", name] => :command(:slot(parse_name(name), none))
    ["SLOT", name, "ON", mount] => :command(:slot(parse_name(name), parse_name(mount)))
    [verb, ..] => fail Rejection(:syntax, "write {usage(verb) else fail unknown_command()}")
    [] => fail unknown_command()
  }
}

table usage(verb: Str) -> Str? {
  "SHOW" => "SHOW parts"
  "SLOT" => "SLOT name [ON slot]"
  else   => none
}

fn unknown_command() -> Rejection { Rejection(:unknown, "not a command") }

fn parse_name(word: Str) -> Name {
  Name.of(word) else fail Rejection(:syntax, "a name is 1 to 32 letters, digits, '.', '_' or '-'")
}
