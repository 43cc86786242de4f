// Parses a line into a request. README.md lists the commands.
import ./change_list { Action }
import ./rejection { Rejection }
import ./terms { Interval, Minutes, Name }

const max_parts_in_rules = 32  // How many other parts one part may name.
const separators = ascii_set(":=")

pub type Request =
  | show(View)
  | look_up(Query)
  | watch(View)
  | command(command: Command, is_unchecked: Bool)

// These can be large or mirrored, so clients share one copy of each.
pub type View = sheet | arranged | garage | parts

// These have at most two lines for each slot.
pub type Query = car | build(run: Name) | repeat_build(label: Text) | changes(label: Text)

pub type Command =
  | slot(name: Name, mount: Name?)
  | part(name: Name, slot: Name, minutes: Minutes, rules: FitRules)
  | scrap(part: Name)
  | add_run(name: Name, minutes: Minutes, edits: List<RunEdit>)
  | edit_run(name: Name, minutes: Minutes?, edits: List<RunEdit>)
  | swap(part: Name, spare: Name)
  | move(run: Name, place: Place)
  | drop(run: Name)
  | pin(run: Name, is_pinned: Bool)
  | arrange
  | reference(run: Name, interval: Interval)
  | report(action: Action, part: Name)
  | start(label: Text)
  | finish(label: Text)
  | new_day

pub type Place = first | last | before(run: Name) | after(run: Name)

pub data FitRules { needs: List<List<Name>> = [], clashes: List<Name> = [] }

// A change to what a run tests.
pub type RunEdit =
  | base(run: Name?)
  | keep(slot: Name)
  | empty(slot: Name)
  | fit(slot: Name, part: Name)

pub fn parse(line: [u8]) -> Request {
  text = line.utf8() else fail unknown_command()
  words = text.words().list()
  match words[..] {
    ["SHOW", "sheet"] => :show(:sheet)
    ["SHOW", "arranged"] => :show(:arranged)
    ["SHOW", "garage"] => :show(:garage)
    ["SHOW", "parts"] => :show(:parts)
    ["SHOW", "car"] => :look_up(:car)
    ["SHOW", "build", label] if is_repeat_label(label) => :look_up(:repeat_build(label))
    ["SHOW", "build", run] => :look_up(:build(parse_name(run)))
    ["SHOW", "changes", label] => :look_up(:changes(label))
    ["WATCH", "sheet"] => :watch(:sheet)
    ["WATCH", "garage"] => :watch(:garage)
    ["NEWDAY" | "REFERENCE" | "EDIT", .., "UNCHECKED"] | ["SWAP", _, _, "UNCHECKED"] =>
      :command(parse_command(words[..words.size - 1]), is_unchecked: true)
    else => :command(parse_command(words), is_unchecked: false)
  }
}

fn parse_command(words: [Str]) -> Command {
  match words {
    ["SLOT", name] => :slot(parse_name(name), none)
    ["SLOT", name, "ON", mount] => :slot(parse_name(name), parse_name(mount))
    ["PART", name, slot, minutes, ..] =>
      :part(parse_name(name), parse_name(slot), parse_minutes(minutes), parse_rules(words[4..]))
    ["SCRAP", part] => :scrap(parse_name(part))
    ["RUN", name, minutes, ..] => parse_run(name, minutes, words[3..])
    ["EDIT", name, _, ..] => {
      (minutes, edits) = parse_edits(words[2..])
      :edit_run(parse_name(name), minutes, edits)
    }
    ["SWAP", part, spare] => :swap(parse_name(part), parse_name(spare))
    ["MOVE", run, "FIRST"] => :move(parse_name(run), :first)
    ["MOVE", run, "LAST"] => :move(parse_name(run), :last)
    ["MOVE", run, "BEFORE", other] => :move(parse_name(run), :before(parse_name(other)))
    ["MOVE", run, "AFTER", other] => :move(parse_name(run), :after(parse_name(other)))
    ["DROP", run] => :drop(parse_name(run))
    ["PIN", run] => :pin(parse_name(run), is_pinned: true)
    ["UNPIN", run] => :pin(parse_name(run), is_pinned: false)
    ["ARRANGE"] => :arrange
    ["REFERENCE", run, "EVERY", interval] => :reference(parse_name(run), parse_interval(interval))
    ["REMOVED", part] => :report(:remove, parse_name(part))
    ["FITTED", part] => :report(:fit, parse_name(part))
    ["START", label] => :start(label)
    ["FINISH", label] => :finish(label)
    ["NEWDAY"] => :new_day
    [verb, ..] => fail Rejection(:syntax, "write {usage(verb) else fail unknown_command()}")
    [] => fail unknown_command()
  }
}

table usage(verb: Str) -> Str? {
  "SHOW"      => "SHOW sheet|arranged|garage|car|parts, or SHOW build|changes run"
  "SLOT"      => "SLOT name [ON slot]"
  "PART"      => "PART name slot minutes [needs:part|part]... [clashes:part]..."
  "RUN"       => "RUN name minutes [from:run] [slot=part]..."
  "EDIT"      => "EDIT run [minutes:n] [from:run] [slot=part]... [UNCHECKED]"
  "SWAP"      => "SWAP part spare [UNCHECKED]"
  "MOVE"      => "MOVE run FIRST|LAST, or MOVE run BEFORE|AFTER run"
  "DROP"      => "DROP run"
  "PIN"       => "PIN run"
  "UNPIN"     => "UNPIN run"
  "ARRANGE"   => "ARRANGE"
  "REMOVED"   => "REMOVED part"
  "FITTED"    => "FITTED part"
  "START"     => "START run"
  "FINISH"    => "FINISH run"
  "REFERENCE" => "REFERENCE run EVERY n [UNCHECKED]"
  "WATCH"     => "WATCH sheet|garage"
  "SCRAP"     => "SCRAP part"
  "NEWDAY"    => "NEWDAY [UNCHECKED]"
  else        => none
}

fn unknown_command() -> Rejection { Rejection(:unknown, "not a command") }

fn parse_name(word: Str) -> Name {
  Name.of(word) else fail Rejection(:syntax, "a name is 1 to 32 letters, digits, '.', '_' or '-'")
}

// A run's name, '#' and a number.
fn is_repeat_label(word: Str) -> Bool {
  (name, some(number)) = word.cut('#') else return false
  Name.of(name) is not none and not number.is_empty() and number.bytes.all(c => c.is_digit())
}

fn parse_minutes(word: Str) -> Minutes {
  if word.parse_digits(10) is some(number) and Minutes.of(number) is some(minutes) {
    return minutes
  }

  fail Rejection(:syntax, "minutes are a whole number, up to a day")
}

fn parse_interval(word: Str) -> Interval {
  if word.parse_digits(10) is some(number) and Interval.of(number) is some(interval) {
    return interval
  }

  fail Rejection(:syntax, "a repeat comes every 1 to 500 runs")
}

fn parse_rules(words: [Str]) -> FitRules {
  var rules = FitRules {}
  for word in words {
    match word.cut(':') {
      ("needs", some(names)) => rules.needs.push(names.split('|').map(name => parse_name(name)))
      ("clashes", some(name)) => rules.clashes.push(parse_name(name))
      else => fail Rejection(:syntax, "write needs:part|part or clashes:part")
    }
  }

  if rules.needs.sum(choices => choices.size) + rules.clashes.size > max_parts_in_rules {
    fail Rejection(:full, "a part can name {max_parts_in_rules} others")
  }

  rules
}

fn parse_run(name: Str, minutes: Str, words: [Str]) -> Command {
  (none, edits) = parse_edits(words) else fail Rejection(:syntax, "minutes are given twice")
  :add_run(parse_name(name), parse_minutes(minutes), edits)
}

// Returns the run's new length, if there is one, and its other edits.
fn parse_edits(words: [Str]) -> (Minutes?, List<RunEdit>) {
  var minutes: Minutes? = none
  var edits = List<RunEdit>(), subjects = Set<Text>()
  for word in words {
    at = word.find_in(separators) else fail not_an_edit()
    (subject, value) = (word[..at + 1], word[at + 1..])
    if subject == "minutes:" {
      minutes = parse_minutes(value)
    } else {
      edits.push(parse_edit(subject, value))
    }

    // If the last one won, a slip would quietly test the wrong part.
    if not subjects.add(subject) { fail Rejection(:syntax, "{subject} is given twice") }
  }

  (minutes, edits)
}

// The subject includes its separator, so that a slot can be called "from" or "minutes".
fn parse_edit(subject: Str, value: Str) -> RunEdit {
  if subject == "from:" {
    return :base(if value == "-" { none } else { parse_name(value) })
  }

  slot = parse_name(subject.strip_suffix("=") else fail not_an_edit())
  match value {
    "^" => :keep(slot)
    "-" => :empty(slot)
    else => :fit(slot, parse_name(value))
  }
}

fn not_an_edit() -> Rejection { Rejection(:syntax, "write slot=part, from:run or minutes:n") }
