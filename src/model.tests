// A slow, plain model of the server, written from README.md and NOTES.md. It knows only names and
// calls none of the code. It expects well-formed lines, and has no quotas.

// The part in each slot that has one.
pub type Parts = Map<Text, Text>

data ModelPart { slot: Text, minutes: Int, needs: List<List<Text>>, clashes: List<Text> }

// A change is a part, "-" for an empty slot, or "^" for what the base has.
data ModelRun {
  minutes: Int,
  base: Text = "-",
  changes: Map<Text, Text> = Map(),
  frozen: Parts? = none,
  is_pinned: Bool = false,
}

pub data ModelRow { label: Text, minutes: Int, build: Parts, baseline: Parts?, reference: Parts }

data ModelStep { action: Text, part: Text }

pub data Model {
  revision: Int = 0,
  mounts: Map<Text, Text> = Map(),  // Each slot, and the one that it's on, or "-".
  parts: Map<Text, ModelPart> = Map(),
  runs: Map<Text, ModelRun> = Map(),
  waiting: List<Text> = [],
  reference: Text = "-",
  interval: Int = 4,
  is_reference_settled: Bool = false,  // Whether the day has had a START or a REFERENCE.
  car: Parts = Map(),
  started: List<ModelRow> = [],
  running_since: Moment? = none,
}

type Refused {}

fn insist(condition: Bool) {
  if not condition { fail Refused {} }
}

fn number(word: Str) -> Int { word.to_int() else panic("not a number") }

// ## Commands

// Returns the reply, or none if the command has to be refused for any reason but drift.
pub fn Model.send(edit self, line: Str) -> Text? {
  var draft = copy self
  draft.carry_out(line.trim_suffix(" UNCHECKED").words().list()) catch Refused {} { return none }
  if not (draft.waiting + [draft.reference]).all(name => draft.fits(draft.build(name))) {
    return none
  }

  loses_reference = line == "NEWDAY" or draft.build(draft.reference) != @build(@reference)
  if loses_reference and not line.ends_with(" UNCHECKED") and not @owed().is_empty() {
    return "ERR drift {@owed().join(" ")}"
  }

  draft.revision += 1
  var reply = "OK {draft.revision}"
  if line == "ARRANGE" {
    reply.add(" saved:{@minutes_with(@waiting) - @minutes_with(draft.waiting)}")
  }

  names_builds = line.starts_with("EDIT") or line.starts_with("SWAP")
  for name in @runs.keys() {
    if names_builds and draft.build(name) != @build(name) { reply.add(" {name}") }
  }

  had_one = @runs_where(has_comparison: true)
  unpaired = draft.runs_where(has_comparison: false).filter(name => had_one.has(name))
  if not unpaired.is_empty() { reply.add(" unpaired:{unpaired.join(",")}") }

  self = draft
  reply
}

fn Model.carry_out(edit self, words: [Str]) {
  match words {
    ["SLOT", name] => @mounts[name] = "-"
    ["SLOT", name, "ON", mount] => {
      @mounts[name] = mount
      insist(is_before((@mounts.position(mount), @mounts.position(name))))
    }
    ["PART", name, slot, minutes, ..] => @put_part(name, slot, number(minutes), words[4..])
    ["SCRAP", part] => @scrap(part)
    ["RUN", name, minutes, ..] => {
      insist(not @runs.has(name))
      @runs[name] = ModelRun { minutes: number(minutes) }
      @revise(name, words[3..])
      @waiting.push(name)
      if @reference == "-" { @reference = name }
      @review_reference()
    }
    ["EDIT", name, ..] => @revise(name, words[2..])
    ["SWAP", part, spare] => @swap_part(part, spare)
    ["MOVE", name, ..] => @move(name, words[2..])
    ["DROP", name] => {
      @unlist(name)
      @runs[name].is_pinned = false
      @review_reference()
    }
    ["PIN" | "UNPIN", name] => {
      insist(@waiting.has(name))
      @runs[name].is_pinned = words[0] == "PIN"
    }
    ["ARRANGE"] => @waiting = @quickest_order()
    ["REFERENCE", name, "EVERY", interval] => {
      insist(@runs.has(name))
      @reference = name
      @interval = number(interval)
      @is_reference_settled = true
    }
    ["FITTED", part] => @fit(part)
    ["REMOVED", part] => @remove(part)
    ["START", label] => @start(label)
    ["FINISH", label] => {
      insist(@running() == label)
      @running_since = none
    }
    ["NEWDAY"] => {
      insist(@running_since is none and @waiting.is_empty())
      self = Model { ..self, runs: Map(), started: [], reference: "-", is_reference_settled: false }
    }
    else => panic("the model has no such command")
  }
}

fn Model.review_reference(edit self) {
  if @is_reference_settled or @waiting.has(@reference) { return }
  if @waiting.any(name => @comes_from(name, @reference)) { return }
  if @runs.keys().first_where(name => @waiting.has(name)) is some(name) { @reference = name }
}

fn Model.put_part(edit self, name: Str, slot: Str, minutes: Int, rules: [Str]) {
  needs = rules.filter_map(rule => rule.strip_prefix("needs:")?.split('|').map(it => Text(it)))
  clashes = rules.filter_map(rule => rule.strip_prefix("clashes:").map(it => Text(it)))
  part = ModelPart { slot, minutes, needs, clashes }
  insist(@mounts.has(slot) and part.others().all(other => @parts.has(other)))
  insist(@parts.get(name) is not some(known) or known.slot == slot)
  @parts[name] = part
}

fn ModelPart.others(self) -> List<Text> { @needs.flat_map(choices => choices) + @clashes }

fn Model.scrap(edit self, name: Str) {
  insist(@parts.has(name))
  @parts.retain((other, _) => other != name)

  var in_use = @car.values() + @parts.values().flat_map(part => part.others())
  for label, run in @runs { in_use += run.changes.values() + @build(label).values() }
  for row in @started {
    in_use += row.build.values() + row.reference.values() + (row.baseline?.values() else [])
  }

  insist(not in_use.has(name))
}

fn Model.insist_open(self, name: Str) {
  insist(@runs.get(name) is some(run) and run.frozen is none)
}

fn is_before(positions: (Int?, Int?)) -> Bool { positions is (some(a), some(b)) and a < b }

fn Model.revise(edit self, name: Str, edits: [Str]) {
  @insist_open(name)
  for word in edits {
    if word.strip_prefix("minutes:") is some(minutes) {
      @runs[name].minutes = number(minutes)
    } else if word.strip_prefix("from:") is some(base) {
      insist(base == "-" or is_before((@runs.position(base), @runs.position(name))))
      @runs[name].base = base
    } else if word.cut('=') is (slot, some(part)) {
      insist(@mounts.has(slot) and (part is "-" | "^" or @parts.get(part)?.slot == slot))
      @runs[name].changes[slot] = part
    }
  }
}

fn Model.swap_part(edit self, part: Str, spare: Str) {
  slot = @parts.get(part)?.slot else fail Refused {}
  insist(@parts.get(spare)?.slot == slot)
  insist(part == spare or @runs.get(@reference)?.frozen?.get(slot) != part)
  for name, run in copy @runs {
    if part == spare or run.frozen is not none { continue }
    change = run.changes.get(slot) else "^"
    has_it_from_frozen = change == "^" and @runs.get(run.base)?.frozen?.get(slot) == part
    if change == part or has_it_from_frozen { @runs[name].changes[slot] = spare }
  }
}

fn Model.unlist(edit self, name: Str) {
  @insist_open(name)
  @waiting.retain(each => each != name)
}

fn Model.move(edit self, name: Str, place: [Str]) {
  @unlist(name)
  position = match place {
    ["FIRST"] => 0
    ["BEFORE", other] => @waiting.find(other) else fail Refused {}
    ["AFTER", other] => (@waiting.find(other) else fail Refused {}) + 1
    else => @waiting.size
  }

  @waiting.insert(position, name)
}

fn Model.fit(edit self, part: Str) {
  slot = @parts.get(part)?.slot else fail Refused {}
  insist(@running_since is none and not @car.has(slot) and @is_mounted(@car, slot))
  @car[slot] = part
}

fn Model.remove(edit self, part: Str) {
  slot = @parts.get(part)?.slot else fail Refused {}
  insist(@running_since is none and @car.get(slot) == part)
  insist(@car.all((other, _) => @mounts[other] != slot))
  @car.swap_remove(slot)
}

fn Model.start(edit self, label: Str) {
  row = @day().get(@started.size) else fail Refused {}
  insist(@running_since is none and row.label == label and row.build == @car)
  if not label.has('#') {
    @unlist(label)
    @runs[label].frozen = @car
    @runs[label].is_pinned = false
  }

  @started.push(row)
  @is_reference_settled = true
  @running_since = Clock.now()
}

// ## Builds

pub fn Model.build(self, name: Str) -> Parts {
  run = @runs.get(name) else return Map()
  if run.frozen is some(parts) { return parts }
  var parts = @build(run.base)
  for slot, change in run.changes {
    if change == "-" { parts.swap_remove(slot) } else if change != "^" { parts[slot] = change }
  }

  parts
}

fn Model.is_mounted(self, build: Parts, slot: Str) -> Bool {
  @mounts[slot] == "-" or build.has(@mounts[slot])
}

fn Model.fits(self, build: Parts) -> Bool {
  fitted = build.values()
  build.all((slot, part) => {
    @is_mounted(build, slot)
      and @parts[part].needs.all(choices => choices.any(other => fitted.has(other)))
      and @parts[part].clashes.all(other => not fitted.has(other))
  })
}

// ## The day

pub fn Model.running(self) -> Text {
  if @running_since is none { "-" } else { @started[@started.size - 1].label }
}

fn Model.owed(self) -> List<Text> {
  reference = @build(@reference)
  var labels = List<Text>()
  for at, row in @started {
    is_checked = @started[at + 1..].any(later => later.build == reference)
    if row.reference == reference and row.build != reference and not is_checked {
      labels.push(row.label)
    }
  }

  labels
}

fn Model.row(self, name: Str) -> ModelRow {
  run = @runs[name]
  ModelRow {
    label: name,
    minutes: run.minutes,
    build: @build(name),
    baseline: if run.base == "-" { none } else { @build(run.base) },
    reference: @build(@reference),
  }
}

fn Model.repeat(self, earlier: [ModelRow]) -> ModelRow {
  count = earlier.count(row => row.label.has('#'))
  ModelRow { ..@row(@reference), label: "{@reference}#{count + 1}", baseline: none }
}

pub fn Model.day(self) -> List<ModelRow> {
  reference = @build(@reference)
  var rows = copy @started, since = @interval
  for row in rows {
    since = if row.build == reference { 0 } else { since + 1 }
  }

  for name in @waiting {
    row = @row(name)
    if since >= @interval and row.build != reference {
      rows.push(@repeat(rows))
      since = 0
    }

    since = if row.build == reference { 0 } else { since + 1 }
    rows.push(row)
  }

  if since > 0 and not rows.is_empty() { rows.push(@repeat(rows)) }
  rows
}

fn Model.is_disturbed(self, from: Parts, to: Parts, slot: Str) -> Bool {
  slot != "-" and (from.get(slot) != to.get(slot) or @is_disturbed(from, to, @mounts[slot]))
}

fn Model.steps(self, day: [ModelRow], at: Int) -> List<ModelStep> {
  if at < @started.size { return [] }
  (from, to) = (if at == @started.size { @car } else { day[at - 1].build }, day[at].build)
  slots = @mounts.keys().filter(slot => @is_disturbed(from, to, slot))
  slots.reversed().filter_map(slot => ModelStep { action: "remove", part: try from.get(slot) })
    + slots.filter_map(slot => ModelStep { action: "fit", part: try to.get(slot) })
}

fn Model.change_minutes(self, day: [ModelRow], at: Int) -> Int {
  @steps(day, at).sum(step => @parts[step.part].minutes)
}

// The label of the first row with this build, looking outward from a row in these directions.
fn nearest(day: [ModelRow], at: Int, directions: [Int], build: Parts?) -> Text {
  for distance in 1..day.size {
    for direction in directions {
      if day.get(at + direction * distance) is some(row) and row.build == build { return row.label }
    }
  }

  "-"
}

// The runs on the sheet that have a comparison, or those that have none, in its order.
fn Model.runs_where(self, has_comparison: Bool) -> List<Text> {
  day = @day()
  var names = List<Text>()
  for at, row in day {
    against = nearest(day, at, [-1, 1], row.baseline)
    if @runs.has(row.label) and (against != "-") == has_comparison { names.push(row.label) }
  }

  names
}

// ## Arranging

fn Model.comes_from(self, name: Str, other: Str) -> Bool {
  base = @runs[name].base
  base != "-" and (base == other or @comes_from(base, other))
}

pub fn Model.allows(self, order: [Text]) -> Bool {
  if order.sorted() != @waiting.sorted() { return false }
  for at, name in @waiting {
    place = order.find(name) else return false
    (were_before, are_before) = (@waiting[..at], order[..place])
    if (at == 0 or at >= 60) and place != at { return false }
    if @runs[name].is_pinned and are_before.sorted() != were_before.sorted() { return false }
    if were_before.any(other => @comes_from(name, other) and not are_before.has(other)) {
      return false
    }
  }

  true
}

// The time left with this order, apart from the run in progress.
pub fn Model.minutes_with(self, order: [Text]) -> Int {
  model = Model { ..self, waiting: copy order }
  day = model.day()
  var minutes = 0
  for at in @started.size..day.size { minutes += model.change_minutes(day, at) + day[at].minutes }
  minutes
}

// Every order of these runs, sorted by where their runs stand in this one.
fn orders_of(names: [Text]) -> List<List<Text>> {
  if names.is_empty() { return [[]] }
  names.flat_map(first => orders_of(names.filter(it => it != first)).map(rest => [first] + rest))
}

// This tries every order, so it's only for a few runs. Nothing can pass the first run or a pinned
// one, which lets it take more if they have pins among them.
pub fn Model.quickest_order(self) -> List<Text> {
  var orders: List<List<Text>> = [[]], free = List<Text>()
  for at, name in @waiting {
    if at > 0 and not @runs[name].is_pinned {
      free.push(name)
      continue
    }

    orders = orders.flat_map(start => orders_of(free).map(middle => start + middle + [name]))
    free.clear()
  }

  orders = orders.flat_map(start => orders_of(free).map(end => start + end))
  orders.retain(order => @allows(order))
  orders.min_by(order => @minutes_with(order)) else panic("the present order is allowed")
}

// ## What SHOW sends

pub fn Model.show_parts(self) -> Text {
  var lines = @mounts.map((slot, mount) => "SLOT {slot} ON {mount}".replace(" ON -", ""))
  for name, part in @parts {
    rules = part.needs.map(choices => " needs:{choices.join("|")}")
      + part.clashes.map(other => " clashes:{other}")
    lines.push("PART {name} {part.slot} {part.minutes}{rules.join("")}")
  }

  lines.join("\n")
}

pub fn Model.show_build(self, build: Parts) -> Text {
  @mounts.keys().filter_map(slot => "{slot}={try build.get(slot)}").join("\n")
}

pub fn Model.show_changes(self, day: [ModelRow], at: Int) -> Text {
  @steps(day, at).map(step => "{step.action} {step.part} {@parts[step.part].slot}").join("\n")
}

pub fn Model.show_garage(self, day: [ModelRow]) -> Text {
  at = @started.size
  next = day.get(at) else return "running {@running()}\nnext -"
  heading = "running {@running()}\nnext {next.label} change:{@change_minutes(day, at)}"
  "{heading}\n{@show_changes(day, at)}".trim_end()
}

fn Model.description(self, run: ModelRun) -> Text {
  var text = "from:{run.base}"
  for slot, _ in @mounts {
    if run.changes.get(slot) is some(change) and change != "^" { text.add(" {slot}={change}") }
  }

  if run.is_pinned { text.add(" pinned") }
  text
}

pub fn Model.show_sheet(self, day: [ModelRow]) -> Text {
  var text = "reference {@reference} every:{@interval}", left = 0
  for at, row in day {
    var status = "done"
    change = @change_minutes(day, at)
    if at >= @started.size {
      status = "waiting"
      left += change + row.minutes
    } else if row.label == @running() and @running_since is some(since) {
      status = "running"
      left += max(row.minutes * 60_000 - (Clock.now() - since).ms(), 0).ceil_div(60_000)
    }

    text.add("\n{status} {row.label} change:{change} minutes:{row.minutes}")
    text.add(" against:{nearest(day, at, [-1, 1], row.baseline)}")
    text.add(
      " drift:{nearest(day, at, [-1], row.reference)},{nearest(day, at, [1], row.reference)}"
    )
    if @runs.get(row.label) is some(run) { text.add(" {@description(run)}") }
  }

  for name, run in @runs {
    if not day.any(row => row.label == name) {
      text.add("\ndropped {name} minutes:{run.minutes} {@description(run)}")
    }
  }

  "left {left}\n{text}"
}
