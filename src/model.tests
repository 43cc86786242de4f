// Plays random days against a slow, plain model, which knows only names and calls none of the code.
import sim
import ./helpers { accept, base_run, send, state_after }
import ./state { State }

const names: List<Str> = ["base", "a", "b", "c", "d"]
const slots: List<Str> = ["wing", "flap", "floor"]

// The part in each slot, or "-". In a run's changes, "^" keeps what its base has.
type Parts = List<Text>

data ModelRun { base: Text, changes: Parts, frozen: Parts? = none }

type Model {
  runs: Map<Text, ModelRun>,
  waiting: List<Text>,
  measured: List<Parts> = [],
  reference: Text = "base",
  interval: Int = 4,
}

fn Model.build(self, name: Str) -> Parts {
  run = @runs.get(name) else return ["-", "-", "-"]
  if run.frozen is some(parts) { return parts }
  base = @build(run.base)
  List.filled_by(3, i => if run.changes[i] == "^" { copy base[i] } else { copy run.changes[i] })
}

fn fit_together(parts: Parts) -> Bool {
  match (parts[0][..], parts[1][..], parts[2][..]) {
    ("-", "flap-a", _) | ("-" | "wing-b", "flap-b", _) | ("wing-b", _, "floor-b") => false
    else => true
  }
}

fn Model.can_change(self, name: Str) -> Bool { @runs.get(name) is some(run) and run.frozen is none }

// The rows to come, with "#" for a repeat.
fn Model.rows(self) -> List<Text> {
  reference = @build(@reference)
  var rows = List<Text>(), since = @interval, ends_well = true
  for build in @measured {
    ends_well = build == reference
    since = if ends_well { 0 } else { since + 1 }
  }

  for name in @waiting {
    ends_well = @build(name) == reference
    if since >= @interval and not ends_well {
      rows.push("#")
      since = 0
    }

    since = if ends_well { 0 } else { since + 1 }
    rows.push(name)
  }

  if not ends_well { rows.push("#") }
  rows
}

// Makes a random edit, and returns its command and whether it's allowed, apart from fit.
fn Model.edit_at_random(edit self) -> (Text, Bool) {
  (name, other, slot) = (sim.one_of(names), sim.one_of(names), Sim.below(3))
  part: Text = ["^", "-", "{slots[slot]}-a", "{slots[slot]}-b"][Sim.below(4)]
  is_open = @can_change(name)
  match Sim.below(7) {
    0 | 1 => {
      is_allowed = not @runs.has(name) and @runs.has(other)
      var changes: Parts = ["^", "^", "^"]
      changes[slot] = part
      @runs[name] = ModelRun { base: other, changes }
      @waiting.push(name)
      ("RUN {name} 10 from:{other} {slots[slot]}={part}", is_allowed)
    }
    2 => {
      if is_open { @runs[name].changes[slot] = part }
      ("EDIT {name} {slots[slot]}={part}", is_open)
    }
    3 => {
      is_earlier = (@runs.keys().find(other) else 9) < (@runs.keys().find(name) else 0)
      if is_open { @runs[name].base = other }
      ("EDIT {name} from:{other}", is_open and is_earlier)
    }
    4 => {
      @waiting.retain(each => each != name)
      position = @waiting.find(other)
      if position is some(at) { @waiting.insert(at, name) }
      ("MOVE {name} BEFORE {other}", is_open and position is not none)
    }
    5 => {
      if Sim.below(2) == 0 {
        @waiting.retain(each => each != name)
        return ("DROP {name}", is_open)
      }

      @waiting = @waiting.filter(each => each != name) + [Text(name)]
      ("MOVE {name} LAST", is_open)
    }
    else => {
      @reference = name
      @interval = 1 + Sim.below(3)
      ("REFERENCE {name} EVERY {@interval}", @runs.has(name))
    }
  }
}

fn as_shown(parts: Parts) -> Text {
  List
    .filled_by(3, i => "{slots[i]}={parts[i]}")
    .filter(line => not line.ends_with("=-"))
    .join("\n")
}

fn try_an_edit(edit state: State, edit model: Model) {
  var draft = copy model
  (line, is_allowed) = draft.edit_at_random()
  should_pass =
    is_allowed and (draft.waiting + [draft.reference]).all(name => fit_together(draft.build(name)))
  expect (line, send(edit state, line).starts_with("OK")) == (line, should_pass)
  if should_pass { model = draft }
}

// Follows the change list word for word. The mechanics may be interrupted before they finish.
fn work_in_garage(edit state: State, edit model: Model) {
  next = model.rows().first() else return
  garage = send(edit state, "SHOW garage")
  lines = garage.lines()
  for line in lines[2..] {
    if Sim.below(6) == 0 { return }
    words = line.words().list()
    accept(edit state, ["{if words[0] == "fit" { "FITTED" } else { "REMOVED" }} {words[1]}"])
  }

  build = model.build(if next == "#" { model.reference } else { next })
  expect send(edit state, "SHOW car") == as_shown(build)

  label = lines[1].words().list()[1]
  accept(edit state, ["START {label}", "FINISH {label}"])
  model.measured.push(build)
  if next != "#" {
    model.runs[next].frozen = build
    _ = model.waiting.remove(0)
  }
}

fn waiting_rows(edit state: State) -> List<Text> {
  var rows = List<Text>()
  for line in send(edit state, "SHOW sheet").lines() {
    if line.words().list() is ["waiting", label, ..] {
      rows.push(if label.has('#') { "#" } else { label })
    }
  }

  rows
}

test "a day of edits, reorders and part changes agrees with the model" {
  simulate(() => {
    var state = state_after([base_run])
    base = ModelRun { base: "-", changes: ["wing-a", "flap-a", "floor-a"] }
    var model = Model { runs: Map.of_pairs([("base", base)]), waiting: ["base"] }
    for _ in 0..80 {
      if Sim.below(10) == 0 {
        work_in_garage(edit state, edit model)
      } else {
        try_an_edit(edit state, edit model)
      }

      expect waiting_rows(edit state) == model.rows()
      for name in model.runs.keys() {
        expect send(edit state, "SHOW build {name}") == as_shown(model.build(name))
      }
    }
  })
}
