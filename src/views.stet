// What clients are shown, as lines of text.
import ./arranging { arrange, keeps_the_rules }
import ./builds { Build }
import ./catalog { Catalog, Part, Slot }
import ./change_list { minutes_for, Step }
import ./pairs
import ./plan
import ./protocol { Query, View }
import ./reference
import ./rows { Row }
import ./runs { Description }
import ./soundness { is_sound }
import ./state { State }

pub fn show(state: State, view: View, now: Moment) -> List<Text> {
  match view {
    :sheet => sheet_lines(state, now)
    :arranged => sheet_lines(arranged(state), now)
    :garage => garage_lines(state)
    :parts => catalog_lines(state.catalog)
  }
}

pub fn look_up(state: State, query: Query) -> List<Text> {
  match query {
    :car => build_lines(state.catalog, state.tunnel.car)
    :build(name) => build_lines(state.catalog, state.runs.all[state.runs.named(name)].build)
    :repeat_build(label) => build_lines(state.catalog, plan.build_of(state, label))
    :changes(label) => change_lines(state, label)
  }
}

fn build_lines(catalog: Catalog, build: Build) -> List<Text> {
  var lines = List<Text>()
  for id, slot in catalog.slots {
    if build[id] is some(part) { lines.push("{slot.name}={catalog.part(part).name}") }
  }

  lines
}

// ## The engineers' sheet

fn sheet_lines(state: State, now: Moment) -> List<Text> {
  day = plan.day(state)
  timing = plan.timing(state, day)
  var lines = List<Text>()
  for position, row in day {
    change_minutes = timing.changes[position]
    var line = "{status(state, position)} {row.label(state.runs)}"
    line.add(" change:{change_minutes} minutes:{row.minutes} {pairs_of(state, day, position)}")
    if row.repeat is none {
      line.add(" {describe(state, state.runs.all[row.run].description)}")
      if state.order.pinned.has(row.run) { line.add(" pinned") }
    }

    lines.push(line)
  }

  minutes_left = state.tunnel.minutes_left(now) + timing.to_come
  ["left {minutes_left}", reference_line(state)] + lines + dropped_lines(state)
}

fn arranged(state: State) -> State {
  var draft = copy state
  _ = arrange(edit draft)
  draft
}

fn reference_line(state: State) -> Text {
  name = reference.run(state)?.name else "-"
  "reference {name} every:{state.reference.interval}"
}

fn dropped_lines(state: State) -> List<Text> {
  var lines = List<Text>()
  for id in state.runs.ids() {
    run = state.runs.all[id]
    if run.has_started or state.order.waiting.has(id) { continue }
    lines.push(
      "dropped {run.name} minutes:{run.description.minutes} {describe(state, run.description)}"
    )
  }

  lines
}

fn status(state: State, position: Size) -> Str {
  started = state.tunnel.started.size
  if position >= started { return "waiting" }
  if position == started - 1 and state.tunnel.running() is not none { "running" } else { "done" }
}

fn pairs_of(state: State, day: [Row], position: Size) -> Text {
  against = label_at(state, day, pairs.comparison(day, position))
  (before, after) = pairs.drift_pair(day, position)
  "against:{against} drift:{label_at(state, day, before)},{label_at(state, day, after)}"
}

fn label_at(state: State, day: [Row], position: Size?) -> Text {
  day[position else return "-"].label(state.runs)
}

// A run's base and changes, as RUN takes them.
fn describe(state: State, description: Description) -> Text {
  var text = "from:{description.base.map(id => state.runs.all[id].name[..]) else "-"}"
  for id, slot in state.catalog.slots {
    match description.changes[id] {
      :keep => {}
      :empty => text.add(" {slot.name}=-")
      :fit(part) => text.add(" {slot.name}={state.catalog.part(part).name}")
    }
  }

  text
}

// ## The mechanics' change list

fn garage_lines(state: State) -> List<Text> {
  running: Text = "running {state.tunnel.running()?.label(state.runs) else "-"}"
  (day, position) = (plan.day(state), state.tunnel.started.size)
  next = day.get(position) else return [running, "next -"]
  steps = plan.steps_before(state, day, position)
  [running, "next {next.label(state.runs)} change:{minutes_for(state.catalog, steps)}"]
    + steps.map(step => step_line(state.catalog, step))
}

// **Arranging.** The mechanics are told just the same if only the runs after the first are
// reordered, which is all that ARRANGE does.
pub proof fn garage_goes_by_first_run(before: State, after: State) {
  require is_sound(before) and keeps_the_rules(before, after.order.waiting)
  require identical(after, State { ..before, revision: after.revision, order: after.order })

  claim if garage_lines(before) returns was and garage_lines(after) returns now { now == was }

  position = before.tunnel.started.size
  prove after.order.waiting.first() == before.order.waiting.first()
  prove if before.order.waiting.is_empty() { identical(after.order.waiting, before.order.waiting) }
  prove if plan.day(before) returns was and plan.day(after) returns now {
    now.get(position) == was.get(position)
  }
}

// A later row's change list, so that the mechanics can get its parts ready.
fn change_lines(state: State, label: Str) -> List<Text> {
  day = plan.day(state)
  position = plan.position_of(state, day, label)
  plan.steps_before(state, day, position).map(step => step_line(state.catalog, step))
}

fn step_line(catalog: Catalog, step: Step) -> Text {
  "{step.action.name} {catalog.part(step.part).name} {catalog.slots[step.slot].name}"
}

// ## The catalog, in the form of its commands

fn catalog_lines(catalog: Catalog) -> List<Text> {
  catalog.slots.map(slot => slot_line(catalog, slot))
    + catalog.parts.map((_, part) => part_line(catalog, part))
}

fn slot_line(catalog: Catalog, slot: Slot) -> Text {
  mount = slot.mount else return "SLOT {slot.name}"
  "SLOT {slot.name} ON {catalog.slots[mount].name}"
}

fn part_line(catalog: Catalog, part: Part) -> Text {
  var line = "PART {part.name} {catalog.slots[part.slot].name} {part.minutes}"
  for choices in part.needs { line.add(" needs:{catalog.list_choices(choices)}") }
  for id in part.clashes { line.add(" clashes:{catalog.part(id).name}") }
  line
}
