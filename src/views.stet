// What clients are shown, as lines of text.
import ./builds { Build }
import ./catalog { Catalog, Part, Slot }
import ./protocol { Query }
import ./state { State }

pub fn show(state: State, query: Query) -> List<Text> {
  match query {
    :parts => catalog_lines(state.catalog)
    :build(name) => build_lines(state.catalog, state.runs.all[state.runs.named(name)].build)
  }
}

fn build_lines(catalog: Catalog, build: Build) -> List<Text> {
  var lines = List<Text>()
  for id, slot in catalog.slots {
    if build[id] is some(part) { lines.push("{slot.name}={catalog.part(part).name}") }
  }

  lines
}

// ## The catalog, in the form of its commands

fn catalog_lines(catalog: Catalog) -> List<Text> {
  catalog.slots.map(slot => slot_line(catalog, slot))
    + catalog.parts.map((_, part) => part_line(catalog, part))
}

fn slot_line(catalog: Catalog, slot: Slot) -> Text {
  mount = slot.mount else return "SLOT {slot.name}"
  "SLOT {slot.name} ON {catalog.slots[mount].name}"
}

fn part_line(catalog: Catalog, part: Part) -> Text {
  var line = "PART {part.name} {catalog.slots[part.slot].name} {part.minutes}"
  for choices in part.needs { line.add(" needs:{catalog.list_choices(choices)}") }
  for id in part.clashes { line.add(" clashes:{catalog.part(id).name}") }
  line
}
