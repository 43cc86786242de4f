// The commands that write. Each one edits a draft of the State, which is discarded if the command
// is rejected, so a command doesn't have to undo its earlier edits.
import ./builds { no_changes }
import ./catalog { Catalog, Part, Slot }
import ./change_list { Step }
import ./fitting { find_misfit, fits }
import ./protocol { Command, FitRules, Place, RunEdit }
import ./rejection { Rejection }
import ./runs { Description, RunId }
import ./state { State }
import ./terms { Minutes, Name }

// Returns the reply.
pub fn run(edit state: State, command: Command) -> Text {
  // **Reordering.** It never changes what any run tests.
  claim if command is :move(_, _) | :drop(_) { identical(state.runs, old state.runs) }

  // **Fit.** Every run on the list can be built.
  claim if succeeds {
    every id in state.order.waiting { fits(state.catalog, state.runs.all[id].build) }
  }

  state.revision += 1
  var reply = "OK {state.revision}"
  match command {
    :slot(name, mount) => put_slot(edit state.catalog, name, mount)
    :part(name, slot, minutes, rules) => put_part(edit state.catalog, name, slot, minutes, rules)
    :add_run(name, minutes, edits) => {
      blank = Description { minutes, base: none, changes: no_changes }
      id = state.runs.add(name, with_edits(state, blank, edits))
      state.order.insert(state.order.waiting.size, id)
    }
    :edit_run(name, edits) => {
      id = state.runs.named(name)
      altered = state.runs.revise(id, with_edits(state, state.runs.all[id].description, edits))
      for each in altered { reply.add(" {state.runs.all[each].name}") }
    }
    :move(name, place) => move(edit state, name, place)
    :drop(name) => state.order.remove(state.runs.named(name))
    :report(action, name) => {
      part = state.catalog.part_named(name)
      state.tunnel.record(state.catalog, Step { action, slot: state.catalog.part(part).slot, part })
    }
  }

  // One edit can alter many builds. A dropped run is checked when it's put back.
  for id in state.order.waiting { check_fit(state, id) }
  reply
}

fn check_fit(state: State, id: RunId) {
  checked = state.runs.all[id]
  if find_misfit(state.catalog, checked.build) is some(misfit) {
    fail Rejection(:misfit, "in {checked.name}, {misfit.explain(state.catalog)}")
  }
}

fn put_slot(edit catalog: Catalog, name: Name, mount: Name?) {
  catalog.put_slot(Slot { name, mount: mount.map(it => catalog.slot_named(it)) })
}

fn put_part(edit catalog: Catalog, name: Name, slot: Name, minutes: Minutes, rules: FitRules) {
  catalog.put_part(Part {
    name,
    slot: catalog.slot_named(slot),
    minutes,
    needs: rules.needs.map(choices => choices.map(it => catalog.part_named(it))),
    clashes: rules.clashes.map(it => catalog.part_named(it)),
  })
}

fn with_edits(state: State, original: Description, edits: [RunEdit]) -> Description {
  var description = original
  for each in edits {
    match each {
      :minutes(minutes) => description.minutes = minutes
      :base(name) => description.base = name.map(it => state.runs.named(it))
      :keep(slot) => description.changes[state.catalog.slot_named(slot)] = :keep
      :empty(slot) => description.changes[state.catalog.slot_named(slot)] = :empty
      :fit(slot_name, part_name) => {
        (slot, part) = (state.catalog.slot_named(slot_name), state.catalog.part_named(part_name))
        state.catalog.check_slot(part, slot)
        description.changes[slot] = :fit(part)
      }
    }
  }

  description
}

// This also puts a dropped run back on the list.
fn move(edit state: State, name: Name, place: Place) {
  id = state.runs.named(name)
  state.order.remove(id)
  position = match place {
    :first => 0
    :last => state.order.waiting.size
    :before(other) => position_of(state, other)
    :after(other) => position_of(state, other) + 1
  }

  state.order.insert(position, id)
}

fn position_of(state: State, name: Name) -> Size {
  state.order.waiting.find(state.runs.named(name))
    else fail Rejection(:unlisted, "{name} isn't another waiting run")
}
