// RUN and EDIT.
part of commands

fn add_run(edit state: State, name: Name, minutes: Minutes, edits: [RunEdit]) {
  claim if succeeds { is_added(old state, state, name, minutes) }
  claim if succeeds and lists_agree(old state) { lists_agree(state) }
  claim if succeeds and parts_are_known(old state) { parts_are_known(state) }

  blank = Description { minutes, base: none, changes: no_changes }
  id = state.runs.add(name, with_edits(state, blank, edits))
  prove if parts_are_known(old state) { state.catalog.has_parts_of(state.runs.all[id].build) }

  // allow(slow-guard): A day has at most 500 runs.
  state.order.insert(state.order.waiting.size, id)
  reference.follow_new_run(edit state, id)
}

// Returns the runs whose builds are altered.
fn edit_run(edit state: State, name: Name, minutes: Minutes?, edits: [RunEdit]) -> List<RunId> {
  claim if succeeds and lists_agree(old state) { lists_agree(state) }
  claim if succeeds and parts_are_known(old state) { parts_are_known(state) }

  id = state.runs.named(name)
  var description = with_edits(state, state.runs.all[id].description, edits)
  description.minutes = minutes else description.minutes
  altered = state.runs.revise(id, description)
  prove if parts_are_known(old state) {
    every each in state.runs.all { state.catalog.has_parts_of(each.build) }
  } by {
    resolving_adds_no_part(state.catalog, state.runs, state.runs.all.size)
  }

  altered
}

fn with_edits(state: State, original: Description, edits: [RunEdit]) -> Description {
  claim if succeeds { result.minutes == original.minutes }
  claim if succeeds and changes_are_known(state.catalog, original.changes) {
    changes_are_known(state.catalog, result.changes)
  }

  var description = original
  for each in edits {
    match each {
      :base(name) => description.base = name.map(it => state.runs.named(it))
      :keep(slot) => description.changes[state.catalog.slot_named(slot)] = :keep
      :empty(slot) => description.changes[state.catalog.slot_named(slot)] = :empty
      :fit(slot_name, part_name) => {
        (slot, part) = (state.catalog.slot_named(slot_name), state.catalog.part_named(part_name))
        state.catalog.check_slot(part, slot)
        description.changes[slot] = :fit(part)
      }
    }
  }

  description
}

// ## What's proved

pub fn runs_claims(edit state: State, command: Command, is_unchecked: Bool, now: Moment) -> Reply {
  // **New runs.** RUN adds one to the end of the list, with the given name and length.
  claim if succeeds and command is :add_run(name, minutes, _) {
    is_added(old state, state, name, minutes)
  }

  // What a run tests changes only by an EDIT or a SWAP.
  claim if command is not :add_run(_, _, _)
      | :edit_run(_, _, _)
      | :swap(_, _)
      | :start(_)
      | :new_day {
    state.runs == old state.runs
  }

  // A repeat is called after a run that may not have started, so no run is ever renamed.
  claim if succeeds and command is not :new_day { keeps_names(old state.runs, state.runs) }

  run(edit state, command, is_unchecked, now)
}

spec fn is_added(before: State, after: State, name: Name, minutes: Minutes) -> Bool {
  added = after.runs.all.last() else return false
  added.name == name
    and added.description.minutes == minutes
    and after.runs.all == before.runs.all + [added]
    and after.order.waiting == before.order.waiting + [after.runs.all.size - 1]
}
