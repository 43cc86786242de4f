// SWAP, which puts a spare in a broken part's place.
part of commands

// Returns the runs whose builds are altered.
fn swap_part(edit state: State, part_name: Name, spare_name: Name) -> List<RunId> {
  claim if succeeds and parts_are_known(old state) {
    is_swapped_by_name(old state, state, part_name, spare_name)
  }

  claim if succeeds and parts_are_known(old state) and part_name != spare_name {
    every id, each in state.runs.all {
      if id == reference.id(state) or not each.has_started {
        lacks_part(state.catalog, each.build, part_name)
      }
    }
  }

  claim if succeeds and lists_agree(old state) { lists_agree(state) }
  claim if succeeds and parts_are_known(old state) { parts_are_known(state) }

  (part, spare) = (state.catalog.part_named(part_name), state.catalog.part_named(spare_name))
  slot = state.catalog.part(part).slot
  state.catalog.check_slot(spare, slot)

  // The repeats are of the reference run, which keeps its build once it has started.
  if reference.run(state) is some(reference_run)
      and reference_run.has_started
      and reference_run.build[slot] == part
      and part != spare {
    fail Rejection(
      :started,
      "{reference_run.name} has started with {part_name}, so choose a new reference first",
    )
  }

  state.runs.swap_part(slot, part, spare)
}

// ## What's proved

pub fn swap_claims(edit state: State, command: Command, is_unchecked: Bool, now: Moment) -> Reply {
  // **Swapping.** It changes only the runs, and puts the spare just where they had the part.
  claim if command is :swap(_, _) {
    identical(state, State { ..old state, revision: state.revision, runs: state.runs })
  }

  claim if succeeds and is_sound(old state) and command is :swap(part, spare) {
    is_swapped_by_name(old state, state, part, spare)
  }

  // No row that has yet to start has a broken part, whether it's a run or a repeat.
  claim if succeeds
      and is_sound(old state)
      and command is :swap(part, spare)
      and part != spare
      and plan.day(state) returns rows {
    every at in state.tunnel.started.size..rows.size {
      lacks_part(state.catalog, rows[at].build, part)
    }
  }

  run(edit state, command, is_unchecked, now)
}

spec fn is_swapped_by_name(before: State, after: State, part_name: Name, spare_name: Name) -> Bool {
  any part, broken in before.catalog.parts {
    broken.name == part_name and any spare, sound in before.catalog.parts {
      sound.name == spare_name and is_swapped(before.runs, after.runs, part, spare)
    }
  }
}

spec fn lacks_part(catalog: Catalog, build: Build, name: Name) -> Bool {
  every slot in 0..max_slots {
    if build[slot] is some(part) { catalog.name_of(part) != name }
  }
}
