// What's true between the State's fields, which no field's own type can say. A new State is sound
// and every change keeps it so, which state.stet has the prover check. None of this is ever run.
import ./builds { Changes, max_slots }
import ./catalog { Catalog }
import ./fitting { fits }
import ./reference
import ./rows { Row }
import ./runs { RunId, Runs }
import ./state { State }

pub spec fn is_sound(state: State) -> Bool {
  all_fit(state) and lists_agree(state) and parts_are_known(state)
}

pub proof fn new_state_is_sound() { claim is_sound(State.new()) }

// ## Fit

// Every run on the list can be built, and so can the reference car.
pub spec fn all_fit(state: State) -> Bool {
  (reference.id(state) is not some(id) or run_fits(state, id))
    and every id in state.order.waiting { run_fits(state, id) }
}

pub spec fn run_fits(state: State, id: RunId) -> Bool {
  state.runs.all.get(id) is some(found) and fits(state.catalog, found.build)
}

// ## The runs, the order and the record of what has started

pub spec fn lists_agree(state: State) -> Bool {
  (reference.id(state) is not some(id) or id < state.runs.all.size)
    and none_has_started(state.runs, state.order.waiting)
    and is_record_of(state.runs, state.tunnel.started)
}

spec fn none_has_started(runs: Runs, waiting: [RunId]) -> Bool {
  every id in waiting { runs.all.get(id) is some(run) and not run.has_started }
}

// A run is frozen exactly when the record has a row for it, and it has that row's build.
spec fn is_record_of(runs: Runs, started: [Row]) -> Bool {
  (every row in started {
    runs.all.get(row.run) is some(run)
      and (row.repeat is not none or (run.has_started and run.build == row.build))
  })
    and every id, run in runs.all {
      started.count(row => row.run == id and row.repeat is none)
        == if run.has_started { 1 } else { 0 }
    }
}

// ## Parts

// Every part in a rule, a build or the car is in the catalog, and each fitted one is in its own
// slot.
pub spec fn parts_are_known(state: State) -> Bool {
  state.catalog.is_consistent()
    and state.catalog.has_parts_of(state.tunnel.car)
    and runs_are_known(state.catalog, state.runs)
    and every row in state.tunnel.started { row_is_known(state.catalog, row) }
}

// A run's own changes are all in its build, even once that's frozen, so SCRAP needn't search them.
pub spec fn runs_are_known(catalog: Catalog, runs: Runs) -> Bool {
  every run in runs.all {
    catalog.has_parts_of(run.build) and every slot in 0..max_slots {
      if run.description.changes[slot] is :fit(part) { run.build[slot] == part }
    }
  }
}

pub spec fn changes_are_known(catalog: Catalog, changes: Changes) -> Bool {
  every slot in 0..max_slots {
    if changes[slot] is :fit(part) { catalog.has_in_slot(part, slot) }
  }
}

pub spec fn row_is_known(catalog: Catalog, row: Row) -> Bool {
  catalog.has_parts_of(row.build)
    and catalog.has_parts_of(row.reference)
    and (row.baseline is not some(build) or catalog.has_parts_of(build))
}

// A build that isn't frozen gets each part from its own changes, or from an earlier build.
pub proof fn resolving_adds_no_part(catalog: Catalog, runs: Runs, count: Size) {
  require count <= runs.all.size
  require every run in runs.all {
    changes_are_known(catalog, run.description.changes)
      and (not run.has_started or catalog.has_parts_of(run.build))
  }

  claim every id in 0..count { catalog.has_parts_of(runs.all[id].build) }

  if count > 0 { resolving_adds_no_part(catalog, runs, count - 1) }
}
