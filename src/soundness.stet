// What's true between the State's fields, which no field's own type can say. A new State is sound
// and every change keeps it so, which state.stet has the prover check. None of this is ever run.
import ./fitting { fits }
import ./rows { Row }
import ./runs { RunId, Runs }
import ./state { State }

pub spec fn is_sound(state: State) -> Bool { all_fit(state) and lists_agree(state) }

pub proof fn new_state_is_sound() { claim is_sound(State.new()) }

// ## Fit

// Every run on the list can be built, and so can the reference car.
pub spec fn all_fit(state: State) -> Bool {
  (state.runs.all.is_empty() or run_fits(state, state.reference.run))
    and every id in state.order.waiting { run_fits(state, id) }
}

pub spec fn run_fits(state: State, id: RunId) -> Bool {
  state.runs.all.get(id) is some(found) and fits(state.catalog, found.build)
}

// ## The runs, the order and the record of what has started

pub spec fn lists_agree(state: State) -> Bool {
  (state.reference.run == 0 or state.reference.run < state.runs.all.size)
    and none_has_started(state.runs, state.order.waiting)
    and is_record_of(state.runs, state.tunnel.started)
}

spec fn none_has_started(runs: Runs, waiting: [RunId]) -> Bool {
  every id in waiting { runs.all.get(id) is some(run) and not run.has_started }
}

// A run is frozen exactly when the record has a row for it, and it has that row's build.
spec fn is_record_of(runs: Runs, started: [Row]) -> Bool {
  (every row in started {
    runs.all.get(row.run) is some(run)
      and (row.repeat is not none or (run.has_started and run.build == row.build))
  })
    and every id, run in runs.all {
      started.count(row => row.run == id and row.repeat is none)
        == if run.has_started { 1 } else { 0 }
    }
}
