// Works out the day's rows: those that have started, and then those to come.
import ./change_list { Step, steps_between }
import ./repeats { with_repeats }
import ./rows { Row }
import ./runs { RunId }
import ./state { State }

pub fn day(state: State) -> List<Row> {
  if state.runs.all.is_empty() { return [] }
  with_repeats(
    state.tunnel.started,
    state.order.waiting.map(id => row_for(state, id)),
    row_for(state, state.reference.run),
    state.reference.interval,
  )
}

pub fn next_row(state: State) -> Row? { day(state).get(state.tunnel.started.size) }

fn row_for(state: State, id: RunId) -> Row {
  run = state.runs.all[id]
  Row {
    run: id,
    minutes: run.description.minutes,
    build: run.build,
    baseline: run.description.base.map(base => state.runs.all[base].build),
    reference: state.runs.all[state.reference.run].build,
  }
}

// The steps that are still to be done before a row of the day. The next row's steps begin from the
// car as it stands, and a later one's from the row before it.
pub fn steps_before(state: State, rows: [Row], position: Size) -> List<Step> {
  next = state.tunnel.started.size
  if position < next { return [] }
  from = if position == next { state.tunnel.car } else { rows[position - 1].build }
  steps_between(state.catalog, from, rows[position].build)
}
