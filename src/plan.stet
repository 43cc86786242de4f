// Works out the day's rows: those that have started, and then those to come.
import ./builds { Build }
import ./change_list { disturbed_slots, follow, minutes_for, Step, steps_between }
import ./fitting { fits, holds_together }
import ./pairs { drift_pair }
import ./reference
import ./rejection { Rejection }
import ./repeats { is_covered, row_after, with_repeats }
import ./rows { Row }
import ./runs { keeps_names, RunId }
import ./soundness { all_fit, is_sound, parts_are_known }
import ./state { State }
import ./tunnel { keeps_record }

spec fn is_true_to_its_run(state: State, row: Row) -> Bool {
  run = state.runs.all.get(row.run) else return false
  if row.build != run.build or row.reference != reference.build(state) { return false }
  if row.minutes != run.description.minutes { return false }
  if row.repeat is not none { return row.run == reference.id(state) }
  base = run.description.base else return row.baseline is none
  state.runs.all.get(base) is some(earlier) and row.baseline == earlier.build
}

pub fn day(state: State) -> List<Row> {
  // The rows that have started come first, just as they were recorded.
  claim if reference.id(state) is not none { state.tunnel.started.is_prefix_of(result) }

  // Wherever a row is in the order, it tests its run's build and is compared with its base's.
  claim every at in state.tunnel.started.size..result.size { is_true_to_its_run(state, result[at]) }

  // The fit check reaches every row to come, including the repeats.
  claim if all_fit(state) {
    every at in state.tunnel.started.size..result.size { fits(state.catalog, result[at].build) }
  }

  claim if parts_are_known(state) {
    every row in result { state.catalog.has_parts_of(row.build) }
  }

  // The runs come in the chosen order, and repeats at the chosen interval.
  claim if reference.id(state) is not none {
    to_come = result[state.tunnel.started.size..]
    to_come.filter(row => row.repeat is none).map(row => row.run) == state.order.waiting
  }

  claim every at in state.tunnel.started.size..result.size {
    is_covered(result, at, result[at].reference, state.reference.interval)
  }

  // The reference car ends the list.
  claim if result.last() is some(last) { last.build == reference.build(state) }

  // Of the waiting runs, only the first has a say in which row is next.
  claim if reference.id(state) is some(reference_id)
      and state.order.waiting.first() is some(first) {
    (started, repeat) = (state.tunnel.started, row_for(state, reference_id, reference_id))
    result.get(started.size)
      == row_after(started, row_for(state, first, reference_id), repeat, state.reference.interval)
  }

  reference_id = reference.id(state) else return []
  with_repeats(
    state.tunnel.started,
    state.order.waiting.map(id => row_for(state, id, reference_id)),
    row_for(state, reference_id, reference_id),
    state.reference.interval,
  )
}

// **Drift.** A row to come either measures the reference car, or has both halves of its drift pair,
// with the first no more than the interval before it.
pub proof fn no_drift_goes_unseen(state: State, at: Size) {
  claim if day(state) returns rows
      and state.tunnel.started.size <= at < rows.size
      and rows[at].build != rows[at].reference {
    drift_pair(rows, at) is (some(before), some(_)) and at - before <= state.reference.interval
  }
}

pub fn next_row(state: State) -> Row? {
  claim if result is some(row) { is_true_to_its_run(state, row) }
  claim if result is some(row) and row.repeat is none { state.order.waiting.first() == row.run }

  day(state).get(state.tunnel.started.size)
}

pub fn position_of(state: State, rows: [Row], label: Str) -> Size {
  rows.find_where(row => row.label(state.runs) == label)
    else fail Rejection(:missing, "the list has no such run")
}

// The build that a row on the sheet has measured, or is going to.
pub fn build_of(state: State, label: Str) -> Build {
  // Once a row has started, its label finds the build on record.
  claim if reference.id(state) is not none
      and state.tunnel.started.first_where(row => row.label(state.runs) == label) is some(row) {
    succeeds and result == row.build
  }

  rows = day(state)
  rows[position_of(state, rows, label)].build
}

// **Started repeats.** Every command but NEWDAY keeps the record and the runs' names, and so the
// label of a row that has started goes on finding the same build.
pub proof fn started_build_stays(before: State, after: State, at: Size, label: Str) {
  require is_sound(before) and at < before.tunnel.started.size
  require keeps_record(before.tunnel, after.tunnel) and keeps_names(before.runs, after.runs)
  require before.tunnel.started[at].label(before.runs) == label

  claim if build_of(before, label) returns was and build_of(after, label) returns now { now == was }

  started = before.tunnel.started
  prove every i in 0..started.size {
    started[i].label(after.runs) == started[i].label(before.runs)
  }

  first = started.find_where(row => row.label(before.runs) == label) else return
  prove after.tunnel.started.find_where(row => row.label(after.runs) == label) == first
}

fn row_for(state: State, id: RunId, reference_id: RunId) -> Row {
  run = state.runs.all[id]
  Row {
    run: id,
    minutes: run.description.minutes,
    build: run.build,
    baseline: run.description.base.map(base => state.runs.all[base].build),
    reference: state.runs.all[reference_id].build,
  }
}

// What the mechanics will have in front of them when a row's turn comes.
spec fn car_before(state: State, rows: [Row], position: Size) -> Build {
  rows[state.tunnel.started.size..position].last()?.build else state.tunnel.car
}

// The steps that are still to be done before a row of the day. The next row's steps begin from the
// car as it stands, and a later one's from the row before it.
pub fn steps_before(state: State, rows: [Row], position: Size) -> List<Step> {
  claim if position < state.tunnel.started.size {
    result.is_empty()
  } else if holds_together(state.catalog, rows[position].build) {
    follow(state.catalog, car_before(state, rows, position), result) == rows[position].build
  }

  // Nothing is touched unless it, or something that it's mounted on, has to change.
  claim every step in result {
    disturbed_slots(
      state.catalog,
      car_before(state, rows, position),
      rows[position].build,
    )[step.slot]
  }

  next = state.tunnel.started.size
  if position < next { return [] }
  from = if position == next { state.tunnel.car } else { rows[position - 1].build }
  steps_between(state.catalog, from, rows[position].build)
}

// **The change lists.** Whatever commands came before, the list for each row to come can be
// followed, and leaves exactly the build of that row's run.
pub proof fn every_change_list_works(state: State, position: Size) {
  require is_sound(state)

  claim if day(state) returns rows
      and state.tunnel.started.size <= position < rows.size
      and steps_before(state, rows, position) returns steps {
    follow(state.catalog, car_before(state, rows, position), steps)
        == state.runs.all[rows[position].run].build
      and every step in steps { state.catalog.has_in_slot(step.part, step.slot) }
  }
}

// ## Time

pub data Timing {
  changes: List<Int>,  // For each row, the minutes of part changes still to do before it.
  to_come: Int,        // The minutes for all the rows that have yet to start, with their changes.
}

pub fn timing(state: State, rows: [Row]) -> Timing {
  var changes = List<Int>(), to_come = 0
  for position, row in rows {
    change = minutes_for(state.catalog, steps_before(state, rows, position))
    changes.push(change)
    if position >= state.tunnel.started.size { to_come += change + row.minutes }
  }

  Timing { changes, to_come }
}
