// A result is only trusted once the reference car has been measured after it. That measurement is
// the run's closing drift check.
import ./reference
import ./rows { Row }
import ./state { State }

spec fn has_closing_check(rows: [Row], at: Int) -> Bool {
  row = rows.get(at) else return false
  any later in 0..rows.size { later > at and rows[later].build == row.reference }
}

// Compares two sheets. A row that has started, and is counting on the car that ends the first, is
// still on the second, with a measurement of that car after it.
pub spec fn keeps_closing_checks(started: [Row], before: [Row], after: [Row]) -> Bool {
  every at, row in started {
    if row.build != row.reference
        and not has_closing_check(started, at)
        and before.last()?.build == row.reference {
      after.get(at) == row and has_closing_check(after, at)
    }
  }
}

pub spec fn is_any_owed(state: State) -> Bool {
  any at, row in state.tunnel.started {
    row.reference == reference.build(state)
      and row.build != row.reference
      and not has_closing_check(state.tunnel.started, at)
  }
}

// Returns the labels of the rows that are owed a check, in the order that they started.
pub fn owed(state: State) -> List<Text> {
  claim result.is_empty() == not is_any_owed(state)

  car = reference.build(state) else return []
  started = state.tunnel.started
  measured = started.find_last_where(row => row.build == car) else -1
  started[measured + 1..].filter(row => row.reference == car).map(row => row.label(state.runs))
}
