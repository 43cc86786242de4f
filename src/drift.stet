// A result is only trusted once the reference car has been measured after it. That measurement is
// the run's closing drift check.
import ./rows { Row }

spec fn has_closing_check(rows: [Row], at: Int) -> Bool {
  row = rows.get(at) else return false
  any later in 0..rows.size { later > at and rows[later].build == row.reference }
}

// Compares two sheets. A row that has started, and is counting on the car that ends the first, is
// still on the second, with a measurement of that car after it.
pub spec fn keeps_closing_checks(started: [Row], before: [Row], after: [Row]) -> Bool {
  every at, row in started {
    if row.build != row.reference
        and not has_closing_check(started, at)
        and before.last()?.build == row.reference {
      after.get(at) == row and has_closing_check(after, at)
    }
  }
}
