// Inserts repeats of the reference car, so that drift in the tunnel's measurements can be seen.
import ./builds { Build }
import ./rows { Row }
import ./terms { Interval }

// Whether the reference car is measured by this row, or by one of the `interval` rows before it.
// Any row with its build counts, whatever that's called.
pub spec fn is_covered(rows: [Row], at: Int, reference: Build, interval: Int) -> Bool {
  any near in 0..rows.size {
    at - interval <= near <= at and rows[near].build == reference
  }
}

// The row is one of the waiting ones, or else a repeat of the reference car.
spec fn is_waiting_or_repeat(row: Row, waiting: [Row], reference: Row) -> Bool {
  if row.repeat is none {
    waiting.has(row)
  } else {
    row == Row { ..reference, repeat: row.repeat, baseline: none }
  }
}

// No repeat directly follows another measurement of the same build.
spec fn wastes_no_repeat(rows: [Row], from: Size) -> Bool {
  every at in max(from, 1)..rows.size {
    rows[at].repeat is none or rows[at - 1].build != rows[at].build
  }
}

// What comes next depends on the first waiting row, and on none of the others.
pub spec fn row_after(started: [Row], first: Row, reference: Row, interval: Int) -> Row {
  is_fresh = any near in 0..started.size {
    near >= started.size - interval and started[near].build == reference.build
  }

  if is_fresh or first.build == reference.build {
    first
  } else {
    next_repeat(count_repeats(started), reference)
  }
}

// Returns the whole day: the rows that have started, and then the waiting ones with repeats.
pub fn with_repeats(
  started: [Row],
  waiting: [Row],
  reference: Row,
  interval: Interval,
) -> List<Row> {
  require waiting.all(row => row.repeat is none)

  // The past stays as it is, and the waiting runs are all there, unchanged and in their order.
  claim result.size >= started.size and result[..started.size] == started
  claim result[started.size..].filter(row => row.repeat is none) == waiting
  claim every at in started.size..result.size {
    is_waiting_or_repeat(result[at], waiting, reference)
  }

  // **Drift.** The reference car is measured shortly before each run to come, and ends the day.
  claim every at in started.size..result.size { is_covered(result, at, reference.build, interval) }
  claim if result.last() is some(last) { last.build == reference.build }
  claim wastes_no_repeat(result, started.size)

  claim if waiting.first() is some(first) {
    result.get(started.size) == row_after(started, first, reference, interval)
  }

  var rows = copy started, repeats = count_repeats(started)
  for done, row in waiting {
    invariant repeats == count_repeats(rows)
    invariant rows.size >= started.size and rows[..started.size] == started
    invariant rows[started.size..].filter(each => each.repeat is none) == waiting[..done]
    invariant every at in started.size..rows.size {
      is_covered(rows, at, reference.build, interval)
    }

    invariant every at in started.size..rows.size {
      is_waiting_or_repeat(rows[at], waiting, reference)
    }

    invariant wastes_no_repeat(rows, started.size)
    invariant if done == 0 {
      rows == started
    } else {
      rows.get(started.size) == row_after(started, waiting[0], reference, interval)
    }

    is_due = not rows.last_items(interval).any(each => each.build == reference.build)
    if is_due and row.build != reference.build {
      rows.push(next_repeat(repeats, reference))
      repeats += 1
    }

    rows.push(row)
  }

  if rows.last() is some(last) and last.build != reference.build {
    rows.push(next_repeat(repeats, reference))
  }

  rows
}

fn count_repeats(rows: [Row]) -> Size { rows.count(row => row.repeat is not none) }

fn next_repeat(repeats: Size, reference: Row) -> Row {
  Row { ..reference, repeat: repeats + 1, baseline: none }
}
