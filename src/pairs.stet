// Which measurements each row is compared with. Rows are matched by build and not by name, since a
// name can stand for different builds in the course of a day.
import ./builds { Build }
import ./rows { Row }
import ./runs { RunId }

// Returns the nearest other measurement of the build that this row came from, since that leaves the
// least time for drift. Of two that are as near, it's the earlier, whose result is in first.
pub fn comparison(rows: [Row], at: Size) -> Size? {
  require at < rows.size

  // **Pairs.** A run is only compared with the build that it came from, and never with itself.
  claim if result is some(other) {
    other < rows.size and other != at and rows[other].build == rows[at].baseline
  }

  // If that build is measured at all, the run has a pair, and none is nearer.
  claim every other in 0..rows.size {
    if other != at and rows[other].build == rows[at].baseline {
      result is some(chosen) and (chosen - at).abs() <= (other - at).abs()
    }
  }

  // A tie goes to the earlier.
  claim if result is some(chosen) and chosen > at and chosen - at <= at {
    rows[at - (chosen - at)].build != rows[at].baseline
  }

  baseline = try rows[at].baseline
  (before, after) = neighbors(rows, at, baseline)
  earlier = before else return after
  if after is some(later) and later - at < at - earlier { later } else { earlier }
}

// Returns the measurements of the reference car on either side of this row.
pub fn drift_pair(rows: [Row], at: Size) -> (Size?, Size?) {
  require at < rows.size
  claim if result.0 is some(before) { before < at and rows[before].build == rows[at].reference }
  claim if result.1 is some(after) { after > at and rows[after].build == rows[at].reference }

  // If the reference car is measured on a side, the pair has that side, and none is nearer.
  claim every other in 0..rows.size {
    if rows[other].build == rows[at].reference {
      (other >= at or (result.0 is some(before) and before >= other))
        and (other <= at or (result.1 is some(after) and after <= other))
    }
  }

  neighbors(rows, at, rows[at].reference)
}

// Returns the nearest rows before and after this one that have this build.
fn neighbors(rows: [Row], at: Size, build: Build) -> (Size?, Size?) {
  require at < rows.size

  claim if result.0 is some(before) { before < at and rows[before].build == build }
  claim if result.1 is some(after) { at < after < rows.size and rows[after].build == build }
  claim every other in (result.0 else -1) + 1..(result.1 else rows.size) {
    other == at or rows[other].build != build
  }

  before = rows[..at].find_last_where(row => row.build == build)
  offset = rows[at + 1..].find_where(row => row.build == build) else return (before, none)
  (before, at + 1 + offset)
}

// ## Comparisons that are lost

spec fn has_comparison(rows: [Row], at: Size) -> Bool {
  rows.get(at) is some(row)
    and any other in 0..rows.size { other != at and rows[other].build == row.baseline }
}

// The run is on this sheet, with a comparison or else without one.
spec fn is_listed(rows: [Row], id: RunId, is_paired: Bool) -> Bool {
  any at, row in rows {
    row.run == id and row.repeat is none and has_comparison(rows, at) == is_paired
  }
}

pub spec fn loses_comparison(before: [Row], after: [Row], id: RunId) -> Bool {
  is_listed(before, id, true) and is_listed(after, id, false)
}

// Returns the runs that have a comparison on the first sheet and none on the second, in its order.
pub fn unpaired(before: [Row], after: [Row]) -> List<RunId> {
  claim every id: RunId { result.has(id) == loses_comparison(before, after, id) }

  were_paired = Set.of(listed_runs(before, is_paired: true))
  listed_runs(after, is_paired: false).filter(id => were_paired.has(id))
}

// Every command asks this, so it indexes the rows once, where `comparison` would search for each.
fn listed_runs(rows: [Row], is_paired: Bool) -> List<RunId> {
  claim every id: RunId { result.has(id) == is_listed(rows, id, is_paired) }

  var positions = Map<u64, List<Size>>()
  for at, row in rows {
    invariant every done in 0..at {
      positions.get(digest(rows[done].build)) is some(alike) and alike.has(done)
    }

    invariant every _, alike in positions {
      every each in alike { each < at }
    }

    positions.get_or_insert(digest(row.build), []).push(at)
  }

  var runs = List<RunId>()
  for at, row in rows {
    invariant every id: RunId {
      runs.has(id) == any done in 0..at {
        rows[done].run == id
          and rows[done].repeat is none
          and has_comparison(rows, done) == is_paired
      }
    }

    if row.repeat is not none { continue }
    has_pair = row.baseline is some(baseline)
      and positions.get(digest(baseline)) is some(alike)
      and alike.any(other => other != at and rows[other].build == baseline)
    prove has_pair == has_comparison(rows, at)
    if has_pair == is_paired { runs.push(row.run) }
  }

  runs
}

// This is several times quicker than a Map's own hash of a Build. Two builds may share a digest.
fn digest(build: Build) -> u64 {
  var sum: u64 = 0
  for part in build {
    sum = sum *% 1_000_003 +% (if part is some(id) { u64(u16(id)) + 1 } else { 0 })
  }

  sum
}
