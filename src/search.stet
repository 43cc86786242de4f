// Looks for a quick order of the runs on a course. A run is known by its present position, so the
// present order is 0, 1, 2 and so on. Run 0 stays first.
//
// `stays_after` has, for each run, the set of runs that have to come before it.
import ./course { Course, Progress }

// A bit for each run.
pub type RunSet = u64

pub fn just(run: Size) -> RunSet { u64(1) << run }

// ## The quickest order

// Of orders that are equally quick, this returns the one with the earlier run where they first
// differ. Its time and memory double with each run.
pub fn quickest(course: Course, stays_after: [RunSet]) -> List<Size> {
  var known = Map<Point, Choice>()
  var order: List<Size> = [0], placed = just(0), progress = course.start
  while best_choice(course, stays_after, placed, progress, edit known).next is some(run) {
    order.push(run)
    placed |= just(run)
    progress = course.after(progress, run)
  }

  order
}

// All that the rest of an order depends on.
data Point { placed: RunSet, last: Size, since_reference: Size }

// The run to take next, if any is left, and the least minutes from here to the end of the day.
data Choice { next: Size?, minutes: Int }

// allow(may-not-terminate): Each call places one more of the runs.
fn best_choice(
  course: Course,
  stays_after: [RunSet],
  placed: RunSet,
  progress: Progress,
  edit known: Map<Point, Choice>,
) -> Choice {
  point = Point { placed, last: progress.last, since_reference: progress.since_reference }
  if known.get(point) is some(choice) { return choice }

  here = Progress { ..progress, minutes: 0 }
  var best: Choice? = none
  for run, earlier in stays_after {
    if (placed & just(run)) != 0 or (earlier & ~placed) != 0 { continue }
    next = course.after(here, run)
    rest = best_choice(course, stays_after, placed | just(run), next, edit known)
    minutes = next.minutes + rest.minutes
    if best is not some(other) or minutes < other.minutes { best = Choice { next: run, minutes } }
  }

  choice = best else Choice { next: none, minutes: course.total(here) }
  known[point] = choice
  choice
}

// ## A good order of more runs

// Moves stretches of runs, each time saving a minute or more, until no such move is left.
pub fn by_moving_stretches(course: Course, stays_after: [RunSet]) -> List<Size> {
  var order = List.filled_by(stays_after.size, run => Size(run))
  loop {
    var has_changed = false
    for from in 1..order.size {
      Exchange { middle, to } = best_exchange(course, stays_after, order, from) else continue
      order = order[..from] + order[middle..to] + order[from..middle] + order[to..]
      has_changed = true
    }

    if not has_changed { return order }
  }
}

// To move a stretch, either way, is to exchange it with the stretch that it passes. These are
// `from..middle` and `middle..to`.
data Exchange { middle: Size, to: Size }

// The allowed exchange that begins at `from` and saves the most, if any saves time.
fn best_exchange(course: Course, stays_after: [RunSet], order: [Size], from: Size) -> Exchange? {
  before = course.after_all(course.start, order[1..from])
  var best: Exchange? = none, least = course.total(course.after_all(before, order[from..]))
  var delayed: RunSet = 0
  for middle in from + 1..order.size {
    delayed |= just(order[middle - 1])
    var advanced = before
    for to in middle + 1..=order.size {
      run = order[to - 1]
      if (stays_after[run] & delayed) != 0 { break }
      advanced = course.after(advanced, run)

      // An exchange can shift every later repeat, so the whole rest of the order has to be timed.
      exchanged = course.after_all(advanced, order[from..middle])
      minutes = course.total(course.after_all(exchanged, order[to..]))
      if minutes < least { (best, least) = (Exchange { middle, to }, minutes) }
    }
  }

  best
}
