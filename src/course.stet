// The minutes that each order of the waiting runs would take, as tables that a search can read
// millions of times. A run is known here by its present position. The repeats follow the rule in
// repeats.stet, and course.tests holds these times to the sheet's.
import ./builds { Build }
import ./catalog { Catalog }
import ./change_list { minutes_for, steps_between }
import ./plan
import ./reference
import ./state { State }
import ./terms { Interval }

// An order as far as one of its runs. Every order has the same runs and the same first one, so the
// minutes leave those out, and count only the later changes and repeats.
pub data Progress {
  last: Size,
  minutes: Int,
  since_reference: Size,  // How many runs there have been since the reference car was measured.
}

// The way from the end of one run to the start of the next.
data Leg { direct: Int, with_repeat: Int, is_to_reference: Bool }

pub type Course {
  pub readonly start: Progress,  // As far as the first run.
  interval: Interval,

  // From each run that's being ordered to each other, and lastly to whatever follows them all.
  legs: List<List<Leg>>,

  // The minutes for the rest of the day from there, for each value of `since_reference`.
  rest: List<Int>,
}

// The course for orders of the first `count` waiting runs.
pub fn Course.new(state: State, count: Size) -> Course {
  require 1 <= count <= state.order.waiting.size

  (catalog, interval) = (state.catalog, state.reference.interval)
  reference_run = reference.run(state) else panic("a day with runs has a reference")
  all = state.order.waiting.map(
    id => stop_at(catalog, state.runs.all[id].build, reference_run.build)
  )
  stops = Stops { catalog, all, repeat_minutes: reference_run.description.minutes }

  later = List.filled_by(all.size - count, at => stops.leg(count + at, count + at + 1))
  Course {
    start: Progress {
      last: 0,
      minutes: 0,
      since_reference: since_reference_after_first_run(state),
    },
    interval,
    legs: List.filled_by(count, from => List.filled_by(count + 1, to => stops.leg(from, to))),
    rest: List.filled_by(
      interval + 1,
      since_reference => minutes_along(later, since_reference, interval),
    ),
  }
}

// The order with one more run.
pub fn Course.after(self, progress: Progress, next: Size) -> Progress {
  (minutes, since_reference) =
    @legs[progress.last][next].travel(progress.since_reference, @interval)
  Progress { last: next, minutes: progress.minutes + minutes, since_reference }
}

pub fn Course.after_all(self, progress: Progress, runs: [Size]) -> Progress {
  var now = progress
  for run in runs { now = @after(now, run) }
  now
}

// The minutes to the end of the day, for an order that has all of its runs.
pub fn Course.total(self, progress: Progress) -> Int {
  beyond = @after(progress, @legs.size)
  beyond.minutes + @rest[beyond.since_reference]
}

// Returns the minutes that the leg takes, and `since_reference` after it.
fn Leg.travel(self, since_reference: Size, interval: Interval) -> (Int, Size) {
  if @is_to_reference { return (@direct, 0) }
  if since_reference >= interval { (@with_repeat, 1) } else { (@direct, since_reference + 1) }
}

fn minutes_along(legs: [Leg], at_outset: Size, interval: Interval) -> Int {
  var total = 0, since_reference = at_outset
  for leg in legs {
    (minutes, on_arrival) = leg.travel(since_reference, interval)
    total += minutes
    since_reference = on_arrival
  }

  total
}

fn since_reference_after_first_run(state: State) -> Size {
  (rows, next) = (plan.day(state), state.tunnel.started.size)
  first = if rows[next].repeat is none { next } else { next + 1 }
  measured = rows[..first + 1].find_last_where(row => row.build == rows[first].reference)
    else panic("the reference car is measured before each run")
  first - measured
}

// ## Legs

// A run's build, and the minutes to change it to and from the reference car.
data Stop { build: Build, is_reference: Bool, to_reference: Int, from_reference: Int }

fn stop_at(catalog: Catalog, build: Build, reference_car: Build) -> Stop {
  Stop {
    build,
    is_reference: build == reference_car,
    to_reference: change_minutes(catalog, build, reference_car),
    from_reference: change_minutes(catalog, reference_car, build),
  }
}

type Stops { catalog: read Catalog, all: List<Stop>, repeat_minutes: Int }

// The position after the last run stands for the end of the day, which needs a closing repeat.
fn Stops.leg(self, from: Size, to: Size) -> Leg {
  here = @all[from]
  repeat = if here.is_reference { 0 } else { here.to_reference + @repeat_minutes }
  next = @all.get(to) else return Leg { direct: repeat, with_repeat: repeat, is_to_reference: true }
  Leg {
    direct: change_minutes(@catalog, here.build, next.build),
    with_repeat: repeat + next.from_reference,
    is_to_reference: next.is_reference,
  }
}

fn change_minutes(catalog: Catalog, from: Build, to: Build) -> Int {
  minutes_for(catalog, steps_between(catalog, from, to))
}
