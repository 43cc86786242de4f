// Puts the waiting runs in a quicker order. A search proposes one, and this module holds it to the
// rules and to the sheet's own times.
import ./course { Course }
import ./plan
import ./runs { RunId }
import ./search { just, RunSet }
import ./state { State }

const max_reordered = 60
const max_for_quickest = 14

// Returns the minutes that were saved.
pub fn arrange(edit state: State) -> Int {
  if state.order.waiting.is_empty() { return 0 }
  proposed = propose(state)
  if proposed == state.order.waiting { return 0 }
  if not is_allowed(state, proposed) { panic("a search only proposes an allowed order") }

  before = minutes_to_come(state)
  state.order.reorder(proposed)
  saved = before - minutes_to_come(state)
  if saved < 1 {
    panic("a search only proposes another order if that's quicker")
  }

  saved
}

fn minutes_to_come(state: State) -> Int { plan.timing(state, plan.day(state)).to_come }

fn propose(state: State) -> List<RunId> {
  waiting = state.order.waiting
  count = min(waiting.size, max_reordered)
  var stays_after = List.filled(count, RunSet(0))
  for later in 0..count {
    for earlier in 0..later {
      if is_bound(state, waiting[earlier], waiting[later]) { stays_after[later] |= just(earlier) }
    }
  }

  course = Course(state, count)
  positions = if waiting.size <= max_for_quickest {
    search.quickest(course, stays_after)
  } else {
    search.by_moving_stretches(course, stays_after)
  }

  positions.map(at => waiting[at]) + waiting[count..]
}

// ## The orders that are allowed

// Whether a run that now stands before another has to stay before it.
fn is_bound(state: State, earlier: RunId, later: RunId) -> Bool {
  state.order.pinned.has(earlier)
    or state.order.pinned.has(later)
    or state.runs.comes_from(later, earlier)
}

fn is_allowed(state: State, proposed: [RunId]) -> Bool {
  waiting = state.order.waiting
  count = min(waiting.size, max_reordered)
  if proposed.sorted() != waiting.sorted() { return false }
  if proposed.first() != waiting.first() or proposed[count..] != waiting[count..] { return false }
  for later in 0..count {
    for earlier in 0..later {
      (a, b) = (waiting[earlier], waiting[later])
      if is_bound(state, a, b) and not stands_before(proposed, a, b) { return false }
    }
  }

  true
}

fn stands_before(order: [RunId], a: RunId, b: RunId) -> Bool {
  order.find(a) is some(first) and order.find(b) is some(second) and first < second
}
