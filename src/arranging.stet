// Puts the waiting runs in a quicker order. A search proposes one, and this module holds it to the
// rules and to the sheet's own times.
import ./course { Course }
import ./order { found_in_place }
import ./plan
import ./runs { RunId }
import ./search { just, RunSet }
import ./soundness { all_fit }
import ./state { State }

const max_reordered = 60
const max_for_quickest = 14

// Returns the minutes that were saved.
pub fn arrange(edit state: State) -> Int {
  claim identical(state, State { ..old state, order: state.order })
  claim state.order.pinned == old state.order.pinned
  claim keeps_the_rules(old state, state.order.waiting)
  claim if all_fit(old state) { all_fit(state) }
  claim result == minutes_to_come(old state) - minutes_to_come(state)
  claim if state.order.waiting == old state.order.waiting { result == 0 } else { result >= 1 }

  if state.order.waiting.is_empty() { return 0 }
  proposed = propose(state)
  if proposed == state.order.waiting { return 0 }
  if not is_allowed(state, proposed) { panic("a search only proposes an allowed order") }

  before = minutes_to_come(state)
  state.order.reorder(proposed)
  saved = before - minutes_to_come(state)
  if saved < 1 {
    panic("a search only proposes another order if that's quicker")
  }

  saved
}

// The sheet's time left, apart from the run in progress.
pub fn minutes_to_come(state: State) -> Int { plan.timing(state, plan.day(state)).to_come }

fn propose(state: State) -> List<RunId> {
  waiting = state.order.waiting
  count = min(waiting.size, max_reordered)
  var stays_after = List.filled(count, RunSet(0))
  for later in 0..count {
    for earlier in 0..later {
      if is_bound(state, waiting[earlier], waiting[later]) { stays_after[later] |= just(earlier) }
    }
  }

  course = Course(state, count)
  positions = if waiting.size <= max_for_quickest {
    search.quickest(course, stays_after)
  } else {
    search.by_moving_stretches(course, stays_after)
  }

  positions.map(at => waiting[at]) + waiting[count..]
}

// ## The orders that are allowed

pub spec fn keeps_the_rules(state: State, after: [RunId]) -> Bool {
  before = state.order.waiting
  is_permutation(after, before)
    and after.size == before.size
    and (every at in 0..before.size {
      if at == 0 or at >= 60 { after[at] == before[at] }
    })
    and every was_earlier in 0..before.size {
      every was_later in was_earlier + 1..before.size {
        (a, b) = (before[was_earlier], before[was_later])
        if state.order.pinned.has(a)
            or state.order.pinned.has(b)
            or state.runs.leads_back_to(state.runs.all.get(b)?.description.base, a) {
          after.find(a) is some(i) and after.find(b) is some(j) and i < j
        }
      }
    }
}

// Whether a run that now stands before another has to stay before it.
fn is_bound(state: State, earlier: RunId, later: RunId) -> Bool {
  state.order.pinned.has(earlier)
    or state.order.pinned.has(later)
    or state.runs.comes_from(later, earlier)
}

fn is_allowed(state: State, proposed: [RunId]) -> Bool {
  claim result == keeps_the_rules(state, proposed)

  waiting = state.order.waiting
  count = min(waiting.size, max_reordered)
  if proposed.sorted() != waiting.sorted() { return false }
  if proposed.first() != waiting.first() or proposed[count..] != waiting[count..] { return false }
  for later in 0..count {
    for earlier in 0..later {
      (a, b) = (waiting[earlier], waiting[later])
      if is_bound(state, a, b) and not stands_before(proposed, a, b) { return false }
    }
  }

  // The later runs are where they were, which keeps each of them after all that were before it.
  prove every at in count..waiting.size { proposed.find(waiting[at]) == at } by {
    found_in_place(state.order, proposed, at)
  }

  prove every at in 0..count { proposed.find(waiting[at]) is some(place) and place < count } by {
    prove proposed.has(waiting[at])
    found_in_place(state.order, waiting, at)
    if proposed.find(waiting[at]) is some(place) and place >= count {
      prove proposed[place] == waiting[place]
      found_in_place(state.order, waiting, place)
    }
  }

  true
}

fn stands_before(order: [RunId], a: RunId, b: RunId) -> Bool {
  order.find(a) is some(first) and order.find(b) is some(second) and first < second
}
