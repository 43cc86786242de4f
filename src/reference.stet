// The reference is the run whose car is measured again through the day, so that drift can be seen.
// Other modules have to ask this one which run that is. A day goes through three stages:
// 1. With no runs, it has no reference.
// 2. Its first run becomes the reference, which is open. Nobody chose that run, and it may be
//    mistyped, so it gives way after any DROP or RUN that leaves no waiting run in need of it.
// 3. The first START or REFERENCE settles it, and from then on only REFERENCE changes it.
import server/store
import ./builds { Build }
import ./runs { Run, RunId }
import ./soundness { all_fit, lists_agree, parts_are_known }
import ./state { State }
import ./terms { Interval }

// On a day with no runs, only the interval means anything. The rest is left from the day before.
pub type Reference {
  run: RunId = 0,
  pub readonly interval: Interval = 4,

  // Whether it's known that nobody chose this run. Older data doesn't say, so a day that an older
  // server began keeps its reference.
  is_default: Bool = false,
}

pub Reference is store.Row

pub fn Reference.new() -> Reference { Reference {} }

// ## What it is

pub fn id(state: State) -> RunId? {
  // Claims ask this too, so it's held to what's saved.
  claim (result is none) == state.runs.all.is_empty()
  claim if result is some(found) { found == state.reference.run }

  if state.runs.all.is_empty() { none } else { state.reference.run }
}

pub fn run(state: State) -> read Run? { state.runs.all.get(try id(state)) }

// The reference car.
pub fn build(state: State) -> Build? { run(state)?.build }

pub fn is_settled(state: State) -> Bool {
  id(state) is not none and (not state.reference.is_default or not state.tunnel.started.is_empty())
}

// The reference run is waiting, or one that comes from it is.
pub spec fn is_needed(state: State) -> Bool {
  any waiting in state.order.waiting { state.runs.leads_back_to(waiting, state.reference.run) }
}

// The interval is the same, and so is whether anyone chose the run.
pub spec fn differs_only_in_run(before: Reference, after: Reference) -> Bool {
  after == Reference { ..before, run: after.run }
}

// ## When it changes

pub fn choose(edit state: State, chosen: RunId, interval: Interval) {
  state.reference = Reference { run: chosen, interval, is_default: false }
}

// The day's first run opens the reference. NEWDAY can't do that in its place, since a new server
// has had no NEWDAY, and a day with no runs may already be saved with `is_default` false.
pub fn follow_new_run(edit state: State, added: RunId) {
  if added == 0 {
    state.reference = Reference { ..state.reference, run: added, is_default: true }
  } else {
    give_way_if_unneeded(edit state)
  }
}

// An open reference passes to the waiting run that was described earliest, if there is one.
pub fn give_way_if_unneeded(edit state: State) {
  claim if id(state) is not none and not is_settled(state) {
    state.order.waiting.is_empty() or is_needed(state)
  }

  claim if all_fit(old state) { all_fit(state) }
  claim if lists_agree(old state) { lists_agree(state) }
  claim if parts_are_known(old state) { parts_are_known(state) }

  present = id(state) else return
  if is_settled(state) { return }
  if state.order.waiting.any(each => each == present or state.runs.comes_from(each, present)) {
    return
  }

  state.reference.run = state.order.waiting.min() else return
}
