// The commands that write. Each one edits a draft of the State, which is discarded if the command
// is rejected, so a command doesn't have to undo its earlier edits.
//
// This file has what's the same for every command, and commands/ has a part for each subject. A
// part ends with its claims on `run`. Those stand on a function that only calls `run`, and that
// nothing calls, since a lemma can't make a call that edits.
part commands/catalog, commands/drift
part commands/order
part commands/reference
part commands/runs
part commands/swap
part commands/tunnel

import ./arranging { arrange, keeps_the_rules, minutes_to_come }
import ./builds { Build, max_slots, no_changes, PartId }
import ./catalog { Catalog, keeps_meanings, Part, Slot }
import ./change_list { Action, after_step, is_possible, Step }
import ./drift { keeps_closing_checks }
import ./fitting { find_misfit }
import ./order { Order }
import ./pairs { loses_comparison }
import ./plan
import ./protocol { Command, FitRules, Place, RunEdit }
import ./reference
import ./rejection { Rejection }
import ./reply { Effect, Reply }
import ./rows { Row }
import ./runs { Description, is_swapped, keeps_names, keeps_started, Run, RunId, Runs }
import ./soundness {
  all_fit, changes_are_known, is_sound, lists_agree, parts_are_known, resolving_adds_no_part,
  run_fits,
}
import ./state { State }
import ./terms { Interval, Minutes, Name }
import ./tunnel { keeps_record }

// A command that ends with UNCHECKED may give up closing drift checks.
pub fn run(edit state: State, command: Command, is_unchecked: Bool, now: Moment) -> Reply {
  // **Soundness.** The State's fields go on agreeing with each other.
  claim if succeeds and is_sound(old state) { is_sound(state) }

  // **Started runs.** No command changes one, or the record of it, until a new day clears both.
  claim if command is not :new_day {
    keeps_started(old state.runs, state.runs) and keeps_record(old state.tunnel, state.tunnel)
  }

  claim if succeeds and command is :new_day {
    state.runs.all.is_empty() and (old state).order.waiting.is_empty()
  }

  // **Fit.** Every run on the list can be built, and so can the reference car.
  claim if succeeds { all_fit(state) }

  // **Pairs.** Whatever the command, the reply has just the runs whose comparison it took away.
  claim if succeeds and plan.day(old state) returns before and plan.day(state) returns after {
    every id: RunId {
      result.unpaired.has(id) == loses_comparison(before, after, id)
    }
  }

  (reference_car, owed) = (reference.build(state), drift.owed(state))
  rows_before = plan.day(state)
  effect = carry_out(edit state, command, now)

  // Only the car that they started under can check these rows. Every other refusal comes first.
  if not is_unchecked and not owed.is_empty() and reference.build(state) != reference_car {
    fail Rejection(:drift, owed.join(" "))
  }

  Reply { revision: state.revision, effect, unpaired: pairs.unpaired(rows_before, plan.day(state)) }
}

fn carry_out(edit state: State, command: Command, now: Moment) -> Effect {
  claim if succeeds and lists_agree(old state) { lists_agree(state) }
  claim if succeeds and parts_are_known(old state) { parts_are_known(state) }

  state.revision += 1
  var effect = Effect.nothing_to_tell
  match command {
    :slot(name, mount) => put_slot(edit state.catalog, name, mount)
    :part(name, slot, minutes, rules) => put_part(edit state.catalog, name, slot, minutes, rules)
    :scrap(name) => scrap(edit state, name)
    :add_run(name, minutes, edits) => add_run(edit state, name, minutes, edits)
    :edit_run(name, minutes, edits) => effect = :altered(edit_run(edit state, name, minutes, edits))
    :swap(part, spare) => effect = :altered(swap_part(edit state, part, spare))
    :move(name, place) => move(edit state, name, place)
    :drop(name) => drop(edit state, name)
    :pin(name, is_pinned) => set_pin(edit state, name, is_pinned)
    :arrange => effect = :saved(arrange(edit state))
    :reference(name, interval) => choose_reference(edit state, name, interval)
    :report(action, part) => report(edit state, action, part)
    :start(label) => start(edit state, label, now)
    :finish(label) => finish(edit state, label)
    :new_day => new_day(edit state)
  }

  check_fits(state)
  effect
}

// ## Fit

// One edit can alter many builds, so this checks them all. A dropped run is checked when it's put
// back.
fn check_fits(state: State) {
  claim succeeds == all_fit(state)

  if reference.id(state) is some(id) { check_fit(state, id) }
  for id in state.order.waiting { check_fit(state, id) }
}

fn check_fit(state: State, id: RunId) {
  claim succeeds == run_fits(state, id)

  checked = state.runs.all[id]
  if find_misfit(state.catalog, checked.build) is some(misfit) {
    fail Rejection(:misfit, "in {checked.name}, {misfit.explain(state.catalog)}")
  }
}
