// The commands that write. Each one edits a draft of the State, which is discarded if the command
// is rejected, so a command doesn't have to undo its earlier edits.
//
// This file has what's the same for every command, and commands/ has a part for each subject. A
// part ends with its claims on `run`. Those stand on a function that only calls `run`, and that
// nothing calls, since a lemma can't make a call that edits.
part commands/catalog, commands/order, commands/reference, commands/runs, commands/swap

import ./arranging { arrange, keeps_the_rules, minutes_to_come }
import ./builds { Build, max_slots, no_changes, PartId }
import ./catalog { Catalog, keeps_meanings, Part, Slot }
import ./change_list { Action, after_step, is_possible, Step }
import ./drift { keeps_closing_checks }
import ./fitting { find_misfit }
import ./order { Order }
import ./pairs { loses_comparison }
import ./plan
import ./protocol { Command, FitRules, Place, RunEdit }
import ./reference
import ./rejection { Rejection }
import ./reply { Effect, Reply }
import ./rows { Row }
import ./runs { Description, is_swapped, keeps_names, keeps_started, Run, RunId, Runs }
import ./soundness {
  all_fit, changes_are_known, is_sound, lists_agree, parts_are_known, resolving_adds_no_part,
  run_fits,
}
import ./state { State }
import ./terms { Interval, Minutes, Name }
import ./tunnel { keeps_record }

// A command that ends with UNCHECKED may give up closing drift checks.
pub fn run(edit state: State, command: Command, is_unchecked: Bool, now: Moment) -> Reply {
  // **Started runs.** No command changes one, or the record of it, until a new day clears both.
  claim if command is not :new_day {
    keeps_started(old state.runs, state.runs) and keeps_record(old state.tunnel, state.tunnel)
  }

  claim if succeeds and command is :new_day {
    state.runs.all.is_empty() and (old state).order.waiting.is_empty()
  }

  // A run stays in progress, and the car stays as it is, until FINISH names that run.
  claim if succeeds and (old state).tunnel.running() is some(row) {
    if command is :finish(label) {
      label == row.label(old state.runs) and state.tunnel.running() is none
    } else {
      state.tunnel == old state.tunnel
    }
  }

  // START records the next row and freezes that very run, and no other command starts anything.
  claim if succeeds and command is :start(label) { is_next_started(old state, state, label) }
  claim if command is not :start(_) | :new_day { state.tunnel.started == old state.tunnel.started }

  // START is accepted just when it names the day's next row, and the tunnel is ready for that.
  claim if is_sound(old state) and command is :start(label) and plan.day(old state) returns rows {
    succeeds == is_startable(old state, rows, label)
  }

  // **Drift.** No command takes away the closing check of a run that has started, unless told to.
  claim if succeeds
      and not is_unchecked
      and plan.day(old state) returns before
      and plan.day(state) returns after {
    keeps_closing_checks(old state.tunnel.started, before, after)
  }

  // **Pairs.** Whatever the command, the reply has just the runs whose comparison it took away.
  claim if succeeds and plan.day(old state) returns before and plan.day(state) returns after {
    every id: RunId {
      result.unpaired.has(id) == loses_comparison(before, after, id)
    }
  }

  // With UNCHECKED, this adds no refusal to the command's own.
  claim if is_unchecked and fails { carry_out failed }

  // **Fit.** Every run on the list can be built, and so can the reference car.
  claim if succeeds { all_fit(state) }

  // **Mechanics.** Any step that's possible is accepted by its part's name, and is done to the car.
  claim if is_sound(old state) and command is :report(action, name) {
    every step: Step {
      if can_report(old state, step, action, name) {
        succeeds and state.tunnel.car == after_step(old state.tunnel.car, step)
      }
    }
  }

  claim if command is not :report(_, _) { state.tunnel.car == old state.tunnel.car }

  claim if succeeds and is_sound(old state) { is_sound(state) }

  (reference_car, owed) = (reference.build(state), drift.owed(state))
  rows_before = plan.day(state)
  effect = carry_out(edit state, command, now)

  // Only the car that they started under can check these rows. Every other refusal comes first.
  if not is_unchecked and not owed.is_empty() and reference.build(state) != reference_car {
    fail Rejection(:drift, owed.join(" "))
  }

  Reply { revision: state.revision, effect, unpaired: pairs.unpaired(rows_before, plan.day(state)) }
}

fn carry_out(edit state: State, command: Command, now: Moment) -> Effect {
  claim if succeeds and lists_agree(old state) { lists_agree(state) }
  claim if succeeds and parts_are_known(old state) { parts_are_known(state) }

  state.revision += 1
  var effect = Effect.nothing_to_tell
  match command {
    :slot(name, mount) => put_slot(edit state.catalog, name, mount)
    :part(name, slot, minutes, rules) => put_part(edit state.catalog, name, slot, minutes, rules)
    :scrap(name) => scrap(edit state, name)
    :add_run(name, minutes, edits) => add_run(edit state, name, minutes, edits)
    :edit_run(name, minutes, edits) => effect = :altered(edit_run(edit state, name, minutes, edits))
    :swap(part, spare) => effect = :altered(swap_part(edit state, part, spare))
    :move(name, place) => move(edit state, name, place)
    :drop(name) => drop(edit state, name)
    :pin(name, is_pinned) => set_pin(edit state, name, is_pinned)
    :arrange => effect = :saved(arrange(edit state))
    :reference(name, interval) => choose_reference(edit state, name, interval)
    :report(action, part) => report(edit state, action, part)
    :start(label) => start(edit state, label, now)
    :finish(label) => finish(edit state, label)
    :new_day => new_day(edit state)
  }

  check_fits(state)
  effect
}

// ## UNCHECKED

// Tries a command with and without the word. Nothing calls this, which is here for its claim.
pub fn unchecked_waives_only_drift(state: State, command: Command, now: Moment) -> ProofOnly<Bool> {
  claim result

  var plain = copy state, unchecked = copy state
  without = outcome(edit plain, command, false, now)
  with_word = outcome(edit unchecked, command, true, now)
  proof_only(
    if with_word is :replied(_)
        and drift.is_any_owed(state)
        and reference.build(unchecked) != reference.build(state) {
      without is :refused(Rejection { reason: :drift, .. })
    } else {
      without == with_word and identical(plain, unchecked)
    }
  )
}

type Outcome = replied(Reply) | refused(Rejection)

fn outcome(edit state: State, command: Command, is_unchecked: Bool, now: Moment) -> Outcome {
  :replied(run(edit state, command, is_unchecked, now) catch e { return :refused(e) })
}

// ## Fit

// One edit can alter many builds, so this checks them all. A dropped run is checked when it's put
// back.
fn check_fits(state: State) {
  claim succeeds == all_fit(state)

  if reference.id(state) is some(id) { check_fit(state, id) }
  for id in state.order.waiting { check_fit(state, id) }
}

fn check_fit(state: State, id: RunId) {
  claim succeeds == run_fits(state, id)

  checked = state.runs.all[id]
  if find_misfit(state.catalog, checked.build) is some(misfit) {
    fail Rejection(:misfit, "in {checked.name}, {misfit.explain(state.catalog)}")
  }
}

// ## The tunnel

spec fn can_report(state: State, step: Step, action: Action, name: Name) -> Bool {
  step.action == action
    and state.catalog.name_of(step.part) == name
    and state.catalog.has_in_slot(step.part, step.slot)
    and state.tunnel.running() is none
    and is_possible(state.catalog, state.tunnel.car, step)
}

fn report(edit state: State, action: Action, name: Name) {
  claim every step: Step {
    if state.catalog.is_consistent() and can_report(old state, step, action, name) {
      succeeds and state.tunnel.car == after_step(old state.tunnel.car, step)
    }
  }

  claim if succeeds and parts_are_known(old state) { parts_are_known(state) }

  part = state.catalog.part_named(name)
  state.tunnel.record(state.catalog, Step { action, slot: state.catalog.part(part).slot, part })
}

spec fn is_startable(state: State, rows: [Row], label: Str) -> Bool {
  rows.get(state.tunnel.started.size) is some(row)
    and row.label(state.runs) == label
    and state.tunnel.can_start(row)
}

// One row is added to the record, with the car's build. It's either a repeat of the reference car,
// or the first waiting run, which is then frozen and leaves the order.
spec fn is_next_started(before: State, after: State, label: Str) -> Bool {
  row = after.tunnel.running() else return false
  started = before.runs.all.get(row.run) else return false
  after.tunnel.started == before.tunnel.started + [row]
    and row.label(before.runs) == label
    and row.build == before.tunnel.car
    and row.build == started.build
    and if row.repeat is none {
      before.order.waiting == [row.run] + after.order.waiting
        and after.runs.all
          == before.runs.all.with_item_at(row.run, Run { ..started, has_started: true })
    } else {
      row.run == reference.id(before) and after.runs == before.runs and after.order == before.order
    }
}

// The client names the run, so that a reorder which it hasn't seen can't start a different one.
fn start(edit state: State, label: Str, now: Moment) {
  claim if succeeds { is_next_started(old state, state, label) }
  claim if succeeds { pins_follow_runs(old state.order, state.order) }
  claim if plan.day(old state) returns rows {
    succeeds == is_startable(old state, rows, label)
      and (fails or state.tunnel.running() == rows[old state.tunnel.started.size])
  }

  claim if succeeds and all_fit(old state) { all_fit(state) }
  claim if succeeds and lists_agree(old state) { lists_agree(state) }
  claim if succeeds and parts_are_known(old state) { parts_are_known(state) }

  row = plan.next_row(state) else fail Rejection(:turn, "no run is waiting")
  next = row.label(state.runs)
  if label != next { fail Rejection(:turn, "{next} is next") }

  state.tunnel.start(row, now)
  if row.repeat is none {
    state.runs.mark_started(row.run)
    state.order.remove(row.run)
  }
}

fn finish(edit state: State, label: Str) {
  row = state.tunnel.running() else fail Rejection(:turn, "no run is in progress")
  running = row.label(state.runs)
  if label != running { fail Rejection(:turn, "{running} is in progress") }
  state.tunnel.finish()
}

// Forgets the day's runs. The catalog, the car and the interval between repeats stay.
fn new_day(edit state: State) {
  claim if succeeds { lists_agree(state) }
  claim if succeeds and parts_are_known(old state) { parts_are_known(state) }

  state.tunnel = state.tunnel.for_new_day()
  if state.order.waiting.first() is some(id) {
    fail Rejection(:used, "{state.runs.all[id].name} is still waiting")
  }

  state.runs = Runs.new()
}
