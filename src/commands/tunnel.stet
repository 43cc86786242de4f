// FITTED and REMOVED, START and FINISH, and NEWDAY.
part of commands

fn report(edit state: State, action: Action, name: Name) {
  claim every step: Step {
    if state.catalog.is_consistent() and can_report(old state, step, action, name) {
      succeeds and state.tunnel.car == after_step(old state.tunnel.car, step)
    }
  }

  claim if succeeds and parts_are_known(old state) { parts_are_known(state) }

  part = state.catalog.part_named(name)
  state.tunnel.record(state.catalog, Step { action, slot: state.catalog.part(part).slot, part })
}

// The client names the run, so that a reorder which it hasn't seen can't start a different one.
fn start(edit state: State, label: Str, now: Moment) {
  claim if succeeds { is_next_started(old state, state, label) }
  claim if succeeds { pins_follow_runs(old state.order, state.order) }
  claim if plan.day(old state) returns rows {
    succeeds == is_startable(old state, rows, label)
      and (fails or state.tunnel.running() == rows[old state.tunnel.started.size])
  }

  claim if succeeds and all_fit(old state) { all_fit(state) }
  claim if succeeds and lists_agree(old state) { lists_agree(state) }
  claim if succeeds and parts_are_known(old state) { parts_are_known(state) }

  row = plan.next_row(state) else fail Rejection(:turn, "no run is waiting")
  next = row.label(state.runs)
  if label != next { fail Rejection(:turn, "{next} is next") }

  state.tunnel.start(row, now)
  if row.repeat is none {
    state.runs.mark_started(row.run)
    state.order.remove(row.run)
  }
}

fn finish(edit state: State, label: Str) {
  row = state.tunnel.running() else fail Rejection(:turn, "no run is in progress")
  running = row.label(state.runs)
  if label != running { fail Rejection(:turn, "{running} is in progress") }
  state.tunnel.finish()
}

// Forgets the day's runs. The catalog, the car and the interval between repeats stay.
fn new_day(edit state: State) {
  claim if succeeds { lists_agree(state) }
  claim if succeeds and parts_are_known(old state) { parts_are_known(state) }

  state.tunnel = state.tunnel.for_new_day()
  if state.order.waiting.first() is some(id) {
    fail Rejection(:used, "{state.runs.all[id].name} is still waiting")
  }

  state.runs = Runs.new()
}

// ## What's proved

pub fn tunnel_claims(
  edit state: State,
  command: Command,
  is_unchecked: Bool,
  now: Moment,
) -> Reply {
  // **Mechanics.** Any step that's possible is accepted by its part's name, and is done to the car.
  claim if is_sound(old state) and command is :report(action, name) {
    every step: Step {
      if can_report(old state, step, action, name) {
        succeeds and state.tunnel.car == after_step(old state.tunnel.car, step)
      }
    }
  }

  claim if command is not :report(_, _) { state.tunnel.car == old state.tunnel.car }

  // **Starting and finishing.** A run stays in progress, and the car stays as it is, until FINISH
  // names that run.
  claim if succeeds and (old state).tunnel.running() is some(row) {
    if command is :finish(label) {
      label == row.label(old state.runs) and state.tunnel.running() is none
    } else {
      state.tunnel == old state.tunnel
    }
  }

  // START records the next row and freezes that very run, and no other command starts anything.
  claim if succeeds and command is :start(label) { is_next_started(old state, state, label) }
  claim if command is not :start(_) | :new_day { state.tunnel.started == old state.tunnel.started }

  // START is accepted just when it names the day's next row, and the tunnel is ready for that.
  claim if is_sound(old state) and command is :start(label) and plan.day(old state) returns rows {
    succeeds == is_startable(old state, rows, label)
  }

  run(edit state, command, is_unchecked, now)
}

spec fn can_report(state: State, step: Step, action: Action, name: Name) -> Bool {
  step.action == action
    and state.catalog.name_of(step.part) == name
    and state.catalog.has_in_slot(step.part, step.slot)
    and state.tunnel.running() is none
    and is_possible(state.catalog, state.tunnel.car, step)
}

spec fn is_startable(state: State, rows: [Row], label: Str) -> Bool {
  rows.get(state.tunnel.started.size) is some(row)
    and row.label(state.runs) == label
    and state.tunnel.can_start(row)
}

// One row is added to the record, with the car's build. It's either a repeat of the reference car,
// or the first waiting run, which is then frozen and leaves the order.
spec fn is_next_started(before: State, after: State, label: Str) -> Bool {
  row = after.tunnel.running() else return false
  started = before.runs.all.get(row.run) else return false
  after.tunnel.started == before.tunnel.started + [row]
    and row.label(before.runs) == label
    and row.build == before.tunnel.car
    and row.build == started.build
    and if row.repeat is none {
      before.order.waiting == [row.run] + after.order.waiting
        and after.runs.all
          == before.runs.all.with_item_at(row.run, Run { ..started, has_started: true })
    } else {
      row.run == reference.id(before) and after.runs == before.runs and after.order == before.order
    }
}
