// REFERENCE, and the claims that every command keeps to the rule in src/reference.stet.
part of commands

fn choose_reference(edit state: State, name: Name, interval: Interval) {
  reference.choose(edit state, state.runs.named(name), interval)
}

// ## What's proved

pub fn reference_claims(
  edit state: State,
  command: Command,
  is_unchecked: Bool,
  now: Moment,
) -> Reply {
  // **The reference.** One that was chosen, or that a row has started under, only changes by hand.
  claim if succeeds and command is :reference(_, _) | :start(_) { reference.is_settled(state) }
  claim if succeeds
      and reference.is_settled(old state)
      and command is not :reference(_, _) | :new_day {
    state.reference == old state.reference and reference.is_settled(state)
  }

  // Nothing else settles it.
  claim if succeeds
      and is_sound(old state)
      and command is not :reference(_, _) | :start(_)
      and not reference.is_settled(old state) {
    not reference.is_settled(state)
  }

  // While it's open, no DROP or RUN leaves the waiting runs with a reference that none of them
  // needs.
  claim if succeeds
      and command is :drop(_) | :add_run(_, _, _)
      and not reference.is_settled(state) {
    state.order.waiting.is_empty() or reference.is_needed(state)
  }

  run(edit state, command, is_unchecked, now)
}
