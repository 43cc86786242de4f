// The claims on `ERR drift`, and on UNCHECKED, which waives it. `run` itself gives that refusal,
// and src/drift.stet says which rows are owed a check.
part of commands

pub fn drift_claims(edit state: State, command: Command, is_unchecked: Bool, now: Moment) -> Reply {
  // **Drift.** No command takes away the closing check of a run that has started, unless told to.
  claim if succeeds
      and not is_unchecked
      and plan.day(old state) returns before
      and plan.day(state) returns after {
    keeps_closing_checks(old state.tunnel.started, before, after)
  }

  // With UNCHECKED, `run` adds no refusal to the command's own.
  claim if is_unchecked and fails { carry_out failed }

  run(edit state, command, is_unchecked, now)
}

// Tries a command with and without the word. Nothing calls this, which is here for its claim.
pub fn unchecked_waives_only_drift(state: State, command: Command, now: Moment) -> ProofOnly<Bool> {
  claim result

  var plain = copy state, unchecked = copy state
  without = outcome(edit plain, command, false, now)
  with_word = outcome(edit unchecked, command, true, now)
  proof_only(
    if with_word is :replied(_)
        and drift.is_any_owed(state)
        and reference.build(unchecked) != reference.build(state) {
      without is :refused(Rejection { reason: :drift, .. })
    } else {
      without == with_word and identical(plain, unchecked)
    }
  )
}

type Outcome = replied(Reply) | refused(Rejection)

fn outcome(edit state: State, command: Command, is_unchecked: Bool, now: Moment) -> Outcome {
  :replied(run(edit state, command, is_unchecked, now) catch e { return :refused(e) })
}
