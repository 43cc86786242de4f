// MOVE, DROP, PIN and UNPIN, and the claims on ARRANGE, whose work is in arranging.stet.
part of commands

// This also puts a dropped run back on the list.
fn move(edit state: State, name: Name, place: Place) {
  claim if succeeds { is_moved(old state, state, name, place) }
  claim if succeeds { pins_follow_runs(old state.order, state.order) }
  claim if succeeds and lists_agree(old state) { lists_agree(state) }
  claim if is_sound(old state) and is_plain_move(old state, name, place) {
    succeeds and all_fit(state)
  }

  was_pinned = state.order.pinned.has(state.runs.named(name))
  id = unlist(edit state, name)
  position = match place {
    :first => 0
    :last => state.order.waiting.size
    :before(other) => place_among_waiting(state, other)
    :after(other) => place_among_waiting(state, other) + 1
  }

  // allow(slow-guard): A day has at most 500 runs.
  state.order.insert(position, id)
  state.order.set_pin(id, was_pinned)
}

fn place_among_waiting(state: State, name: Name) -> Size {
  state.order.waiting.find(state.runs.named(name))
    else fail Rejection(:unlisted, "{name} isn't another waiting run")
}

fn drop(edit state: State, name: Name) {
  claim if is_sound(old state) and is_waiting(old state, name) { succeeds and all_fit(state) }

  _ = unlist(edit state, name)
  reference.give_way_if_unneeded(edit state)
}

fn unlist(edit state: State, name: Name) -> RunId {
  claim pins_follow_runs(old state.order, state.order)

  id = state.runs.named(name)
  state.runs.check_not_started(id)
  state.order.remove(id)
  id
}

fn set_pin(edit state: State, name: Name, is_pinned: Bool) {
  claim if succeeds { is_pin_set(old state, state, name, is_pinned) }
  claim if is_sound(old state) { succeeds == is_waiting(old state, name) and all_fit(state) }

  id = state.runs.named(name)
  state.runs.check_not_started(id)
  if not state.order.waiting.has(id) { fail Rejection(:unlisted, "{name} has been dropped") }
  state.order.set_pin(id, is_pinned)
}

// ## What's proved

pub fn order_claims(edit state: State, command: Command, is_unchecked: Bool, now: Moment) -> Reply {
  // **Reordering.** It changes nothing but the order, and so not what any run tests.
  claim if command is :move(_, _) | :pin(_, _) | :arrange {
    identical(state, State { ..old state, revision: state.revision, order: state.order })
  }

  // DROP may also pass the reference to another run.
  claim if command is :drop(_) {
    identical(state, State {
      ..old state,
      revision: state.revision,
      order: state.order,
      reference: state.reference,
    }) and reference.differs_only_in_run(old state.reference, state.reference)
  }

  // The run goes just where it's told to, and the others stay in their order.
  claim if succeeds and command is :move(name, place) { is_moved(old state, state, name, place) }
  claim if succeeds and command is :drop(name) { is_dropped(old state, state, name) }

  // No other command loses a waiting run or shuffles the order.
  claim if command is not :move(_, _) | :drop(_) | :arrange | :add_run(_, _, _) | :start(_) {
    state.order.waiting == old state.order.waiting
  }

  // Any run that's waiting can be dropped, or moved to any place among the others.
  claim if is_sound(old state) and command is :drop(name) and is_waiting(old state, name) {
    succeeds
  }

  claim if is_sound(old state)
      and command is :move(name, place)
      and is_plain_move(old state, name, place) {
    succeeds
  }

  // **Arranging.** It's never refused, and leaves an allowed order of the same runs.
  claim if is_sound(old state) and command is :arrange { succeeds }
  claim if command is :arrange { keeps_the_rules(old state, state.order.waiting) }

  // The day is no longer, the reply says just what was saved, and only a saving changes the order.
  claim if succeeds and command is :arrange {
    saved = minutes_to_come(old state) - minutes_to_come(state)
    saved >= 0
      and result.revision == state.revision
      and result.effect is :saved(minutes)
      and minutes == saved
      and (saved > 0 or state.order.waiting == old state.order.waiting)
  }

  // **Pins.** PIN and UNPIN are accepted for just the waiting runs.
  claim if is_sound(old state) and command is :pin(name, _) {
    succeeds == is_waiting(old state, name)
  }

  // They mark only the run that they name. Otherwise a run keeps its pin as long as it's waiting.
  claim if succeeds and command is :pin(name, is_pinned) {
    is_pin_set(old state, state, name, is_pinned)
  } else if succeeds {
    pins_follow_runs(old state.order, state.order)
  }

  run(edit state, command, is_unchecked, now)
}

spec fn is_waiting(state: State, name: Name) -> Bool {
  state.runs.id_of(name) is some(id) and state.order.waiting.any(each => each == id)
}

spec fn is_plain_move(state: State, name: Name, place: Place) -> Bool {
  is_waiting(state, name) and match place {
    :first | :last => true
    :before(other) | :after(other) => other != name and is_waiting(state, other)
  }
}

spec fn is_dropped(before: State, after: State, name: Name) -> Bool {
  id = before.runs.id_of(name) else return false
  after.order.waiting == before.order.waiting.filter(each => each != id)
}

spec fn is_moved(before: State, after: State, name: Name, place: Place) -> Bool {
  id = before.runs.id_of(name) else return false
  waiting = after.order.waiting
  at = waiting.find_where(each => each == id) else return false
  waiting[..at] + waiting[at + 1..] == before.order.waiting.filter(each => each != id)
    and match place {
      :first => at == 0
      :last => at == waiting.size - 1
      :before(other) => at + 1 < waiting.size and before.runs.id_of(other) == waiting[at + 1]
      :after(other) => at > 0 and before.runs.id_of(other) == waiting[at - 1]
    }
}

// No run gains a pin, and one only loses it by leaving the list.
spec fn pins_follow_runs(before: Order, after: Order) -> Bool {
  every id: RunId {
    after.pinned.has(id) == (before.pinned.has(id) and after.waiting.has(id))
  }
}

// Only that run's pin changes.
spec fn is_pin_set(before: State, after: State, name: Name, is_pinned: Bool) -> Bool {
  every id: RunId {
    after.order.pinned.has(id)
      == if before.runs.id_of(name) == id { is_pinned } else { before.order.pinned.has(id) }
  }
}
