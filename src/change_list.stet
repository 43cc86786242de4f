// What the mechanics have to remove and fit, in order, to turn one build into another.
import ./builds { Build, max_slots, PartId, SlotId }
import ./catalog { Catalog }
import ./fitting { holds_together }

pub type Action = remove | fit

pub data Step { action: Action, slot: SlotId, part: PartId }

// A part only comes off if it's there and carries nothing. It only goes on if its slot is empty and
// its mount is there.
pub spec fn is_possible(catalog: Catalog, car: Build, step: Step) -> Bool {
  match step.action {
    :remove => car[step.slot] == step.part
      and every slot in 0..max_slots { catalog.mount_of(slot) != step.slot or car[slot] is none }
    :fit => car[step.slot] is none
      and (catalog.mount_of(step.slot) is not some(mount) or car[mount] is not none)
  }
}

pub fn after_step(car: Build, step: Step) -> Build {
  claim result[step.slot] == if step.action is :fit { some(step.part) } else { none }
  claim every slot in 0..max_slots { slot == step.slot or result[slot] == car[slot] }

  var changed = car
  changed[step.slot] = if step.action is :fit { step.part } else { none }
  changed
}

// The car after these steps, or none if one of them is impossible when its turn comes.
pub spec fn follow(catalog: Catalog, car: Build, steps: [Step]) -> Build? {
  last = steps.last() else return car
  before = try follow(catalog, car, steps[..steps.size - 1])
  if is_possible(catalog, before, last) { after_step(before, last) } else { none }
}

pub fn steps_between(catalog: Catalog, from: Build, to: Build) -> List<Step> {
  // **The change list.** Every step can be done in its turn, and they leave exactly the next build.
  claim if holds_together(catalog, to) { follow(catalog, from, result) == to }
  claim result.is_empty() == (from == to)

  claim every step in result {
    (if step.action is :fit { to[step.slot] } else { from[step.slot] }) == step.part
  }

  // Nothing is touched unless it, or something that it's mounted on, has to change.
  claim every step in result { disturbed_slots(catalog, from, to)[step.slot] }

  is_disturbed = disturbed_slots(catalog, from, to)
  var steps = List<Step>()
  spec var car = from

  // A slot comes after its mount, so this takes a flap off before its wing.
  for slot in reverse 0..max_slots {
    invariant follow(catalog, from, steps) == car
    invariant every each in 0..max_slots {
      car[each] == if each >= slot and is_disturbed[each] { none } else { from[each] }
    }

    if is_disturbed[slot] and from[slot] is some(part) {
      step = Step { action: :remove, slot, part }
      steps.push(step)
      spec car = after_step(car, step)
    }
  }

  for slot in 0..max_slots {
    invariant if holds_together(catalog, to) { follow(catalog, from, steps) == car }
    invariant every each in 0..max_slots {
      car[each] == if each >= slot and is_disturbed[each] { none } else { to[each] }
    }

    if is_disturbed[slot] and to[slot] is some(part) {
      step = Step { action: :fit, slot, part }
      steps.push(step)
      spec car = after_step(car, step)
    }
  }

  steps
}

pub fn minutes_for(catalog: Catalog, steps: [Step]) -> Int {
  steps.sum(step => catalog.part(step.part).minutes)
}

pub fn disturbed_slots(catalog: Catalog, from: Build, to: Build) -> [Bool; max_slots] {
  claim every slot in 0..max_slots {
    result[slot]
      == (from[slot] != to[slot] or (catalog.mount_of(slot) is some(mount) and result[mount]))
  }

  claim if from == to {
    every slot in 0..max_slots { not result[slot] }
  }

  var is_disturbed = [false; max_slots]
  for slot in 0..max_slots {
    is_disturbed[slot] =
      from[slot] != to[slot] or (catalog.mount_of(slot) is some(mount) and is_disturbed[mount])
  }

  is_disturbed
}
