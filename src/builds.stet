// A build says which part is in each of the car's slots.

pub const max_slots = 100

pub type SlotId = Int where 0 <= it < max_slots
pub type PartId = distinct u16

pub type Build = [PartId?; max_slots]

pub const bare_car: Build = [none; max_slots]

// What a run does with one slot of the build that it came from.
pub type Change = keep | empty | fit(PartId)
pub type Changes = [Change; max_slots]

pub const no_changes: Changes = [Change.keep; max_slots]

pub fn with_changes(base: Build, changes: Changes) -> Build {
  claim every slot in 0..max_slots {
    match changes[slot] {
      :keep => result[slot] == base[slot]
      :empty => result[slot] is none
      :fit(part) => result[slot] == part
    }
  }

  var build = base
  for slot in 0..max_slots {
    match changes[slot] {
      :keep => {}
      :empty => build[slot] = none
      :fit(part) => build[slot] = part
    }
  }

  build
}
