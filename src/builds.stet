// The places on the car, which hold one part each.

pub const max_slots = 100

pub type SlotId = Int where 0 <= it < max_slots
pub type PartId = distinct u16
