// The slots that the car has.
import server/store
import ./builds { max_slots, SlotId }
import ./rejection { Rejection }
import ./terms { Name }

// A slot with a mount is on another slot's part, as a flap is on a wing.
pub data Slot { name: Name, mount: SlotId? }

pub type Catalog { pub readonly slots: List<Slot> = [] }
  claim @slots.size <= max_slots
  // A slot comes after its mount, so slots are in an order that a car can be built in.
  claim every id, slot in @slots {
    if slot.mount is some(mount) { mount < id }
  }

pub Catalog is store.Row

pub fn Catalog.new() -> Catalog { Catalog {} }

pub fn Catalog.slot_named(self, name: Name) -> SlotId {
  @slots.find_where(slot => slot.name == name) else fail Rejection(:missing, "no slot {name}")
}

// Adds a slot, or replaces the one that has its name.
pub fn Catalog.put_slot(edit self, take slot: Slot) {
  id = @slots.find_where(known => known.name == slot.name) else @slots.size
  if id == max_slots { fail Rejection(:full, "the car has {max_slots} slots") }
  if slot.mount is some(mount) and mount >= id {
    fail Rejection(:order, "{slot.name} can only be on a slot that was described before it")
  }

  if id == @slots.size { @slots.push(slot) } else { @slots[id] = slot }
}
