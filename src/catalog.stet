// The slots that the car has, and the parts that go in them.
import server/store
import ./builds { Build, max_slots, PartId, SlotId }
import ./rejection { Rejection }
import ./terms { Minutes, Name }

const max_parts = 2_000

// A slot with a mount is on another slot's part, as a flap is on a wing.
pub data Slot { name: Name, mount: SlotId? }

pub data Part {
  name: Name,
  slot: SlotId,
  minutes: Minutes,           // How long it takes to fit, and also to remove.
  needs: List<List<PartId>>,  // The car must have one part from each of these lists.
  clashes: List<PartId>,      // The car must have none of these.
}

pub type Catalog {
  pub readonly slots: List<Slot> = [],
  pub readonly parts: Map<PartId, Part> = Map(),
}
  claim @slots.size <= max_slots
  // A slot comes after its mount, so slots are in an order that a car can be built in.
  claim every id, slot in @slots {
    if slot.mount is some(mount) { mount < id }
  }

pub Catalog is store.Row

pub fn Catalog.new() -> Catalog { Catalog {} }

// ## What refers to the catalog

pub spec fn Catalog.has_in_slot(self, id: PartId, slot: Int) -> Bool {
  @parts.get(id) is some(part) and part.slot == slot
}

pub spec fn Catalog.has_parts_of(self, build: Build) -> Bool {
  every slot in 0..max_slots {
    if build[slot] is some(id) { @has_in_slot(id, slot) }
  }
}

// The part's slot is in the catalog, and so is every part that its rules name.
pub spec fn Catalog.has_all_named_by(self, part: Part) -> Bool {
  part.slot < @slots.size
    and (every id in part.clashes { @parts.has(id) })
    and every choices in part.needs {
      every id in choices { @parts.has(id) }
    }
}

// The rules name only what's here, and no two parts share a name.
pub spec fn Catalog.is_consistent(self) -> Bool {
  every id, part in @parts {
    @has_all_named_by(part)
      and every other, twin in @parts { other == id or twin.name != part.name }
  }
}

pub spec fn Catalog.name_of(self, id: PartId) -> read Name? { @parts.get(id)?.name }

// Builds hold only numbers, so each has to go on meaning the same slot or part.
pub spec fn keeps_meanings(before: Catalog, after: Catalog) -> Bool {
  (every id, slot in before.slots { after.slots.get(id) is some(now) and now.name == slot.name })
    and every id, part in before.parts {
      after.parts.get(id) is some(now) and now.name == part.name and now.slot == part.slot
    }
}

// ## Slots

pub fn Catalog.slot_named(self, name: Name) -> SlotId {
  @slots.find_where(slot => slot.name == name) else fail Rejection(:missing, "no slot {name}")
}

pub fn Catalog.mount_of(self, slot: SlotId) -> SlotId? {
  // The claims on fit and on change lists ask this too, so it's held to what the slots say.
  claim every id, each in @slots { id != slot or result == each.mount }
  claim slot < @slots.size or result is none

  claim if result is some(mount) { mount < slot }

  @slots.get(slot)?.mount
}

// Adds a slot, or replaces the one that has its name.
pub fn Catalog.put_slot(edit self, take slot: Slot) {
  claim keeps_meanings(old self, self)
  claim if (old self).is_consistent() { @is_consistent() }

  id = @slots.find_where(known => known.name == slot.name) else @slots.size
  if id == max_slots { fail Rejection(:full, "the car has {max_slots} slots") }
  if slot.mount is some(mount) and mount >= id {
    fail Rejection(:order, "{slot.name} can only be on a slot that was described before it")
  }

  if id == @slots.size { @slots.push(slot) } else { @slots[id] = slot }
}

// ## Parts

pub fn Catalog.part(self, id: PartId) -> read Part {
  @parts.get(id) else panic("a part stays in the catalog while anything refers to it")
}

fn Catalog.find_part(self, name: Name) -> PartId? {
  claim if result is some(id) { @name_of(id) == name }
  claim (result is none) == every _, part in @parts { part.name != name }

  for id, part in @parts {
    if part.name == name { return id }
  }

  none
}

pub fn Catalog.part_named(self, name: Name) -> PartId {
  claim if succeeds { @name_of(result) == name }
  claim fails == every _, part in @parts { part.name != name }

  @find_part(name) else fail Rejection(:missing, "no part {name}")
}

pub fn Catalog.list_choices(self, choices: [PartId]) -> Text {
  choices.map(id => @part(id).name[..]).join("|")
}

// Fails unless the part is made for that slot.
pub fn Catalog.check_slot(self, id: PartId, slot: SlotId) {
  claim succeeds == @has_in_slot(id, slot)

  part = @part(id)
  if part.slot != slot {
    fail Rejection(:slot, "{part.name} goes in {@slots[part.slot].name}")
  }
}

// Adds a part, or replaces the one that has its name. A part can't move to another slot.
pub fn Catalog.put_part(edit self, take part: Part) {
  claim keeps_meanings(old self, self)
  claim if (old self).is_consistent() and (old self).has_all_named_by(part) { @is_consistent() }

  if @find_part(part.name) is some(id) {
    @check_slot(id, part.slot)
    @parts[id] = part
    return
  }

  @parts[@unused_part_id()] = part
}

// The caller has to make sure that no build has the part.
pub fn Catalog.remove_part(edit self, id: PartId) {
  claim @slots == old @slots
  claim if succeeds { not @parts.has(id) }
  claim every other: PartId { other == id or @parts.get(other) == (old @parts).get(other) }
  claim if (old self).is_consistent() { @is_consistent() }

  for other, part in @parts {
    if other != id and (part.clashes.has(id) or part.needs.any(choices => choices.has(id))) {
      fail Rejection(:used, "{part.name} names {@part(id).name}")
    }
  }

  @parts.retain((other, _) => other != id)
}

fn Catalog.unused_part_id(self) -> PartId {
  for number in 0..max_parts {
    id = PartId(u16(number))
    if not @parts.has(id) { return id }
  }

  fail Rejection(:full, "the catalog has {max_parts} parts")
}
