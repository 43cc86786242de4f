// SLOT, PART and SCRAP.
part of commands

fn put_slot(edit catalog: Catalog, name: Name, mount: Name?) {
  catalog.put_slot(Slot { name, mount: mount.map(it => catalog.slot_named(it)) })
}

fn put_part(edit catalog: Catalog, name: Name, slot: Name, minutes: Minutes, rules: FitRules) {
  claim keeps_meanings(old catalog, catalog)
  claim if (old catalog).is_consistent() { catalog.is_consistent() }

  catalog.put_part(Part {
    name,
    slot: catalog.slot_named(slot),
    minutes,
    needs: rules.needs.map(choices => choices.map(it => catalog.part_named(it))),
    clashes: rules.clashes.map(it => catalog.part_named(it)),
  })
}

fn scrap(edit state: State, name: Name) {
  claim if succeeds { is_scrapped(old state.catalog, state.catalog, name) }
  claim if succeeds and parts_are_known(old state) { parts_are_known(state) }

  id = state.catalog.part_named(name)

  // A row's builds can be older than any run's, if a run was edited after the row started.
  is_in_a_build = state.tunnel.car.has(id)
    or state.runs.all.any(each => each.build.has(id))
    or state.tunnel.started.any(row => row.has_part(id))
  if is_in_a_build {
    fail Rejection(:used, "{name} is on the car or in one of the day's builds")
  }

  state.catalog.remove_part(id)
}

// ## What's proved

pub fn catalog_claims(
  edit state: State,
  command: Command,
  is_unchecked: Bool,
  now: Moment,
) -> Reply {
  // **Parts.** A part keeps its name and its slot until it's scrapped, and no build has it by then.
  claim if succeeds and command is :scrap(name) {
    is_scrapped(old state.catalog, state.catalog, name)
  } else if succeeds {
    keeps_meanings(old state.catalog, state.catalog)
  }

  run(edit state, command, is_unchecked, now)
}

spec fn is_scrapped(before: Catalog, after: Catalog, name: Name) -> Bool {
  after.slots == before.slots and any id, part in before.parts {
    part.name == name and not after.parts.has(id) and every other: PartId {
      other == id or after.parts.get(other) == before.parts.get(other)
    }
  }
}
