// Checks that a build's parts fit together.
import ./builds { Build, max_slots, PartId, SlotId }
import ./catalog { Catalog }

pub type Misfit =
  | unmounted(part: PartId, mount: SlotId)
  | lacks(part: PartId, choices: List<PartId>)
  | clash(part: PartId, other: PartId)

// Every part has something to be mounted on.
pub spec fn holds_together(catalog: Catalog, build: Build) -> Bool {
  every slot in 0..max_slots {
    if build[slot] is not none and catalog.mount_of(slot) is some(mount) {
      build[mount] is not none
    }
  }
}

// Every part has what it needs, and nothing that it clashes with.
spec fn follows_rules(catalog: Catalog, build: Build) -> Bool {
  every slot in 0..max_slots {
    if build[slot] is some(id) { part_follows_rules(catalog, build, id) }
  }
}

spec fn part_follows_rules(catalog: Catalog, build: Build, id: PartId) -> Bool {
  part = catalog.parts.get(id) else return false
  part.needs.all(choices => choices.any(other => build.has(other)))
    and not part.clashes.any(other => build.has(other))
}

pub spec fn fits(catalog: Catalog, build: Build) -> Bool {
  holds_together(catalog, build) and follows_rules(catalog, build)
}

pub fn find_misfit(catalog: Catalog, build: Build) -> Misfit? {
  claim (result is none) == fits(catalog, build)

  fitted = parts_in(build)
  for slot in 0..max_slots {
    id = build[slot] else continue
    if catalog.mount_of(slot) is some(mount) and build[mount] is none {
      return :unmounted(id, mount)
    }

    if broken_rule(catalog, fitted, id) is some(misfit) { return misfit }
  }

  none
}

// A Set is much quicker to search for each rule than the build is.
fn parts_in(build: Build) -> Set<PartId> {
  claim every id: PartId { result.has(id) == build.has(id) }

  Set.of(build.filter_map(part => part))
}

fn broken_rule(catalog: Catalog, fitted: Set<PartId>, id: PartId) -> Misfit? {
  part = catalog.part(id)
  if part.needs.first_where(choices => not choices.any(other => fitted.has(other)))
      is some(choices) {
    return :lacks(id, choices)
  }

  :clash(id, try part.clashes.first_where(other => fitted.has(other)))
}

pub fn Misfit.explain(self, catalog: Catalog) -> Text {
  match self {
    :unmounted(part, mount) =>
      "{catalog.part(part).name} needs a part in {catalog.slots[mount].name}"
    :lacks(part, choices) => "{catalog.part(part).name} needs {catalog.list_choices(choices)}"
    :clash(part, other) => "{catalog.part(part).name} clashes with {catalog.part(other).name}"
  }
}
