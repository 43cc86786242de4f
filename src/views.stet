// What clients are shown, as lines of text.
import ./catalog { Catalog }
import ./protocol { Query }
import ./state { State }

pub fn show(state: State, query: Query) -> List<Text> {
  match query {
    :parts => catalog_lines(state.catalog)
  }
}

// The commands that would describe this catalog.
fn catalog_lines(catalog: Catalog) -> List<Text> {
  catalog.slots.map(slot => match slot.mount {
    some(mount) => "SLOT {slot.name} ON {catalog.slots[mount].name}"
    none => "SLOT {slot.name}"
  })
}
