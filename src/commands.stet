// The commands that write. Each one edits a draft of the State, which is discarded if the command
// is rejected, so a command doesn't have to undo its earlier edits.
import ./catalog { Part, Slot }
import ./protocol { Command }
import ./state { State }

// Returns the reply.
pub fn run(edit state: State, command: Command) -> Text {
  match command {
    :slot(name, mount) => {
      state.catalog.put_slot(Slot { name, mount: mount.map(it => state.catalog.slot_named(it)) })
    }
    :part(name, slot, minutes, rules) => state.catalog.put_part(Part {
      name,
      slot: state.catalog.slot_named(slot),
      minutes,
      needs: rules.needs.map(choices => choices.map(it => state.catalog.part_named(it))),
      clashes: rules.clashes.map(it => state.catalog.part_named(it)),
    })
  }

  state.revision += 1
  "OK {state.revision}"
}
