// What an accepted command is told. A command works out the facts, and only `line` words them.
import ./runs { RunId, Runs }

pub data Reply {
  revision: Int,
  effect: Effect,
  unpaired: List<RunId>,  // The runs that lost their comparison, in the sheet's order.
}

// What a command has to tell of its own work.
pub type Effect =
  | nothing_to_tell
  | altered(List<RunId>)  // EDIT and SWAP name the runs whose builds they altered.
  | saved(minutes: Int)   // ARRANGE says how much sooner the day will end.

pub fn Reply.line(self, runs: Runs) -> Text {
  claim if @effect is :saved(minutes) { result.starts_with("OK {@revision} saved:{minutes}") }
  claim if @effect is :saved(minutes) and @unpaired.is_empty() {
    result == "OK {@revision} saved:{minutes}"
  }

  var line = match @effect {
    :nothing_to_tell | :altered([]) => "OK {@revision}"
    :altered(ids) => "OK {@revision} {join_names(runs, ids, " ")}"
    :saved(minutes) => "OK {@revision} saved:{minutes}"
  }

  if not @unpaired.is_empty() { line.add(" unpaired:{join_names(runs, @unpaired, ",")}") }
  line
}

fn join_names(runs: Runs, ids: [RunId], separator: Str) -> Text {
  ids.map(id => runs.all[id].name[..]).join(separator)
}
