// A small car, and a way to send it requests with no server.
import ./commands
import ./protocol
import ./rejection { Rejection }
import ./state { State }
import ./views

pub const car_parts: List<Text> = [
  "SLOT wing",
  "SLOT flap ON wing",
  "SLOT floor",
  "PART wing-a wing 5",
  "PART wing-b wing 6",
  "PART floor-a floor 20",
  "PART floor-b floor 30 clashes:wing-b",
  "PART flap-a flap 1",
  "PART flap-b flap 2 needs:wing-a",
]

pub const base_run = "RUN base 10 wing=wing-a flap=flap-a floor=floor-a"

pub const build_base: List<Str> = ["FITTED wing-a", "FITTED flap-a", "FITTED floor-a"]

// The nine lines that begin README.md's example.
pub const example_day: List<Str> = [
  "SLOT wing",
  "SLOT flap ON wing",
  "PART wing-a wing 5",
  "PART wing-b wing 6",
  "PART flap-a flap 1",
  "PART flap-b flap 2 needs:wing-a",
  "RUN base 10 wing=wing-a flap=flap-a",
  "RUN big-flap 8 from:base flap=flap-b",
  "RUN new-wing 12 from:base wing=wing-b",
]

pub const run_big_flap: List<Str> = [
  "REMOVED flap-a", "FITTED flap-b", "START big-flap", "FINISH big-flap",
]

// This ends at revision 17, with base and big-flap done, and new-wing waiting.
pub const morning: List<Str> =
  example_day + ["FITTED wing-a", "FITTED flap-a", "START base", "FINISH base"] + run_big_flap

// A car whose floor takes much longer to change than its wing. This ends at revision 8.
pub const slow_floor_car: List<Str> = [
  "SLOT floor",
  "SLOT wing",
  "PART floor-a floor 20",
  "PART floor-b floor 20",
  "PART wing-a wing 2",
  "PART wing-b wing 2",
  "PART wing-c wing 3",
  "RUN base 10 floor=floor-a wing=wing-a",
]

// Runs in the order that they were thought of. This ends at revision 13.
pub const typed_day: List<Str> = slow_floor_car + [
  "RUN fb 10 from:base floor=floor-b",
  "RUN wb 10 from:base wing=wing-b",
  "RUN fb-wb 10 from:fb wing=wing-b",
  "RUN wc 10 from:base wing=wing-c",
  "RUN fb-wc 10 from:fb wing=wing-c",
]

// A car with a spare wing, and no runs. This ends at revision 7.
pub const car_with_spare: List<Str> = [
  "SLOT floor",
  "SLOT wing",
  "PART floor-a floor 20",
  "PART floor-b floor 20",
  "PART wing-a wing 2",
  "PART wing-b wing 2",
  "PART spare wing 3",
]

pub const add_bsae = "RUN bsae 10 floor=floor-b"
pub const add_base = "RUN base 10 floor=floor-a wing=wing-a"
pub const add_fb = "RUN fb 10 from:base floor=floor-b"

// Three of these runs have wing-a, for which there's a spare. This ends at revision 11.
pub const day_with_spare: List<Str> = car_with_spare
  + [add_base, add_fb, "RUN wb 10 from:base wing=wing-b", "RUN back 10 from:wb wing=wing-a"]

// Handles a request as talk.stet does, but without a disk. A rejected request's draft is discarded.
pub fn send(edit state: State, line: Str) -> Text {
  var draft = copy state
  reply = respond(edit draft, line) catch Rejection { reason, detail } {
    return "ERR {reason.name} {detail}"
  }

  state = draft
  reply
}

fn respond(edit state: State, line: Str) -> Text {
  match protocol.parse(line) {
    :show(view) => views.show(state, view, Clock.now()).join("\n")
    :look_up(query) => views.look_up(state, query).join("\n")
    :watch(_) => panic("only a connection can watch")
    :command(command, is_unchecked) =>
      commands.run(edit state, command, is_unchecked, Clock.now()).line(state.runs)
  }
}

// Sends commands that all have to be accepted.
pub fn accept(edit state: State, lines: [Str]) {
  for line in lines { expect send(edit state, line).starts_with("OK") }
}

// A new server, after just these commands.
pub fn fresh_state(lines: [Str]) -> State {
  var state = State.new()
  accept(edit state, lines)
  state
}

// The small car's catalog, followed by these commands.
pub fn state_after(lines: [Str]) -> State {
  var state = State.new()
  for line in car_parts { accept(edit state, [line]) }
  accept(edit state, lines)
  state
}
