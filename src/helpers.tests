// Sends requests to the code with no server. cars/ has sample commands to begin with.
import ./commands
import ./protocol
import ./rejection { Rejection }
import ./state { State }
import ./views

// Handles a request as talk.stet does, but without a disk. A rejected request's draft is discarded.
pub fn send(edit state: State, line: Str) -> Text {
  var draft = copy state
  reply = respond(edit draft, line) catch Rejection { reason, detail } {
    return "ERR {reason.name} {detail}"
  }

  state = draft
  reply
}

fn respond(edit state: State, line: Str) -> Text {
  match protocol.parse(line) {
    :show(view) => views.show(state, view, Clock.now()).join("\n")
    :look_up(query) => views.look_up(state, query).join("\n")
    :watch(_) => panic("only a connection can watch")
    :command(command, is_unchecked) =>
      commands.run(edit state, command, is_unchecked, Clock.now()).line(state.runs)
  }
}

// Sends commands that all have to be accepted.
pub fn accept(edit state: State, lines: [Str]) {
  for line in lines { expect send(edit state, line).starts_with("OK") }
}

// Sends each line, which has to get just the reply that's beside it.
pub fn expect_replies(edit state: State, exchanges: [(Str, Str)]) {
  for (line, reply) in exchanges { expect (line, send(edit state, line)) == (line, Text(reply)) }
}

// The reply to SHOW build, on one line.
pub fn build_of(state: State, label: Str) -> Text {
  var draft = copy state
  send(edit draft, "SHOW build {label}").replace("\n", " ")
}

// A new server, after just these commands.
pub fn fresh_state(lines: [Str]) -> State {
  var state = State.new()
  accept(edit state, lines)
  state
}
