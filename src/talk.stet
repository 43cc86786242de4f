// Handles one connection. A write gets its reply only once it's safely on disk, and a read sees
// only what's on disk.
import error
import net
import server/listener
import server/rules
import ./commands
import ./protocol
import ./rejection { Rejection }
import ./state { database }
import ./views

const max_line_size = 8_192  // Enough for a run that names a part for every slot.

pub const options: listener.Options = listener.Options {
  idle_timeout: 1h,
  read_timeout: 1m,
  shutdown_timeout: 4s,
}

pub fn handle_connection(edit connection: listener.Connection) {
  loop {
    connection.mark_idle()  // A shutdown doesn't wait for a connection that is between requests.
    line = connection.read_line(max_line_size)
    if line.trim().is_empty() { continue }

    reply = respond(line) catch e {
      match e {
        // The client may be speaking another protocol, so its later lines mustn't run as commands.
        Rejection(Rejection { reason: :unknown, detail }) => {
          return connection.send("ERR unknown {detail}\n")
        }
        Rejection(Rejection { reason, detail }) => "ERR {reason.name} {detail}"
        error.Error(failure) => {
          Log.line("can't save a change: {failure}")
          outcome = if failure.had_no_effect() { "nothing was" } else { "it may have been" }
          return connection.send("ERR down {outcome} saved\n")
        }
      }
    }

    connection.send("{reply}\n")
  }
}

fn respond(line: [u8]) -> Text {
  match protocol.parse(line) {
    :show(query) => listing(views.show(database.state(), query, Clock.now()))
    :command(command) => {
      database.change(rules.no_caller(), (state, tx) => commands.run(edit state, command, tx.now))
    }
  }
}

fn listing(lines: [Text]) -> Text {
  var reply = "LINES {lines.size}"
  for line in lines { reply.add("\n{line}") }
  reply
}

pub fn send_goodbye(socket: net.Conn, reason: listener.EndReason) {
  match reason {
    :full => _ = Net.write(socket, "ERR down the server is busy\n")
    :too_long => _ = Net.write(socket, "ERR syntax the line is too long\n")
    :draining | :idle | :stopped(_) | :closed | :aborted => {}
  }
}
