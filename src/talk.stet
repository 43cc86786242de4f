// Handles one connection. A write gets its reply only once it's safely on disk, and a read sees
// only what's on disk.
import error
import net
import server/listener
import server/rules
import server/saved_state
import ./batches
import ./board/loans
import ./board/mirror { Mirror }
import ./commands
import ./protocol
import ./rejection { Rejection }
import ./state { database }
import ./views

const max_line_size = 8_192  // Enough for a run that names a part for every slot.

pub const options: listener.Options = listener.Options {
  idle_timeout: 1h,
  read_timeout: 1m,
  shutdown_timeout: 4s,
  memory_per_connection: 64 << 10,

  // If a crowd were let in one at a time between changes, each would need its own SHOW arranged.
  queues_new_callers: false,
}

pub fn handle_connection(edit connection: listener.Connection) {
  // Nothing that the client is owed is held back while a command waits for the disk.
  claim before saved_state.Database.change {
    after listener.Connection.send returned _ { listener.Connection.flush returned _ }
  }

  // The views that run to megabytes come only from the copy that all clients share.
  claim never uses views.sheet_lines except [loans.borrow]
  claim never uses views.catalog_lines except [loans.borrow]

  var mirror: Mirror? = none
  loop {
    line = next_line(edit connection, edit mirror)
    if line.trim().is_empty() { continue }

    connection.flush()  // A send holds its output back if the next line has already arrived.
    respond(edit connection, line, edit mirror) catch e {
      match e {
        // The client may be speaking another protocol, so its later lines mustn't run as commands.
        Rejection(Rejection { reason: :unknown, detail }) => {
          return connection.send("ERR unknown {detail}\n")
        }
        Rejection(Rejection { reason, detail }) => connection.send("ERR {reason.name} {detail}\n")
        error.Error(failure) => {
          Log.line("can't save a change: {failure}")
          outcome = if failure.had_no_effect() { "nothing was" } else { "it may have been" }
          return connection.send("ERR down {outcome} saved\n")
        }
        listener.EndReason(reason) => fail reason
      }
    }
  }
}

// Waits for a request, and meanwhile sends the updates for the client's mirror if it has one.
fn next_line(edit connection: listener.Connection, edit watching: Mirror?) -> List<u8> {
  edit mirror = watching else {
    connection.mark_idle()  // A shutdown doesn't wait for a connection that is between requests.
    return connection.read_line(max_line_size)
  }

  connection.idle_timeout = forever  // A mirror may only listen. TCP keepalive drops a dead one.
  loop {
    if mirror.is_due() { mirror.catch_up(edit connection) }
    connection.mark_idle()
    return connection.read_line_or(max_line_size, loans.changed, () => mirror.is_due())
      else continue
  }
}

fn respond(edit connection: listener.Connection, line: [u8], edit mirror: Mirror?) {
  match protocol.parse(line) {
    :show(view) => {
      loan = loans.borrow(view)
      send_lines(edit connection, loan.size, at => loan.line(at))
    }
    :look_up(query) => {
      lines = views.look_up(database.state(), query)
      send_lines(edit connection, lines.size, at => lines[at])
    }
    :watch(view) => {
      mirror = Mirror(view)
      revision = database.state().revision  // A send can stall, so it mustn't hold the State.
      connection.send("OK {revision}\n")
    }
    :command(command, is_unchecked) => {
      reply = database.change(
        rules.no_caller(),
        (state, tx) => commands.run(edit state, command, is_unchecked, tx.now).line(state.runs),
      )
      loans.changed.wake_all()
      connection.send("{reply}\n")
    }
  }
}

fn send_lines(
  edit connection: listener.Connection,
  count: Size,
  line_at: fn(Size) -> Text fails listener.EndReason,
) {
  batches.send(edit connection, "LINES {count}", count, line_at)
}

pub fn send_goodbye(socket: net.Conn, reason: listener.EndReason) {
  match reason {
    :full => _ = Net.write(socket, "ERR down the server is busy\n")
    :too_long => _ = Net.write(socket, "ERR syntax the line is too long\n")
    :draining | :idle | :stopped(_) | :closed | :aborted => {}
  }
}
