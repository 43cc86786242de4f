// Keeps one client's copy of a view up to date. A client that falls behind skips to the latest
// view, so nothing queues up for it.
import server/listener
import ./batches
import ./board { Loan }
import ./protocol { View }

pub type Mirror { view: View, shown: Loan? = none }

pub fn Mirror.new(view: View) -> Mirror { Mirror { view } }

// A mirror doesn't wait for a view that isn't ready, since its client may have commands to send.
pub fn Mirror.is_due(self) -> Bool {
  @shown?.stamp != board.current_stamp() and board.is_ready(@view)
}

// Sends the update that brings the client's copy up to date.
pub fn Mirror.catch_up(edit self, edit connection: listener.Connection) {
  latest = board.latest(@view)
  positions = latest.changes_since(@shown.take())

  header = "UPDATE {@view.name} {latest.stamp.revision} {latest.size} {positions.size}"
  batches.send(edit connection, header, positions.size, index => {
    at = positions[index]
    "{at + 1} {latest.line(at)}"
  })

  @shown = latest
}
