// Keeps one client's copy of a view up to date. A client that falls behind skips to the latest
// view, so nothing queues up for it.
import server/listener
import ../batches
import ../protocol { View }
import ./cache
import ./loans { Loan }

pub type Mirror { view: View, shown: Loan? = none }

pub fn Mirror.new(view: View) -> Mirror { Mirror { view } }

// A mirror doesn't wait for a view that isn't ready, since its client may have commands to send.
pub fn Mirror.is_due(self) -> Bool {
  @shown?.stamp != cache.current_stamp() and loans.is_ready(@view)
}

// Sends the update that brings the client's copy up to date.
pub fn Mirror.catch_up(edit self, edit connection: listener.Connection) {
  loan = loans.borrow(@view)
  positions = changes_between(@shown.take(), loan)

  header = "UPDATE {@view.name} {loan.stamp.revision} {loan.size} {positions.size}"
  batches.send(edit connection, header, positions.size, index => {
    at = positions[index]
    "{at + 1} {loan.line(at)}"
  })

  @shown = loan
}

// Where a view differs from what the client was last sent, or everywhere if that was taken back.
internal fn changes_between(earlier: Loan?, later: Loan) -> List<Size> {
  snapshot = later.snapshot() else fail listener.EndReason.aborted
  shown = earlier?.snapshot()
  changed_positions(if shown is some(was) { was.lines } else { [] }, snapshot.lines)
}

fn changed_positions(shown: [Frozen<Text>], lines: [Frozen<Text>]) -> List<Size> {
  // **Mirrors.** A line is left out exactly when the client already has it.
  claim every at in 0..lines.size {
    result.has(at) == (at >= shown.size or shown[at] != lines[at])
  }

  claim every at in result { at < lines.size }

  var positions = List<Size>()
  for at, line in lines {
    if at >= shown.size or shown[at] != line { positions.push(at) }
  }

  positions
}
