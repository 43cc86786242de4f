// Keeps one client's copy of a view up to date. A client that falls behind skips to the latest
// view, so nothing queues up for it.
import server/listener
import ./batches
import ./board { Snapshot }
import ./protocol { View }

pub type Mirror { view: View, shown: Frozen<Snapshot>? = none }

pub fn Mirror.new(view: View) -> Mirror { Mirror { view } }

pub fn Mirror.is_behind(self) -> Bool { @shown?.stamp != board.current_stamp() }

// Sends the update that brings the client's copy up to date.
pub fn Mirror.catch_up(edit self, edit connection: listener.Connection) {
  latest = board.latest(@view)
  lines = latest.lines
  positions = changed_positions(if @shown is some(shown) { shown.lines } else { [] }, lines)
  @shown = latest

  header = "UPDATE {@view.name} {latest.stamp.revision} {lines.size} {positions.size}"
  batches.send(edit connection, header, positions.size, index => {
    at = positions[index]
    "{at + 1} {lines[at]}"
  })
}

fn changed_positions(shown: [Text], lines: [Text]) -> List<Size> {
  // **Mirrors.** A line is left out exactly when the client already has it.
  claim every at in 0..lines.size {
    result.has(at) == (at >= shown.size or shown[at] != lines[at])
  }

  claim every at in result { at < lines.size }

  var positions = List<Size>()
  for at, line in lines {
    if at >= shown.size or shown[at] != line { positions.push(at) }
  }

  positions
}
