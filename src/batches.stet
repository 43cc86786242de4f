// Sends a reply or an update a little at a time, so that a client that stops reading doesn't hold a
// copy of all of it.
import server/listener

const batch_size = 16 << 10

// Sends the header, and then that many lines.
pub fn send(
  edit connection: listener.Connection,
  header: Str,
  count: Size,
  line_at: fn(Size) -> Text fails listener.EndReason,
) {
  var batch = "{header}\n"
  for at in 0..count {
    if batch.size >= batch_size { connection.send(replace(edit batch, "")) }
    batch.add("{line_at(at)}\n")
  }

  connection.send(batch)
}
