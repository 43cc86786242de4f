// Clients that stop reading mustn't keep anyone else from working, on a large day in 128 MiB.
import ./harness
import ./stalling

fn main() {
  harness.with_server(port => {
    stalling.describe_day(port, rows_done: 0)
    stalling.check_small_edits(port, ["SHOW sheet"], ["FITTED", "REMOVED"])
    stalling.check_any_crowd(port, seed: 1)
  })
}
