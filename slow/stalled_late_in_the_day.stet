// As test/stalled_clients.stet, but after 900 of the day's rows have been run. That takes over a
// minute, so the gate leaves it out. README.md says how to run it.
import ../test/harness
import ../test/stalling

fn main() {
  harness.with_server(port => {
    stalling.describe_day(port, rows_done: 900)
    stalling.check_small_edits(
      port,
      ["SHOW sheet", "WATCH sheet", "SHOW parts"],
      ["REMOVED", "FITTED"],
    )
    stalling.check_any_crowd(port, seed: 2)
  })
}
