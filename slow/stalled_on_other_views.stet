// The crowds that would take test/stalled_clients.stet over a minute. README.md says how to run it.
import ../test/harness
import ../test/stalling

fn main() {
  harness.with_server(port => {
    stalling.describe_day(port, rows_done: 0)
    stalling.check_small_edits(port, ["WATCH sheet", "SHOW parts"], ["FITTED", "REMOVED"])
  })
}
