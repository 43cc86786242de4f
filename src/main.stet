// runsheet --listen HOST:PORT [--data DIR]
//
// A shared list of wind tunnel runs. README.md describes the protocol.

import cli
import net
import system
import tasks
import server/listener
import server/saved_state
import ./board/cache { Cache }
import ./board/loans { Loans }
import ./board/ticker
import ./state { database }
import ./talk

data Options is cli.Cli {
  listen: net.Address,  // where clients connect
  data: cli.File?,      // the folder that holds the sheet (data by default)
}

fn run_listener(address: net.Address) {
  has_listened = listener.serve(
    address.host,
    address.port,
    talk.options,
    port => Console.line("listening on {address.line_with_port(port)}"),
    connection => talk.handle_connection(edit connection),
    talk.send_goodbye,
    background: ticker.tick_each_second,
  )
  if not has_listened { tasks.quit(1) }
}

fn main() {
  system.private_file_modes()  // so that this machine's other users can't read what it saves
  options = cli.read<Options>("runsheet")
  folder: Path = options.data?.path() else "data"
  with saved_state.Store = database.open_in(folder),
      Cache = cache.Snapshots.new(),
      Loans = loans.Ledger.new() {
    database.upkeep().run(() => run_listener(options.listen))
  }
}
