// Fills every quota of the built server, with the longest names and the most rules, and then
// reorders the day while many mirrors watch, and shows it to many clients at once. The day before
// that ends with the most drift checks owed. It also arranges a day of 14 runs, and the largest
// day, and swaps a part in all of its runs. It prints how long each stage takes.
import exec
import net
import random
import settings
import server/listener

const slot_count = 100
const parts_per_slot = 20
const run_count = 500
const mirror_count = 50
const reader_count = 100

fn padded(name: Str) -> Text { name.pad_end(32, '_') }
fn slot_name(slot: Int) -> Text { padded("slot-{slot}") }
fn part_name(slot: Int, version: Int) -> Text { padded("part-{slot}-{version}") }
fn run_name(run: Int) -> Text { padded("run-{run}") }

// Runs differ only in their last three slots, which is the slowest case for comparing builds. None
// has the last version of a part, so that's safe to clash with.
fn version_in(run: Int, slot: Int) -> Int {
  if slot < slot_count - 3 { 0 } else { run / 19.pow(slot_count - 1 - slot) % 19 }
}

fn read_line(edit client: listener.Connection) -> Text { client.read_line(1 << 16).utf8_lossy() }

fn ask(edit client: listener.Connection, line: Str, expected: Str) {
  client.send("{line}\n")
  reply = read_line(edit client)
  if not reply.starts_with(expected) { panic("expected {expected}, but got {reply}") }
}

fn describe_car(edit client: listener.Connection) {
  for slot in 0..slot_count {
    mount: Text = if slot == 0 { "" } else { " ON {slot_name(slot - 1)}" }
    ask(edit client, "SLOT {slot_name(slot)}{mount}", "OK")
    rules: Text = if slot == 0 { "" } else { " clashes:{part_name(0, 19)}".repeat(32) }
    for version in 0..parts_per_slot {
      ask(edit client, "PART {part_name(slot, version)} {slot_name(slot)} 1440{rules}", "OK")
    }
  }

  ask(edit client, "SLOT extra", "ERR full")
  ask(edit client, "PART extra {slot_name(0)} 1", "ERR full")
}

// The reference is the bare car, which is measured first and never again.
fn owe_every_check(edit client: listener.Connection) {
  for run in 0..run_count {
    changes: Text = if run == 0 { "" } else { " {slot_name(0)}={part_name(0, 0)}" }
    ask(edit client, "RUN {run_name(run)} 1440{changes}", "OK")
    if run == 0 {
      ask(edit client, "REFERENCE {run_name(0)} EVERY {run_count}", "OK")
    }

    if run == 1 { ask(edit client, "FITTED {part_name(0, 0)}", "OK") }
    ask(edit client, "START {run_name(run)}", "OK")
    ask(edit client, "FINISH {run_name(run)}", "OK")
  }

  refusal = "ERR drift {List.filled_by(run_count - 1, run => run_name(run + 1)).join(" ")}"
  ask(edit client, "NEWDAY", refusal)
  ask(edit client, "REFERENCE {run_name(1)} EVERY 1", refusal)
  ask(edit client, "SHOW build {run_name(0)}#1", "LINES 0")
  ask(edit client, "NEWDAY UNCHECKED", "OK")
}

fn describe_runs(edit client: listener.Connection) {
  for run in 0..run_count {
    var line =
      "RUN {run_name(run)} 1440 from:{if run == 0 { Text("-") } else { run_name(run - 1) }}"
    for slot in 0..slot_count {
      line.add(" {slot_name(slot)}={part_name(slot, version_in(run, slot))}")
    }

    ask(edit client, line, "OK")
  }

  ask(edit client, "RUN extra 1", "ERR full")
  ask(edit client, "REFERENCE {run_name(0)} EVERY 1", "OK")
}

fn swap_in_every_run(edit client: listener.Connection) {
  every_run = List.filled_by(run_count, run => run_name(run))
  for (part, spare) in [(0, 1), (1, 0)] {
    client.send("SWAP {part_name(0, part)} {part_name(0, spare)}\n")
    reply = read_line(edit client)
    if not reply.starts_with("OK") or reply.words().map(word => Text(word))[2..] != every_run {
      panic("SWAP didn't name every run: {reply}")
    }
  }

  ask(edit client, "SWAP {part_name(0, 0)} {part_name(0, 19)}", "ERR misfit")
}

// Reads an update, and returns the number of lines that the view now has.
fn read_update(edit mirror: listener.Connection) -> Int {
  header = read_line(edit mirror)
  ["UPDATE", _, _, size, count] = header.words().list() else panic("not an update: {header}")
  for _ in 0..(count.to_int() else panic("no count")) { _ = read_line(edit mirror) }
  size.to_int() else panic("no size")
}

fn reorder_under_mirrors(edit client: listener.Connection, port: net.Port) {
  var sockets = List<net.Conn>(), mirrors = List<listener.Connection>()
  for _ in 0..mirror_count {
    socket = net.connect("127.0.0.1", port)
    var mirror = listener.wrap_outgoing(socket.id(), 60s)
    ask(edit mirror, "WATCH sheet", "OK")

    // Two headings, the reference run, and each other run with a repeat after it.
    if read_update(edit mirror) != 2 * run_count + 1 { panic("the sheet has the wrong size") }
    sockets.push(socket)
    mirrors.push(mirror)
  }

  ask(edit client, "MOVE {run_name(run_count - 1)} FIRST", "OK")
  for edit mirror in mirrors {
    if read_update(edit mirror) != 2 * run_count + 1 { panic("the reorder lost or added a row") }
  }

  sockets.clear()
}

// Every client asks before any reads. Each asks twice, which is more than its socket can hold.
fn show_to_crowd(port: net.Port, view: Str, size: Int) {
  var sockets = List<net.Conn>(), readers = List<listener.Connection>()
  for _ in 0..reader_count {
    socket = net.connect("127.0.0.1", port)
    var reader = listener.wrap_outgoing(socket.id(), 60s)
    reader.send("SHOW {view}\n".repeat(2))
    sockets.push(socket)
    readers.push(reader)
  }

  for _ in 0..2 {
    for edit reader in readers {
      header = read_line(edit reader)
      if header != "LINES {size}" { panic("expected {size} lines, but got {header}") }
      for _ in 0..size { _ = read_line(edit reader) }
    }
  }

  sockets.clear()
}

fn build_with(version_for: fn(Int) -> Int) -> Text {
  List
    .filled_by(slot_count, slot => " {slot_name(slot)}={part_name(slot, version_for(slot))}")
    .join("")
}

// Returns the minutes left, and all of the lines.
fn read_sheet(edit client: listener.Connection, view: Str) -> (Int, List<Text>) {
  client.send("SHOW {view}\n")
  size = read_line(edit client).trim_prefix("LINES ").to_int() else panic("no size")
  var lines = List<Text>()
  for _ in 0..size { lines.push(read_line(edit client)) }
  (lines[0].trim_prefix("left ").to_int() else panic("no time left"), lines)
}

fn preview_and_arrange(edit client: listener.Connection, port: net.Port) {
  (before, _) = read_sheet(edit client, "sheet")
  began = Clock.monotonic()
  (after, preview) = read_sheet(edit client, "arranged")
  check_quick("SHOW arranged", began)
  preview_during_changes(edit client, port, preview.size)

  sent = Clock.monotonic()
  client.send("ARRANGE\n")
  reply = read_line(edit client)
  check_quick("ARRANGE", sent)
  if after >= before or not reply.ends_with(" saved:{before - after}") {
    panic("the day went from {before} to {after} minutes, and ARRANGE got {reply}")
  }

  if read_sheet(edit client, "sheet").1 != preview { panic("the sheet isn't what was shown") }
}

// A crowd of new clients asks while one change after another puts the shared copy out of date.
fn preview_during_changes(edit client: listener.Connection, port: net.Port, size: Int) {
  client.send("UNPIN {run_name(0)}\n".repeat(reader_count))
  _ = read_line(edit client)

  began = Clock.monotonic()
  var sockets = List<net.Conn>(), readers = List<listener.Connection>()
  for _ in 0..reader_count {
    socket = net.connect("127.0.0.1", port)
    var reader = listener.wrap_outgoing(socket.id(), 60s)
    reader.send("SHOW arranged\n")
    sockets.push(socket)
    readers.push(reader)
  }

  for edit reader in readers {
    if read_line(edit reader) != "LINES {size}" { panic("the preview has the wrong size") }
  }

  check_quick("SHOW arranged for 100 clients", began)
  for edit reader in readers {
    for _ in 0..size { _ = read_line(edit reader) }
  }

  for _ in 1..reader_count { _ = read_line(edit client) }
  sockets.clear()
}

fn check_quick(request: Str, began: MonotonicTime) {
  elapsed = Clock.monotonic() - began
  Console.print("  {request}: {elapsed}")
  if elapsed > 2s { panic("{request} took over two seconds") }
}

fn arrange_all_runs(edit client: listener.Connection, port: net.Port) {
  ask(edit client, "MOVE {run_name(run_count - 1)} LAST", "OK")
  ask(edit client, "REFERENCE {run_name(0)} EVERY 4", "OK")

  // The first 60 no longer come from each other, and so may go in any order.
  var rng = random.new(1)
  for run in 1..60 {
    changes = build_with(slot => if slot < run % 7 { 0 } else { rng.below(19) })
    ask(edit client, "EDIT {run_name(run)} from:-{changes}", "OK")
  }

  preview_and_arrange(edit client, port)
}

// Runs with the reference's build leave the most ways for the repeats to fall.
fn arrange_day_of_14(edit client: listener.Connection, port: net.Port) {
  var rng = random.new(1)
  for run in 0..14 {
    changes = build_with(_ => if run < 4 { 0 } else { rng.below(19) })
    ask(edit client, "RUN {run_name(run)} 1440{changes}", "OK")
  }

  ask(edit client, "REFERENCE {run_name(0)} EVERY 9", "OK")
  preview_and_arrange(edit client, port)
  for run in 0..14 { ask(edit client, "DROP {run_name(run)}", "OK") }
  ask(edit client, "NEWDAY", "OK")
}

fn timed<E>(stage: Str, work: fn() fails E) {
  began = Clock.monotonic()
  work()
  Console.print("{stage}: {Clock.monotonic() - began}")
}

fn main() {
  program = Env.get("PROGRAM") else panic("PROGRAM isn't set")
  port = settings.port("PORT") else panic("PORT isn't set")
  command = exec.any_program(program, ["--listen", "127.0.0.1:{port}"])
  start = exec.Start {
    output: :pipe,
    error: :inherit,
    // 128 MiB is room for the day, but not for each client to have a copy of it.
    settings: [exec.EnvVar { name: "STET_MEMORY", value: "134217728" }],
  }

  :started(server) = exec.start(command, start) else panic("the server didn't start")
  if Exec.stream(server, :output)?.next() is none { panic("the server didn't start") }

  socket = net.connect("127.0.0.1", port)
  var client = listener.wrap_outgoing(socket.id(), 60s)
  timed("2,000 parts", () => describe_car(edit client))
  timed("499 checks owed", () => owe_every_check(edit client))
  timed("14 runs arranged", () => arrange_day_of_14(edit client, port))
  timed("500 runs", () => describe_runs(edit client))
  timed("three swaps in 500 runs", () => swap_in_every_run(edit client))
  timed("a reorder, with 50 mirrors", () => reorder_under_mirrors(edit client, port))
  timed("the sheet, for 100 clients", () => show_to_crowd(port, "sheet", 2 * run_count + 1))
  catalog_size = slot_count + slot_count * parts_per_slot
  timed("the catalog, for 100 clients", () => show_to_crowd(port, "parts", catalog_size))
  timed("500 runs arranged", () => arrange_all_runs(edit client, port))

  if exec.stop(server, :term, 10s) is not :exited(0) { panic("the server didn't stop cleanly") }
}
