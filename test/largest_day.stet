// Checks that the built server handles the largest days in 128 MiB, with every quota filled, the
// longest names and the most rules. `main` lists the stages, and prints how long each takes.
import net
import random
import ./harness {
  build_with, Client, crowd_asking, crowd_size, number, padded, part_name, parts_per_slot,
  run_count, slot_count, slot_name,
}

const mirror_count = 50

// Two headings, the reference run, and each other run with a repeat after it.
const sheet_size = 2 * run_count + 1

const catalog_size = slot_count + slot_count * parts_per_slot

fn run_name(run: Int) -> Text { padded("r{run}") }

// Runs differ only in their last three slots, which is the slowest case for comparing builds. None
// has the last version of a part, so that's safe to clash with.
fn version_in(run: Int, slot: Int) -> Int {
  if slot < slot_count - 3 { 0 } else { run / 19.pow(slot_count - 1 - slot) % 19 }
}

// ## The largest commands

fn describe_car(edit client: Client) {
  for slot in 0..slot_count {
    mount: Text = if slot == 0 { "" } else { " ON {slot_name(slot - 1)}" }
    client.command("SLOT {slot_name(slot)}{mount}")
    rules: Text = if slot == 0 { "" } else { " clashes:{part_name(0, 19)}".repeat(32) }
    for version in 0..parts_per_slot {
      client.command("PART {part_name(slot, version)} {slot_name(slot)} 1440{rules}")
    }
  }

  _ = client.ask("SLOT extra", "ERR full")
  _ = client.ask("PART extra {slot_name(0)} 1", "ERR full")
}

// The reference is the bare car, which is measured first and never again.
fn owe_every_check(edit client: Client) {
  for run in 0..run_count {
    changes: Text = if run == 0 { "" } else { " {slot_name(0)}={part_name(0, 0)}" }
    client.command("RUN {run_name(run)} 1440{changes}")
    if run == 0 { client.command("REFERENCE {run_name(0)} EVERY {run_count}") }

    if run == 1 { client.command("FITTED {part_name(0, 0)}") }
    client.command("START {run_name(run)}")
    client.command("FINISH {run_name(run)}")
  }

  refusal = "ERR drift {List.filled_by(run_count - 1, run => run_name(run + 1)).join(" ")}"
  _ = client.ask("NEWDAY", refusal)
  _ = client.ask("REFERENCE {run_name(1)} EVERY 1", refusal)
  _ = client.ask("SHOW build {run_name(0)}#1", "LINES 0")
  client.command("NEWDAY UNCHECKED")
}

fn describe_runs(edit client: Client) {
  for run in 0..run_count {
    base: Text = if run == 0 { "-" } else { run_name(run - 1) }
    changes = build_with(slot => version_in(run, slot))
    client.command("RUN {run_name(run)} 1440 from:{base}{changes}")
  }

  _ = client.ask("RUN extra 1", "ERR full")
  client.command("REFERENCE {run_name(0)} EVERY 1")
}

fn swap_in_every_run(edit client: Client) {
  every_run = List.filled_by(run_count, run => run_name(run))
  for (part, spare) in [(0, 1), (1, 0)] {
    reply = client.ask("SWAP {part_name(0, part)} {part_name(0, spare)}", "OK")
    if reply.words().map(word => Text(word))[2..] != every_run {
      panic("SWAP didn't name every run: {reply}")
    }
  }

  _ = client.ask("SWAP {part_name(0, 0)} {part_name(0, 19)}", "ERR misfit")
}

// ## Crowds

fn expect_sheet_size(edit mirror: Client) {
  var lines = List<Text>()
  _ = mirror.read_update(edit lines)
  if lines.size != sheet_size { panic("a mirror's sheet has {lines.size} lines") }
}

fn reorder_under_mirrors(edit client: Client, port: net.Port) {
  var mirrors = crowd_asking(port, "WATCH sheet", mirror_count)
  for edit mirror in mirrors {
    if not mirror.read_line().starts_with("OK") { panic("WATCH was refused") }
    expect_sheet_size(edit mirror)
  }

  client.command("MOVE {run_name(run_count - 1)} FIRST")
  for edit mirror in mirrors { expect_sheet_size(edit mirror) }
}

fn expect_line_count(edit reader: Client, expected: Int) {
  count = reader.read_line_count()
  if count != expected { panic("expected {expected} lines, but got {count}") }
}

// Each client asks twice, which is more than its socket can hold.
fn show_to_crowd(port: net.Port, view: Str, size: Int) {
  var readers = crowd_asking(port, "SHOW {view}\nSHOW {view}")
  for _ in 0..2 {
    for edit reader in readers {
      expect_line_count(edit reader, size)
      _ = reader.read_lines(size)
    }
  }
}

// ## Arranging

fn check_quick(request: Str, began: MonotonicTime) {
  elapsed = Clock.monotonic() - began
  Console.print("  {request}: {elapsed}")
  if elapsed > 2s { panic("{request} took over two seconds") }
}

fn minutes_left(sheet: [Text]) -> Int { number(sheet[0].trim_prefix("left ")) }

// A crowd of new clients asks while one change after another puts the shared copy out of date.
fn preview_during_changes(edit client: Client, port: net.Port, size: Int) {
  client.send(List.filled(crowd_size, "UNPIN {run_name(0)}").join("\n"))
  _ = client.read_line()

  began = Clock.monotonic()
  var readers = crowd_asking(port, "SHOW arranged")
  for edit reader in readers { expect_line_count(edit reader, size) }
  check_quick("SHOW arranged for 100 clients", began)

  for edit reader in readers { _ = reader.read_lines(size) }
  _ = client.read_lines(crowd_size - 1)
}

fn preview_and_arrange(edit client: Client, port: net.Port) {
  before = minutes_left(client.show("sheet"))
  began = Clock.monotonic()
  preview = client.show("arranged")
  check_quick("SHOW arranged", began)
  preview_during_changes(edit client, port, preview.size)

  (after, sent) = (minutes_left(preview), Clock.monotonic())
  reply = client.ask("ARRANGE", "OK")
  check_quick("ARRANGE", sent)
  if after >= before or not reply.ends_with(" saved:{before - after}") {
    panic("the day went from {before} to {after} minutes, and ARRANGE got {reply}")
  }

  if client.show("sheet") != preview { panic("the sheet isn't what was shown") }
}

fn arrange_all_runs(edit client: Client, port: net.Port) {
  client.command("MOVE {run_name(run_count - 1)} LAST")
  client.command("REFERENCE {run_name(0)} EVERY 4")

  // The first 60 no longer come from each other, and so may go in any order.
  var rng = random.new(1)
  for run in 1..60 {
    changes = build_with(slot => if slot < run % 7 { 0 } else { rng.below(19) })
    client.command("EDIT {run_name(run)} from:-{changes}")
  }

  preview_and_arrange(edit client, port)
}

// Runs with the reference's build leave the most ways for the repeats to fall.
fn arrange_day_of_14(edit client: Client, port: net.Port) {
  var rng = random.new(1)
  for run in 0..14 {
    changes = build_with(_ => if run < 4 { 0 } else { rng.below(19) })
    client.command("RUN {run_name(run)} 1440{changes}")
  }

  client.command("REFERENCE {run_name(0)} EVERY 9")
  preview_and_arrange(edit client, port)
  for run in 0..14 { client.command("DROP {run_name(run)}") }
  client.command("NEWDAY")
}

// ## The stages

fn timed<E>(stage: Str, work: fn() fails E) {
  began = Clock.monotonic()
  work()
  Console.print("{stage}: {Clock.monotonic() - began}")
}

fn main() {
  harness.with_server(port => {
    var client = Client(port)
    timed("2,000 parts", () => describe_car(edit client))
    timed("499 checks owed", () => owe_every_check(edit client))
    timed("14 runs arranged", () => arrange_day_of_14(edit client, port))
    timed("500 runs", () => describe_runs(edit client))
    timed("three swaps in 500 runs", () => swap_in_every_run(edit client))
    timed("a reorder, with 50 mirrors", () => reorder_under_mirrors(edit client, port))
    timed("the sheet, for 100 clients", () => show_to_crowd(port, "sheet", sheet_size))
    timed("the catalog, for 100 clients", () => show_to_crowd(port, "parts", catalog_size))
    timed("500 runs arranged", () => arrange_all_runs(edit client, port))
  })
}
