// What the scripts on stalled clients share: a day that fills the quotas, and a crowd that stops
// reading while the day is edited.
import net
import random
import tasks
import ./harness {
  build_with, Client, client_asking, crowd_size, part_name, parts_per_slot, run_count, slot_count,
  slot_name,
}

// ## The day

fn part_line(slot: Int, version: Int) -> Text {
  "PART {part_name(slot, version)} {slot_name(slot)} 1"
}

// Every run names a part for every slot, and that many of the day's rows have been run.
pub fn describe_day(port: net.Port, rows_done: Int) {
  var client = Client(port)
  for slot in 0..slot_count {
    client.command("SLOT {slot_name(slot)}")
    client.command(part_line(slot, 0))
  }

  client.command(part_line(slot_count - 1, 1))
  for run in 0..run_count {
    changes = build_with(slot => if run > 0 and slot == slot_count - 1 { 1 } else { 0 })
    client.command("RUN r{run} 10{changes}")
  }

  client.command("REFERENCE r0 EVERY 1")
  for _ in 0..rows_done { run_next_row(edit client) }

  // The rules come last, and those of the runs' own parts last of all, since they slow each
  // command.
  for version in reverse 0..parts_per_slot {
    for slot in 0..slot_count {
      rules: Text = if slot == 0 { "" } else { " needs:{part_name(0, 0)}".repeat(32) }
      client.command(part_line(slot, version) + rules)
    }
  }
}

fn run_next_row(edit client: Client) {
  garage = client.show("garage")
  for step in garage[2..] {
    words = step.words().list()
    client.command("{if words[0] == "fit" { "FITTED" } else { "REMOVED" }} {words[1]}")
  }

  row = garage[1].words().list()[1]
  client.command("START {row}")
  client.command("FINISH {row}")
}

// ## Stalling

// Sends each command and then stalls one more client. While those are all still connected, each of
// the last commands has to be accepted on a new connection, the garage has to answer, and a mirror
// that reads all that it's sent has to end up with the latest sheet.
fn check_crowd<E: Copy>(
  port: net.Port,
  commands: [Text],
  stall: concurrent fn(Int) -> Client fails E,
  last_commands: [Text],
) {
  var mirror = Client(port), mirrored = List<Text>()
  last_revision = mirror.watch("sheet") + commands.size + last_commands.size
  (_, crowd) = tasks.all(
    () => {
      var revision = 0
      while revision < last_revision {
        revision = mirror.read_update(edit mirrored) catch e { panic("the mirror was lost: {e}") }
      }
    },
    () => {
      var editor = Client(port), clients = List<Client>()
      for at, line in commands {
        editor.command(line)
        clients.push(stall(at))
        _ = tasks.sleep(30ms)  // So that it stalls at this revision.
      }

      for line in last_commands {
        var client = Client(port)
        client.command(line)
        if not client.show("garage")[1].starts_with("next ") { panic("the garage is wrong") }
      }

      clients
    },
  )

  var checker = Client(port)
  if checker.show("sheet") != mirrored { panic("the mirror doesn't have the latest sheet") }
  Console.print("  {crowd.size} clients stalled")
}

// Each edit changes one run's minutes. The reports are the mechanics', and leave the car as it was.
pub fn check_small_edits(port: net.Port, requests: [Str], reports: [Str]) {
  edits = List.filled_by(crowd_size, at => "EDIT r499 minutes:{11 + at}")
  last_commands: List<Text> =
    ["EDIT r499 minutes:7", "MOVE r498 LAST"] + reports.map(report => "{report} {part_name(0, 0)}")
  for request in requests {
    Console.print(request)
    check_crowd(port, edits, _ => client_asking(port, request), last_commands)
  }
}

// Each of these leaves a client partway through something large, or with a mirror that's out of
// date.
const stalling_requests: List<Str> = [
  "SHOW sheet",
  "SHOW arranged",
  "SHOW parts",
  "WATCH sheet",
  "WATCH garage\nSHOW sheet",
  "SHOW parts\nWATCH sheet\nSHOW sheet",
]

// Draws the commands and the ways to stall. Most of the commands rewrite nearly every line of the
// sheet or the catalog, so that no two stalled clients were sent the same text.
pub fn check_any_crowd(port: net.Port, seed: Int) {
  var rng = random.new(seed), commands = List<Text>(), version = 1
  for at in 0..crowd_size {
    run = "r{460 + rng.below(40)}"
    commands.push(match rng.below(10) {
      0 => "EDIT {run} minutes:{rng.below(60)}"
      1 => "MOVE {run} FIRST"
      2 => ["PIN {run}", "ARRANGE", part_line(0, 0) + "0"][rng.below(3)]
      3 | 4 => "SCRAP {part_name(at % 50, parts_per_slot - 1 - at / 50)}"
      else => {
        broken = replace(edit version, version % (parts_per_slot - 1) + 1)
        "SWAP {part_name(slot_count - 1, broken)} {part_name(slot_count - 1, version)}"
      }
    })
  }

  ways = List.filled_by(crowd_size, _ => rng.below(stalling_requests.size + 1))
  Console.print("any crowd, from seed {seed}")
  check_crowd(
    port,
    commands,
    at => client_asking(port, stalling_requests.get(ways[at]) else return lapsed_mirror(port)),
    ["DROP r499", "MOVE r499 LAST", "REFERENCE r0 EVERY 2"],
  )
}

// A mirror that reads its first update, and no other.
fn lapsed_mirror(port: net.Port) -> Client {
  var client = Client(port), lines = List<Text>()
  _ = client.watch("sheet")
  _ = client.read_update(edit lines)
  client
}
