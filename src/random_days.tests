// Plays random days against the model, and compares all that a client can see after each turn.
import sim
import tasks
import ./cars/flap_car
import ./helpers { send }
import ./model { Model }
import ./state { State }

// With few names, commands often meet.
const run_names: List<Str> = ["base", "a", "b", "c", "d"]
const slot_names: List<Str> = ["wing", "flap", "floor", "gurney", "fin"]

// A gurney is on a flap, which is on a wing.
const first_lines: List<Str> = flap_car.parts
  + ["SLOT gurney ON flap", "PART gurney-a gurney 3", "{flap_car.add_base} gurney=gurney-a"]

type Game { state: State = State.new(), model: Model = Model {} }

// Sends a command to both, which have to agree on its reply or on refusing it.
fn Game.send(edit self, line: Str) -> Bool {
  reply = send(edit @state, line)
  is_modeled = reply.starts_with("OK") or reply.starts_with("ERR drift")
  expect (line, if is_modeled { some(reply) } else { none }) == (line, @model.send(line))
  reply.starts_with("OK")
}

fn Game.compare_views(edit self) {
  day = @model.day()
  expect send(edit @state, "SHOW sheet") == @model.show_sheet(day)
  expect send(edit @state, "SHOW garage") == @model.show_garage(day)
  expect send(edit @state, "SHOW car") == @model.show_build(@model.car)
  expect send(edit @state, "SHOW parts") == @model.show_parts()
  for name in @model.runs.keys() {
    expect send(edit @state, "SHOW build {name}") == @model.show_build(@model.build(name))
  }

  for at, row in day {
    expect send(edit @state, "SHOW build {row.label}") == @model.show_build(row.build)
    expect send(edit @state, "SHOW changes {row.label}") == @model.show_changes(day, at)
  }
}

fn Game.compare_arranged(edit self) {
  arranged = Model { ..@model, waiting: @model.quickest_order() }
  expect send(edit @state, "SHOW arranged") == arranged.show_sheet(arranged.day())
}

// ## Random commands

fn a_run() -> Str { sim.one_of(run_names) }

fn a_slot(model: Model) -> Text { sim.one_of(model.mounts.keys()) }

fn a_part_for(slot: Str) -> Text { "{slot}-{sim.one_of(["a", "b"])}" }

fn a_part(model: Model) -> Text { a_part_for(a_slot(model)) }

fn a_change(model: Model) -> Text {
  slot = a_slot(model)
  match Sim.below(9) {
    0 | 1 => "{slot}=^"
    2 | 3 => "{slot}=-"
    4 => "{slot}={a_part(model)}"
    else => "{slot}={a_part_for(slot)}"
  }
}

fn maybe_unchecked() -> Str { sim.one_of(["", " UNCHECKED"]) }

fn a_swap(model: Model) -> Text {
  slot = a_slot(model)
  spare = if Sim.below(6) == 0 { a_part(model) } else { a_part_for(slot) }
  "SWAP {a_part_for(slot)} {spare}{maybe_unchecked()}"
}

fn an_edit(model: Model) -> Text {
  base = if Sim.below(6) == 0 { "-" } else { a_run() }
  match Sim.below(16) {
    0..=3 => "RUN {a_run()} {Sim.below(20)} from:{base} {a_change(model)}"
    4 | 5 => "EDIT {a_run()} {a_change(model)}{maybe_unchecked()}"
    6 => "EDIT {a_run()} from:{base}{maybe_unchecked()}"
    7 => "EDIT {a_run()} minutes:{Sim.below(20)}"
    8 => "MOVE {a_run()} {sim.one_of(["BEFORE", "AFTER"])} {a_run()}"
    9 => "MOVE {a_run()} {sim.one_of(["FIRST", "LAST"])}"
    10 => "DROP {a_run()}"
    11 => "{sim.one_of(["PIN", "UNPIN"])} {a_run()}"
    12 => "ARRANGE"
    13 | 14 => a_swap(model)
    else => "REFERENCE {a_run()} EVERY {1 + Sim.below(3)}{maybe_unchecked()}"
  }
}

fn a_catalog_edit(model: Model) -> Text {
  slot = a_slot(model)
  (one, other) = (a_part(model), a_part(model))
  match Sim.below(12) {
    0 => "SLOT {sim.one_of(slot_names)}"
    1 | 2 => "SLOT {sim.one_of(slot_names)} ON {sim.one_of(slot_names)}"
    3..=5 => "PART {a_part_for(slot)} {slot} {Sim.below(9)}"
    6 => "PART {a_part_for(slot)} {slot} 1 needs:{one}|{other}"
    7 => "PART {a_part_for(slot)} {slot} 2 {sim.one_of(["needs", "clashes"])}:{one}"
    8 => "PART {one} {slot} 3"
    else => "SCRAP {one}"
  }
}

// Something from a mechanic or an operator who hasn't looked at the list.
fn a_stray_report(model: Model) -> Text {
  match Sim.below(5) {
    0 => "FITTED {a_part(model)}"
    1 => "REMOVED {a_part(model)}"
    2 => "START {a_run()}"
    3 => "FINISH {a_run()}"
    else => "NEWDAY{maybe_unchecked()}"
  }
}

// ## The day

// Finishes the run in progress, or else follows the server's change list word for word and starts
// the next. The mechanics may be interrupted before they're done.
fn Game.work_in_garage(edit self) {
  if @model.running() != "-" {
    expect @send("FINISH {@model.running()}")
    return
  }

  next = @model.day().get(@model.started.size) else return
  garage = send(edit @state, "SHOW garage")
  for line in garage.lines()[2..] {
    if Sim.below(12) == 0 { return }
    words = line.words().list()
    expect @send("{if words[0] == "fit" { "FITTED" } else { "REMOVED" }} {words[1]}")
  }

  expect send(edit @state, "SHOW car") == @model.show_build(next.build)
  expect @send("START {next.label}")
}

// Gives up on what's left of the day, and begins the next with the car as it stands, if that fits.
fn Game.begin_new_day(edit self) {
  if @model.running() != "-" { @work_in_garage() }
  for name in copy @model.waiting { expect @send("DROP {name}") }
  if not @send("NEWDAY") { expect @send("NEWDAY UNCHECKED") }
  @compare_views()
  _ = @send("RUN base 10 {@model.show_build(@model.car).replace("\n", " ")}")
}

fn Game.take_turn(edit self) {
  match Sim.below(25) {
    0..=3 => @work_in_garage()
    4 | 5 => _ = @send(a_stray_report(@model))
    6 => _ = tasks.sleep(30s * Sim.below(20))
    7..=10 => _ = @send(a_catalog_edit(@model))
    else => _ = @send(an_edit(@model))
  }
}

test "days of edits, reorders and part changes agree with the model" {
  simulate(() => {
    var game = Game {}
    for line in first_lines { expect game.send(line) }
    for _ in 0..2 {
      for _ in 0..100 {
        revision = game.model.revision
        game.take_turn()
        game.compare_views()
        if game.model.revision != revision { game.compare_arranged() }  // It's slow to work out.
      }

      game.begin_new_day()
    }
  })
}

// In the days above, a START or a REFERENCE soon settles the reference. Here it's mostly still
// open.
test "days that are being typed, with many runs dropped, agree with the model" {
  simulate(() => {
    var game = Game {}
    for line in first_lines { expect game.send(line) }
    for _ in 0..6 {
      for _ in 0..25 {
        _ = game.send(match Sim.below(8) {
          0 | 1 => "RUN {a_run()} 10 from:{sim.one_of(["-", a_run()])} floor={a_part_for("floor")}"
          2..=4 => "DROP {a_run()}"
          5 => "MOVE {a_run()} FIRST"
          else => an_edit(game.model)
        })

        game.compare_views()
      }

      game.begin_new_day()
    }
  })
}
