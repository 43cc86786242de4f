// These tests run the real main on a simulated network, disk and clock.
import runtime
import tasks
import server/scenarios {
  checkpoint, close, power_loss, send_sigterm, set_disk_fault, start, wait, write_bytes,
  write_bytes_until,
}
import ./cars/example_car
import ./cars/flap_car
import ./cars/floor_car
import ./sheet_reader { sheet_in }

with scenarios

fn with_server(scenario: fn()) {
  scenarios.run(main, settings: ["--listen", "127.0.0.1:8090"], scenario)
}

// Sends a line on the named connection, which stays open, and returns what arrives.
fn send(connection: Str, line: Str) -> Text {
  write_bytes(connection, "{line}\n", 10s).bytes().utf8_lossy().trim_end()
}

test "clients share the slots, which survive a power failure" {
  with_server(() => {
    expect send("ann", "SLOT wing") == "OK 1"
    expect send("bo", "SLOT flap ON wing") == "OK 2"
    expect send("bo", "SLOT fin ON tail") == "ERR missing no slot tail"

    power_loss()
    start([])
    expect send("cy", "SHOW parts") == "LINES 2\nSLOT wing\nSLOT flap ON wing"
  })
}

test "a line that isn't a command closes the connection, and the lines after it aren't run" {
  with_server(() => {
    reply = write_bytes("stranger", "\r\nHELLO\nSLOT wing\n", 1s)
    expect reply.bytes() == "ERR unknown not a command\n"
    expect reply.is_closed()
    expect send("ann", "SLOT {"x".repeat(9_000)}") == "ERR syntax the line is too long"
    expect send("bo", "SHOW parts") == "LINES 0"
  })
}

test "spacing is free, but a command needs its capitals and the end of its line" {
  with_server(() => {
    expect send("ann", (floor_car.parts + [floor_car.add_base]).join("\n")).ends_with("OK 7")
    expect write_bytes("ann", "  RUN\tx 5\r\n", 1s).bytes() == "OK 8\n"

    expect write_bytes("bo", "DROP x", 1s).bytes().is_empty()
    close("bo")
    reply = write_bytes("cy", "drop x\n", 1s)
    expect reply.bytes() == "ERR unknown not a command\n" and reply.is_closed()
    expect sheet_in(send("ann", "SHOW sheet")).waiting() == "base x base#1"
  })
}

test "a command that can't be saved isn't shown to anyone" {
  with_server(() => {
    expect send("ann", "SLOT wing") == "OK 1"
    set_disk_fault(:full)
    expect send("ann", "SLOT floor") == "ERR down nothing was saved"
    expect send("bo", "SHOW parts") == "LINES 1\nSLOT wing"

    set_disk_fault(:ok)
    expect send("bo", "SLOT floor") == "OK 2"
  })
}

test "a command is confirmed once it's saved, while those that were sent with it still wait" {
  with_server(() => {
    set_disk_fault(:slow(1s))
    reply = write_bytes("ann", "SLOT wing\nSLOT flap\nSLOT floor\n", 1500ms)
    expect reply.bytes().utf8_lossy() == "OK 1\n"
  })
}

test "a shutdown doesn't wait for an idle client" {
  with_server(() => {
    expect send("ann", "SLOT wing") == "OK 1"
    since = checkpoint()
    send_sigterm()
    expect since.exit_codes() == [0]
    elapsed_ms = checkpoint().at - since.at
    expect elapsed_ms < 1000
  })
}

// ## Mirrors

fn receive(connection: Str) -> Text { write_bytes(connection, "", 2s).bytes().utf8_lossy() }

// Describes the flap car, builds it, and lists the runs base, x and y. That's revision 15.
fn set_up_day() {
  lines = flap_car.parts
    + [flap_car.add_base, "RUN x 12 from:base wing=wing-b", "RUN y 8 from:base flap=-"]
    + flap_car.fit_base
  expect send("setup", lines.join("\n")).ends_with("OK 15")
}

// Applies updates to a copy of a view, as README.md tells a client to.
fn apply_updates(edit mirrored: List<Text>, updates: Str) {
  var lines_to_come = 0
  for line in updates.lines() {
    if lines_to_come > 0 {
      (number, text) = line.cut(' ')
      mirrored[(number.to_int() else panic("no line number")) - 1] = text else panic("no text")
      lines_to_come -= 1
    } else if line.words().list() is ["UPDATE", _, _, size_word, count] {
      size = size_word.to_int() else panic("no size")
      mirrored.truncate(size)
      mirrored.grow_to(size, "")
      lines_to_come = count.to_int() else panic("no count")
    }
  }

  expect lines_to_come == 0
}

fn expect_mirrors(view: Str, updates: Str) {
  var mirrored = List<Text>()
  apply_updates(edit mirrored, updates)
  expect send("checker", "SHOW {view}") == "LINES {mirrored.size}\n{mirrored.join("\n")}"
}

test "a reorder rewrites a mechanic's mirror, and the mechanic reports on the same connection" {
  with_server(() => {
    set_up_day()
    expect send("mechanic", "WATCH garage")
      == "OK 15\nUPDATE garage 15 2 2\n1 running -\n2 next base change:0"
    expect send("aero", "DROP base\nSTART base#1\nMOVE y FIRST") == "OK 16\nOK 17\nOK 18"
    expect receive("mechanic").ends_with("UPDATE garage 18 3 1\n2 next y change:1\n")

    expect send("aero", "FINISH base#1") == "OK 19"
    expect receive("mechanic") == "UPDATE garage 19 3 1\n1 running -\n"
    expect send("mechanic", "REMOVED flap-a") == "OK 20\nUPDATE garage 20 2 1\n2 next y change:0"
  })
}

test "a mirror hears of a revision even if none of its lines changes" {
  with_server(() => {
    expect send("ann", (floor_car.parts + [floor_car.add_base]).join("\n")).ends_with("OK 7")
    expect_mirrors("garage", send("mechanic", "WATCH garage"))
    expect send("ann", "PIN base") == "OK 8"
    expect receive("mechanic") == "UPDATE garage 8 4 0\n"
    expect send("ann", "PIN nope") == "ERR missing no run nope"
    expect receive("mechanic") == ""
    expect send("ann", "PART wing-a wing 4") == "OK 9"
    expect receive("mechanic") == "UPDATE garage 9 4 1\n2 next base change:24\n"
  })
}

test "an engineer's time left counts down with no commands, and goes on after a restart" {
  with_server(() => {
    set_up_day()
    expect send("operator", "START base") == "OK 16"

    // 10 + (13 + 12) + (12 + 8) + (1 + 10)
    expect send("engineer", "WATCH sheet").contains("\n1 left 66\n")
    wait(61s)
    expect receive("engineer") == "UPDATE sheet 16 6 1\n1 left 65\n"

    power_loss()
    wait(2m)
    start([])
    expect send("engineer-again", "WATCH sheet").contains("\n1 left 63\n")
  })
}

test "mirrors end up showing what the server has, whatever order clients' edits arrive in" {
  with_server(() => {
    set_up_day()
    (sheet, garage) = (send("engineer", "WATCH sheet"), send("mechanic", "WATCH garage"))
    edits = ["MOVE y FIRST", "MOVE x FIRST", "EDIT y floor=floor-b", "DROP base", "REMOVED flap-a"]
    replies = simulate(only: [], () => tasks.map(edits, line => send(line, line)))
    expect replies.map(reply => reply.first_bytes(5)).sorted()
      == ["OK 16", "OK 17", "OK 18", "OK 19", "OK 20"]

    expect_mirrors("sheet", "{sheet}\n{receive("engineer")}")
    expect_mirrors("garage", "{garage}\n{receive("mechanic")}")
  })
}

test "a mirror that stops reading holds nobody up, and catches up when it reads again" {
  with_server(() => {
    set_up_day()
    runs = List.filled_by(100, i => "RUN a-run-with-a-long-name-{i} 1 from:x")
    expect send("aero", runs.join("\n")).ends_with("OK 115")
    first = send("engineer", "WATCH sheet")
    for round in 0..12 {
      expect send("aero", "MOVE a-run-with-a-long-name-{round} LAST") == "OK {116 + round}"
    }

    updates = receive("engineer")
    expect updates.count("UPDATE") < 12
    expect_mirrors("sheet", "{first}\n{updates}")
  })
}

test "an update that takes several batches arrives whole" {
  with_server(() => {
    set_up_day()
    runs = List.filled_by(110, i => "RUN a-run-with-a-rather-long-name{i} 1 from:x\n").join("")
    _ = write_bytes_until("aero", runs, 1m, reply => reply.bytes().ends_with("OK 125\n"))
    expect send("aero", "REFERENCE base EVERY 1") == "OK 126"

    update = send("engineer", "WATCH sheet")
    expect update.size > 18 << 10
    expect_mirrors("sheet", update)
  })
}

test "a second WATCH takes the place of the first, and begins with the whole view" {
  with_server(() => {
    set_up_day()
    expect_mirrors("sheet", send("mechanic", "WATCH sheet"))
    garage = send("mechanic", "WATCH garage")
    expect_mirrors("garage", garage)

    expect send("aero", "EDIT base flap=-") == "OK 16 base x"
    expect_mirrors("garage", "{garage}\n{receive("mechanic")}")
  })
}

test "a mirror's update doesn't wait for the client's next command to be saved" {
  with_server(() => {
    set_up_day()
    set_disk_fault(:slow(1s))
    reply = write_bytes("mechanic", "WATCH garage\nREMOVED flap-a\n", 500ms)
    expect reply.bytes().utf8_lossy()
      == "OK 15\nUPDATE garage 15 2 2\n1 running -\n2 next base change:0\n"
  })
}

test "a silent connection is closed after an hour, unless it's a mirror" {
  with_server(() => {
    set_up_day()
    garage = send("mechanic", "WATCH garage")
    wait(59m)
    expect not write_bytes("setup", "", 1s).is_closed()
    wait(2m)
    expect write_bytes("setup", "", 1s).is_closed()

    expect send("aero", "EDIT base flap=-") == "OK 16 base x"
    expect_mirrors("garage", "{garage}\n{receive("mechanic")}")
  })
}

// ## Clients that stop reading

// The sheet is some 200 KB, which is three times what a connection holds. That's revision 170.
fn set_up_wide_day() {
  names = List.filled_by(50, i => "{i}".pad_end(32, '_'))
  build = names.map(name => " {name}={name}").join("")
  lines = names.flat_map(name => ["SLOT {name}", "PART {name} {name} 1"])
    + List.filled_by(70, i => "RUN r{i} 10{build}")
  for line in lines { expect send("setup", line).starts_with("OK") }
}

// Sends a line, and reads none of the answer.
fn stall(connection: Str, line: Str) { _ = write_bytes(connection, "{line}\n", 0ms) }

test "with memory to spare, a client that pauses is sent all of the sheet that it asked for" {
  with_server(() => {
    set_up_wide_day()
    sheet = send("ann", "SHOW sheet")
    stall("paused", "SHOW sheet")
    wait(1s)
    expect send("ann", "EDIT r69 minutes:1") == "OK 171"
    expect send("ann", "SHOW sheet") != sheet
    wait(30s)
    expect receive("paused").trim_end() == sheet
  })
}

test "when memory is short, a stalled client loses an old sheet, and others wait only for that" {
  request = each("SHOW sheet", "WATCH sheet")
  with_server(() => {
    set_up_wide_day()
    first = send("engineer", "WATCH sheet")
    stall("stalled", request)
    wait(100ms)
    expect send("ann", "EDIT r69 minutes:1") == "OK 171"
    runtime.simulate_memory_shortage(true)

    // The mirror's next update has to wait, but its commands and the garage don't.
    updates = send("engineer", "DROP r68\nDROP r67")
    expect updates.ends_with("\nOK 172\nOK 173")
    expect write_bytes("mechanic", "SHOW garage\n", 200ms).bytes().starts_with("LINES 52\n")
    expect write_bytes("bo", "SHOW sheet\n", 200ms).bytes().is_empty()

    wait(3s)
    expect receive("bo").contains("\ndropped r67 ")
    expect_mirrors("sheet", "{first}\n{updates}\n{receive("engineer")}")
    cut_off = write_bytes("stalled", "", 2s)
    expect cut_off.is_closed() and not cut_off.bytes().contains(" r69 ")
  })
}

test "a shortage of memory takes nothing from a client that's stalled on the newest sheet" {
  with_server(() => {
    set_up_wide_day()
    sheet = send("ann", "SHOW sheet")
    stall("paused", "SHOW sheet")
    runtime.simulate_memory_shortage(true)
    wait(30s)
    expect receive("paused").trim_end() == sheet
  })
}

// ## The reference

test "a dropped first run gives way after a restart too" {
  with_server(() => {
    expect send("ann", (floor_car.parts + [floor_car.add_bsae, "DROP bsae"]).join("\n"))
      .ends_with("OK 8")

    power_loss()
    start([])
    expect send("bo", floor_car.add_base) == "OK 9"
    expect send("bo", "SHOW sheet") == """
      LINES 4
      left 32
      reference base every:4
      waiting base change:22 minutes:10 against:- drift:-,- from:- floor=floor-a wing=wing-a
      dropped bsae minutes:10 from:- floor=floor-b
      """
  })
}

test "a reference that was chosen stays through a DROP and a restart, but only for its day" {
  with_server(() => {
    lines = floor_car.parts + [floor_car.add_bsae, "REFERENCE bsae EVERY 2", "DROP bsae"]
    expect send("ann", lines.join("\n")).ends_with("OK 9")

    power_loss()
    start([])
    expect send("bo", floor_car.add_base) == "OK 10"
    expect send("bo", "SHOW sheet").contains("\nleft 134\nreference bsae every:2\n")
    expect send("bo", "DROP base\nNEWDAY\nRUN x 10\nDROP x\nRUN y 10").ends_with("OK 15")
    expect send("bo", "SHOW sheet").contains("\nleft 10\nreference y every:2\n")
  })
}

test "a new day's reference is open, through restarts" {
  with_server(() => {
    lines = floor_car.parts + [floor_car.add_base, "REFERENCE base EVERY 3", "DROP base", "NEWDAY"]
    expect send("ann", lines.join("\n")).ends_with("OK 10")

    power_loss()
    start([])
    expect send("bo", "REFERENCE base EVERY 1") == "ERR missing no run base"
    expect send("bo", "SHOW sheet") == "LINES 2\nleft 0\nreference - every:3"
    expect send("bo", "RUN x 10") == "OK 11"

    power_loss()
    start([])
    expect send("cy", "DROP x\nRUN y 5") == "OK 12\nOK 13"
    sheet = sheet_in(send("cy", "SHOW sheet"))
    expect sheet.left == 5 and sheet.reference == "y every:3"
  })
}

// ## Closing drift checks

test "a new day waits for the closing repeat, even after a restart" {
  with_server(() => {
    expect send("ann", example_car.morning.join("\n")).ends_with("OK 17")
    expect send("ann", "DROP new-wing") == "OK 18"
    expect send("ann", "NEWDAY") == "ERR drift big-flap"

    power_loss()
    start([])
    expect send("bo", "NEWDAY") == "ERR drift big-flap"
    expect send("bo", "SHOW sheet").contains("\nwaiting base#1 ")
    expect send("bo", "REMOVED flap-b\nFITTED flap-a\nSTART base#1\nFINISH base#1\nNEWDAY")
      == "OK 19\nOK 20\nOK 21\nOK 22\nOK 23"
  })
}

// ## Arranging

test "a pin survives a restart and binds ARRANGE, whose order survives one too" {
  with_server(() => {
    expect send("ann", floor_car.typed_day.join("\n")).ends_with("OK 13")
    expect send("ann", "PIN fb-wb") == "OK 14"

    power_loss()
    start([])
    expect send("bo", "ARRANGE") == "OK 15 saved:152"
    sheet = send("bo", "SHOW sheet")
    expect sheet_in(sheet).labels() == "base wb fb fb-wb fb-wc base#1 wc base#2"
    expect sheet.contains(" from:fb wing=wing-b pinned\nwaiting fb-wc ")
    expect send("bo", "UNPIN fb-wb\nARRANGE") == "OK 16\nOK 17 saved:10"

    power_loss()
    start([])
    expect sheet_in(send("cy", "SHOW sheet")).labels() == "base fb fb-wb fb-wc wc base#1 wb base#2"
  })
}

test "SHOW arranged changes nothing, and is what the sheet and its mirror show after ARRANGE" {
  with_server(() => {
    expect send("ann", floor_car.typed_day.join("\n")).ends_with("OK 13")
    first = send("engineer", "WATCH sheet")
    preview = send("ann", "SHOW arranged")
    expect preview.starts_with("LINES 10\nleft 204\n")
    expect sheet_in(preview).labels() == "base fb fb-wb fb-wc wc base#1 wb base#2"
    expect sheet_in(send("ann", "SHOW sheet")).left == 366
    expect receive("engineer") == ""

    expect send("ann", "ARRANGE") == "OK 14 saved:162"
    expect send("ann", "SHOW sheet") == preview
    expect_mirrors("sheet", "{first}\n{receive("engineer")}")
    expect send("ann", "ARRANGE") == "OK 15 saved:0"
    expect send("ann", "WATCH arranged") == "ERR syntax write WATCH sheet|garage"
  })
}

test "SHOW arranged follows each change, and counts down during a run" {
  with_server(() => {
    expect send("ann", floor_car.typed_day.join("\n")).ends_with("OK 13")
    expect sheet_in(send("ann", "SHOW arranged")).left == 204
    expect send("bo", "PIN fb-wb\nFITTED floor-a\nFITTED wing-a\nSTART base").ends_with("OK 17")

    // Now fb is first, so the pinned run has it and wb before it, in that order.
    expect sheet_in(send("ann", "SHOW arranged")).left == 264
    wait(61s)
    expect sheet_in(send("ann", "SHOW arranged")).left == 263
  })
}

// ## Swapping a part

test "a swap reaches the mirrors in one update, and survives a restart" {
  with_server(() => {
    expect send("ann", floor_car.day_with_spare.join("\n")).ends_with("OK 11")
    (first, garage) = (send("engineer", "WATCH sheet"), send("mechanic", "WATCH garage"))
    expect send("ann", "SWAP wing-a spare") == "OK 12 base fb back"
    update = receive("engineer")
    expect update.count("UPDATE") == 1
    expect_mirrors("sheet", "{first}\n{update}")
    expect_mirrors("garage", "{garage}\n{receive("mechanic")}")
    sheet = send("ann", "SHOW sheet")
    expect sheet.starts_with("LINES 6\nleft 153\n")

    power_loss()
    start([])
    expect send("bo", "SHOW sheet") == sheet
    expect send("bo", "SHOW build fb") == "LINES 2\nfloor=floor-b\nwing=spare"
  })
}

// ## Races and failures

test "when a swap races the start of the reference run, only one of them is accepted" {
  with_server(() => {
    expect send("setup", floor_car.day_with_spare.join("\n")).ends_with("OK 11")
    expect send("setup", "FITTED floor-a\nFITTED wing-a") == "OK 12\nOK 13"
    lines = ["START base", "SWAP wing-a spare"]
    replies = simulate(only: [], () => tasks.map(lines, line => send(line, line)))
    if replies[0] == "OK 14" {
      expect replies[1]
        == "ERR started base has started with wing-a, so choose a new reference first"
      expect send("checker", "SHOW build base") == send("checker", "SHOW car")
      expect send("checker", "SHOW build fb") == "LINES 2\nfloor=floor-b\nwing=wing-a"
    } else {
      expect replies == ["ERR car the change list isn't finished", "OK 14 base fb back"]
      expect send("checker", "SHOW build fb") == "LINES 2\nfloor=floor-b\nwing=spare"
    }
  })
}

test "when two ARRANGEs race a pin and a preview, each works from the day as it then is" {
  with_server(() => {
    expect send("setup", floor_car.typed_day.join("\n")).ends_with("OK 13")
    lines = ["ARRANGE", "ARRANGE ", "PIN fb-wb", "SHOW arranged"]
    replies = simulate(only: [], () => tasks.map(lines, line => send(line, line)))
    (saved, left) = if replies[2] == "OK 14" { (152, 214) } else { (162, 204) }
    expect replies[..2].map(reply => reply.cut(':').1 else "").sorted() == ["0", "{saved}"]
    expect sheet_in(send("checker", "SHOW sheet")).left == left

    // Before either, the preview has no pin.
    preview = sheet_in(replies[3])
    expect preview.left == if preview.pinned() == "" { 204 } else { left }
  })
}

test "when a start races a reorder and an edit, the run that starts is the car that's there" {
  with_server(() => {
    set_up_day()
    lines = ["START base", "MOVE x FIRST", "EDIT base flap=-"]
    replies = simulate(only: [], () => tasks.map(lines, line => send(line, line)))
    if replies[0].starts_with("OK") {
      expect replies[2] == "ERR started base has started"
      expect send("checker", "SHOW build base") == send("checker", "SHOW car")
    } else {
      expect replies[0] is "ERR turn base#1 is next" | "ERR car the change list isn't finished"
      expect replies[2].starts_with("OK")
    }
  })
}

test "when a start races a change of reference, only one of them is accepted" {
  with_server(() => {
    set_up_day()
    expect send("operator", "START base\nFINISH base\nDROP x\nREMOVED flap-a").ends_with("OK 19")

    // Once x is the reference, its repeat is next.
    lines = ["START y", "REFERENCE x EVERY 4"]
    replies = simulate(only: [], () => tasks.map(lines, line => send(line, line)))
    expect replies == ["OK 20", "ERR drift y"] or replies == ["ERR turn x#1 is next", "OK 20"]
  })
}

test "when two edits each fit but not together, only one is accepted" {
  with_server(() => {
    set_up_day()
    lines = ["EDIT y wing=wing-b", "EDIT y floor=floor-b"]
    replies = simulate(only: [], () => tasks.map(lines, line => send(line, line)))
    expect replies.sorted() == ["ERR misfit in y, floor-b clashes with wing-b", "OK 16 y"]
  })
}

test "whatever fails, an edit reaches all of its builds or none, and a confirmed one is kept" {
  with_server(() => {
    set_up_day()
    reply = simulate(() => send("aero", "EDIT base floor=-"))

    // An edit that lost its connection may still be on its way to the disk, and could land between
    // two of the reads below. A later command is saved after it.
    if not reply.starts_with("OK") { expect send("checker", "SLOT fin").starts_with("OK") }

    have_floors = ["base", "x", "y"].map(run => {
      build = send("checker", "SHOW build {run}")
      expect build.starts_with("LINES")
      build.contains("floor=")
    })

    expect have_floors == [false, false, false]
      or (have_floors == [true, true, true] and not reply.starts_with("OK"))
    if reply == "ERR down nothing was saved" { expect have_floors == [true, true, true] }
  })
}

test "a command whose sync fails isn't confirmed, and isn't said to be lost" {
  with_server(() => {
    expect send("ann", "SLOT wing") == "OK 1"
    set_disk_fault(:error)
    expect send("ann", "SLOT floor") == "ERR down it may have been saved"
  })
}

test "a run that has started is still frozen after a power failure, and so is the rest of the day" {
  with_server(() => {
    set_up_day()
    lines = ["START base", "FINISH base", "MOVE y FIRST", "REMOVED flap-a", "START y", "DROP x"]
    expect send("operator", lines.join("\n")).ends_with("OK 21")
    queries = "SHOW sheet\nSHOW garage\nSHOW car\nSHOW parts\nSHOW build y\nSHOW build base#1"
    shown = send("operator", queries)

    power_loss()
    start([])
    expect send("checker", queries) == shown
    expect send("checker", "EDIT y flap=^") == "ERR started y has started"
    expect send("checker", "FITTED flap-a") == "ERR busy a run is in progress"
  })
}

// ## README.md

const readme: Str = embed "../README.md"

// In an indented block, `>` marks a request, and the lines up to the next are its whole answer. A
// block with no such marks is all commands, which have to be accepted.
fn play_block(block: Str) {
  text = block.lines().map(line => line.trim()).join("\n")
  if not text.starts_with("> ") {
    for line in text.lines() { expect send("reader", line).starts_with("OK ") }
    return
  }

  for exchange in text.trim_prefix("> ").split_text("\n> ") {
    (request, answer) = exchange.cut('\n')
    expect send("reader", request) == answer
  }
}

test "README.md's examples run as shown" {
  examples = readme.split_text("On a fresh server").list()[1..]
  expect examples.size == 3
  example = examples[each(0..3)]
  with_server(() => {
    for paragraph in example.split_text("\n\n") {
      if paragraph.starts_with("    ") { play_block(paragraph) }
    }
  })
}
