import ../cars/example_car
import ../cars/floor_car
import ../helpers { accept, build_of, expect_replies, fresh_state, send }
import ../sheet_reader { sheet_of }

test "a swap reaches every run that has the part, whether it names it or not" {
  var state = fresh_state(floor_car.day_with_spare)
  expect send(edit state, "SWAP wing-a spare") == "OK 12 base fb back"
  expect send(edit state, "SHOW sheet") == """
    left 153
    reference base every:4
    waiting base change:23 minutes:10 against:- drift:-,back from:- floor=floor-a wing=spare
    waiting fb change:40 minutes:10 against:base drift:base,back from:base floor=floor-b
    waiting wb change:45 minutes:10 against:back drift:base,back from:base wing=wing-b
    waiting back change:5 minutes:10 against:wb drift:base,- from:wb wing=spare
    """
  expect_replies(edit state, [
    ("SHOW build fb", "floor=floor-b\nwing=spare"),
    ("SWAP wing-a spare", "OK 13"),
    ("SCRAP wing-a", "OK 14"),
  ])
}

test "a swap leaves the car to the mechanics, and isn't remembered" {
  var state = fresh_state(floor_car.day_with_spare + floor_car.fit_base)
  expect_replies(edit state, [
    ("SWAP wing-a spare", "OK 14 base fb back"),
    ("SHOW car", "floor=floor-a\nwing=wing-a"),
    ("SHOW garage", "running -\nnext base change:5\nremove wing-a wing\nfit spare wing"),
    ("RUN late 10 from:base wing=wing-a", "OK 15"),
    ("SHOW build late", "floor=floor-a\nwing=wing-a"),
  ])
}

test "a swap reaches dropped runs, and keeps pins" {
  var state = fresh_state(floor_car.day_with_spare + ["DROP back", "PIN fb"])
  expect send(edit state, "SWAP wing-a spare UNCHECKED") == "OK 14 base fb back"
  expect sheet_of(state).line("fb").ends_with(" from:base floor=floor-b pinned")
  expect send(edit state, "SHOW sheet").ends_with("\ndropped back minutes:10 from:wb wing=spare")
}

test "a part that needs the broken one doesn't accept the spare until it's described again" {
  var state = fresh_state(floor_car.day_with_spare + ["PART floor-b floor 20 needs:wing-a"])
  expect_replies(edit state, [
    ("SWAP wing-a spare", "ERR misfit in fb, floor-b needs wing-a"),
    ("SWAP wing-a spare UNCHECKED", "ERR misfit in fb, floor-b needs wing-a"),
    ("SHOW build base", "floor=floor-a\nwing=wing-a"),
    ("PART floor-b floor 20 needs:wing-a|spare", "OK 13"),
    ("SWAP wing-a spare", "OK 14 base fb back"),
  ])
}

test "a dropped run needn't fit with the spare until it's put back" {
  var state =
    fresh_state(floor_car.day_with_spare + ["PART floor-b floor 20 needs:wing-a", "DROP fb"])
  expect_replies(edit state, [
    ("SWAP wing-a spare", "OK 14 base fb back"),
    ("MOVE fb LAST", "ERR misfit in fb, floor-b needs wing-a"),
  ])
}

test "a bad swap is told why, and one with nothing to do leaves the sheet as it was" {
  var state = fresh_state(floor_car.day_with_spare)
  sheet = send(edit state, "SHOW sheet")
  usage = "ERR syntax write SWAP part spare [UNCHECKED]"
  expect sheet_of(state).left == 150
  expect_replies(edit state, [
    ("SWAP wing-a floor-b", "ERR slot floor-b goes in floor"),
    ("SWAP spare floor-b", "ERR slot floor-b goes in floor"),
    ("SWAP nope spare", "ERR missing no part nope"),
    ("SWAP wing-a nope", "ERR missing no part nope"),
    ("SWAP nope nope", "ERR missing no part nope"),
    ("SWAP wing-a", usage),
    ("SWAP wing-a spare wing-b", usage),
    ("SWAP wing-a spare UNCHECKED UNCHECKED", usage),
    ("SWAP wing-a wing-a", "OK 12"),
    ("SWAP spare wing-b", "OK 13"),
    ("SHOW sheet", sheet),
  ])
}

test "a part or its spare can be called UNCHECKED" {
  var state = fresh_state(floor_car.day_with_spare)
  expect_replies(edit state, [
    ("SWAP wing-b UNCHECKED", "ERR missing no part UNCHECKED"),
    ("PART UNCHECKED wing 1", "OK 12"),
    ("SWAP wing-b UNCHECKED", "OK 13 wb"),
    ("SWAP UNCHECKED spare", "OK 14 wb"),
    ("SWAP spare UNCHECKED UNCHECKED", "OK 15 wb"),
  ])
}

test "a swap can turn a run into the reference car" {
  var state = fresh_state(floor_car.day_with_spare)
  expect send(edit state, "SWAP wing-b wing-a") == "OK 12 wb"
  expect sheet_of(state).left == 142
  expect sheet_of(state).line("wb").ends_with(" from:base wing=wing-a")
  expect sheet_of(state).pairs("fb") == "against:base drift:base,wb"
}

// Revision 14.
const base_running: List<Str> = floor_car.day_with_spare + floor_car.fit_base + ["START base"]

test "a part can be swapped during a run" {
  var state = fresh_state(base_running)
  expect_replies(edit state, [
    ("SWAP wing-b spare", "OK 15 wb"),
    ("SHOW build wb", "floor=floor-a\nwing=spare"),
    ("SHOW build back", "floor=floor-a\nwing=wing-a"),
  ])
}

test "a started run keeps the broken part, and only runs that have it from there gain the spare" {
  var state = fresh_state(
    base_running
      + ["RUN child 5 from:fb", "RUN bare 5 from:base wing=-", "RUN off 5 from:base", "DROP off"]
      + ["REFERENCE wb EVERY 4"]
  )
  sheet = send(edit state, "SHOW sheet")
  expect_replies(edit state, [
    ("SWAP wing-a wing-a", "OK 20"),
    ("SHOW sheet", sheet),
    ("SWAP wing-a spare", "OK 21 fb back child off"),
    ("SHOW build base", "floor=floor-a\nwing=wing-a"),
    ("SHOW build child", "floor=floor-b\nwing=spare"),
    ("SCRAP wing-a", "ERR used wing-a is on the car or in one of the day's builds"),
  ])
  for (run, description) in [
    ("base", "- floor=floor-a wing=wing-a"),
    ("fb", "base floor=floor-b wing=spare"),
    ("child", "fb"),
    ("bare", "base wing=-"),
    ("off", "base wing=spare"),
  ] {
    expect sheet_of(state).line(run).ends_with(" from:{description}")
  }

  expect sheet_of(state).pairs("fb").starts_with("against:base ")
  accept(edit state, ["RUN late 5 from:base"])
  expect build_of(state, "late") == "floor=floor-a wing=wing-a"
}

const needs_new_reference =
  "ERR started base has started with wing-a, so choose a new reference first"

test "a part that the reference run started with is only swapped once there's a new reference" {
  var state = fresh_state(
    floor_car.parts
      + ["PART spare wing 3", floor_car.add_base, floor_car.add_fb]
      + floor_car.fit_base
      + ["START base", "FINISH base"]
  )
  expect_replies(edit state, [
    ("SWAP wing-a spare", needs_new_reference),
    ("SWAP wing-a spare UNCHECKED", needs_new_reference),
    ("SHOW build fb", "floor=floor-b\nwing=wing-a"),
    ("SWAP wing-a nope", "ERR missing no part nope"),
    ("SWAP wing-a floor-b", "ERR slot floor-b goes in floor"),
    ("SWAP wing-a wing-a", "OK 14"),
    ("RUN mended 10 from:base wing=spare", "OK 15"),
    ("REFERENCE mended EVERY 4", "OK 16"),
    ("SWAP wing-a spare", "OK 17 fb"),
  ])
  expect send(edit state, "SHOW sheet") == """
    left 115
    reference mended every:4
    done base change:0 minutes:10 against:- drift:-,- from:- floor=floor-a wing=wing-a
    waiting mended#1 change:5 minutes:10 against:- drift:-,mended
    waiting fb change:40 minutes:10 against:base drift:mended#1,mended from:base floor=floor-b wing=spare
    waiting mended change:40 minutes:10 against:base drift:mended#1,- from:base wing=spare
    """
}

test "a reference run in progress holds up a swap too, and that comes before a misfit" {
  var state = fresh_state(base_running + ["PART floor-b floor 20 needs:wing-a"])
  expect send(edit state, "SWAP wing-a spare") == needs_new_reference
  accept(edit state, ["RUN mended 10 from:base wing=spare", "REFERENCE mended EVERY 4"])
  expect send(edit state, "SWAP wing-a spare") == "ERR misfit in fb, floor-b needs wing-a"
  accept(edit state, ["PART floor-b floor 20", "SWAP wing-a spare"])
  expect sheet_of(state).waiting() == "mended#1 fb wb back mended"
  expect build_of(state, "mended#1") == "floor=floor-a wing=spare"
}

test "if a check is owed when the reference's part breaks, the new reference needs UNCHECKED" {
  var state = fresh_state(example_car.morning + ["PART wing-c wing 1"])
  expect_replies(edit state, [
    ("SWAP wing-a wing-c", needs_new_reference),
    ("RUN mended 10 from:base wing=wing-c", "OK 19"),
    ("REFERENCE mended EVERY 4", "ERR drift big-flap"),
    ("REFERENCE mended EVERY 4 UNCHECKED", "OK 20"),
    ("SWAP wing-a wing-c", "OK 21"),
  ])
}

test "while a check is owed, a swap is refused just when it reaches the reference's build" {
  var state =
    fresh_state(example_car.morning_on_a_repeat + ["PART flap-c flap 1", "PART wing-c wing 1"])
  expect_replies(edit state, [
    ("SWAP flap-a flap-b", "ERR misfit in new-wing, flap-b needs wing-a"),
    ("SWAP flap-a flap-c", "ERR drift big-flap"),
    ("SWAP flap-a flap-a", "OK 21"),
    ("SWAP wing-b wing-c", "OK 22 new-wing"),
    ("SWAP flap-a flap-c UNCHECKED", "OK 23 base new-wing"),
    ("SHOW build base#1", "wing=wing-a\nflap=flap-a"),
    ("SHOW build base#2", "wing=wing-a\nflap=flap-c"),
  ])
}
