import ../cars/flap_car
import ../cars/floor_car
import ../helpers { accept, build_of, fresh_state, send }
import ../sheet_reader { sheet_of }

test "a run is the run that it came from, with its changes" {
  var state = fresh_state(
    flap_car.parts
      + [flap_car.add_base, "RUN x 10 from:base floor=floor-b", "RUN y 10 from:x flap=-"]
  )
  expect build_of(state, "base") == "wing=wing-a flap=flap-a floor=floor-a"
  expect build_of(state, "x") == "wing=wing-a flap=flap-a floor=floor-b"
  expect build_of(state, "y") == "wing=wing-a floor=floor-b"
}

test "an edit reaches every later build that keeps the slot, and the reply names them" {
  var state = fresh_state(
    flap_car.parts + [
      flap_car.add_base,
      "RUN x 10 from:base floor=floor-b",
      "RUN y 10 from:x flap=-",
      "RUN z 10 from:x",
    ]
  )
  expect send(edit state, "EDIT base flap=flap-b") == "OK 14 base x z"
  expect build_of(state, "z") == "wing=wing-a flap=flap-b floor=floor-b"
  expect send(edit state, "EDIT y flap=^ from:base") == "OK 15 y"
  expect build_of(state, "y") == "wing=wing-a flap=flap-b floor=floor-a"
  expect send(edit state, "EDIT x minutes:5") == "OK 16"
  expect send(edit state, "EDIT x from:-") == "OK 17 x z unpaired:x"
  expect build_of(state, "z") == "floor=floor-b"
}

test "a bad run or edit is told why" {
  var state = fresh_state(flap_car.parts + [flap_car.add_base, "RUN x 10 from:base"])
  for (line, reply) in [
    ("RUN x 10", "ERR exists"),
    ("RUN y 10 from:y", "ERR missing no run y"),
    ("RUN y 10 wing=floor-a", "ERR slot floor-a goes in floor"),
    ("RUN y 10 wing=wing-a wing=wing-b", "ERR syntax wing= is given twice"),
    ("RUN y 10 minutes:5", "ERR syntax minutes are given twice"),
    ("RUN y 10 wing", "ERR syntax write slot=part"),
    ("RUN y 10 wing:wing-a", "ERR syntax write slot=part"),
    ("RUN y 10 é=é", "ERR syntax a name is"),
    ("EDIT x", "ERR syntax write EDIT"),
    ("EDIT x tail=-", "ERR missing no slot tail"),
    ("EDIT x from:x", "ERR order"),
    ("EDIT base from:x", "ERR order"),
    ("SHOW build y", "ERR missing no run y"),
  ] {
    expect send(edit state, line).starts_with(reply)
  }
}

test "a slot can be called from or minutes" {
  var state = fresh_state(floor_car.parts + [floor_car.add_base, "SLOT from", "SLOT minutes"])
  accept(edit state, ["PART p from 1", "PART q minutes 1", "RUN x 5 from=p minutes=q from:base"])
  expect send(edit state, "EDIT x minutes=- minutes:7") == "OK 13 x"
  expect sheet_of(state).line("x")
    == "waiting x change:1 minutes:7 against:base drift:base,base#1 from:base from=p minutes=-"
}
