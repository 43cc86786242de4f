import ../cars/flap_car
import ../helpers { accept, fresh_state, send }

test "the catalog is shown as it was described" {
  var state = fresh_state(
    flap_car.parts + ["PART flap-c flap 0 needs:wing-a|wing-b needs:floor-a clashes:floor-b"]
  )
  expect send(edit state, "SHOW parts")
    == flap_car.parts.join("\n")
      + "\nPART flap-c flap 0 needs:wing-a|wing-b needs:floor-a clashes:floor-b"
}

test "a slot or a part that's described again is replaced" {
  var state = fresh_state(flap_car.parts + ["SLOT flap", "PART wing-a wing 7 needs:flap-b"])
  expect send(edit state, "SHOW parts")
    .starts_with("SLOT wing\nSLOT flap\nSLOT floor\nPART wing-a wing 7 needs:flap-b\nPART wing-b")
}

test "a bad slot or part is told why" {
  var state = fresh_state(flap_car.parts)
  for (line, reply) in [
    ("SLOT", "ERR syntax write SLOT name [ON slot]"),
    ("SLOT -", "ERR syntax a name is"),
    ("SLOT a=b", "ERR syntax a name is"),
    ("SLOT wing ON flap", "ERR order"),
    ("SLOT wing ON wing", "ERR order"),
    ("PART x tail 1", "ERR missing no slot tail"),
    ("PART x wing -1", "ERR syntax minutes"),
    ("PART x wing 1441", "ERR syntax minutes"),
    ("PART x wing 1 needs:y", "ERR missing no part y"),
    ("PART x wing 1 needs:", "ERR syntax a name is"),
    ("PART x wing 1 likes:floor-a", "ERR syntax write needs:"),
    ("PART wing-a floor 1", "ERR slot wing-a goes in wing"),
  ] {
    expect send(edit state, line).starts_with(reply)
  }
}

test "the catalog has quotas" {
  var state = fresh_state(flap_car.parts)
  for number in 3..100 { accept(edit state, ["SLOT s{number}"]) }
  expect send(edit state, "SLOT extra") == "ERR full the car has 100 slots"
  accept(edit state, ["SLOT s99 ON s98", "PART x wing 1{" clashes:floor-a".repeat(32)}"])
  expect send(edit state, "PART x wing 1{" clashes:floor-a".repeat(33)}")
    == "ERR full a part can name 32 others"
}

test "a part can be scrapped once nothing refers to it" {
  var state =
    fresh_state(flap_car.parts + flap_car.fit_base + ["RUN base 10 wing=wing-b", "DROP base"])
  for part in ["floor-a", "wing-b"] {
    expect send(edit state, "SCRAP {part}").ends_with("on the car or in one of the day's builds")
  }

  accept(edit state, ["NEWDAY"])
  expect send(edit state, "SCRAP wing-b") == "ERR used floor-b names wing-b"
  accept(edit state, ["SCRAP floor-b", "SCRAP wing-b"])
  expect send(edit state, "FITTED wing-b") == "ERR missing no part wing-b"
}

test "a part that only a finished repeat had can't be scrapped" {
  var state = fresh_state(
    flap_car.three_runs + flap_car.fit_base + ["DROP base", "START base#1", "FINISH base#1"]
  )
  accept(edit state, ["EDIT base floor=-", "REMOVED floor-a"])
  expect send(edit state, "SCRAP floor-a").starts_with("ERR used")
}
