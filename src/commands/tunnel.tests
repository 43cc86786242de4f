import tasks
import ../cars/flap_car
import ../helpers { accept, build_of, fresh_state, send }
import ../sheet_reader { sheet_of }

// The change list for a tunnel that's idle.
fn garage(edit state: State) -> Text {
  send(edit state, "SHOW garage").trim_prefix("running -\n").replace("\n", ", ")
}

// ## The mechanics

test "the change list shrinks as the mechanics report each step" {
  var state = fresh_state(flap_car.parts)
  expect garage(edit state) == "next -"
  accept(edit state, [flap_car.add_base])
  expect garage(edit state)
    == "next base change:26, fit wing-a wing, fit flap-a flap, fit floor-a floor"
  accept(edit state, ["FITTED floor-a", "FITTED wing-a"])
  expect garage(edit state) == "next base change:1, fit flap-a flap"
  expect send(edit state, "SHOW car") == "wing=wing-a\nfloor=floor-a"
}

test "a reorder halfway through a change starts from the car as it stands" {
  var state = fresh_state(flap_car.three_runs + flap_car.fit_base)
  accept(edit state, ["MOVE x FIRST", "REMOVED flap-a", "REMOVED wing-a", "MOVE base FIRST"])
  expect garage(edit state) == "next base change:6, fit wing-a wing, fit flap-a flap"

  // A mechanic hadn't seen the new list yet.
  accept(edit state, ["FITTED wing-b"])
  expect garage(edit state)
    == "next base change:12, remove wing-b wing, fit wing-a wing, fit flap-a flap"
}

test "a report of something impossible is refused" {
  var state = fresh_state(flap_car.parts)
  expect send(edit state, "FITTED flap-a") == "ERR car flap-a needs a part in wing"
  accept(edit state, flap_car.fit_base)
  expect send(edit state, "FITTED wing-b") == "ERR car wing-a is in wing"
  expect send(edit state, "REMOVED wing-b") == "ERR car wing-b isn't on the car"
  expect send(edit state, "REMOVED wing-a") == "ERR car flap-a is mounted on wing-a"
}

// ## Starting and finishing

test "a run starts only in its turn, on its own build, and in an idle tunnel" {
  var state = fresh_state(flap_car.parts)
  expect send(edit state, "START base") == "ERR turn no run is waiting"
  accept(edit state, [flap_car.add_base, "RUN same 5 from:base"])
  expect send(edit state, "START base") == "ERR car the change list isn't finished"
  accept(edit state, flap_car.fit_base)
  expect send(edit state, "START same") == "ERR turn base is next"
  expect send(edit state, "FINISH base") == "ERR turn no run is in progress"

  accept(edit state, ["START base"])
  expect garage(edit state) == "running base, next same change:0"
  expect send(edit state, "START same") == "ERR busy a run is in progress"
  expect send(edit state, "REMOVED flap-a") == "ERR busy a run is in progress"
  expect send(edit state, "FINISH same") == "ERR turn base is in progress"

  accept(edit state, ["FINISH base", "START same"])
  expect sheet_of(state).done() == "base" and sheet_of(state).running() == "same"
}

test "a run that has started keeps its build, and so do the runs that come from it" {
  var state = fresh_state(
    flap_car.parts + flap_car.fit_base + [
      flap_car.add_base,
      "RUN parent 5 from:base",
      "RUN child 5 from:parent",
      "RUN grandchild 5 from:child flap=-",
      "MOVE child FIRST",
      "START child",
    ]
  )
  expect send(edit state, "EDIT base floor=floor-b") == "OK 19 base parent unpaired:child"
  expect build_of(state, "child") == "wing=wing-a flap=flap-a floor=floor-a"
  expect build_of(state, "grandchild") == "wing=wing-a floor=floor-a"
  for line in ["EDIT child flap=-", "MOVE child LAST", "DROP child"] {
    expect send(edit state, line) == "ERR started child has started"
  }
}

test "a new rule is checked against the reference car, but not against a run that has started" {
  var state = fresh_state(flap_car.three_runs + flap_car.fit_base + ["START base", "DROP x"])
  rule = "PART flap-a flap 1 clashes:floor-a"
  expect send(edit state, rule) == "ERR misfit in base, flap-a clashes with floor-a"
  accept(edit state, ["REFERENCE y EVERY 4", rule, "FINISH base"])
}

// ## Time

test "the time left counts the runs, the repeats and the changes, and so depends on the order" {
  var state = fresh_state(flap_car.three_runs + flap_car.fit_base)
  expect sheet_of(state).left == 66  // 10 + (13 + 12) + (1 + 8) + (12 + 10)
  expect send(edit state, "SHOW changes y") == "remove flap-a flap"
  accept(edit state, ["REFERENCE base EVERY 1"])
  expect sheet_of(state).left == 100  // 10 + (13 + 12) + (13 + 10) + (12 + 8) + (12 + 10)
  expect send(edit state, "SHOW changes y")
    == "remove flap-a flap\nremove wing-a wing\nfit wing-b wing"
  expect send(edit state, "SHOW changes base#3") == "ERR missing the list has no such run"
}

test "a run in progress counts down, and one that overruns takes nothing from the rest" {
  var state = fresh_state(
    flap_car.parts + flap_car.fit_base + [flap_car.add_base, "RUN same 5 from:base", "START base"]
  )
  for (pause, expected) in [(59s, 15), (1s, 14), (9m, 5), (3h, 5)] {
    _ = tasks.sleep(pause)
    expect sheet_of(state).left == expected
  }

  expect state.tunnel.minutes_left(Clock.now() - 24h) == 10
}

// ## A new day

test "a new day waits for the list to end, and begins from the car that was left" {
  var state = fresh_state(
    flap_car.three_runs + flap_car.fit_base + ["START base", "REFERENCE y EVERY 2", "DROP x"]
  )
  expect send(edit state, "NEWDAY") == "ERR busy a run is in progress"
  accept(edit state, ["FINISH base"])
  expect send(edit state, "NEWDAY") == "ERR used y is still waiting"
  accept(edit state, ["DROP y", "NEWDAY"])
  expect send(edit state, "SHOW sheet") == "left 0\nreference - every:2"

  accept(edit state, ["RUN base 10 wing=wing-a floor=floor-a"])
  expect garage(edit state) == "next base change:1, remove flap-a flap"
}
