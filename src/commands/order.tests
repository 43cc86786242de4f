import ../cars/flap_car
import ../cars/floor_car
import ../helpers { accept, build_of, expect_replies, fresh_state, send }
import ../sheet_reader { sheet_of }

// ## Moving and dropping

test "the sheet lists each run with its description" {
  var state = fresh_state(flap_car.three_runs + ["DROP x"])
  expect send(edit state, "SHOW sheet") == """
    left 78
    reference base every:4
    waiting base change:26 minutes:10 against:- drift:-,base#1 from:- wing=wing-a flap=flap-a floor=floor-a
    waiting y change:12 minutes:8 against:- drift:base,base#1 from:x flap=-
    waiting base#1 change:12 minutes:10 against:- drift:base,-
    dropped x minutes:12 from:base wing=wing-b
    """
}

test "a run can be moved anywhere, even ahead of its base, and keeps its build" {
  var state = fresh_state(flap_car.three_runs)
  for (line, order) in [
    ("MOVE y FIRST", "base#1 y base x base#2"),
    ("MOVE y AFTER base", "base y x base#1"),
    ("MOVE x BEFORE y", "base x y base#1"),
    ("MOVE base LAST", "base#1 x y base"),
    ("DROP x", "base#1 y base"),
    ("DROP x", "base#1 y base"),
    ("MOVE x AFTER base", "base#1 y base x base#2"),
  ] {
    accept(edit state, [line])
    expect sheet_of(state).waiting() == order
    expect build_of(state, "y") == "wing=wing-b floor=floor-a"
  }
}

test "a run can only be placed beside another that's waiting" {
  var state = fresh_state(flap_car.three_runs + ["DROP x"])
  expect send(edit state, "MOVE y BEFORE x") == "ERR unlisted x isn't another waiting run"
  expect send(edit state, "MOVE y AFTER y") == "ERR unlisted y isn't another waiting run"
  expect send(edit state, "MOVE y AFTER z") == "ERR missing no run z"
  expect sheet_of(state).waiting() == "base y base#1"
}

test "a dropped run has a build, but no change list" {
  var state = fresh_state(floor_car.parts + [floor_car.add_base])
  accept(edit state, ["RUN wb 10 from:base wing=wing-b", "DROP wb"])
  accept(edit state, floor_car.fit_base + ["START base"])
  expect_replies(edit state, [
    ("SHOW build wb", "floor=floor-a\nwing=wing-b"),
    ("SHOW changes wb", "ERR missing the list has no such run"),
    ("SHOW changes base", ""),
  ])
}

// ## Pins

test "a pin survives a move, and is lost when its run is dropped or starts" {
  var state = fresh_state(floor_car.typed_day)
  for at, line in ["PIN base", "PIN base", "PIN wb", "PIN wc", "MOVE wb LAST", "DROP wc"] {
    expect send(edit state, line) == "OK {14 + at}"
  }

  expect sheet_of(state).pinned() == "base wb"  // The repeats of base aren't marked.
  expect send(edit state, "PIN wc") == "ERR unlisted wc has been dropped"
  expect send(edit state, "UNPIN wc") == "ERR unlisted wc has been dropped"
  expect send(edit state, "PIN nope") == "ERR missing no run nope"

  accept(edit state, ["MOVE wc LAST", "FITTED floor-a", "FITTED wing-a", "START base"])
  expect send(edit state, "PIN base") == "ERR started base has started"
  expect sheet_of(state).pinned() == "wb"
}

test "UNPIN takes off just that pin, and is accepted if there's none" {
  var state =
    fresh_state(floor_car.typed_day + ["PIN wb", "PIN wb", "PIN wc", "MOVE fb-wc BEFORE wb"])
  for revision in 18..20 {
    expect send(edit state, "UNPIN wb") == "OK {revision}"
    expect sheet_of(state).pinned() == "wc"
  }
}

test "PIN and UNPIN refuse a name as DROP does" {
  verb = each("PIN", "UNPIN")
  var state = fresh_state(floor_car.typed_day + floor_car.fit_base + ["START base"])
  for name in ["base", "base#1", "nope", "-"] {
    expect send(edit state, "{verb} {name}") == send(edit state, "DROP {name}")
  }

  for rest in ["", "wb wc", "wb UNCHECKED"] {
    expect send(edit state, "{verb} {rest}") == "ERR syntax write {verb} run"
  }
}
