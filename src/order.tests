import ./cars/floor_car
import ./helpers { accept, fresh_state, send }
import ./sheet_reader { sheet_of }

test "a pin survives a move, and is lost when its run is dropped or starts" {
  var state = fresh_state(floor_car.typed_day)
  for at, line in ["PIN base", "PIN base", "PIN wb", "PIN wc", "MOVE wb LAST", "DROP wc"] {
    expect send(edit state, line) == "OK {14 + at}"
  }

  expect sheet_of(state).pinned() == "base wb"  // The repeats of base aren't marked.
  expect send(edit state, "PIN wc") == "ERR unlisted wc has been dropped"
  expect send(edit state, "UNPIN wc") == "ERR unlisted wc has been dropped"
  expect send(edit state, "PIN nope") == "ERR missing no run nope"

  accept(edit state, ["MOVE wc LAST", "FITTED floor-a", "FITTED wing-a", "START base"])
  expect send(edit state, "PIN base") == "ERR started base has started"
  expect sheet_of(state).pinned() == "wb"
}

test "UNPIN takes off just that pin, and is accepted if there's none" {
  var state =
    fresh_state(floor_car.typed_day + ["PIN wb", "PIN wb", "PIN wc", "MOVE fb-wc BEFORE wb"])
  for revision in 18..20 {
    expect send(edit state, "UNPIN wb") == "OK {revision}"
    expect sheet_of(state).pinned() == "wc"
  }
}

test "PIN and UNPIN refuse a name as DROP does" {
  verb = each("PIN", "UNPIN")
  var state = fresh_state(floor_car.typed_day + floor_car.fit_base + ["START base"])
  for name in ["base", "base#1", "nope", "-"] {
    expect send(edit state, "{verb} {name}") == send(edit state, "DROP {name}")
  }

  for rest in ["", "wb wc", "wb UNCHECKED"] {
    expect send(edit state, "{verb} {rest}") == "ERR syntax write {verb} run"
  }
}
