// What holds for every command. The tests of each subject are in commands/.
import ./cars/flap_car
import ./cars/floor_car
import ./helpers { accept, build_of, expect_replies, fresh_state, send }
import ./sheet_reader { sheet_of }

// ## Fit

test "a run is refused if its parts don't fit together" {
  var state = fresh_state(
    flap_car.parts + [flap_car.add_base, "PART flap-c flap 1 needs:floor-a|floor-b needs:wing-b"]
  )
  for (changes, why) in [
    ("wing=-", "flap-a needs a part in wing"),
    ("wing=wing-b flap=flap-b", "flap-b needs wing-a"),
    ("wing=wing-b floor=floor-b", "floor-b clashes with wing-b"),
    ("flap=flap-c", "flap-c needs wing-b"),
    ("flap=flap-c wing=wing-b floor=-", "flap-c needs floor-a|floor-b"),
  ] {
    expect send(edit state, "RUN x 10 from:base {changes}") == "ERR misfit in x, {why}"
  }

  accept(edit state, ["RUN x 10 from:base flap=flap-c wing=wing-b"])
}

test "an edit to a run, a part or a slot is refused if it would spoil a later build" {
  var state = fresh_state(flap_car.three_runs)
  expect send(edit state, "EDIT base floor=floor-b")
    == "ERR misfit in x, floor-b clashes with wing-b"
  expect build_of(state, "base") == "wing=wing-a flap=flap-a floor=floor-a"
  expect send(edit state, "PART wing-b wing 6 needs:flap-a")
    == "ERR misfit in y, wing-b needs flap-a"
  expect send(edit state, "SLOT floor ON flap") == "ERR misfit in y, floor-a needs a part in flap"
}

test "a dropped run needn't fit until it's put back" {
  var state = fresh_state(flap_car.three_runs + ["DROP x", "DROP y", "EDIT base floor=floor-b"])
  expect send(edit state, "MOVE x LAST") == "ERR misfit in x, floor-b clashes with wing-b"
  accept(edit state, ["EDIT x floor=floor-a", "MOVE x LAST"])
}

// ## Comparison pairs

test "a reorder rewrites the pairs" {
  var state = fresh_state(flap_car.three_runs)
  expect sheet_of(state).waiting() == "base x y base#1"
  expect sheet_of(state).pairs("x") == "against:base drift:base,base#1"
  expect sheet_of(state).pairs("y") == "against:x drift:base,base#1"

  accept(edit state, ["MOVE x LAST"])
  expect sheet_of(state).pairs("x") == "against:base#1 drift:base,base#1"

  // In "base y base#1 x base#2", two measurements are as near to x.
  accept(edit state, ["REFERENCE base EVERY 1"])
  expect sheet_of(state).pairs("x") == "against:base#1 drift:base#1,base#2"
  expect sheet_of(state).pairs("y") == "against:x drift:base,base#1"
}

test "a run that has started isn't compared with what its base has since become" {
  var state = fresh_state(
    flap_car.parts
      + flap_car.fit_base
      + [flap_car.add_base, "RUN x 5 from:base", "RUN y 5 from:x flap=-"]
  )
  accept(edit state, [
    "MOVE y AFTER base", "START base", "FINISH base", "REMOVED flap-a", "START y",
  ])
  accept(edit state, ["EDIT x floor=floor-b"])
  expect sheet_of(state).pairs("y") == "against:base drift:base,base#1"

  // Nor is its drift judged by a different car.
  accept(edit state, ["REFERENCE x EVERY 4 UNCHECKED"])
  expect sheet_of(state).waiting() == "x"
  expect sheet_of(state).pairs("y") == "against:base drift:base,-"
}

const add_fbw = "RUN fbw 10 from:fb wing=wing-b"

test "a command that takes away a finished run's comparison says so" {
  var state = fresh_state(
    floor_car.parts
      + ["PART spare wing 3", floor_car.add_base, floor_car.add_fb, add_fbw, "MOVE fbw BEFORE fb"]
      + floor_car.fit_base
      + ["START base", "FINISH base"]
      + ["REMOVED floor-a", "REMOVED wing-a", "FITTED floor-b", "FITTED wing-b"]
      + ["START fbw", "FINISH fbw"]
  )
  expect_replies(edit state, [
    ("EDIT fb wing=spare", "OK 22 fb unpaired:fbw"),
    ("EDIT fb minutes:12", "OK 23"),
    ("EDIT fb wing=^", "OK 24 fb"),
    ("DROP fb", "OK 25 unpaired:fbw"),
    ("MOVE fb LAST", "OK 26"),
    ("SWAP floor-b floor-a", "OK 27 fb unpaired:fbw"),
  ])
}

test "unpaired runs are named in the sheet's order, unless another row has their base's build" {
  var state = fresh_state(
    floor_car.parts + [
      "PART spare wing 3",
      floor_car.add_base,
      floor_car.add_fb,
      add_fbw,
      "RUN fbs 10 from:fb wing=spare",
      "MOVE fbs BEFORE fbw",
    ]
  )
  expect send(edit state, "DROP fb") == "OK 13 unpaired:fbs,fbw"
  accept(edit state, ["MOVE fb LAST", "RUN twin 10 from:base floor=floor-b"])
  expect send(edit state, "DROP fb") == "OK 16"
  for run in ["fbs", "fbw"] {
    expect sheet_of(state).pairs(run).starts_with("against:twin ")
  }
}

// ## Any line at all

test "where two refusals apply, the same one is always given" {
  var state = fresh_state(floor_car.parts + [floor_car.add_base, floor_car.add_fb])
  accept(edit state, floor_car.fit_base + ["START base"])
  expect_replies(edit state, [
    ("RUN fb 10 from:nope", "ERR missing no run nope"),
    ("MOVE base AFTER nope", "ERR started base has started"),
    ("EDIT base wing=nope", "ERR missing no part nope"),
    ("EDIT base from:fb", "ERR started base has started"),
    ("FITTED nope", "ERR missing no part nope"),
    ("FITTED wing-b", "ERR busy a run is in progress"),
    ("START base", "ERR turn fb is next"),
  ])
}

const vocabulary: List<Str> = [
  "base", "x", "wing", "flap-a", "wing-b", "base#1", "0", "1441", "99999999999999999999", "-", "é",
  "FIRST", "BEFORE", "ON", "EVERY", "build", "changes", "from:", "from:x", "minutes:", "wing=",
  "flap=^", "=", "needs:|", "needs:wing-a", "clashes:x", "UNCHECKED",
]

test "every short line gets a reply, and leaves a sheet that can be shown" {
  verb = each(
    "SHOW",
    "SLOT",
    "PART",
    "SCRAP",
    "RUN",
    "EDIT",
    "SWAP",
    "MOVE",
    "DROP",
    "PIN",
    "UNPIN",
    "ARRANGE",
    "REFERENCE",
    "REMOVED",
    "FITTED",
    "START",
    "FINISH",
    "NEWDAY",
  )
  before = fresh_state(flap_car.three_runs + flap_car.fit_base)
  for first in vocabulary {
    for rest in ["", "1", "wing 1", "BEFORE", "EVERY"] {
      for last in vocabulary + [""] {
        var state = copy before
        reply = send(edit state, "{verb} {first} {rest} {last}")
        if reply.starts_with("OK") { expect sheet_of(state).left >= 0 }
      }
    }
  }
}
