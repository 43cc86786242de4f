import tasks
import ./cars/example_car
import ./cars/flap_car
import ./cars/floor_car
import ./helpers { accept, build_of, expect_replies, fresh_state, send }
import ./sheet_reader { sheet_of }

// ## Fit

test "a run is refused if its parts don't fit together" {
  var state = fresh_state(
    flap_car.parts + [flap_car.add_base, "PART flap-c flap 1 needs:floor-a|floor-b needs:wing-b"]
  )
  for (changes, why) in [
    ("wing=-", "flap-a needs a part in wing"),
    ("wing=wing-b flap=flap-b", "flap-b needs wing-a"),
    ("wing=wing-b floor=floor-b", "floor-b clashes with wing-b"),
    ("flap=flap-c", "flap-c needs wing-b"),
    ("flap=flap-c wing=wing-b floor=-", "flap-c needs floor-a|floor-b"),
  ] {
    expect send(edit state, "RUN x 10 from:base {changes}") == "ERR misfit in x, {why}"
  }

  accept(edit state, ["RUN x 10 from:base flap=flap-c wing=wing-b"])
}

test "an edit to a run, a part or a slot is refused if it would spoil a later build" {
  var state = fresh_state(flap_car.three_runs)
  expect send(edit state, "EDIT base floor=floor-b")
    == "ERR misfit in x, floor-b clashes with wing-b"
  expect build_of(state, "base") == "wing=wing-a flap=flap-a floor=floor-a"
  expect send(edit state, "PART wing-b wing 6 needs:flap-a")
    == "ERR misfit in y, wing-b needs flap-a"
  expect send(edit state, "SLOT floor ON flap") == "ERR misfit in y, floor-a needs a part in flap"
}

test "a dropped run needn't fit until it's put back" {
  var state = fresh_state(flap_car.three_runs + ["DROP x", "DROP y", "EDIT base floor=floor-b"])
  expect send(edit state, "MOVE x LAST") == "ERR misfit in x, floor-b clashes with wing-b"
  accept(edit state, ["EDIT x floor=floor-a", "MOVE x LAST"])
}

// ## Comparison pairs

test "a reorder rewrites the pairs" {
  var state = fresh_state(flap_car.three_runs)
  expect sheet_of(state).waiting() == "base x y base#1"
  expect sheet_of(state).pairs("x") == "against:base drift:base,base#1"
  expect sheet_of(state).pairs("y") == "against:x drift:base,base#1"

  accept(edit state, ["MOVE x LAST"])
  expect sheet_of(state).pairs("x") == "against:base#1 drift:base,base#1"

  // In "base y base#1 x base#2", two measurements are as near to x.
  accept(edit state, ["REFERENCE base EVERY 1"])
  expect sheet_of(state).pairs("x") == "against:base#1 drift:base#1,base#2"
  expect sheet_of(state).pairs("y") == "against:x drift:base,base#1"
}

test "a run that has started isn't compared with what its base has since become" {
  var state = fresh_state(
    flap_car.parts
      + flap_car.fit_base
      + [flap_car.add_base, "RUN x 5 from:base", "RUN y 5 from:x flap=-"]
  )
  accept(edit state, [
    "MOVE y AFTER base", "START base", "FINISH base", "REMOVED flap-a", "START y",
  ])
  accept(edit state, ["EDIT x floor=floor-b"])
  expect sheet_of(state).pairs("y") == "against:base drift:base,base#1"

  // Nor is its drift judged by a different car.
  accept(edit state, ["REFERENCE x EVERY 4 UNCHECKED"])
  expect sheet_of(state).waiting() == "x"
  expect sheet_of(state).pairs("y") == "against:base drift:base,-"
}

const add_fbw = "RUN fbw 10 from:fb wing=wing-b"

test "a command that takes away a finished run's comparison says so" {
  var state = fresh_state(
    floor_car.parts
      + ["PART spare wing 3", floor_car.add_base, floor_car.add_fb, add_fbw, "MOVE fbw BEFORE fb"]
      + floor_car.fit_base
      + ["START base", "FINISH base"]
      + ["REMOVED floor-a", "REMOVED wing-a", "FITTED floor-b", "FITTED wing-b"]
      + ["START fbw", "FINISH fbw"]
  )
  expect_replies(edit state, [
    ("EDIT fb wing=spare", "OK 22 fb unpaired:fbw"),
    ("EDIT fb minutes:12", "OK 23"),
    ("EDIT fb wing=^", "OK 24 fb"),
    ("DROP fb", "OK 25 unpaired:fbw"),
    ("MOVE fb LAST", "OK 26"),
    ("SWAP floor-b floor-a", "OK 27 fb unpaired:fbw"),
  ])
}

test "unpaired runs are named in the sheet's order, unless another row has their base's build" {
  var state = fresh_state(
    floor_car.parts + [
      "PART spare wing 3",
      floor_car.add_base,
      floor_car.add_fb,
      add_fbw,
      "RUN fbs 10 from:fb wing=spare",
      "MOVE fbs BEFORE fbw",
    ]
  )
  expect send(edit state, "DROP fb") == "OK 13 unpaired:fbs,fbw"
  accept(edit state, ["MOVE fb LAST", "RUN twin 10 from:base floor=floor-b"])
  expect send(edit state, "DROP fb") == "OK 16"
  for run in ["fbs", "fbw"] {
    expect sheet_of(state).pairs(run).starts_with("against:twin ")
  }
}

// ## Closing drift checks

test "the reference keeps its build while a check is owed, and a waiting row doesn't settle that" {
  var state = fresh_state(example_car.morning)
  expect_replies(edit state, [
    ("REFERENCE big-flap EVERY 4", "ERR drift big-flap"),
    ("REFERENCE base EVERY 2", "OK 18"),
    ("RUN check 10 from:base", "OK 19"),
    ("REFERENCE check EVERY 2", "OK 20"),
    ("REFERENCE big-flap EVERY 4", "ERR drift big-flap"),
    ("EDIT check flap=-", "ERR drift big-flap"),
  ])
}

test "a run is owed a check from when it starts until the reference car starts" {
  var state = fresh_state(
    example_car.morning
      + ["REMOVED flap-b", "REMOVED wing-a", "FITTED wing-b", "FITTED flap-a", "START new-wing"]
  )
  expect send(edit state, "REFERENCE new-wing EVERY 4") == "ERR drift big-flap new-wing"
  accept(edit state, [
    "FINISH new-wing", "REMOVED flap-a", "REMOVED wing-b", "FITTED wing-a", "FITTED flap-a",
    "START base#1",
  ])
  expect send(edit state, "REFERENCE new-wing EVERY 4") == "OK 29"
  for run in ["big-flap", "new-wing"] {
    expect sheet_of(state).pairs(run).ends_with(" drift:base,base#1")
  }
}

test "while a check is owed, an edit is refused just when it reaches the reference's build" {
  var state = fresh_state(example_car.morning_on_a_repeat)
  expect_replies(edit state, [
    ("EDIT base flap=-", "ERR drift big-flap"),
    ("EDIT base minutes:12", "OK 19"),
    ("RUN check 10 from:base", "OK 20"),
    ("REFERENCE check EVERY 4", "OK 21"),
    ("EDIT base flap=-", "ERR drift big-flap"),
    ("EDIT check from:new-wing", "ERR drift big-flap"),
    ("EDIT check flap=flap-a", "OK 22"),
    ("EDIT base flap=-", "OK 23 base new-wing unpaired:new-wing,check"),
  ])
}

test "UNCHECKED lets a new day begin without the check, but not while a run is waiting" {
  var state = fresh_state(example_car.morning)
  expect_replies(edit state, [
    ("NEWDAY", "ERR used new-wing is still waiting"),
    ("NEWDAY UNCHECKED", "ERR used new-wing is still waiting"),
    ("DROP new-wing", "OK 18"),
    ("NEWDAY UNCHECKED", "OK 19"),
    ("SHOW sheet", "left 0\nreference - every:4"),
    ("NEWDAY UNCHECKED", "OK 20"),
  ])
}

test "a check that was waived isn't owed under the new reference" {
  var state = fresh_state(example_car.morning)
  expect send(edit state, "REFERENCE big-flap EVERY 4 UNCHECKED") == "OK 18"
  expect sheet_of(state).pairs("big-flap") == "against:base drift:base,-"
  expect sheet_of(state).waiting() == "new-wing big-flap#1"
  accept(edit state, ["DROP new-wing"])
  expect sheet_of(state).waiting() == ""
  expect send(edit state, "NEWDAY") == "OK 20"
}

test "a check that was waived is owed again if its reference car comes back" {
  var state = fresh_state(example_car.morning_on_a_repeat)
  expect_replies(edit state, [
    ("EDIT base flap=- UNCHECKED", "OK 19 base new-wing"),
    ("EDIT base flap=flap-a", "OK 20 base new-wing"),
    ("EDIT base flap=-", "ERR drift big-flap"),
  ])
}

test "every other refusal comes before drift, and UNCHECKED doesn't waive it" {
  word = each("", " UNCHECKED")
  var state = fresh_state(
    example_car.morning_on_a_repeat + ["RUN bad 5 from:base", "DROP bad", "EDIT bad wing=-"]
  )
  for (line, reply) in [
    ("EDIT base wing=-", "ERR misfit in base, flap-a needs a part in wing"),
    ("EDIT base flap=wing-a", "ERR slot wing-a goes in wing"),
    (
      "EDIT base from:new-wing",
      "ERR order base can only come from a run that was described before it",
    ),
    ("EDIT big-flap flap=-", "ERR started big-flap has started"),
    ("REFERENCE bad EVERY 4", "ERR misfit in bad, flap-a needs a part in wing"),
    ("REFERENCE other EVERY 4", "ERR missing no run other"),
    ("REFERENCE big-flap EVERY 0", "ERR syntax a repeat comes every 1 to 500 runs"),
  ] {
    expect send(edit state, line + word) == reply
  }

  accept(edit state, ["EDIT new-wing wing=^ flap=flap-b", "START new-wing"])
  expect send(edit state, "NEWDAY{word}") == "ERR busy a run is in progress"
}

test "UNCHECKED is only the last word of four commands, and can still be a name" {
  var state = fresh_state(example_car.morning)
  for line in [
    "NEWDAY UNCHECKED UNCHECKED",
    "NEWDAY unchecked",
    "EDIT UNCHECKED",
    "EDIT new-wing UNCHECKED",
    "EDIT new-wing UNCHECKED flap=-",
    "REFERENCE big-flap UNCHECKED EVERY 4",
    "DROP new-wing UNCHECKED",
    "RUN other 5 UNCHECKED",
  ] {
    expect send(edit state, line).starts_with("ERR syntax")
  }

  expect_replies(edit state, [
    ("RUN UNCHECKED 5", "OK 18"),
    ("REFERENCE UNCHECKED EVERY 4", "ERR drift big-flap"),
    ("EDIT UNCHECKED minutes:6", "OK 19"),
    ("DROP UNCHECKED", "OK 20"),
  ])
}

test "a repeat shows the build that it measured, or the reference car if it's waiting" {
  var state = fresh_state(example_car.morning_on_a_repeat)
  expect_replies(edit state, [
    ("EDIT base flap=-", "ERR drift big-flap"),
    ("EDIT base minutes:12", "OK 19"),
    ("EDIT base flap=- UNCHECKED", "OK 20 base new-wing"),
    ("SHOW build base#1", "wing=wing-a\nflap=flap-a"),
    ("SHOW build base#2", "wing=wing-a"),
    ("SHOW build base#9", "ERR missing the list has no such run"),
  ])
}

test "a repeat's build is found only by its whole name, and only during its day" {
  name = "n".repeat(32)
  var state = fresh_state(
    example_car.morning_on_a_repeat + ["RUN {name} 5", "REFERENCE {name} EVERY 4 UNCHECKED"]
  )
  expect sheet_of(state).waiting() == "{name}#2 new-wing {name}"
  expect build_of(state, "{name}#2") == ""
  expect build_of(state, "base#1") == "wing=wing-a flap=flap-a"
  for label in ["base#2", "{name}#1", "other#1", "base#0", "base#01", "base#{"9".repeat(30)}"] {
    expect build_of(state, label).starts_with("ERR missing")
  }

  for word in ["base#", "#1", "base#x", "base#1#1"] {
    expect build_of(state, word).starts_with("ERR syntax")
  }

  accept(edit state, ["DROP new-wing", "DROP {name}", "NEWDAY"])
  expect build_of(state, "base#1").starts_with("ERR missing")
}

// ## Any line at all

test "where two refusals apply, the same one is always given" {
  var state = fresh_state(floor_car.parts + [floor_car.add_base, floor_car.add_fb])
  accept(edit state, floor_car.fit_base + ["START base"])
  expect_replies(edit state, [
    ("RUN fb 10 from:nope", "ERR missing no run nope"),
    ("MOVE base AFTER nope", "ERR started base has started"),
    ("EDIT base wing=nope", "ERR missing no part nope"),
    ("EDIT base from:fb", "ERR started base has started"),
    ("FITTED nope", "ERR missing no part nope"),
    ("FITTED wing-b", "ERR busy a run is in progress"),
    ("START base", "ERR turn fb is next"),
  ])
}

const vocabulary: List<Str> = [
  "base", "x", "wing", "flap-a", "wing-b", "base#1", "0", "1441", "99999999999999999999", "-", "é",
  "FIRST", "BEFORE", "ON", "EVERY", "build", "changes", "from:", "from:x", "minutes:", "wing=",
  "flap=^", "=", "needs:|", "needs:wing-a", "clashes:x", "UNCHECKED",
]

test "every short line gets a reply, and leaves a sheet that can be shown" {
  verb = each(
    "SHOW",
    "SLOT",
    "PART",
    "SCRAP",
    "RUN",
    "EDIT",
    "SWAP",
    "MOVE",
    "DROP",
    "PIN",
    "UNPIN",
    "ARRANGE",
    "REFERENCE",
    "REMOVED",
    "FITTED",
    "START",
    "FINISH",
    "NEWDAY",
  )
  before = fresh_state(flap_car.three_runs + flap_car.fit_base)
  for first in vocabulary {
    for rest in ["", "1", "wing 1", "BEFORE", "EVERY"] {
      for last in vocabulary + [""] {
        var state = copy before
        reply = send(edit state, "{verb} {first} {rest} {last}")
        if reply.starts_with("OK") { expect sheet_of(state).left >= 0 }
      }
    }
  }
}
