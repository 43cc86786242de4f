import ../cars/example_car
import ../helpers { accept, build_of, expect_replies, fresh_state, send }
import ../sheet_reader { sheet_of }

test "the reference keeps its build while a check is owed, and a waiting row doesn't settle that" {
  var state = fresh_state(example_car.morning)
  expect_replies(edit state, [
    ("REFERENCE big-flap EVERY 4", "ERR drift big-flap"),
    ("REFERENCE base EVERY 2", "OK 18"),
    ("RUN check 10 from:base", "OK 19"),
    ("REFERENCE check EVERY 2", "OK 20"),
    ("REFERENCE big-flap EVERY 4", "ERR drift big-flap"),
    ("EDIT check flap=-", "ERR drift big-flap"),
  ])
}

test "a run is owed a check from when it starts until the reference car starts" {
  var state = fresh_state(
    example_car.morning
      + ["REMOVED flap-b", "REMOVED wing-a", "FITTED wing-b", "FITTED flap-a", "START new-wing"]
  )
  expect send(edit state, "REFERENCE new-wing EVERY 4") == "ERR drift big-flap new-wing"
  accept(edit state, [
    "FINISH new-wing", "REMOVED flap-a", "REMOVED wing-b", "FITTED wing-a", "FITTED flap-a",
    "START base#1",
  ])
  expect send(edit state, "REFERENCE new-wing EVERY 4") == "OK 29"
  for run in ["big-flap", "new-wing"] {
    expect sheet_of(state).pairs(run).ends_with(" drift:base,base#1")
  }
}

test "while a check is owed, an edit is refused just when it reaches the reference's build" {
  var state = fresh_state(example_car.morning_on_a_repeat)
  expect_replies(edit state, [
    ("EDIT base flap=-", "ERR drift big-flap"),
    ("EDIT base minutes:12", "OK 19"),
    ("RUN check 10 from:base", "OK 20"),
    ("REFERENCE check EVERY 4", "OK 21"),
    ("EDIT base flap=-", "ERR drift big-flap"),
    ("EDIT check from:new-wing", "ERR drift big-flap"),
    ("EDIT check flap=flap-a", "OK 22"),
    ("EDIT base flap=-", "OK 23 base new-wing unpaired:new-wing,check"),
  ])
}

test "UNCHECKED lets a new day begin without the check, but not while a run is waiting" {
  var state = fresh_state(example_car.morning)
  expect_replies(edit state, [
    ("NEWDAY", "ERR used new-wing is still waiting"),
    ("NEWDAY UNCHECKED", "ERR used new-wing is still waiting"),
    ("DROP new-wing", "OK 18"),
    ("NEWDAY UNCHECKED", "OK 19"),
    ("SHOW sheet", "left 0\nreference - every:4"),
    ("NEWDAY UNCHECKED", "OK 20"),
  ])
}

test "a check that was waived isn't owed under the new reference" {
  var state = fresh_state(example_car.morning)
  expect send(edit state, "REFERENCE big-flap EVERY 4 UNCHECKED") == "OK 18"
  expect sheet_of(state).pairs("big-flap") == "against:base drift:base,-"
  expect sheet_of(state).waiting() == "new-wing big-flap#1"
  accept(edit state, ["DROP new-wing"])
  expect sheet_of(state).waiting() == ""
  expect send(edit state, "NEWDAY") == "OK 20"
}

test "a check that was waived is owed again if its reference car comes back" {
  var state = fresh_state(example_car.morning_on_a_repeat)
  expect_replies(edit state, [
    ("EDIT base flap=- UNCHECKED", "OK 19 base new-wing"),
    ("EDIT base flap=flap-a", "OK 20 base new-wing"),
    ("EDIT base flap=-", "ERR drift big-flap"),
  ])
}

test "every other refusal comes before drift, and UNCHECKED doesn't waive it" {
  word = each("", " UNCHECKED")
  var state = fresh_state(
    example_car.morning_on_a_repeat + ["RUN bad 5 from:base", "DROP bad", "EDIT bad wing=-"]
  )
  for (line, reply) in [
    ("EDIT base wing=-", "ERR misfit in base, flap-a needs a part in wing"),
    ("EDIT base flap=wing-a", "ERR slot wing-a goes in wing"),
    (
      "EDIT base from:new-wing",
      "ERR order base can only come from a run that was described before it",
    ),
    ("EDIT big-flap flap=-", "ERR started big-flap has started"),
    ("REFERENCE bad EVERY 4", "ERR misfit in bad, flap-a needs a part in wing"),
    ("REFERENCE other EVERY 4", "ERR missing no run other"),
    ("REFERENCE big-flap EVERY 0", "ERR syntax a repeat comes every 1 to 500 runs"),
  ] {
    expect send(edit state, line + word) == reply
  }

  accept(edit state, ["EDIT new-wing wing=^ flap=flap-b", "START new-wing"])
  expect send(edit state, "NEWDAY{word}") == "ERR busy a run is in progress"
}

test "UNCHECKED is only the last word of four commands, and can still be a name" {
  var state = fresh_state(example_car.morning)
  for line in [
    "NEWDAY UNCHECKED UNCHECKED",
    "NEWDAY unchecked",
    "EDIT UNCHECKED",
    "EDIT new-wing UNCHECKED",
    "EDIT new-wing UNCHECKED flap=-",
    "REFERENCE big-flap UNCHECKED EVERY 4",
    "DROP new-wing UNCHECKED",
    "RUN other 5 UNCHECKED",
  ] {
    expect send(edit state, line).starts_with("ERR syntax")
  }

  expect_replies(edit state, [
    ("RUN UNCHECKED 5", "OK 18"),
    ("REFERENCE UNCHECKED EVERY 4", "ERR drift big-flap"),
    ("EDIT UNCHECKED minutes:6", "OK 19"),
    ("DROP UNCHECKED", "OK 20"),
  ])
}

test "a repeat shows the build that it measured, or the reference car if it's waiting" {
  var state = fresh_state(example_car.morning_on_a_repeat)
  expect_replies(edit state, [
    ("EDIT base flap=-", "ERR drift big-flap"),
    ("EDIT base minutes:12", "OK 19"),
    ("EDIT base flap=- UNCHECKED", "OK 20 base new-wing"),
    ("SHOW build base#1", "wing=wing-a\nflap=flap-a"),
    ("SHOW build base#2", "wing=wing-a"),
    ("SHOW build base#9", "ERR missing the list has no such run"),
  ])
}

test "a repeat's build is found only by its whole name, and only during its day" {
  name = "n".repeat(32)
  var state = fresh_state(
    example_car.morning_on_a_repeat + ["RUN {name} 5", "REFERENCE {name} EVERY 4 UNCHECKED"]
  )
  expect sheet_of(state).waiting() == "{name}#2 new-wing {name}"
  expect build_of(state, "{name}#2") == ""
  expect build_of(state, "base#1") == "wing=wing-a flap=flap-a"
  for label in ["base#2", "{name}#1", "other#1", "base#0", "base#01", "base#{"9".repeat(30)}"] {
    expect build_of(state, label).starts_with("ERR missing")
  }

  for word in ["base#", "#1", "base#x", "base#1#1"] {
    expect build_of(state, word).starts_with("ERR syntax")
  }

  accept(edit state, ["DROP new-wing", "DROP {name}", "NEWDAY"])
  expect build_of(state, "base#1").starts_with("ERR missing")
}
