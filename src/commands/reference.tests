import ../cars/flap_car
import ../cars/floor_car
import ../helpers { accept, fresh_state, send }
import ../reference { Reference }
import ../sheet_reader { sheet_of }

// ## Repeats of the reference car

fn numbered_runs(count: Int) -> List<Text> {
  List.filled_by(count, i => "RUN r{i + 1} 10 from:base flap=-")
}

test "the reference car opens and closes the day, and comes round at its interval" {
  var state = fresh_state(flap_car.parts + [flap_car.add_base])
  expect sheet_of(state).waiting() == "base"
  for line in numbered_runs(5) { accept(edit state, [line]) }
  expect sheet_of(state).waiting() == "base r1 r2 r3 r4 base#1 r5 base#2"
  accept(edit state, ["REFERENCE base EVERY 2", "DROP base", "DROP r5"])
  expect sheet_of(state).waiting() == "base#1 r1 r2 base#2 r3 r4 base#3"

  // A run with the same build does a repeat's job.
  accept(edit state, ["EDIT r2 flap=^"])
  expect sheet_of(state).waiting() == "base#1 r1 r2 r3 r4 base#2"
  expect send(edit state, "REFERENCE base EVERY 0").starts_with("ERR syntax")
}

test "runs that have started count toward the next repeat" {
  var state =
    fresh_state(flap_car.parts + flap_car.fit_base + [flap_car.add_base, "REFERENCE base EVERY 2"])
  for line in numbered_runs(3) { accept(edit state, [line]) }
  accept(edit state, ["START base", "FINISH base", "REMOVED flap-a", "START r1", "MOVE r3 FIRST"])
  expect sheet_of(state).waiting() == "r3 base#1 r2 base#2"
  accept(edit state, ["FINISH r1", "START r3", "FINISH r3"])
  expect send(edit state, "START r2") == "ERR turn base#1 is next"
  accept(edit state, ["FITTED flap-a", "START base#1"])
  expect sheet_of(state).waiting() == "r2 base#2"
}

test "an edit to the reference car has it measured afresh, and it has to fit even if it's dropped" {
  var state = fresh_state(flap_car.three_runs + flap_car.fit_base + ["DROP base", "START base#1"])
  expect sheet_of(state).waiting() == "x y base#2"
  accept(edit state, ["EDIT base floor=-"])
  expect sheet_of(state).waiting() == "base#2 x y base#3"
  expect send(edit state, "EDIT base wing=-") == "ERR misfit in base, flap-a needs a part in wing"
}

// ## A reference that nobody has chosen

test "a mistyped first run isn't built or measured once it's dropped" {
  var state = fresh_state(floor_car.parts + [floor_car.add_bsae, "DROP bsae"])
  expect send(edit state, floor_car.add_base) == "OK 9"
  expect send(edit state, "SHOW garage")
    == "running -\nnext base change:22\nfit floor-a floor\nfit wing-a wing"
  expect send(edit state, "SHOW sheet") == """
    left 32
    reference base every:4
    waiting base change:22 minutes:10 against:- drift:-,- from:- floor=floor-a wing=wing-a
    dropped bsae minutes:10 from:- floor=floor-b
    """
}

test "the reference passes to the earliest described run, and stays while a run comes from it" {
  var state = fresh_state(
    floor_car.parts + [floor_car.add_bsae, floor_car.add_base, floor_car.add_fb, "MOVE fb FIRST"]
  )
  expect send(edit state, "DROP bsae") == "OK 11"
  expect sheet_of(state).left == 132 and sheet_of(state).reference == "base every:4"
  for (line, reply) in [("DROP base", "OK 12"), ("MOVE bsae LAST", "OK 13")] {
    expect send(edit state, line) == reply
    expect sheet_of(state).reference == "base every:4"
  }

  expect send(edit state, "REFERENCE bsae EVERY 4") == "OK 14 unpaired:fb"
}

test "a run keeps the reference through a dropped one, and only DROP and RUN pass it on" {
  var state = fresh_state(
    floor_car.parts + [
      floor_car.add_base,
      floor_car.add_fb,
      "RUN other 5",
      "RUN late 5 from:fb",
      "DROP fb",
      "DROP base",
    ]
  )
  expect sheet_of(state).reference == "base every:4"
  accept(edit state, ["EDIT late from:-"])
  expect sheet_of(state).reference == "base every:4"
  for (line, reference) in [
    ("DROP base", "other"),
    ("DROP other", "late"),
    ("DROP late", "late"),
    ("MOVE fb LAST", "late"),
    ("RUN last 5", "fb"),
  ] {
    accept(edit state, [line])
    expect sheet_of(state).reference == "{reference} every:4"
  }
}

test "an accepted START settles the reference, and a refused START or REFERENCE doesn't" {
  day = floor_car.parts
    + [floor_car.add_bsae, floor_car.add_base, floor_car.add_fb, "MOVE bsae LAST"]
  var state = fresh_state(day + ["FITTED floor-b", "START bsae#1"])
  expect send(edit state, "DROP bsae") == "OK 13"
  expect sheet_of(state).reference == "bsae every:4"

  state = fresh_state(day)
  expect send(edit state, "START bsae#1").starts_with("ERR car")
  expect send(edit state, "REFERENCE nope EVERY 2").starts_with("ERR missing")
  accept(edit state, ["DROP bsae"])
  expect sheet_of(state).reference == "base every:4"
}

// kid comes from a dropped run with base's build, so it's compared with base but doesn't need it.
const day_with_kid: List<Str> = floor_car.parts + [
  floor_car.add_base,
  "RUN twin 10 floor=floor-a wing=wing-a",
  "RUN kid 10 from:twin wing=wing-b",
  "DROP twin",
]

test "a DROP can pass the reference on and take a comparison away at once" {
  var state = fresh_state(day_with_kid)
  expect sheet_of(state).pairs("kid").starts_with("against:base ")
  expect send(edit state, "DROP base") == "OK 11 unpaired:kid"
  expect sheet_of(state).left == 32 and sheet_of(state).reference == "kid every:4"
}

test "so can a RUN" {
  var state = fresh_state(day_with_kid + ["DROP kid", "DROP base", "MOVE kid LAST"])
  expect sheet_of(state).reference == "base every:4"
  expect sheet_of(state).pairs("kid").starts_with("against:base#1 ")
  expect send(edit state, "RUN late 5 floor=floor-a") == "OK 14 unpaired:kid"
  expect sheet_of(state).left == 51 and sheet_of(state).reference == "kid every:4"
}

test "older data keeps its reference for the rest of the day, since that may have been chosen" {
  var state = fresh_state(floor_car.parts + [floor_car.add_bsae, floor_car.add_base])
  state.reference = Reference.new()  // As it's read, with the default for the field that it lacks.
  accept(edit state, ["DROP bsae", floor_car.add_fb])
  expect sheet_of(state).reference == "bsae every:4"
  accept(edit state, [
    "DROP base",
    "DROP fb",
    "NEWDAY",
    floor_car.add_bsae,
    "DROP bsae",
    floor_car.add_base,
  ])
  expect sheet_of(state).left == 32 and sheet_of(state).reference == "base every:4"
}
