import ./cars/flap_car
import ./helpers { accept, fresh_state }

// The steps from the base run to one with these changes.
fn steps_to(changes: Str) -> List<Text> {
  var state = fresh_state(flap_car.parts + ["SLOT gurney ON flap", "PART gurney-a gurney 1"])
  accept(edit state, ["{flap_car.add_base} gurney=gurney-a", "RUN x 10 from:base {changes}"])
  steps = steps_between(state.catalog, state.runs.all[0].build, state.runs.all[1].build)
  steps.map(step => "{step.action.name} {state.catalog.part(step.part).name}")
}

expect steps_to("").is_empty()
expect steps_to("floor=floor-b") == ["remove floor-a", "fit floor-b"]
expect steps_to("gurney=-") == ["remove gurney-a"]

test "what's mounted on a part comes off before it, and goes back on after it" {
  expect steps_to("wing=wing-b") == [
    "remove gurney-a",
    "remove flap-a",
    "remove wing-a",
    "fit wing-b",
    "fit flap-a",
    "fit gurney-a",
  ]
}
