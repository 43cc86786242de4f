import random
import ./helpers { accept }
import ./sample_days { sample_day }

test "two orders' times differ by just as much on the course as on the sheet" {
  seed = each(0..300)
  var rng = random.new(seed)
  waiting = 1 + rng.below(12)
  count = 1 + rng.below(waiting)
  var state = sample_day(seed, waiting).state
  course = Course(state, count)
  names = state.order.waiting.map(id => state.runs.all[id].name)

  var others = List.filled_by(count - 1, at => Size(at + 1)), gaps = Set<Int>()
  for _ in 0..5 {
    rng.shuffle(edit others)
    for run in reverse others { accept(edit state, ["MOVE {names[run]} AFTER {names[0]}"]) }
    on_sheet = plan.timing(state, plan.day(state)).to_come
    gaps.add(on_sheet - course.total(course.after_all(course.start, others)))
  }

  expect gaps.size == 1
}
