import ./cars/floor_car
import ./helpers { accept, fresh_state, send }
import ./model { Model }
import ./sample_days { sample_day, SampleDay }
import ./sheet_reader { sheet_of }

fn waiting_names(state: State) -> List<Text> {
  state.order.waiting.map(id => Text(state.runs.all[id].name))
}

fn model_of(day: SampleDay) -> Model {
  var model = Model {}
  for line in day.lines {
    expect model.send(line) is some(reply) and reply.starts_with("OK")
  }

  model
}

test "ARRANGE is accepted with nothing described, and takes no words" {
  var state = State.new()
  expect send(edit state, "SHOW arranged") == "left 0\nreference - every:4"
  expect send(edit state, "ARRANGE") == "OK 1 saved:0"
  expect send(edit state, "ARRANGE UNCHECKED") == "ERR syntax write ARRANGE"
}

test "the check refuses an order that breaks any one rule" {
  // The runs are base, fb, wb, fb-wb, wc and fb-wc, and then 56 more.
  var state = fresh_state(floor_car.typed_day + ["PIN wc"])
  expect is_allowed(state, [0, 2, 1, 3, 4, 5])
  wrong: List<List<RunId>> = [
    [0, 1, 2, 3, 4],     // A run is lost.
    [0, 1, 1, 3, 4, 5],  // One takes another's place.
    [0, 3, 2, 1, 4, 5],  // fb-wb is before fb.
    [0, 1, 5, 3, 4, 2],  // wc has its place, but other runs before it.
  ]
  for order in wrong { expect not is_allowed(state, order) }

  accept(edit state, ["UNPIN wc", "MOVE wb FIRST"])
  expect not is_allowed(state, [0, 2, 1, 3, 4, 5])

  for number in 0..56 { accept(edit state, ["RUN r{number} 1 from:base"]) }
  for at in 58..61 {
    var order = copy state.order.waiting
    order.swap(at, at + 1)
    expect is_allowed(state, order) == (at == 58)
  }
}

// ## The quickest order

test "the runs on one floor are put together, and a second ARRANGE saves nothing" {
  var state = fresh_state(floor_car.typed_day)
  expect sheet_of(state).left == 366
  for reply in ["OK 14 saved:162", "OK 15 saved:0"] {
    expect send(edit state, "ARRANGE") == reply
    expect sheet_of(state).labels() == "base fb fb-wb fb-wc wc base#1 wb base#2"
    expect sheet_of(state).left == 204
  }
}

test "mechanics who are halfway through a change are told the same after ARRANGE" {
  var state = fresh_state(floor_car.typed_day + floor_car.fit_base + ["START base"])
  accept(edit state, ["FINISH base", "MOVE wc FIRST", "REMOVED wing-a"])
  garage = "running -\nnext wc change:3\nfit wing-c wing"
  expect send(edit state, "SHOW garage") == garage
  expect send(edit state, "ARRANGE") == "OK 20 saved:156"
  expect sheet_of(state).labels() == "base wc fb fb-wb fb-wc base#1 wb base#2"
  expect send(edit state, "SHOW garage") == garage
}

test "a run stays after those that it comes from, even through a dropped one" {
  var state = fresh_state(
    floor_car.parts + [
      "PART wing-c wing 3",
      floor_car.add_base,
      "RUN wb 10 from:base wing=wing-b",
      "RUN fb 10 from:base floor=floor-b",
      "RUN wc 10 from:fb floor=floor-a wing=wing-c",
      "RUN fb-wb 10 from:wc floor=floor-b wing=wing-b",
      "RUN fb-wc 10 from:fb-wb wing=wing-c",
    ]
  )
  expect send(edit state, "ARRANGE") == "OK 14 saved:84"
  expect sheet_of(state).labels() == "base fb wc fb-wb fb-wc base#1 wb base#2"

  accept(edit state, ["DROP fb-wb"])
  expect send(edit state, "ARRANGE") == "OK 16 saved:0"

  // Now it stands before them, and may go on either side.
  accept(edit state, ["MOVE fb-wc BEFORE fb"])
  expect send(edit state, "ARRANGE") == "OK 18 saved:10"
  expect sheet_of(state).waiting() == "base fb fb-wc wc wb base#1"
}

test "a run with the reference's build saves a repeat, and a tie keeps the earlier run first" {
  var state = fresh_state(
    floor_car.parts + ["PART wing-c wing 3", floor_car.add_base, "RUN check 10 from:base"]
  )
  accept(edit state, ["RUN wb 10 from:base wing=wing-b", "RUN wc 10 from:base wing=wing-c"])
  expect send(edit state, "ARRANGE") == "OK 12 saved:10"
  expect sheet_of(state).labels() == "base wb wc check"
}

fn expect_quickest(day: SampleDay) {
  var state = copy day.state, model = model_of(day)
  expect send(edit state, "ARRANGE") == model.send("ARRANGE")
  expect send(edit state, "SHOW sheet") == model.show_sheet(model.day())
}

test "a short day gets the order that the model finds by trying them all" {
  seed = each(0..300)
  expect_quickest(sample_day(seed, 1 + seed % 8))
}

// The pins are for the model's sake.
test "so does a day of 14 runs" {
  var day = sample_day(each(0..60), 14)
  names = waiting_names(day.state)
  for at in [5, 10] { day.send("PIN {names[at]}") }
  expect_quickest(day)
}

// ## Long days

test "only the first 60 runs are reordered" {
  var state = fresh_state(floor_car.parts + [floor_car.add_base, "REFERENCE base EVERY 500"])
  for number in 1..=69 {
    change = if number % 2 == 1 { "floor=floor-b" } else { "wing=wing-b" }
    accept(edit state, ["RUN r{number} 10 from:base {change}"])
  }

  expect send(edit state, "ARRANGE") == "OK 78 saved:2552"
  expect sheet_of(state).left == 1252
  names = waiting_names(state)
  expect Set.of(names[1..31]) == Set.of(List.filled_by(30, at => "r{1 + 2 * at}"))
  expect Set.of(names[31..60]) == Set.of(List.filled_by(29, at => "r{2 + 2 * at}"))
  expect sheet_of(state).labels().starts_with("base ")
  expect sheet_of(state).labels().ends_with(" r60 r61 r62 r63 r64 r65 r66 r67 r68 r69 base#1")
}

// Every order that's made by taking a stretch out of `from..to`, and putting it back in there.
fn with_a_stretch_moved(order: [Text], from: Size, to: Size) -> Set<List<Text>> {
  var orders = Set<List<Text>>()
  for start in from..to {
    for end in start + 1..=to {
      others = order[..start] + order[end..]
      for place in from..=to - (end - start) {
        orders.add(others[..place] + order[start..end] + others[place..])
      }
    }
  }

  orders
}

// Only the moves in `from..to` are tried.
fn expect_no_quicker_move(day: SampleDay, from: Size, to: Size) {
  var state = copy day.state
  (model, garage) = (model_of(day), send(edit state, "SHOW garage"))
  preview = send(edit state, "SHOW arranged")
  reply = send(edit state, "ARRANGE")
  order = waiting_names(state)
  minutes = model.minutes_with(order)
  saved = model.minutes_with(model.waiting) - minutes

  expect reply == "OK {model.revision + 1} saved:{saved}"
  expect send(edit state, "SHOW sheet") == preview
  expect model.allows(order) and (saved > 0 or order == model.waiting)
  expect send(edit state, "SHOW garage") == garage
  for moved in with_a_stretch_moved(order, from, to) {
    if model.allows(moved) { expect model.minutes_with(moved) >= minutes }
  }

  expect send(edit state, "ARRANGE").ends_with(" saved:0")
}

test "with over 14 runs, no allowed move of a stretch saves the model a minute" {
  seed = each(0..40)
  waiting = 15 + seed % 6
  expect_no_quicker_move(sample_day(seed, waiting), 0, waiting)
}

test "nor does one around the 60th run, with the repeats among the later runs counted" {
  seed = each(0..20)
  waiting = 59 + seed
  expect_no_quicker_move(sample_day(seed, waiting), 50, min(waiting, 62))
}
