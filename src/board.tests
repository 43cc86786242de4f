import sim
import tasks

with Board = Cache.new()

fn put_sheet(revision: Int) {
  stamp = Stamp { revision, running_minutes_left: 0 }
  lines = share_lines([], ["left 0", "revision {revision}"])
  Board.put(Frozen.of(Snapshot { view: :sheet, stamp, lines }))
}

fn borrow_sheet() -> Loan {
  Board.lend(:sheet, Clock.monotonic()) else panic("there's no sheet")
}

test "a client that goes on reading keeps an old view, and one that stops loses it" {
  put_sheet(1)
  (slow, stalled) = (borrow_sheet(), borrow_sheet())
  put_sheet(2)
  for _ in 0..10 {
    _ = tasks.sleep(1500ms)
    Board.recall(Clock.monotonic())
    expect slow.line(1) == "revision 1"
  }

  expect stalled.line(1) fails :aborted
  expect Board.is_lending_old()
}

test "a mirror whose last view was taken back is sent every line" {
  put_sheet(1)
  (first, second) = (some(borrow_sheet()), some(borrow_sheet()))
  put_sheet(2)
  expect borrow_sheet().changes_since(first) == [1]

  _ = tasks.sleep(2s)
  Board.recall(Clock.monotonic())
  expect borrow_sheet().changes_since(second) == [0, 1]
  expect not Board.is_lending_old()
}

test "a view is given back when its loan is dropped" {
  put_sheet(1)
  _ = borrow_sheet()
  put_sheet(2)
  expect not Board.is_lending_old()
}

test "a new version takes memory only for the lines that changed" {
  var lines = List.filled_by(100, at => "{at}".pad_end(5_000, '_'))
  previous = share_lines([], lines)
  lines[7] = "changed"

  var next = List<Frozen<Text>>()
  expect sim.bytes_allocated(() => { next = share_lines(previous, lines) }) < 5_000
  expect next.map(line => line.value) == lines
}
