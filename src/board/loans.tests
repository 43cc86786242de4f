import tasks
import ./mirror { changes_between }

with Cache = cache.Snapshots.new(), Loans = Ledger.new()

fn put_sheet(revision: Int) {
  stamp = Stamp { revision, running_minutes_left: 0 }
  lines = ["left 0", "revision {revision}"].map(line => Frozen.of(Text(line)))
  Cache.put(Frozen.of(Snapshot { view: :sheet, stamp, lines }))
}

fn borrow_sheet() -> Loan {
  Loans.lend(Cache.get(:sheet) else panic("there's no sheet"), Clock.monotonic())
}

test "a client that goes on reading keeps an old view, and one that stops loses it" {
  put_sheet(1)
  (slow, stalled) = (borrow_sheet(), borrow_sheet())
  put_sheet(2)
  for _ in 0..10 {
    _ = tasks.sleep(1500ms)
    Loans.recall(Cache.stamps(), Clock.monotonic())
    expect slow.line(1) == "revision 1"
  }

  expect stalled.line(1) fails :aborted
  expect Loans.is_lending_old(Cache.stamps())
}

test "a mirror whose last view was taken back is sent every line" {
  put_sheet(1)
  (first, second) = (some(borrow_sheet()), some(borrow_sheet()))
  put_sheet(2)
  expect changes_between(first, borrow_sheet()) == [1]

  _ = tasks.sleep(2s)
  Loans.recall(Cache.stamps(), Clock.monotonic())
  expect changes_between(second, borrow_sheet()) == [0, 1]
  expect not Loans.is_lending_old(Cache.stamps())
}

test "a view is given back when its loan is dropped" {
  put_sheet(1)
  _ = borrow_sheet()
  put_sheet(2)
  expect not Loans.is_lending_old(Cache.stamps())
}
