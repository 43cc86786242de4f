// The views that clients share. Each is worked out once for each change, however many clients there
// are, and only when one asks for it. A client only borrows its view, so that the memory can be
// taken back from one that stops reading.
import tasks
import server/config
import server/listener
import ./protocol { View }
import ./soundness { is_sound }
import ./state { database, State }
import ./views

// Views leave this much memory free. It's enough for one more of the largest, and for commands.
const headroom = 40 << 20

// When memory is short, a client that has read nothing for this long loses an out-of-date view.
const stall_limit = 2s

// Woken whenever the views may have changed, or there may be room for a new one.
pub const changed = tasks.Notify.new()

// All that the views depend on.
pub data Stamp { revision: Int, running_minutes_left: Int }

// A line that hasn't changed is shared with the version before, so most old versions cost little.
data Snapshot { view: View, stamp: Stamp, lines: List<Frozen<Text>> }

data Lent { snapshot: Frozen<Snapshot>, last_read: MonotonicTime }

pub shared port Board = Cache {
  has,
  newest,
  put,
  lend,
  peek,
  read,
  give_back,
  is_lending_old,
  recall,
}

// Nothing else holds a Snapshot across a wait, so one is freed as soon as it leaves this.
pub type Cache {
  snapshots: Map<View, Frozen<Snapshot>> = Map(),  // The newest of each view.
  loans: Map<Int, Lent> = Map(),
  loan_count: Int = 0,
}

pub fn Cache.new() -> Cache { Cache {} }

fn Cache.has(self, view: View, stamp: Stamp) -> Bool { @snapshots.get(view)?.stamp == stamp }

fn Cache.newest(self, view: View) -> Frozen<Snapshot>? { @snapshots.get(view) }

fn Cache.put(edit self, take snapshot: Frozen<Snapshot>) { @snapshots[snapshot.view] = snapshot }

fn Cache.lend(edit self, view: View, now: MonotonicTime) -> Loan? {
  snapshot = try @snapshots.get(view)
  @loan_count += 1
  @loans[@loan_count] = Lent { snapshot, last_read: now }
  Loan { id: @loan_count, stamp: snapshot.stamp, size: snapshot.lines.size }
}

fn Cache.peek(self, id: Int) -> Frozen<Snapshot>? { @loans.get(id)?.snapshot }

fn Cache.read(edit self, id: Int, now: MonotonicTime) -> Frozen<Snapshot>? {
  edit lent = @loans.get(id) else return none
  lent.last_read = now
  lent.snapshot
}

fn Cache.give_back(edit self, id: Int) { _ = @loans.swap_remove(id) }

fn Cache.is_old(self, lent: Lent) -> Bool { not @has(lent.snapshot.view, lent.snapshot.stamp) }

fn Cache.is_lending_old(self) -> Bool { @loans.any((_, lent) => @is_old(lent)) }

fn Cache.recall(edit self, now: MonotonicTime) {
  stalled = @loans.filter((_, lent) => @is_old(lent) and now - lent.last_read >= stall_limit)
  for id, _ in stalled { @give_back(id) }
}

fn stamp_of(state: State, now: Moment) -> Stamp {
  claim result.revision == state.revision  // Every saved change raises it.

  Stamp { revision: state.revision, running_minutes_left: state.tunnel.minutes_left(now) }
}

// Time alone can't change a view without changing its stamp.
pub proof fn stamp_covers_the_clock(state: State, view: View, earlier: Moment, later: Moment) {
  require is_sound(state)

  claim if stamp_of(state, earlier) == stamp_of(state, later) {
    views.show(state, view, earlier) == views.show(state, view, later)
  }
}

pub fn current_stamp() -> Stamp { stamp_of(database.state(), Clock.now()) }

fn is_memory_short() -> Bool { not config.has_memory_for_growth(headroom) }

// While memory is short, a large view isn't worked out afresh until the old ones are back.
pub fn is_ready(view: View) -> Bool {
  view is :garage
    or Board.has(view, current_stamp())
    or not (is_memory_short() and Board.is_lending_old())
}

// Waits until the view is ready.
pub fn latest(view: View) -> Loan {
  if not changed.wait_until(forever, () => is_ready(view)) { fail listener.EndReason.draining }

  (state, now) = (database.state(), Clock.now())
  stamp = stamp_of(state, now)
  if not Board.has(view, stamp) {
    previous = Board.newest(view)
    lines =
      share_lines(if previous is some(was) { was.lines } else { [] }, views.show(state, view, now))
    Board.put(Frozen.of(Snapshot { view, stamp, lines }))
  }

  Board.lend(view, Clock.monotonic()) else panic("the view has been worked out")
}

fn share_lines(previous: [Frozen<Text>], lines: [Text]) -> List<Frozen<Text>> {
  claim result.size == lines.size and every at, line in lines { result[at].value == line }

  List.filled_by(lines.size, at => {
    if previous.get(at) is some(same) and same.value == lines[at] {
      same
    } else {
      Frozen.of(lines[at])
    }
  })
}

// Keeps the time left counting down, and takes memory back from stalled clients. It also announces
// a change whose own task ended too soon to.
pub fn tick() {
  while tasks.sleep(1s) is :woke {
    if is_memory_short() { Board.recall(Clock.monotonic()) }
    changed.wake_all()
  }
}

// ## Loans

// One client's use of one version of a view, which has `size` lines.
pub unique type Loan { id: Int, pub readonly stamp: Stamp, pub readonly size: Size }
  cleanup Board.give_back(id)

// A reply can't be finished once its view has been taken back, so that ends the connection.
pub fn Loan.line(self, at: Size) -> Text {
  snapshot = Board.read(@id, Clock.monotonic()) else fail listener.EndReason.aborted
  snapshot.lines[at].value
}

// Where this differs from what a client was last sent, or everywhere if that has been taken back.
pub fn Loan.changes_since(self, earlier: Loan?) -> List<Size> {
  snapshot = Board.peek(@id) else fail listener.EndReason.aborted
  shown = if earlier is some(loan) { Board.peek(loan.id) } else { none }
  changed_positions(if shown is some(was) { was.lines } else { [] }, snapshot.lines)
}

fn changed_positions(shown: [Frozen<Text>], lines: [Frozen<Text>]) -> List<Size> {
  // **Mirrors.** A line is left out exactly when the client already has it.
  claim every at in 0..lines.size {
    result.has(at) == (at >= shown.size or shown[at] != lines[at])
  }

  claim every at in result { at < lines.size }

  var positions = List<Size>()
  for at, line in lines {
    if at >= shown.size or shown[at] != line { positions.push(at) }
  }

  positions
}
