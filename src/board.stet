// The views that clients mirror. They're worked out once for each change, however many mirrors
// there are, and only when one asks.
import tasks
import ./protocol { View }
import ./soundness { is_sound }
import ./state { database, State }
import ./views

// Woken whenever the views may have changed.
pub const changed = tasks.Notify.new()

// All that the views depend on.
pub data Stamp { revision: Int, running_minutes_left: Int }

pub data Snapshot { stamp: Stamp, sheet: List<Text>, garage: List<Text> }

pub shared port Board = Cache { get, put }

pub type Cache { snapshot: Frozen<Snapshot>? = none }

pub fn Cache.new() -> Cache { Cache {} }

fn Cache.get(self) -> Frozen<Snapshot>? { @snapshot }

fn Cache.put(edit self, take snapshot: Frozen<Snapshot>) { @snapshot = snapshot }

pub fn Snapshot.lines(self, view: View) -> [Text] {
  match view {
    :sheet => @sheet
    :garage => @garage
  }
}

fn stamp_of(state: State, now: Moment) -> Stamp {
  Stamp { revision: state.revision, running_minutes_left: state.tunnel.minutes_left(now) }
}

// Time alone can't change the sheet without changing its stamp.
pub proof fn stamp_covers_the_clock(state: State, earlier: Moment, later: Moment) {
  require is_sound(state)

  claim if stamp_of(state, earlier) == stamp_of(state, later) {
    views.sheet_lines(state, earlier) == views.sheet_lines(state, later)
  }
}

pub fn current_stamp() -> Stamp { stamp_of(database.state(), Clock.now()) }

pub fn latest() -> Frozen<Snapshot> {
  (state, now) = (database.state(), Clock.now())
  stamp = stamp_of(state, now)
  if Board.get() is some(cached) and cached.stamp == stamp { return cached }

  snapshot = Frozen.of(Snapshot {
    stamp,
    sheet: views.sheet_lines(state, now),
    garage: views.garage_lines(state),
  })

  Board.put(snapshot)
  snapshot
}

// Keeps the time left counting down. It also announces a change whose own task ended too soon to.
pub fn tick() {
  while tasks.sleep(1s) is :woke { changed.wake_all() }
}
