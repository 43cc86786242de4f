// The views that clients share. Each is worked out once for each change, however many clients there
// are, and only when one asks for it.
import tasks
import ./protocol { View }
import ./soundness { is_sound }
import ./state { database, State }
import ./views

// Woken whenever the views may have changed.
pub const changed = tasks.Notify.new()

// All that the views depend on.
pub data Stamp { revision: Int, running_minutes_left: Int }

pub data Snapshot { stamp: Stamp, lines: List<Text> }

pub shared port Board = Cache { get, put }

pub type Cache { snapshots: Map<View, Frozen<Snapshot>> = Map() }

pub fn Cache.new() -> Cache { Cache {} }

fn Cache.get(self, view: View) -> Frozen<Snapshot>? { @snapshots.get(view) }

fn Cache.put(edit self, view: View, take snapshot: Frozen<Snapshot>) { @snapshots[view] = snapshot }

fn stamp_of(state: State, now: Moment) -> Stamp {
  claim result.revision == state.revision  // Every saved change raises it.

  Stamp { revision: state.revision, running_minutes_left: state.tunnel.minutes_left(now) }
}

// Time alone can't change a view without changing its stamp.
pub proof fn stamp_covers_the_clock(state: State, view: View, earlier: Moment, later: Moment) {
  require is_sound(state)

  claim if stamp_of(state, earlier) == stamp_of(state, later) {
    views.show(state, view, earlier) == views.show(state, view, later)
  }
}

pub fn current_stamp() -> Stamp { stamp_of(database.state(), Clock.now()) }

pub fn latest(view: View) -> Frozen<Snapshot> {
  (state, now) = (database.state(), Clock.now())
  stamp = stamp_of(state, now)
  if Board.get(view) is some(cached) and cached.stamp == stamp { return cached }

  snapshot = Frozen.of(Snapshot { stamp, lines: views.show(state, view, now) })
  Board.put(view, snapshot)
  snapshot
}

// Keeps the time left counting down. It also announces a change whose own task ended too soon to.
pub fn tick() {
  while tasks.sleep(1s) is :woke { changed.wake_all() }
}
