// The views that clients share. Each is worked out once for each change, however many clients there
// are, and only when one asks for it. Clients get them through loans.stet.
import ../protocol { View }
import ../soundness { is_sound }
import ../state { database, State }
import ../views

// All that the views depend on.
pub data Stamp { revision: Int, running_minutes_left: Int }

// A line that hasn't changed is shared with the version before, so most old versions cost little.
internal data Snapshot { view: View, stamp: Stamp, lines: List<Frozen<Text>> }

pub shared port Cache = Snapshots { get, put, stamps }

// The version of each view that was last worked out, which may since have gone out of date.
pub type Snapshots { by_view: Map<View, Frozen<Snapshot>> = Map() }

pub fn Snapshots.new() -> Snapshots { Snapshots {} }

fn Snapshots.get(self, view: View) -> Frozen<Snapshot>? { @by_view.get(view) }

fn Snapshots.put(edit self, take snapshot: Frozen<Snapshot>) { @by_view[snapshot.view] = snapshot }

fn Snapshots.stamps(self) -> Map<View, Stamp> {
  Map.of_pairs(@by_view.map((view, snapshot) => (view, snapshot.stamp)))
}

fn stamp_of(state: State, now: Moment) -> Stamp {
  claim result.revision == state.revision  // Every saved change raises it.

  Stamp { revision: state.revision, running_minutes_left: state.tunnel.minutes_left(now) }
}

// Time alone can't change a view without changing its stamp.
pub proof fn stamp_covers_the_clock(state: State, view: View, earlier: Moment, later: Moment) {
  require is_sound(state)

  claim if stamp_of(state, earlier) == stamp_of(state, later) {
    views.show(state, view, earlier) == views.show(state, view, later)
  }
}

internal fn current_stamp() -> Stamp { stamp_of(database.state(), Clock.now()) }

internal fn is_up_to_date(view: View) -> Bool { Cache.get(view)?.stamp == current_stamp() }

// Returns the view as it is now, and works it out afresh if the cached one is out of date.
internal fn up_to_date(view: View) -> Frozen<Snapshot> {
  (state, now) = (database.state(), Clock.now())
  (stamp, cached) = (stamp_of(state, now), Cache.get(view))
  if cached is some(snapshot) and snapshot.stamp == stamp { return snapshot }

  lines =
    share_lines(if cached is some(was) { was.lines } else { [] }, views.show(state, view, now))
  snapshot = Frozen.of(Snapshot { view, stamp, lines })
  Cache.put(snapshot)
  snapshot
}

fn share_lines(previous: [Frozen<Text>], lines: [Text]) -> List<Frozen<Text>> {
  claim result.size == lines.size and every at, line in lines { result[at].value == line }

  List.filled_by(lines.size, at => {
    if previous.get(at) is some(same) and same.value == lines[at] {
      same
    } else {
      Frozen.of(lines[at])
    }
  })
}
