// What has really happened: the car as it stands, and the runs that have started.
import server/store
import ./builds { bare_car, Build, max_slots }
import ./catalog { Catalog }
import ./change_list { after_step, is_possible, Step }
import ./rejection { Rejection }
import ./rows { Row }

const max_started = 2_000  // Twice what the most runs and their repeats need.

pub type Tunnel {
  pub readonly car: Build = bare_car,
  pub readonly started: List<Row> = [],
  running_since: Moment? = none,  // When the last of those started, if it's still in progress.
}
  // **The car that's tested.** Throughout a run, the car is exactly that run's build.
  claim if @running_since is not none { @started.last() is some(row) and row.build == @car }
  // The record of what has started is only ever added to.
  claim every method { keeps_record(old self, self) }

pub Tunnel is store.Row

pub fn Tunnel.new() -> Tunnel { Tunnel {} }

pub spec fn keeps_record(before: Tunnel, after: Tunnel) -> Bool {
  after.started.size >= before.started.size
    and after.started[..before.started.size] == before.started
}

// ## Runs

pub fn Tunnel.running(self) -> read Row? {
  if @running_since is not none { @started.last() } else { none }
}

fn Tunnel.check_idle(self) {
  if @running_since is not none { fail Rejection(:busy, "a run is in progress") }
}

pub spec fn Tunnel.can_start(self, row: Row) -> Bool {
  @running() is none and @car == row.build and @started.size < max_started
}

pub fn Tunnel.start(edit self, row: Row, now: Moment) {
  claim succeeds == (old self).can_start(row)
  claim if succeeds { @started == old @started + [row] and @running() == row }

  @check_idle()
  if @car != row.build { fail Rejection(:car, "the change list isn't finished") }
  if @started.size >= max_started { fail Rejection(:full, "the day has {max_started} rows") }
  @started.push(row)
  @running_since = now
}

pub fn Tunnel.finish(edit self) { @running_since = none }

// The minutes that the run in progress still needs, rounded up. One that overruns needs none, and a
// clock that's set back can't make it longer than it was planned to be.
pub fn Tunnel.minutes_left(self, now: Moment) -> Int {
  (some(since), some(row)) = (@running_since, @started.last()) else return 0
  elapsed = (now - since) / 1m
  row.minutes - elapsed.clamp(0, row.minutes)
}

// Returns the tunnel with the same car, and no record of runs.
pub fn Tunnel.for_new_day(self) -> Tunnel {
  @check_idle()
  Tunnel { car: @car }
}

// ## The car

// The step needn't be on the change list, which may have been rewritten while it was being done.
pub fn Tunnel.record(edit self, catalog: Catalog, step: Step) {
  claim succeeds == (old @running_since is none and is_possible(catalog, old @car, step))
  claim if succeeds { @car == after_step(old @car, step) }

  @check_idle()
  check_possible(catalog, @car, step)
  @car = after_step(@car, step)
}

fn check_possible(catalog: Catalog, car: Build, step: Step) {
  claim succeeds == is_possible(catalog, car, step)

  name = catalog.part(step.part).name
  match step.action {
    :remove => {
      if car[step.slot] != step.part { fail Rejection(:car, "{name} isn't on the car") }
      for slot in 0..max_slots {
        if catalog.mount_of(slot) == step.slot and car[slot] is some(carried) {
          fail Rejection(:car, "{catalog.part(carried).name} is mounted on {name}")
        }
      }
    }
    :fit => {
      if car[step.slot] is some(fitted) {
        fail Rejection(:car, "{catalog.part(fitted).name} is in {catalog.slots[step.slot].name}")
      }

      if catalog.mount_of(step.slot) is some(mount) and car[mount] is none {
        fail Rejection(:car, "{name} needs a part in {catalog.slots[mount].name}")
      }
    }
  }
}
