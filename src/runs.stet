// The day's runs in the order that they were described, and the full build of each. The order that
// they're run in is kept elsewhere, so it can't affect a build.
import server/store
import ./builds { bare_car, Build, Change, Changes, max_slots, PartId, SlotId, with_changes }
import ./rejection { Rejection }
import ./terms { Minutes, Name }

pub const max_runs = 500

pub type RunId = Int where 0 <= it < max_runs

// A run with no base starts from a bare car.
pub data Description { minutes: Minutes, base: RunId?, changes: Changes }

pub data Run { name: Name, description: Description, build: Build, has_started: Bool = false }

pub type Runs { pub readonly all: List<Run> = [] }
  claim @all.size <= max_runs
  // A run comes from an earlier one, so there are no cycles.
  claim every id, run in @all { is_earlier(run.description.base, id) }
  // Until a run starts, its build follows every edit.
  claim every run in @all { run.has_started or is_up_to_date(@all, run) }
  // **Started runs.** Nothing changes a run that has started.
  claim every method { keeps_started(old self, self) }

pub Runs is store.Row

pub fn Runs.new() -> Runs { Runs {} }

pub spec fn keeps_started(before: Runs, after: Runs) -> Bool {
  after.all.size >= before.all.size and every id, run in before.all {
    if run.has_started { after.all[id] == run }
  }
}

pub spec fn keeps_names(before: Runs, after: Runs) -> Bool {
  every id, run in before.all { after.all.get(id) is some(now) and now.name == run.name }
}

fn is_earlier(base: RunId?, id: Int) -> Bool { base is not some(earlier) or earlier < id }

fn is_up_to_date(runs: [Run], run: Run) -> Bool {
  Description { base, changes, .. } = run.description
  id = base else return run.build == with_changes(bare_car, changes)
  runs.get(id) is some(earlier) and run.build == with_changes(earlier.build, changes)
}

fn resolve(runs: [Run], description: Description) -> Build {
  base = if description.base is some(id) { runs[id].build } else { bare_car }
  with_changes(base, description.changes)
}

pub fn Runs.ids(self) -> List<RunId> { List.filled_by(@all.size, id => RunId(id)) }

pub spec fn Runs.id_of(self, name: Name) -> Int? { @all.find_where(run => run.name == name) }

pub fn Runs.named(self, name: Name) -> RunId {
  claim if succeeds { @id_of(name) == result } else { @id_of(name) is none }

  @all.find_where(run => run.name == name) else fail Rejection(:missing, "no run {name}")
}

// Whether `base` is that run, or comes from it, directly or through any others.
pub spec fn Runs.leads_back_to(self, base: RunId?, ancestor: RunId) -> Bool {
  decreases (base else -1) + 1
  claim if result { base is some(later) and later >= ancestor }

  id = base else return false
  if id == ancestor { return true }
  next = @all.get(id)?.description.base else return false
  next < id and @leads_back_to(next, ancestor)
}

pub fn Runs.comes_from(self, id: RunId, ancestor: RunId) -> Bool {
  claim result == @leads_back_to(@all[id].description.base, ancestor)

  var base = @all[id].description.base
  while base is some(earlier) and earlier > ancestor {
    invariant @leads_back_to(base, ancestor) == @leads_back_to(@all[id].description.base, ancestor)

    base = @all[earlier].description.base
  }

  base == ancestor
}

pub fn Runs.add(edit self, name: Name, description: Description) -> RunId {
  require is_earlier(description.base, @all.size)
  claim if succeeds {
    @all[..result] == old @all and @all[result].description == description
  }

  claim if succeeds { result == @all.size - 1 and @all[result].name == name }

  if @all.any(run => run.name == name) { fail Rejection(:exists, "there's already a run {name}") }
  if @all.size == max_runs { fail Rejection(:full, "the day has {max_runs} runs") }
  @all.push(Run { name, description, build: resolve(@all, description) })
  @all.size - 1
}

// Gives a run a new description, and returns the runs whose builds that alters.
pub fn Runs.revise(edit self, id: RunId, description: Description) -> List<RunId> {
  // An edit to one run never rewrites another's own changes.
  claim @all.size == old @all.size
  claim if succeeds {
    every each, run in @all {
      run.description == if each == id { description } else { (old @all)[each].description }
    }
  }

  @check_not_started(id)
  if not is_earlier(description.base, id) {
    fail Rejection(:order, "{@all[id].name} can only come from a run that was described before it")
  }

  @all[id].description = description
  var altered = List<RunId>()
  for later in id..@all.size {
    if @all[later].has_started { continue }
    build = resolve(@all, @all[later].description)
    if build != @all[later].build { altered.push(later) }
    @all[later].build = build
  }

  altered
}

// The run has the spare wherever it had the part. It names the spare there unless it gets it from
// a base that's swapped too, and nothing else about it changes.
pub spec fn Runs.is_swapped_to(self, was: Run, now: Run, part: PartId, spare: PartId) -> Bool {
  if was.has_started or part == spare { return now == was }
  Description { minutes, base, changes } = was.description
  has_open_base = base is some(id) and @all.get(id) is some(earlier) and not earlier.has_started
  now.name == was.name
    and not now.has_started
    and now.description.minutes == minutes
    and now.description.base == base
    and every slot in 0..max_slots {
      had_part = was.build[slot] == part
      names_spare = had_part and not (changes[slot] is :keep and has_open_base)
      now.build[slot] == (if had_part { some(spare) } else { was.build[slot] })
        and now.description.changes[slot]
          == (if names_spare { Change.fit(spare) } else { changes[slot] })
    }
}

spec fn Runs.has_only_in(self, part: PartId, slot: SlotId) -> Bool {
  every run in @all {
    every other in 0..max_slots { other == slot or run.build[other] != part }
  }
}

pub spec fn is_swapped(before: Runs, after: Runs, part: PartId, spare: PartId) -> Bool {
  after.all.size == before.all.size
    and every id, was in before.all { before.is_swapped_to(was, after.all[id], part, spare) }
}

// Puts the spare in the part's place in every run that hasn't started, and returns the runs whose
// builds that alters.
pub fn Runs.swap_part(edit self, slot: SlotId, part: PartId, spare: PartId) -> List<RunId> {
  claim if (old self).has_only_in(part, slot) { is_swapped(old self, self, part, spare) }
  claim every id in 0..@all.size { result.has(id) == (@all[id].build != (old @all)[id].build) }
  claim every at in 1..result.size { result[at - 1] < result[at] }

  if part == spare { return [] }
  var altered = List<RunId>()
  for id in 0..@all.size {
    invariant every each, was in old @all {
      now = @all[each]
      if each >= id or was.has_started or was.build[slot] != part {
        now == was
      } else {
        now.build == was.build.with_item_at(slot, spare) and not now.has_started
      }
    }

    invariant every each in 0..id { @all[each].has_started or is_up_to_date(@all, @all[each]) }
    invariant if (old self).has_only_in(part, slot) {
      every each in 0..id {
        (old self).is_swapped_to((old @all)[each], @all[each], part, spare)
      }
    }

    if @all[id].has_started or @all[id].build[slot] != part { continue }

    // Its base has had its turn, so this run only needs to name the spare if it named the part, or
    // has it from a run that has started.
    if resolve(@all, @all[id].description)[slot] == part {
      @all[id].description.changes[slot] = :fit(spare)
    }

    @all[id].build[slot] = spare
    altered.push(id)
  }

  altered
}

pub fn Runs.check_not_started(self, id: RunId) {
  if @all[id].has_started { fail Rejection(:started, "{@all[id].name} has started") }
}

pub fn Runs.mark_started(edit self, id: RunId) {
  claim @all == (old @all).with_item_at(id, Run { ..(old @all)[id], has_started: true })

  @all[id].has_started = true
}
