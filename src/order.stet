// The order of the runs that are waiting for the tunnel, and which of them are pinned.
import server/store
import ./runs { RunId }

pub type Order { pub readonly waiting: List<RunId> = [], pub readonly pinned: List<RunId> = [] }
  // No run is listed twice.
  // allow(slow-guard): A day has at most 500 runs.
  claim every run in @waiting { @waiting.count(each => each == run) == 1 }
  // Only a waiting run has a pin.
  // allow(slow-guard): A day has at most 500 runs.
  claim every run in @pinned { @waiting.has(run) }

pub Order is store.Row

pub fn Order.new() -> Order { Order {} }

// A run is found where it stands in any list that has the same runs as this.
pub proof fn found_in_place(order: Order, runs: [RunId], at: Size) {
  require is_permutation(runs, order.waiting) and at < runs.size
  claim runs.find(runs[at]) == at

  run = runs[at]
  prove runs[..at].count(each => each == run) == 0
}

// The run loses its pin. Does nothing if it isn't waiting.
pub fn Order.remove(edit self, run: RunId) {
  claim @waiting == (old @waiting).filter(each => each != run)
  claim every each: RunId {
    @pinned.has(each) == (each != run and (old @pinned).has(each))
  }

  claim if (old @waiting).first() == run { old @waiting == [run] + @waiting }

  prove if @waiting.first() == run { @waiting.filter(each => each != run) == @waiting[1..] }

  @pinned.retain(each => each != run)
  @waiting.retain(each => each != run)
}

pub fn Order.insert(edit self, position: Size, run: RunId) {
  require position <= @waiting.size and not @waiting.has(run)
  claim @waiting == (old @waiting)[..position] + [run] + (old @waiting)[position..]

  @waiting.insert(position, run)
}

pub fn Order.reorder(edit self, take waiting: List<RunId>) {
  proved require is_permutation(waiting, @waiting)

  @waiting = waiting
}

pub fn Order.set_pin(edit self, run: RunId, is_pinned: Bool) {
  require @waiting.has(run)
  claim @waiting == old @waiting
  claim every each: RunId {
    @pinned.has(each) == if each == run { is_pinned } else { (old @pinned).has(each) }
  }

  if is_pinned { @pinned.push_unique(run) } else { @pinned.retain(each => each != run) }
}
