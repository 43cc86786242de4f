// The order of the runs that are waiting for the tunnel.
import server/store
import ./runs { RunId }

pub type Order { pub readonly waiting: List<RunId> = [] }
  // No run is listed twice.
  // allow(slow-guard): A day has at most 500 runs.
  claim every run in @waiting { @waiting.count(each => each == run) == 1 }

pub Order is store.Row

pub fn Order.new() -> Order { Order {} }

// Does nothing if the run isn't waiting.
pub fn Order.remove(edit self, run: RunId) {
  claim @waiting == (old @waiting).filter(each => each != run)
  claim if (old @waiting).first() == run { old @waiting == [run] + @waiting }

  prove if @waiting.first() == run { @waiting.filter(each => each != run) == @waiting[1..] }

  @waiting.retain(each => each != run)
}

pub fn Order.insert(edit self, position: Size, run: RunId) {
  require position <= @waiting.size and not @waiting.has(run)
  claim @waiting == (old @waiting)[..position] + [run] + (old @waiting)[position..]

  @waiting.insert(position, run)
}
