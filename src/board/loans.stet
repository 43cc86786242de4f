// A client only borrows its view, so that the memory can be taken back from one that stops reading.
// Nothing but the cache and the ledger holds a Snapshot across a wait, so one is freed as soon as
// it has left both.
import tasks
import server/config
import server/listener
import ../protocol { View }
import ./cache { Cache, Snapshot, Stamp }

// Views leave this much memory free. It's enough for one more of the largest, and for commands.
const headroom = 40 << 20

// When memory is short, a client that has read nothing for this long loses an out-of-date view.
const stall_limit = 2s

// Woken whenever the views may have changed, or there may be room for a new one.
pub const changed = tasks.Notify.new()

// ## Borrowing

// One client's use of one version of a view, which has `size` lines.
pub unique type Loan { id: Int, pub readonly stamp: Stamp, pub readonly size: Size }
  cleanup Loans.give_back(id)

// Waits until the view is ready, and borrows it as it then is.
pub fn borrow(view: View) -> Loan {
  if not changed.wait_until(forever, () => is_ready(view)) { fail listener.EndReason.draining }

  Loans.lend(cache.up_to_date(view), Clock.monotonic())
}

// Returns a line to send, and renews the loan. A reply can't be finished once its view has been
// taken back, so that ends the connection.
pub fn Loan.line(self, at: Size) -> Text {
  snapshot = Loans.renew(@id, Clock.monotonic()) else fail listener.EndReason.aborted
  snapshot.lines[at].value
}

// Returns none if the view has been taken back. This doesn't renew the loan.
internal fn Loan.snapshot(self) -> Frozen<Snapshot>? { Loans.look_up(@id) }

// ## When memory is short

fn is_memory_short() -> Bool { not config.has_memory_for_growth(headroom) }

// A large view isn't worked out afresh until the old ones are back.
internal fn is_ready(view: View) -> Bool {
  view is :garage
    or cache.is_up_to_date(view)
    or not (is_memory_short() and Loans.is_lending_old(Cache.stamps()))
}

internal fn recall_if_memory_is_short() {
  if is_memory_short() { Loans.recall(Cache.stamps(), Clock.monotonic()) }
}

// ## The ledger

pub shared port Loans = Ledger { lend, look_up, renew, give_back, is_lending_old, recall }

// The client behind each Loan, by its id.
pub type Ledger { borrowers: Map<Int, Borrower> = Map(), last_id: Int = 0 }

data Borrower { snapshot: Frozen<Snapshot>, last_read: MonotonicTime }

pub fn Ledger.new() -> Ledger { Ledger {} }

fn Ledger.lend(edit self, snapshot: Frozen<Snapshot>, now: MonotonicTime) -> Loan {
  @last_id += 1
  @borrowers[@last_id] = Borrower { snapshot, last_read: now }
  Loan { id: @last_id, stamp: snapshot.stamp, size: snapshot.lines.size }
}

fn Ledger.look_up(self, id: Int) -> Frozen<Snapshot>? { @borrowers.get(id)?.snapshot }

// As `look_up`, but this also marks the client as still reading. That's all that `recall` has to
// tell a slow client from one that has stopped, so each line that's sent has to come through here.
fn Ledger.renew(edit self, id: Int, now: MonotonicTime) -> Frozen<Snapshot>? {
  edit borrower = @borrowers.get(id) else return none
  borrower.last_read = now
  borrower.snapshot
}

fn Ledger.give_back(edit self, id: Int) { _ = @borrowers.swap_remove(id) }

// An old version is one that the cache has replaced, and so only its borrowers keep in memory.
fn Borrower.has_old(self, cached: Map<View, Stamp>) -> Bool {
  cached.get(@snapshot.view) != @snapshot.stamp
}

fn Ledger.is_lending_old(self, cached: Map<View, Stamp>) -> Bool {
  @borrowers.any((_, borrower) => borrower.has_old(cached))
}

// Takes old versions back from the clients that haven't renewed them lately.
fn Ledger.recall(edit self, cached: Map<View, Stamp>, now: MonotonicTime) {
  @borrowers.retain((_, each) => not each.has_old(cached) or now - each.last_read < stall_limit)
}
