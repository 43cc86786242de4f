// The stored data. Everything that a client is shown is worked out from it.
import server/saved_state
import server/store
import ./catalog { Catalog }
import ./order { Order }
import ./reference { Reference }
import ./runs { keeps_started, Runs }
import ./soundness { is_sound }
import ./tunnel { keeps_record, Tunnel }

// Each field is saved whole, since quotas keep it small.
pub type State {
  pub revision: Int = 0,  // How many commands have been carried out.
  pub catalog: Catalog = Catalog.new(),
  pub runs: Runs = Runs.new(),
  pub order: Order = Order.new(),
  pub reference: Reference = Reference.new(),
  pub tunnel: Tunnel = Tunnel.new(),
}

pub State is store.Tables

pub const database = saved_state.Database<State>.new()

pub fn State.new() -> State { State {} }

pub State is saved_state.Stored {
  // These are proved of every change that's saved, and never run. The other rules are claims on the
  // fields' types.
  fn rules(before: State, after: State, edit _tx: saved_state.Tx) {
    proved require if is_sound(before) { is_sound(after) }

    // A run that has started stays as it is until the whole day is cleared.
    proved require after.runs.all.is_empty()
      or (keeps_started(before.runs, after.runs) and keeps_record(before.tunnel, after.tunnel))

    // The mirrors and their cache tell that something has changed only by the revision.
    proved require after.revision > before.revision
  }
}
