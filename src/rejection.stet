// Why a request was rejected. The client gets "ERR", the reason's name and the detail.

pub type Reason =
  | unknown   // There's no such command.
  | syntax    // An argument is missing, malformed or out of range.
  | missing   // Nothing has that name.
  | exists    // A run already has that name.
  | unlisted  // The run isn't waiting on the list.
  | order     // Something would depend on what was described after it.
  | slot      // A part belongs in another slot.
  | misfit    // A run on the list would have parts that don't fit together.
  | car       // That isn't possible on the car as it stands.
  | started   // The run has started, so it can't be changed. For SWAP, the reference run has
              // started with the broken part, so another has to be chosen first.
  | turn      // It isn't that run's turn.
  | busy      // A run is in progress.
  | used      // It can't be removed, because it's still needed.
  | drift     // These runs would lose their closing drift check.
  | full      // A quota is used up.

pub data Rejection { reason: Reason, detail: Text }

pub fn Rejection.new(reason: Reason, take detail: Text) -> Rejection {
  Rejection { reason, detail }
}
