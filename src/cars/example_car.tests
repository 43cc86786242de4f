// The car and the runs of README.md's first example, on days when a drift check is owed.

const day: List<Str> = [
  "SLOT wing",
  "SLOT flap ON wing",
  "PART wing-a wing 5",
  "PART wing-b wing 6",
  "PART flap-a flap 1",
  "PART flap-b flap 2 needs:wing-a",
  "RUN base 10 wing=wing-a flap=flap-a",
  "RUN big-flap 8 from:base flap=flap-b",
  "RUN new-wing 12 from:base wing=wing-b",
]

const fit_base: List<Str> = ["FITTED wing-a", "FITTED flap-a"]

const run_big_flap: List<Str> = [
  "REMOVED flap-a", "FITTED flap-b", "START big-flap", "FINISH big-flap",
]

// This ends at revision 17, with base and big-flap done, and new-wing waiting.
pub const morning: List<Str> = day + fit_base + ["START base", "FINISH base"] + run_big_flap

// As in the morning, but base is measured by a repeat, so it can still be edited. Revision 18.
pub const morning_on_a_repeat: List<Str> =
  day + ["DROP base"] + fit_base + ["START base#1", "FINISH base#1"] + run_big_flap
