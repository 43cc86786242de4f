// A sample car whose floor takes much longer to change than its wing, so that the order matters.
// A run is named after its parts, so fb has floor-b, and fb-wc has wing-c too.

// This ends at revision 6.
pub const parts: List<Str> = [
  "SLOT floor",
  "SLOT wing",
  "PART floor-a floor 20",
  "PART floor-b floor 20",
  "PART wing-a wing 2",
  "PART wing-b wing 2",
]

pub const add_base = "RUN base 10 floor=floor-a wing=wing-a"
pub const add_bsae = "RUN bsae 10 floor=floor-b"  // A mistyped first run.
pub const add_fb = "RUN fb 10 from:base floor=floor-b"

pub const fit_base: List<Str> = ["FITTED floor-a", "FITTED wing-a"]

// Runs in the order that they were thought of. This ends at revision 13.
pub const typed_day: List<Str> = parts + [
  "PART wing-c wing 3",
  add_base,
  add_fb,
  "RUN wb 10 from:base wing=wing-b",
  "RUN fb-wb 10 from:fb wing=wing-b",
  "RUN wc 10 from:base wing=wing-c",
  "RUN fb-wc 10 from:fb wing=wing-c",
]

// Three of these runs have wing-a, for which there's a spare. This ends at revision 11.
pub const day_with_spare: List<Str> = parts + [
  "PART spare wing 3",
  add_base,
  add_fb,
  "RUN wb 10 from:base wing=wing-b",
  "RUN back 10 from:wb wing=wing-a",
]
