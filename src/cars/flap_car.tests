// A sample car with a flap mounted on its wing, and rules on which parts fit together.

// This ends at revision 9.
pub const parts: List<Str> = [
  "SLOT wing",
  "SLOT flap ON wing",
  "SLOT floor",
  "PART wing-a wing 5",
  "PART wing-b wing 6",
  "PART floor-a floor 20",
  "PART floor-b floor 30 clashes:wing-b",
  "PART flap-a flap 1",
  "PART flap-b flap 2 needs:wing-a",
]

pub const add_base = "RUN base 10 wing=wing-a flap=flap-a floor=floor-a"

pub const fit_base: List<Str> = ["FITTED wing-a", "FITTED flap-a", "FITTED floor-a"]

// The runs base, x and y, each of which comes from the one before. This ends at revision 12.
pub const three_runs: List<Str> =
  parts + [add_base, "RUN x 12 from:base wing=wing-b", "RUN y 8 from:x flap=-"]
