// One turn in the tunnel, which is one row of the sheet.
import ./builds { Build, PartId }
import ./runs { RunId, Runs }
import ./terms { Minutes }

// A row holds its own copies of builds, so once it has started, no edit can reach them.
pub data Row {
  run: RunId,
  repeat: Int? = none,  // If the server inserted this row, which of the day's repeats it is.
  minutes: Minutes,
  build: Build,
  baseline: Build?,  // The build that this one came from, if it came from a run.
  reference: Build,  // The reference car's build.
}

// What clients call this row.
pub fn Row.label(self, runs: Runs) -> Text {
  name = runs.all[@run].name
  if @repeat is some(number) { "{name}#{number}" } else { name }
}

pub fn Row.has_part(self, part: PartId) -> Bool {
  @build.has(part) or @reference.has(part) or (@baseline is some(build) and build.has(part))
}
