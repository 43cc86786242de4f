// One turn in the tunnel, which is one row of the sheet.
import ./builds { Build }
import ./runs { RunId, Runs }
import ./terms { Minutes }

// A row holds its own copy of the build, so once it has started, no edit can reach it.
pub data Row {
  run: RunId,
  repeat: Int? = none,  // If the server inserted this row, which of the day's repeats it is.
  minutes: Minutes,
  build: Build,
}

// What clients call this row.
pub fn Row.label(self, runs: Runs) -> Text {
  name = runs.all[@run].name
  if @repeat is some(number) { "{name}#{number}" } else { name }
}
