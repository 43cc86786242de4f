// Reads the sheet as a client would, so that a test can check just one part of it.
import ./state { State }
import ./views

pub data Sheet {
  left: Int,
  reference: Text,  // Its name and its interval, as in "base every:4".
  lines: List<SheetLine>,
}

// The line for a row, or for a dropped run.
pub data SheetLine { status: Text, label: Text, text: Text }

pub fn sheet_of(state: State) -> Sheet { read_sheet(views.show(state, :sheet, Clock.now())) }

// Reads a connection's reply to SHOW.
pub fn sheet_in(reply: Str) -> Sheet { read_sheet(reply.lines()[1..].map(line => Text(line))) }

fn read_sheet(lines: [Text]) -> Sheet {
  Sheet {
    left: lines[0].strip_prefix("left ")?.to_int() else panic("the sheet has no time left"),
    reference: lines[1].strip_prefix("reference ") else panic("the sheet has no reference"),
    lines: lines[2..].map(text => {
      words = text.words().list()
      SheetLine { status: words[0], label: words[1], text }
    }),
  }
}

fn Sheet.labels_where(self, is_wanted: fn(SheetLine) -> Bool) -> Text {
  @lines.filter(is_wanted).map(line => line.label).join(" ")
}

pub fn Sheet.labels(self) -> Text { @labels_where(_ => true) }

pub fn Sheet.waiting(self) -> Text { @labels_where(line => line.status == "waiting") }

pub fn Sheet.running(self) -> Text { @labels_where(line => line.status == "running") }

pub fn Sheet.done(self) -> Text { @labels_where(line => line.status == "done") }

pub fn Sheet.pinned(self) -> Text { @labels_where(line => line.text.ends_with(" pinned")) }

pub fn Sheet.line(self, label: Str) -> Text {
  @lines.first_where(line => line.label == label)?.text else panic("the sheet has no such row")
}

// A row's comparison and its drift pair, as in "against:base drift:base,base#1".
pub fn Sheet.pairs(self, label: Str) -> Text {
  line = @line(label)
  line.words().filter(word => word.starts_with("against:") or word.starts_with("drift:")).join(" ")
}
