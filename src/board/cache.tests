import sim

test "a new version takes memory only for the lines that changed" {
  var lines = List.filled_by(100, at => "{at}".pad_end(5_000, '_'))
  previous = share_lines([], lines)
  lines[7] = "changed"

  var next = List<Frozen<Text>>()
  expect sim.bytes_allocated(() => { next = share_lines(previous, lines) }) < 5_000
  expect next.map(line => line.value) == lines
}
