test "a day has room for 2,000 rows" {
  row = Row { run: 0, minutes: 1, build: bare_car, baseline: none, reference: bare_car }
  var tunnel = Tunnel { started: List.filled(1_999, row) }
  tunnel.start(row, Moment.epoch())
  tunnel.finish()
  expect tunnel.start(row, Moment.epoch()) fails Rejection { reason: :full, .. }
}
