test "time that /proc shows late isn't charged again" {
  var meter = Meter()
  expect meter.charge_by_clock(Gain { own: 10, unseen: 0 }, reading: 100) == 90
  expect meter.charge_by_clock(Gain { own: 0, unseen: 90 }, reading: 100) == 0
}

test "time that the clock shows late isn't charged again, and what it misses is still charged" {
  var meter = Meter()
  expect meter.charge_by_clock(Gain { own: 10, unseen: 90 }, reading: 0) == 90
  expect meter.charge_by_clock(Gain { own: 0, unseen: 0 }, reading: 100) == 0
}

test "a sample that's held up after reading the clock leaves nothing unexplained" {
  var meter = Meter()
  meter.follow(reading: 400, stolen: 0, charged: 4400)
  meter.follow(reading: 4800, stolen: 0, charged: 400)
  expect meter.unexplained(stolen: 0) == 0
}

test "what was stolen from other jobs long ago doesn't hide discarded time" {
  var meter = Meter()
  meter.follow(reading: 100, stolen: 9000, charged: 100)
  meter.follow(reading: 2200, stolen: 0, charged: 0)
  expect meter.unexplained(stolen: 0) == 2000
}
