test "a pulse that isn't a whole number of millimeters is carried exactly" {
  var ledger = Ledger.new(48, 1999)
  for _ in 0..48_000 { ledger.apply(:pulses(1)) }
  expect ledger.total == 1999 * ledger.ticks_per_meter()
}

test "a tire change applies only to later pulses, even partway through a turn" {
  var ledger = Ledger.new(3, 2000)
  ledger.apply(:pulses(1))
  ledger.apply(:tire(500))
  ledger.apply(:pulses(2))

  // A third of 2 m and two thirds of 0.5 m.
  expect ledger.total == ledger.ticks_per_meter()
}

test "a reset or a service marks the total, and leaves the other meters alone" {
  var ledger = Ledger.new(1, 1000)
  ledger.apply(:pulses(7))
  ledger.apply(:reset(:b))
  ledger.apply(:serviced(:brakes, 30_000))
  expect ledger.trip_start(:a) == 0 and ledger.trip_start(:b) == 7000
  expect ledger.countdown(:brakes) == Countdown { start: 7000, interval_km: 30_000 }
  expect ledger.countdown(:oil) is none
}

test "a full total refuses more pulses, and doesn't wrap" {
  var ledger = Ledger { pulses_per_turn: 1, tire_mm: 2, total: Int.max_value() - 2 }
  ledger.apply(:pulses(1))
  expect ledger.apply(:pulses(1)) fails Full {}
  expect ledger.total == Int.max_value()
}
