import ./ledger { Event }

// Each pulse is one meter.
fn line_after(events: [Event]) -> Text {
  var book = Ledger.new(2, 2000)
  for event in events { book.apply(event) }
  Display.of(book, 100).line()
}

test "the display never shows distance that hasn't been driven" {
  expect line_after([:pulses(99)]) == "odometer=0.0 trip_a=0.0 trip_b=0.0"
  expect line_after([:pulses(100)]) == "odometer=0.1 trip_a=0.1 trip_b=0.1"
}

test "a trip is measured from the exact point of its reset" {
  expect line_after([:pulses(150), :reset(:a), :pulses(99)]) == "odometer=0.2 trip_a=0.0 trip_b=0.2"
  expect line_after([:pulses(150), :reset(:a), :pulses(100)])
    == "odometer=0.2 trip_a=0.1 trip_b=0.2"
}

test "a countdown falls as the trip rises, and goes below zero when it's overdue" {
  expect line_after([:serviced(:oil, 1), :serviced(:inspection, 5), :pulses(1150)])
    == "odometer=1.1 trip_a=1.1 trip_b=1.1 oil=-0.1 inspection=3.9"
}

test kilometers {
  0, 1000   => "0"
  -12, 1000 => "-12"
  1205, 100 => "120.5"
  1205, 10  => "12.05"
  5, 1      => "0.005"
  -5, 10    => "-0.05"
}

test parse_kilometers {
  "0", 100                       => 0
  "84211", 100                   => 84_211_000
  "84211.3", 100                 => 84_211_300
  "1.5", 1                       => 1500
  "1.05", 10                     => 1050
  "9999999.999", 1               => 9_999_999_999
  "000000000000000000000007", 10 => 7000
  "10000000", 1000               => none
  "99999999999999999999", 1000   => none
  "1.0", 1000                    => none
  "1.50", 100                    => none
}

test "a typed distance is only digits and a point between them" {
  text = each(
    "",
    ".",
    "5.",
    ".5",
    "-0",
    "+5",
    "5.-1",
    "5.+1",
    "1.2.3",
    "1,5",
    "1e3",
    "1_0",
    " 5",
    "5. ",
    "٥",
  )
  expect parse_kilometers(text, 1) is none
}

test "a typed distance reads back from the display" (meters: u32) {
  step = each(1, 10, 100, 1000)
  steps = Int(meters) / step
  expect parse_kilometers(kilometers(steps, step), step) == steps * step
}
