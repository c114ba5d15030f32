test parse {
  "pulses 0\n"             => :pulses(0)
  "pulses 4294967295\n"    => :pulses(4_294_967_295)
  " reset\tb \r\n"         => :reset(:b)
  "service brakes 30000\n" => :serviced(:brakes, 30_000)
  "tire 1975\n"            => :tire(1975)
  " \n"                    => none
}

test "a line that isn't exactly an event is refused" {
  expect parse(each("pulse 1\n", "PULSES 1\n", "5\n")) fails :unknown_event
  expect parse([0xff, '\n']) fails :unknown_event
  expect parse(
    "pulses {each("", "-1", "1.5", "1 2", "4294967296", "9".repeat(30))}\n"
  ) fails :bad_pulses
  expect parse(each("reset\n", "reset c\n", "reset a b\n")) fails :bad_reset
  expect parse(
    each("service oil\n", "service oil 0\n", "service wash 5\n", "service oil 15 000\n")
  ) fails :bad_service
  expect parse(each("tire 0\n", "tire 65536\n", "tire\n", "tire 1 975\n")) fails :bad_tire
  expect parse("tire 20") fails :unfinished
}
