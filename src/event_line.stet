// Reads the events that `run` is given, one on each line.
import ./ledger { Event, Kilometers, Millimeters, Service, Trip }

pub table Problem | message: LogLine {
  unknown_event   | "expected pulses, reset, service or tire"
  bad_pulses      | "expected pulses COUNT, with a count from 0 to 4294967295"
  bad_reset       | "expected reset a, or reset b"
  bad_service     | "expected service oil|brakes|inspection KM, with 1 to 4294967295 km"
  bad_tire        | "expected tire MM, with a circumference from 1 to 65535 mm"
  unfinished      | "it has no newline, so it may have been cut short"
}

// `line` includes its ending. Returns none if it's blank.
pub fn parse(line: [u8]) -> Event? {
  if line.trim().is_empty() { return none }

  // If the sender died while it wrote "tire 2000", "tire 20" would spoil every later kilometer.
  if not line.ends_with("\n") { fail Problem.unfinished }

  text = line.utf8() else fail Problem.unknown_event
  words = text.words().list()
  match words {
    ["pulses", ..] => pulses(words[1..]) else fail Problem.bad_pulses
    ["reset", ..] => reset(words[1..]) else fail Problem.bad_reset
    ["service", ..] => service(words[1..]) else fail Problem.bad_service
    ["tire", ..] => tire(words[1..]) else fail Problem.bad_tire
    else => fail Problem.unknown_event
  }
}

fn pulses(words: [Str]) -> Event? {
  [count] = words else return none
  :pulses(try u32.of(try count.parse_digits(10)))
}

fn reset(words: [Str]) -> Event? {
  [name] = words else return none
  :reset(try Trip.from_name(name))
}

fn service(words: [Str]) -> Event? {
  [name, km] = words else return none
  :serviced(try Service.from_name(name), try Kilometers.of(try km.parse_digits(10)))
}

fn tire(words: [Str]) -> Event? {
  [mm] = words else return none
  :tire(try Millimeters.of(try mm.parse_digits(10)))
}
