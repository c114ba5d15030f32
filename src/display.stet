// What the driver sees. It's worked out from one ledger, and has no state of its own.
import ./ledger { Ledger, Service, Ticks, Trip }

// How many meters the display's last digit stands for.
pub type Step = Int
  where it == 1 or it == 10 or it == 100 or it == 1000, "has to be 1, 10, 100 or 1000"

// Every distance is a number of whole steps. A countdown is negative when the service is overdue.
pub data Display { step: Step, odometer: Int, trips: [Int; 2], countdowns: [Int?; 3] }

// Whether `steps` is that distance rounded down to the display's last digit.
spec fn is_rounded_down(steps: Int, distance: Int, book: Ledger, step: Int) -> Bool {
  step_ticks = step * 1000 * book.pulses_per_turn
  steps * step_ticks <= distance < (steps + 1) * step_ticks
}

fn whole_steps(distance: Ticks, book: Ledger, step: Step) -> Int {
  claim is_rounded_down(result, distance, book, step)

  distance / (step * book.ticks_per_meter())
}

pub fn steps_in(km: ledger.Kilometers, step: Step) -> Int {
  claim result * step == km * 1000

  km * 1000 / step
}

pub fn odometer(book: Ledger, step: Step) -> Int {
  claim result >= 0 and is_rounded_down(result, book.total, book, step)

  whole_steps(book.total, book, step)
}

fn trip_meter(book: Ledger, trip: Trip, step: Step) -> Int {
  claim is_rounded_down(result, book.total - book.trip_start(trip), book, step)
  claim 0 <= result <= odometer(book, step)

  whole_steps(book.total - book.trip_start(trip), book, step)
}

fn until_service(book: Ledger, service: Service, step: Step) -> Int? {
  claim (result is none) == (book.countdown(service) is none)
  claim if result is some(left) and book.countdown(service) is some(since) {
    is_rounded_down(steps_in(since.interval_km, step) - left, book.total - since.start, book, step)
  }

  countdown = try book.countdown(service)
  steps_in(countdown.interval_km, step) - whole_steps(book.total - countdown.start, book, step)
}

pub fn Display.of(book: Ledger, step: Step) -> Display {
  claim result.step == step and result.odometer == odometer(book, step)
  claim every trip: Trip { result.trips[Int(trip)] == trip_meter(book, trip, step) }
  claim every service: Service {
    result.countdowns[Int(service)] == until_service(book, service, step)
  }

  Display {
    step,
    odometer: odometer(book, step),
    trips: [trip_meter(book, :a, step), trip_meter(book, :b, step)],
    countdowns: [
      until_service(book, :oil, step),
      until_service(book, :brakes, step),
      until_service(book, :inspection, step),
    ],
  }
}

// A line such as "odometer=12.3 trip_a=0.4 trip_b=12.3 oil=14987.7", in kilometers.
pub fn Display.line(self) -> Text {
  var line = "odometer={kilometers(@odometer, @step)}"
  for trip in Trip.all {
    line.add(" trip_{trip.name}={kilometers(@trips[Int(trip)], @step)}")
  }

  for service in Service.all {
    if @countdowns[Int(service)] is some(left) {
      line.add(" {service.name}={kilometers(left, @step)}")
    }
  }

  line
}

table decimals(step: Step) -> Int {
  1    => 3
  10   => 2
  100  => 1
  else => 0
}

pub fn kilometers(steps: Int, step: Step) -> Text {
  per_km = 1000 / step
  if per_km == 1 { return "{steps}" }
  sign = if steps < 0 { "-" } else { "" }
  "{sign}{steps.abs() / per_km}.{(steps.abs() % per_km).zero_pad(decimals(step))}"
}

const max_typed_km = 9_999_999

// Reads a typed distance, such as "84211.3", as a number of meters. It can't have more decimals
// than a display with that step.
pub fn parse_kilometers(text: Str, step: Step) -> Size? {
  (whole, rest) = text.cut('.')
  km = try whole.parse_digits_max(10, max_typed_km)
  fraction = rest else return km * 1000
  if not (1 <= fraction.size <= decimals(step)) { return none }
  km * 1000 + try fraction.pad_end(3, '0').parse_digits(10)
}
