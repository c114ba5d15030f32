// The distance that's been driven, and the marks that trip meters and service countdowns are
// measured from. There's one total, so no meter can drift away from the others.
import bytes { Bytes }

// A distance in units of 1/pulses_per_turn mm. One pulse is then exactly as many ticks as the
// tire's circumference has millimeters, whatever tire is fitted, and nothing has to be rounded.
pub type Ticks = Int where it >= 0

pub type Millimeters = Int where 1 <= it <= 0xffff
pub type PulsesPerTurn = Int where 1 <= it <= 0xffff
pub type Kilometers = Int where 1 <= it <= 0xffff_ffff

pub type Trip = a | b
pub type Service = oil | brakes | inspection

pub type Event =
  | pulses(count: u32)
  | reset(Trip)
  | serviced(Service, next_in: Kilometers)
  | tire(circumference: Millimeters)

pub data Countdown { start: Ticks, interval_km: Kilometers }

// The total can't hold any more distance.
pub data Full {}

pub type Ledger {
  pub readonly pulses_per_turn: PulsesPerTurn,
  pub readonly tire_mm: Millimeters,
  pub readonly total: Ticks = 0,
  pub readonly trip_starts: [Ticks; 2] = [0, 0],
  pub readonly countdowns: [Countdown?; 3] = [none, none, none],
}
  // No meter starts beyond the total.
  claim every start in @trip_starts { start <= @total }
  claim every countdown in @countdowns {
    if countdown is some(running) { running.start <= @total }
  }

pub Ledger is Bytes

pub fn Ledger.new(pulses_per_turn: PulsesPerTurn, tire_mm: Millimeters) -> Ledger {
  Ledger { pulses_per_turn, tire_mm }
}

// The same odometer, but at that reading, with both trips at zero and no countdown.
pub fn Ledger.starting_at(self, meters: Size) -> Ledger {
  claim result.total == meters * 1000 * @pulses_per_turn
  claim result.pulses_per_turn == @pulses_per_turn and result.tire_mm == @tire_mm
  claim every trip: Trip { result.trip_start(trip) == result.total }
  claim every service: Service { result.countdown(service) is none }

  total = meters * @ticks_per_meter()
  Ledger {
    pulses_per_turn: @pulses_per_turn,
    tire_mm: @tire_mm,
    total,
    trip_starts: [total, total],
  }
}

pub fn Ledger.apply(edit self, event: Event) {
  // Pulses add their exact distance on the tire that's fitted, and nothing else moves the total.
  spec driven = if event is :pulses(count) { Int(count) * (old @tire_mm) } else { 0 }
  claim fails == (old @total + driven > Int.max_value())
  claim if succeeds { @total == old @total + driven } else { self == old self }
  claim @pulses_per_turn == old @pulses_per_turn

  // Each other event changes its own setting, and leaves the rest alone.
  claim @tire_mm == if event is :tire(fitted) { fitted } else { old @tire_mm }
  claim every trip: Trip {
    @trip_start(trip) == if event == :reset(trip) { @total } else { (old self).trip_start(trip) }
  }

  claim every service: Service {
    @countdown(service)
      == if event is :serviced(done, interval_km) and done == service {
        some(Countdown { start: @total, interval_km })
      } else {
        (old self).countdown(service)
      }
  }

  match event {
    :pulses(count) => @total = @total.checked_add(Int(count) * @tire_mm) else fail Full {}
    :reset(trip) => @trip_starts[Int(trip)] = @total
    :serviced(service, interval_km) => {
      @countdowns[Int(service)] = Countdown { start: @total, interval_km }
    }
    :tire(circumference) => @tire_mm = circumference
  }
}

pub fn Ledger.trip_start(self, trip: Trip) -> Ticks { @trip_starts[Int(trip)] }

// Returns none until that service has been recorded once.
pub fn Ledger.countdown(self, service: Service) -> Countdown? { @countdowns[Int(service)] }

pub fn Ledger.ticks_per_meter(self) -> Int { 1000 * @pulses_per_turn }

// Whether the two are the same, apart from the distance.
pub spec fn Ledger.has_settings_of(self, other: Ledger) -> Bool {
  @tire_mm == other.tire_mm
    and @trip_starts == other.trip_starts
    and @countdowns == other.countdowns
}

// Names the settings in which the two differ: the tire, and then the rest in the display's order.
pub fn Ledger.changes_from(self, other: Ledger) -> List<Text> {
  claim result.is_empty() == @has_settings_of(other)

  var names = List<Text>()
  if @tire_mm != other.tire_mm { names.push("tire") }
  for trip in Trip.all {
    if @trip_start(trip) != other.trip_start(trip) { names.push("trip_{trip.name}") }
  }

  for service in Service.all {
    if @countdown(service) != other.countdown(service) { names.push(service.name) }
  }

  names
}
