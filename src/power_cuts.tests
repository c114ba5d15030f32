// Drives a keeper through power cuts and failing slots, beside a plain model of the car.
import file_details
import io
import system { FakeDisk, FakeLog }
import ./device { FakeDevice, Vehicle, file_name, saved_pages, start }
import ./display { Display }
import ./keeper { Keeper }
import ./ledger { Event }
import ./page_cache { PageCache }
import ./record

with Fs, Disk, FileInfo, FileControl = FakeDisk.new(),
  PageCache = FakeDevice {},
  Log = FakeLog.new()

// With seven pulses to a turn, a pulse is hardly ever a whole number of millimeters. The model
// counts in sevenths of one, and runs each meter by itself.
const vehicle = Vehicle { life_km: 5, pulses_per_turn: 7, tire_mm: 1999 }
const step_length = 100 * 1000 * 7

data Car { tire: Int = 1999, odometer: Int = 0, trips: [Int; 2] = [0, 0], since_oil: Int? = none }

fn Car.after(self, event: Event) -> Car {
  var car = copy self
  match event {
    :pulses(count) => {
      distance = Int(count) * @tire
      car.odometer += distance
      for edit trip in car.trips { trip += distance }
      car.since_oil = @since_oil.map(since => since + distance)
    }
    :reset(trip) => car.trips[Int(trip)] = 0
    :serviced(_, _) => car.since_oil = 0
    :tire(circumference) => car.tire = circumference
  }

  car
}

fn Car.display(self) -> Display {
  Display {
    step: 100,
    odometer: @odometer / step_length,
    trips: [@trips[0] / step_length, @trips[1] / step_length],
    countdowns: [@since_oil.map(since => 10 - since / step_length), none, none],
  }
}

table Action | event: Event {
  creep      | :pulses(101)
  drive      | :pulses(400)
  reset_a    | :reset(:a)
  reset_b    | :reset(:b)
  change_oil | :serviced(:oil, 1)
  big_tire   | :tire(2311)
  small_tire | :tire(1801)
}

// A record takes two writes and two syncs, and a failed slot makes that three records.
type Changes = Int where 0 <= it <= 12

type ChangeOfRecord = Int where 0 <= it < 4

// What goes wrong while an event is handled. After a power cut, `second_cut` comes during the start
// that repairs the file. A seed chooses how an unsynced write is torn.
data Mishap {
  io_error: ChangeOfRecord? = none,
  power_cut: PowerCut? = none,
  second_cut: PowerCut? = none,
}

data PowerCut { after: Changes, seed: u8 }
type Story = List<(Action, Mishap)> where it.size <= 24

// The state that the file holds.
fn saved_car() -> Car {
  book = record.restore(saved_pages()).record.ledger
  Car {
    tire: book.tire_mm,
    odometer: book.total,
    trips: [book.total - book.trip_start(:a), book.total - book.trip_start(:b)],
    since_oil: book.countdown(:oil).map(countdown => book.total - countdown.start),
  }
}

// Returns the keeper that's running afterward.
fn handle_with(mishap: Mishap, take running: Keeper, event: Event) -> Keeper {
  if mishap.io_error is some(change) and running.wear.slots_in_service() > 2 {
    Fs.failing_changes = [change]
  }

  if mishap.power_cut is some(cut) { Fs.power_loss_after = cut.after }
  running.handle(event) catch _ { expect mishap.power_cut is not none }
  Fs.failing_changes = []

  cut = mishap.power_cut else return running
  Disk.restart(Int(cut.seed))
  if mishap.second_cut is some(second) {
    Fs.power_loss_after = second.after
    _ = start() catch _ {}
    Disk.restart(Int(second.seed))
  }

  start()
}

// Tries every set of pages, and returns one whose loss would have a start show less than `shown`.
fn find_unnoticed_loss(shown: Int) -> List<Int>? {
  whole = saved_pages()
  for choice in 0..(1 << whole.size) {
    var pages = copy whole, lost = List<Int>()
    for page in 0..whole.size {
      if ((choice >> page) & 1) == 1 {
        pages[page] = none
        lost.push(page)
      }
    }

    restored = record.restore(pages) catch _ { continue }
    if restored.record.ledger.total / step_length < shown { return lost }
  }

  none
}

test "whatever fails, the display is a state that the car was in, and it never goes back" (
  story: Story,
) {
  var running = vehicle.install(5, 1000), car = Car {}

  // The car's states, from the one that's saved onward.
  var history: List<Car> = [car]
  for (action, mishap) in story {
    shown = running.reading()
    driven_before = car.odometer
    car = car.after(action.event)
    history.push(car)
    running = handle_with(mishap, running, action.event)

    saved = saved_car()
    expect running.display() == saved.display() and running.reading() >= shown
    position = history.find(saved) else panic("the car was never in the saved state")
    history.remove_range(0, position)
    if mishap.power_cut is none {
      expect car.odometer - saved.odometer < step_length
    } else {
      expect driven_before - saved.odometer < step_length
      (car, history) = (saved, [saved])
    }
  }

  shown = running.display()
  Disk.restart(0)
  expect start().display() == shown
  expect find_unnoticed_loss(shown.odometer) is none
}

fn cut_after(changes: Changes, seed: Int) -> Mishap {
  Mishap { power_cut: PowerCut { after: changes, seed: u8(seed) } }
}

test "a slot that was torn in one copy isn't torn in the other a lap later" {
  var running = vehicle.install(5, 1000)
  seed = each(1..24)

  // The first cut comes before the second copy's sync, and the other before the first copy's.
  running = handle_with(cut_after(3, seed), running, :pulses(400))
  while running.wear.slot != 4 { running.handle(:pulses(400)) }
  shown = running.reading()
  running = handle_with(cut_after(1, seed), running, :pulses(400))
  expect running.reading() >= shown and running.wear.retired() == []
}

test "whichever pages are lost after an interrupted save, a start shows no less or refuses" {
  var running = vehicle.install(5, 1000)
  for _ in 0..6 { running.handle(:pulses(400)) }
  mishap = Mishap {
    io_error: each(none, some(1), some(3)),
    power_cut: PowerCut { after: each(1..=8), seed: 0 },
    second_cut: each(none, some(4), some(6)).map(after => PowerCut { after, seed: 0 }),
  }

  running = handle_with(mishap, running, :pulses(400))
  expect find_unnoticed_loss(running.reading()) is none
}

// Starts while that page can't be read. Unless the start writes it, it then recovers.
fn start_without(page: Int) -> Keeper {
  at = page * record.page_size
  whole = Fs.files[file_name][at + 5]
  Fs.files[file_name][at + 5] = ~whole
  earlier_writes = Disk.write_at.calls.size
  running = start()
  if not Disk.write_at.calls[earlier_writes..].any(call => call.args.at == at) {
    Fs.files[file_name][at + 5] = whole
  }

  running
}

test "a half-written record isn't trusted because its other page failed to read" {
  var running = vehicle.install(5, 1000)
  running.handle(:pulses(400))
  Fs.power_loss_after = 2
  expect running.handle(:pulses(400)) fails io.Error { .. }
  Disk.restart(0)
  expect find_unnoticed_loss(start_without(1).reading()) is none
}

test "whichever page fails to read after an interrupted save, no later loss goes unnoticed" {
  var running = vehicle.install(5, 1000)
  running.handle(:pulses(400))
  Fs.failing_changes = each<List<Int>>([], [1], [3])
  Fs.power_loss_after = each(1..=8)
  running.handle(:pulses(400)) catch io.Error(_) {}
  Fs.failing_changes = []
  Disk.restart(0)

  // Another start may have got through the first record of its repair.
  if each(false, true) {
    Fs.power_loss_after = 6
    _ = start() catch io.Error(_) {}
    Disk.restart(0)
  }

  expect find_unnoticed_loss(start_without(each(0..10)).reading()) is none
}

// Leaves a record in slot 1 that the keeper has never seen, and has it retire that slot.
fn overlook_a_record() -> Keeper {
  var running = vehicle.install(5, 1000)
  running.handle(:pulses(400))
  Fs.power_loss_after = 2
  expect running.handle(:pulses(400)) fails io.Error { .. }
  Disk.restart(0)

  running = start_without(6)
  Disk.write_at.answer_next(:failed(:other))
  running.handle(:serviced(:oil, 1))
  expect running.reading() == 1 and running.wear.retired() == [1]
  running
}

test "a record that a start overlooked doesn't hide the loss of a later one" {
  var running = overlook_a_record()
  running.handle(:pulses(800))
  expect find_unnoticed_loss(running.reading()) is none
}

type Actions = List<Action> where it.size <= 8

test "whatever follows a record that a start overlooked, no loss goes unnoticed" (
  actions: Actions,
) {
  var running = overlook_a_record()
  for action in actions { running.handle(action.event) }
  expect find_unnoticed_loss(running.reading()) is none
}

test "a slot's last good copy isn't torn because it failed to read" {
  var running = vehicle.install(5, 1000)
  seed = each(182, 1, 2, 3, 4, 5, 6, 7)
  running = handle_with(cut_after(1, seed), running, :pulses(400))
  shown = running.reading()
  running = handle_with(Mishap { ..cut_after(0, seed), io_error: 0 }, running, :pulses(400))
  expect running.reading() >= shown and running.wear.retired() == []
}

// Each entry lets that many writes and syncs through, and then fails one. A start makes two syncs,
// and then a record takes four changes.
type IoErrors = List<Gap> where it.size <= 3
type Gap = Int where 0 <= it < 6

// One step of the odometer, and the start that follows if the run ends there.
data Leg { errors: IoErrors, power_cut: PowerCut?, errors_at_start: IoErrors }
type Life = List<Leg> where it.size <= 8
type FewSlots = Int where 2 <= it <= 4
type FewWrites = Int where 2 <= it <= 3

// A start gives up if it can't sync the file before it reads, and the next one then has to work.
fn start_with(errors: IoErrors) -> Keeper {
  Fs.failing_changes = errors.map(gap => gap)
  start() catch io.Error(_) {
    expect errors.first() is some(0 | 1)
    start_with([])
  }
}

test "to the end of the storage's life, no loss of pages lowers the reading unnoticed" (
  slots: FewSlots,
  endurance: FewWrites,
  life: Life,
) {
  var running = vehicle.install(slots, endurance), shown = 0
  for leg in life {
    Fs.failing_changes = leg.errors.map(gap => gap)
    if leg.power_cut is some(cut) { Fs.power_loss_after = cut.after }
    var has_ended = leg.power_cut is not none
    {
      running.handle(:pulses(400))
      shown = running.reading()
    } catch _ {
      has_ended = true
    }

    if has_ended {
      Disk.restart(Int(leg.power_cut?.seed else 0))
      running = start_with(leg.errors_at_start) catch _ {
        // No page was lost, so all that it may refuse is a reading that nobody has seen.
        Disk.drop_cache()
        expect record.restore(saved_pages()).record.reading() > shown
        return
      }

      expect running.reading() >= shown
      shown = running.reading()
    }

    Disk.drop_cache()
    expect find_unnoticed_loss(shown) is none
  }
}

test "the last write isn't enough to repair a half-written record" {
  var running = vehicle.install(3, 3)
  running.handle(:pulses(400))

  // Slot 1 fails, and the power is cut while its record is being written for the second time.
  mishap = Mishap { ..cut_after(7, 0), io_error: 0 }
  expect handle_with(mishap, running, :pulses(400)) fails keeper.Unfinished { .. }
  expect start() fails keeper.Unfinished { .. }
}

test "wherever a power cut follows three failures in a row, no loss of pages goes unnoticed" {
  var running = vehicle.install(5, each(3, 1000))
  for _ in 0..each(1, 3) { running.handle(:pulses(400)) }
  shown = running.reading()
  (Fs.failing_syncs, Fs.false_sync_failures) = (3, each(0, 3))
  running = handle_with(cut_after(each(6..=12), 0), running, :pulses(400))
  expect running.reading() >= shown and running.wear.retired() == []
  expect find_unnoticed_loss(running.reading()) is none
}

test "after three failures in a row, no loss of pages goes unnoticed, down to the last write" {
  var running = vehicle.install(5, 3)
  for _ in 0..each(0..=6) { running.handle(:pulses(400)) }
  (Fs.failing_syncs, Fs.false_sync_failures) = (3, each(0, 3))
  while running.wear.writes_left() > 0 {
    running.handle(:pulses(400))
    expect find_unnoticed_loss(running.reading()) is none
  }
}

test "wherever a save was cut short, a read-only start shows no reading that could go back" {
  var running = vehicle.install(5, 1000)
  for _ in 0..each(1, 6) { running.handle(:pulses(400)) }
  shown = running.reading()
  Fs.failing_changes = each<List<Int>>([], [1], [3])
  Fs.power_loss_after = each(0..=10)
  running.handle(:pulses(400)) catch _ {}
  Fs.failing_changes = []
  Disk.restart(each(0..3))

  file_details.chmod(file_name, 0o444)
  before = saved_pages()
  reading = start().reading() catch _ {
    // All that it may hold back is a reading that nobody has seen.
    expect record.restore(before).record.reading() > shown
    return
  }

  expect reading >= shown and saved_pages() == before and find_unnoticed_loss(reading) is none
}
