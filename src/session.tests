// Runs a session with a display that takes its time, which main.tests' machine doesn't have.
import net
import sim
import system { FakeDisk, FakeLog, FakeStdin }
import ./device { FakeDevice, Vehicle, saved_pages }
import ./page_cache { PageCache }
import ./reports { Reports }

// How long the display takes over one line.
table Pace | time: Duration {
  prompt   | 0s
  slow     | 950ms
  late     | 1050ms
  stuck    | 1m
}

// It's prompt once `paces` is used up.
shared type FakeDisplay { paces: List<Pace> = [], lines: List<Text> = [], goes_at: Int? = none }

FakeDisplay is Stdout {
  fn write(self, _data: [u8]) { panic("this would block the whole program") }

  fn flush(self) -> Stdout.flush { :done }

  fn write_unbuffered(edit self, data: [u8], _more_ms: Int) -> Stdout.write_unbuffered {
    if @paces.get(@lines.size) is some(pace) { Sim.delay(pace.time.ms()) }
    if @goes_at == @lines.size { return :failed(:closed) }
    @lines.push(data.utf8_lossy())
    :done
  }
}

// The log is a fake, so no report ever waits.
shared type FakeReports {}

FakeReports is Reports {
  fn awaited(self) -> (net.ConnId, List<u8>)? { none }

  fn finish_wait(self, _taken: Size) {}
}

with Fs, Disk, FileInfo, FileControl = FakeDisk.new(),
  PageCache = FakeDevice {},
  Log = FakeLog.new(),
  Reports = FakeReports {},
  Signals = sockets.FakeSignals.new(),
  Stdin = FakeStdin.new(""),
  Stdout = FakeDisplay {}

const step = "pulses 100\n"

// Runs a new odometer, and tells it to stop once `scene` returns.
fn run_during(scene: concurrent fn()) {
  var drive = Session.new(Vehicle { life_km: 10 }.install(3, 1000))
  sockets.receive_signals([:pwr], warnings => tasks.cancel_when(() => drive.run(warnings), scene))
}

fn saved_reading() -> Int? { saved_pages().filter_map(page => page?.reading()).max() }

fn line_at(steps: Int) -> Text {
  km = "{steps / 10}.{steps % 10}"
  "odometer={km} trip_a={km} trip_b={km}\n"
}

type Paces = List<Pace> where it.size <= 8
type Steps = Int where 0 <= it <= 8

test "whatever the display's pace, no line costs over a second, and it gets the newest reading" (
  paces: Paces,
  steps: Steps,
) {
  Stdout.paces = paces
  Stdin.input = copy step.repeat(steps).bytes
  Stdin.after(1h, step.repeat(3))
  run_during(() => {
    var allowed = 200ms
    for pace in paces { allowed += min(pace.time, 1s) }
    _ = tasks.sleep(allowed)
    expect saved_reading() == steps

    _ = tasks.sleep(10m)
    expect Stdout.lines.last() == line_at(steps)
    Stdout.paces = []
    _ = tasks.sleep(2h)
  })

  // It only misses readings while it's behind.
  every_line = List.filled_by(steps + 4, at => line_at(at))
  kept_up = paces.find_where(pace => pace.time > 1s) else every_line.size
  expect Stdout.lines == every_line.filter(line => Stdout.lines.has(line))
  expect Stdout.lines.first_items(kept_up) == every_line.first_items(kept_up)
  expect Stdout.lines.last_items(4) == every_line.last_items(4)
}

test "at the end of the input, the run saves, and then waits for a stuck display" {
  Stdout.paces = [:stuck]
  Stdin.input = copy step.repeat(5).bytes
  run_during(() => {
    _ = tasks.sleep(2s)
    expect saved_reading() == 5
    _ = tasks.sleep(forever)
  })

  expect Stdout.lines == [line_at(0), line_at(5)]
}

test "a stop saves all that was sent, and gives up on a stuck display after five seconds" {
  Stdout.paces = [:stuck]
  (Stdin.input, Stdin.stays_open) = (copy step.repeat(5).bytes, each(false, true))
  began = Clock.monotonic()
  expect run_during(() => { _ = tasks.sleep(100ms) }) fails io.Error { reason: :canceled, .. }
  expect saved_reading() == 5 and 5100ms <= Clock.monotonic() - began < 5200ms
}

test "a stuck display that then goes ends the run, even if no event follows" {
  (Stdout.paces, Stdout.goes_at) = ([:stuck], 0)
  (Stdin.input, Stdin.stays_open) = (copy step.repeat(5).bytes, true)
  expect run_during(() => { _ = tasks.sleep(forever) }) fails io.Error { reason: :closed, .. }
  expect saved_reading() == 5
}
