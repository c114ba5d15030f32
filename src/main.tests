// A simulated machine that runs the real main, and the helpers that the tests in commands/ share.
import glue
import grants
import sim
import server/scenarios {
  CommandResult, HostProcess, main_host, power_loss, read_file_bytes, run_command, set_disk_fault,
  start_command, wait, write_file,
}

pub shared type FakePageCache { pub failing_call: Text? = none }

fn FakePageCache.check_call(self, call: Str) {
  if @failing_call == call or sim.should_fail(call) {
    fail glue.LibraryError { message: "no access" }
  }
}

pub FakePageCache is PageCache {
  fn attach(self, _file: grants.Readable) { @check_call("attach") }

  fn evict(self) {
    @check_call("evict")
    main_host().edit_disk(disk => disk.drop_cache())
  }
}

with scenarios, PageCache = FakePageCache {}

pub fn on_empty_machine(scene: fn()) {
  scenarios.run(main, autostart: false, other_programs: _ => main(), scene)
}

// Each pulse is one meter.
pub const init_small = "init car --tire-mm 2000 --pulses-per-turn 2 --slots 3 --life-km 10"

// Each pulse is one meter, until the tire is changed.
pub const init_car = "init car --tire-mm 2000 --pulses-per-turn 2"

pub fn with_small_odometer(scene: fn()) {
  on_empty_machine(() => {
    expect run_command(init_small) == CommandResult {}
    scene()
  })
}

pub fn drive(events: Str) -> CommandResult { run_command("run car", input: events) }

// Starts a run, and drives 60 m, which is too little to move the display.
pub fn start_short_drive(meters: Int = 60) -> HostProcess {
  process = start_command("run car")
  process.type_text("pulses {meters}\n")
  wait(1s)
  process
}

// Whether those 60 m outlast a power cut, so that 40 more make a step.
pub fn has_kept_short_drive(meters: Int = 60) -> Bool {
  power_loss()
  drive("pulses {100 - meters}\n").stdout.contains("odometer=0.1")
}

// Uses that many writes without moving the car.
pub fn spend_writes(count: Int) {
  var events = ""
  for km in 1..=count { events.add("service oil {km}\n") }
  expect drive(events).stdout.ends_with("oil={count}.0\n")
}

// What can ask for an optional save, and how many writes a car that has never moved may use before
// that save is dropped.
pub table Occasion | allowance: Int {
  standstill       | 10
  power_warning    | 20
  stop_signal      | 20
  end_of_input     | 20
  failed_input     | 20
  trip_reset       | 40
  service          | 80
  tire_change      | 80
}

pub fn Occasion.cause(self, process: HostProcess) {
  match self {
    :standstill => wait(1s)
    :power_warning => process.signal(:pwr)
    :stop_signal => process.signal(:term)
    :end_of_input => process.close_input()
    :failed_input => {
      Stdin.read.answer_next(:failed(:other))
      process.type_text("\n")
      expect process.wait_for_exit(500ms) == 3
    }
    :trip_reset => process.type_text("reset a\n")
    :service => process.type_text("service brakes 5\n")
    :tire_change => process.type_text("tire 2001\n")
  }

  wait(500ms)
}

pub type Breakdown = full_disk | failing_disk | lost_display

pub fn Breakdown.cause(self, process: HostProcess) {
  match self {
    :full_disk => Disk.sync.answer_next(:failed(:full))
    :failing_disk => set_disk_fault(:error)
    :lost_display => process.close_output()
  }
}

pub table Line | text: Str {
  creep        | "pulses 30\n"
  drive        | "pulses 400\n"
  reset_a      | "reset a\n"
  reset_b      | "reset b\n"
  oil          | "service oil 5\n"
  brakes       | "service brakes 5\n"
  inspection   | "service inspection 5\n"
  first_tire   | "tire 2000\n"
  second_tire  | "tire 2200\n"
}

pub type Lines = List<Line> where it.size <= 12

pub fn refusal(exit_code: Int, message: Str) -> CommandResult {
  CommandResult { exit_code, stderr: "odometer: {message}\n" }
}

pub fn moved_at(km: Str) -> CommandResult { refusal(3, "the odometer was moved at {km} km") }

pub fn warning(km: Str) -> Text { "odometer: replace the storage within {km} km\n" }

pub const no_spare_write = "odometer: no spare write for the last part of a step\n"

// The odometer on the last line that was printed, in steps.
pub fn last_reading(output: Str) -> Int {
  line = output.lines().filter(each => each.starts_with("odometer=")).last() else return 0
  digits = line.cut(' ').0.trim_prefix("odometer=").replace(".", "")
  digits.to_int() else panic("the reading isn't a number")
}

// The contents of a file that has to be there.
pub fn bytes_of(file: Str) -> List<u8> {
  read_file_bytes(file) else panic("the file was never made")
}

pub fn restored_record(file: Str = "car") -> Record {
  pages = bytes_of(file).chunks(record.page_size).map(page => Record.from_page(page))
  record.restore(pages).record
}

pub fn saved_ledger(file: Str = "car") -> Ledger { restored_record(file).ledger }

pub fn damage(pages: [Int]) {
  var contents = bytes_of("car")
  for page in pages { contents[page * record.page_size + 5] ^= 1 }
  write_file("car", contents)
}

// Puts back the first row of pages, so that what was saved since `before` has only one copy.
pub fn leave_half_written(before: [u8]) {
  row = before.size / 2
  write_file("car", concat([before[..row], bytes_of("car")[row..]]))
}

pub fn cut_to(file: Str, pages: Int) {
  write_file(file, bytes_of(file)[..pages * record.page_size])
}
