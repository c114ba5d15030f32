// These tests run the real main on a simulated machine.
import codec
import file_details
import glue
import grants
import server/scenarios {
  CommandResult, HostProcess, check_all_or_nothing, check_concurrent, main_host, power_loss,
  read_file, read_file_bytes, set_disk_fault, run_command, start_command, wait, write_file,
}
import unix
import ./event_line
import ./marks
import ./page_cache { PageCache }

shared type FakePageCache { failing_call: Text? = none }

FakePageCache is PageCache {
  fn attach(self, _file: grants.Readable) {
    if @failing_call == "attach" { fail glue.LibraryError { message: "no access" } }
  }

  fn evict(self) {
    if @failing_call == "evict" { fail glue.LibraryError { message: "no access" } }
    main_host().edit_disk(disk => disk.drop_cache())
  }
}

with scenarios, PageCache = FakePageCache {}

// Each pulse is one meter.
const init_small = "init car --tire-mm 2000 --pulses-per-turn 2 --slots 3 --life-km 10"

fn on_empty_machine(scene: fn()) {
  scenarios.run(main, autostart: false, other_programs: _ => main(), scene)
}

fn refusal(exit_code: Int, message: Str) -> CommandResult {
  CommandResult { exit_code, stderr: "odometer: {message}\n" }
}

fn warning(km: Str) -> Text { "odometer: replace the storage within {km} km\n" }

test "a new odometer shows zero, and can't be made again" {
  on_empty_machine(() => {
    expect run_command("init car --tire-mm 1975 --pulses-per-turn 48") == CommandResult {}
    expect run_command("show car").stdout == """
      odometer=0.0 trip_a=0.0 trip_b=0.0
      writes_left=31999968 reserved=10000000 slots=32 retired=none

      """
    expect run_command(init_small) == refusal(3, "\"car\": it already exists")
  })
}

test "init refuses storage that couldn't last, and settings that make no sense" {
  on_empty_machine(() => {
    expect run_command("{init_small} --writes-per-slot 34")
      == refusal(2, "the display needs 100 writes, and the slots have 99")
    expect run_command("{init_small} --step-m 50").exit_code == 2
    expect run_command("init car --tire-mm 0 --pulses-per-turn 1").exit_code == 2
    expect run_command("init car --tire-mm 9 --pulses-per-turn 1 --slots 1").exit_code == 2
    expect read_file("car") is none
    expect run_command(
      "init car --tire-mm 9 --pulses-per-turn 1 --slots 2 --life-km 1 --writes-per-slot 6"
    ) == CommandResult {}
  })
}

test "the help describes move, and its step" {
  on_empty_machine(() => {
    expect run_command("--help").stdout
      .contains("  move OLD NEW  carry the odometer over, and close OLD\n")
    expect run_command("move --help").stdout
      .contains("  --step-m M           last digit: 1, 10, 100 or 1000 meters (default: as OLD)\n")
  })
}

test "a missing or foreign file isn't taken for a new odometer" {
  on_empty_machine(() => {
    expect run_command("show car") == refusal(3, "\"car\": no such file or folder")
    write_file("car", "notes\n".repeat(2000))
    expect run_command("show car") == refusal(3, "the file has no odometer record")
    expect read_file("car") == "notes\n".repeat(2000)
  })
}

test "whatever fails, init makes the whole file or none" {
  on_empty_machine(() => check_all_or_nothing(init_small, reads: ["show car"]))
}

fn with_small_odometer(scene: fn()) {
  on_empty_machine(() => {
    expect run_command(init_small) == CommandResult {}
    scene()
  })
}

fn drive(events: Str) -> CommandResult { run_command("run car", input: events) }

test "a drive prints each change of the display, and the next one goes on from its fraction" {
  with_small_odometer(() => {
    first = drive("service oil 1\npulses 60\npulses 60\nreset a\ntire 4000\npulses 35\n")
    expect first == CommandResult {
      stdout: """
        odometer=0.0 trip_a=0.0 trip_b=0.0
        odometer=0.0 trip_a=0.0 trip_b=0.0 oil=1.0
        odometer=0.1 trip_a=0.1 trip_b=0.1 oil=0.9
        odometer=0.1 trip_a=0.0 trip_b=0.1 oil=0.9

        """,
    }

    power_loss()
    expect drive("pulses 5\npulses 10\n") == CommandResult {
      stdout: """
        odometer=0.1 trip_a=0.0 trip_b=0.1 oil=0.9
        odometer=0.2 trip_a=0.0 trip_b=0.2 oil=0.8
        odometer=0.2 trip_a=0.1 trip_b=0.2 oil=0.8

        """,
    }
  })
}

test "bad lines are reported and skipped, and the rest are counted" {
  with_small_odometer(() => {
    result = drive("honk\n\n{"x".repeat(5000)}\npulses 100\npulses 900")
    expect result.exit_code == 1 and result.stdout.ends_with("odometer=0.1 trip_a=0.1 trip_b=0.1\n")
    expect result.stderr == """
      odometer: skipped line 1: expected pulses, reset, service or tire
      odometer: skipped line 3: it's too long to be an event
      odometer: skipped line 5: it has no newline, so it may have been cut short

      """
  })
}

test "a line may have 1,024 bytes with its newline, and no more" {
  with_small_odometer(() => {
    size = each(1024, 1025)
    result = drive("{"pulses 100".pad_end(size - 1)}\n")
    expect (result.exit_code, last_reading(result.stdout))
      == if size == 1024 { (0, 1) } else { (1, 0) }
  })
}

test "pulses that the total can't hold are reported, and the reading stands" {
  on_empty_machine(() => {
    var book = Ledger.new(1, 0xffff)
    for _ in 0..32_768 { book.apply(:pulses(0xffff_ffff)) }
    full = Record {
      plan: Plan { step: 100, life_km: 1 },
      ledger: book,
      rotation: Rotation.formatted(2, 100),
    }

    write_file("car", concat([full.to_page(), full.to_page(), full.to_page(), full.to_page()]))
    result = drive("pulses 4294967295\n")
    expect result.exit_code == 1 and last_reading(result.stdout) == full.reading()
    expect result.stderr == "odometer: skipped line 1: the total can't go that high\n"
  })
}

// The contents of a file that has to be there.
fn bytes_of(file: Str) -> List<u8> { read_file_bytes(file) else panic("the file was never made") }

// Puts back the first row of pages, so that what was saved since `before` has only one copy.
fn leave_half_written(before: [u8]) {
  row = before.size / 2
  write_file("car", concat([before[..row], bytes_of("car")[row..]]))
}

fn damage(pages: [Int]) {
  var contents = bytes_of("car")
  for page in pages { contents[page * record.page_size + 5] ^= 1 }
  write_file("car", contents)
}

test "a start that may have lost the newest record refuses, and says what's left" {
  with_small_odometer(() => {
    _ = drive("pulses 100\npulses 100\n")
    damage([1, 4])
    expect run_command(each("run car", "show car"))
      == refusal(3, "the newest record may have been lost, and the best that's left reads 0.1 km")
  })
}

test "a retired slot is reported, and show lists it" {
  with_small_odometer(() => {
    _ = drive("pulses 100\npulses 100\n")
    damage([0, 3])
    expect run_command("show car") == CommandResult {
      stdout: """
        odometer=0.2 trip_a=0.2 trip_b=0.2
        writes_left=1999996 reserved=98 slots=3 retired=0

        """,
      stderr: "odometer: slot 0 failed verification\n",
    }
  })
}

test "worn-out storage holds the display, and stops the run" {
  on_empty_machine(() => {
    _ = run_command("{init_small} --step-m 1000 --writes-per-slot 5")
    result = drive("pulses 1000\n".repeat(20))
    expect result.exit_code == 3 and result.stdout.ends_with("odometer=12 trip_a=12 trip_b=12\n")
    expect result.stderr
      == "{warning("0")}odometer: the storage is worn out, so the display is held\n"
    expect run_command("show car").stdout
      == "odometer=12 trip_a=12 trip_b=12\nwrites_left=0 reserved=8 slots=3 retired=none\n"
  })
}

test "a record that can't be finished isn't shown until the storage works again" {
  with_small_odometer(() => {
    before = bytes_of("car")
    _ = drive("pulses 100\n")
    leave_half_written(before)

    for _ in 0..2 { Disk.write_at.answer_next(:failed(:other)) }
    expect run_command(each("run car", "show car")) == CommandResult {
      exit_code: 3,
      stderr: """
        odometer: slot 1 failed verification
        odometer: slot 2 failed verification
        odometer: the storage is worn out, and can't finish saving 0.1 km

        """,
    }

    expect last_reading(drive("").stdout) == 1
  })
}

test "a second keeper is turned away while the first runs" {
  with_small_odometer(() => {
    first = start_command("run car")
    wait(1s)
    expect run_command(each("run car", "show car"))
      == refusal(3, "another odometer is using the file")
    first.close_input()
    expect first.wait_for_exit(1s) == 0
  })
}

test "two drives at once act as if one ran after the other" {
  with_small_odometer(() => {
    check_concurrent(
      "run car",
      "run car",
      reads: ["show car"],
      busy: ["another odometer is using the file"],
      first_input: "pulses 150\n",
      second_input: "pulses 260\n",
    )
  })
}

// Starts a run, and drives 60 m, which is too little to move the display.
fn start_short_drive(meters: Int = 60) -> HostProcess {
  process = start_command("run car")
  process.type_text("pulses {meters}\n")
  wait(1s)
  process
}

// Whether those 60 m outlast a power cut, so that 40 more make a step.
fn has_kept_short_drive(meters: Int = 60) -> Bool {
  power_loss()
  drive("pulses {100 - meters}\n").stdout.contains("odometer=0.1")
}

test "a power cut while the car moves loses the part of a step" {
  with_small_odometer(() => {
    _ = start_short_drive()
    expect not has_kept_short_drive()
  })
}

test "a standstill is saved, even if the sensor goes on reporting no pulses" {
  with_small_odometer(() => {
    process = start_short_drive()
    heartbeat = each("", "pulses 0\n")
    for _ in 0..3 {
      process.type_text(heartbeat)
      wait(500ms)
    }

    expect has_kept_short_drive()
  })
}

test "a standstill comes two seconds after the latest pulse" {
  with_small_odometer(() => {
    process = start_command("run car")
    for _ in 0..3 {
      process.type_text("pulses 20\n")
      wait(900ms)
    }

    is_late = each(false, true)
    wait(if is_late { 1150ms } else { 1050ms })
    expect has_kept_short_drive() == is_late
  })
}

test "a save that no event asked for is shown at once" {
  with_small_odometer(() => {
    _ = drive("pulses 50\nreset a\npulses 60\n")
    process = start_short_drive()
    expect process.stdout() == "odometer=0.1 trip_a=0.0 trip_b=0.1\n"
    each(Occasion.standstill, :power_warning).cause(process)
    expect process.stdout().ends_with("odometer=0.1 trip_a=0.1 trip_b=0.1\n")
  })
}

test "a request to stop saves first, even if the disk is slow or a slot fails" {
  with_small_odometer(() => {
    process = start_short_drive()
    if each(false, true) {
      set_disk_fault(:slow(1s))
    } else {
      Disk.sync.answer_next(:failed(:other))
    }

    process.signal(:term)
    expect process.wait_for_exit(20s) == 0
    set_disk_fault(:ok)
    expect has_kept_short_drive()
  })
}

test "a request to stop saves first" {
  with_small_odometer(() => {
    process = start_short_drive()
    process.signal(each(:term, :int, :hup))
    expect process.wait_for_exit(500ms) == 0
    expect has_kept_short_drive()
  })
}

test "a power warning saves at once, and the run goes on" {
  with_small_odometer(() => {
    process = start_short_drive()
    process.signal(:pwr)
    expect process.wait_for_exit(500ms) is none
    expect has_kept_short_drive()
  })
}

test "a display that goes away ends the run, and the distance is saved" {
  with_small_odometer(() => {
    process = start_short_drive()
    process.close_output()
    process.type_text("service oil 5\n")
    expect process.wait_for_exit(500ms) == 3
    expect has_kept_short_drive()
  })
}

// What can ask for an optional save, and how many writes a car that has never moved may use before
// that save is dropped.
table Occasion  | allowance: Int {
  standstill    | 10
  power_warning | 20
  stop_signal   | 20
  end_of_input  | 20
  failed_input  | 20
  trip_reset    | 40
  service       | 80
  tire_change   | 80
}

fn Occasion.cause(self, process: HostProcess) {
  match self {
    :standstill => wait(1s)
    :power_warning => process.signal(:pwr)
    :stop_signal => process.signal(:term)
    :end_of_input => process.close_input()
    :failed_input => {
      Stdin.read.answer_next(:failed(:other))
      process.type_text("\n")
      expect process.wait_for_exit(500ms) == 3
    }
    :trip_reset => process.type_text("reset a\n")
    :service => process.type_text("service brakes 5\n")
    :tire_change => process.type_text("tire 2001\n")
  }

  wait(500ms)
}

// Uses that many writes without moving the car.
fn spend_writes(count: Int) {
  var events = ""
  for km in 1..=count { events.add("service oil {km}\n") }
  expect drive(events).stdout.ends_with("oil={count}.0\n")
}

test "each occasion saves until its own allowance is used, and no longer" {
  with_small_odometer(() => {
    occasion = each(Occasion.all)
    writes_to_spare = each(0, 1)
    spend_writes(occasion.allowance - writes_to_spare)
    occasion.cause(start_short_drive(9))
    expect has_kept_short_drive(9) == (writes_to_spare == 1)
  })
}

test "once every allowance is used, only a power down saves a tenth of a step" {
  with_small_odometer(() => {
    occasion = each(Occasion.all)
    spend_writes(80)
    occasion.cause(start_short_drive(10))
    expect has_kept_short_drive(10)
      == (occasion is :power_warning | :stop_signal | :end_of_input | :failed_input)
  })
}

// The odometer on the last line that was printed, in steps.
fn last_reading(output: Str) -> Int {
  line = output.lines().filter(each => each.starts_with("odometer=")).last() else return 0
  digits = line.cut(' ').0.trim_prefix("odometer=").replace(".", "")
  digits.to_int() else panic("the reading isn't a number")
}

test "whatever fails during a drive, no later start shows less" {
  with_small_odometer(() => {
    _ = drive("pulses 150\n")
    driven = simulate(() => drive("pulses 100\nreset a\npulses 100\npulses 20\n"))
    var shown = max(last_reading(driven.stdout), 1)

    // The first start may find a record that's only in the cache, and the power cut may lose that.
    for _ in 0..2 {
      restarted = drive("")
      expect restarted.exit_code == 0 and shown <= last_reading(restarted.stdout) <= 3
      shown = last_reading(restarted.stdout)
      power_loss()
    }
  })
}

test "whatever fails during a start, it shows the saved reading or none" {
  with_small_odometer(() => {
    _ = drive("pulses 100\npulses 100\n")
    restarted = simulate(() => drive(""))
    expect restarted.stdout == "" or restarted.stdout == "odometer=0.2 trip_a=0.2 trip_b=0.2\n"
    power_loss()
    expect drive("").stdout == "odometer=0.2 trip_a=0.2 trip_b=0.2\n"
  })
}

test "a disk that fills up stops the run, and retires no slot" {
  with_small_odometer(() => {
    process = start_short_drive()
    Disk.sync.answer_next(:failed(:full))
    process.type_text("pulses 40\n")
    expect process.wait_for_exit(500ms) == 3
    expect process.stderr() == "odometer: \"car\": the disk is full\n"
    expect run_command("show car").stdout.ends_with("retired=none\n")
  })
}

test "nothing is shown if the page cache can't be bypassed" {
  with_small_odometer(() => {
    PageCache.failing_call = each("attach", "evict")
    expect drive("pulses 100\n") == refusal(3, "can't bypass the page cache: \"no access\"")
  })
}

test "a stop doesn't drop the pulses that have already been read" {
  with_small_odometer(() => {
    process = start_command("run car")
    wait(1s)
    set_disk_fault(:slow(10ms))
    process.type_text("pulses 100\n".repeat(20))
    wait(25ms)
    process.signal(:term)
    expect process.wait_for_exit(20s) == 0
    set_disk_fault(:ok)
    expect last_reading(drive("").stdout) == 20
  })
}

test "a display that goes away doesn't drop the pulses that have already been read" {
  with_small_odometer(() => {
    process = start_command("run car")
    wait(1s)
    process.close_output()
    process.type_text("pulses 100\n".repeat(20))
    expect process.wait_for_exit(1s) == 3
    expect last_reading(drive("").stdout) == 20
  })
}

test "a stop whose last save fails exits with 3, and not as if it had stopped cleanly" {
  with_small_odometer(() => {
    process = start_short_drive()
    Disk.sync.answer_next(:failed(:full))
    process.signal(:term)
    expect process.wait_for_exit(1s) == 3
  })
}

type Breakdown = full_disk | failing_disk | lost_display

fn Breakdown.cause(self, process: HostProcess) {
  match self {
    :full_disk => Disk.sync.answer_next(:failed(:full))
    :failing_disk => set_disk_fault(:error)
    :lost_display => process.close_output()
  }
}

test "whatever asks for a save, a failure of the storage or the output exits with 3" {
  with_small_odometer(() => {
    // The short drive will then move trip B, so there's something to print.
    _ = drive("pulses 50\nreset b\npulses 60\n")
    process = start_short_drive()
    each(Breakdown.all).cause(process)
    each(Occasion.all).cause(process)
    expect process.wait_for_exit(1s) == 3
  })
}

test "a power warning during the start doesn't end the run" {
  with_small_odometer(() => {
    set_disk_fault(:slow(100ms))
    process = start_command("run car")
    wait(50ms)
    process.signal(:pwr)
    expect process.wait_for_exit(5s) is none
  })
}

test "a signal at any point of a start spoils no save, and only a request to stop ends the run" {
  with_small_odometer(() => {
    _ = drive("pulses 100\n")
    damage([0])
    before = bytes_of("car")
    undisturbed = drive("")
    repaired = read_file_bytes("car")
    write_file("car", before)

    set_disk_fault(:slow(100ms))
    process = start_command("run car")
    wait(50ms + 100ms * each(0..8))
    signal = each(unix.SignalKind.term, :int, :hup, :pwr)
    process.signal(signal)
    expect process.wait_for_exit(5s) == if signal == :pwr { none } else { some(0) }
    expect process.stdout() == undisturbed.stdout and read_file_bytes("car") == repaired
  })
}

// Each pulse is one meter, until the tire is changed.
const init_car = "init car --tire-mm 2000 --pulses-per-turn 2"

test "a tire change at the plan's end isn't lost" {
  on_empty_machine(() => {
    _ = run_command("{init_car} --life-km 100")
    for events in ["pulses 100000\n", "tire 2200\n", "pulses 100000\n"] {
      expect drive(events).exit_code == 0
    }

    expect last_reading(run_command("show car").stdout) == 2100
  })
}

test "a run names the changes that it couldn't save, and exits with 1" {
  on_empty_machine(() => {
    _ = run_command("{init_car} --life-km 1 --slots 2 --writes-per-slot 6")
    expect drive("pulses 100\ntire 2200\n") == CommandResult {
      exit_code: 1,
      stdout: "odometer=0.0 trip_a=0.0 trip_b=0.0\nodometer=0.1 trip_a=0.1 trip_b=0.1\n",
      stderr: "odometer: not saved: tire\n",
    }

    expect drive("service oil 5000\npulses 100\ntire 2200\ntire 2000\npulses 50\n")
      == CommandResult {
        stdout: """
          odometer=0.1 trip_a=0.1 trip_b=0.1
          odometer=0.2 trip_a=0.2 trip_b=0.2 oil=4999.9

          """,
        stderr: no_spare_write,
      }

    expect drive("service brakes 30000\nreset b\n") == CommandResult {
      exit_code: 1,
      stdout: "odometer=0.2 trip_a=0.2 trip_b=0.2 oil=4999.9\n",
      stderr: "odometer: not saved: trip_b, brakes\n",
    }
  })
}

table Line    | text: Str {
  creep       | "pulses 30\n"
  drive       | "pulses 400\n"
  reset_a     | "reset a\n"
  reset_b     | "reset b\n"
  oil         | "service oil 5\n"
  brakes      | "service brakes 5\n"
  inspection  | "service inspection 5\n"
  first_tire  | "tire 2000\n"
  second_tire | "tire 2200\n"
}

type Lines = List<Line> where it.size <= 12
type Runs = List<Lines> where it.size <= 3

fn saved_ledger(file: Str = "car") -> Ledger { restored_record(file).ledger }

fn restored_record(file: Str = "car") -> Record {
  pages = bytes_of(file).chunks(record.page_size).map(page => Record.from_page(page))
  record.restore(pages).record
}

test "a run names just the changes that aren't in the file, and exits with 0 only if there are none" (
  runs: Runs,
) {
  set_time_limit(120s)
  on_empty_machine(() => {
    _ = run_command("{init_car} --life-km 1 --slots 2 --writes-per-slot 6")
    for lines in runs {
      var sent = saved_ledger(), input = ""
      for line in lines {
        input.add(line.text)
        sent.apply(event_line.parse(line.text) else panic("no line is blank"))
      }

      result = drive(input)
      saved = saved_ledger()
      if display.odometer(saved, 100) < display.odometer(sent, 100) {
        expect result.exit_code == 3 and run_command("show car").stdout.contains("writes_left=0 ")
        return
      }

      var lost = List<Text>()
      if saved.tire_mm != sent.tire_mm { lost.push("tire") }
      for at, name in ["trip_a", "trip_b"] {
        if saved.trip_starts[at] != sent.trip_starts[at] { lost.push(name) }
      }

      for at, name in ["oil", "brakes", "inspection"] {
        if saved.countdowns[at] != sent.countdowns[at] { lost.push(name) }
      }

      expect result.exit_code == if lost.is_empty() { 0 } else { 1 }
      is_spent = run_command("show car").stdout.contains("writes_left=0 ")
      var said = if is_spent { warning("0.0") } else { "" }
      if sent.total - saved.total >= 10 * saved.ticks_per_meter() { said.add(no_spare_write) }
      if not lost.is_empty() { said.add("odometer: not saved: {lost.join(", ")}\n") }
      expect result.stderr == said
    }
  })
}

test "past the planned distance, changes are saved at once, and show has the new reserve" {
  on_empty_machine(() => {
    _ = run_command("{init_car} --life-km 100")
    expect drive("pulses 100000\ntire 2200\nservice oil 15000\nreset a\n") == CommandResult {
      stdout: """
        odometer=0.0 trip_a=0.0 trip_b=0.0
        odometer=100.0 trip_a=100.0 trip_b=100.0
        odometer=100.0 trip_a=100.0 trip_b=100.0 oil=15000.0
        odometer=100.0 trip_a=0.0 trip_b=100.0 oil=15000.0

        """,
    }

    expect drive("pulses 100000\n") == CommandResult {
      stdout: """
        odometer=100.0 trip_a=0.0 trip_b=100.0 oil=15000.0
        odometer=210.0 trip_a=110.0 trip_b=210.0 oil=14890.0

        """,
    }

    expect run_command("show car") == CommandResult {
      stdout: """
        odometer=210.0 trip_a=110.0 trip_b=210.0 oil=14890.0
        writes_left=31999963 reserved=900 slots=32 retired=none

        """,
    }
  })
}

test "however a run ends, it names what wasn't saved, and a failure still exits with 3" {
  on_empty_machine(() => {
    _ = run_command("{init_car} --life-km 1 --slots 2 --writes-per-slot 6")
    process = start_short_drive()
    process.type_text("service inspection 9\nreset b\nservice oil 5\nreset a\ntire 2001\n")
    wait(100ms)
    breakdown = each(none, some(Breakdown.full_disk), some(Breakdown.failing_disk))
    if breakdown is some(kind) {
      kind.cause(process)
      process.type_text("pulses 100\n")
    } else {
      each(Occasion.stop_signal, :end_of_input).cause(process)
    }

    expect process.wait_for_exit(1s) == if breakdown is none { 1 } else { 3 }
    expect process.stderr()
      .ends_with("odometer: not saved: tire, trip_a, trip_b, oil, inspection\n")
  })
}

test "a stop doesn't drop the pulses that were already sent" {
  with_small_odometer(() => {
    process = start_command("run car")
    wait(1s)
    process.type_text("pulses 10\n".repeat(1000))
    process.signal(:term)
    expect process.wait_for_exit(20s) == 0
    expect last_reading(drive("").stdout) == 100
  })
}

type Hundredths = Int where 0 <= it <= 20

test "whenever a stop comes, it leaves what the end of the input would have, and doesn't wait" (
  lines: Lines,
  is_cut_short: Bool,
  send_after: Hundredths,
  stop_after: Hundredths,
) {
  with_small_odometer(() => {
    // The blanks spread the events over several reads.
    var input = lines.map(line => line.text.pad_start(1000)).join("")
    if is_cut_short { input.add("tire 21") }
    before = bytes_of("car")
    ended = drive(input)
    after = read_file_bytes("car")
    write_file("car", before)

    set_disk_fault(:slow(10ms))
    process = start_command("run car")
    wait(5ms + 10ms * send_after)
    process.type_text(input)
    wait(10ms * stop_after)
    process.signal(:term)
    expect process.wait_for_exit(2s) == ended.exit_code
    expect (process.stdout(), process.stderr()) == (ended.stdout, ended.stderr)
    expect read_file_bytes("car") == after
  })
}

test "a stop handles the waiting input even if the display goes too" {
  with_small_odometer(() => {
    process = start_command("run car")
    wait(1s)
    process.type_text("pulses 10\n".repeat(1000))
    process.signal(:int)
    process.close_output()
    expect process.wait_for_exit(20s) == 3
    expect last_reading(drive("").stdout) == 100
  })
}

test "a stop doesn't wait for a sensor that goes on sending" {
  with_small_odometer(() => {
    process = start_short_drive()
    process.signal(:term)
    for _ in 0..50 {
      process.type_text("pulses 1\n")
      wait(4ms)
    }

    expect process.exit_code() == 0
  })
}

const overdue = "odometer: input was still waiting three seconds after the stop\n"

test "a stop gives the waiting input three seconds, and then saves the lines that it has read" {
  with_small_odometer(() => {
    process = start_command("run car")
    wait(1s)

    // Each save then takes a little over 400 ms, and one read takes 372 lines.
    set_disk_fault(:slow(200ms))
    lines = each(8, 9, 1000)
    process.type_text("pulses 100\n".repeat(lines))
    process.signal(:term)
    expect process.wait_for_exit(4s) == if lines == 8 { 0 } else { 1 }
    expect process.stderr() == if lines == 8 { "" } else { overdue }
    expect last_reading(process.stdout()) == min(lines, 372)

    set_disk_fault(:ok)
    power_loss()
    expect last_reading(drive("").stdout) == min(lines, 372)
  })
}

test "a stop that runs out of time and then fails exits with 3" {
  with_small_odometer(() => {
    process = start_short_drive()
    set_disk_fault(:slow(200ms))
    process.type_text("pulses 100\n".repeat(20))
    process.signal(:term)
    wait(3300ms)
    expect process.stderr() == overdue
    each(Breakdown.all).cause(process)
    expect process.wait_for_exit(2s) == 3
  })
}

test "a run warns once, as soon as the writes left cover less than a tenth of the life" {
  on_empty_machine(() => {
    _ = run_command("{init_car} --life-km 3 --slots 2 --writes-per-slot 16")
    process = start_command("run car")
    process.type_text("pulses 100\n".repeat(27))
    wait(1s)
    expect process.stderr() == ""

    process.type_text("pulses 100\n".repeat(2))
    wait(100ms)
    expect process.stderr() == warning("0.2")
    process.close_input()
    expect process.wait_for_exit(1s) == 0 and process.stderr() == warning("0.2")

    restarted = drive(each("", "pulses 100\n"))
    expect restarted.exit_code == 0 and restarted.stderr == warning("0.1")
    expect run_command("show car").stderr == ""
  })
}

test "an optional save brings the warning too, whatever asked for it" {
  on_empty_machine(() => {
    // This leaves two writes, and one step to the end of the plan.
    _ = run_command("{init_car} --life-km 2 --slots 3 --writes-per-slot 8")
    expect drive("pulses 100\n".repeat(19)).stderr == ""
    process = start_short_drive()
    each(Occasion.all).cause(process)
    expect process.stderr().starts_with(warning("0.1")) and process.stderr().count("replace") == 1
  })
}

test "a save that fails and retires the last spare slot brings the warning" {
  on_empty_machine(() => {
    _ = run_command("{init_car} --life-km 1 --slots 2")
    process = start_short_drive()
    Disk.sync.answer_next(:failed(:other))
    process.type_text("pulses 40\n")
    expect process.wait_for_exit(1s) == 3 and process.stderr().count(warning("0.0")) == 1
  })
}

test "an odometer can start at a typed reading, and show says so" {
  on_empty_machine(() => {
    expect run_command("{init_small} --start-km 84211.3") == CommandResult {}
    expect drive("pulses 99\npulses 1\n").stdout
      == "odometer=84211.3 trip_a=0.0 trip_b=0.0\nodometer=84211.4 trip_a=0.1 trip_b=0.1\n"
    expect run_command("show car").stdout == """
      odometer=84211.4 trip_a=0.1 trip_b=0.1
      writes_left=2999996 reserved=99 slots=3 retired=none entered=84211.3

      """
  })
}

test "a typed reading is printed as the display would, even if it's zero" {
  on_empty_machine(() => {
    (step, typed, shown) = each((100, "0", "0.0"), (1, "07.5", "7.500"), (1000, "12", "12"))
    expect run_command("{init_small} --step-m {step} --start-km {typed}") == CommandResult {}
    lines = run_command("show car").stdout
    expect lines.starts_with("odometer={shown} ") and lines.ends_with(" entered={shown}\n")
  })
}

test "init makes nothing from a reading that the display couldn't show" {
  on_empty_machine(() => {
    typed = each("''", "-1", "1.25", "10000000", "ten")
    expect run_command("{init_small} --start-km {typed}").exit_code == 2
      and read_file("car") is none
  })
}

test "a sealed file is refused with the reading at which it was moved, even if its records are lost" {
  with_small_odometer(() => {
    _ = drive("pulses 100\npulses 100\n")
    slots = bytes_of("car")
    (label, seal) =
      (marks.Mark.label(1).to_page(), marks.Mark.seal(marks.Seal { to: 2, at: 2 }).to_page())
    write_file("car", concat([slots, label, label, seal, seal]))
    damage(each<List<Int>>([], [1, 4]))
    sealed = read_file_bytes("car")
    expect run_command(each("run car", "show car")) == moved_at("0.2")
    expect read_file_bytes("car") == sealed
  })
}

// The ticket's cases.
test "an odometer is entered, worn out and moved twice" {
  on_empty_machine(() => {
    expect run_command(
      "init old --tire-mm 2000 --pulses-per-turn 3 --life-km 2 --slots 2 --writes-per-slot 11 --start-km 84211.3"
    ) == CommandResult {}

    var lines = "odometer=84211.3 trip_a=0.0 trip_b=0.0\n"
    for step in 1..=20 {
      trip_a = if step > 18 { step - 18 } else { step }
      lines.add("odometer={tenths(842_113 + step)} trip_a={tenths(trip_a)} trip_b={tenths(step)} ")
      lines.add("oil={tenths(150_000 - step)}\n")
    }

    events =
      "service oil 15000\n{"pulses 150\n".repeat(18)}reset a\ntire 2100\npulses 143\npulses 285\n"
    expect run_command("run old", input: events)
      == CommandResult { stdout: lines, stderr: warning("0.1") }
    expect run_command("move old new --life-km 100")
      == refusal(2, "the display needs 1000 writes, and the slots have 20")
    expect run_command("move old new --life-km 100 --slots 4 --writes-per-slot 1000")
      == CommandResult {
        stdout: """
          odometer=84213.3 trip_a=0.2 trip_b=2.0 oil=14998.0
          writes_left=3996 reserved=1000 slots=4 retired=none entered=84211.3 moved=84213.3

          """,
      }

    expect run_command("run new", input: "pulses 1\n{"pulses 1\nreset b\n".repeat(60)}")
      == CommandResult {
        stdout: """
          odometer=84213.3 trip_a=0.2 trip_b=2.0 oil=14998.0
          odometer=84213.4 trip_a=0.3 trip_b=2.1 oil=14997.9
          odometer=84213.4 trip_a=0.3 trip_b=0.0 oil=14997.9

          """,
      }

    expect run_command("show new") == CommandResult {
      stdout: """
        odometer=84213.4 trip_a=0.3 trip_b=0.0 oil=14997.9
        writes_left=3951 reserved=999 slots=4 retired=none entered=84211.3 moved=84213.3

        """,
    }

    expect run_command("run old", input: "pulses 150\n") == moved_at("84213.3")
    expect run_command("move new third") == CommandResult {
      stdout: """
        odometer=84213.4 trip_a=0.3 trip_b=0.0 oil=14997.9
        writes_left=3996 reserved=1000 slots=4 retired=none entered=84211.3 moved=84213.4

        """,
    }
  })
}

fn tenths(steps: Int) -> Text { "{steps / 10}.{steps % 10}" }

fn moved_at(km: Str) -> CommandResult { refusal(3, "the odometer was moved at {km} km") }

test "a move carries every meter exactly, and prints what show would" (lines: Lines) {
  set_time_limit(120s)
  with_small_odometer(() => {
    _ = drive(lines.map(line => line.text).join(""))
    before = saved_ledger()
    moved = run_command("move car new")
    power_loss()
    expect moved.exit_code == 0 and moved == run_command("show new")
    expect saved_ledger("new") == before and not moved.stdout.contains("entered")
  })
}

test "a moved file stays closed, whichever page is damaged and whatever becomes of the new one" {
  with_small_odometer(() => {
    _ = drive("pulses 100\npulses 100\n")
    expect run_command("move car new").exit_code == 0
    damage([each(0..10)])
    for command in ["run car", "show car", "move car new", "move car third"] {
      expect run_command(command) == moved_at("0.2")
    }

    main_host().edit_disk(disk => { _ = disk.files.swap_remove("new") })
    expect run_command("move car new") == moved_at("0.2")
    expect read_file_bytes("new") is none and read_file_bytes("third") is none
  })
}

test "a move leaves retired slots behind" {
  with_small_odometer(() => {
    _ = drive("pulses 100\npulses 100\n")
    damage([0, 3])
    if each(false, true) {
      expect run_command("show car").stdout.ends_with("retired=0\n")
    }

    expect run_command("move car new").stdout
      .ends_with("\nwrites_left=2999997 reserved=100 slots=3 retired=none moved=0.2\n")
  })
}

test "storage that couldn't finish its last save can be moved, and no slot of it is written" {
  on_empty_machine(() => {
    _ = run_command("{init_car} --life-km 2 --step-m 1000 --slots 2 --writes-per-slot 2")
    _ = drive("pulses 1000\n")
    before = bytes_of("car")
    _ = drive("pulses 1000\n")
    leave_half_written(before)
    unfinished = bytes_of("car")
    expect run_command("show car")
      == refusal(3, "the storage is worn out, and can't finish saving 2 km")

    expect run_command("move car new").stdout.starts_with("odometer=2 trip_a=2 trip_b=2\n")
    expect read_file_bytes("car") is some(closed) and closed.starts_with(unfinished)
    expect run_command("show car") == moved_at("2")
  })
}

test "a move is refused if the old file is in use, has no record or may have lost its newest" {
  with_small_odometer(() => {
    _ = drive("pulses 100\npulses 100\n")
    process = start_short_drive()
    expect run_command("move car new") == refusal(3, "another odometer is using the file")
    Occasion.end_of_input.cause(process)

    damage([2, 5])
    expect run_command("move car new")
      == refusal(3, "the newest record may have been lost, and the best that's left reads 0.2 km")
    write_file("car", "notes\n")
    expect run_command("move car new") == refusal(3, "the file has no odometer record")
    expect run_command("move van new") == refusal(3, "\"van\": no such file or folder")
    expect read_file_bytes("new") is none
  })
}

test "a move replaces no file, and refuses the settings that init would" {
  with_small_odometer(() => {
    _ = run_command("init van --tire-mm 2000 --pulses-per-turn 2")
    before = (read_file_bytes("car"), read_file_bytes("van"))
    for taken in ["van", "car"] {
      expect run_command("move car {taken}") == refusal(3, "\"{taken}\": it already exists")
    }

    for options in ["--slots 1", "--life-km 0", "--writes-per-slot 34", "--start-km 5"] {
      expect run_command("move car new {options}").exit_code == 2
    }

    for step in ["0", "5", "10000", "-10", "ten"] {
      expect run_command("move car new --step-m {step}").exit_code == 2
    }

    expect (read_file_bytes("car"), read_file_bytes("van")) == before
    expect read_file_bytes("new") is none
  })
}

test "whatever fails during a move, at most one file counts, and repeating the move finishes it" {
  with_small_odometer(() => {
    _ = drive("pulses 150\n")
    moved = simulate(() => run_command("move car new"))
    is_finished = run_command("show new").exit_code == 0
    expect is_finished or moved.exit_code != 0

    is_driven = drive("pulses 100\n").exit_code == 0
    expect not (is_finished and is_driven)
    expect run_command("move car new").exit_code == if is_finished { 3 } else { 0 }

    power_loss()
    km = if is_driven { "0.2" } else { "0.1" }
    expect run_command("show car") == moved_at(km)
    expect run_command("show new").stdout
      == "odometer={km} trip_a={km} trip_b={km}\nwrites_left=2999997 reserved=100 slots=3 retired=none moved={km}\n"
  })
}

test "a move and another command at once act as if one ran after the other" {
  with_small_odometer(() => {
    _ = run_command("init van --tire-mm 2000 --pulses-per-turn 2 --slots 2 --start-km 7")
    check_concurrent(
      "move car new",
      each("run car", "move car new", "move car third", "move van new"),
      reads: ["show car", "show van", "show new", "show third"],
      busy: ["another odometer is using the file"],
      second_input: "pulses 260\n",
    )
  })
}

// Writes a file whose pages begin with those bytes.
fn write_pages(file: Str, pages: [Str]) {
  hex = pages.map(page => page.pad_end(2 * record.page_size, '0')).join("")
  write_file(file, codec.from_hex(hex) else panic("it's hex"))
}

// The release that kept `entered` in steps wrote these. "car" was started at 84211.3 km, driven for
// 734 m and moved to "new".
fn write_earlier_move(is_finished: Bool) {
  first =
    "540083f360d970f0f2848a28e437e960e7e4000142010119d007847c18411e095d4bdd01e01a81d90c186485ad35"
      + "2d96a2e144e7d5ee63e0e0e01c40edc43627eb0240edc4362700000040edc4362700000019d0070216a4b6ab"
  driven =
    "540083f360d970f0f2848a28e437e960e7e4010042010119d007847c18411e095d4bdd01e01a81d90c186485ad35"
      + "2d96a2e144e7d5ee63e0e0e01ca053db3627eb0240edc4362700000040edc4362700000019d0070270a3a242"
  label = "0c00c16ae11f7ea0da64482a22be78149741"
  seal = "1500c1f00e82610aad421f01c449ff3a2269a41a88d90cb6eab7a5"
  write_pages("car", [driven, first, driven, first, label, label, seal, seal])

  moved =
    "700083f360d970f0f2848a28e437e960e7e4000142010119d007847c18411e095d4bdd0183b815ad42d85d1f7ea0"
      + "da64482a22be1a88d90c1f01c449ff3a2269a41a81d90c186485ad352d96a2e144e7d5ee63e0e0e01ca053db36"
      + "27eb0240edc4362700000040edc4362700000019d00702a7e04332"
  new_label = "0c00c16ae11f01c449ff3a2269a410156a33"
  pages = [moved, moved, moved, moved, new_label, new_label]
  write_pages("new", pages[..if is_finished { 6 } else { 4 }])
}

test "files that kept the typed reading in steps still show it, and their move can be finished" {
  on_empty_machine(() => {
    is_finished = each(false, true)
    write_earlier_move(is_finished)
    expect run_command("show car") == moved_at("84212.0")
    expect run_command(if is_finished { "show new" } else { "move car new" }).stdout == """
      odometer=84212.0 trip_a=0.7 trip_b=0.7
      writes_left=3998 reserved=10 slots=2 retired=none entered=84211.3 moved=84212.0

      """

    // The file now has records of both versions.
    _ = run_command("run new", input: "pulses 66\n")
    expect run_command("show new").stdout == """
      odometer=84212.1 trip_a=0.8 trip_b=0.8
      writes_left=3997 reserved=9 slots=2 retired=none entered=84211.3 moved=84212.0

      """
  })
}

test "a file from before there were moves shows what it did, and can be moved" {
  on_empty_machine(() => {
    slots = [
      "480083f360d970f0f2848a28e437e960e7e4020042010109827c184bdd01186485ad352d96a2e144e7d5ee6382"
        + "1644f461051a801a06e0e01a801a06ea02801a06000000000019d00703ed7b31fa",
      "410083f360d970f0f2848a28e437e960e7e4010142010109827c184bdd01186485ad352d96a2e144e7d5ee6382"
        + "1644f461051a801a06e0e01a801a0642000019d00703f004ca6d",
    ]

    write_pages("car", [slots[0], slots[1], slots[0], slots[1]])
    meters = "odometer=0.1 trip_a=0.0 trip_b=0.1 oil=5.0\n"
    expect run_command("show car").stdout
      == "{meters}writes_left=13 reserved=9 slots=2 retired=none\n"
    expect run_command("move car new").stdout
      == "{meters}writes_left=16 reserved=10 slots=2 retired=none moved=0.1\n"
  })
}

// The cases of the ticket for --step-m.
test "an odometer is moved to a coarser step, and then to a finer one" {
  on_empty_machine(() => {
    expect run_command(
      "init car --tire-mm 2000 --pulses-per-turn 4 --life-km 100 --slots 4 --writes-per-slot 1001 --start-km 84211"
    ) == CommandResult {}
    expect drive("service oil 15000\npulses 4069\n") == CommandResult {
      stdout: """
        odometer=84211.0 trip_a=0.0 trip_b=0.0
        odometer=84211.0 trip_a=0.0 trip_b=0.0 oil=15000.0
        odometer=84213.0 trip_a=2.0 trip_b=2.0 oil=14998.0

        """,
    }

    expect run_command("move car coarse --step-m 10")
      == refusal(2, "the display needs 10000 writes, and the slots have 4000")
    expect run_command("move car coarse --step-m 1000 --writes-per-slot 51") == CommandResult {
      stdout: """
        odometer=84213 trip_a=2 trip_b=2 oil=14998
        writes_left=200 reserved=100 slots=4 retired=none entered=84211 moved=84213

        """,
    }

    expect run_command("show car") == moved_at("84213.0")
    expect run_command("run coarse", input: "pulses 1930\npulses 1\npulses 469\n")
      == CommandResult {
        stdout: """
          odometer=84213 trip_a=2 trip_b=2 oil=14998
          odometer=84214 trip_a=3 trip_b=3 oil=14997

          """,
      }

    refused = run_command("move coarse fine --step-m 5")
    expect refused.exit_code == 2 and refused.stdout == ""
    expect refused.stderr.contains("has to be 1, 10, 100 or 1000")
    expect run_command("move coarse fine --step-m 1 --life-km 10 --writes-per-slot 5001")
      == CommandResult {
        stdout: """
          odometer=84214.234 trip_a=3.234 trip_b=3.234 oil=14996.766
          writes_left=20000 reserved=10000 slots=4 retired=none entered=84211.000 moved=84214.234

          """,
      }

    expect run_command("show coarse") == moved_at("84214")
  })
}

test "a step that would lower the reading is refused, until the car has reached one that it can show" {
  on_empty_machine(() => {
    _ = run_command("{init_small} --start-km 84213.4")
    before = read_file_bytes("car")
    expect run_command("move car new --step-m 1000")
      == refusal(2, "that step would turn the reading back from 84213.4 to 84213 km")
    expect read_file_bytes("car") == before and read_file_bytes("new") is none

    _ = drive("pulses 699\n")
    expect run_command("move car new --step-m 1000").stdout == """
      odometer=84214 trip_a=0 trip_b=0
      writes_left=2999997 reserved=10 slots=3 retired=none entered=84213 moved=84214

      """
  })
}

test "an earlier version's file can change its step, and gets its typed digits back from a finer one" {
  on_empty_machine(() => {
    is_finished = each(false, true)
    write_earlier_move(is_finished)
    from = if is_finished { "new coarse" } else { "car new" }
    expect run_command("move {from} --step-m 1000").stdout == """
      odometer=84212 trip_a=0 trip_b=0
      writes_left=3998 reserved=1 slots=2 retired=none entered=84211 moved=84212

      """
    expect run_command("move {if is_finished { "coarse" } else { "new" }} fine --step-m 1").stdout
      == """
        odometer=84212.034 trip_a=0.734 trip_b=0.734
        writes_left=3998 reserved=1000 slots=2 retired=none entered=84211.300 moved=84212.034

        """
  })
}

test "a move to the old step is the same as one that names none" {
  on_empty_machine(() => {
    _ = run_command("{init_small} --step-m 10 --start-km 7.25")
    _ = drive("pulses 19\n")
    expect run_command("move car new{each("", " --step-m 10")}").stdout == """
      odometer=7.26 trip_a=0.01 trip_b=0.01
      writes_left=2999997 reserved=1000 slots=3 retired=none entered=7.25 moved=7.26

      """
  })
}

test "after a change of step, the saves, the reserve and the warning count in the new steps" {
  on_empty_machine(() => {
    _ = run_command("{init_small} --step-m 1000")
    _ = drive("pulses 5127\n")
    _ = run_command("move car new --step-m 100 --life-km 2 --slots 2 --writes-per-slot 11")
    driven = run_command("run new", input: "pulses 73\n{"pulses 100\n".repeat(18)}")
    expect driven.stdout.lines().size == 20 and driven.stderr == warning("0.1")
    expect run_command("show new").stdout == """
      odometer=7.0 trip_a=7.0 trip_b=7.0
      writes_left=1 reserved=1 slots=2 retired=none moved=5.1

      """
  })
}

// A move to that step, after a drive. One that `ends_on_km` can be shown at every step.
data Leg { meters: u16, ends_on_km: Bool, step: Step }
type Legs = List<Leg> where it.size <= 4

// That distance as a display with that step prints it.
fn cut_to_step(meters: Int, step: Step) -> Text {
  exact = "{meters / 1000}.{(meters % 1000).zero_pad(3)}"
  dropped = if step == 1000 { 4 } else { "{step}".size - 1 }
  exact[..exact.size - dropped]
}

test "through any changes of step, no distance is gained or lost, and the reading never falls" (
  typed: u32,
  legs: Legs,
) {
  set_time_limit(120s)
  on_empty_machine(() => {
    var file = "car", step: Step = 1, total = Int(typed)
    _ = run_command("{init_small} --step-m 1 --start-km {cut_to_step(typed, 1)}")
    for index, leg in legs {
      // This is far enough that the drive is saved, whatever the step.
      end = total + 1000 + leg.meters
      driven = (if leg.ends_on_km { end.round_up(1000) } else { end }) - total
      _ = run_command("run {file}", input: "pulses {driven}\n")
      total += driven

      moved = run_command("move {file} car{index} --step-m {leg.step}")
      if total - total % leg.step < total - total % step {
        expect moved.exit_code == 2 and read_file_bytes("car{index}") is none
        continue
      }

      (reading, trip) = (cut_to_step(total, leg.step), cut_to_step(total - typed, leg.step))
      expect moved.stdout
        == "odometer={reading} trip_a={trip} trip_b={trip}\n"
          + "writes_left=2999997 reserved={10_000 / leg.step} slots=3 retired=none "
          + "entered={cut_to_step(typed, leg.step)} moved={reading}\n"
      expect run_command("show {file}") == moved_at(cut_to_step(total, step))
      (file, step) = ("car{index}", leg.step)
    }
  })
}

// Points "car" at that file.
fn link_car_to(file: Path) {
  main_host().run_function(() => {
    io.remove("car")
    file_details.make_symlink(file, "car")
  })
}

// "a" reads 0.0, "b" reads 900.0, and "car" links to "a".
fn with_two_odometers(scene: fn()) {
  on_empty_machine(() => {
    _ = run_command("init a --tire-mm 2000 --pulses-per-turn 2 --slots 4 --life-km 100")
    _ = run_command("init b --tire-mm 2000 --pulses-per-turn 2 --slots 8 --life-km 100")
    _ = run_command("run b", input: "pulses 900000\n")
    link_car_to("a")
    before = read_file_bytes("b")
    scene()
    expect read_file_bytes("b") == before
  })
}

test "a run whose name has come to lead to another odometer stops at a failed sync" {
  with_two_odometers(() => {
    process = start_command("run car")
    wait(1s)
    link_car_to("b")
    process.type_text("pulses 1000\n")
    wait(100ms)
    Disk.sync.answer_next(:failed(:other))
    process.type_text("pulses 1000\n".repeat(5))
    expect process.wait_for_exit(1s) == 3 and last_reading(process.stdout()) == 10
    expect last_reading(run_command("show a").stdout) >= 10
  })
}

test "a move that fails is taken back, even if the old name has come to lead to another odometer" {
  with_two_odometers(() => {
    set_disk_fault(:slow(100ms))
    process = start_command("move car new")
    while read_file_bytes("a") is some(file) and file.size < 11 * record.page_size { wait(10ms) }
    link_car_to("b")
    Disk.sync.answer_next(:failed(:other))
    expect process.wait_for_exit(5s) == 3
    expect run_command("show a").exit_code == 0 and read_file_bytes("new") is none
  })
}

test "a repeated move doesn't replace a link to its new file" {
  on_empty_machine(() => {
    _ = run_command("init old --tire-mm 2000 --pulses-per-turn 2 --slots 3 --life-km 10")
    _ = run_command("move old new")
    cut_to("new", pages: 6)
    cut_to("old", pages: each(8, 10))
    link_car_to("new")
    expect run_command("move old car --slots 4") == refusal(3, "\"car\": it already exists")
    expect run_command("move old car").exit_code == 0 and run_command("show new").exit_code == 0
  })
}

fn cut_to(file: Str, pages: Int) { write_file(file, bytes_of(file)[..pages * record.page_size]) }

test "short drives add up, even after many shorter ones" {
  set_time_limit(120s)
  on_empty_machine(() => {
    _ = run_command("{init_car} --step-m 1000 --slots 3")
    for _ in 0..20 { expect drive("pulses 1\n").exit_code == 0 }
    for _ in 0..50 { expect drive("pulses 900\n").exit_code == 0 }
    expect last_reading(run_command("show car").stdout) == 45
  })
}

const no_spare_write = "odometer: no spare write for the last part of a step\n"

// The cases of the ticket for short drives.
test "a tenth of a step is saved at a stop whatever the pace, but never with a reserved write" {
  on_empty_machine(() => {
    expect run_command("{init_car} --step-m 1000") == CommandResult {}
    zero = "odometer=0 trip_a=0 trip_b=0\n"
    for events in [
      "{"pulses 1\nreset a\n".repeat(20)}pulses 99\n",
      "pulses 100\n",
      "pulses 879\n",
    ] {
      expect drive(events) == CommandResult { stdout: zero }
    }

    one = "odometer=1 trip_a=0 trip_b=1\n"
    expect drive("pulses 1\n") == CommandResult { stdout: zero + one }
    expect run_command("show car").stdout
      == "{one}writes_left=31999945 reserved=999999 slots=32 retired=none\n"

    expect run_command(
      "init tight --tire-mm 2000 --pulses-per-turn 2 --step-m 1000 --life-km 100 --slots 2 --writes-per-slot 51"
    ) == CommandResult {}
    expect run_command("run tight", input: "pulses 900\n")
      == CommandResult { stdout: zero, stderr: no_spare_write }
  })
}

type Meters = Int where 0 <= it <= 150
type Ending = end_of_input | stop_signal | power_warning
type Drives = List<(Meters, Ending)> where it.size <= 6

test "however little the pace allows, a stop loses under a tenth of a step, or no write was spare" (
  drives: Drives,
  is_tight: Bool,
) {
  set_time_limit(120s)
  on_empty_machine(() => {
    // The services leave two spare writes, or 60.
    _ = run_command(
      "{init_car} --life-km 20 --slots 2 --writes-per-slot {if is_tight { 142 } else { 171 }}"
    )
    spend_writes(80)
    for (meters, ending) in drives {
      before = saved_ledger()
      process = start_command("run car")
      process.type_text("pulses {meters}\n")
      wait(100ms)
      match ending {
        :end_of_input => process.close_input()
        :stop_signal => process.signal(:term)
        :power_warning => process.signal(:pwr)
      }

      expect process.wait_for_exit(500ms) == if ending == :power_warning { none } else { some(0) }
      power_loss()
      saved = restored_record()
      lost = meters - (saved.ledger.total - before.total) / before.ticks_per_meter()
      (left, reserved) = (saved.rotation.writes_left(), 200 - saved.reading())
      expect left >= reserved and (lost < 10 or left == reserved)
      expect process.stderr()
        == if lost >= 10 and ending != :power_warning { no_spare_write } else { "" }
    }
  })
}

// "new" has shown 1.999, and has then been cut to that many of its 66 pages. "old" had shown 1.
fn with_cut_new_file(pages: Int, scene: fn()) {
  on_empty_machine(() => {
    _ = run_command("init old --tire-mm 2000 --pulses-per-turn 2 --life-km 100 --step-m 1000")
    _ = run_command("run old", input: "pulses 1999\n")
    expect run_command("move old new --step-m 1").stdout.starts_with("odometer=1.999 ")
    cut_to("new", pages)
    expect run_command("show new")
      == refusal(3, "the move to this file was cut short, so repeat it")
    scene()

    expect run_command("show old") == moved_at("1")
    expect run_command("move old new --step-m 1").stdout.starts_with("odometer=1.999 ")
    expect run_command("show new").stdout.starts_with("odometer=1.999 ")
  })
}

test "a repeated move doesn't drop the digits that its new file may have shown" {
  with_cut_new_file(each(64, 33), () => {
    before = (read_file_bytes("old"), read_file_bytes("new"))
    expect run_command("move old new")
      == refusal(2, "that step would turn the reading back from 1.999 to 1 km")
    expect (read_file_bytes("old"), read_file_bytes("new")) == before
  })
}

test "a repeated move that finds the disk full leaves the old file closed, and can be repeated" {
  with_cut_new_file(each(64, 33), () => {
    before = (read_file_bytes("old"), read_file_bytes("new"))
    main_host().edit_disk(disk => { disk.free_bytes = 0 })
    expect run_command("move old new --step-m 1") == refusal(3, "\"new\": the disk is full")
    expect (read_file_bytes("old"), read_file_bytes("new")) == before
    main_host().edit_disk(disk => { disk.free_bytes = 1_000_000_000 })
  })
}

fn make_read_only(file: Path) {
  main_host().run_function(() => file_details.chmod(file, 0o444))
}

fn unwritable(why: Str, km: Str) -> CommandResult {
  refusal(3, "\"car\": {why}, and the odometer reads {km} km")
}

test "a read-only odometer can be shown, and run and move refuse it with its reading" {
  with_small_odometer(() => {
    _ = drive("pulses 5000\n")
    (before, usual) = (read_file_bytes("car"), run_command("show car"))
    make_read_only("car")
    expect usual.exit_code == 0 and run_command("show car") == usual
    expect run_command(each("run car", "move car new")) == unwritable("access is denied", "5.0")
    expect read_file_bytes("car") == before and read_file_bytes("new") is none
  })
}

test "if a repair can't be written, show prints a reading that's safe, and reports any other" {
  with_small_odometer(() => {
    before = bytes_of("car")
    _ = drive("pulses 5000\n")
    usual = run_command("show car")

    // A copy that was never written could hide the loss of the other, but a damaged one can't.
    is_safe = each(false, true)
    if is_safe { damage([0]) } else { leave_half_written(before) }
    unrepaired = read_file_bytes("car")

    is_full = each(false, true)
    if is_full { Disk.write_at.answer_next(:failed(:full)) } else { make_read_only("car") }
    refused = unwritable(if is_full { "the disk is full" } else { "access is denied" }, "5.0")
    command = each("show car", "run car")
    expect run_command(command) == if is_safe and command == "show car" { usual } else { refused }
    expect read_file_bytes("car") == unrepaired
  })
}

type Page = Int where 0 <= it < 10
type Pages = List<Page> where it.size <= 3
type State = counting | in_use | closed | unfinished

test "whatever state a file is in, making it read-only changes no refusal, and hides no reading" (
  state: State,
  damaged: Pages,
) {
  set_time_limit(120s)
  on_empty_machine(() => {
    _ = run_command("init first --tire-mm 2000 --pulses-per-turn 2 --slots 3 --life-km 10")
    _ = run_command("run first", input: "pulses 4800\n")
    _ = run_command("move first car")
    if state == :unfinished {
      cut_to("car", pages: 6)
    } else {
      _ = drive("pulses 100\npulses 100\n")
    }

    if state == :closed { _ = run_command("move car last") }
    before = bytes_of("car")
    damage(damaged.filter(page => page * record.page_size < before.size))

    unrepaired = bytes_of("car")
    usual = if state == :in_use {
      write_file("car", before)
      _ = start_command("run car")
      wait(1s)
      refusal(3, "another odometer is using the file")
    } else {
      shown = run_command("show car")
      write_file("car", unrepaired)
      shown
    }

    make_read_only("car")
    unchanged = read_file_bytes("car")
    shown = run_command("show car")
    if usual.exit_code == 0 {
      expect shown.exit_code == 0 and last_reading(shown.stdout) == 50
    } else {
      expect shown == usual
    }

    for command in ["run car", "move car new"] {
      refused = run_command(command)
      expected = if usual.exit_code == 0 { unwritable("access is denied", "5.0") } else { usual }
      expect refused.exit_code == 3
        and refused.stdout == ""
        and refused.stderr.ends_with(expected.stderr)
    }

    expect read_file_bytes("car") == unchanged and read_file_bytes("new") is none
  })
}

test "storage that opens the file, and then refuses to write it, still gives the reading" {
  with_small_odometer(() => {
    _ = drive("pulses 5000\n")
    Disk.write_at.answer_next(:failed(:read_only))
    expect run_command("move car new") == unwritable("the disk is read-only", "5.0")
    expect read_file_bytes("new") is none and run_command("show car").exit_code == 0
  })
}
