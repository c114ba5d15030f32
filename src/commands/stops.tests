// Ending a run, by a signal or a display that has gone, and the power warning.
import unix
import server/scenarios {
  CommandResult, power_loss, read_file_bytes, run_command, set_disk_fault, start_command, wait,
  write_file,
}
import /src/main {
  Breakdown, FakePageCache, Lines, bytes_of, damage, drive, has_kept_short_drive, init_car,
  last_reading, no_spare_write, on_empty_machine, restored_record, saved_ledger, spend_writes,
  start_short_drive, with_small_odometer,
}
import /src/page_cache { PageCache }

with scenarios, PageCache = FakePageCache {}

test "a request to stop saves first" {
  with_small_odometer(() => {
    process = start_short_drive()
    process.signal(each(:term, :int, :hup))
    expect process.wait_for_exit(500ms) == 0
    expect has_kept_short_drive()
  })
}

test "a request to stop saves first, even if the disk is slow or a slot fails" {
  with_small_odometer(() => {
    process = start_short_drive()
    if each(false, true) {
      set_disk_fault(:slow(1s))
    } else {
      Disk.sync.answer_next(:failed(:other))
    }

    process.signal(:term)
    expect process.wait_for_exit(20s) == 0
    set_disk_fault(:ok)
    expect has_kept_short_drive()
  })
}

test "a power warning saves at once, and the run goes on" {
  with_small_odometer(() => {
    process = start_short_drive()
    process.signal(:pwr)
    expect process.wait_for_exit(500ms) is none
    expect has_kept_short_drive()
  })
}

test "a stop whose last save fails exits with 3, and not as if it had stopped cleanly" {
  with_small_odometer(() => {
    process = start_short_drive()
    Disk.sync.answer_next(:failed(:full))
    process.signal(:term)
    expect process.wait_for_exit(1s) == 3
  })
}

test "short drives add up, even after many shorter ones" {
  set_time_limit(120s)
  on_empty_machine(() => {
    _ = run_command("{init_car} --step-m 1000 --slots 3")
    for _ in 0..20 { expect drive("pulses 1\n").exit_code == 0 }
    for _ in 0..50 { expect drive("pulses 900\n").exit_code == 0 }
    expect last_reading(run_command("show car").stdout) == 45
  })
}

test "a tenth of a step is saved at a stop whatever the pace, but never with a reserved write" {
  on_empty_machine(() => {
    expect run_command("{init_car} --step-m 1000") == CommandResult {}
    zero = "odometer=0 trip_a=0 trip_b=0\n"
    for events in [
      "{"pulses 1\nreset a\n".repeat(20)}pulses 99\n",
      "pulses 100\n",
      "pulses 879\n",
    ] {
      expect drive(events) == CommandResult { stdout: zero }
    }

    one = "odometer=1 trip_a=0 trip_b=1\n"
    expect drive("pulses 1\n") == CommandResult { stdout: zero + one }
    expect run_command("show car").stdout
      == "{one}writes_left=31999945 reserved=999999 slots=32 retired=none\n"

    expect run_command(
      "init tight --tire-mm 2000 --pulses-per-turn 2 --step-m 1000 --life-km 100 --slots 2 --writes-per-slot 51"
    ) == CommandResult {}
    expect run_command("run tight", input: "pulses 900\n")
      == CommandResult { stdout: zero, stderr: no_spare_write }
  })
}

type Meters = Int where 0 <= it <= 150

type Ending = end_of_input | stop_signal | power_warning

type Drives = List<(Meters, Ending)> where it.size <= 6

test "however little the pace allows, a stop loses under a tenth of a step, or no write was spare" (
  drives: Drives,
  is_tight: Bool,
) {
  set_time_limit(120s)
  on_empty_machine(() => {
    // The services leave two spare writes, or 60.
    _ = run_command(
      "{init_car} --life-km 20 --slots 2 --writes-per-slot {if is_tight { 142 } else { 171 }}"
    )
    spend_writes(80)
    for (meters, ending) in drives {
      before = saved_ledger()
      process = start_command("run car")
      process.type_text("pulses {meters}\n")
      wait(100ms)
      match ending {
        :end_of_input => process.close_input()
        :stop_signal => process.signal(:term)
        :power_warning => process.signal(:pwr)
      }

      expect process.wait_for_exit(500ms) == if ending == :power_warning { none } else { some(0) }
      power_loss()
      saved = restored_record()
      lost = meters - (saved.ledger.total - before.total) / before.ticks_per_meter()
      (left, reserved) = (saved.rotation.writes_left(), 200 - saved.reading())
      expect left >= reserved and (lost < 10 or left == reserved)
      expect process.stderr()
        == if lost >= 10 and ending != :power_warning { no_spare_write } else { "" }
    }
  })
}

test "a stop doesn't drop the pulses that have already been read" {
  with_small_odometer(() => {
    process = start_command("run car")
    wait(1s)
    set_disk_fault(:slow(10ms))
    process.type_text("pulses 100\n".repeat(20))
    wait(25ms)
    process.signal(:term)
    expect process.wait_for_exit(20s) == 0
    set_disk_fault(:ok)
    expect last_reading(drive("").stdout) == 20
  })
}

test "a stop doesn't drop the pulses that were already sent" {
  with_small_odometer(() => {
    process = start_command("run car")
    wait(1s)
    process.type_text("pulses 10\n".repeat(1000))
    process.signal(:term)
    expect process.wait_for_exit(20s) == 0
    expect last_reading(drive("").stdout) == 100
  })
}

type Hundredths = Int where 0 <= it <= 20

test "whenever a stop comes, it leaves what the end of the input would have, and doesn't wait" (
  lines: Lines,
  is_cut_short: Bool,
  send_after: Hundredths,
  stop_after: Hundredths,
) {
  with_small_odometer(() => {
    // The blanks spread the events over several reads.
    var input = lines.map(line => line.text.pad_start(1000)).join("")
    if is_cut_short { input.add("tire 21") }
    before = bytes_of("car")
    ended = drive(input)
    after = read_file_bytes("car")
    write_file("car", before)

    set_disk_fault(:slow(10ms))
    process = start_command("run car")
    wait(5ms + 10ms * send_after)
    process.type_text(input)
    wait(10ms * stop_after)
    process.signal(:term)
    expect process.wait_for_exit(2s) == ended.exit_code
    expect (process.stdout(), process.stderr()) == (ended.stdout, ended.stderr)
    expect read_file_bytes("car") == after
  })
}

test "a stop doesn't wait for a sensor that goes on sending" {
  with_small_odometer(() => {
    process = start_short_drive()
    process.signal(:term)
    for _ in 0..50 {
      process.type_text("pulses 1\n")
      wait(4ms)
    }

    expect process.exit_code() == 0
  })
}

const overdue = "odometer: input was still waiting three seconds after the stop\n"

test "a stop gives the waiting input three seconds, and then saves the lines that it has read" {
  with_small_odometer(() => {
    process = start_command("run car")
    wait(1s)

    // Each save then takes a little over 400 ms, and one read takes 372 lines.
    set_disk_fault(:slow(200ms))
    lines = each(8, 9, 1000)
    process.type_text("pulses 100\n".repeat(lines))
    process.signal(:term)
    expect process.wait_for_exit(4s) == if lines == 8 { 0 } else { 1 }
    expect process.stderr() == if lines == 8 { "" } else { overdue }
    expect last_reading(process.stdout()) == min(lines, 372)

    set_disk_fault(:ok)
    power_loss()
    expect last_reading(drive("").stdout) == min(lines, 372)
  })
}

test "a stop that runs out of time and then fails exits with 3" {
  with_small_odometer(() => {
    process = start_short_drive()
    set_disk_fault(:slow(200ms))
    process.type_text("pulses 100\n".repeat(20))
    process.signal(:term)
    wait(3300ms)
    expect process.stderr() == overdue
    each(Breakdown.all).cause(process)
    expect process.wait_for_exit(2s) == 3
  })
}

test "a display that goes away ends the run, and the distance is saved" {
  with_small_odometer(() => {
    process = start_short_drive()
    process.close_output()
    process.type_text("service oil 5\n")
    expect process.wait_for_exit(500ms) == 3
    expect has_kept_short_drive()
  })
}

test "a display that goes away doesn't drop the pulses that have already been read" {
  with_small_odometer(() => {
    process = start_command("run car")
    wait(1s)
    process.close_output()
    process.type_text("pulses 100\n".repeat(20))
    expect process.wait_for_exit(1s) == 3
    expect last_reading(drive("").stdout) == 20
  })
}

test "a stop handles the waiting input even if the display goes too" {
  with_small_odometer(() => {
    process = start_command("run car")
    wait(1s)
    process.type_text("pulses 10\n".repeat(1000))
    process.signal(:int)
    process.close_output()
    expect process.wait_for_exit(20s) == 3
    expect last_reading(drive("").stdout) == 100
  })
}

test "a power warning during the start doesn't end the run" {
  with_small_odometer(() => {
    set_disk_fault(:slow(100ms))
    process = start_command("run car")
    wait(50ms)
    process.signal(:pwr)
    expect process.wait_for_exit(5s) is none
  })
}

test "a signal at any point of a start spoils no save, and only a request to stop ends the run" {
  with_small_odometer(() => {
    _ = drive("pulses 100\n")
    damage([0])
    before = bytes_of("car")
    undisturbed = drive("")
    repaired = read_file_bytes("car")
    write_file("car", before)

    set_disk_fault(:slow(100ms))
    process = start_command("run car")
    wait(50ms + 100ms * each(0..8))
    signal = each(unix.SignalKind.term, :int, :hup, :pwr)
    process.signal(signal)
    expect process.wait_for_exit(5s) == if signal == :pwr { none } else { some(0) }
    expect process.stdout() == undisturbed.stdout and read_file_bytes("car") == repaired
  })
}
