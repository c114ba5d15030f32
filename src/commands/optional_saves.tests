// The saves that the display doesn't need: what asks for one, when it's dropped, and what's said
// then.
import server/scenarios { CommandResult, run_command, start_command, wait }
import /src/display
import /src/event_line
import /src/main {
  Breakdown, FakePageCache, Lines, Occasion, drive, has_kept_short_drive, init_car, last_reading,
  no_spare_write, on_empty_machine, saved_ledger, spend_writes, start_short_drive, warning,
  with_small_odometer,
}
import /src/page_cache { PageCache }

with scenarios, PageCache = FakePageCache {}

test "a power cut while the car moves loses the part of a step" {
  with_small_odometer(() => {
    _ = start_short_drive()
    expect not has_kept_short_drive()
  })
}

test "a standstill is saved, even if the sensor goes on reporting no pulses" {
  with_small_odometer(() => {
    process = start_short_drive()
    heartbeat = each("", "pulses 0\n")
    for _ in 0..3 {
      process.type_text(heartbeat)
      wait(500ms)
    }

    expect has_kept_short_drive()
  })
}

test "a standstill comes two seconds after the latest pulse" {
  with_small_odometer(() => {
    process = start_command("run car")
    for _ in 0..3 {
      process.type_text("pulses 20\n")
      wait(900ms)
    }

    is_late = each(false, true)
    wait(if is_late { 1150ms } else { 1050ms })
    expect has_kept_short_drive() == is_late
  })
}

test "a save that no event asked for is shown at once" {
  with_small_odometer(() => {
    _ = drive("pulses 50\nreset a\npulses 60\n")
    process = start_short_drive()
    expect process.stdout() == "odometer=0.1 trip_a=0.0 trip_b=0.1\n"
    each(Occasion.standstill, :power_warning).cause(process)
    expect process.stdout().ends_with("odometer=0.1 trip_a=0.1 trip_b=0.1\n")
  })
}

test "each occasion saves until its own allowance is used, and no longer" {
  with_small_odometer(() => {
    occasion = each(Occasion.all)
    writes_to_spare = each(0, 1)
    spend_writes(occasion.allowance - writes_to_spare)
    occasion.cause(start_short_drive(9))
    expect has_kept_short_drive(9) == (writes_to_spare == 1)
  })
}

test "once every allowance is used, only a power down saves a tenth of a step" {
  with_small_odometer(() => {
    occasion = each(Occasion.all)
    spend_writes(80)
    occasion.cause(start_short_drive(10))
    expect has_kept_short_drive(10)
      == (occasion is :power_warning | :stop_signal | :end_of_input | :failed_input)
  })
}

test "a tire change at the plan's end isn't lost" {
  on_empty_machine(() => {
    _ = run_command("{init_car} --life-km 100")
    for events in ["pulses 100000\n", "tire 2200\n", "pulses 100000\n"] {
      expect drive(events).exit_code == 0
    }

    expect last_reading(run_command("show car").stdout) == 2100
  })
}

test "past the planned distance, changes are saved at once, and show has the new reserve" {
  on_empty_machine(() => {
    _ = run_command("{init_car} --life-km 100")
    expect drive("pulses 100000\ntire 2200\nservice oil 15000\nreset a\n") == CommandResult {
      stdout: """
        odometer=0.0 trip_a=0.0 trip_b=0.0
        odometer=100.0 trip_a=100.0 trip_b=100.0
        odometer=100.0 trip_a=100.0 trip_b=100.0 oil=15000.0
        odometer=100.0 trip_a=0.0 trip_b=100.0 oil=15000.0

        """,
    }

    expect drive("pulses 100000\n") == CommandResult {
      stdout: """
        odometer=100.0 trip_a=0.0 trip_b=100.0 oil=15000.0
        odometer=210.0 trip_a=110.0 trip_b=210.0 oil=14890.0

        """,
    }

    expect run_command("show car") == CommandResult {
      stdout: """
        odometer=210.0 trip_a=110.0 trip_b=210.0 oil=14890.0
        writes_left=31999963 reserved=900 slots=32 retired=none

        """,
    }
  })
}

test "a run names the changes that it couldn't save, and exits with 1" {
  on_empty_machine(() => {
    _ = run_command("{init_car} --life-km 1 --slots 2 --writes-per-slot 6")
    expect drive("pulses 100\ntire 2200\n") == CommandResult {
      exit_code: 1,
      stdout: "odometer=0.0 trip_a=0.0 trip_b=0.0\nodometer=0.1 trip_a=0.1 trip_b=0.1\n",
      stderr: "odometer: not saved: tire\n",
    }

    expect drive("service oil 5000\npulses 100\ntire 2200\ntire 2000\npulses 50\n")
      == CommandResult {
        stdout: """
          odometer=0.1 trip_a=0.1 trip_b=0.1
          odometer=0.2 trip_a=0.2 trip_b=0.2 oil=4999.9

          """,
        stderr: no_spare_write,
      }

    expect drive("service brakes 30000\nreset b\n") == CommandResult {
      exit_code: 1,
      stdout: "odometer=0.2 trip_a=0.2 trip_b=0.2 oil=4999.9\n",
      stderr: "odometer: not saved: trip_b, brakes\n",
    }
  })
}

type Runs = List<Lines> where it.size <= 3

test "a run names just the changes that aren't in the file, and exits with 0 only if there are none" (
  runs: Runs,
) {
  set_time_limit(120s)
  on_empty_machine(() => {
    _ = run_command("{init_car} --life-km 1 --slots 2 --writes-per-slot 6")
    for lines in runs {
      var sent = saved_ledger(), input = ""
      for line in lines {
        input.add(line.text)
        sent.apply(event_line.parse(line.text) else panic("no line is blank"))
      }

      result = drive(input)
      saved = saved_ledger()
      if display.odometer(saved, 100) < display.odometer(sent, 100) {
        expect result.exit_code == 3 and run_command("show car").stdout.contains("writes_left=0 ")
        return
      }

      var lost = List<Text>()
      if saved.tire_mm != sent.tire_mm { lost.push("tire") }
      for at, name in ["trip_a", "trip_b"] {
        if saved.trip_starts[at] != sent.trip_starts[at] { lost.push(name) }
      }

      for at, name in ["oil", "brakes", "inspection"] {
        if saved.countdowns[at] != sent.countdowns[at] { lost.push(name) }
      }

      expect result.exit_code == if lost.is_empty() { 0 } else { 1 }
      is_spent = run_command("show car").stdout.contains("writes_left=0 ")
      var said = if is_spent { warning("0.0") } else { "" }
      if sent.total - saved.total >= 10 * saved.ticks_per_meter() { said.add(no_spare_write) }
      if not lost.is_empty() { said.add("odometer: not saved: {lost.join(", ")}\n") }
      expect result.stderr == said
    }
  })
}

test "however a run ends, it names what wasn't saved, and a failure still exits with 3" {
  on_empty_machine(() => {
    _ = run_command("{init_car} --life-km 1 --slots 2 --writes-per-slot 6")
    process = start_short_drive()
    process.type_text("service inspection 9\nreset b\nservice oil 5\nreset a\ntire 2001\n")
    wait(100ms)
    breakdown = each(none, some(Breakdown.full_disk), some(Breakdown.failing_disk))
    if breakdown is some(kind) {
      kind.cause(process)
      process.type_text("pulses 100\n")
    } else {
      each(Occasion.stop_signal, :end_of_input).cause(process)
    }

    expect process.wait_for_exit(1s) == if breakdown is none { 1 } else { 3 }
    expect process.stderr()
      .ends_with("odometer: not saved: tire, trip_a, trip_b, oil, inspection\n")
  })
}
