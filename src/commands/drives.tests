// What a run does with its input, and what it shows.
import server/scenarios {
  CommandResult, check_concurrent, power_loss, run_command, start_command, wait, write_file,
}
import /src/budget { Plan }
import /src/ledger { Ledger }
import /src/main {
  FakePageCache, drive, init_car, last_reading, on_empty_machine, refusal, with_small_odometer,
}
import /src/page_cache { PageCache }
import /src/record { Record }
import /src/rotation { Rotation }

with scenarios, PageCache = FakePageCache {}

test "a drive prints each change of the display, and the next one goes on from its fraction" {
  with_small_odometer(() => {
    first = drive("service oil 1\npulses 60\npulses 60\nreset a\ntire 4000\npulses 35\n")
    expect first == CommandResult {
      stdout: """
        odometer=0.0 trip_a=0.0 trip_b=0.0
        odometer=0.0 trip_a=0.0 trip_b=0.0 oil=1.0
        odometer=0.1 trip_a=0.1 trip_b=0.1 oil=0.9
        odometer=0.1 trip_a=0.0 trip_b=0.1 oil=0.9

        """,
    }

    power_loss()
    expect drive("pulses 5\npulses 10\n") == CommandResult {
      stdout: """
        odometer=0.1 trip_a=0.0 trip_b=0.1 oil=0.9
        odometer=0.2 trip_a=0.0 trip_b=0.2 oil=0.8
        odometer=0.2 trip_a=0.1 trip_b=0.2 oil=0.8

        """,
    }
  })
}

test "bad lines are reported and skipped, and the rest are counted" {
  with_small_odometer(() => {
    result = drive("honk\n\n{"x".repeat(5000)}\npulses 100\npulses 900")
    expect result.exit_code == 1 and result.stdout.ends_with("odometer=0.1 trip_a=0.1 trip_b=0.1\n")
    expect result.stderr == """
      odometer: skipped line 1: expected pulses, reset, service or tire
      odometer: skipped line 3: it's too long to be an event
      odometer: skipped line 5: it has no newline, so it may have been cut short

      """
  })
}

test "a line may have 1,024 bytes with its newline, and no more" {
  with_small_odometer(() => {
    size = each(1024, 1025)
    result = drive("{"pulses 100".pad_end(size - 1)}\n")
    expect (result.exit_code, last_reading(result.stdout))
      == if size == 1024 { (0, 1) } else { (1, 0) }
  })
}

test "pulses that the total can't hold are reported, and the reading stands" {
  on_empty_machine(() => {
    var book = Ledger.new(1, 0xffff)
    for _ in 0..32_768 { book.apply(:pulses(0xffff_ffff)) }
    full = Record {
      plan: Plan { step: 100, life_km: 1 },
      ledger: book,
      rotation: Rotation.formatted(2, 100),
    }

    write_file("car", concat([full.to_page(), full.to_page(), full.to_page(), full.to_page()]))
    result = drive("pulses 4294967295\n")
    expect result.exit_code == 1 and last_reading(result.stdout) == full.reading()
    expect result.stderr == "odometer: skipped line 1: the total can't go that high\n"
  })
}

test "a second keeper is turned away while the first runs" {
  with_small_odometer(() => {
    first = start_command("run car")
    wait(1s)
    expect run_command(each("run car", "show car"))
      == refusal(3, "another odometer is using the file")
    first.close_input()
    expect first.wait_for_exit(1s) == 0
  })
}

test "two drives at once act as if one ran after the other" {
  with_small_odometer(() => {
    check_concurrent(
      "run car",
      "run car",
      reads: ["show car"],
      busy: ["another odometer is using the file"],
      first_input: "pulses 150\n",
      second_input: "pulses 260\n",
    )
  })
}

test "whatever fails during a drive, no later start shows less" {
  with_small_odometer(() => {
    _ = drive("pulses 150\n")
    driven = simulate(() => drive("pulses 100\nreset a\npulses 100\npulses 20\n"))
    var shown = max(last_reading(driven.stdout), 1)

    // The first start may find a record that's only in the cache, and the power cut may lose that.
    for _ in 0..2 {
      restarted = drive("")
      expect restarted.exit_code == 0 and shown <= last_reading(restarted.stdout) <= 3
      shown = last_reading(restarted.stdout)
      power_loss()
    }
  })
}

test "a drive in steps of 10 m overruns a service, and neither init nor a coarser move undoes it" {
  on_empty_machine(() => {
    expect run_command(
      "init car --tire-mm 1975 --pulses-per-turn 48 --step-m 10 --life-km 1 --slots 2 --writes-per-slot 52"
    ) == CommandResult {}
    expect drive("service brakes 1\nhonk\n\npulses 25000\ntire 20") == CommandResult {
      exit_code: 1,
      stdout: """
        odometer=0.00 trip_a=0.00 trip_b=0.00
        odometer=0.00 trip_a=0.00 trip_b=0.00 brakes=1.00
        odometer=1.02 trip_a=1.02 trip_b=1.02 brakes=-0.02

        """,
      stderr: """
        odometer: skipped line 2: expected pulses, reset, service or tire
        odometer: skipped line 5: it has no newline, so it may have been cut short

        """,
    }

    expect run_command(init_car) == refusal(3, "\"car\": it already exists")
    expect run_command("move car coarse --step-m 100")
      == refusal(2, "that step would turn the reading back from 1.02 to 1.0 km")
    expect run_command("show car") == CommandResult {
      stdout: """
        odometer=1.02 trip_a=1.02 trip_b=1.02 brakes=-0.02
        writes_left=100 reserved=98 slots=2 retired=none

        """,
    }
  })
}
