// The warning that the storage is wearing out, and its end.
import server/scenarios { CommandResult, run_command, start_command, wait }
import /src/main {
  FakePageCache, Occasion, drive, init_car, init_small, on_empty_machine, start_short_drive,
  warning,
}
import /src/page_cache { PageCache }

with scenarios, PageCache = FakePageCache {}

test "a run warns once, as soon as the writes left cover less than a tenth of the life" {
  on_empty_machine(() => {
    _ = run_command("{init_car} --life-km 3 --slots 2 --writes-per-slot 16")
    process = start_command("run car")
    process.type_text("pulses 100\n".repeat(27))
    wait(1s)
    expect process.stderr() == ""

    process.type_text("pulses 100\n".repeat(2))
    wait(100ms)
    expect process.stderr() == warning("0.2")
    process.close_input()
    expect process.wait_for_exit(1s) == 0 and process.stderr() == warning("0.2")

    restarted = drive(each("", "pulses 100\n"))
    expect restarted.exit_code == 0 and restarted.stderr == warning("0.1")
    expect run_command("show car").stderr == ""
  })
}

test "an optional save brings the warning too, whatever asked for it" {
  on_empty_machine(() => {
    // This leaves two writes, and one step to the end of the plan.
    _ = run_command("{init_car} --life-km 2 --slots 3 --writes-per-slot 8")
    expect drive("pulses 100\n".repeat(19)).stderr == ""
    process = start_short_drive()
    each(Occasion.all).cause(process)
    expect process.stderr().starts_with(warning("0.1")) and process.stderr().count("replace") == 1
  })
}

test "a save that fails and retires the last spare slot brings the warning" {
  on_empty_machine(() => {
    _ = run_command("{init_car} --life-km 1 --slots 2")
    process = start_short_drive()
    Disk.sync.answer_next(:failed(:other))
    process.type_text("pulses 40\n")
    expect process.wait_for_exit(1s) == 3 and process.stderr().count(warning("0.0")) == 1
  })
}

test "worn-out storage holds the display, and stops the run" {
  on_empty_machine(() => {
    _ = run_command("{init_small} --step-m 1000 --writes-per-slot 5")
    result = drive("pulses 1000\n".repeat(20))
    expect result.exit_code == 3 and result.stdout.ends_with("odometer=12 trip_a=12 trip_b=12\n")
    expect result.stderr
      == "{warning("0")}odometer: the storage is worn out, so the display is held\n"
    expect run_command("show car").stdout
      == "odometer=12 trip_a=12 trip_b=12\nwrites_left=0 reserved=8 slots=3 retired=none\n"
  })
}

test "the smallest storage shows its two steps, and is then worn out" {
  on_empty_machine(() => {
    expect run_command("{init_car} --step-m 1000 --life-km 2 --slots 2 --writes-per-slot 2")
      == CommandResult {}
    expect drive("pulses 1000\n".repeat(3)) == CommandResult {
      exit_code: 3,
      stdout: """
        odometer=0 trip_a=0 trip_b=0
        odometer=1 trip_a=1 trip_b=1
        odometer=2 trip_a=2 trip_b=2

        """,
      stderr: "{warning("0")}odometer: the storage is worn out, so the display is held\n",
    }
  })
}
