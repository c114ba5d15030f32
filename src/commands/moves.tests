// Moving an odometer to new storage, and repeating a move that was cut short.
import server/scenarios {
  CommandResult, check_concurrent, main_host, power_loss, read_file_bytes, run_command, write_file,
}
import /src/main {
  FakePageCache, Lines, Occasion, bytes_of, cut_to, damage, drive, init_car, leave_half_written,
  moved_at, on_empty_machine, refusal, saved_ledger, start_short_drive, warning,
  with_small_odometer,
}
import /src/marks
import /src/page_cache { PageCache }

with scenarios, PageCache = FakePageCache {}

test "the help describes move, and its step" {
  on_empty_machine(() => {
    expect run_command("--help").stdout
      .contains("  move OLD NEW  carry the odometer over, and close OLD\n")
    expect run_command("move --help").stdout
      .contains("  --step-m M           last digit: 1, 10, 100 or 1000 meters (default: as OLD)\n")
  })
}

fn tenths(steps: Int) -> Text { "{steps / 10}.{steps % 10}" }

test "an odometer is entered, worn out and moved twice" {
  on_empty_machine(() => {
    expect run_command(
      "init old --tire-mm 2000 --pulses-per-turn 3 --life-km 2 --slots 2 --writes-per-slot 11 --start-km 84211.3"
    ) == CommandResult {}

    var lines = "odometer=84211.3 trip_a=0.0 trip_b=0.0\n"
    for step in 1..=20 {
      trip_a = if step > 18 { step - 18 } else { step }
      lines.add("odometer={tenths(842_113 + step)} trip_a={tenths(trip_a)} trip_b={tenths(step)} ")
      lines.add("oil={tenths(150_000 - step)}\n")
    }

    events =
      "service oil 15000\n{"pulses 150\n".repeat(18)}reset a\ntire 2100\npulses 143\npulses 285\n"
    expect run_command("run old", input: events)
      == CommandResult { stdout: lines, stderr: warning("0.1") }
    expect run_command("move old new --life-km 100")
      == refusal(2, "the display needs 1000 writes, and the slots have 20")
    expect run_command("move old new --life-km 100 --slots 4 --writes-per-slot 1000")
      == CommandResult {
        stdout: """
          odometer=84213.3 trip_a=0.2 trip_b=2.0 oil=14998.0
          writes_left=3996 reserved=1000 slots=4 retired=none entered=84211.3 moved=84213.3

          """,
      }

    expect run_command("run new", input: "pulses 1\n{"pulses 1\nreset b\n".repeat(60)}")
      == CommandResult {
        stdout: """
          odometer=84213.3 trip_a=0.2 trip_b=2.0 oil=14998.0
          odometer=84213.4 trip_a=0.3 trip_b=2.1 oil=14997.9
          odometer=84213.4 trip_a=0.3 trip_b=0.0 oil=14997.9

          """,
      }

    expect run_command("show new") == CommandResult {
      stdout: """
        odometer=84213.4 trip_a=0.3 trip_b=0.0 oil=14997.9
        writes_left=3951 reserved=999 slots=4 retired=none entered=84211.3 moved=84213.3

        """,
    }

    expect run_command("run old", input: "pulses 150\n") == moved_at("84213.3")
    expect run_command("move new third") == CommandResult {
      stdout: """
        odometer=84213.4 trip_a=0.3 trip_b=0.0 oil=14997.9
        writes_left=3996 reserved=1000 slots=4 retired=none entered=84211.3 moved=84213.4

        """,
    }
  })
}

test "a move carries every meter exactly, and prints what show would" (lines: Lines) {
  set_time_limit(120s)
  with_small_odometer(() => {
    _ = drive(lines.map(line => line.text).join(""))
    before = saved_ledger()
    moved = run_command("move car new")
    power_loss()
    expect moved.exit_code == 0 and moved == run_command("show new")
    expect saved_ledger("new") == before and not moved.stdout.contains("entered")
  })
}

test "a move leaves retired slots behind" {
  with_small_odometer(() => {
    _ = drive("pulses 100\npulses 100\n")
    damage([0, 3])
    if each(false, true) {
      expect run_command("show car").stdout.ends_with("retired=0\n")
    }

    expect run_command("move car new").stdout
      .ends_with("\nwrites_left=2999997 reserved=100 slots=3 retired=none moved=0.2\n")
  })
}

test "storage that couldn't finish its last save can be moved, and no slot of it is written" {
  on_empty_machine(() => {
    _ = run_command("{init_car} --life-km 2 --step-m 1000 --slots 2 --writes-per-slot 2")
    _ = drive("pulses 1000\n")
    before = bytes_of("car")
    _ = drive("pulses 1000\n")
    leave_half_written(before)
    unfinished = bytes_of("car")
    expect run_command("show car")
      == refusal(3, "the storage is worn out, and can't finish saving 2 km")

    expect run_command("move car new").stdout.starts_with("odometer=2 trip_a=2 trip_b=2\n")
    expect read_file_bytes("car") is some(closed) and closed.starts_with(unfinished)
    expect run_command("show car") == moved_at("2")
  })
}

test "a sealed file is refused with the reading at which it was moved, even if its records are lost" {
  with_small_odometer(() => {
    _ = drive("pulses 100\npulses 100\n")
    slots = bytes_of("car")
    (label, seal) =
      (marks.Mark.label(1).to_page(), marks.Mark.seal(marks.Seal { to: 2, at: 2 }).to_page())
    write_file("car", concat([slots, label, label, seal, seal]))
    damage(each<List<Int>>([], [1, 4]))
    sealed = read_file_bytes("car")
    expect run_command(each("run car", "show car")) == moved_at("0.2")
    expect read_file_bytes("car") == sealed
  })
}

test "a moved file stays closed, whichever page is damaged and whatever becomes of the new one" {
  with_small_odometer(() => {
    _ = drive("pulses 100\npulses 100\n")
    expect run_command("move car new").exit_code == 0
    damage([each(0..10)])
    for command in ["run car", "show car", "move car new", "move car third"] {
      expect run_command(command) == moved_at("0.2")
    }

    main_host().edit_disk(disk => { _ = disk.files.swap_remove("new") })
    expect run_command("move car new") == moved_at("0.2")
    expect read_file_bytes("new") is none and read_file_bytes("third") is none
  })
}

test "a move is refused if the old file is in use, has no record or may have lost its newest" {
  with_small_odometer(() => {
    _ = drive("pulses 100\npulses 100\n")
    process = start_short_drive()
    expect run_command("move car new") == refusal(3, "another odometer is using the file")
    Occasion.end_of_input.cause(process)

    damage([2, 5])
    expect run_command("move car new")
      == refusal(3, "the newest record may have been lost, and the best that's left reads 0.2 km")
    write_file("car", "notes\n")
    expect run_command("move car new") == refusal(3, "the file has no odometer record")
    expect run_command("move van new") == refusal(3, "\"van\": no such file or folder")
    expect read_file_bytes("new") is none
  })
}

test "a move replaces no file, and refuses the settings that init would" {
  with_small_odometer(() => {
    _ = run_command("init van --tire-mm 2000 --pulses-per-turn 2")
    before = (read_file_bytes("car"), read_file_bytes("van"))
    for taken in ["van", "car"] {
      expect run_command("move car {taken}") == refusal(3, "\"{taken}\": it already exists")
    }

    for options in ["--slots 1", "--life-km 0", "--writes-per-slot 34", "--start-km 5"] {
      expect run_command("move car new {options}").exit_code == 2
    }

    for step in ["0", "5", "10000", "-10", "ten"] {
      expect run_command("move car new --step-m {step}").exit_code == 2
    }

    expect (read_file_bytes("car"), read_file_bytes("van")) == before
    expect read_file_bytes("new") is none
  })
}

test "whatever fails during a move, at most one file counts, and repeating the move finishes it" {
  with_small_odometer(() => {
    _ = drive("pulses 150\n")
    moved = simulate(() => run_command("move car new"))
    is_finished = run_command("show new").exit_code == 0
    expect is_finished or moved.exit_code != 0

    is_driven = drive("pulses 100\n").exit_code == 0
    expect not (is_finished and is_driven)
    expect run_command("move car new").exit_code == if is_finished { 3 } else { 0 }

    power_loss()
    km = if is_driven { "0.2" } else { "0.1" }
    expect run_command("show car") == moved_at(km)
    expect run_command("show new").stdout
      == "odometer={km} trip_a={km} trip_b={km}\nwrites_left=2999997 reserved=100 slots=3 retired=none moved={km}\n"
  })
}

test "a move and another command at once act as if one ran after the other" {
  with_small_odometer(() => {
    _ = run_command("init van --tire-mm 2000 --pulses-per-turn 2 --slots 2 --start-km 7")
    check_concurrent(
      "move car new",
      each("run car", "move car new", "move car third", "move van new"),
      reads: ["show car", "show van", "show new", "show third"],
      busy: ["another odometer is using the file"],
      second_input: "pulses 260\n",
    )
  })
}

// "new" has shown 1.999, and has then been cut to that many of its 66 pages. "old" had shown 1.
fn with_cut_new_file(pages: Int, scene: fn()) {
  on_empty_machine(() => {
    _ = run_command("init old --tire-mm 2000 --pulses-per-turn 2 --life-km 100 --step-m 1000")
    _ = run_command("run old", input: "pulses 1999\n")
    expect run_command("move old new --step-m 1").stdout.starts_with("odometer=1.999 ")
    cut_to("new", pages)
    expect run_command("show new")
      == refusal(3, "the move to this file was cut short, so repeat it")
    scene()

    expect run_command("show old") == moved_at("1")
    expect run_command("move old new --step-m 1").stdout.starts_with("odometer=1.999 ")
    expect run_command("show new").stdout.starts_with("odometer=1.999 ")
  })
}

test "a repeated move doesn't drop the digits that its new file may have shown" {
  with_cut_new_file(each(64, 33), () => {
    before = (read_file_bytes("old"), read_file_bytes("new"))
    expect run_command("move old new")
      == refusal(2, "that step would turn the reading back from 1.999 to 1 km")
    expect (read_file_bytes("old"), read_file_bytes("new")) == before
  })
}

test "a repeated move that finds the disk full leaves the old file closed, and can be repeated" {
  with_cut_new_file(each(64, 33), () => {
    before = (read_file_bytes("old"), read_file_bytes("new"))
    main_host().edit_disk(disk => { disk.free_bytes = 0 })
    expect run_command("move old new --step-m 1") == refusal(3, "\"new\": the disk is full")
    expect (read_file_bytes("old"), read_file_bytes("new")) == before
    main_host().edit_disk(disk => { disk.free_bytes = 1_000_000_000 })
  })
}
