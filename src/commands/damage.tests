// Files that are missing or damaged, and disks that fail.
import server/scenarios { CommandResult, power_loss, read_file, run_command, write_file }
import /src/main {
  Breakdown, FakePageCache, Occasion, bytes_of, damage, drive, last_reading, leave_half_written,
  on_empty_machine, refusal, start_short_drive, with_small_odometer,
}
import /src/page_cache { PageCache }

with scenarios, PageCache = FakePageCache {}

test "a missing or foreign file isn't taken for a new odometer" {
  on_empty_machine(() => {
    expect run_command("show car") == refusal(3, "\"car\": no such file or folder")
    notes = each("not an odometer\n", "notes\n".repeat(2000))
    write_file("car", notes)
    expect run_command("show car") == refusal(3, "the file has no odometer record")
    expect read_file("car") == notes
  })
}

test "a start that may have lost the newest record refuses, and says what's left" {
  with_small_odometer(() => {
    _ = drive("pulses 100\npulses 100\n")
    damage([1, 4])
    expect run_command(each("run car", "show car"))
      == refusal(3, "the newest record may have been lost, and the best that's left reads 0.1 km")
  })
}

test "a retired slot is reported, and show lists it" {
  with_small_odometer(() => {
    _ = drive("pulses 100\npulses 100\n")
    damage([0, 3])
    expect run_command("show car") == CommandResult {
      stdout: """
        odometer=0.2 trip_a=0.2 trip_b=0.2
        writes_left=1999996 reserved=98 slots=3 retired=0

        """,
      stderr: "odometer: slot 0 failed verification\n",
    }
  })
}

test "a record that can't be finished isn't shown until the storage works again" {
  with_small_odometer(() => {
    before = bytes_of("car")
    _ = drive("pulses 100\n")
    leave_half_written(before)

    for _ in 0..2 { Disk.write_at.answer_next(:failed(:other)) }
    expect run_command(each("run car", "show car")) == CommandResult {
      exit_code: 3,
      stderr: """
        odometer: slot 1 failed verification
        odometer: slot 2 failed verification
        odometer: the storage is worn out, and can't finish saving 0.1 km

        """,
    }

    expect last_reading(drive("").stdout) == 1
  })
}

test "whatever fails during a start, it shows the saved reading or none" {
  with_small_odometer(() => {
    _ = drive("pulses 100\npulses 100\n")
    restarted = simulate(() => drive(""))
    expect restarted.stdout == "" or restarted.stdout == "odometer=0.2 trip_a=0.2 trip_b=0.2\n"
    power_loss()
    expect drive("").stdout == "odometer=0.2 trip_a=0.2 trip_b=0.2\n"
  })
}

test "a disk that fills up stops the run, and retires no slot" {
  with_small_odometer(() => {
    process = start_short_drive()
    Disk.sync.answer_next(:failed(:full))
    process.type_text("pulses 40\n")
    expect process.wait_for_exit(500ms) == 3
    expect process.stderr() == "odometer: \"car\": the disk is full\n"
    expect run_command("show car").stdout.ends_with("retired=none\n")
  })
}

test "nothing is shown if the page cache can't be bypassed" {
  with_small_odometer(() => {
    PageCache.failing_call = each("attach", "evict")
    expect drive("pulses 100\n") == refusal(3, "can't bypass the page cache: \"no access\"")
  })
}

test "whatever asks for a save, a failure of the storage or the output exits with 3" {
  with_small_odometer(() => {
    // The short drive will then move trip B, so there's something to print.
    _ = drive("pulses 50\nreset b\npulses 60\n")
    process = start_short_drive()
    each(Breakdown.all).cause(process)
    each(Occasion.all).cause(process)
    expect process.wait_for_exit(1s) == 3
  })
}
