// Storage that can be read, but not written.
import file_details
import server/scenarios {
  CommandResult, main_host, read_file_bytes, run_command, start_command, wait, write_file,
}
import /src/main {
  FakePageCache, bytes_of, cut_to, damage, drive, last_reading, leave_half_written,
  on_empty_machine, refusal, with_small_odometer,
}
import /src/page_cache { PageCache }
import /src/record

with scenarios, PageCache = FakePageCache {}

fn make_read_only(file: Path) {
  main_host().run_function(() => file_details.chmod(file, 0o444))
}

fn unwritable(why: Str, km: Str) -> CommandResult {
  refusal(3, "\"car\": {why}, and the odometer reads {km} km")
}

test "a read-only odometer can be shown, and run and move refuse it with its reading" {
  with_small_odometer(() => {
    _ = drive("pulses 5000\n")
    (before, usual) = (read_file_bytes("car"), run_command("show car"))
    make_read_only("car")
    expect usual.exit_code == 0 and run_command("show car") == usual
    expect run_command(each("run car", "move car new")) == unwritable("access is denied", "5.0")
    expect read_file_bytes("car") == before and read_file_bytes("new") is none
  })
}

test "if a repair can't be written, show prints a reading that's safe, and reports any other" {
  with_small_odometer(() => {
    before = bytes_of("car")
    _ = drive("pulses 5000\n")
    usual = run_command("show car")

    // A copy that was never written could hide the loss of the other, but a damaged one can't.
    is_safe = each(false, true)
    if is_safe { damage([0]) } else { leave_half_written(before) }
    unrepaired = read_file_bytes("car")

    is_full = each(false, true)
    if is_full { Disk.write_at.answer_next(:failed(:full)) } else { make_read_only("car") }
    refused = unwritable(if is_full { "the disk is full" } else { "access is denied" }, "5.0")
    command = each("show car", "run car")
    expect run_command(command) == if is_safe and command == "show car" { usual } else { refused }
    expect read_file_bytes("car") == unrepaired
  })
}

type Page = Int where 0 <= it < 10

type Pages = List<Page> where it.size <= 3

type State = counting | in_use | closed | unfinished

test "whatever state a file is in, making it read-only changes no refusal, and hides no reading" (
  state: State,
  damaged: Pages,
) {
  set_time_limit(120s)
  on_empty_machine(() => {
    _ = run_command("init first --tire-mm 2000 --pulses-per-turn 2 --slots 3 --life-km 10")
    _ = run_command("run first", input: "pulses 4800\n")
    _ = run_command("move first car")
    if state == :unfinished {
      cut_to("car", pages: 6)
    } else {
      _ = drive("pulses 100\npulses 100\n")
    }

    if state == :closed { _ = run_command("move car last") }
    before = bytes_of("car")
    damage(damaged.filter(page => page * record.page_size < before.size))

    unrepaired = bytes_of("car")
    usual = if state == :in_use {
      write_file("car", before)
      _ = start_command("run car")
      wait(1s)
      refusal(3, "another odometer is using the file")
    } else {
      shown = run_command("show car")
      write_file("car", unrepaired)
      shown
    }

    make_read_only("car")
    unchanged = read_file_bytes("car")
    shown = run_command("show car")
    if usual.exit_code == 0 {
      expect shown.exit_code == 0 and last_reading(shown.stdout) == 50
    } else {
      expect shown == usual
    }

    for command in ["run car", "move car new"] {
      refused = run_command(command)
      expected = if usual.exit_code == 0 { unwritable("access is denied", "5.0") } else { usual }
      expect refused.exit_code == 3
        and refused.stdout == ""
        and refused.stderr.ends_with(expected.stderr)
    }

    expect read_file_bytes("car") == unchanged and read_file_bytes("new") is none
  })
}

test "storage that opens the file, and then refuses to write it, still gives the reading" {
  with_small_odometer(() => {
    _ = drive("pulses 5000\n")
    Disk.write_at.answer_next(:failed(:read_only))
    expect run_command("move car new") == unwritable("the disk is read-only", "5.0")
    expect read_file_bytes("new") is none and run_command("show car").exit_code == 0
  })
}
