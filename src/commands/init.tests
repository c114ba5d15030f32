// Making an odometer, from zero or from a typed reading.
import server/scenarios { CommandResult, check_all_or_nothing, read_file, run_command }
import /src/main { FakePageCache, drive, init_small, on_empty_machine, refusal }
import /src/page_cache { PageCache }

with scenarios, PageCache = FakePageCache {}

test "a new odometer shows zero, and can't be made again" {
  on_empty_machine(() => {
    expect run_command("init car --tire-mm 1975 --pulses-per-turn 48") == CommandResult {}
    expect run_command("show car").stdout == """
      odometer=0.0 trip_a=0.0 trip_b=0.0
      writes_left=31999968 reserved=10000000 slots=32 retired=none

      """
    expect run_command(init_small) == refusal(3, "\"car\": it already exists")
  })
}

test "init refuses storage that couldn't last, and settings that make no sense" {
  on_empty_machine(() => {
    expect run_command("{init_small} --writes-per-slot 34")
      == refusal(2, "the display needs 100 writes, and the slots have 99")
    expect run_command("{init_small} --step-m 50").exit_code == 2
    expect run_command("init car --tire-mm 0 --pulses-per-turn 1").exit_code == 2
    expect run_command("init car --tire-mm 9 --pulses-per-turn 1 --slots 1").exit_code == 2
    expect read_file("car") is none
    expect run_command(
      "init car --tire-mm 9 --pulses-per-turn 1 --slots 2 --life-km 1 --writes-per-slot 6"
    ) == CommandResult {}
  })
}

test "whatever fails, init makes the whole file or none" {
  on_empty_machine(() => check_all_or_nothing(init_small, reads: ["show car"]))
}

test "an odometer can start at a typed reading, and show says so" {
  on_empty_machine(() => {
    expect run_command("{init_small} --start-km 84211.3") == CommandResult {}
    expect drive("pulses 99\npulses 1\n").stdout
      == "odometer=84211.3 trip_a=0.0 trip_b=0.0\nodometer=84211.4 trip_a=0.1 trip_b=0.1\n"
    expect run_command("show car").stdout == """
      odometer=84211.4 trip_a=0.1 trip_b=0.1
      writes_left=2999996 reserved=99 slots=3 retired=none entered=84211.3

      """
  })
}

test "a typed reading is printed as the display would, even if it's zero" {
  on_empty_machine(() => {
    (step, typed, shown) = each((100, "0", "0.0"), (1, "07.5", "7.500"), (1000, "12", "12"))
    expect run_command("{init_small} --step-m {step} --start-km {typed}") == CommandResult {}
    lines = run_command("show car").stdout
    expect lines.starts_with("odometer={shown} ") and lines.ends_with(" entered={shown}\n")
  })
}

test "init makes nothing from a reading that the display couldn't show" {
  on_empty_machine(() => {
    typed = each("''", "-1", "1.25", "10000000", "ten")
    expect run_command("{init_small} --start-km {typed}").exit_code == 2
      and read_file("car") is none
  })
}
