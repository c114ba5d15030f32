// Moves that change the display's step.
import server/scenarios { CommandResult, read_file_bytes, run_command }
import /src/display { Step }
import /src/main { FakePageCache, drive, init_small, moved_at, on_empty_machine, refusal, warning }
import /src/page_cache { PageCache }

with scenarios, PageCache = FakePageCache {}

test "an odometer is moved to a coarser step, and then to a finer one" {
  on_empty_machine(() => {
    expect run_command(
      "init car --tire-mm 2000 --pulses-per-turn 4 --life-km 100 --slots 4 --writes-per-slot 1001 --start-km 84211"
    ) == CommandResult {}
    expect drive("service oil 15000\npulses 4069\n") == CommandResult {
      stdout: """
        odometer=84211.0 trip_a=0.0 trip_b=0.0
        odometer=84211.0 trip_a=0.0 trip_b=0.0 oil=15000.0
        odometer=84213.0 trip_a=2.0 trip_b=2.0 oil=14998.0

        """,
    }

    expect run_command("move car coarse --step-m 10")
      == refusal(2, "the display needs 10000 writes, and the slots have 4000")
    expect run_command("move car coarse --step-m 1000 --writes-per-slot 51") == CommandResult {
      stdout: """
        odometer=84213 trip_a=2 trip_b=2 oil=14998
        writes_left=200 reserved=100 slots=4 retired=none entered=84211 moved=84213

        """,
    }

    expect run_command("show car") == moved_at("84213.0")
    expect run_command("run coarse", input: "pulses 1930\npulses 1\npulses 469\n")
      == CommandResult {
        stdout: """
          odometer=84213 trip_a=2 trip_b=2 oil=14998
          odometer=84214 trip_a=3 trip_b=3 oil=14997

          """,
      }

    refused = run_command("move coarse fine --step-m 5")
    expect refused.exit_code == 2 and refused.stdout == ""
    expect refused.stderr.contains("has to be 1, 10, 100 or 1000")
    expect run_command("move coarse fine --step-m 1 --life-km 10 --writes-per-slot 5001")
      == CommandResult {
        stdout: """
          odometer=84214.234 trip_a=3.234 trip_b=3.234 oil=14996.766
          writes_left=20000 reserved=10000 slots=4 retired=none entered=84211.000 moved=84214.234

          """,
      }

    expect run_command("show coarse") == moved_at("84214")
  })
}

test "a step that would lower the reading is refused, until the car has reached one that it can show" {
  on_empty_machine(() => {
    _ = run_command("{init_small} --start-km 84213.4")
    before = read_file_bytes("car")
    expect run_command("move car new --step-m 1000")
      == refusal(2, "that step would turn the reading back from 84213.4 to 84213 km")
    expect read_file_bytes("car") == before and read_file_bytes("new") is none

    _ = drive("pulses 699\n")
    expect run_command("move car new --step-m 1000").stdout == """
      odometer=84214 trip_a=0 trip_b=0
      writes_left=2999997 reserved=10 slots=3 retired=none entered=84213 moved=84214

      """
  })
}

test "a move to the old step is the same as one that names none" {
  on_empty_machine(() => {
    _ = run_command("{init_small} --step-m 10 --start-km 7.25")
    _ = drive("pulses 19\n")
    expect run_command("move car new{each("", " --step-m 10")}").stdout == """
      odometer=7.26 trip_a=0.01 trip_b=0.01
      writes_left=2999997 reserved=1000 slots=3 retired=none entered=7.25 moved=7.26

      """
  })
}

test "after a change of step, the saves, the reserve and the warning count in the new steps" {
  on_empty_machine(() => {
    _ = run_command("{init_small} --step-m 1000")
    _ = drive("pulses 5127\n")
    _ = run_command("move car new --step-m 100 --life-km 2 --slots 2 --writes-per-slot 11")
    driven = run_command("run new", input: "pulses 73\n{"pulses 100\n".repeat(18)}")
    expect driven.stdout.lines().size == 20 and driven.stderr == warning("0.1")
    expect run_command("show new").stdout == """
      odometer=7.0 trip_a=7.0 trip_b=7.0
      writes_left=1 reserved=1 slots=2 retired=none moved=5.1

      """
  })
}

// A move to that step, after a drive. One that `ends_on_km` can be shown at every step.
data Leg { meters: u16, ends_on_km: Bool, step: Step }

type Legs = List<Leg> where it.size <= 4

// That distance as a display with that step prints it.
fn cut_to_step(meters: Int, step: Step) -> Text {
  exact = "{meters / 1000}.{(meters % 1000).zero_pad(3)}"
  dropped = if step == 1000 { 4 } else { "{step}".size - 1 }
  exact[..exact.size - dropped]
}

test "through any changes of step, no distance is gained or lost, and the reading never falls" (
  typed: u32,
  legs: Legs,
) {
  set_time_limit(120s)
  on_empty_machine(() => {
    var file = "car", step: Step = 1, total = Int(typed)
    _ = run_command("{init_small} --step-m 1 --start-km {cut_to_step(typed, 1)}")
    for index, leg in legs {
      // This is far enough that the drive is saved, whatever the step.
      end = total + 1000 + leg.meters
      driven = (if leg.ends_on_km { end.round_up(1000) } else { end }) - total
      _ = run_command("run {file}", input: "pulses {driven}\n")
      total += driven

      moved = run_command("move {file} car{index} --step-m {leg.step}")
      if total - total % leg.step < total - total % step {
        expect moved.exit_code == 2 and read_file_bytes("car{index}") is none
        continue
      }

      (reading, trip) = (cut_to_step(total, leg.step), cut_to_step(total - typed, leg.step))
      expect moved.stdout
        == "odometer={reading} trip_a={trip} trip_b={trip}\n"
          + "writes_left=2999997 reserved={10_000 / leg.step} slots=3 retired=none "
          + "entered={cut_to_step(typed, leg.step)} moved={reading}\n"
      expect run_command("show {file}") == moved_at(cut_to_step(total, step))
      (file, step) = ("car{index}", leg.step)
    }
  })
}
