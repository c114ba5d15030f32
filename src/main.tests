// These tests run the real main on a simulated machine.
import grants
import server/scenarios {
  CommandResult, check_all_or_nothing, main_host, read_file, run_command, write_file,
}
import ./page_cache { PageCache }

shared type FakePageCache {}

FakePageCache is PageCache {
  fn attach(self, _file: grants.Readable) {}
  fn evict(self) { main_host().edit_disk(disk => disk.drop_cache()) }
}

with scenarios, PageCache = FakePageCache {}

// Each pulse is one meter.
const init_small = "init car --tire-mm 2000 --pulses-per-turn 2 --slots 3 --life-km 10"

fn on_empty_machine(scene: fn()) { scenarios.run(main, autostart: false, scene) }

fn refusal(exit_code: Int, message: Str) -> CommandResult {
  CommandResult { exit_code, stderr: "odometer: {message}\n" }
}

test "a new odometer shows zero, and can't be made again" {
  on_empty_machine(() => {
    expect run_command("init car --tire-mm 1975 --pulses-per-turn 48") == CommandResult {}
    expect run_command("show car").stdout == """
      odometer=0.0 trip_a=0.0 trip_b=0.0
      writes_left=31999968 reserved=10000000 slots=32 retired=none

      """
    expect run_command(init_small) == refusal(3, "\"car\": it already exists")
  })
}

test "init refuses storage that couldn't last, and settings that make no sense" {
  on_empty_machine(() => {
    expect run_command("{init_small} --writes-per-slot 34")
      == refusal(2, "the display needs 100 writes, and the slots have 99")
    expect run_command("{init_small} --step-m 50").exit_code == 2
    expect run_command("init car --tire-mm 0 --pulses-per-turn 1").exit_code == 2
    expect run_command("init car --tire-mm 9 --pulses-per-turn 1 --slots 1").exit_code == 2
    expect read_file("car") is none
  })
}

test "a missing or foreign file isn't taken for a new odometer" {
  on_empty_machine(() => {
    expect run_command("show car") == refusal(3, "\"car\": no such file or folder")
    write_file("car", "notes\n".repeat(2000))
    expect run_command("show car") == refusal(3, "the file has no odometer record")
    expect read_file("car") == "notes\n".repeat(2000)
  })
}

test "whatever fails, init makes the whole file or none" {
  on_empty_machine(() => check_all_or_nothing(init_small, reads: ["show car"]))
}
