// Names that are links, or that come to lead to another file.
import file_details
import io
import server/scenarios {
  main_host, read_file_bytes, run_command, set_disk_fault, start_command, wait,
}
import /src/main { FakePageCache, cut_to, last_reading, on_empty_machine, refusal }
import /src/page_cache { PageCache }
import /src/record

with scenarios, PageCache = FakePageCache {}

// Points "car" at that file.
fn link_car_to(file: Path) {
  main_host().run_function(() => {
    io.remove("car")
    file_details.make_symlink(file, "car")
  })
}

// "a" reads 0.0, "b" reads 900.0, and "car" links to "a".
fn with_two_odometers(scene: fn()) {
  on_empty_machine(() => {
    _ = run_command("init a --tire-mm 2000 --pulses-per-turn 2 --slots 4 --life-km 100")
    _ = run_command("init b --tire-mm 2000 --pulses-per-turn 2 --slots 8 --life-km 100")
    _ = run_command("run b", input: "pulses 900000\n")
    link_car_to("a")
    before = read_file_bytes("b")
    scene()
    expect read_file_bytes("b") == before
  })
}

test "a run whose name has come to lead to another odometer stops at a failed sync" {
  with_two_odometers(() => {
    process = start_command("run car")
    wait(1s)
    link_car_to("b")
    process.type_text("pulses 1000\n")
    wait(100ms)
    Disk.sync.answer_next(:failed(:other))
    process.type_text("pulses 1000\n".repeat(5))
    expect process.wait_for_exit(1s) == 3 and last_reading(process.stdout()) == 10
    expect last_reading(run_command("show a").stdout) >= 10
  })
}

test "a move that fails is taken back, even if the old name has come to lead to another odometer" {
  with_two_odometers(() => {
    set_disk_fault(:slow(100ms))
    process = start_command("move car new")
    while read_file_bytes("a") is some(file) and file.size < 11 * record.page_size { wait(10ms) }
    link_car_to("b")
    Disk.sync.answer_next(:failed(:other))
    expect process.wait_for_exit(5s) == 3
    expect run_command("show a").exit_code == 0 and read_file_bytes("new") is none
  })
}

test "a repeated move doesn't replace a link to its new file" {
  on_empty_machine(() => {
    _ = run_command("init old --tire-mm 2000 --pulses-per-turn 2 --slots 3 --life-km 10")
    _ = run_command("move old new")
    cut_to("new", pages: 6)
    cut_to("old", pages: each(8, 10))
    link_car_to("new")
    expect run_command("move old car --slots 4") == refusal(3, "\"car\": it already exists")
    expect run_command("move old car").exit_code == 0 and run_command("show new").exit_code == 0
  })
}
