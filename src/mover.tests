// Moves an odometer between two file systems, while the devices and the power fail.
import file_details
import system { FakeDisk, FakeLog }
import tasks
import ./device { FakeDevice, Vehicle, start }
import ./ledger { Ledger }
import ./new_file_cache { NewFileCache }
import ./page_cache { PageCache }
import ./record { page_size }

const old_file = "car"  // This is the file of a FakeDevice that names none.
const new_file = "/tmp/new"

with Fs, Disk, FileInfo, FileControl = FakeDisk.new(),
  PageCache = FakeDevice {},
  NewFileCache = FakeDevice { file: new_file },
  Log = FakeLog.new()

const vehicle = Vehicle { life_km: 2, pulses_per_turn: 7, tire_mm: 1999 }

// Makes an odometer, and drives it for a step and a fraction.
fn make_driven(path: Path = old_file, slots: SlotCount = 2) {
  _ = vehicle.install(slots, 100, path)
  drive(path)
}

fn drive(path: Path) {
  var running = start(path)
  running.handle(:pulses(401))
}

// The meters that a start would go on from, or none if it's refused.
fn meters(path: Path) -> Ledger? {
  start(path).record().ledger catch _ { none }
}

fn try_move(from: Path = old_file, to: Path = new_file, storage: Storage = Storage {}) -> Bool {
  _ = move(from, to, storage) catch _ { return false }
  true
}

fn expect_moved(before: Ledger?) {
  expect before is not none and meters(new_file) == before
  expect start(old_file) fails Barred { why: :closed(_), .. }
  wear = start(new_file).record().rotation
  expect wear == Rotation.formatted(wear.in_service.size, wear.endurance)
}

fn expect_refused(before: Ledger?) {
  expect before is not none and meters(old_file) == before and not io.exists(new_file)
}

test "whichever call fails, a move is either made or refused, and a refused one can be made later" {
  make_driven()
  before = meters(old_file)
  Fs.false_sync_failures = each(0, 1)
  call = each(0..=120)
  Fs.failing_calls = [call]
  is_moved = try_move()

  // The range covers every call.
  expect call < 120 or not Fs.failing_calls.is_empty()
  Fs.failing_calls = []
  Disk.restart(0)
  if not is_moved {
    expect_refused(before)
    expect try_move()
  }

  expect_moved(before)
}

test "a move is refused if any page that it writes doesn't read back from the device" {
  make_driven()
  before = meters(old_file)
  if each(false, true) {
    NewFileCache.worn_pages = if each(false, true) { [each(0..6)] } else { [0, 1, 2, 3] }
  } else {
    PageCache.worn_pages = [each(4..8)]
  }

  expect not try_move()
  Disk.restart(0)
  expect_refused(before)
}

test "a move is refused if its new file can't be dropped from the page cache" {
  make_driven()
  before = meters(old_file)
  if each(false, true) { NewFileCache.evict_file.answer_next(:done) }
  NewFileCache.evict_file.answer_next(:failed("no access"))
  expect not try_move()
  expect_refused(before)
}

test "a move is refused wherever the space runs out" {
  make_driven()
  before = meters(old_file)
  Fs.free_bytes = each(0..20) * page_size / 2
  expect not try_move()
  expect_refused(before)
}

test "a move that can't make its file leaves the old one just as it was" {
  make_driven()
  before = io.read(old_file)
  expect move(old_file, "nowhere/new", Storage {}) fails io.Error { reason: :missing, .. }
  expect io.read(old_file) == before
}

test "a refused move doesn't take back the label that opened the old file" {
  make_driven("first")
  expect try_move("first", old_file)
  before = meters(old_file)
  Fs.failing_changes = [each(0..8)]
  expect not try_move()
  expect_refused(before)
}

// A move makes fewer writes, syncs and other changes than this.
const max_changes = 30

test "wherever the power is cut, at most one file counts, and repeating the move finishes it" {
  make_driven()
  var before = meters(old_file)
  changes = each(0..=max_changes)
  Fs.power_loss_after = changes
  _ = try_move()
  Disk.restart(each(0..6))
  expect meters(old_file) is none or meters(new_file) is none
  if meters(old_file) is not none {
    expect changes < max_changes and meters(old_file) == before
    if each(false, true) { drive(old_file) }
    before = meters(old_file)
  }

  is_finished = meters(new_file) is not none
  expect try_move() != is_finished
  Disk.restart(0)
  expect_moved(before)
}

fn cut_to(path: Path, pages: Int) {
  file = io.open_to_write(path)
  file.resize(pages * page_size)
  file.sync()
}

// Leaves the files as a move does that's cut short after that many copies of the seal.
fn leave_unfinished(seals: Int, to: Path = new_file, storage: Storage = Storage {}) {
  expect try_move(to: to, storage: storage)
  cut_to(to, 4)
  cut_to(old_file, 6 + seals)
  expect start(to) fails Barred { why: :awaited(_), .. }
}

test "a sealed file can't be moved anywhere else, and an unfinished one can't be moved on" {
  make_driven()
  leave_unfinished(seals: each(1, 2))
  expect move(old_file, "third", Storage {}) fails Barred { why: :closed(_), .. }
  expect move(new_file, "third", Storage {}) fails Barred { why: :awaited(_), .. }
  expect not io.exists("third") and try_move()
}

test "a move that was abandoned for another can't be finished too" {
  make_driven()
  before = meters(old_file)
  leave_unfinished(seals: 0, to: "abandoned")
  expect try_move()
  expect move(old_file, "abandoned", Storage {}) fails Barred { why: :closed(_), .. }
  expect meters("abandoned") is none
  expect_moved(before)
}

test "an unfinished file isn't taken over by another odometer with the same readings" {
  make_driven()
  if each(false, true) {
    make_driven("twin")
  } else {
    make_driven("labeled")
    expect try_move("labeled", "twin")
  }

  leave_unfinished(seals: each(0..=2))
  expect move("twin", new_file, Storage {}) fails io.Error { reason: :exists, .. }
  expect try_move()
}

test "a repeated move goes by its own options, and changes nothing if they won't do" {
  make_driven()
  before = meters(old_file)
  leave_unfinished(seals: each(0..=2))
  files = copy Fs.files
  expect move(old_file, new_file, Storage { life_km: 99 }) fails budget.TooFewWrites { .. }
  expect Fs.files == files

  expect move(old_file, new_file, Storage { slots: 3 }).slots() == 3
  expect_moved(before)
}

test "a repeated move goes by its own step, and the old file is closed at its own reading" {
  make_driven()
  before = meters(old_file)
  seals = each(0..=2)
  leave_unfinished(seals, storage: Storage { step_m: 10, life_km: 1 })
  files = copy Fs.files
  expect move(old_file, new_file, Storage { step_m: 1000 }) fails WouldGoBack { .. }
  expect Fs.files == files

  // Once the old file is sealed, the new one may have shown its own digits.
  if seals > 0 {
    expect move(old_file, new_file, Storage { step_m: 100 }) fails WouldGoBack { .. }
    expect Fs.files == files
  }

  (step, reading) = if seals > 0 { each((10, 11), (1, 114)) } else { each((10, 11), (100, 1)) }
  storage = Storage {
    step_m: step,
    life_km: 1,
    writes_per_slot: if step == 1 { 1000 } else { 100 },
  }

  expect move(old_file, new_file, storage).reading() == reading
  expect start(old_file) fails Barred { why: :closed(Seal { at: 1, .. }), .. }
  expect_moved(before)
}

test "a move to a coarser step isn't finished once the old file has shown more than that could" {
  make_driven()
  for _ in 0..8 { drive(old_file) }
  coarser = Storage { step_m: 1000 }
  leave_unfinished(seals: 0, storage: coarser)
  drive(old_file)
  before = meters(old_file)
  expect move(old_file, new_file, coarser) fails WouldGoBack { .. }
  expect meters(old_file) == before and meters(new_file) is none
  expect try_move()
  expect_moved(before)
}

test "a damaged page opens neither file of an unfinished move, and doesn't stop it" {
  make_driven()
  before = meters(old_file)
  leave_unfinished(seals: 2)
  (name, page) = if each(false, true) { (new_file, each(0..4)) } else { (old_file, each(0..8)) }
  Fs.files[name][page * page_size + 5] ^= 1
  expect meters(old_file) is none and meters(new_file) is none
  expect try_move()
  expect_moved(before)
}

test "a seal that a start couldn't read doesn't take back what was counted meanwhile" {
  make_driven()
  leave_unfinished(seals: 1)
  Fs.files[old_file][6 * page_size + 5] ^= 1
  drive(old_file)
  before = meters(old_file)
  Fs.files[old_file][6 * page_size + 5] ^= 1
  expect try_move()
  expect_moved(before)
}

test "a new file that has counted isn't made again, even if it loses all sign of that" {
  make_driven()
  expect try_move()
  drive(new_file)
  cut_to(new_file, 2)
  Fs.files[new_file][5] ^= 1
  expect not try_move() and meters(new_file) is none
}

type Change = Int where 0 <= it <= max_changes
type Errors = List<Change> where it.size <= 3

// One try at the move, and whether the car is driven afterward. A seed chooses what a power cut
// leaves of the changes that weren't synced.
data Attempt {
  errors: Errors,
  do_failed_syncs_save: Bool,
  power_cut: (Change, u8)?,
  has_more_slots: Bool,
  has_finer_step: Bool,
  is_driven: Bool,
}

type Attempts = List<Attempt> where it.size <= 5

test "whatever fails, and however often, just one odometer is left, with all that it has shown" (
  attempts: Attempts,
) {
  make_driven()
  var shown = meters(old_file)
  for attempt in attempts {
    Fs.failing_changes = attempt.errors.map(change => change)
    Fs.false_sync_failures = if attempt.do_failed_syncs_save { 3 } else { 0 }
    if attempt.power_cut is some((changes, _)) { Fs.power_loss_after = changes }
    _ = try_move(storage: Storage {
      step_m: if attempt.has_finer_step { 10 } else { 100 },
      life_km: 1,
      slots: if attempt.has_more_slots { 3 } else { 2 },
    })

    Fs.failing_changes = []
    if attempt.power_cut is some((_, seed)) { Disk.restart(Int(seed)) }

    expect meters(old_file) is none or meters(new_file) is none
    counting: Path = if meters(old_file) is none { new_file } else { old_file }
    if meters(counting) is none { continue }
    expect meters(counting) == shown
    if attempt.is_driven { drive(counting) }
    shown = meters(counting)
  }

  Disk.restart(0)
  if meters(new_file) is none {
    // A new file that may have shown a finer reading is only finished with that step.
    _ = move(old_file, new_file, Storage {}) catch WouldGoBack(change) {
      expect change.last.plan.step == 10 and meters(old_file) is none
      move(old_file, new_file, Storage { step_m: 10, life_km: 1 })
    }
  }

  expect meters(new_file) == shown and meters(old_file) is none
}

// Runs the command while another odometer takes one of the two names, and one change fails. The
// other odometer has to be left as it was.
fn with_bystander(name: Path, command: fn()) {
  make_driven("{name}.bystander", slots: 5)
  before = io.read("{name}.bystander")
  Fs.failing_changes = [each(0..=max_changes)]
  command()
  Fs.failing_changes = []
  (PageCache.swap_after, NewFileCache.swap_after) = (none, none)
  Disk.restart(0)

  if not io.exists("{name}.bystander") {
    expect io.read(name) == before
    io.rename(name, "{name}.bystander")
    if io.exists("{name}.aside") { io.rename("{name}.aside", name) }
  }

  expect io.read("{name}.bystander") == before
}

test "whenever another file takes its name, and whatever fails, a run only changes its own" {
  make_driven(slots: 4)
  var shown = 0
  with_bystander(old_file, () => {
    PageCache.swap_after = each(0..6)
    {
      var running = start(old_file)
      for _ in 0..4 {
        running.handle(:pulses(401))
        shown = running.reading()
      }
    } catch _ {}
  })

  expect start(old_file).reading() >= shown
}

test "whenever another file takes either name, and whatever fails, a move only changes its own" {
  set_time_limit(120s)
  make_driven()
  before = meters(old_file)
  if each(none, some(0), some(2)) is some(seals) { leave_unfinished(seals) }
  storage = Storage { slots: each(2, 3) }
  is_old = each(false, true)
  with_bystander(if is_old { old_file } else { new_file }, () => {
    if is_old { PageCache.swap_after = each(0..5) } else { NewFileCache.swap_after = each(0..3) }
    _ = try_move(storage: storage)
  })

  // With the names put back, the move is finished, or can be.
  if meters(new_file) is none { expect try_move() }
  expect_moved(before)
}

// What a start would display, in meters, or none if it's refused.
fn displayed(path: Path) -> Int? {
  running = start(path) catch _ { return none }
  running.reading() * running.plan.step
}

type KeptPages = Int where 2 <= it <= 6
type FineStep = Int where 0 <= it <= 2

// One more try at the move, after the new file has been cut down to some of its pages.
data Repeat {
  kept_pages: KeptPages?,
  step: FineStep,
  errors: Errors,
  power_cut: (Change, u8)?,
  is_disk_full: Bool,
}

type Repeats = List<Repeat> where it.size <= 5

test "however the new file is cut and the move repeated, no file shows less than either has" (
  first_step: FineStep,
  repeats: Repeats,
) {
  make_driven()
  steps: [Step; 3] = [1, 10, 100]
  roomy = Storage { life_km: 1, writes_per_slot: 1000 }
  expect try_move(storage: Storage { ..roomy, step_m: steps[first_step] })
  var shown = displayed(new_file) else panic("it was moved")
  for repeat in repeats {
    if repeat.kept_pages is some(pages) and pages * page_size < Fs.files[new_file].size {
      cut_to(new_file, pages)
    }

    Fs.failing_changes = repeat.errors.map(change => change)
    if repeat.power_cut is some((changes, _)) { Fs.power_loss_after = changes }
    if repeat.is_disk_full { Fs.free_bytes = 0 }
    _ = try_move(storage: Storage { ..roomy, step_m: steps[repeat.step] })
    (Fs.failing_changes, Fs.free_bytes) = ([], 1_000_000_000)
    Disk.restart(Int(repeat.power_cut?.1 else 0))

    expect displayed(old_file) is none
    if displayed(new_file) is some(reading) {
      expect reading >= shown
      shown = reading
    }
  }

  if displayed(new_file) is none { expect try_move(storage: Storage { ..roomy, step_m: 1 }) }
  expect displayed(new_file) is some(reading) and reading >= shown
}

test "a new file with two names isn't made again, since each could then be finished" {
  make_driven()
  before = meters(old_file)
  leave_unfinished(seals: 2, to: "one")
  file_details.make_hard_link("one", "other")
  expect move(old_file, "one", Storage { slots: 3 }) fails io.Error { reason: :exists, .. }
  expect try_move(to: "one") and not try_move(to: "other")
  expect meters("one") == before
}

test "a file that takes the new one's name while that's being made again isn't replaced" {
  make_driven()
  leave_unfinished(seals: 2)
  make_driven("/tmp/bystander", slots: 5)
  before = io.read("/tmp/bystander")
  free = Fs.free_bytes
  (is_moved, _) = tasks.all(
    () => try_move(storage: Storage { slots: 3 }),
    () => {
      while Fs.free_bytes == free { _ = tasks.sleep(0s) }
      _ = Fs.rename(:path("/tmp/bystander"), :path(new_file))
    },
  )

  expect not is_moved and io.read(new_file) == before
}
