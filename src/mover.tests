// Moves an odometer between two file systems, while the devices and the power fail.
import grants
import system { FakeDisk, FakeLog }
import ./keeper { Keeper }
import ./ledger { Ledger }
import ./page_cache { PageCache }
import ./record { page_size }

const old_file = "car"
const new_file = "/tmp/new"

// A worn page takes a write without complaint, and reads back wrong once its own file has left the
// cache.
shared type FakeDevices { worn: (Text, Int)? = none, attached: io.Stat? = none }

FakeDevices is PageCache {
  fn attach(edit self, file: grants.Readable) {
    @attached = file.stat(".") catch _ { none }
  }

  fn evict(self) {
    Disk.drop_cache()
    (name, page) = @worn else return
    worn_file = io.stat(system.any_path(name)) catch _ { none }
    if worn_file is some(found)
        and found.inode == @attached?.inode
        and page * page_size < found.size {
      Fs.files[name][page * page_size + 5] = 0xee
    }
  }
}

with Fs, Disk, FileInfo, FileControl = FakeDisk.new(),
  PageCache = FakeDevices {},
  Log = FakeLog.new()

fn start(path: Path) -> Keeper { Keeper.restore(slot_file.open_alone(path)) }

// Makes an odometer of two slots, and drives it for a step and a fraction.
fn install(path: Path = old_file) {
  Fs.garbles_torn_writes = true
  slot_file.format(path, Record {
    plan: Plan { step: 100, life_km: 2 },
    ledger: Ledger.new(7, 1999),
    rotation: Rotation.formatted(2, 100),
  })

  drive(path)
}

fn drive(path: Path) {
  var running = start(path)
  running.handle(:pulses(401))
}

// The meters that a start would go on from, or none if it's refused.
fn meters(path: Path) -> Ledger? {
  start(path).record().ledger catch _ { none }
}

fn try_move(from: Path = old_file, to: Path = new_file, storage: Storage = Storage {}) -> Bool {
  _ = move(from, to, storage) catch _ { return false }
  true
}

fn expect_moved(before: Ledger?) {
  expect before is not none and meters(new_file) == before
  expect start(old_file) fails Barred { why: :closed(_), .. }
  wear = start(new_file).record().rotation
  expect wear == Rotation.formatted(wear.in_service.size, wear.endurance)
}

fn expect_refused(before: Ledger?) {
  expect before is not none and meters(old_file) == before and not io.exists(new_file)
}

test "whichever call fails, a move is either made or refused, and a refused one can be made later" {
  install()
  before = meters(old_file)
  Fs.false_sync_failures = each(0, 1)
  call = each(0..=120)
  Fs.failing_calls = [call]
  is_moved = try_move()

  // The range covers every call.
  expect call < 120 or not Fs.failing_calls.is_empty()
  Fs.failing_calls = []
  Disk.restart(0)
  if not is_moved {
    expect_refused(before)
    expect try_move()
  }

  expect_moved(before)
}

test "a move is refused if any page that it writes doesn't read back from the device" {
  install()
  before = meters(old_file)
  PageCache.worn = if each(false, true) { (new_file, each(0..6)) } else { (old_file, each(4..8)) }
  expect not try_move()
  Disk.restart(0)
  expect_refused(before)
}

test "a move is refused wherever the space runs out" {
  install()
  before = meters(old_file)
  Fs.free_bytes = each(0..20) * page_size / 2
  expect not try_move()
  expect_refused(before)
}

test "a move that can't make its file leaves the old one just as it was" {
  install()
  before = io.read(old_file)
  expect move(old_file, "nowhere/new", Storage {}) fails io.Error { reason: :missing, .. }
  expect io.read(old_file) == before
}

test "a refused move doesn't take back the label that opened the old file" {
  install("first")
  expect try_move("first", old_file)
  before = meters(old_file)
  Fs.failing_changes = [each(0..8)]
  expect not try_move()
  expect_refused(before)
}
