import system { FakeDisk }
import ./budget { Plan }
import ./device { FakeDevice, file_name }
import ./ledger { Ledger }
import ./rotation { Rotation }

with Fs, Disk, FileInfo, FileControl = FakeDisk.new(), PageCache = FakeDevice {}

fn first_record() -> Record {
  Record {
    plan: Plan { step: 100, life_km: 1 },
    ledger: Ledger.new(1, 1000),
    rotation: Rotation.formatted(2, 100),
  }
}

// This one goes in slot 0.
fn second_record() -> Record {
  Record { ..first_record(), rotation: first_record().rotation.next() else panic("it has room") }
}

fn open_file() -> SlotFile { SlotFile.open(file_name, grants.readable(file_name)) }

fn new_file() -> SlotFile {
  format(file_name, first_record())
  open_file()
}

test "a write changes the two pages of its slot, and survives a power cut" {
  var file = new_file()
  expect file.write(second_record())
  Disk.restart(0)
  row: List<Record?> = [second_record(), first_record()]
  expect open_file().read_all() == row + row
}

test "a write syncs only the data, so the file system's journal isn't worn" {
  var file = new_file()
  earlier = Disk.sync.calls.size
  expect file.write(second_record())
  expect Disk.sync.calls[earlier..].map(call => call.args.whole) == [false, false]
}

test "a worn page fails verification" {
  var file = new_file()
  PageCache.worn_pages = [each(0, 2)]
  expect not file.write(second_record())
}

test "after a failed sync, its record isn't read back, and the file can be written again" {
  var file = new_file()
  Fs.failing_syncs = 1
  expect not file.write(second_record())
  expect file.read_all().all(page => page == first_record())
  expect file.write(second_record())
}

test "a handle that a sync has spoiled is closed, or the runtime would block to report it" {
  var file = new_file()
  earlier = Disk.close.calls.size
  if each(false, true) {
    Fs.failing_syncs = 1
    expect file.restore() fails io.Error { reason: :other, .. }
  } else {
    Disk.sync.answer_next(:failed(each(:other, :full)))
    _ = file.write(second_record()) catch _ { false }
  }

  expect Disk.close.calls.size == earlier + 1
}

test "a slot isn't written if neither of its copies can be read" {
  var file = new_file()
  Fs.files[file_name][2 * page_size] ^= 1
  before = copy Fs.files[file_name]
  Disk.read_at.answer_next(:failed(:other))
  expect not file.write(second_record())
  expect Fs.files[file_name] == before
}

test "a read-only disk isn't blamed on the slot" {
  var file = new_file()
  Disk.write_at.answer_next(:failed(:read_only))
  expect file.write(second_record()) fails io.Error { reason: :read_only, .. }
}

test "a second keeper can't open the file, and a second format can't replace it" {
  _file = new_file()
  expect open_file() fails io.Error { reason: :busy, .. }
  expect format(file_name, second_record()) fails io.Error { reason: :exists, .. }
}

test "a page that gives an I/O error counts as one damaged copy" {
  var file = new_file()
  expect file.write(second_record())
  Disk.read_at.answer_next(:failed(:other))
  expect file.read_all() == [none, first_record(), second_record(), first_record()]
}

test "a read that fails for another reason isn't blamed on the page" {
  file = new_file()
  Disk.read_at.answer_next(:failed(:denied))
  expect file.read_all() fails io.Error { reason: :denied, .. }
}
