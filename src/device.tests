// A stand-in for the storage device, for use with a FakeDisk, and the odometers that tests put on
// it.
import grants
import system { FakeDisk, FakeLog }
import ./budget { Plan }
import ./keeper { Keeper }
import ./ledger { Kilometers, Ledger, Millimeters, PulsesPerTurn }
import ./new_file_cache { NewFileCache }
import ./page_cache { PageCache }
import ./record { Record, page_size }
import ./rotation { Endurance, Rotation, SlotCount }
import ./slot_file

pub const file_name = "car"

with Fs, Disk, FileInfo, FileControl = FakeDisk.new(),
  PageCache = FakeDevice {},
  Log = FakeLog.new()

// A worn page takes a write without complaint, and reads back wrong once it has left the cache.
// After `swap_after` more evictions, the file is renamed, and a bystander takes its name.
pub shared type FakeDevice {
  pub file: Path = file_name,
  pub worn_pages: List<Int> = [],
  pub swap_after: Int? = none,
}

fn FakeDevice.drop_cache(edit self) {
  if @swap_after == 0 {
    _ = Fs.rename(:path(@file), :path("{@file}.aside"))
    _ = Fs.rename(:path("{@file}.bystander"), :path(@file))
  }

  @swap_after = @swap_after.map(left => left - 1)
  Disk.drop_cache()
  for page in @worn_pages {
    at = page * page_size + 5
    if at < Fs.files[@file.display()].size { Fs.files[@file.display()][at] = 0xee }
  }
}

pub FakeDevice is PageCache {
  fn attach(self, _file: grants.Readable) {}

  fn evict(edit self) { @drop_cache() }
}

pub FakeDevice is NewFileCache {
  fn evict_file(edit self, _file: Path) -> NewFileCache.evict_file {
    @drop_cache()
    :done
  }
}

// A car whose display has steps of 100 m. By default, each pulse is one meter.
pub data Vehicle {
  life_km: Kilometers,
  pulses_per_turn: PulsesPerTurn = 2,
  tire_mm: Millimeters = 2000,
}

// Makes its odometer, and starts that.
pub fn Vehicle.install(
  self,
  slots: SlotCount,
  endurance: Endurance,
  path: Path = file_name,
) -> Keeper {
  Fs.garbles_torn_writes = true
  slot_file.format(path, Record {
    plan: Plan { step: 100, life_km: @life_km },
    ledger: Ledger.new(@pulses_per_turn, @tire_mm),
    rotation: Rotation.formatted(slots, endurance),
  })

  start(path)
}

pub fn start(path: Path = file_name) -> Keeper { Keeper.restore(slot_file.open_alone(path)) }

// The record in each page of the file.
pub fn saved_pages() -> List<Record?> {
  Fs.files[file_name].chunks(page_size).map(page => Record.from_page(page))
}
