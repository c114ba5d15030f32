// A stand-in for the storage device, for use with a FakeDisk.
import grants
import system { FakeDisk }
import ./page_cache { PageCache }
import ./record { page_size }

pub const file_name = "odometer.slots"

with Fs, Disk, FileInfo, FileControl = FakeDisk.new()

// A worn page takes a write without complaint, and reads back wrong once it has left the cache.
pub shared type FakeDevice { pub worn_pages: List<Int> = [] }

pub FakeDevice is PageCache {
  fn attach(self, _file: grants.Readable) {}

  fn evict(self) {
    Disk.drop_cache()
    for page in @worn_pages { Fs.files[file_name][page * page_size + 5] = 0xee }
  }
}
