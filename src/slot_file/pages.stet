// Reads and writes one page. A write counts only once it has been read back from the device.
part of slot_file

// Whether `found` is what a read of that page gave. A page that the device can't read has no
// record.
spec fn was_read(page: Int, found: Record?) -> Bool {
  (any io.File.read_exact(_, at, size) returned got {
    at == page * page_size
      and size == page_size
      and if got is some(contents) { Record.from_page(contents) == found } else { found is none }
  }) or (found is none and any io.File.read_exact(_, at, _) failed _ { at == page * page_size })
}

// Whether a read failed for a reason that isn't the page's. An I/O error has the reason `other`.
spec fn has_refused_read() -> Bool {
  any io.File.read_exact(_, _, _) failed problem { problem.reason is not :other }
}

fn read_record(file: io.File, page: Int) -> Record? {
  claim if succeeds { was_read(page, result) }
  claim fails == has_refused_read()

  Record.from_page(try read_page(file, page))
}

fn SlotFile.read_mark(self, page: Int) -> Mark? { Mark.from_page(try read_page(@lock, page)) }

// Returns none if the file ends first, or if the device gives an I/O error.
fn read_page(file: io.File, page: Int) -> List<u8>? {
  file.read_exact(page * page_size, page_size) catch io.Error { reason: :other, .. } { none }
}

fn SlotFile.write_page(self, page: Int, contents: [u8]) -> Bool {
  claim io.File.write_at.calls.size <= 1
  claim before Disk.sync(_, _) { io.File.write_at(_, page * page_size, contents) returned _ }
  claim before PageCache.evict() { Disk.sync returned :done }
  claim before io.File.read_exact(_, _, _) { PageCache.evict returned _ }
  claim if succeeds and result {
    last io.File.read_exact(_, page * page_size, _) returned some(found) and found == contents
  }

  @file.write_at(page * page_size, contents)

  // A full sync would also save the file's time, and so write the file system's journal each time.
  if Disk.sync(@file.handle, whole: false) is :failed(reason) { fail @file.error(reason) }

  PageCache.evict()
  @file.read_exact(page * page_size, page_size) is some(found) and found == contents
}

pub fn unverified(path: Path) -> error.Error {
  error.other("{path} didn't read back as it was written")
}
