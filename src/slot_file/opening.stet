// Opens and locks a file, and keeps its handles on that file.
part of slot_file

pub fn open_alone(path: Path) -> SlotFile {
  SlotFile.open(path, grants.readable(path)) catch io.Error { reason: :busy, .. } {
    fail error.other("another odometer is using the file")
  }
}

// Fails with `busy` if another keeper has the file. `cached` has to be the same file as `path`. One
// that can't be written is opened to read, and then every write fails.
pub fn SlotFile.open(path: Path, cached: grants.Readable) -> SlotFile {
  claim never uses files except [files.read, io.open_to_write, io.File.lock]

  file = SlotFile.open_cached(path) catch problem {
    if not means_read_only(problem) { fail problem }
    SlotFile.open_to_read(path, problem)
  }

  PageCache.attach(cached)
  file.check_name()
  file
}

// Its reads may come from the page cache, unless the caller has just evicted the file.
pub fn SlotFile.open_cached(path: Path) -> SlotFile {
  claim never uses files except [files.read, io.open_to_write, io.File.lock]

  lock = io.open_to_write(path, create: false)
  lock.lock(0s)
  file = io.open_to_write(path, create: false)

  // A move may have made the file again before it was locked.
  check_same_file(file, lock, otherwise: :busy)
  SlotFile { path, lock, file }
}

// A shared lock is all that a reader can take, and it keeps out any command that can write.
fn SlotFile.open_to_read(path: Path, take cause: io.Error) -> SlotFile {
  lock = file_details.open_regular_file(path)
  lock.lock(0s, shared: true)
  file = file_details.open_regular_file(path)
  check_same_file(file, lock, otherwise: :busy)
  SlotFile { path, lock, file, access: :opened_to_read(cause) }
}

// Fails unless a handle that was opened by name is on the locked file.
fn check_same_file(opened: io.File, lock: io.File, otherwise: system.FsError) {
  if not opened.stat().is_same_file(lock.stat()) { fail opened.error(otherwise) }
}

// Fails unless the name still leads to this file.
pub fn SlotFile.check_name(self) {
  if io.stat(@path)?.is_same_file(@lock.stat()) != true { fail @lock.error(:changed) }
}

// If a handle is just dropped after a failed sync, the runtime says so on standard error, and
// blocks if that's full.
fn SlotFile.close_spoiled(self) { _ = Disk.close(@file.handle) }

fn SlotFile.reopen(edit self) {
  @close_spoiled()
  opened = io.open_to_write(@path, create: false)
  check_same_file(opened, @lock, otherwise: :changed)
  @file = opened
}
