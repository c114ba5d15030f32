// Reads and writes the file's slots. A write counts only once it has been read back from the
// device.
//
// A file's name can come to lead to another file at any time. So every change goes through a
// handle, and whatever is opened by name a second time is first compared with the locked file.
import error
import file_changes
import file_details
import grants
import io
import ./durability { can_follow, is_first, is_safe_pick, is_safe_write }
import ./marks { Barred, Mark, Survey }
import ./page_cache { PageCache }
import ./record { Record, Restored, page_size }
import ./rotation

// A handle is useless after a failed sync, so the lock is held on one of its own, which a survey
// reads through. `trouble` is a write's failure that wasn't its slot's fault, or why the file could
// only be opened to read. `newest` is the record that was last restored or verified, which the file
// has to keep (see durability.stet).
pub type SlotFile {
  path: Path,
  lock: io.File,
  file: io.File,
  pub readonly trouble: io.Error? = none,
  pub readonly newest: ProofOnly<Record?> = proof_only(none),
}

// A command had to write, and couldn't. `record` is the file's newest.
pub data Unwritable { cause: io.Error, record: Record }

pub fn is_read_only(problem: io.Error) -> Bool { problem.reason is :denied | :read_only }

pub fn is_unwritable(problem: io.Error) -> Bool {
  is_read_only(problem) or problem.reason is :full | :too_large
}

// Whether every page of a file has that record.
spec fn is_filled_with(contents: [u8], first: Record) -> Bool {
  contents.size == 2 * first.slots() * page_size and every at in 0..2 * first.slots() {
    Record.from_page(contents[at * page_size..(at + 1) * page_size]) == first
  }
}

// Every page gets the first record, so the file's space is allocated now, and a page with no record
// is always a damaged one.
fn new_contents(first: Record) -> List<u8> {
  claim is_filled_with(result, first)

  page = first.to_page()
  var contents = List<u8>()
  for done in 0..2 * first.slots() {
    invariant contents.size == done * page_size

    contents.extend(page)
  }

  contents
}

// Makes the whole file or none of it, and never replaces one.
pub fn format(path: Path, first: Record) {
  proved require is_first(first)
  claim never uses files except [io.save_new]
  claim before io.save_new(_, saved, _) { is_filled_with(saved, first) }

  io.save_new(path, new_contents(first))
}

// Puts a whole new file in this one's place, or leaves it as it is.
pub fn SlotFile.reformat(self, first: Record) {
  proved require is_first(first)
  claim before file_changes.Writer.add(_, saved) { is_filled_with(saved, first) }

  // The syncs are made here, so that nothing slow comes between the last check and the rename.
  @check_only_name()
  file_changes.save_by_writer(@path, durable: false, out => {
    out.add(new_contents(first))
    out.sync()
    @check_only_name()
  })

  io.sync_parent(@path)
}

// Under another name, the file would outlive its replacement, and a move could finish both.
fn SlotFile.check_only_name(self) {
  own = file_details.metadata_of(@lock)
  if file_details.metadata(@path, follow: false)?.is_same_file(own) != true or own.links > 1 {
    fail @lock.error(:exists)
  }
}

// Fails with `busy` if another keeper has the file. `cached` has to be the same file as `path`. One
// that can't be written is opened to read, and then every write fails.
pub fn SlotFile.open(path: Path, cached: grants.Readable) -> SlotFile {
  claim never uses files except [files.read, io.open_to_write, io.File.lock]

  file = SlotFile.open_cached(path) catch problem {
    if not is_read_only(problem) { fail problem }
    SlotFile.open_to_read(path, problem)
  }

  PageCache.attach(cached)
  file.check_name()
  file
}

// Its reads may come from the page cache, unless the caller has just evicted the file.
pub fn SlotFile.open_cached(path: Path) -> SlotFile {
  claim never uses files except [files.read, io.open_to_write, io.File.lock]

  lock = io.open_to_write(path, create: false)
  lock.lock(0s)
  file = io.open_to_write(path, create: false)

  // A move may have made the file again before it was locked.
  if not file.stat().is_same_file(lock.stat()) { fail file.error(:busy) }
  SlotFile { path, lock, file }
}

// A shared lock is all that a reader can take, and it keeps out any command that can write.
fn SlotFile.open_to_read(path: Path, take trouble: io.Error) -> SlotFile {
  lock = file_details.open_regular_file(path)
  lock.lock(0s, shared: true)
  file = file_details.open_regular_file(path)
  if not file.stat().is_same_file(lock.stat()) { fail file.error(:busy) }
  SlotFile { path, lock, file, trouble }
}

// `newest` is the file's newest record, whose reading the failure gives.
pub fn SlotFile.check_writable(self, newest: Record) {
  claim fails == (@trouble is not none)

  if @trouble is some(cause) { fail Unwritable { cause, record: newest } }
}

// Fails unless the name still leads to this file.
pub fn SlotFile.check_name(self) {
  if io.stat(@path)?.is_same_file(@lock.stat()) != true { fail @lock.error(:changed) }
}

pub fn open_alone(path: Path) -> SlotFile {
  SlotFile.open(path, grants.readable(path)) catch io.Error { reason: :busy, .. } {
    fail error.other("another odometer is using the file")
  }
}

// Picks the record to go on from.
pub fn SlotFile.restore(edit self) -> Restored {
  claim never uses files except [files.read, io.File.sync, io.sync_parent]
  claim if succeeds { @newest == result.record }
  claim if succeeds {
    last SlotFile.read_all(_) returned pages
      and last record.restore(pages) returned found
      and found == result
      and is_safe_pick(pages, result.record)
  }

  // A file that's closed, or that a move has yet to open, gives no record to count on from.
  claim if succeeds {
    last SlotFile.survey(_) returned surveyed and surveyed.bar() is none
  }

  // A record that may only be in memory isn't gone on from.
  claim if succeeds {
    last SlotFile.sync(_) returned is_synced and (is_synced or result.has_both_copies)
  }

  surveyed = @first_survey()
  if surveyed.bar() is some(why) { fail Barred { why, newest: surveyed.newest } }
  restored = record.restore(surveyed.pages)

  // A second copy is only written once the first has been synced, but a lone one may be in memory.
  if not surveyed.is_synced and not restored.has_both_copies { @check_writable(restored.record) }

  // No readable record is newer, and a file that keeps a record has a readable copy of it.
  proof durability.newest_is_safe(surveyed.pages, restored.record)
  @newest = proof_only(restored.record)
  restored
}

// A disk that turns out to be full or read-only at the sync is then read like any that can't be
// written.
pub fn SlotFile.first_survey(edit self) -> Survey {
  @survey() catch io.Error(problem) {
    @close_spoiled()
    if not is_unwritable(problem) { fail problem }
    @trouble = problem
    @survey()
  }
}

// Reads the whole file from the device.
pub fn SlotFile.survey(self) -> Survey {
  claim never uses files except [files.read, io.File.sync, io.sync_parent]

  claim if succeeds {
    last SlotFile.read_all(_) returned pages and result.pages == pages
  }

  claim before SlotFile.read_all(_) { SlotFile.sync returned _ }

  is_synced = @sync()
  pages = @read_all()
  newest = record.find_newest(pages) else fail record.Unrecoverable.no_record

  // One page more than a seal takes is enough to tell that something else has padded the file.
  end = 2 * newest.slots()
  var found = List<Mark?>()
  for page in end..min(@lock.size() / page_size, end + marks.sealed_size + 1) {
    found.push(@read_mark(page))
  }

  Survey { pages, newest, marks: found, is_synced }
}

// A run that was killed may have left a record, or even the file's name, only in memory. Showing
// that reading would let a power cut take it back. Returns false if unwritable storage refuses.
fn SlotFile.sync(self) -> Bool {
  claim if succeeds and result { io.File.sync returned _ and io.sync_parent returned _ }
  claim if succeeds and not result { @trouble is not none }

  {
    @file.sync()
    io.sync_parent(@path)
    true
  } catch problem {
    if @trouble is none { fail problem }
    @close_spoiled()
    false
  }
}

fn SlotFile.read_mark(self, page: Int) -> Mark? {
  contents = @lock.read_exact(page * page_size, page_size) catch io.Error { reason: :other, .. } {
    return none
  }

  Mark.from_page(try contents)
}

// Whether `found` is what a read of that page gave. A page that the device can't read has no
// record.
spec fn was_read(page: Int, found: Record?) -> Bool {
  (any io.File.read_exact(_, at, size) returned got {
    at == page * page_size
      and size == page_size
      and if got is some(contents) { Record.from_page(contents) == found } else { found is none }
  }) or (found is none and any io.File.read_exact(_, at, _) failed _ { at == page * page_size })
}

// Whether a read failed for a reason that isn't the page's. An I/O error has the reason `other`.
spec fn has_refused_read() -> Bool {
  any io.File.read_exact(_, _, _) failed problem { problem.reason is not :other }
}

// Returns the record that the device holds in each page.
fn SlotFile.read_all(self) -> List<Record?> {
  claim before io.File.read_exact(_, _, _) { PageCache.evict returned _ }

  // No page is left out, up to the last copy in the largest file.
  claim if succeeds {
    last io.File.size(_) returned size
      and result.size == min(size / page_size, 2 * rotation.max_slots)
  }

  claim if succeeds {
    every page, found in result { was_read(page, found) }
  }

  // Once it has begun reading, an I/O error can't stop it.
  claim if fails { io.File.read_exact never called or has_refused_read() }

  PageCache.evict()

  var pages = List<Record?>()
  for page in 0..min(@lock.size() / page_size, 2 * rotation.max_slots) {
    pages.push(read_record(@lock, page))
  }

  pages
}

fn read_record(file: io.File, page: Int) -> Record? {
  claim if succeeds { was_read(page, result) }
  claim fails == has_refused_read()

  contents = file.read_exact(page * page_size, page_size) catch io.Error { reason: :other, .. } {
    return none
  }

  Record.from_page(try contents)
}

// Whether neither of that slot's copies can be read.
pub fn SlotFile.is_lost(self, slot: Int, slots: Int) -> Bool {
  [main, mirror] = record.pages_of(slot, slots)
  read_record(@file, main) is none and read_record(@file, mirror) is none
}

// Whether that page was written with the record, and then read back from the device.
spec fn was_verified(page: Int, saved: Record) -> Bool {
  any SlotFile.write_page(_, written, contents) returned true {
    written == page and Record.from_page(contents) == saved
  }
}

// Writes both copies in the record's own slot, and returns whether both were verified. It fails if
// the trouble isn't that slot's, as when the disk is full or read-only, and then so does every
// later write. Trying again could wear the slot twice, or blame it for the spoiled handle.
pub fn SlotFile.write(edit self, saved: Record) -> Bool {
  proved require @newest is some(kept) and can_follow(saved, kept)
  claim never uses files except [files.read, io.open_to_write, io.File.write_at, Disk.sync]
  claim @newest == if succeeds and result { some(saved) } else { old @newest }
  claim if fails io.Error { @trouble is not none }
  claim if old @trouble is not none { fails and io.File.write_at never called }

  // Wherever the power is cut, the file still keeps the newest record.
  claim before io.File.write_at(_, at, _) {
    old @newest is some(kept) and is_safe_write(at / page_size, saved, kept)
  }

  // A save that's reported as verified has left both copies.
  claim if succeeds and result {
    every page in record.pages_of(saved.rotation.slot, saved.slots()) { was_verified(page, saved) }
  }

  if @trouble is some(earlier) { fail earlier }
  proof {
    if @newest is some(kept) { durability.own_pages_are_safe(saved, kept) }
  }

  is_verified = @write_or_reopen(saved) catch io.Error(problem) {
    @close_spoiled()
    @trouble = problem
    fail problem
  }

  if is_verified { @newest = proof_only(saved) }
  is_verified
}

// An I/O error is the slot's fault, so it only fails the verification.
fn SlotFile.write_or_reopen(edit self, saved: Record) -> Bool {
  @write_copies(saved) catch io.Error { reason: :other, .. } {
    @reopen()
    false
  }
}

// If a handle is just dropped after a failed sync, the runtime says so on standard error, and
// blocks if that's full.
fn SlotFile.close_spoiled(self) { _ = Disk.close(@file.handle) }

fn SlotFile.reopen(edit self) {
  @close_spoiled()
  opened = io.open_to_write(@path, create: false)
  if not opened.stat().is_same_file(@lock.stat()) { fail opened.error(:changed) }
  @file = opened
}

fn SlotFile.write_copies(self, saved: Record) -> Bool {
  spec copies = record.pages_of(saved.rotation.slot, saved.slots())

  // Nothing is written but this record, in a whole page of its own slot.
  claim before io.File.write_at(_, at, contents) {
    contents.size == page_size
      and Record.from_page(contents) == saved
      and (at == copies[0] * page_size or at == copies[1] * page_size)
  }

  // A copy is only written once the other has been read as a record. So no run of power cuts can
  // leave a slot with neither, which would stop the next restore.
  claim before SlotFile.write_page(_, page, _) {
    other = if page == copies[0] { copies[1] } else { copies[0] }
    any io.File.read_exact(_, at, _) returned some(found) {
      at == other * page_size and Record.from_page(found) is not none
    }
  }

  // And each is worn by one write at most.
  claim before SlotFile.write_page(_, page, _) { SlotFile.write_page(page: page) never called }

  [main, mirror] = record.pages_of(saved.rotation.slot, saved.slots())
  is_main_good = read_record(@file, main) is not none
  if not is_main_good and read_record(@file, mirror) is none { return false }
  (first, second) = if is_main_good { (mirror, main) } else { (main, mirror) }

  contents = saved.to_page()
  @write_page(first, contents) and @write_page(second, contents)
}

fn SlotFile.write_page(self, page: Int, contents: [u8]) -> Bool {
  claim io.File.write_at.calls.size <= 1
  claim before Disk.sync(_, _) { io.File.write_at(_, page * page_size, contents) returned _ }
  claim before PageCache.evict() { Disk.sync returned :done }
  claim before io.File.read_exact(_, _, _) { PageCache.evict returned _ }
  claim if succeeds and result {
    last io.File.read_exact(_, page * page_size, _) returned some(found) and found == contents
  }

  @file.write_at(page * page_size, contents)

  // A full sync would also save the file's time, and so write the file system's journal each time.
  if Disk.sync(@file.handle, whole: false) is :failed(reason) { fail @file.error(reason) }

  PageCache.evict()
  @file.read_exact(page * page_size, page_size) is some(found) and found == contents
}

pub fn unverified(path: Path) -> error.Error {
  error.other("{path} didn't read back as it was written")
}

// Makes sure that the device has both copies of the mark. `newest` is the file's newest record.
pub fn SlotFile.put_mark(self, newest: Record, mark: Mark) {
  claim never uses files except [files.read, io.File.write_at, Disk.sync]

  // No slot is written.
  claim before io.File.write_at(_, at, _) { at >= 2 * newest.slots() * page_size }

  // Each copy was there already, or has been written and read back.
  claim if succeeds {
    every offset in mark.pages() {
      (any SlotFile.read_mark(_, page) returned some(found) {
        page == 2 * newest.slots() + offset and found == mark
      })
        or any SlotFile.write_page(_, page, contents) returned true {
          page == 2 * newest.slots() + offset and Mark.from_page(contents) == mark
        }
    }
  }

  for offset in mark.pages() {
    page = 2 * newest.slots() + offset
    if @read_mark(page) != mark and not @write_page(page, mark.to_page()) { fail unverified(@path) }
  }
}

// Cuts off any marks beyond that many pages. It works even after a write or a sync has failed.
pub fn SlotFile.cut_marks(edit self, newest: Record, kept_pages: Size) {
  claim never uses files except [files.read, Disk.truncate_and_reopen]

  // No slot is cut off, and a cut is durable once this has returned, since that call syncs it.
  claim before Disk.truncate_and_reopen(_, size) {
    size == (2 * newest.slots() + kept_pages) * page_size
  }

  claim if succeeds { Disk.truncate_and_reopen never returned :failed(_) }

  end = (2 * newest.slots() + kept_pages) * page_size
  if @file.size() <= end { return }
  match Disk.truncate_and_reopen(@file.handle, end) {
    :ok(handle) => @file = io.File.of(handle, @lock.name)
    :failed(reason) => fail @file.error(reason)
  }
}

// Removes the file, unless its name is a link or has gone to another file.
pub fn SlotFile.remove(self) { _ = unlink(@lock, @path) }

fn unlink(file: io.File, path: Path) -> Bool {
  match Disk.unlink(file.handle) {
    :done => io.sync_parent(path)
    :failed(:missing) => return false
    :failed(reason) => fail file.error(reason)
  }

  true
}

// Removes what `format` made of that record, even if it then failed, and returns whether that was
// found. `made` is what had the name once it had succeeded, by which an unreadable file is known.
pub fn unformat(path: Path, first: Record, made: io.Stat?) -> Bool {
  claim never uses files except [files.read, io.open_to_write, Disk.unlink, io.sync_parent]

  pages = 2 * first.slots()
  named = io.stat_no_follow(path) else return false
  if named.kind != :file or named.size != pages * page_size { return false }

  file = io.open_to_write(path, create: false)
  for page in 0..pages {
    if read_record(file, page) is some(found) { return found == first and unlink(file, path) }
  }

  made?.is_same_file(file.stat()) == true and unlink(file, path)
}
