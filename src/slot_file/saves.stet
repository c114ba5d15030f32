// Saves a record in its slot.
part of slot_file

// Whether that page was written with the record, and then read back from the device.
spec fn was_verified(page: Int, saved: Record) -> Bool {
  any SlotFile.write_page(_, written, contents) returned true {
    written == page and Record.from_page(contents) == saved
  }
}

// Writes both copies in the record's own slot, and returns whether both were verified. It fails if
// the fault isn't that slot's, as when the disk is full or read-only, and then so does every
// later write. Trying again could wear the slot twice, or blame it for the spoiled handle.
pub fn SlotFile.write(edit self, saved: Record) -> Bool {
  proved require @newest is some(kept) and can_follow(saved, kept)
  claim never uses files except [files.read, io.open_to_write, io.File.write_at, Disk.sync]
  claim @newest == if succeeds and result { some(saved) } else { old @newest }
  claim if fails io.Error(_) { not @is_writable() }
  claim if not (old self).is_writable() { fails and io.File.write_at never called }

  // Wherever the power is cut, the file still keeps the newest record.
  claim before io.File.write_at(_, at, _) {
    old @newest is some(kept) and is_safe_write(at / page_size, saved, kept)
  }

  // A save that's reported as verified has left both copies.
  claim if succeeds and result {
    every page in record.pages_of(saved.rotation.slot, saved.slots()) { was_verified(page, saved) }
  }

  if @access.refusal() is some(earlier) { fail earlier }
  proof {
    if @newest is some(kept) { durability.own_pages_are_safe(saved, kept) }
  }

  is_verified = @write_or_reopen(saved) catch io.Error(problem) {
    @close_spoiled()
    @access = :write_failed(problem)
    fail problem
  }

  if is_verified { @newest = proof_only(saved) }
  is_verified
}

// An I/O error is the slot's fault, so it only fails the verification.
fn SlotFile.write_or_reopen(edit self, saved: Record) -> Bool {
  @write_copies(saved) catch io.Error { reason: :other, .. } {
    @reopen()
    false
  }
}

fn SlotFile.write_copies(self, saved: Record) -> Bool {
  spec copies = record.pages_of(saved.rotation.slot, saved.slots())

  // Nothing is written but this record, in a whole page of its own slot.
  claim before io.File.write_at(_, at, contents) {
    contents.size == page_size
      and Record.from_page(contents) == saved
      and (at == copies[0] * page_size or at == copies[1] * page_size)
  }

  // A copy is only written once the other has been read as a record. So no run of power cuts can
  // leave a slot with neither, which would stop the next restore.
  claim before SlotFile.write_page(_, page, _) {
    other = if page == copies[0] { copies[1] } else { copies[0] }
    any io.File.read_exact(_, at, _) returned some(found) {
      at == other * page_size and Record.from_page(found) is not none
    }
  }

  // And each is worn by one write at most.
  claim before SlotFile.write_page(_, page, _) { SlotFile.write_page(page: page) never called }

  [main, mirror] = record.pages_of(saved.rotation.slot, saved.slots())
  is_main_good = read_record(@file, main) is not none
  if not is_main_good and read_record(@file, mirror) is none { return false }
  (first, second) = if is_main_good { (mirror, main) } else { (main, mirror) }

  contents = saved.to_page()
  @write_page(first, contents) and @write_page(second, contents)
}

// Whether neither of that slot's copies can be read.
pub fn SlotFile.is_lost(self, slot: Int, slots: Int) -> Bool {
  [main, mirror] = record.pages_of(slot, slots)
  read_record(@file, main) is none and read_record(@file, mirror) is none
}
