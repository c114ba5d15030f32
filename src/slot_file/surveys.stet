// Reads the whole file, and picks the record that a start goes on from.
part of slot_file

// Picks the record to go on from.
pub fn SlotFile.restore(edit self) -> Restored {
  claim never uses files except [files.read, io.File.sync, io.sync_parent]
  claim if succeeds { @newest == result.record }
  claim if succeeds {
    last SlotFile.read_all(_) returned pages
      and last record.restore(pages) returned found
      and found == result
      and is_safe_pick(pages, result.record)
  }

  // A file that's closed, or that a move has yet to open, gives no record to count on from.
  claim if succeeds {
    last SlotFile.survey(_) returned surveyed and surveyed.bar() is none
  }

  // A record that may only be in memory isn't gone on from.
  claim if succeeds {
    last SlotFile.sync(_) returned is_synced and (is_synced or result.has_both_copies)
  }

  surveyed = @survey_retrying_if_unwritable()
  if surveyed.bar() is some(why) { fail Barred { why, newest: surveyed.newest } }
  restored = record.restore(surveyed.pages)

  // A second copy is only written once the first has been synced, but a lone one may be in memory.
  if not surveyed.is_synced and not restored.has_both_copies { @check_writable(restored.record) }

  // No readable record is newer, and a file that keeps a record has a readable copy of it.
  proof durability.newest_is_safe(surveyed.pages, restored.record)
  @newest = proof_only(restored.record)
  restored
}

// A disk that turns out to be full or read-only at the sync is then read like any that can't be
// written.
pub fn SlotFile.survey_retrying_if_unwritable(edit self) -> Survey {
  @survey() catch io.Error(problem) {
    @close_spoiled()
    if not means_full_or_read_only(problem) { fail problem }
    @access = :write_failed(problem)
    @survey()
  }
}

// Reads the whole file from the device.
pub fn SlotFile.survey(self) -> Survey {
  claim never uses files except [files.read, io.File.sync, io.sync_parent]

  claim if succeeds {
    last SlotFile.read_all(_) returned pages and result.pages == pages
  }

  claim before SlotFile.read_all(_) { SlotFile.sync returned _ }

  is_synced = @sync()
  pages = @read_all()
  newest = record.find_newest(pages) else fail record.Unrecoverable.no_record

  // One page more than a seal takes is enough to tell that something else has padded the file.
  end = 2 * newest.slots()
  var found = List<Mark?>()
  for page in end..min(@lock.size() / page_size, end + marks.sealed_size + 1) {
    found.push(@read_mark(page))
  }

  Survey { pages, newest, marks: found, is_synced }
}

// A run that was killed may have left a record, or even the file's name, only in memory. Showing
// that reading would let a power cut take it back. Returns false if unwritable storage refuses.
fn SlotFile.sync(self) -> Bool {
  claim if succeeds and result { io.File.sync returned _ and io.sync_parent returned _ }
  claim if succeeds and not result { not @is_writable() }

  {
    @file.sync()
    io.sync_parent(@path)
    true
  } catch problem {
    if @is_writable() { fail problem }
    @close_spoiled()
    false
  }
}

// Returns the record that the device holds in each page.
fn SlotFile.read_all(self) -> List<Record?> {
  claim before io.File.read_exact(_, _, _) { PageCache.evict returned _ }

  // No page is left out, up to the last copy in the largest file.
  claim if succeeds {
    last io.File.size(_) returned size
      and result.size == min(size / page_size, 2 * rotation.max_slots)
  }

  claim if succeeds {
    every page, found in result { was_read(page, found) }
  }

  // Once it has begun reading, an I/O error can't stop it.
  claim if fails { io.File.read_exact never called or has_refused_read() }

  PageCache.evict()

  var pages = List<Record?>()
  for page in 0..min(@lock.size() / page_size, 2 * rotation.max_slots) {
    pages.push(read_record(@lock, page))
  }

  pages
}
