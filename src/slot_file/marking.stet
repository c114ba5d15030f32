// Writes and cuts off the marks that a move puts after the slots (see marks.stet).
part of slot_file

// Makes sure that the device has both copies of the mark. `newest` is the file's newest record.
pub fn SlotFile.put_mark(self, newest: Record, mark: Mark) {
  claim never uses files except [files.read, io.File.write_at, Disk.sync]

  // No slot is written.
  claim before io.File.write_at(_, at, _) { at >= 2 * newest.slots() * page_size }

  // Each copy was there already, or has been written and read back.
  claim if succeeds {
    every offset in mark.pages() {
      (any SlotFile.read_mark(_, page) returned some(found) {
        page == 2 * newest.slots() + offset and found == mark
      })
        or any SlotFile.write_page(_, page, contents) returned true {
          page == 2 * newest.slots() + offset and Mark.from_page(contents) == mark
        }
    }
  }

  for offset in mark.pages() {
    page = 2 * newest.slots() + offset

    // Storage that has let the file be opened may still refuse its first write.
    is_there = {
      @read_mark(page) == mark or @write_page(page, mark.to_page())
    } catch io.Error(cause) {
      if means_read_only(cause) { fail Unwritable { cause, record: newest } }
      fail cause
    }

    if not is_there { fail unverified(@path) }
  }
}

// Cuts off any marks beyond that many pages. It works even after a write or a sync has failed.
pub fn SlotFile.cut_marks(edit self, newest: Record, kept_pages: Size) {
  claim never uses files except [files.read, Disk.truncate_and_reopen]

  // No slot is cut off, and a cut is durable once this has returned, since that call syncs it.
  claim before Disk.truncate_and_reopen(_, size) {
    size == (2 * newest.slots() + kept_pages) * page_size
  }

  claim if succeeds { Disk.truncate_and_reopen never returned :failed(_) }

  end = (2 * newest.slots() + kept_pages) * page_size
  if @file.size() <= end { return }
  match Disk.truncate_and_reopen(@file.handle, end) {
    :ok(handle) => @file = io.File.of(handle, @lock.name)
    :failed(reason) => fail @file.error(reason)
  }
}
