// Makes, replaces and removes whole files.
part of slot_file

// Whether every page of a file has that record.
spec fn is_filled_with(contents: [u8], first: Record) -> Bool {
  contents.size == 2 * first.slots() * page_size and every at in 0..2 * first.slots() {
    Record.from_page(contents[at * page_size..(at + 1) * page_size]) == first
  }
}

// Every page gets the first record, so the file's space is allocated now, and a page with no record
// is always a damaged one.
fn new_contents(first: Record) -> List<u8> {
  claim is_filled_with(result, first)

  page = first.to_page()
  var contents = List<u8>()
  for done in 0..2 * first.slots() {
    invariant contents.size == done * page_size

    contents.extend(page)
  }

  contents
}

// Makes the whole file or none of it, and never replaces one.
pub fn format(path: Path, first: Record) {
  proved require is_first(first)
  claim never uses files except [io.save_new]
  claim before io.save_new(_, saved, _) { is_filled_with(saved, first) }

  io.save_new(path, new_contents(first))
}

// Removes what `format` made of that record, even if it then failed, and returns whether that was
// found. `made` is what had the name once it had succeeded, by which an unreadable file is known.
pub fn unformat(path: Path, first: Record, made: io.Stat?) -> Bool {
  claim never uses files except [files.read, io.open_to_write, Disk.unlink, io.sync_parent]

  pages = 2 * first.slots()
  named = io.stat_no_follow(path) else return false
  if named.kind != :file or named.size != pages * page_size { return false }

  file = io.open_to_write(path, create: false)
  for page in 0..pages {
    if read_record(file, page) is some(found) { return found == first and unlink(file, path) }
  }

  made?.is_same_file(file.stat()) == true and unlink(file, path)
}

// Puts a whole new file in this one's place, or leaves it as it is.
pub fn SlotFile.reformat(self, first: Record) {
  proved require is_first(first)
  claim before file_changes.Writer.add(_, saved) { is_filled_with(saved, first) }

  // The syncs are made here, so that nothing slow comes between the last check and the rename.
  @check_only_name()
  file_changes.save_by_writer(@path, durable: false, out => {
    out.add(new_contents(first))
    out.sync()
    @check_only_name()
  })

  io.sync_parent(@path)
}

// Under another name, the file would outlive its replacement, and a move could finish both.
fn SlotFile.check_only_name(self) {
  own = file_details.metadata_of(@lock)
  if file_details.metadata(@path, follow: false)?.is_same_file(own) != true or own.links > 1 {
    fail @lock.error(:exists)
  }
}

// Removes the file, unless its name is a link or has gone to another file.
pub fn SlotFile.remove(self) { _ = unlink(@lock, @path) }

fn unlink(file: io.File, path: Path) -> Bool {
  match Disk.unlink(file.handle) {
    :done => io.sync_parent(path)
    :failed(:missing) => return false
    :failed(reason) => fail file.error(reason)
  }

  true
}
