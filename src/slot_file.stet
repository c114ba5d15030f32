// An odometer's file. Every read and write of one is made in this module's parts.
//
// A file's name can come to lead to another file at any time. So every change goes through a
// handle, and whatever is opened by name a second time is first compared with the locked file.
part slot_file/making, slot_file/opening, slot_file/pages
part slot_file/surveys, slot_file/saves, slot_file/marking

import error
import file_changes
import file_details
import grants
import io
import ./durability { can_follow, is_first, is_safe_pick, is_safe_write }
import ./marks { Barred, Mark, Survey }
import ./page_cache { PageCache }
import ./record { Record, Restored, page_size }
import ./rotation

// A handle is useless after a failed sync, so the lock is held on one of its own, which a survey
// reads through. `trouble` is a write's failure that wasn't its slot's fault, or why the file could
// only be opened to read. `newest` is the record that was last restored or verified, which the file
// has to keep (see durability.stet).
pub type SlotFile {
  path: Path,
  lock: io.File,
  file: io.File,
  pub readonly trouble: io.Error? = none,
  pub readonly newest: ProofOnly<Record?> = proof_only(none),
}

// A command had to write, and couldn't. `record` is the file's newest.
pub data Unwritable { cause: io.Error, record: Record }

pub fn is_read_only(problem: io.Error) -> Bool { problem.reason is :denied | :read_only }

pub fn is_unwritable(problem: io.Error) -> Bool {
  is_read_only(problem) or problem.reason is :full | :too_large
}

// `newest` is the file's newest record, whose reading the failure gives.
pub fn SlotFile.check_writable(self, newest: Record) {
  claim fails == (@trouble is not none)

  if @trouble is some(cause) { fail Unwritable { cause, record: newest } }
}
