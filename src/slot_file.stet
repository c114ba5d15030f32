// An odometer's file. Every read and write of one is made in this module's parts.
//
// A file's name can come to lead to another file at any time. So every change goes through a
// handle, and whatever is opened by name a second time is first compared with the locked file.
part slot_file/making, slot_file/opening, slot_file/pages
part slot_file/surveys, slot_file/saves, slot_file/marking

import error
import file_changes
import file_details
import grants
import io
import system
import ./durability { can_follow, is_first, is_safe_pick, is_safe_write }
import ./marks { Barred, Mark, Survey }
import ./page_cache { PageCache }
import ./record { Record, Restored, page_size }
import ./rotation

// A handle is useless after a failed sync, so the lock is held on one of its own, which a survey
// reads through. `newest` is the record that was last restored or verified, which the file has to
// keep (see durability.stet).
pub type SlotFile {
  path: Path,
  lock: io.File,
  file: io.File,
  access: Access = :writable,
  pub readonly newest: ProofOnly<Record?> = proof_only(none),
}

type Access =
  | writable
  | opened_to_read(io.Error)  // This is why it couldn't be opened to write.
  | write_failed(io.Error)    // A write or a sync failed, and that wasn't a slot's fault.

// Why no write is tried, unless the file is writable.
fn Access.refusal(self) -> io.Error? {
  match self {
    :writable => none
    :opened_to_read(cause) | :write_failed(cause) => cause
  }
}

pub fn SlotFile.is_writable(self) -> Bool { @access is :writable }

// A command had to write, and couldn't. `record` is the file's newest.
pub data Unwritable { cause: io.Error, record: Record }

// `newest` is the file's newest record, whose reading the failure gives.
pub fn SlotFile.check_writable(self, newest: Record) {
  claim fails == not @is_writable()

  if @access.refusal() is some(cause) { fail Unwritable { cause, record: newest } }
}

// Whether the storage has turned out to be full or read-only. What it holds can still be read.
pub fn SlotFile.is_full_or_read_only(self) -> Bool {
  claim if result { not @is_writable() }

  @access.refusal() is some(cause) and means_full_or_read_only(cause)
}

fn means_read_only(problem: io.Error) -> Bool { problem.reason is :denied | :read_only }

fn means_full_or_read_only(problem: io.Error) -> Bool {
  means_read_only(problem) or problem.reason is :full | :too_large
}
