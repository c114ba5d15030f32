// What a move writes after a file's slots, and whether that keeps the file from counting.
//
// A worn-out slot can't take another write, so marks have pages of their own: two for the label,
// and then two for the seal. A label names the file. A seal closes it, and names the file that took
// over. A file that a move has made doesn't count until it's been given its label.
import bytes { Bytes }
import ./budget { Arrival, FileId }
import ./record { Record }

// `at` is the sealed file's reading, in its own steps.
pub data Seal { to: FileId, at: Size }

pub type Mark = label(FileId) | seal(Seal)
pub Mark is Bytes { is_saved = true }

// How many pages follow the slots, once the file has a label, and once it has a seal.
pub const labeled_size = 2
pub const sealed_size = 4

// The pages that hold its two copies, counted from the end of the slots.
pub fn Mark.pages(self) -> [Int; 2] {
  if self is :label(_) { [0, 1] } else { [2, 3] }
}

pub fn Mark.to_page(self) -> List<u8> {
  claim result.size == record.page_size
  claim Mark.from_page(result) == self

  record.page_with(bytes.encode(self))
}

pub fn Mark.from_page(page: [u8]) -> Mark? { bytes.try_decode<Mark>(try record.body_of(page)) }

// What could be read from a file: the record in each page, and the mark in each after the slots.
// Unless it `is_synced`, a page may have been read from memory.
pub data Survey { pages: List<Record?>, newest: Record, marks: List<Mark?>, is_synced: Bool = true }

// Why a file can't count.
pub type Bar = awaited(Arrival) | closed(Seal) | may_be_closed

pub data Barred { why: Bar, newest: Record }

pub fn Survey.label(self) -> FileId? {
  for mark in @marks {
    if mark is some(:label(id)) { return id }
  }

  none
}

pub fn Survey.bar(self) -> Bar? {
  // A file that has been sealed stays barred, whichever of its pages are damaged.
  claim if @marks.size == sealed_size { result is not none }

  // One copy of a seal is enough, even if the other was cut off.
  claim every mark in @marks {
    if mark is some(:seal(_)) {
      result is some(:closed(seal)) and @marks.has(some(:seal(seal)))
    }
  }

  // No damage can make a file count before it's given its label.
  claim if @marks.is_empty() and @newest.rotation.lap == 0 and @newest.plan.moved is some(arrival) {
    result == some(:awaited(arrival))
  }

  // Nothing else is barred.
  claim if result is some(:awaited(_)) { @marks.is_empty() and @newest.rotation.lap == 0 }
  claim if result is some(:closed(seal)) { @marks.has(some(:seal(seal))) }
  claim if result is some(:may_be_closed) { @marks.size == sealed_size }

  for mark in @marks {
    if mark is some(:seal(seal)) { return :closed(seal) }
  }

  // A seal's second copy is only written once the first is verified, so no power cut leaves this.
  if @marks.size == sealed_size { return :may_be_closed }

  // A file that has saved anything was given its label, even if that has been cut off since.
  if not @marks.is_empty() or @newest.rotation.lap > 0 { return none }
  :awaited(try @newest.plan.moved)
}
