// Why the reading never falls across a restart. The proof is an induction over the file's life, and
// what it maintains is that the file `keeps` the record that's on display:
//
// 1. A new file keeps its first record (`slot_file.format`).
// 2. It goes on keeping a record whatever becomes of a write, until the next record has been
//    verified, and then it keeps that one (`SlotFile.write`). The display follows (`Keeper`).
// 3. It goes on keeping it whatever is damaged, while one copy is left (`damage_spares`).
// 4. A start from a file that keeps a record shows no less, and the file keeps the record that was
//    picked (`SlotFile.restore` and `Keeper.restore`).
//
// Here a file is the record that each page holds, if any. What's assumed of the device is that a
// page holds what was last read back from it, that a write harms no other page, and that a torn or
// damaged page fails its checksum.
import ./record { Record }

// The record that fills every page of a new file.
pub spec fn is_first(record: Record) -> Bool {
  record.reading() == record.plan.start() and record.rotation.lap == 0
}

spec fn is_same_odometer(a: Record, b: Record) -> Bool {
  a.plan == b.plan
    and a.ledger.pulses_per_turn == b.ledger.pulses_per_turn
    and a.slots() == b.slots()
}

spec fn is_page_of(record: Record, page: Int) -> Bool {
  page == record.rotation.slot or page == record.slots() + record.rotation.slot
}

// Whether the file has a copy of `kept`, and no record that's foreign, out of place or below the
// storage's start. No reading is lost with the first record, so that needs no copy.
pub spec fn keeps(pages: [Record?], kept: Record) -> Bool {
  (is_first(kept) or pages.has(some(kept))) and every page, contents in pages {
    if contents is some(found) {
      is_same_odometer(found, kept)
        and found.reading() >= kept.plan.start()
        and (is_first(found) or is_page_of(found, page))
    }
  }
}

// Whether `next` can be saved while `kept` is the newest record. It has to go in another slot, with
// no less distance and wear.
pub spec fn can_follow(next: Record, kept: Record) -> Bool {
  is_same_odometer(next, kept)
    and next.rotation.slot != kept.rotation.slot
    and next.rotation.follows(kept.rotation)
    and kept.is_older_than(next)
}

// Whether writing `written` to that page could turn `before` into `after`. The write may be whole,
// torn or lost, and may lengthen the file.
spec fn could_leave(before: [Record?], page: Int, written: Record, after: [Record?]) -> Bool {
  after.size >= before.size and every at, contents in after {
    contents == (if at < before.size { before[at] } else { none })
      or (at == page and (contents is none or contents == some(written)))
  }
}

// Whether any file that keeps `kept` still does, whatever becomes of that write. If it's left with
// a copy of `written`, it has to keep that too.
pub spec fn is_safe_write(page: Int, written: Record, kept: Record) -> Bool {
  every before: List<Record?> {
    every after: List<Record?> {
      if keeps(before, kept) and could_leave(before, page, written, after) {
        keeps(after, kept) and (keeps(after, written) or not after.has(some(written)))
      }
    }
  }
}

pub proof fn own_pages_are_safe(written: Record, kept: Record) {
  require can_follow(written, kept)
  claim is_safe_write(written.rotation.slot, written, kept)
  claim is_safe_write(written.slots() + written.rotation.slot, written, kept)

  prove written.reading() >= kept.reading()
}

pub proof fn new_file_keeps(first: Record, pages: [Record?]) {
  require is_first(first) and every page in pages { page == some(first) }
  claim keeps(pages, first)
}

// Any pages may become unreadable, or be cut off the end.
pub proof fn damage_spares(kept: Record, before: [Record?], after: [Record?]) {
  require keeps(before, kept) and after.has(some(kept))
  require after.size <= before.size
  require every page, contents in after { contents is none or contents == before[page] }
  claim keeps(after, kept)
}

// Whether going on from `picked` takes back nothing that the file has kept.
pub spec fn is_safe_pick(pages: [Record?], picked: Record) -> Bool {
  every kept: Record {
    if keeps(pages, kept) {
      keeps(pages, picked)
        and picked.reading() >= kept.reading()
        and (is_first(kept) or not picked.is_older_than(kept))
    }
  }
}

pub proof fn newest_is_safe(pages: [Record?], picked: Record) {
  require pages.has(some(picked))
  require every page in pages {
    if page is some(other) { not picked.is_older_than(other) }
  }

  claim is_safe_pick(pages, picked)
}
