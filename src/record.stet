// What's saved, and which of the saved records a restart goes on from.
//
// The file has no header, which would be a single point of failure. It's a row of pages, one for
// each slot, and then a second row with a copy of each. Every record has the whole state.
import bytes { Bytes }
import crc
import ./budget { Plan }
import ./display
import ./ledger { Ledger }
import ./rotation { Rotation, Slot }

pub data Record { plan: Plan, ledger: Ledger, rotation: Rotation }
pub Record is Bytes { is_saved = true }

// Linux writes whole pages. If two slots shared one, a write to either would wear both, and a power
// cut could tear both.
pub const page_size = 4096

pub fn Record.slots(self) -> Int { @rotation.in_service.size }

// The odometer that it shows, in steps.
pub fn Record.reading(self) -> Int {
  claim result == display.Display.of(@ledger, @plan.step).odometer

  display.odometer(@ledger, @plan.step)
}

// The two pages that hold a slot's copies.
pub fn pages_of(slot: Int, slots: Int) -> [Int; 2] { [slot, slots + slot] }

// A page has its body's size, the body, a checksum of both, and then zeros.
pub fn page_with(body: [u8]) -> List<u8> {
  claim result.size == page_size
  claim body_of(result) == some(body)

  var page = List<u8>()
  page.put_le16(u16(body.size))
  page.extend(body)
  page.put_le32(crc.crc32c(0, page))
  if page.size > page_size { panic("the record would spill into another slot's page") }
  page.grow_to(page_size, 0)
  page
}

// Returns none for a page that's torn or damaged.
pub fn body_of(page: [u8]) -> [u8]? {
  end = 2 + Int(try page.le16(0))
  checksum = try page.le32(end)
  if checksum != crc.crc32c(0, page[..end]) { return none }
  page[2..end]
}

pub fn Record.to_page(self) -> List<u8> {
  claim result.size == page_size
  claim Record.from_page(result) == self

  page_with(bytes.encode(self))
}

pub fn Record.from_page(page: [u8]) -> Record? { bytes.try_decode<Record>(try body_of(page)) }

// `lost_slot` is an older slot of which neither copy can be read. A record `is_secure` if it has
// both its copies, and so has the record before it, which names its slot as the next. Then damage
// to one copy costs nothing, and the loss of both can't go unnoticed. Its reading `could_go_back`
// if there are pages whose loss would have a later start show less, and not refuse.
pub data Restored {
  record: Record,
  lost_slot: Slot? = none,
  has_both_copies: Bool = true,
  is_secure: Bool,
  could_go_back: Bool = false,
}

// How many times the record has to be saved again to be secure. One that lacks a copy can't vouch
// for the next. Its other page may hold an earlier record, even if that can't be read just now, and
// then its slot would look untouched if its one copy were lost.
pub fn Restored.repairs(self) -> Int {
  if not @has_both_copies { return 2 }
  if @is_secure and @lost_slot is none { 0 } else { 1 }
}

pub type Unrecoverable = no_record | may_be_stale(newest_found: Record)

// The total comes first, so that a stale record in a slot that failed can't turn the odometer back,
// whatever its lap.
fn Record.age_order(self) -> (Int, Int, Int) { (@ledger.total, @rotation.lap, @rotation.slot) }

// Whether it has less distance than `other`, or as much and an earlier turn in the rotation.
pub spec fn Record.is_older_than(self, other: Record) -> Bool {
  @ledger.total < other.ledger.total
    or (@ledger.total == other.ledger.total and @rotation.turn() < other.rotation.turn())
}

// Whether either of that slot's pages can be read.
spec fn has_copy(pages: [Record?], slot: Int, slots: Int) -> Bool {
  (slot < pages.size and pages[slot] is not none)
    or (slots + slot < pages.size and pages[slots + slot] is not none)
}

fn is_readable(pages: [Record?], page: Int) -> Bool { pages.get(page) is some(some(_)) }

// Picks the record to go on from. `pages` has what could be read from each of the file's pages.
pub fn restore(pages: [Record?]) -> Restored {
  // It's one of the file's records, and none that can be read has a greater total.
  claim if succeeds { pages.has(some(result.record)) }
  claim if succeeds {
    every page in pages {
      if page is some(other) { other.ledger.total <= result.record.ledger.total }
    }
  }

  // Nor was one with the same total saved later, so a start undoes no reset and forgets no wear.
  claim if succeeds {
    every page in pages {
      if page is some(other) { not result.record.is_older_than(other) }
    }
  }

  // It only refuses a file that has no record, or a slot in service that has lost both copies.
  claim if fails {
    (every page in pages { page is none }) or any page in pages {
      page is some(found)
        and is_newest(page, pages)
        and any slot, is_in_service in found.rotation.in_service {
          is_in_service and not has_copy(pages, slot, found.slots())
        }
    }
  }

  // If it goes on, at most one is lost, and it says which.
  claim if succeeds {
    every slot, is_in_service in result.record.rotation.in_service {
      (result.lost_slot == slot)
        == (is_in_service and not has_copy(pages, slot, result.record.slots()))
    }
  }

  // A record that isn't to be saved again has both its copies.
  claim if succeeds and result.repairs() == 0 {
    every page in pages_of(result.record.rotation.slot, result.record.slots()) {
      pages.get(page) == some(some(result.record))
    }
  }

  // The slot that would have taken the following record hasn't gone unread.
  claim if succeeds and result.record.rotation.next() is some(next) {
    is_readable(pages, next.slot) or is_readable(pages, result.record.slots() + next.slot)
  }

  claim if succeeds and result.lost_slot is some(lost) {
    lost < result.record.slots() and lost != result.record.rotation.slot
  }

  newest = find_newest(pages) else fail Unrecoverable.no_record
  Restored {
    record: newest,
    lost_slot: find_lost_slot(newest, pages),
    has_both_copies: has_both_copies(newest, pages),
    is_secure: is_secure(newest, pages),
    could_go_back: could_go_back(newest, pages),
  }
}

// Fails if a slot that has lost both copies may have held a later record than `newest`.
fn find_lost_slot(newest: Record, pages: [Record?]) -> Slot? {
  var lost_slot: Slot? = none
  for slot in 0..newest.slots() {
    invariant if lost_slot is some(lost) { lost < slot }

    // So far, at most one slot in service has lost both copies, and it's `lost_slot`.
    invariant every earlier in 0..slot {
      (lost_slot == earlier)
        == (newest.rotation.in_service[earlier] and not has_copy(pages, earlier, newest.slots()))
    }

    if not newest.rotation.in_service[slot] or not is_lost(pages, slot, newest.slots()) { continue }

    // If two are lost, they could be a later record and the one that named its slot.
    if lost_slot is not none { fail Unrecoverable.may_be_stale(newest) }

    // If its own slot is lost, this is a stray copy, such as those that fill a new file.
    if slot == newest.rotation.slot { fail Unrecoverable.may_be_stale(newest) }

    // The last write of all can't be repeated, so it may have come here by skipping a failed slot.
    if newest.rotation.ends_with(slot) { fail Unrecoverable.may_be_stale(newest) }
    lost_slot = slot
  }

  if lost_slot is some(lost) and was_due_after(newest, lost, pages) {
    fail Unrecoverable.may_be_stale(newest)
  }

  lost_slot
}

// Whether a record names that slot for a later turn than `newest` had. It's usually `newest` that
// does, but that may be one that an earlier start couldn't read, and went on without.
fn was_due_after(newest: Record, slot: Slot, pages: [Record?]) -> Bool {
  pages.any(page => {
    page is some(found)
      and found.rotation.next() is some(next)
      and next.slot == slot
      and (next.lap, next.slot) > (newest.rotation.lap, newest.rotation.slot)
  })
}

fn could_go_back(newest: Record, pages: [Record?]) -> Bool {
  pages.any(page => {
    page is some(older) and older.reading() < newest.reading() and could_start_from(older, pages)
  })
}

// Whether a start would go on from `older` if every later record were lost.
fn could_start_from(older: Record, pages: [Record?]) -> Bool {
  left = pages.map(page => {
    if page is some(found) and found.age_order() <= older.age_order() { page } else { none }
  })

  _ = find_lost_slot(older, left) catch _ { return false }
  true
}

fn is_lost(pages: [Record?], slot: Int, slots: Int) -> Bool {
  [main, mirror] = pages_of(slot, slots)
  not is_readable(pages, main) and not is_readable(pages, mirror)
}

fn has_both_copies(record: Record, pages: [Record?]) -> Bool {
  copies = pages_of(record.rotation.slot, record.slots())
  copies.all(page => pages.get(page) is some(some(found)) and found == record)
}

fn is_secure(newest: Record, pages: [Record?]) -> Bool {
  is_first = newest.rotation.lap == 0
  is_vouched_for = pages.any(page => {
    page is some(found) and leads_to(found, newest) and has_both_copies(found, pages)
  })

  has_both_copies(newest, pages) and (is_first or is_vouched_for)
}

fn leads_to(earlier: Record, later: Record) -> Bool {
  next = earlier.rotation.next() else return false
  next.lap == later.rotation.lap and next.slot == later.rotation.slot
}

spec fn is_newest(record: Record?, pages: [Record?]) -> Bool {
  best = record else return every page in pages { page is none }
  pages.has(record) and every page in pages {
    if page is some(other) { not best.is_older_than(other) }
  }
}

pub fn find_newest(pages: [Record?]) -> Record? {
  claim is_newest(result, pages)

  var newest: Record? = none
  for page in pages {
    found = page else continue
    if newest is some(best) and best.age_order() >= found.age_order() { continue }
    newest = found
  }

  newest
}
