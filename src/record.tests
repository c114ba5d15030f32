import codec
import ./ledger { Service }

// The record that a three-slot file gets at its nth write, with that many meters driven.
fn nth_record(writes: Int, meters: u32) -> Record {
  var wear = Rotation.formatted(3, 100), book = Ledger.new(1, 1000)
  for _ in 0..writes {
    wear = wear.next() else panic("the test has too many writes")
  }

  book.apply(:pulses(meters))
  Record { plan: Plan { step: 100, life_km: 10 }, ledger: book, rotation: wear }
}

test "a record reads back from its page" (record: Record) {
  page = record.to_page()
  expect page.size == page_size and Record.from_page(page) == record
}

test "the largest record fits in one sector" {
  var book = Ledger.new(0xffff, 0xffff)
  for _ in 0..32_000 { book.apply(:pulses(0xffff_ffff)) }
  for service in Service.all { book.apply(:serviced(service, 0xffff_ffff)) }
  book.apply(:reset(:a))
  book.apply(:reset(:b))
  record = Record {
    plan: Plan {
      step: 1000,
      life_km: 0xffff_ffff,
      entered_m: 1 << 56,
      moved: budget.Arrival { at: 1 << 56, from: u64.max_value(), id: u64.max_value() },
    },
    ledger: book,
    rotation: Rotation.formatted(rotation.max_slots, 0xffff_ffff),
  }

  // A later lap takes up to eight more bytes.
  expect record.to_page()[512 - 8..].all(byte => byte == 0)
}

// Files that are already in cars have to stay readable.
test "a page that was saved by an earlier version reads back" {
  saved = "4c0083f360d970f0f2848a28e437e960e7e40200430100011864827c184bdd0a186485ad352d96a2e1"
    + "44e7d5ee63e0821644f4611930751a801a06e01a801a06ea0200000000801a060019e80301471b0ffc"
  var page = codec.from_hex(saved) else panic("it's hex")
  page.grow_to(page_size, 0)
  var expected = nth_record(4, 400)
  expected.rotation.retire(1)
  expected.ledger.apply(:reset(:b))
  expected.ledger.apply(:serviced(:brakes, 30_000))
  expect Record.from_page(page) == expected
}

test "the highest typed reading that an earlier version saved reads back" {
  saved = "550083f360d970f0f2848a28e437e960e7e400014201011a40420f847c18411e095d4bdd01e01cffe30b54"
    + "020185ad352d96a2e144e7d5ee63e0e0e01d189c724e1809eb02189c724e18090000189c724e180900000101f1"
    + "bc03c5"
  page = codec.from_hex(saved.pad_end(2 * page_size, '0')) else panic("it's hex")
  expect Record.from_page(page)?.plan == Plan { step: 1, life_km: 1, entered_m: 9_999_999_999 }
}

test "any flipped bit in a record is noticed" {
  record = nth_record(4, 400)
  page = record.to_page()
  for at in 0..2 + bytes.encode(record).size + 4 {
    for bit in 0..8 {
      var damaged = copy page
      damaged[at] ^= u8(1 << bit)
      expect Record.from_page(damaged) is none
    }
  }
}

test "a page that's erased or cut short has no record" {
  expect Record.from_page(List.filled(page_size, each(u8(0), 0xff))) is none
  expect Record.from_page(nth_record(1, 100).to_page()[..each(0, 1, 20)]) is none
}

// Slot 0 has the newest record, on its second lap.
fn full_file() -> List<Record?> {
  row: List<Record?> = [nth_record(4, 400), nth_record(2, 200), nth_record(3, 300)]
  row + row
}

test "the newest record is restored, whichever one page is lost" {
  var pages = full_file()
  lost = each(0..6)
  pages[lost] = none
  expect restore(pages) == Restored {
    record: nth_record(4, 400),
    has_both_copies: lost % 3 != 0,
    is_secure: lost % 3 == 1,
  }
}

test "of records with the same total, the later one is restored" {
  var pages = full_file()
  pages[1] = nth_record(5, 400)
  expect restore(pages)
    == Restored { record: nth_record(5, 400), has_both_copies: false, is_secure: false }
}

test "a record isn't secure while the one before it is half written" {
  var pages = full_file()
  pages[4] = nth_record(5, 500)
  (pages[2], pages[5]) = (nth_record(6, 500), nth_record(6, 500))
  expect restore(pages)
    == Restored { record: nth_record(6, 500), is_secure: false, could_go_back: true }
}

test "a record that skipped a failed slot isn't secure, even on the first lap" {
  var skipping = nth_record(3, 300)
  skipping.rotation.retire(1)
  row: List<Record?> = [nth_record(1, 100), nth_record(0, 0), skipping]
  expect restore(row + row) == Restored { record: skipping, is_secure: false, could_go_back: true }
}

test "a record that had no writes left vouches for no other" {
  var spent = nth_record(1, 100)
  for slot in [1, 2] { spent.rotation.retire(slot) }
  expect not leads_to(spent, nth_record(2, 200))
}

test "a stale record from a later lap can't turn the odometer back" {
  var pages = full_file()
  pages[1] = nth_record(8, 350)
  expect restore(pages).record == nth_record(4, 400)
}

fn without_slots(lost: [Int]) -> List<Record?> {
  var pages = full_file()
  for slot in lost { (pages[slot], pages[3 + slot]) = (none, none) }
  pages
}

test "if both copies of the newest record are lost, an older one isn't passed off as it" {
  expect restore(without_slots([0])) fails Unrecoverable.may_be_stale(_)
  expect restore(without_slots([0, 2])) fails Unrecoverable.may_be_stale(_)
}

test "a lost slot that can't have been written since doesn't stop the restore" {
  expect restore(without_slots([2]))
    == Restored { record: nth_record(4, 400), lost_slot: 2, is_secure: false }
}

test "a lost slot that's next in turn stops the restore, unless it's retired" {
  var pages = without_slots([1])
  expect restore(pages) fails Unrecoverable.may_be_stale(_)

  var newest = nth_record(4, 400)
  newest.rotation.retire(1)
  (pages[0], pages[3]) = (newest, newest)
  expect restore(pages) == Restored { record: newest, is_secure: true }
}

test "a lost slot that would take the last write stops the restore, but only on the last lap" {
  lap = each(98, 99)
  row: List<Record?> = [nth_record(3 * lap - 2, 200), nth_record(3 * lap - 4, 100), none]
  is_refused = (restore(row + row).lost_slot != 2) catch _ { true }
  expect is_refused == (lap == 99)
}

test "a new file that has lost its last slot is refused" {
  row: List<Record?> = [nth_record(0, 0), nth_record(0, 0), none]
  expect restore(row + row) fails Unrecoverable.may_be_stale(_)
}

test "a file with no record isn't taken for a new odometer" {
  expect restore([]) fails Unrecoverable.no_record
  expect restore([none, none]) fails Unrecoverable.no_record
}
