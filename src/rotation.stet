// Chooses the slot for each record. Every lap writes each slot that's in service once, so the lap
// and the position say how worn every slot is, and a record needs no counter for each.
import bytes { Bytes }

// One slot has to keep the newest record while another is written. The upper limit keeps a record
// within one 512-byte sector.
pub const max_slots = 256
pub type SlotCount = Int where 2 <= it <= max_slots
pub type Slot = Int where 0 <= it < max_slots

// How many writes a slot is rated for, including the one that formats it.
pub type Endurance = Int where 2 <= it <= 0xffff_ffff

// `slot` holds the newest record. Lap 0 is the one that formats the file.
pub type Rotation {
  pub readonly endurance: Endurance,
  pub readonly in_service: List<Bool>,
  pub readonly lap: Size,
  pub readonly slot: Slot,
}
  claim @slot < @in_service.size <= max_slots and @in_service[@slot]

  // No slot is written more often than it's rated for.
  claim @lap < @endurance

pub Rotation is Bytes

pub fn Rotation.formatted(slots: SlotCount, endurance: Endurance) -> Rotation {
  claim every slot in 0..slots { result.writes_to(slot) == 1 }

  // The pace starts from no writes used.
  claim result.capacity() == result.writes_left()

  Rotation { endurance, in_service: List.filled(slots, true), lap: 0, slot: slots - 1 }
}

// How often a slot that's in service has been written.
pub spec fn Rotation.writes_to(self, slot: Int) -> Int {
  @lap + if slot <= @slot { 1 } else { 0 }
}

// A number that rises with every write.
pub spec fn Rotation.turn(self) -> Int { @lap * max_slots + @slot }

// Whether it has all of that one's wear: no write is forgotten, and no retired slot is back.
pub spec fn Rotation.follows(self, earlier: Rotation) -> Bool {
  @endurance == earlier.endurance
    and @turn() >= earlier.turn()
    and @in_service.size == earlier.in_service.size
    and every slot, is_in_service in @in_service { earlier.in_service[slot] or not is_in_service }
}

fn count_in_service(slots: [Bool]) -> Int { slots.count(is_in_service => is_in_service) }

pub fn Rotation.slots_in_service(self) -> Int { count_in_service(@in_service) }

// All the writes that the slots in service were good for, once they'd been formatted.
pub fn Rotation.capacity(self) -> Int { @slots_in_service() * (@endurance - 1) }

pub fn Rotation.writes_left(self) -> Int {
  // The last slot in service can't be written, since a power cut would leave no record at all.
  if @slots_in_service() < 2 { return 0 }
  @slots_in_service() * (@endurance - 1 - @lap) + count_in_service(@in_service[@slot + 1..])
}

// Returns the rotation as it will be after one more write, or none if no slot can take it.
pub fn Rotation.next(self) -> Rotation? {
  claim (result is none) == (@writes_left() == 0)
  claim if result is some(next) {
    next.in_service == @in_service and next.endurance == @endurance and next.slot != @slot
  }

  claim if result is some(next) { next.turn() > @turn() }
  claim if result is some(next) {
    next.writes_left() == @writes_left() - 1 and next.capacity() == @capacity()
  }

  // The write is counted against the slot that takes it, and against no other.
  claim if result is some(next) {
    every slot in 0..@in_service.size {
      if @in_service[slot] {
        next.writes_to(slot) == @writes_to(slot) + if slot == next.slot { 1 } else { 0 }
      }
    }
  }

  if @in_service[@slot + 1..].find(true) is some(gap) {
    return Rotation { ..self, slot: @slot + 1 + gap }
  }

  if @lap + 1 == @endurance { return none }
  Rotation { ..self, lap: @lap + 1, slot: try @in_service[..@slot].find(true) }
}

// Whether the storage is on its last lap, and that lap ends with this slot.
pub fn Rotation.ends_with(self, slot: Slot) -> Bool {
  @lap + 1 == @endurance and @in_service.find_last_where(is_in_service => is_in_service) == slot
}

pub fn Rotation.retire(edit self, slot: Slot) {
  require slot < @in_service.size and slot != @slot
  claim @in_service == (old @in_service).with_item_at(slot, false)
  claim @slots_in_service()
    == (old self).slots_in_service() - if old @in_service[slot] { 1 } else { 0 }
  claim @slot == old @slot and @lap == old @lap and @endurance == old @endurance

  @in_service[slot] = false
}

pub fn Rotation.retired(self) -> List<Int> {
  var retired = List<Int>()
  for slot, is_in_service in @in_service {
    if not is_in_service { retired.push(slot) }
  }

  retired
}
