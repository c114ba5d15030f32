// The slots that take the remaining writes, in order.
fn remaining_turns(start: Rotation) -> List<Int> {
  var rotation = copy start, slots = List<Int>()
  while rotation.next() is some(next) {
    slots.push(next.slot)
    rotation = next
  }

  slots
}

test "slots take turns until each has had its rated writes" {
  expect remaining_turns(Rotation.formatted(3, 3)) == [0, 1, 2, 0, 1, 2]
}

test "a retired slot is skipped, and its writes leave the budget" {
  var rotation = Rotation.formatted(3, 3)
  rotation.retire(1)
  expect remaining_turns(rotation) == [0, 2, 0, 2]
  expect rotation.writes_left() == 4 and rotation.capacity() == 4 and rotation.retired() == [1]
}

test "the only slot in service is never overwritten" {
  var rotation = Rotation.formatted(2, 100)
  rotation.retire(0)
  expect rotation.next() is none and rotation.writes_left() == 0
}

type FewSlots = Int where 2 <= it <= 6
type FewWrites = Int where 2 <= it <= 9

test "counting each slot's writes shows even wear within the rating" (
  slots: FewSlots,
  endurance: FewWrites,
  failures: List<Bool>,
) {
  var rotation = Rotation.formatted(slots, endurance)
  var writes = List.filled(slots, 1), retired = Set<Int>(), attempts = 0
  while rotation.next() is some(next) {
    expect not retired.has(next.slot)
    writes[next.slot] += 1
    if failures.get(attempts) == true {
      rotation.retire(next.slot)
      retired.add(next.slot)
    } else {
      rotation = next
    }

    attempts += 1
    for slot, count in writes {
      expect count <= endurance
      if not retired.has(slot) { expect (count - writes[rotation.slot]).abs() <= 1 }
    }

    expect rotation.writes_left() == remaining_turns(rotation).size
  }
}
