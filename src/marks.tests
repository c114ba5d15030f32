import ./budget { Plan }
import ./ledger { Ledger }
import ./rotation { Rotation }

const arrival = Arrival { at: 0, from: 1, id: 2 }
const label: Mark? = some(:label(2))
const seal = Seal { to: 3, at: 5 }

fn moved_file(take marks: List<Mark?>) -> Survey {
  newest = Record {
    plan: Plan { step: 100, life_km: 1, moved: arrival },
    ledger: Ledger.new(1, 1000),
    rotation: Rotation.formatted(2, 100),
  }

  Survey { pages: [], newest, marks }
}

test "a mark reads back from its page, and is never taken for a record" (mark: Mark) {
  expect Mark.from_page(mark.to_page()) == mark and Record.from_page(mark.to_page()) is none
}

test "a record is never taken for a mark" (saved: Record) {
  expect Mark.from_page(saved.to_page()) is none
}

test "a moved file counts once it has a label, even one that's damaged" {
  expect moved_file([]).bar() == some(:awaited(arrival))
  expect moved_file(each<List<Mark?>>([none], [label], [none, none], [label, label])).bar() is none
}

test "a moved file that has saved a record doesn't need its label" {
  var found = moved_file([])
  found.newest.rotation = found.newest.rotation.next() else panic("it has room")
  expect found.bar() is none
}

test "either copy of a seal closes a file, and the loss of both doesn't reopen it" {
  sealed: Mark? = some(:seal(seal))
  copies = each<List<Mark?>>([sealed], [sealed, none], [none, sealed], [sealed, sealed])
  expect moved_file([label, label] + copies).bar() == some(:closed(seal))
  expect moved_file([label, label, none, none]).bar() == some(:may_be_closed)
}

test "a seal that was torn in its first copy closes nothing, even if the label is damaged too" {
  expect moved_file([label, each(label, none), none]).bar() is none
}
