// Writes for as long as the plan allows, and returns the count.
fn spend(plan: Plan, save: Optional, edit wear: Rotation, odometer: Int) -> Int {
  var count = 0
  while plan.allows(save, wear, odometer) {
    wear = wear.next() else panic("a write was allowed with none left")
    count += 1
  }

  count
}

const hundred_steps = Plan { step: 1000, life_km: 100 }

test "while the reading stands, paced saves get only their head starts, and the least useful goes first" {
  var wear = Rotation.formatted(4, 251)
  expect Optional.all.map(save => spend(hundred_steps, save, edit wear, 0)) == [10, 10, 20, 40, 820]
  expect wear.writes_left() == 100
}

test "driving earns writes at an even pace" {
  var wear = Rotation.formatted(4, 251)
  expect spend(hundred_steps, :standstill, edit wear, 0) == 10
  expect spend(hundred_steps, :standstill, edit wear, 1) == 10
  expect spend(hundred_steps, :standstill, edit wear, 51) == 500
}

test "no head start reaches into the display's writes" {
  var wear = Rotation.formatted(2, 52)
  expect spend(hundred_steps, :workshop, edit wear, 0) == 2
}

test "retiring a slot can leave nothing for optional saves" {
  var wear = Rotation.formatted(3, 51)
  expect hundred_steps.allows(:workshop, wear, 0)
  wear.retire(0)
  expect not hundred_steps.allows(:workshop, wear, 0)
  expect wear.writes_left() == 100
}

test "the plan ends at the first multiple of its distance above the reading" {
  expect [0, 99, 100, 199, 5000].map(odometer => hundred_steps.end(odometer))
    == [100, 100, 200, 200, 5100]
}

test "the reserve follows the plan as it grows" {
  var wear = Rotation.formatted(2, 52)
  expect spend(hundred_steps, :workshop, edit wear, 100) == 2
  expect spend(hundred_steps, :workshop, edit wear, 105) == 5
  expect spend(hundred_steps, :workshop, edit wear, 200) == 0
}

test "the pace follows the plan as it grows" {
  var wear = Rotation.formatted(4, 251)
  expect spend(hundred_steps, :standstill, edit wear, 100) == 510
  expect spend(hundred_steps, :standstill, edit wear, 300) == 250
}

test "the largest plan and storage don't overflow" {
  plan = Plan { step: 1, life_km: 1_000_000_000 }
  wear = Rotation.formatted(256, 0xffff_ffff)
  expect plan.allows(:standstill, wear, plan.life_steps() - 1)
}

test "the plan counts from the reading at which the storage began" {
  plan = Plan { ..hundred_steps, entered_m: 84_211_000 }
  expect [84_211, 84_300, 84_310, 84_311, 84_420].map(odometer => plan.end(odometer))
    == [84_311, 84_311, 84_311, 84_411, 84_511]
}

test "earlier distance earns no optional saves" (start: u32, driven: u8, save: Optional) {
  var wear = Rotation.formatted(4, 251), wear_from_zero = Rotation.formatted(4, 251)
  plan = Plan { ..hundred_steps, entered_m: Int(start) * 1000 }
  expect spend(plan, save, edit wear, Int(start) + driven)
    == spend(hundred_steps, save, edit wear_from_zero, driven)
}
