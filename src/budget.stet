// Decides whether an optional save is worth one of the storage's writes. A save that advances the
// display doesn't ask (see `Keeper.save`).
import bytes { Bytes }
import ./display { Step }
import ./ledger { Kilometers }
import ./rotation { Rotation }

// A random number that tells a file from every other.
pub type FileId = u64

// A move to the file `id` from the file `from`, at that reading in the new file's steps.
pub data Arrival { at: Size, from: FileId, id: FileId }

// The display has to be able to advance by every step for `life_km`, from the reading at which this
// storage began. Whenever it gets there, the plan grows by as much again. `entered_m` is the
// distance that was typed in, here or on earlier storage, whose step may have been finer.
pub data Plan { step: Step, life_km: Kilometers, entered_m: Size? = none, moved: Arrival? = none }

pub Plan is Bytes {
  version = 2

  fn upgrade(take old: PlanV1) -> Plan {
    PlanV1 { step, life_km, entered, moved } = old
    Plan { step, life_km, entered_m: entered.map(steps => steps * step), moved }
  }
}

// Earlier versions kept the typed reading in steps. They took none of 10,000,000 km or more.
data PlanV1 { step: Step, life_km: Kilometers, entered: Size? = none, moved: Arrival? = none }
  where (entered else 0) < 10_000_000_000

pub PlanV1 is Bytes

pub fn Plan.life_steps(self) -> Int { display.steps_in(@life_km, @step) }

// The typed reading as this display would show it, in steps.
pub fn Plan.entered(self) -> Size? {
  claim (result is none) == (@entered_m is none)
  claim if result is some(steps) and @entered_m is some(meters) {
    steps * @step <= meters < (steps + 1) * @step
  }

  (try @entered_m) / @step
}

// The reading at which this storage began, in steps.
pub fn Plan.start(self) -> Size { @moved?.at else @entered() else 0 }

// The first whole number of lives from the start that's above that reading, in meters.
spec fn Plan.end_in_meters(self, odometer: Int) -> Int {
  lives = ((odometer - @start()) * @step).floor_div(@life_km * 1000) + 1
  @start() * @step + lives * @life_km * 1000
}

// Where the plan ends while the odometer has that reading, in steps.
pub fn Plan.end(self, odometer: Size) -> Int {
  claim result * @step == @end_in_meters(odometer)
  claim odometer < result <= odometer + @life_steps()

  @start() + ((odometer - @start()).floor_div(@life_steps()) + 1) * @life_steps()
}

// The writes that the display needs to get there.
pub fn Plan.reserved(self, odometer: Size) -> Int { @end(odometer) - odometer }

pub data TooFewWrites { needed: Int, available: Int }

// New storage needs a write for every step of its first life.
pub fn Plan.check_lasts(self, wear: Rotation) {
  claim fails == (wear.writes_left() * @step < @life_km * 1000)

  if wear.writes_left() < @life_steps() {
    fail TooFewWrites { needed: @life_steps(), available: wear.writes_left() }
  }
}

// Whether the writes that are left, at one step each, cover less than a tenth of `life_km`.
pub fn Plan.is_running_out(self, wear: Rotation) -> Bool {
  claim result == (wear.writes_left() * @step < @life_km * 100)

  wear.writes_left() * 10 < @life_steps()
}

// The saves that can be dropped. `head_start` is how many writes ahead of the pace each may go, so
// when writes are scarce, those at the top are dropped first. With none, it isn't paced.
pub table Optional | head_start: Int? {
  standstill       | 10
  small_last_part  | 20  // A power down with less than a tenth of a step unsaved.
  trip_reset       | 40
  workshop         | 80    // A service or a tire change.
  last_part        | none  // A power down with a tenth of a step or more unsaved.
}

// The pace spreads the storage's writes evenly over the planned distance. It's worked out from the
// wear and the odometer alone, so a restart earns no new writes.
fn Plan.is_within_pace(self, wear: Rotation, odometer: Size, save: Optional) -> Bool {
  head_start = save.head_start else return true
  used = wear.capacity() - wear.writes_left()
  (driven, planned) = (odometer - @start(), @end(odometer) - @start())
  i128(used - head_start) * planned < i128(wear.capacity()) * driven
}

// Whether the writes that are left would still cover the display without this one.
fn Plan.has_spare_write(self, wear: Rotation, odometer: Size) -> Bool {
  wear.writes_left() > @reserved(odometer)
}

pub fn Plan.allows(self, save: Optional, wear: Rotation, odometer: Size) -> Bool {
  spec end = @end_in_meters(odometer)
  spec planned = end - @start() * @step
  spec driven = (odometer - @start()) * @step
  claim never panics

  // After it, there's still a write for every step to the end of the plan.
  claim if result {
    wear.writes_left() > 1 and (odometer + wear.writes_left() - 1) * @step >= end
  }

  // And the share of the writes that's used hasn't run ahead of the share of this storage's
  // distance.
  claim if result and save.head_start is some(head_start) {
    (wear.capacity() - wear.writes_left() - head_start) * planned < wear.capacity() * driven
  }

  // Nothing else drops one, however far the car has gone.
  claim if not result {
    (odometer + wear.writes_left() - 1) * @step < end
      or (save.head_start is some(head_start)
        and (wear.capacity() - wear.writes_left() - head_start) * planned
          >= wear.capacity() * driven)
  }

  @has_spare_write(wear, odometer) and @is_within_pace(wear, odometer, save)
}

// No save is dropped while a less important one would still be made.
pub proof fn saves_are_dropped_in_order(plan: Plan, wear: Rotation, odometer: Size) {
  spec standstill = plan.allows(:standstill, wear, odometer)
  spec small_last_part = plan.allows(:small_last_part, wear, odometer)
  spec trip_reset = plan.allows(:trip_reset, wear, odometer)
  spec workshop = plan.allows(:workshop, wear, odometer)
  spec last_part = plan.allows(:last_part, wear, odometer)
  claim if standstill { small_last_part }
  claim if small_last_part { trip_reset }
  claim if trip_reset { workshop }
  claim if workshop { last_part }
  claim if last_part { wear.writes_left() > 0 }  // Then a step is saved too (`Keeper.handle`).
}
