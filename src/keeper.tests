import io
import system { FakeDisk, FakeLog }
import ./device { FakeDevice, Vehicle, file_name, start }
import ./record { page_size }
import ./page_cache { PageCache }

with Fs, Disk, FileInfo, FileControl = FakeDisk.new(),
  PageCache = FakeDevice {},
  Log = FakeLog.new()

// Each pulse is one meter, and the plan is 20 steps of 100 m.
const vehicle = Vehicle { life_km: 2 }

fn after_power_cut() -> Keeper {
  Disk.restart(0)
  start()
}

test "pulses cost one write for each step of the display, and a restart costs none" {
  var keeper = vehicle.install(4, 100)
  for _ in 0..399 { keeper.handle(:pulses(1)) }
  expect keeper.reading() == 3 and keeper.wear.writes_left() == 396 - 3

  restarted = after_power_cut()
  expect restarted.display() == keeper.display() and restarted.wear == keeper.wear
}

test "a save keeps the fraction of a step" {
  var keeper = vehicle.install(4, 100)
  keeper.handle(:pulses(99))
  keeper.offer_save(:small_last_part)
  keeper = after_power_cut()
  keeper.handle(:pulses(1))
  expect keeper.reading() == 1
}

test "nothing is written when nothing has changed" {
  var keeper = vehicle.install(4, 100)
  for event in [Event.reset(:a), :tire(2000), :pulses(0)] { keeper.handle(event) }
  keeper.offer_save(:small_last_part)
  expect keeper.wear.writes_left() == 396
}

test "a reset whose save is dropped shows with the next step, from where it was made" {
  var keeper = vehicle.install(2, 11)

  // Four steps in two writes leave two to spare, and the services take them.
  for _ in 0..2 { keeper.handle(:pulses(200)) }
  keeper.handle(:serviced(:oil, 5))
  keeper.handle(:serviced(:oil, 9))
  keeper.handle(:reset(:a))
  expect keeper.display().line() == "odometer=0.4 trip_a=0.4 trip_b=0.4 oil=9.0"
  keeper.handle(:pulses(100))
  expect keeper.display().line() == "odometer=0.5 trip_a=0.1 trip_b=0.5 oil=8.9"
}

test "a stuck trip button can't stop the display short of the plan" {
  var keeper = vehicle.install(3, 11)
  for _ in 0..2000 {
    keeper.handle(:pulses(1))
    keeper.handle(:reset(:a))
  }

  expect keeper.reading() == 20 and keeper.wear.writes_left() == 0
  expect keeper.handle(:pulses(100)) fails WornOut {}
  expect keeper.reading() == 20 and after_power_cut().reading() == 20
}

test "the display gets every write that's left, even if a retirement has left too few for the plan" {
  var keeper = vehicle.install(3, 8)
  Fs.failing_syncs = 1
  keeper.handle(:pulses(100))
  left = keeper.wear.writes_left()
  expect 0 < left < keeper.plan.reserved(1)

  for _ in 0..left {
    keeper.handle(:reset(:a))
    keeper.handle(:pulses(100))
  }

  expect keeper.reading() == 1 + left and keeper.handle(:pulses(100)) fails WornOut {}
}

test "a slot that fails verification is retired for good, and the next takes its record" {
  var keeper = vehicle.install(3, 100)
  PageCache.worn_pages = [each(1, 4)]
  for _ in 0..2 { keeper.handle(:pulses(100)) }
  expect keeper.reading() == 2 and keeper.wear.retired() == [1]

  PageCache.worn_pages = []
  keeper = after_power_cut()
  earlier_writes = Disk.write_at.calls.size
  for _ in 0..6 { keeper.handle(:pulses(100)) }
  expect keeper.reading() == 8
  expect Disk.write_at.calls[earlier_writes..].all(call => call.args.at / page_size % 3 != 1)
}

test "when every slot fails, the display holds, and a restart tries them again" {
  var keeper = vehicle.install(4, 100)
  keeper.handle(:pulses(100))
  Fs.failing_syncs = 3
  expect keeper.handle(:pulses(100)) fails WornOut {}
  expect keeper.reading() == 1

  restarted = after_power_cut()
  expect restarted.reading() == 1 and restarted.wear.retired() == []
}

fn damage(page: Int) {
  file = io.open_to_write(file_name)
  file.write_at(page * page_size, "damage")
  file.sync()
}

test "a record that's down to one copy is saved twice more" {
  var keeper = vehicle.install(3, 100)
  keeper.handle(:pulses(100))
  damage(each(0, 3))
  keeper = after_power_cut()
  expect keeper.reading() == 1 and keeper.wear.slot == 2
}

test "a half-written record is saved twice more, so that the loss of its repair is noticed" {
  var keeper = vehicle.install(5, 100)
  keeper.handle(:pulses(100))
  Fs.power_loss_after = 2
  expect keeper.handle(:pulses(100)) fails io.Error { .. }
  keeper = after_power_cut()
  expect keeper.reading() == 2 and keeper.wear.slot == 3
  expect after_power_cut().wear == keeper.wear

  // These are the half-written record's only copy, and the slot after it.
  for page in [6, 2, 7] { damage(page) }
  expect after_power_cut().reading() == 2
}

test "an I/O error in one copy of the newest record doesn't stop the start" {
  var keeper = vehicle.install(3, 100)
  keeper.handle(:pulses(100))
  Disk.read_at.answer_next(:failed(:other))
  keeper = after_power_cut()
  expect keeper.reading() == 1 and keeper.wear.slot == 2 and keeper.wear.retired() == []
}

test "an older slot that has lost both copies is retired, and the reading stands" {
  var keeper = vehicle.install(4, 100)
  for _ in 0..3 { keeper.handle(:pulses(100)) }
  for page in [0, 4] { damage(page) }
  for _ in 0..2 {
    keeper = after_power_cut()
    expect keeper.reading() == 3 and keeper.wear.retired() == [0]
  }
}

test "the loss of the newest slot is noticed, even just after a retirement" {
  var keeper = vehicle.install(4, 100)
  keeper.handle(:pulses(100))
  Fs.failing_syncs = each(0, 1)
  keeper.handle(:pulses(100))
  for page in record.pages_of(keeper.wear.slot, 4) { damage(page) }
  expect after_power_cut() fails record.Unrecoverable.may_be_stale(_)
}

test "the largest file has the use of its last second copy" {
  slots = rotation.max_slots
  var keeper = vehicle.install(slots, 100)
  while keeper.reading() < slots { keeper.handle(:pulses(100)) }
  expect keeper.wear.slot == slots - 1
  damage(slots - 1)
  keeper = after_power_cut()
  expect keeper.reading() == slots and keeper.wear.retired() == []
}

test "a sync that finds the disk full retires no slot, even if another save is tried" {
  var keeper = vehicle.install(4, 100)
  Disk.sync.answer_next(:failed(:full))
  expect keeper.handle(:pulses(100)) fails io.Error { reason: :full, .. }
  writes = Disk.write_at.calls.size
  expect keeper.offer_save(:small_last_part) fails io.Error { reason: :full, .. }
  expect keeper.wear.retired() == [] and Disk.write_at.calls.size == writes
  expect after_power_cut().wear.retired() == []
}

test "worn-out storage still shows a record that it can't repair" {
  var keeper = vehicle.install(2, 2)
  for _ in 0..2 { keeper.handle(:pulses(100)) }
  damage(each(1, 3))
  keeper = after_power_cut()
  expect keeper.reading() == 2
  expect keeper.handle(:pulses(100)) fails WornOut {}
}

test "a step that takes the last write after a retirement is shown" {
  var keeper = vehicle.install(3, 2)
  keeper.handle(:pulses(100))
  Fs.failing_syncs = 1
  keeper.handle(:pulses(100))
  expect keeper.reading() == 2 and keeper.wear.writes_left() == 0
  keeper = after_power_cut()
  expect keeper.reading() == 2 and keeper.wear.retired() == [1]
}

test "the loss of the last write is noticed, even just after a retirement" {
  var keeper = vehicle.install(3, 2)
  keeper.handle(:pulses(100))
  Fs.failing_syncs = 1
  keeper.handle(:pulses(100))
  for page in record.pages_of(keeper.wear.slot, 3) { damage(page) }
  expect after_power_cut() fails record.Unrecoverable.may_be_stale(_)
}

test "a half-written record that can't be saved again isn't shown" {
  var keeper = vehicle.install(2, 2)
  keeper.handle(:pulses(100))
  Fs.power_loss_after = 2
  expect keeper.handle(:pulses(100)) fails io.Error { .. }

  // If this showed 2, the loss of one page would turn that back to 1.
  expect after_power_cut() fails Unfinished { .. }
}

test "over a whole life with restarts, each page of the file gets exactly its rated writes" {
  var keeper = vehicle.install(4, 8)
  formatting = Disk.write_at.calls.size
  while keeper.wear.writes_left() > 0 {
    keeper.handle(:pulses(100))
    keeper.handle(:reset(:a))
    keeper = after_power_cut()
  }

  var writes = [1; 8]
  for call in Disk.write_at.calls[formatting..] { writes[call.args.at / page_size] += 1 }
  expect writes == [8; 8]
}

test "if the file can't be opened again after an I/O error, no other save is tried" {
  var keeper = vehicle.install(4, 100)
  (Fs.failing_syncs, Fs.denied) = (1, [file_name])
  expect keeper.handle(:pulses(100)) fails io.Error { reason: :denied, .. }
  writes = Disk.write_at.calls.size
  expect keeper.offer_save(:small_last_part) fails io.Error { reason: :denied, .. }
  expect Disk.write_at.calls.size == writes
}

test "thirty failed syncs in a row retire no slot" {
  var keeper = vehicle.install(32, 100)
  Fs.failing_syncs = 30
  steps = each(1, 70)
  for _ in 0..steps { keeper.handle(:pulses(100)) }
  keeper = after_power_cut()
  expect keeper.reading() == steps and keeper.wear.retired() == []
}

type Burst = Int where 0 <= it <= 6
type Bursts = List<Burst> where it.size <= 12
type Health = good | failed_once | retired

// A plain model of a file's slots.
data Ring { health: List<Health>, at: Int }

fn Ring.next(edit self) -> Int {
  loop {
    @at = (@at + 1) % @health.size
    if @health[@at] != :retired { return @at }
  }
}

fn Ring.save(edit self, failures: Int) {
  for _ in 0..failures {
    slot = @next()
    @health[slot] = if failures >= 3 and @health[slot] == :good { :failed_once } else { :retired }
  }

  for _ in 0..if failures == 0 { 1 } else { 2 } {
    slot = @next()
    @health[slot] = :good
  }
}

test "whatever fails, a slot is retired for failing among fewer than three, or twice running" (
  bursts: Bursts,
) {
  var keeper = vehicle.install(8, 100), ring = Ring { health: List.filled(8, Health.good), at: 7 }
  var writes = [1; 16]
  for step, burst in bursts {
    // The newest record's slot isn't tried, and another has to take the record.
    failures = min(burst, keeper.wear.slots_in_service() - 2)
    earlier_writes = Disk.write_at.calls.size
    Fs.failing_syncs = failures
    keeper.handle(:pulses(100))
    for call in Disk.write_at.calls[earlier_writes..] {
      page = call.args.at / page_size
      writes[page] += 1
      expect ring.health[page % 8] != :retired and writes[page] <= keeper.wear.lap + 1
    }

    ring.save(failures)
    expect keeper.reading() == step + 1
    expect keeper.wear.in_service == ring.health.map(health => health != :retired)
  }

  expect after_power_cut().wear == keeper.wear
}

test "three neighbors that are really bad are retired at their next turn, and the count goes on" {
  var keeper = vehicle.install(6, 100)
  PageCache.worn_pages = [1, 2, 3]
  for _ in 0..3 { keeper.handle(:pulses(100)) }
  expect keeper.wear.retired() == []
  keeper.handle(:pulses(100))
  keeper = after_power_cut()
  expect keeper.reading() == 4 and keeper.wear.retired() == [1, 2, 3]
}

test "three neighbors that have lost both copies are retired at once, or they'd stop a start" {
  var keeper = vehicle.install(6, 100)
  PageCache.worn_pages = [0, 1, 2, 6, 7, 8]
  keeper.handle(:pulses(100))
  keeper = after_power_cut()
  expect keeper.reading() == 1 and keeper.wear.retired() == [0, 1, 2]
}

test "reads that fail for a while retire no slot" {
  var keeper = vehicle.install(6, 100)
  for _ in 0..6 { Disk.read_at.answer_next(:failed(:other)) }
  keeper.handle(:pulses(100))
  expect keeper.wear.slot == 4 and keeper.wear.retired() == []
}

test "three failed writes that reached the device retire no slot, and no other save is tried" {
  var keeper = vehicle.install(4, 100)
  (Fs.failing_syncs, Fs.false_sync_failures) = (3, 3)
  expect keeper.handle(:pulses(100)) fails WornOut {}
  writes = Disk.write_at.calls.size
  expect keeper.offer_save(:small_last_part) fails WornOut {}
  expect keeper.wear.retired() == [] and Disk.write_at.calls.size == writes

  keeper = after_power_cut()
  expect keeper.reading() == 1 and keeper.wear.retired() == []
}

test "read-only or full storage that refuses a sync only shows a record that has both its copies" {
  var keeper = vehicle.install(3, 100)
  keeper.handle(:pulses(100))
  is_damaged = each(false, true)
  if is_damaged { damage(0) }
  Disk.restart(0)
  if each(false, true) { Disk.open.answer_next(:failed(:read_only)) }
  Disk.sync_yielding.answer_next(:failed(each(:read_only, :full)))
  if is_damaged { expect start() fails Unwritable { .. } } else { expect start().reading() == 1 }
}
