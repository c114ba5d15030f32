// Decides when to save, and holds the display to what has been saved.
import io
import ./budget { Optional, Plan }
import ./display { Display }
import ./durability { keeps }
import ./ledger { Event, Ledger }
import ./record { Record }
import ./retirement { without_bad_slots }
import ./rotation { Rotation, Slot }
import ./slot_file { SlotFile, Unwritable }

// A record had to be written, and every slot was spent or failed.
pub data WornOut {}

// The newest record had to be saved again before it was safe to show, and no slot could take it.
pub data Unfinished { record: Record }

// `live` has every event so far, and `saved` is the ledger in the newest verified record.
// `suspects` are the slots that failed at their latest turn. Once a record has found no slot, the
// keeper `has_given_up`, since another try would wear each slot twice in one lap.
pub type Keeper {
  file: SlotFile,
  pub readonly plan: Plan,
  pub readonly wear: Rotation,
  saved: Ledger,
  live: Ledger,
  suspects: List<Slot> = [],
  has_given_up: Bool = false,
}
  claim @saved.total <= @live.total and @saved.pulses_per_turn == @live.pulses_per_turn

  // What's on display is the record that the file has to keep.
  claim @file.newest is some(kept)
    and kept.plan == @plan
    and kept.ledger == @saved
    and @wear.follows(kept.rotation)
    and @wear.turn() == kept.rotation.turn()

  // The display never goes back.
  claim every method { @plan == old @plan and @reading() >= (old self).reading() }

  // Nor does the wear.
  claim every method { @wear.follows(old @wear) }

  // The display moves only to a record that was verified.
  claim every method {
    @saved == old @saved
      or any SlotFile.write(_, written) returned true { written.ledger == @saved }
  }

// The odometer as it's displayed, in steps.
pub fn Keeper.reading(self) -> Int {
  claim result == @display().odometer

  display.odometer(@saved, @plan.step)
}

pub fn Keeper.display(self) -> Display {
  claim result == Display.of(@saved, @plan.step)

  Display.of(@saved, @plan.step)
}

// What's on display, with the wear so far.
pub fn Keeper.record(self) -> Record {
  claim Display.of(result.ledger, result.plan.step) == @display()

  Record { plan: @plan, ledger: @saved, rotation: @wear }
}

// Names the resets, services and tire changes that a restart would lose.
pub fn Keeper.unsaved(self) -> List<Text> {
  claim result.is_empty() == @live.has_settings_of(@saved)

  @live.changes_from(@saved)
}

spec fn Keeper.plan_end(self) -> Int { @plan.end(@reading()) }

// Whether the writes that are left will take the display to that reading.
spec fn Keeper.can_reach(self, end: Int) -> Bool { @wear.writes_left() >= end - @reading() }

// Whether the counted distance has gone a step or more beyond that reading.
spec fn Keeper.has_passed(self, reading: Int) -> Bool {
  @live.total >= (reading + 1) * @plan.step * 1000 * @live.pulses_per_turn
}

// Whether there's a write to be had. There's none once every slot has failed in a row.
spec fn Keeper.has_write(self) -> Bool { @wear.writes_left() > 0 and not @has_given_up }

pub fn Keeper.restore(take file: SlotFile) -> Keeper {
  // It shows no less than any record that the file has kept.
  claim if succeeds {
    last SlotFile.read_all(_) returned pages and every kept: Record {
      if keeps(pages, kept) { result.reading() >= kept.reading() }
    }
  }

  // It takes up the distance, the plan and the wear of the record that's picked from the file.
  claim if succeeds {
    last SlotFile.read_all(_) returned pages
      and last record.restore(pages) returned found
      and result.saved == found.record.ledger
      and result.live == found.record.ledger
      and result.plan == found.record.plan
      and result.wear.follows(found.record.rotation)
  }

  claim if succeeds {
    last record.restore(_) returned found
      and if found.lost_slot is some(lost) { not result.wear.in_service[lost] }
  }

  // A record that needs no repair costs no write. One that does is saved again, if that's possible.
  claim if succeeds {
    last record.restore(_) returned found
      and if found.repairs() == 0 {
        result.wear == found.record.rotation and SlotFile.write never called
      } else {
        SlotFile.write returned true or result.has_given_up or not result.file.is_writable()
      }
  }

  // A reading that could go back is only shown once all its repairs are made. No other is held
  // back.
  claim if succeeds {
    last record.restore(_) returned found
      and if found.could_go_back {
        Keeper.save.calls.size == found.repairs() and not Keeper.save failed _
      }
  }

  claim if fails Unfinished(_) {
    last record.restore(_) returned found and found.could_go_back
  }

  claim if fails Unwritable(_) {
    last record.restore(_) returned found
      and (found.could_go_back or last SlotFile.sync(_) returned false)
  }

  restored = file.restore()
  Record { plan, ledger: saved, rotation: wear } = restored.record
  var keeper = Keeper { file, plan, wear, saved, live: saved }

  if restored.lost_slot is some(slot) { keeper.retire(slot) }

  for done in 0..restored.repairs() {
    // A repair only adds wear.
    invariant keeper.saved == saved and keeper.live == saved and keeper.wear.follows(wear)
    invariant done == 0
      or SlotFile.write returned true
      or keeper.has_given_up
      or not keeper.file.is_writable()

    // If nothing can be written, a reading that can't go back is still the right one to show.
    keeper.save() catch e {
      match e {
        WornOut(_) => if restored.could_go_back { fail Unfinished { record: restored.record } }
        io.Error(cause) if keeper.file.is_full_or_read_only() => {
          if restored.could_go_back { fail Unwritable { cause, record: restored.record } }
        }
        else => fail e
      }
    }
  }

  keeper
}

// Fails if the start found the disk read-only or full.
pub fn Keeper.check_writable(self) { @file.check_writable(@record()) }

spec fn has_failed_write() -> Bool { SlotFile.write returned false }

spec fn retires_only_on_failure(before: Rotation, after: Rotation) -> Bool {
  after.in_service == before.in_service or has_failed_write()
}

// Whether the budget has room for a save that's made only for this event's sake.
spec fn Keeper.has_room_for(self, event: Event) -> Bool {
  match event {
    :pulses(_) => false
    :reset(_) => @plan.allows(:trip_reset, @wear, @reading())
    :serviced(_, _) | :tire(_) => @plan.allows(:workshop, @wear, @reading())
  }
}

pub fn Keeper.handle(edit self, event: Event) {
  // Every event is entered in the ledger, once.
  claim Ledger.apply.calls.size == 1
  claim before Ledger.apply(book, entered) { book == old @live and entered == event }
  claim if succeeds {
    any Ledger.apply(book, _) returned _ { book == @live }
  }

  // Every pulse is counted.
  claim if succeeds and event is :pulses(count) {
    @live.total == old (@live.total + Int(count) * @live.tire_mm)
  }

  // A power cut now would lose less than one step.
  claim if succeeds {
    @live.total - @saved.total < @plan.step * 1000 * @live.pulses_per_turn
  }

  // The write for a step is never dropped while there's a write to be had.
  claim if @has_passed((old self).reading()) and (old self).has_write() {
    SlotFile.write called or fails ledger.Full(_)
  }

  claim if fails WornOut(_) { not (old self).has_write() or has_failed_write() }

  // A reset, a service or a tire change is saved if there's room for it. Otherwise a write is only
  // made to advance the display.
  claim if succeeds and (old self).has_room_for(event) { @saved == @live }
  claim if succeeds and not (old self).has_room_for(event) and @reading() == (old self).reading() {
    SlotFile.write never called
  }

  // However events arrive, only a failing slot can leave the display short of writes.
  claim retires_only_on_failure(old @wear, @wear)
  claim if succeeds and (old self).can_reach((old self).plan_end()) and not has_failed_write() {
    @can_reach((old self).plan_end())
  }

  @live.apply(event)
  if display.odometer(@live, @plan.step) > @reading() { return @save() }
  match event {
    :pulses(_) => {}
    :reset(_) => @offer_save(:trip_reset)
    :serviced(_, _) | :tire(_) => @offer_save(:workshop)
  }
}

// Counts an event without saving it, so that `catch_up` can save several in one record.
pub fn Keeper.enter(edit self, event: Event) {
  claim Ledger.apply.calls.size == 1
  claim before Ledger.apply(book, entered) { book == old @live and entered == event }
  claim if succeeds {
    any Ledger.apply(book, _) returned _ { book == @live }
  }

  @live.apply(event)
}

// Saves if the events that were entered advance the display.
pub fn Keeper.catch_up(edit self) {
  claim @live == old @live
  claim if succeeds { @reading() == display.odometer(@live, @plan.step) }
  claim if succeeds and @reading() == (old self).reading() { SlotFile.write never called }

  // This write isn't dropped either.
  claim if @has_passed((old self).reading()) and (old self).has_write() { SlotFile.write called }
  claim if fails WornOut(_) { not (old self).has_write() or has_failed_write() }

  if display.odometer(@live, @plan.step) > @reading() { @save() }
}

// Saves any changes, if the budget allows it. Otherwise they wait for the next record.
pub fn Keeper.offer_save(edit self, why: Optional) {
  claim @live == old @live
  claim before SlotFile.write(_, _) { old @plan.allows(why, @wear, @reading()) }
  claim if succeeds and old @plan.allows(why, @wear, @reading()) { @saved == @live }
  claim retires_only_on_failure(old @wear, @wear)
  claim if succeeds and (old self).can_reach((old self).plan_end()) and not has_failed_write() {
    @can_reach((old self).plan_end())
  }

  if @live != @saved and @plan.allows(why, @wear, @reading()) { @save() }
}

// Whether a tenth of a step or more is unsaved.
pub fn Keeper.has_last_part(self) -> Bool {
  @live.total - @saved.total >= @plan.step * @live.ticks_per_meter() / 10
}

// The save for a stop or a power warning. The pace only earns writes as the reading moves, so
// drives that are shorter than a step can't wait for it.
pub fn Keeper.power_down(edit self) {
  claim @live == old @live

  // Less than a tenth of a step is left unsaved, unless every write is reserved.
  claim if succeeds {
    10 * (@live.total - @saved.total) < @plan.step * 1000 * @live.pulses_per_turn
      or @wear.writes_left() <= @plan_end() - @reading()
  }

  // Anything shorter is paced.
  claim before Keeper.offer_save(_, why) {
    is_short =
      10 * old (@live.total - @saved.total) < old (@plan.step * 1000 * @live.pulses_per_turn)
    why == if is_short { Optional.small_last_part } else { Optional.last_part }
  }

  @offer_save(if @has_last_part() { :last_part } else { :small_last_part })
}

fn Keeper.save(edit self) {
  claim @live == old @live
  claim if succeeds { @saved == @live and SlotFile.write returned true }
  claim if fails WornOut { @has_given_up }
  claim retires_only_on_failure(old @wear, @wear)

  // It's tried if there's a write to be had, whatever the budget says.
  claim if (old self).has_write() { SlotFile.write called }
  claim if fails WornOut(_) { not (old self).has_write() or has_failed_write() }

  // It takes one write, unless a slot fails.
  claim if succeeds and not has_failed_write() {
    @wear.writes_left() == (old @wear).writes_left() - 1
  }

  // A record that skipped a failed slot isn't where the one before it said it would be, so its loss
  // couldn't be noticed (see `record.Restored`). Writing it once more mends that. The
  // storage's last write needn't be repeated, since a start always notices the loss of its slot.
  loop {
    invariant @wear == old @wear or has_failed_write()

    skipped = @write_record()
    if skipped.is_empty() { return }

    // A slot with no copy left would fail its second try too, and two that were left in service
    // would stop the next start. So that try is made now, while the device is known to work.
    for slot in skipped {
      if @wear.in_service[slot] and @file.is_lost(slot, @wear.in_service.size) { @retire(slot) }
    }

    if @wear.writes_left() == 0 { return }
  }
}

spec fn has_failed(slot: Int) -> Bool {
  any SlotFile.write(_, written) returned false { written.rotation.slot == slot }
}

// Returns the slots that failed before one took the record. Even an optional save goes on past
// those without asking the budget, or a restart would put a bad slot back in service.
fn Keeper.write_record(edit self) -> List<Slot> {
  claim @live == old @live
  claim @saved == if succeeds { @live } else { old @saved }
  claim if succeeds {
    last SlotFile.write(_, written) returned true
      and written.plan == @plan
      and written.ledger == @saved
      and written.rotation.turn() == @wear.turn()
      and if result.is_empty() { written.rotation == @wear }
  }

  claim if fails WornOut { @has_given_up }
  claim retires_only_on_failure(old @wear, @wear)

  // It tries if there's a write to be had, and never gives up while none has failed.
  claim (SlotFile.write called) == (old self).has_write()
  claim if @has_given_up and not old @has_given_up {
    fails WornOut and ((old @wear).writes_left() == 0 or has_failed_write())
  }

  // Neither the newest record nor a retired slot is written over.
  claim before SlotFile.write(_, written) {
    written.rotation.slot != old @wear.slot and (old @wear.in_service)[written.rotation.slot]
  }

  // The rule for retirement is applied to just the slots that failed, and each is then a suspect.
  claim if succeeds {
    every slot: Slot {
      result.has(slot) == has_failed(slot)
        and @suspects.has(slot)
          == (result.has(slot) or ((old @suspects).has(slot) and slot != @wear.slot))
    }
  }

  claim if succeeds {
    retirement.is_applied(old @wear, @wear, result, old @suspects)
  }

  claim if succeeds and not has_failed_write() {
    @wear.writes_left() == (old @wear).writes_left() - 1
  }

  var failed = List<Slot>(), turn = copy @wear
  while not @has_given_up and turn.next() is some(next) and next.slot != @wear.slot {
    invariant turn.follows(@wear) and turn.in_service == @wear.in_service
    invariant if failed.is_empty() { turn == @wear } else { has_failed_write() }
    invariant every slot: Slot { failed.has(slot) == has_failed(slot) }

    turn = next
    judged = without_bad_slots(turn, failed, @suspects)

    // This write may fail too and still reach the device, so it leaves the retirements to the next,
    // if there can be one.
    wear = if turn.writes_left() == 0 { judged } else { turn }
    if @file.write(Record { plan: @plan, ledger: @live, rotation: wear }) {
      (@wear, @saved) = (judged, @live)
      @suspects = @suspects.filter(slot => slot != turn.slot) + failed
      return failed
    }

    report_failure(turn.slot)
    failed.push(turn.slot)
  }

  (@wear, @has_given_up) = (without_bad_slots(@wear, failed, @suspects), true)
  fail WornOut {}
}

fn report_failure(slot: Slot) { Log.line("odometer: slot {slot} failed verification") }

fn Keeper.retire(edit self, slot: Slot) {
  report_failure(slot)
  @wear.retire(slot)
}
