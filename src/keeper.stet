// Decides when to save, and holds the display to what has been saved.
import ./budget { Optional, Plan }
import ./display { Display }
import ./ledger { Event, Ledger }
import ./record { Record }
import ./rotation { Rotation }
import ./slot_file { SlotFile }

// A record had to be written, and every slot was spent or failed.
pub data WornOut {}

// `live` has every event so far, and `saved` is the ledger in the newest verified record.
pub type Keeper {
  file: SlotFile,
  pub readonly plan: Plan,
  pub readonly wear: Rotation,
  saved: Ledger,
  live: Ledger,
}
  claim @saved.total <= @live.total and @saved.pulses_per_turn == @live.pulses_per_turn

  // The display never goes back.
  claim every method { @reading() >= (old self).reading() }

  claim every method { @plan == old @plan }

// The odometer as it's displayed, in steps.
pub fn Keeper.reading(self) -> Int { display.odometer(@saved, @plan.step) }

pub fn Keeper.display(self) -> Display {
  claim result == Display.of(@saved, @plan.step)

  Display.of(@saved, @plan.step)
}

// Whether the writes that are left will take the display to the end of the plan.
pub fn Keeper.can_finish_plan(self) -> Bool {
  @wear.writes_left() >= @plan.life_steps() - @reading()
}

pub fn Keeper.restore(take file: SlotFile) -> Keeper {
  restored = record.restore(file.read_all())
  Record { plan, ledger: saved, rotation: wear } = restored.record
  var keeper = Keeper { file, plan, wear, saved, live: saved }

  // A reading shouldn't rest on one copy. If nothing can be written, it's still the right one to
  // show, and the first step that's driven will report the trouble.
  if not restored.has_both_copies {
    keeper.save() catch WornOut(_) {}
  }

  keeper
}

pub fn Keeper.handle(edit self, event: Event) {
  // A power cut now would lose less than one step.
  claim if succeeds {
    @live.total - @saved.total < @plan.step * 1000 * @live.pulses_per_turn
  }

  // However events arrive, only a failing slot can leave the display short of writes.
  claim if succeeds and (old self).can_finish_plan() and @wear.in_service == old @wear.in_service {
    @can_finish_plan()
  }

  @live.apply(event)
  if display.odometer(@live, @plan.step) > @reading() { return @save() }
  match event {
    :pulses(_) => {}
    :reset(_) => @offer_save(:trip_reset)
    :serviced(_, _) | :tire(_) => @offer_save(:workshop)
  }
}

// Saves any changes, if the budget allows it. Otherwise they wait for the next record.
pub fn Keeper.offer_save(edit self, why: Optional) {
  claim @live == old @live
  claim if succeeds and (old self).can_finish_plan() and @wear.in_service == old @wear.in_service {
    @can_finish_plan()
  }

  if @live != @saved and @plan.allows(:optional(why), @wear, @reading()) { @save() }
}

// Once a slot has failed, even an optional save goes on to the next without asking the budget, or a
// restart would put the bad slot back in service. If they all fail, no retirement is recorded,
// which is right if the trouble was the whole device's.
fn Keeper.save(edit self) {
  // The display moves only to a record that was verified.
  claim if succeeds {
    @saved == @live and last SlotFile.write(_, written) returned true and written.ledger == @saved
  } else {
    @saved == old @saved
  }

  claim @live == old @live

  // Neither the newest record nor a retired slot is written over.
  claim before SlotFile.write(_, written) {
    written.rotation.slot != old @wear.slot and (old @wear.in_service)[written.rotation.slot]
  }

  claim if succeeds and @wear.in_service == old @wear.in_service {
    @wear.writes_left() == (old @wear).writes_left() - 1
  }

  while @wear.next() is some(next) {
    if @file.write(Record { plan: @plan, ledger: @live, rotation: next }) {
      (@wear, @saved) = (next, @live)
      return
    }

    Log.line("odometer: slot {next.slot} failed verification")
    @wear.retire(next.slot)
  }

  fail WornOut {}
}
