// Carries an odometer over to a new file. Each step is read back from the device before the next:
//
// 1. The old file gets a label, if it has none.
// 2. The new file is made. Its records name that label, and it can't count yet (see marks.stet).
// 3. The old file is sealed. Now neither can count.
// 4. The new file gets its label, and can count.
//
// A move that's cut short can be repeated, since its new file is known by the label or the seal.
// So there are three kinds of move, and each has a function: a fresh one, a repeat while the old
// file is open, and a repeat once it's closed.
import cli
import io
import ./budget { Arrival, FileId, Plan }
import ./display { Step }
import ./durability
import ./ledger { Kilometers }
import ./marks { Barred, Mark, Seal, Survey }
import ./new_file_cache
import ./record { Record }
import ./rotation { Endurance, Rotation, SlotCount }
import ./slot_file { SlotFile }

// What's left out is as the old storage had it.
pub data Storage {
  step_m: Step? = none,                // last digit: 1, 10, 100 or 1000 meters (default: as OLD)
  life_km: Kilometers? = none,         // how far NEW has to last (default: as OLD)
  slots: SlotCount? = none,            // how many slots take turns (default: as OLD)
  writes_per_slot: Endurance? = none,  // how many writes each slot is rated for (default: as OLD)
}

pub Storage is cli.Cli { step_m as "--step-m M", life_km as "--life-km KM" }

// A coarser step would drop digits that aren't zero, so `first` would show less than `last`.
pub data WouldGoBack { last: Record, first: Record }

// The first record of the storage that takes over from `last`.
fn successor(last: Record, storage: Storage, from: FileId, id: FileId) -> Record {
  spec step = storage.step_m else last.plan.step

  // No distance is gained or lost, and a typed reading stays marked.
  claim if succeeds {
    result.ledger == last.ledger
      and result.plan.step == step
      and result.plan.entered_m == last.plan.entered_m
  }

  // The new display never shows less than the old one did.
  claim if succeeds {
    result.reading() * result.plan.step >= last.reading() * last.plan.step
  }

  // That only stops a step that's coarser, and can't show the old reading.
  claim if fails WouldGoBack(_) {
    step > last.plan.step and (last.reading() * last.plan.step) % step != 0
  }

  // The plan starts again from here, on slots that are unworn and can last it.
  claim if succeeds {
    result.plan.moved is some(arrival)
      and arrival.at == result.reading()
      and arrival.from == from
      and arrival.id == id
      and durability.is_first(result)
      and result.rotation.slots_in_service() == result.slots()
      and result.rotation.writes_left() == result.rotation.capacity()
      and result.rotation.writes_left() >= result.plan.life_steps()
  }

  new_step = storage.step_m else last.plan.step
  at = display.odometer(last.ledger, new_step)
  plan = Plan {
    ..last.plan,
    step: new_step,
    life_km: storage.life_km else last.plan.life_km,
    moved: Arrival { at, from, id },
  }

  wear = Rotation.formatted(
    storage.slots else last.slots(),
    storage.writes_per_slot else last.rotation.endurance,
  )

  plan.check_lasts(wear)
  first = Record { plan, ledger: last.ledger, rotation: wear }
  check_not_lower(last, first)
  first
}

fn check_not_lower(last: Record, first: Record) {
  claim fails == (first.reading() * first.plan.step < last.reading() * last.plan.step)

  if first.reading() * first.plan.step < last.reading() * last.plan.step {
    fail WouldGoBack { last, first }
  }
}

// One of a move's two files, which is locked, and what was in it when it was opened.
type End { file: SlotFile, found: Survey }

fn End.open_old(path: Path) -> End {
  var file = slot_file.open_alone(path)
  found = file.survey_retrying_if_unwritable()
  End { file, found }
}

fn End.open_new(path: Path) -> End {
  file = SlotFile.open_cached(path)
  found = survey_new(file, path)
  End { file, found }
}

// Reads the new file from its device.
fn survey_new(file: SlotFile, path: Path) -> Survey {
  claim before SlotFile.survey(_) { new_file_cache.evict(path) returned _ }

  new_file_cache.evict(path)
  file.check_name()
  file.survey()
}

fn End.holds_only(self, first: Record) -> Bool {
  @found.newest == first and @found.pages == List.filled(2 * first.slots(), some(first))
}

fn End.label(self, id: FileId) { @file.put_mark(@found.newest, :label(id)) }

fn End.seal(self, seal: Seal) { @file.put_mark(@found.newest, :seal(seal)) }

fn End.unlabel(edit self) { @file.cut_marks(@found.newest, 0) }

fn End.unseal(edit self) { @file.cut_marks(@found.newest, marks.labeled_size) }

// What a move that was cut short has left at `to`.
type EarlierMove { target: End, to: Path, arrival: Arrival }

fn new_id() -> FileId {
  Random.bytes(8).le64(0) else panic("eight bytes make a number")
}

// Returns the new file's record.
pub fn move(from: Path, to: Path, storage: Storage) -> Record {
  // No slot is written or cut off, except by making the new file.
  claim never uses files except [
    files.read,
    new_file_cache.evict,
    slot_file.format,
    slot_file.unformat,
    SlotFile.open_cached,
    SlotFile.open_to_read,
    SlotFile.survey,
    SlotFile.put_mark,
    SlotFile.cut_marks,
    SlotFile.reformat,
    SlotFile.remove,
  ]

  // What's handed over is made from the record that a start would pick from the old file.
  claim before hand_over(_, target, _, id) {
    any End.open_old(_) returned source {
      any record.restore(pages) returned found {
        pages == source.found.pages
          and last successor(found.record, _, _, id) returned first
          and target.holds_only(first)
      }
    }
  }

  claim if succeeds {
    hand_over returned _ and last successor(_, _, _, _) returned first and first == result
  }

  // A file that's barred is only ever moved to the file that's waiting for it.
  claim before successor(_, _, _, _) {
    any End.open_old(_) returned source {
      source.found.bar() is none
        or any awaited_from(found, _) returned some(_) { found == source.found }
    }
  }

  // The new file is only ever read from its device.
  claim never uses SlotFile.survey except [End.open_old, survey_new]

  // A file that was closed stays closed, and the file that it was moved to stays.
  claim before End.unseal(source) { source.found.bar() is none }
  claim before SlotFile.remove(_) {
    every End.open_old(_) returned source { source.found.bar() is none }
  }

  // That file may have been shown, so it's never made again with a lower reading.
  claim never uses SlotFile.reformat except [make_again]
  claim before make_again(target, _, first) {
    first.reading() * first.plan.step
      >= target.found.newest.reading() * target.found.newest.plan.step
  }

  var source = End.open_old(from)
  earlier_move = find_earlier_move(source, to)
  if earlier_move is none and source.found.bar() is some(why) {
    fail Barred { why, newest: source.found.newest }
  }

  // This isn't a start, since worn-out storage couldn't make a start's repairs.
  last = record.restore(source.found.pages).record
  source.file.check_writable(last)
  match take earlier_move {
    none => move_afresh(edit source, last, to, storage)
    some(earlier) if source.found.bar() is none =>
      repeat_while_open(edit source, last, earlier, storage)
    some(earlier) => repeat_once_closed(source, last, earlier, storage)
  }
}

// `last` is the old file's newest record. If a step fails, the move is taken back.
fn move_afresh(edit source: End, last: Record, to: Path, storage: Storage) -> Record {
  (label, id) = (source.found.label() else new_id(), new_id())
  first = successor(last, storage, label, id)
  if io.exists(to) { fail io.error(to, :exists) }

  var made: io.Stat? = none
  target = make(source, label, to, first, edit made) catch e {
    give_up(edit source, to, :making(first, made))
    fail e
  }

  hand_over_or_give_up(edit source, target, to, id)
  first
}

// The earlier move is finished if its file is still the right one, and otherwise it's taken back.
fn repeat_while_open(
  edit source: End,
  last: Record,
  take earlier: EarlierMove,
  storage: Storage,
) -> Record {
  EarlierMove { target, to, arrival } = take earlier
  first = successor(last, storage, arrival.from, arrival.id)
  if target.holds_only(first) {
    hand_over_or_give_up(edit source, target, to, arrival.id)
    return first
  }

  // The old file has counted on, the options are different, or the new file is damaged.
  var progress = Progress.checked(target)
  take_back(edit source, to, edit progress)
  _ = take progress  // This closes the removed file, and so frees its space.
  move_afresh(edit source, last, to, storage)
}

// A new file that has lost its label looks unfinished, but may have been shown. So this only goes
// forward: it never unseals the old file, nor lowers the new reading.
fn repeat_once_closed(
  source: End,
  last: Record,
  take earlier: EarlierMove,
  storage: Storage,
) -> Record {
  claim never uses take_back

  EarlierMove { target: waiting, to, arrival } = take earlier
  first = successor(last, storage, arrival.from, arrival.id)
  check_not_lower(waiting.found.newest, first)

  var target = if waiting.holds_only(first) { waiting } else { make_again(waiting, to, first) }
  hand_over(source, target, to, arrival.id) catch e {
    // The new file mustn't count on a label that wasn't verified. Another repeat can finish it.
    target.unlabel() catch trouble { report_cut_short(trouble) }
    fail e
  }

  first
}

// Whether a move that was cut short made `target`, and `source` can still finish it.
fn awaited_from(source: Survey, target: Survey) -> Arrival? {
  claim if result is some(arrival) {
    target.bar() == some(:awaited(arrival))
      and if source.bar() is some(why) {
        why is :closed(seal) and seal.to == arrival.id
      } else {
        source.label() == arrival.from
      }
  }

  :awaited(arrival) = try target.bar() else return none

  // A file that has counted looks as if it never had, if it loses its label and all that it saved.
  _ = record.restore(target.pages) catch _ { return none }

  is_match = match source.bar() {
    none => source.label() == arrival.from
    some(:closed(seal)) => seal.to == arrival.id
    some(:awaited(_) | :may_be_closed) => false
  }

  if is_match { arrival } else { none }
}

// A file that can't be opened and read isn't known to be this move's, so it's left alone.
fn find_earlier_move(source: End, to: Path) -> EarlierMove? {
  if source.found.marks.is_empty() or not source.file.is_writable() { return none }
  target = End.open_new(to) catch _ { return none }
  arrival = try awaited_from(source.found, target.found)
  EarlierMove { target, to, arrival }
}

// Steps 1 and 2. Even if it fails, `made` says what had the new name once the file was saved.
fn make(source: End, label: FileId, to: Path, first: Record, edit made: io.Stat?) -> End {
  proved require durability.is_first(first)
  claim if succeeds { result.holds_only(first) }

  if source.found.label() is none { source.label(label) }
  slot_file.format(to, first)
  made = io.stat_no_follow(to)
  open_made(to, first)
}

// Step 2, once the old file is sealed. The seal names the new file, so that's never missing.
// Dropping `target` frees the replaced file's space, which the marks may need.
fn make_again(take target: End, to: Path, first: Record) -> End {
  proved require durability.is_first(first)
  claim if succeeds { result.holds_only(first) }

  target.file.reformat(first)
  open_made(to, first)
}

fn open_made(path: Path, first: Record) -> End {
  claim if succeeds { result.holds_only(first) }

  made = End.open_new(path)
  if not made.holds_only(first) { fail slot_file.unverified(path) }
  made
}

// Steps 3 and 4.
fn hand_over(source: End, target: End, to: Path, id: FileId) {
  // The new file can't count until the old one's seal has been verified, and names it.
  claim before End.label(_, given) {
    given == id and any End.seal(_, seal) returned _ { seal.to == id }
  }

  claim if succeeds { End.label returned _ }

  source.seal(Seal { to: id, at: source.found.newest.reading() })
  target.label(id)
  if survey_new(target.file, to).marks != List.filled(2, some(Mark.label(id))) {
    fail slot_file.unverified(to)
  }
}

// The same, for an old file that was found open.
fn hand_over_or_give_up(edit source: End, take target: End, to: Path, id: FileId) {
  claim before End.unseal(_) { End.seal never called or End.unlabel returned _ }
  claim if succeeds { hand_over returned _ and take_back never called }

  {
    source.unseal()  // This drops what's left of a seal that was torn.
    hand_over(source, target, to, id)
  } catch e {
    give_up(edit source, to, :checked(target))
    fail e
  }
}

// How far a move has got. Its new file only has a handle once it's been made and read back.
type Progress = making(first: Record, made: io.Stat?) | checked(End)

// Takes back a move whose step has failed. That failure is still the one to pass on.
fn give_up(edit source: End, to: Path, take progress: Progress) {
  take_back(edit source, to, edit progress) catch trouble { report_cut_short(trouble) }
}

// Undoes a move that found the old file open, from its last step to its first.
fn take_back(edit source: End, to: Path, edit progress: Progress) {
  // The two never count at once, and the file that a seal names is there for as long as the seal.
  claim before End.unseal(_) { End.unlabel returned _ }
  claim before SlotFile.remove(_) { End.unseal returned _ }

  match edit progress {
    :making(first, made) => {
      // A new file that was renamed stays, and needs the label if it's ever to be finished.
      is_gone = slot_file.unformat(to, first, made) or made is none
      if is_gone and source.found.marks.is_empty() { source.unlabel() }
    }
    :checked(target) => {
      target.unlabel()
      source.unseal()
      target.file.remove()
    }
  }
}

fn report_cut_short(trouble: io.Error) {
  Log.line("odometer: the move can't be taken back, so repeat it: {trouble}")
}
