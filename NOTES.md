# Notes

## Rules that must always hold
1. No file shows less than the odometer has shown, on this storage or any that it was moved from,
   wherever the power is cut.
2. The display shows only what's been saved and verified.
3. A power cut loses less than one step of the display, plus the pulses that were still arriving.
4. The odometer, the trip meters and the service countdowns all come from one saved total, and no
   fraction of a pulse is ever rounded away, even when the tires change.
5. No optional save takes a write that the display needs to reach the plan's current end, and a write
   that the display needs is never dropped while there's one to be had.
6. Slots wear evenly, none is written past its rating, and a retired one is never written again.
7. A run that exits with 0 has saved every reset, service and tire change that was sent before it was
   told to stop.
8. A move gains or loses no distance on any meter, even if it changes the step, and never leaves two
   files that can count.
9. Wherever a move is cut short, either NEW can be used, or repeating the move finishes it.
10. A typed reading stays marked as `entered`, and stands for the distance that was typed, through every
    later move.
11. A command never writes, cuts, replaces or removes anything but the odometers that it opened or made.
12. A stuck reader of the display or the reports never stops the count.
13. A stop or SIGPWR leaves less than a tenth of a step unsaved of the pulses that have been read, unless
    no write is spare or the save fails.

## Other rules
### Input and display
- A bad line is reported and skipped. So is one of over 1,024 bytes with its newline, and one whose
  newline hasn't arrived by the end of the input or a stop.
- A countdown appears once its service has been recorded, and goes below zero when it's overdue.
- The meters move when a record is saved. So trips and countdowns can lag by less than a step, and a
  change whose save is dropped doesn't show until it goes out with the next record.
- A full pipe only makes room 4 KB at a time, so a reader that takes less in a second counts as stuck.
- Dropped reports aren't counted or repeated, even the warning of wear. A run doesn't wait to exit for a
  stuck reader of them, and gives a slow one three seconds for its last.

### Stops
- Input that goes on arriving about every millisecond counts as waiting.
- A stop that runs out of time still counts the lines that it has read, but saves them in one record.
  If they don't advance the odometer, that's the shutdown's optional save.
- The end of the input, failed input and a display that has gone count as stops for the last part of a
  step. Its writes count against the pace of the other saves. SIGPWR alone never reports its loss.
- A display that has gone still counts the lines that have been read, but not those that are waiting,
  unless the run has also been told to stop.
- `not saved` covers the events that were handled, and not any that follow a failed save.
- A signal ends the program if it comes in the first few milliseconds, while the program is being loaded,
  or if the stop takes over ten seconds.

### Saves and wear
- The plan and the pace count from the displayed reading at which this storage began, in its own steps.
  `init` refuses slots that couldn't last the plan.
- A standstill is two seconds with no pulse.
- `show` and `move` never warn of wear, and nor does a start that's refused.
- A save that skips a slot is written twice, and a retirement is forgotten if the run ends before the
  second write. A start saves the newest record twice more if it lacks a copy, and once more if the one
  before it does, even in `show`. None of those writes is optional, so each may take a reserved one.
- A slot that has lost both copies is retired at the next start, or in its turn, as soon as another slot
  has verified.
- The storage counts as worn out once it has only one good slot, which is never written, or once every
  slot has failed in a row. The command then tries no other write.
- A full or read-only disk retires no slot. It stops the run, and no other save is tried. A run that
  meets one in a start's repair is refused, with the reading.
- A reading is safe without a repair if no loss of pages could lower it unnoticed. On read-only or full
  storage that refuses a sync, it needs both its copies too.

### Moves
- NEW gets OLD's newest record, even if that was never finished or shown, and OLD isn't repaired.
- Only the odometer can stop a move to a coarser step. The trips and the countdowns just lose digits,
  which a finer step brings back.
- A closed file is refused with its own reading at the move, in its own decimals. So is one that has
  lost both pages that would say whether it's closed, and a read-only one whose move is unfinished.
- A repeated move goes by its own options, and by OLD's newest record. So if OLD has counted on, a coarser
  step may now be refused, and the move is finished with another.
- A moved file that's cut down to its slots before its first save is taken for an unfinished move. Its
  reading counts as shown if OLD has either copy of its seal.
- If NEW fails for good once OLD is closed, OLD stays closed, and `init --start-km` is the way on.
- NEW can be used even if the move then fails to print it, and exits with 3.

### Files and their names
- `init` never replaces a file.
- Only one command can use a file at a time, except that commands which can only read it may overlap.
- If a file's name comes to lead elsewhere, a run goes on in its own file until a write fails, and then
  stops with 3. A move whose NEW is renamed is taken back, and leaves that file unfinished.
- A move can be finished through a link to NEW, but is refused with 3 if NEW has to be made again. Once
  OLD is closed, that goes for a NEW with a second hard link too.
- Only `init` can use a file under /dev, even in /dev/shm, so a move to or from there is refused.
- No command can use a file whose path isn't UTF-8, or has one of the private characters U+10FE80 to
  U+10FEFF. So `init` and `move` refuse to make one, and exit with 2.
