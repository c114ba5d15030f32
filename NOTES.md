# Notes

## Rules that must always hold
1. No file shows less than the odometer has shown, on this storage or any that it was moved from,
   wherever the power is cut.
2. The display shows only what's been saved and verified.
3. A power cut loses less than one step of the display, plus the pulses that were still arriving.
4. The odometer, the trip meters and the service countdowns all come from one saved total, and no
   fraction of a pulse is ever rounded away, even when the tires change.
5. No optional save takes a write that the display needs to reach the plan's current end, and a write
   that the display needs is never dropped while there's one to be had.
6. Slots wear evenly, none is written past its rating, and a retired one is never written again.
7. A run that exits with 0 has saved every reset, service and tire change that was sent before it was
   told to stop.
8. A move gains or loses no distance on any meter, even if it changes the step, and never leaves two
   files that can count.
9. Wherever a move is cut short, either NEW can be used, or repeating the move finishes it.
10. A typed reading stays marked as `entered`, and stands for the distance that was typed, through every
    later move.
11. A command never writes, cuts, replaces or removes anything but the odometers that it opened or made.
12. A stuck reader of the display or the reports never stops the count.
13. A stop or SIGPWR leaves less than a tenth of a step unsaved of the pulses that have been read,
    unless no write is spare or the save fails.

## Other rules
README.md has the main rules, the meaning of *step*, *plan*, *reserved* and *optional*, and the limits.

### Input and output
- A bad line is reported and skipped. So is one of over 1,024 bytes with its newline, and one whose
  newline hasn't arrived by the end of the input or a stop.
- A countdown appears once its service has been recorded, and goes below zero when it's overdue.
- The meters move when a record is saved. So trips and countdowns can lag by less than a step, and a
  change whose save is dropped doesn't show until the next.
- A reader of the display or the reports is stuck once it has taken nothing for a second. A full pipe
  only makes room 4 KB at a time, so that includes one which takes less. One that keeps up gets every
  line.
- A stuck display that reads again gets the lines that were on their way, and then the newest reading. A
  run waits to deliver its last reading, for as long as it takes at the end of the input, and until five
  seconds after a stop, which then exits with 3.
- Reports to a stuck reader are dropped, even the warning of wear. They aren't counted or repeated, and
  don't change the exit code. At its exit, a run gives a slow reader three seconds, and a stuck one
  none.

### Stops
- A stop first handles the input that's waiting, and doesn't wait for more. Input that goes on arriving
  about every millisecond counts as waiting.
- If some is still waiting after three seconds, the stop has run out of time, and says so. It saves the
  lines that it has read in one record, which is optional if they don't advance the odometer.
- A display that has gone ends the run, once the lines that have been read are counted. Those that are
  waiting are counted too if the run has also been told to stop.
- Failed input and a display that has gone count as stops for the last part of a step. A run that has no
  spare write for a tenth of a step or more says `no spare write for the last part of a step`, which
  doesn't change its exit code. SIGPWR alone never says that.
- A run names the changes that it ends without saving, as in `not saved: tire, trip_a, oil`. That covers
  the events that were handled, and not any that follow a failed save.
- A signal ends the program if it comes in the first few milliseconds, while the program is being
  loaded, or if the stop takes over ten seconds.

### Saves and wear
- The plan ends `--life-km` past the displayed reading at which this storage began, and grows by as much
  whenever the odometer gets there. `init` and `move` refuse slots that couldn't last it, and exit with
  2.
- The *pace* spreads all the writes evenly over the plan, in this storage's own steps. Each kind of
  optional save may run a little ahead of it (src/budget.stet). The save of a tenth of a step or more at
  a stop or SIGPWR ignores it, but counts against it for the others.
- `run` says `replace the storage within 0.1 km`, once, when the writes left cover less than a tenth of
  `--life-km` at one step each. `show` and `move` never do, and nor does a start that's refused.
- Any save goes on past slots that fail, into the reserve if need be, and is then written twice. A
  retirement is forgotten if the run ends before that second write.
- One or two slots that fail in a row are retired. Three or more may be a fault of the whole device, so
  each is only retired if it fails again at its next turn in the same run.
- A slot that has lost both copies is retired at the next start, or in its turn, as soon as another slot
  has verified.
- The storage counts as worn out once it has only one good slot, which is never written, or once every
  slot has failed in a row. The command then tries no other write.
- A full or read-only disk retires no slot. It stops the run, and no other save is tried.

### Starts
- A start goes on past an unreadable page. It saves the newest record twice more if that lacks a copy,
  and once more if the one before it does, even in `show`. Those repairs may take reserved writes.
- If the storage is too worn, full or read-only for a repair, `show` still prints a reading that no loss
  of pages could lower unnoticed. On storage that refuses a sync, that needs both its copies too.
- `run` and `move` refuse a read-only file, as `run` does a disk that's full during a repair. They exit
  with 3, and the error gives the reading, as it does whenever a start holds one back.
- `--start-km` takes a reading below 10,000,000, with no more decimals than the display has, and with a
  digit on each side of any point.

### Moves
- NEW gets OLD's newest record, even if that was never finished or shown, on unworn slots. `show` then
  ends with NEW's first reading, as `moved=`.
- OLD stays where it is. It grows by four pages, and none of its slots is written, even for a repair.
- A move is refused with 3 if OLD is in use, has no record or may have lost its newest, or if NEW exists
  or can't be written and read back. An open OLD is then as usable as it was, and no NEW is made. A move
  that can't be taken back says so, and counts as cut short.
- NEW can be used even if the move then fails to print it, and exits with 3.
- A step is 1, 10, 100 or 1000 meters. A coarser one that would lower the odometer exits with 2, and
  changes nothing. The trips, the countdowns and `entered` just lose digits, which a finer step brings
  back.
- A closed file is refused with its own reading at the move, in its own decimals. So is one that has
  lost both pages that would say whether it's closed, and a read-only one whose move is unfinished.
- A repeated move goes by its own options, and by OLD's newest record. So if OLD has counted on, a
  coarser step may now be refused, and the move is finished with another.
- A NEW that's cut down to its slots before its first save is taken for unfinished. If OLD is closed,
  NEW's reading counts as shown, so a repeat that would lower it exits with 2 and changes nothing.
- Once OLD is closed, a repeat that fails leaves NEW in place. If NEW is damaged or the options differ,
  it needs room for a second NEW beside the first. Nothing can finish a NEW that has lost both copies of
  its first or last slot, or of any two.
- If NEW fails for good once OLD is closed, OLD stays closed, and `init --start-km` is the way on.
- A move runs `evict NEW` in a second copy of the program, by way of /proc/self/exe. That command only
  drops a file from the page cache.

### Files and their names
- `init` never replaces a file.
- Commands that can only read a file may use it at the same time.
- If a file's name comes to lead elsewhere, a run goes on in its own file until a write fails, and then
  stops with 3. A move whose NEW is renamed is taken back, and leaves that file unfinished.
- A move can be finished through a link to NEW, but is refused with 3 if NEW has to be made again. Once
  OLD is closed, that goes for a NEW with a second hard link too.
- Only `init` can use a file under /dev, even in /dev/shm, so a move to or from there is refused.
- No command can use a file whose path isn't UTF-8, or has one of the private characters U+10FE80 to
  U+10FEFF. So `init` and `move` refuse to make one, and exit with 2.
