# Odometer

Keeps an odometer, two trip meters and three service countdowns in a file on storage that wears out.
It spreads its writes over rotating slots, and shows only what it has saved and read back, so a power
cut never lowers the reading. It runs on Linux.

## Running it
`stet build` makes tmp/main, and needs a C compiler. Keep the folder main.foreign beside the program.

    $ tmp/main init car --tire-mm 1975 --pulses-per-turn 48
    $ printf 'service oil 15000\npulses 30000\nreset a\ntire 2010\npulses 12000\n' | tmp/main run car
    odometer=0.0 trip_a=0.0 trip_b=0.0
    odometer=0.0 trip_a=0.0 trip_b=0.0 oil=15000.0
    odometer=1.2 trip_a=1.2 trip_b=1.2 oil=14998.8
    odometer=1.2 trip_a=0.0 trip_b=1.2 oil=14998.8
    odometer=1.7 trip_a=0.5 trip_b=1.7 oil=14998.3
    $ tmp/main show car
    odometer=1.7 trip_a=0.5 trip_b=1.7 oil=14998.3
    writes_left=31999963 reserved=9999983 slots=32 retired=none

`init` plans for 1,000,000 km in steps of 100 m, on 32 slots of 1,000,000 writes each, and
`init --help` says how to change that. `run` reads one event from each line of its input, and prints
the display, in kilometers, whenever that changes.

| Event | Meaning |
|-|-|
| `pulses N` | The wheel sensor gave N more pulses |
| `reset a`, `reset b` | Set that trip meter to zero |
| `service NAME KM` | The `oil`, `brakes` or `inspection` service was done, and is next due in KM |
| `tire MM` | Later pulses come from a tire of this circumference |

Once the display has taken nothing for a second, counting and saving go on without it. When it reads
again, it gets the lines that were on their way, and then the newest reading. A display that has gone
ends the run. A run that has saved everything waits to deliver its last reading: for as long as it
takes at the end of the input, and until five seconds after a stop, which then exits with 3.

Counting and saving also go on once standard error has taken nothing for a second. Reports are then
dropped until it reads again, which doesn't change the exit code. A reader that keeps up gets them all.

SIGTERM, SIGINT, SIGHUP and the end of the input save and stop. SIGPWR saves and carries on. A stop
first handles the input that's waiting, and doesn't wait for more. If some is still waiting after
three seconds, it says so and reads no more.

The exit code is 1 if a line was skipped, a change wasn't saved or a stop ran out of time, 2 for a bad
command line, and 3 if the storage, the input or the output failed.

## How it saves
- **Each step of the odometer is written before it's shown.** A write is reserved for every step that's
  left in the plan. The plan ends `--life-km` past the reading at which this storage began, and grows
  by as much whenever the odometer gets there.
- **Other saves are optional.** They're dropped if they'd take a reserved write, or if the wear is
  running ahead of the distance that this storage has counted. Standstills go first, then shutdowns,
  then trip resets, and then services and tire changes. A run that ends with a reset, a service or a
  tire change unsaved says so, as in `odometer: not saved: tire, trip_a, oil`.
- **A stop or SIGPWR saves a tenth of a step or more whatever the pace,** so short drives add up. That
  save is the last to be dropped, but never takes a reserved write either. A run that ends with that
  much unsaved for that reason says `odometer: no spare write for the last part of a step`, which doesn't
  change its exit code.
- **A record is about 100 bytes, and each slot has two copies,** in pages of their own in the two
  halves of the file. Each copy is written, synced, dropped from the page cache and read back. If
  that fails, the next slot takes the record. Even an optional save goes on like that, into the reserve
  if need be, so a passing fault can cost one write for each slot that it hit, and one more.
- **One or two slots that fail in a row are retired.** Three or more may be a fault of the whole device,
  so each gets another try by its next turn, and is only retired if it fails that too. The limit is
  that good slots are still retired by a fault that hits only one or two, or that's back at their next
  turn. A fault that hits every slot ends the run. And a restart forgets the first failure, so three
  bad neighbors stay in service, at the cost of a failed write each lap, until one run meets them twice.

## When the storage gives out
- **`run` warns first,** once the writes left cover less than a tenth of `--life-km` at one step each:
  `odometer: replace the storage within 0.1 km`. It says so once in each run, on standard error.
- **The budget is a hard limit.** Once it's spent, the keeper holds the last reading, and stops with an
  error. **Leave a margin in `--writes-per-slot`,** since it counts neither the writes of a save that
  never finishes, as in a power cut, nor the file system's own.
- **No reading is better than one that could go back.** A start refuses if both copies are lost from a
  slot that may have held a later record, or from two slots in service. It also refuses if a save was
  left unfinished, and the storage is too worn to repair it, as a power cut in its last few writes can
  leave it for good. The error gives the reading, and there's no command to override it.
- **Read-only storage still gives its reading.** `show` prints as usual and writes nothing, if the reading
  is safe without a repair. Otherwise it exits with 3, as `run` and `move` always do there, and the error
  has the reading: `odometer: "car": access is denied, and the odometer reads 5.0 km`. The same goes for
  `show` when a full disk stops a repair.
- **One unreadable page doesn't stop a start.** If it holds a record that was never shown, and recovers
  before it's overwritten, a later start may take that record up, until the car has driven past it.
  That undoes the resets, services, tire changes and retirements that were saved meanwhile. Such a page
  can also keep a start from noticing that the newest record has been lost, but only if writes have
  failed too, are spent or can't be made.

## Replacing the storage
    $ tmp/main move car new --slots 16
    odometer=1.7 trip_a=0.5 trip_b=1.7 oil=14998.3
    writes_left=15999984 reserved=10000000 slots=16 retired=none moved=1.7
    $ tmp/main show car
    odometer: the odometer was moved at 1.7 km

`move OLD NEW` makes NEW with all of OLD's meters, to the last fraction of a pulse, on unworn slots.
`--step-m`, `--slots`, `--writes-per-slot` and `--life-km` are as OLD's by default. It works on worn-out
storage, and between file systems. `show` then ends with this file's first reading, as `moved=`.

- **OLD stays where it is, closed for good.** It grows by four pages, and none of its slots is written.
- **A move is refused with 3** if OLD is in use, can't be written, has no record or may have lost its
  newest, or if NEW exists or can't be written and read back. OLD is then as usable as it was, and no
  NEW is made. If a device fails so that the move can't be taken back, it says so, and counts as cut short.
- **If a move is cut short, repeat it,** unless NEW can already be shown. At most one of the two can be
  used meanwhile, and what OLD counts is carried over. **Don't delete NEW first,** since OLD may be
  closed already, and then only that file can take over.
- **Once OLD is closed, a repeat only goes forward.** A NEW that has lost its end before its first save
  looks unfinished, so its reading is taken to have been shown. A repeat that would lower it exits with
  2 and changes nothing, so give the same `--step-m` again. One that fails leaves OLD closed and NEW in
  place. If NEW is damaged or the options differ, it needs room for a second NEW beside the first.
  The limits are that no other storage can finish that move, and that nothing can if NEW has lost both
  copies of its first or last slot, or of any two. `init --start-km` is then the way on, and OLD's error
  only has OLD's digits.
- **A command keeps to the files that it opened,** even if their names come to lead elsewhere.
- **Copies made by hand are outside these rules.** A copy counts by itself, and no move closes it.
  Nor do they cover a closed file that's truncated, or given to a version from before `move`.

To read NEW back from its device, a move runs `evict NEW` in a second copy of the program, by way of
/proc/self/exe. That command only drops a file from the page cache.

If the old storage can't be moved, `init --start-km 84211.3` starts a new one at that reading, with both
trips at zero and no countdown. It takes a reading below 10,000,000, with no more decimals than the
display has, and a digit on each side of any point, so `5.` and `.5` are refused. `show` then adds
`entered=84211.3`, so that a buyer can tell it from a counted one, and every later move keeps that.

### Changing the step
    $ tmp/main move new fine --step-m 1 --life-km 10000
    odometer=1.736 trip_a=0.502 trip_b=1.736 oil=14998.264
    writes_left=15999984 reserved=10000000 slots=16 retired=none moved=1.736
    $ tmp/main move fine coarse --step-m 1000
    odometer: that step would turn the reading back from 1.736 to 1 km

`--step-m` is 1, 10, 100 or 1000, as in `init`. NEW prints that step's decimals, and saves at each of its
own steps, in which its plan, reserve, pace and warning count too. The distances behind the meters are
carried exactly, so a finer step shows digits that OLD had saved but didn't display. `entered=` is
printed as NEW's display would print it, and gets any dropped digits back from a later, finer step.

- **A coarser step can only drop zeros from the odometer,** since the reading never goes back. So 84213.0
  can become 84213, but at 84213.4 the move exits with 2, and changes nothing. Move once the display
  has reached such a reading. If OLD is too worn for that, first move it with its own step.
- **A move also exits with 2** if NEW's slots couldn't last the plan at that step.

## What's proved
**A restart never shows less than was shown,** wherever the power was cut, as long as one copy of the
record that was saved or restored last can still be read. src/durability.stet lays the argument out.
- A save only counts as verified once both copies have been written, synced and read back.
- A write covers one page of its own slot, which is never the newest record's. It's only made once
  the slot's other copy has been read.
- Only a save or a move changes a file once it's made. A move writes and cuts only beyond the slots,
  but it can remove or replace NEW.
- A start reads every page, and counts an I/O error as one damaged copy. It takes up the distance, the
  plan and the wear of the newest record there.
- A start refuses if both copies are lost from the slot that's next in turn, or from two slots in service.
- While every slot in service has a readable copy, a start finds a record to go on from. It can still be
  stopped by a move, by a failed sync, or by worn-out, full or read-only storage that can't repair a
  reading which could go back. Telling which readings could is only tested.

That proof is about one file, and stops at the device. It assumes that a page holds what was read back
from it, that a write harms no other page, that a torn or damaged page fails its checksum, and that
nobody else writes the file. Each step of the argument is proved, but no one claim spans two runs.

**The display**
- During a run, the odometer never goes back. All the meters come from one saved total, which moves
  only to a record whose write was verified.
- `run` and `show` display only that saved reading, and `move` only the one that it gave NEW.
- Once a run has begun on a batch of input, it handles every line of it unless a save fails, whatever
  becomes of the display. That it begins on every batch that it reads is only tested.
- After each event, less than one step of distance is unsaved, unless the save fails. If a stop runs out
  of time, that holds after the last line that it read.
- Pulses add their exact distance on the tire that's fitted. Nothing is rounded until it's displayed,
  and then the distance driven is rounded down.

**The writes**
- If there are enough writes left to reach the plan's current end, no event or optional save changes
  that, unless a slot fails verification. A start's repairs can.
- The plan and the pace count from the reading at which the storage began.
- An optional save is made if there's a spare write and the pace allows it, and otherwise it isn't.
  Resets, services and tire changes each ask for one, and the kinds are dropped in the order above.
- The save for a stop or SIGPWR leaves less than a tenth of a step of the counted distance unsaved, unless
  it fails or every write is reserved. Anything shorter is paced. That each asks for it is only tested.
- A run only exits with 0 if its newest verified record has every reset, service and tire change that it
  handled. That doesn't cover distance short of the next step. Which names it prints otherwise is only
  tested.
- No slot is counted as written more often than its rating, and a save writes each page of its slot at
  most once.
- Once a save is verified, the slots that failed on its way are retired by the rule above, and aren't
  picked again in that run, or in one that starts from a record of their retirement. Retiring a slot
  early, because it has no readable copy, is only tested.

**A move**
- NEW's first record has exactly the distances of OLD's newest, including the one that was typed in.
  Its slots are unworn, none is retired, and they can last the plan at NEW's step.
- That record's odometer reads no less than OLD's, whatever the two steps. Only a coarser step that
  can't show OLD's reading is refused as turning it back.
- OLD is only closed once NEW has been read back and checked, and NEW is only opened for use once OLD
  has been closed. A move that's taken back shuts NEW before it reopens OLD, and removes NEW last.
- A start refuses OLD if it finds either copy of the mark that closed it. If both are damaged, it still
  refuses, as long as the file has kept its length.
- A start refuses NEW until it has been opened, as long as nothing else has made it longer.
- A closed file can only be moved again to finish the move that closed it. That repeat never reopens it,
  never removes NEW, and never makes NEW again with a lower reading.

Those cover what a move decides, and the order of its steps, which src/mover.stet lists. The rest is
only tested: that `--step-m` and the other options reach NEW, that each step reads or writes the right
pages of the right file, and that just one odometer is left wherever the power is cut.

## What's checked at run time
Every save checks that its record fits in a page, and every move that all of NEW's slots read back as
the right record. Overflow and ranges are checked too, where they aren't proved.

## What's only tested
- That a start shows no less, or refuses, when *both* copies of the newest record are lost. The tests
  try the loss of every set of pages in files of up to five slots, after power cuts and I/O errors,
  and down to the storage's last write. The one exception is above, and takes a page that fails to read
  and then recovers.
- That a save or a move succeeds on a working disk, and that a start succeeds after a power cut. Those
  are tried with simulated power cuts, torn writes, failed syncs and damaged pages, beside a plain model,
  and with real kills and signals.
- That a standstill, a signal and the end of the input ask for a save, and with which rank, the
  exit codes, and when a run says that no write was spare.
- That a stop finds all the input that's waiting, in a pipe, a socket, a terminal or a file, and keeps
  to its three seconds.
- That a stuck display doesn't stop the count, that it then gets the newest reading, and that one which
  keeps up gets every change, in order.
- That a stuck reader of the reports doesn't stop the count, and that one which keeps up gets them all.
- That each line of input reaches the keeper as the right event, and how the display is put in words.
- That the counted wear is the file's real wear over a whole life, and that a full disk retires no slot.
- That a move which is cut short leaves at most one file that counts, that repeating it finishes it, and
  that a refused one is taken back. Those are tried with simulated power cuts, failed calls, full disks
  and damaged pages on two file systems, with other commands at the same time, and with real kills on
  one file system. So is that NEW is read back from its device, and not from memory.
- That a command changes no other file when a name comes to lead elsewhere. Linux has no way to remove or
  replace a name only if it leads to a given file, so a move checks that in the instant before it does.
- That a read-only file gives its reading, and is otherwise refused as a writable one is.
- When the warning is printed, how `--start-km` is read, a move's defaults, how the history is
  shown, and the reading that a closed file gives.
- That files from earlier versions open and move, with the reading that was typed. Those versions can't
  read what this one saves.
- The lock on the file, and the page cache's C code.

Nothing was tried with a real power cut, and the device has to honor a sync.
