# Odometer

This program keeps a car's odometer, two trip meters and three service countdowns in a file on storage
that wears out. It spreads its writes over a ring of slots in that file, and it shows only what it has
saved and read back, so a power cut never lowers the reading. It runs on Linux.

## Running it
Run `stet build`, which needs a C compiler. It makes the program tmp/main, and a folder main.foreign
that has to stay beside it. These commands then make an odometer, drive it and show what was saved:

    $ tmp/main init car --tire-mm 1975 --pulses-per-turn 48
    $ printf 'service oil 15000\npulses 30000\nreset a\ntire 2010\npulses 12000\n' | tmp/main run car
    odometer=0.0 trip_a=0.0 trip_b=0.0
    odometer=0.0 trip_a=0.0 trip_b=0.0 oil=15000.0
    odometer=1.2 trip_a=1.2 trip_b=1.2 oil=14998.8
    odometer=1.2 trip_a=0.0 trip_b=1.2 oil=14998.8
    odometer=1.7 trip_a=0.5 trip_b=1.7 oil=14998.3
    $ tmp/main show car
    odometer=1.7 trip_a=0.5 trip_b=1.7 oil=14998.3
    writes_left=31999963 reserved=9999983 slots=32 retired=none

`run` reads one event from each line of its input. It prints the display, in kilometers, whenever that
changes, and it reports problems on standard error.

| Event | Meaning |
|-|-|
| `pulses N` | The wheel sensor gave N more pulses. |
| `reset a`, `reset b` | That trip meter is set to zero. |
| `service NAME KM` | The `oil`, `brakes` or `inspection` service was done, and is next due in KM. |
| `tire MM` | Later pulses come from a tire of this circumference. |

A run saves and stops at the end of its input, or at SIGTERM, SIGINT or SIGHUP. SIGPWR warns it that
the power is failing, so it saves and carries on.

The exit code is 1 if a line was skipped, a change wasn't saved or a stop ran out of time. It's 2 for a
bad command line, and 3 if the storage, the input or the output failed.

## How it makes the writes last
A *step* is the display's last digit, and each step is saved before it's shown. The *plan* is the
distance that the storage has to last, and one write is *reserved* for every step that's left in it. By
default, `init` plans for 1,000,000 km in steps of 100 m, on 32 slots of 1,000,000 writes each.
`init --help` says how to change that.

Every other save is *optional*, and is dropped if only reserved writes are left. A stop or SIGPWR
otherwise always saves a tenth of a step or more, so that short drives add up. The rest are also dropped
if the wear is running ahead of the distance driven. The first to go is the save that's made once the
wheels have stood still for two seconds. Next go the saves of less than a tenth of a step at a stop,
then those of trip resets, and then those of services and tire changes. A change that's dropped goes out
with the next save, and a run that ends before then says so.

Each slot holds two copies of a record, and both are read back from the device. If that fails, the next
slot takes the record, and a bad slot is *retired*, so that it isn't written again. A run warns when the
writes are nearly used up. Once they're gone, it holds the last reading and stops with an error.

## Replacing the storage
`move OLD NEW` carries every meter over to a new file, and closes the old file for good:

    $ tmp/main move car new --slots 16
    odometer=1.7 trip_a=0.5 trip_b=1.7 oil=14998.3
    writes_left=15999984 reserved=10000000 slots=16 retired=none moved=1.7
    $ tmp/main show car
    odometer: the odometer was moved at 1.7 km

It works on worn-out storage, and between file systems. NEW gets OLD's settings, such as its step,
unless you give the options that `move --help` lists. If a move is cut short and NEW can't be shown,
repeat the same command, and don't delete either file first.

If the old storage can't be moved, `init --start-km 84211.3` starts a new odometer at that reading,
with both trips at zero and no countdown. `show` then adds `entered=84211.3`, so that a buyer can tell
it from a counted reading.

[NOTES.md](NOTES.md) has the finer rules of all the commands.

## What's proved
`stet prove` checks these for every input.
- **A restart never shows less than was shown,** wherever the power was cut, as long as one copy of the
  record that was saved or restored last can still be read. src/durability.stet lays out the argument.
  Each part of that is proved, though no single claim spans two runs.
- **The display shows only a record that was saved and read back,** and all its meters come from that
  record's one total. During a run, the odometer never goes back.
- **No distance is rounded away.** Pulses add their exact distance on the tire that's fitted, and only
  the display rounds down.
- **A step's save is never dropped.** It's tried whenever a write is left, unless an earlier save has
  failed. So less than a step is unsaved after each event, unless that save fails. A stop that runs out
  of time only promises this after the last line that it read.
- **Optional saves never use a reserved write,** unless a slot fails on the way. They're dropped only
  for the two reasons above, and in the order above.
- **The save for a stop or SIGPWR leaves less than a tenth of a step unsaved,** unless it fails or every
  write is reserved.
- **A run only exits with 0 if it has saved every reset, service and tire change** that it handled.
- **No slot is counted as written more often than its rating.** A save never writes over the newest
  record, or a slot that the newest record lists as retired. Slots that fail on a save's way are retired
  by the rule in NOTES.md.
- **A move gives NEW exactly OLD's distances,** and a reading that's no lower. It closes OLD only once
  NEW has been read back, and lets NEW count only once OLD is closed. A repeat that finds OLD closed
  never reopens it, removes NEW or lowers NEW's reading.
- **A start refuses OLD once it's closed, and NEW until the move has let it count,** as long as nothing
  else has changed that file's length. That it looks in the right pages for this is only tested.

The proofs stop at the device. They assume that a page holds what was read back from it, that a write
harms no other page, that a damaged page fails its checksum, and that nobody else writes the file.

That a record fits in its page, and that all of NEW reads back correctly, is checked on every call.

## What's only tested
`stet test --scripts` tries these with simulated power cuts, torn writes and failing disks, and with
real files, kills and signals. Nothing was tried with a real power cut.
- A start shows no less, or refuses, when both copies of the newest record are lost.
- A save or a move succeeds on a working disk, and a start succeeds after a power cut.
- Each line of input becomes the right event, and each stop, signal or pause of the wheels asks for the
  right save. The wording of the output, the warnings and the other exit codes are right.
- A stop finds all the input that's waiting. A stuck reader of the output doesn't stop the count.
- The counted wear is the file's real wear. A full disk retires no slot, and a slot with no readable
  copy is retired early.
- A move uses the options that it's given, and reads and writes the right pages of the right file.
  Wherever it's cut short, at most one file counts, and repeating it finishes it.
- A command changes no other file if a name comes to lead elsewhere, and the lock keeps commands apart.
- Read-only storage still gives its reading, and files from earlier versions still open.
- Reading back really reaches the device, which takes a little C code.

## Limits
**Counting**
- A wrong pulse count can't be undone, since the reading never goes back.
- SIGPWR and a lost display don't take the input that's waiting, as a stop does. A second SIGINT ends a
  stop at once, and the waiting input is lost.
- Storage that's slower than the steps falls behind, with no report. A power cut then loses all the
  input that's waiting.
- With no write to spare, each stop loses its part of a step, so short drives go uncounted.
- A command locks its file, so `show` is refused during a run, and can keep a run from starting.

**Wear**
- Optional saves can spend the distance that the warning of wear gives.
- Leave a margin in `--writes-per-slot`. The count leaves out the file system's own writes, and those of
  a save that a power cut interrupts.
- A passing fault retires good slots if it hits only one or two, or if it's back at their next turn.
  Three bad neighbors stay in service until one run meets them twice.

**Damage**
- A start refuses a reading that could go back, and nothing overrides that. It happens if both copies
  are lost from two slots or from one that may have been newer, or if worn-out storage can't finish a
  save.
- A page that fails to read, and later recovers, can bring back a record that was never shown. That
  undoes the resets, services, tire changes and retirements that were saved meanwhile, unless the car
  has driven past it. Such a page can also hide the loss of the newest record, if writes fail or are
  spent too.
- The device has to honor a sync. While another process has the file mapped into memory, the read-back
  doesn't reach the device, and so verifies nothing.

**Moves and files**
- A move that's cut short once OLD is closed needs both files, and no other storage can finish it. If
  either is deleted or too damaged, `init --start-km` is the way on. A finished NEW needs OLD again if
  it loses its end before its first save.
- A move to a coarser step is refused unless it drops only zeros, so 84213.0 can become 84213 but
  84213.4 can't.
- Cutting or padding a file can open it or close it. A closed file that loses its end counts again, as
  does an unfinished NEW that's padded, and a padded healthy file may be refused as moved.
- A copy that's made by hand counts by itself, and no move closes it. Earlier versions can't read what
  this one saves, and one from before `move` doesn't know that a file is closed.
- Linux can't remove or replace a name only if it leads to a given file, so a move checks just before.

**Stet's runtime**
- It writes its own messages straight to standard error, and those can block the count.
- A command can panic under very low limits on open files or file size, or if one of its helper
  processes is killed. It still shows nothing that it hasn't saved.
