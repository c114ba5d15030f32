# Odometer

Keeps an odometer, two trip meters and three service countdowns in a file on storage that wears out.
It spreads its writes over rotating slots, and shows only what it has saved and read back, so a power
cut never lowers the reading. It runs on Linux.

## Running it
`stet build` makes tmp/main, and needs a C compiler. Keep the folder main.foreign beside the program.

    $ tmp/main init car --tire-mm 1975 --pulses-per-turn 48
    $ printf 'service oil 15000\npulses 30000\nreset a\ntire 2010\npulses 12000\n' | tmp/main run car
    odometer=0.0 trip_a=0.0 trip_b=0.0
    odometer=0.0 trip_a=0.0 trip_b=0.0 oil=15000.0
    odometer=1.2 trip_a=1.2 trip_b=1.2 oil=14998.8
    odometer=1.2 trip_a=0.0 trip_b=1.2 oil=14998.8
    odometer=1.7 trip_a=0.5 trip_b=1.7 oil=14998.3
    $ tmp/main show car
    odometer=1.7 trip_a=0.5 trip_b=1.7 oil=14998.3
    writes_left=31999963 reserved=9999983 slots=32 retired=none

`init` plans for 1,000,000 km in steps of 100 m, on 32 slots of 1,000,000 writes each, and
`init --help` says how to change that. `run` reads one event from each line of its input, and prints
the display, in kilometers, whenever that changes.

| Event | Meaning |
|-|-|
| `pulses N` | The wheel sensor gave N more pulses |
| `reset a`, `reset b` | Set that trip meter to zero |
| `service NAME KM` | The `oil`, `brakes` or `inspection` service was done, and is next due in KM |
| `tire MM` | Later pulses come from a tire of this circumference |

SIGTERM, SIGINT, SIGHUP and the end of the input save and stop. SIGPWR saves and carries on. The exit
code is 1 if a line was skipped, 2 for a bad command line, and 3 if the storage, the input or the
output failed.

## How it saves
- **Each step of the odometer is written before it's shown.** A write is reserved for every step that's
  left in the plan.
- **Other saves are optional.** They're dropped if they'd take a reserved write, or if the wear is
  running ahead of the distance. Standstills go first, then shutdowns, then trip resets, and then
  services and tire changes.
- **A record is about 100 bytes, and each slot has two copies,** in pages of their own in the two
  halves of the file. Each copy is written, synced, dropped from the page cache and read back. If
  that fails, the slot is retired and the next takes the record.

## What's proved
- While the keeper runs, its odometer never goes back. All its meters come from one saved total, which
  moves only to a record whose write was reported as verified.
- Once an event has been handled, less than one step of distance is unsaved.
- Pulses add their exact distance on the tire that's fitted. Nothing is rounded until it's displayed,
  and then the distance driven is rounded down.
- If there are enough writes left to finish the plan, no event or optional save changes that, unless
  a slot fails. An optional save is allowed only within the pace.
- The rotation counts no slot past its rating. A save never picks a retired slot, or the slot of the
  newest record.
- A restart goes on from the greatest total among the records that it read.

## What's only tested
That the reading survives a restart also depends on the file's layout, its checksums and the order of
its writes. Those are tested with simulated power cuts, torn writes, failed syncs and damaged pages,
beside a plain model, and with real kills and signals. So are the page cache's C code, the parsing of
events, the printed text, and that saves do happen when there's room. Nothing was tried with a
real power cut, and the device has to honor a sync. Overflow and ranges are checked at run time
where they aren't proved.
