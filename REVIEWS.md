# Reviews

## 2027-01-09, at 62ee905
One small bug. It takes a change of step and a file that has lost its end.

### What was tried, on the built program
- 300 chains of drives and changes of step, beside an exact model of every meter, `entered` and `moved`.
- About 1,600 moves with a kill or a failed call at each write, sync, read and rename, each then repeated.
- 1,200 short lives with failed writes, kills, damaged pages and moves, and the loss of each page at
  each point of a life, with two to four slots.
- Odd names, links, a move onto itself, closed streams, the program piped into itself, and a file that's
  replaced, removed or cut while in use. Odd and long lines, storms of signals, and a sync that takes 35 s.
- Files from the last release at each step, a million lines, and the largest total moved to a 1 m step.

### Bug: a moved file that loses its end can come back with a lower reading
    $ tmp/main init old --tire-mm 2000 --pulses-per-turn 2 --life-km 100 --step-m 1000
    $ echo 'pulses 1999' | tmp/main run old
    $ tmp/main move old new --step-m 1     # odometer=1.999, and exits with 0
    $ truncate -s -8192 new                # every record is still there
    $ tmp/main show new                    # the move to this file was cut short, so repeat it
    $ tmp/main move old new                # odometer=1, and exits with 0

**Right answer:** 1.999 or a refusal. By rule 1 in NOTES.md, no file shows less than the odometer has
shown, on this storage or any that it was moved from. A plain move from 1.999 to 1 is refused for that.

**What it did:** it replaced `new`, which now shows 1, with no warning. Repeating `--step-m 1` gives 1.999,
but it can go wrong too. With `new` cut in half and the disk full, that move removed `new`, and `old`
counted again, at 1. Only digits are lost, and no distance, so this is no bug if the owner answers the
open question in NOTES.md with yes.

### Gaps, for the owner to decide
Each was seen, and each follows from README.md, NOTES.md or a claim. The worst come first.
1. **Short drives can go uncounted, without a word.** With no spare write, a clean stop drops the part
   of a step, every time. After `init --step-m 1000 --life-km 100 --slots 2 --writes-per-slot 51`, fifty
   runs of 900 m each exited with 0, and the odometer read 0 after 45 km. Should that be reported, or
   should `init` and `move` ask for spare writes?
2. **Storage that has gone read-only gives no reading.** `show` and `move` both exit with 3, so there's
   nothing to give `--start-km`. Worn flash often fails that way. A full disk stops `show` too, if one
   page needs repair.
3. **A move can leave no file that counts.** If NEW loses its last two pages before its first save, only
   OLD can bring it back, and OLD may have been thrown away. If a move is cut short once OLD is closed,
   and NEW is deleted or loses both copies of its first slot, repeating it is refused for good.
4. **Most moves to a coarser step are refused,** as at 84213.4 km, though the ticket allows them. So is
   the repeat of one that was cut short at 84213.0, once OLD reads 84213.1. That's the open question.
5. **A file's length can open it or close it.** A closed file that lost its last 8 KB counted again from
   1.7 km, while NEW read 51.7. An unfinished NEW with 4 KB added counted beside OLD. And 16 to 20 KB
   added to a healthy file, as by `run car >> car`, has `show` and `move` refuse it as perhaps moved.
6. **A saved change can be undone.** A run was killed in a save, and the next couldn't read or write
   that page. It saved a tire change and a service, and exited with 0. Once the page had recovered,
   `show` had no countdown, and gave no warning.
7. **A full standard error stops the count.** With 2,000 bad lines and nobody reading the reports, the
   5 km that followed were still unsaved 12 s later, and a kill lost them.
8. **Waiting input is lost when the display goes.** Of 3 km and a tire change, 0.455 km was kept. The
   run exits with 3, but only names the display.

### Not counted as bugs
These come from Stet's runtime, and neither README.md nor NOTES.md has them.
- A second SIGINT, 200 ms or more after the first, ends a stop at once, and the waiting input is lost.
- `show` panics under `ulimit -f 400` or `ulimit -n 16`. A run exits with 101 or 3 if one of its helper
  processes is killed, and shows nothing that it hadn't saved.

## 2027-01-09, at 334d8e2
Two bugs, both about a name that leads to another file. The first can lower two odometers at once.

### What was tried, on the built program
This review looked where the one above didn't, and doesn't repeat its findings.
- A file that's renamed or relinked while in use, together with a failed sync, in `run` and in `move`.
- 2,400 runs beside an exact model, with lines split at random over pipes, sockets and terminals, on a
  busy machine. Each was ended by a signal to all its processes, and many were paused or given SIGPWR.
- 21 kinds of error in a save's write, sync and read. A full or closed standard error, a slow input file,
  ignored and blocked signals, hidden and linked folders, and an empty environment.
- Files from four earlier versions, here and then back there, and the largest total at one pulse a turn.
- 300,000 saves in one run, 11 idle minutes, 500 restarts straight after a kill, and the device's own
  count of pages read and written.

Faults and delays were injected with strace. Nothing was tried with a real power cut or a bad device.

### Bug 1: after one failed sync, a run writes over whichever odometer now has its file's name
    $ for f in a b; do tmp/main init $f --tire-mm 2000 --pulses-per-turn 2 --slots 4 --life-km 100; done
    $ echo 'pulses 900000' | tmp/main run b    # odometer=900.0
    $ ln -s a car
    $ (sleep 1; ln -sfn b car; yes 'pulses 1000' | head -n 6) |
        strace -o /dev/null -e inject=fdatasync:error=EIO:when=3 tmp/main run car
                                               # odometer=6.0, and exits with 0
    $ tmp/main show a                          # odometer=2.0
    $ tmp/main show b                          # odometer=6.0

**Right answer:** `a` shows 6.0 and `b` shows 900.0, as they do if no sync fails. Or the run stops with 3,
and leaves `b` alone. By SPEC.md and rule 1, neither may show less than it has shown. Nobody else wrote
either file, and a slot that fails is what the program is built for.

**What it did:** it reported a failed slot, and saved the rest of the drive in `b`. So `a` fell from 6.0
to 2.0, and `b` from 900.0 to 6.0 for good. Neither `show` gave a warning. Swapping the files with `mv`
does the same.

**A move does it too.** `a` had 4 slots and `b` had 32. During `move car new`, the fifth `fdatasync` hung
for two seconds and failed, and `car` was pointed at `b` meanwhile. The move exited with 3, and should have
left `a` as usable as it was. But `a` stayed closed, `new` was removed, and `b` was cut from 256 KB to 40 KB.
None of the three could then be shown.

### Bug 2: finishing a move through a link replaces the link, and leaves the new storage unused
    $ tmp/main init old --tire-mm 2000 --pulses-per-turn 2
    $ mkdir chip; ln -s chip/car car
    $ strace -o /dev/null -e inject=pwrite64:signal=KILL:when=4 tmp/main move old chip/car
    $ tmp/main show car                        # the move to this file was cut short, so repeat it
    $ echo 'pulses 1000' | tmp/main run old
    $ tmp/main move old car                    # odometer=1.0, and exits with 0
    $ tmp/main show chip/car                   # the move to this file was cut short, so repeat it

**Right answer:** `chip/car` takes over and `car` is still a link, by rule 9. Or the move is refused with 3,
since README.md says so of a NEW that exists.

**What it did:** it replaced the link with a plain file, without a word. So the odometer is now in the
link's folder, which may be on the worn storage, and `chip/car` can never be finished. A repeat with other
options does the same. No distance is lost.

### Gaps, for the owner to decide
Each was seen, and each follows from README.md or NOTES.md. The worst come first.
1. **Slow storage can lose far more than a step.** With a 1 m step and 30 ms for each sync, a minute at
   30 lines of 1 m a second left the count ever further behind, with no report. After SIGPWR and a kill two
   seconds later, 0.941 km of 1.800 was kept. Is waiting input among the "pulses that were still arriving"?
2. **Short drives can go uncounted with 31 million writes to spare.** On default storage with a 1000 m
   step, twenty runs of 1 m used up the shutdown's head start. Fifty runs of 900 m then each exited with 0,
   and the odometer read 0. So asking for spare writes wouldn't close gap 1 of the review above.
3. **The warning promises distance that optional saves may take.** With `--life-km 100 --slots 10
   --writes-per-slot 110`, it said `replace the storage within 9.9 km` at 99.1. With a trip reset every
   10 m from there, the storage was worn out at 100.1.
4. **A whole NEW is no use if OLD fails before the repeat.** A move was killed once OLD was closed, and
   `show old` said `moved at 5.0 km`, just as after a finished one. When OLD then lost its next slot, or was
   deleted, nothing could open NEW, and NEW's error gave no reading.
5. **A reader that maps the file turns verification off.** While another process had it mapped read-only,
   1,000 saves read nothing from the device, and all counted as verified.
6. **SIGPWR doesn't take the input that's waiting, as a stop does.** With nine lines of 10 m waiting on a
   terminal, it saved the first, and a kill a second later lost the rest.
7. **`show` can keep a run from starting.** Beside a loop of `show`, 49 of 200 runs exited with 3.
8. **One wrong count is for good.** A single `pulses 4294967295` took the odometer to 4294967.2 km.

### Not counted as a bug
After a failed sync, Stet's runtime prints `A file failed to close as it was dropped, so its last writes may
be lost. To handle that, call Disk.close.`, even when the next slot takes the record and nothing is lost.
