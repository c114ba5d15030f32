# Reviews

## 2027-01-09, at 62ee905
One small bug. It takes a change of step and a file that has lost its end.

### What was tried, on the built program
- 300 chains of drives and changes of step, beside an exact model of every meter, `entered` and `moved`.
- About 1,600 moves with a kill or a failed call at each write, sync, read and rename, each then repeated.
- 1,200 short lives with failed writes, kills, damaged pages and moves, and the loss of each page at
  each point of a life, with two to four slots.
- Odd names, links, a move onto itself, closed streams, the program piped into itself, and a file that's
  replaced, removed or cut while in use. Odd and long lines, storms of signals, and a sync that takes 35 s.
- Files from the last release at each step, a million lines, and the largest total moved to a 1 m step.

### Bug: a moved file that loses its end can come back with a lower reading
    $ tmp/main init old --tire-mm 2000 --pulses-per-turn 2 --life-km 100 --step-m 1000
    $ echo 'pulses 1999' | tmp/main run old
    $ tmp/main move old new --step-m 1     # odometer=1.999, and exits with 0
    $ truncate -s -8192 new                # every record is still there
    $ tmp/main show new                    # the move to this file was cut short, so repeat it
    $ tmp/main move old new                # odometer=1, and exits with 0

**Right answer:** 1.999 or a refusal. By rule 1 in NOTES.md, no file shows less than the odometer has
shown, on this storage or any that it was moved from. A plain move from 1.999 to 1 is refused for that.

**What it did:** it replaced `new`, which now shows 1, with no warning. Repeating `--step-m 1` gives 1.999,
but it can go wrong too. With `new` cut in half and the disk full, that move removed `new`, and `old`
counted again, at 1. Only digits are lost, and no distance, so this is no bug if the owner answers the
open question in NOTES.md with yes.

### Gaps, for the owner to decide
Each was seen, and each follows from README.md, NOTES.md or a claim. The worst come first.
1. **Short drives can go uncounted, without a word.** With no spare write, a clean stop drops the part
   of a step, every time. After `init --step-m 1000 --life-km 100 --slots 2 --writes-per-slot 51`, fifty
   runs of 900 m each exited with 0, and the odometer read 0 after 45 km. Should that be reported, or
   should `init` and `move` ask for spare writes?
2. **Storage that has gone read-only gives no reading.** `show` and `move` both exit with 3, so there's
   nothing to give `--start-km`. Worn flash often fails that way. A full disk stops `show` too, if one
   page needs repair.
3. **A move can leave no file that counts.** If NEW loses its last two pages before its first save, only
   OLD can bring it back, and OLD may have been thrown away. If a move is cut short once OLD is closed,
   and NEW is deleted or loses both copies of its first slot, repeating it is refused for good.
4. **Most moves to a coarser step are refused,** as at 84213.4 km, though the ticket allows them. So is
   the repeat of one that was cut short at 84213.0, once OLD reads 84213.1. That's the open question.
5. **A file's length can open it or close it.** A closed file that lost its last 8 KB counted again from
   1.7 km, while NEW read 51.7. An unfinished NEW with 4 KB added counted beside OLD. And 16 to 20 KB
   added to a healthy file, as by `run car >> car`, has `show` and `move` refuse it as perhaps moved.
6. **A saved change can be undone.** A run was killed in a save, and the next couldn't read or write
   that page. It saved a tire change and a service, and exited with 0. Once the page had recovered,
   `show` had no countdown, and gave no warning.
7. **A full standard error stops the count.** With 2,000 bad lines and nobody reading the reports, the
   5 km that followed were still unsaved 12 s later, and a kill lost them.
8. **Waiting input is lost when the display goes.** Of 3 km and a tire change, 0.455 km was kept. The
   run exits with 3, but only names the display.

### Not counted as bugs
These come from Stet's runtime, and neither README.md nor NOTES.md has them.
- A second SIGINT, 200 ms or more after the first, ends a stop at once, and the waiting input is lost.
- `show` panics under `ulimit -f 400` or `ulimit -n 16`. A run exits with 101 or 3 if one of its helper
  processes is killed, and shows nothing that it hadn't saved.
