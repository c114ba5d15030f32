# Notes

## Open questions
- **What happens when the lifetime budget is spent?** A slot that's written past its rating may
  verify today and forget tomorrow, so the budget is a hard limit. The keeper holds the last reading
  and stops with an error.
- **What if the newest record may have been destroyed?** Every slot has two copies. If both are lost
  from the slot that follows the newest readable record, or from two slots in service, the keeper
  refuses to start, since it might show a lower reading. There's no command to override that. Such a
  loss can go unnoticed only if the storage wore out while that record was being saved or repaired.
  Then the keeper shows it anyway, even from one copy.
- **Is a trip reset, a service or a tire change an optional save?** Here it is, since none of them
  advances the odometer, and a stuck button could otherwise wear out the storage. A change whose
  save is dropped goes out with the next record, and doesn't show until then.

## Rules that must always hold
1. The odometer never shows less than it has shown, wherever the power is cut.
2. The display shows only what's been saved and verified.
3. A power cut loses less than one step of the display, plus the pulses that were still arriving.
4. The odometer, the trip meters and the service countdowns all come from one saved total, and no
   fraction of a pulse is ever rounded away, even when the tires change.
5. An optional save never takes a write that the display will need.
6. Slots wear evenly, none is written past its rating, and a retired one is never written again.

## Other rules
- A write that's interrupted by a power cut or a full disk isn't counted as wear, and a retirement is
  forgotten if no later record could be saved.
- A save that retires a slot is written twice. A start that finds the newest record damaged saves it
  again, even in `show`, and twice if it's half written. None of those writes is optional, so each may
  take a reserved one.
- An older slot that has lost both copies is retired at the next start, or when its turn comes.
- The last slot in service is never written, so storage with one good slot is worn out.
- Past the planned distance, every optional save is dropped, and the display goes on while writes last.
- `init` refuses slots that couldn't last the plan, and never replaces a file.
- A full or read-only disk retires no slot. It stops the run, and no other save is tried.
- A standstill is two seconds with no pulse.
- Trip meters and countdowns move when a record is saved, so they can lag by less than a step.
- A countdown appears once its service has been recorded, and goes below zero when it's overdue.
- A bad line is reported and skipped. So is one of over 1,024 bytes with its newline, and a last line
  that has none.
- Input that's still unread at a power cut or a stop is lost. None is read while the output is blocked.
- Only one command can use a file at a time, so `show` is refused during a `run`.
