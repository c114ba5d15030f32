# Notes

## Open questions
- **What happens when the lifetime budget is spent?** A slot that's written past its rating may
  verify today and forget tomorrow, so the budget is a hard limit. The keeper holds the last reading
  and stops with an error.
- **What if the newest record may have been destroyed?** Every slot has two copies. If both are lost
  from the slot that follows the newest readable record, or from two slots in service, the keeper
  refuses to start, since it might show a lower reading. There's no command to override that.
- **Is a trip reset, a service or a tire change an optional save?** Here it is, since none of them
  advances the odometer, and a stuck button could otherwise wear out the storage. A change whose
  save is dropped goes out with the next record, and doesn't show until then.

## Rules that must always hold
1. The odometer never shows less than it has shown, wherever the power is cut.
2. The display shows only what's been saved and verified.
3. A power cut loses less than one step of the display, plus the pulses that were still arriving.
4. The odometer, the trip meters and the service countdowns all come from one saved total, and no
   fraction of a pulse is ever rounded away, even when the tires change.
5. An optional save never takes a write that the display will need.
6. Slots wear evenly, none is written past its rating, and a retired one is never written again.
