// Tells a bad slot from a fault of the whole device, which may pass.
import ./rotation { Rotation, Slot }

// This many failures in a row may be the device's.
const min_burst = 3

// Whether the slots that went out of service are just those that failed alone, in a pair or for the
// second time.
pub spec fn is_applied(
  before: Rotation,
  after: Rotation,
  failed: [Slot],
  suspects: [Slot],
) -> Bool {
  after.in_service.size == before.in_service.size
    and every slot, is_in_service in after.in_service {
      is_bad = failed.has(slot) and (failed.size <= 2 or suspects.has(slot))
      is_in_service == (before.in_service[slot] and not is_bad)
    }
}

// `failed` have just failed in a row, and `suspects` also failed at their turn before.
pub fn without_bad_slots(wear: Rotation, failed: [Slot], suspects: [Slot]) -> Rotation {
  claim is_applied(wear, result, failed, suspects)
  claim result.slot == wear.slot and result.lap == wear.lap and result.endurance == wear.endurance
  claim if failed.is_empty() { result == wear }

  var judged = copy wear
  for slot in failed {
    if failed.size < min_burst or suspects.has(slot) { judged.retire(slot) }
  }

  judged
}
