// Relatives share pests and diseases, so a family shouldn't follow itself on the same ground.
import time { Date }
import ./crops { Crop }
import ./patch { Patch }

// Whether a patch has grown and been cleared, this year or last, by the time something is planted.
fn is_recent(patch: Patch, planted: Date) -> Bool {
  claim result == was_lately_cleared(patch, planted)

  if patch.days().end > planted.day_number() { return false }
  last_day = Date.from_day_number(patch.days().end - 1)
  last_day.year >= planted.year - 1
}

pub fn repeats(later: Patch, earlier: Patch) -> Bool {
  claim result
    == (earlier.crop.is_related_to(later.crop)
      and earlier.ground.overlaps(later.ground)
      and was_lately_cleared(earlier, later.planted))

  later.crop.is_related_to(earlier.crop)
    and later.ground.overlaps(earlier.ground)
    and is_recent(earlier, later.planted)
}

// The patches whose ground a crop should keep off, if it's planted on this date.
pub fn recent_relatives(patches: [Patch], crop: Crop, planted: Date) -> List<Patch> {
  claim every patch: Patch {
    result.has(patch)
      == (patches.has(patch)
        and patch.crop.is_related_to(crop)
        and was_lately_cleared(patch, planted))
  }

  patches.filter(patch => patch.crop.is_related_to(crop) and is_recent(patch, planted))
}

// The patch is gone by `today`, but was in the ground on some day of that year or the one before.
spec fn was_lately_cleared(patch: Patch, today: Date) -> Bool {
  opaque
  patch.planted.day_number() + patch.growing + patch.picking <= today.day_number()
    and any date: Date {
      patch.days().has(date.day_number()) and today.year - date.year <= 1
    }
}

pub spec fn is_last_years_relative(other: Patch, patch: Patch) -> Bool {
  other.planted.year == patch.planted.year - 1
    and other.crop.is_related_to(patch.crop)
    and other.ground.overlaps(patch.ground)
}
