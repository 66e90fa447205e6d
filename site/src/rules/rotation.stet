// Relatives share pests and diseases, so a family shouldn't follow itself on the same ground.
import time { Date }
import ./crops { Family }
import ./patch { Patch }

// Whether a patch has grown and been cleared, this year or last, by the time something is planted.
fn is_recent(patch: Patch, planted: Date) -> Bool {
  if patch.days().end > planted.day_number() { return false }
  last_day = Date.from_day_number(patch.days().end - 1)
  last_day.year >= planted.year - 1
}

pub fn repeats(later: Patch, earlier: Patch) -> Bool {
  later.crop.family == earlier.crop.family
    and later.ground.overlaps(earlier.ground)
    and is_recent(earlier, later.planted)
}

// The patches whose ground a family should keep off, if it's planted on this date.
pub fn recent_relatives(patches: [Patch], family: Family, planted: Date) -> List<Patch> {
  patches.filter(patch => patch.crop.family == family and is_recent(patch, planted))
}

pub spec fn is_last_years_relative(other: Patch, patch: Patch) -> Bool {
  other.planted.year == patch.planted.year - 1
    and other.crop.family == patch.crop.family
    and other.ground.overlaps(patch.ground)
}

// Last year's relative has either been cleared, which makes a repeat, or is still in the way.
pub proof fn relative_repeats_or_conflicts(other: Patch, patch: Patch) {
  claim if is_last_years_relative(other, patch) {
    repeats(patch, other) or patch.spell().overlaps(other.spell())
  }

  if not is_last_years_relative(other, patch) { return }
  prove other.planted < patch.planted
  prove other.planted.day_number() < patch.planted.day_number()
  if other.days().end <= patch.planted.day_number() {
    last_day = Date.from_day_number(other.days().end - 1)
    prove other.planted < last_day
  }
}
