// What the patch's panel offers to do about a warning: a better date, or a shorter harvest.
import time { Date }
import ./patch { Patch }
import ./planting_day { PlantingDay, falls_on }
import ./season { Season }
import ./warnings { is_cut_short, is_real, is_too_late }

// The nearest planting day that mends a badly timed patch, if the season has one.
pub fn better_date(
  patch: Patch,
  patches: [Patch],
  season: Season,
  planting_day: PlantingDay,
) -> Date? {
  claim if result is some(planted) { falls_on(planting_day, planted.day_number()) }
  claim if result is some(planted) { is_well_timed(Patch { ..patch, planted }, patches, season) }
  spec needs_mending =
    patch.planted.year == season.year and not is_well_timed(patch, patches, season)
  claim if result is some(planted) { needs_mending and season.days.has(planted.day_number()) }

  // No date within a year of the patch's is missed, or passed over for a farther one. Of two
  // that are equally near, it's the later.
  claim every planted: Date {
    away = days_apart(planted, patch.planted)
    if needs_mending and away <= 366 and would_mend(planted, patch, patches, season, planting_day) {
      result is some(found)
        and days_apart(found, patch.planted) <= away
        and (days_apart(found, patch.planted) < away or found.day_number() >= planted.day_number())
    }
  }

  if patch.planted.year != season.year or is_well_timed(patch, patches, season) { return none }
  for distance in 1..367 {
    invariant every date: Date {
      days_apart(date, patch.planted) >= distance
        or not would_mend(date, patch, patches, season, planting_day)
    }

    for day in [patch.planted.day_number() + distance, patch.planted.day_number() - distance] {
      if not season.days.has(day) { continue }
      planted = Date.from_day_number(day)
      if not planting_day.allows(planted) { continue }
      if is_well_timed(Patch { ..patch, planted }, patches, season) { return planted }
    }
  }

  none
}

// Whether a patch is neither too early nor too late, and is clear of every other patch. The frost
// may still cut its harvest short.
fn is_well_timed(patch: Patch, patches: [Patch], season: Season) -> Bool {
  claim result
    == not (is_real(:too_early, patch, patches, season)
      or is_real(:too_late, patch, patches, season)
      or any other in patches { is_real(:conflict(other), patch, patches, season) })

  patch.planted.day_number() >= season.earliest_day(patch.crop)
    and not is_too_late(patch, season)
    and patches.all(other => other.id == patch.id or not patch.conflicts_with(other))
}

// Mends a harvest that's cut short, by ending it the day before the frost. Any other is left alone.
pub fn ended_before_frost(patch: Patch, season: Season) -> Patch {
  claim result == Patch { ..patch, picking: result.picking } and result.picking <= patch.picking
  claim if is_cut_short(patch, season) {
    result.days().end == season.autumn_frost.day_number()
  } else {
    result == patch
  }

  if not is_cut_short(patch, season) { return patch }
  Patch { ..patch, picking: season.autumn_frost.day_number() - patch.mature_day() }
}

spec fn would_mend(
  planted: Date,
  patch: Patch,
  patches: [Patch],
  season: Season,
  planting_day: PlantingDay,
) -> Bool {
  season.days.has(planted.day_number())
    and falls_on(planting_day, planted.day_number())
    and is_well_timed(Patch { ..patch, planted }, patches, season)
}

spec fn days_apart(one: Date, other: Date) -> Int { (one.day_number() - other.day_number()).abs() }
