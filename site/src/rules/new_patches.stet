// Chooses the date of a new patch, whether it's drawn, clicked or fills a bed.
import time { Date }
import ./crops { Crop }
import ./garden { Garden }
import ./patch { Patch }
import ./planting_day { falls_on }
import ./season { Season, Year }
import ./space { Ground, Span }
import ./warnings { troubles_of }

// It's planted on the week's planting day. If that's any day, or the week lacks it, it's planted on
// the best one, so it waits for a crop that's cleared on Wednesday.
pub fn new_patch(crop: Crop, ground: Ground, season: Season, week: Span, garden: Garden) -> Patch {
  claim result.ground == ground and is_newly_sown(result, crop, week, garden)

  id = garden.next_patch_id()
  choices = List.filled_by(
    week.length(),
    n => Patch(id, crop, ground, Date.from_day_number(week.start + n)),
  )
  prove every day in week.start..week.end { choices[day - week.start].planted.day_number() == day }
  choices.min_by(
    patch => (not garden.planting_day.allows(patch.planted), badness(patch, garden, season))
  ) else panic("a week has no days")
}

// Only in a year's first or last week can a new patch miss the planting day.
pub proof fn new_patches_keep_to_the_day(
  crop: Crop,
  ground: Ground,
  year: Year,
  number: Int,
  garden: Garden,
) {
  spec season = Season(year, garden.frosts)
  claim if 0 < number < season.last_week()
      and new_patch(crop, ground, season, season.week(number), garden) returns patch {
    falls_on(garden.planting_day, patch.planted.day_number())
  }

  if 0 < number < season.last_week() {
    week = season.week(number)
    prove week.has(garden.planting_day.first_from(week.start))
  }
}

// A harvest that's cut short doesn't count, since that's no reason to plant while it's too cold.
fn badness(patch: Patch, garden: Garden, season: Season) -> (Int, Int) {
  troubles = troubles_of(patch, garden.patches, season).filter(trouble => trouble != :cut_short)
  (troubles.count(trouble => trouble is :conflict(_)), troubles.size)
}

pub spec fn is_newly_sown(patch: Patch, crop: Crop, week: Span, garden: Garden) -> Bool {
  patch.crop == crop
    and (patch.spacing, patch.growing, patch.picking) == (crop.spacing, crop.growing, crop.picking)
    and week.has(patch.planted.day_number())
    and (falls_on(garden.planting_day, patch.planted.day_number())
      or every day in week.start..week.end { not falls_on(garden.planting_day, day) })
    and every other in garden.patches { other.id != patch.id }
}
