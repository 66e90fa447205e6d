// Finds what's wrong with a plan.
import time { Date }
import ./patch { Patch }
import ./plants { plant_count }
import ./rotation { is_last_years_relative, repeats }
import ./season { Season }
import ./space { Spot }

pub type Trouble = conflict(Patch) | repeat(Patch) | too_early | too_late | cut_short | no_plants

pub data Warning { patch: Patch, trouble: Trouble }

// `season` is the one that the patch is planted in, and `patches` are those of every year.
pub fn troubles_of(patch: Patch, patches: [Patch], season: Season) -> List<Trouble> {
  // This says exactly which troubles there are.
  claim every trouble: Trouble {
    result.has(trouble) == is_real(trouble, patch, patches, season)
  }

  // Nobody plants on the ground of last year's relative without being told. This names the harm
  // without `is_real` or `repeats`, so it would catch a slip in those.
  claim every other in patches {
    if other.id != patch.id and is_last_years_relative(other, patch) {
      result.has(:repeat(other)) or result.has(:conflict(other))
    }
  }

  // A well-placed patch has no trouble at all. This guards against a false alarm in `is_real`, and
  // the proof that an offer has no warning rests on it.
  claim if has_nothing_to_fear(patch, patches, season) { result.is_empty() }

  var troubles = List<Trouble>()
  for at, other in patches {
    invariant every trouble: Trouble {
      troubles.has(trouble)
        == (trouble is :conflict(_) | :repeat(_) and is_real(trouble, patch, patches[..at], season))
    }

    if other.id == patch.id { continue }
    if patch.conflicts_with(other) { troubles.push(:conflict(other)) }
    if repeats(patch, other) { troubles.push(:repeat(other)) }
  }

  if patch.planted.day_number() < season.earliest_day(patch.crop) { troubles.push(:too_early) }
  if is_too_late(patch, season) { troubles.push(:too_late) }
  if is_cut_short(patch, season) { troubles.push(:cut_short) }
  if plant_count(patch) == 0 { troubles.push(:no_plants) }
  troubles
}

// The patch has room for a plant, keeps to the warm days, and neither meets nor repeats another.
spec fn has_nothing_to_fear(patch: Patch, patches: [Patch], season: Season) -> Bool {
  min(patch.ground.width(), patch.ground.depth()) >= patch.spacing
    and season.earliest_day(patch.crop) <= patch.days().start
    and patch.days().end <= season.autumn_frost.day_number()
    and every other in patches {
      not patch.spell().overlaps(other.spell()) and not repeats(patch, other)
    }
}

pub fn is_too_late(patch: Patch, season: Season) -> Bool {
  not patch.crop.stands_the_winter() and patch.mature_day() >= season.autumn_frost.day_number()
}

// Whether the autumn frost kills a patch partway through its harvest.
pub fn is_cut_short(patch: Patch, season: Season) -> Bool {
  patch.crop.is_tender()
    and patch.mature_day() < season.autumn_frost.day_number() < patch.days().end
}

// The troubles of the season's patches, and any conflict that lasts into it. Conflicts come first.
pub fn warnings_in(season: Season, patches: [Patch]) -> List<Warning> {
  // There are no false alarms.
  claim every warning in result {
    patches.has(warning.patch)
      and is_real(warning.trouble, warning.patch, patches, season)
      and ((warning.patch.planted.year == season.year
          and not is_under_a_newer_patch(warning.trouble, warning.patch))
        or is_carried_over(warning.trouble, warning.patch, season))
  }

  // Nothing is left out, but for the other half of a conflict (see `no_conflict_goes_untold`).
  claim every patch in patches {
    every trouble: Trouble {
      if patch.planted.year == season.year and is_real(trouble, patch, patches, season) {
        result.has(Warning { patch, trouble }) or is_under_a_newer_patch(trouble, patch)
      }
    }
  }

  claim every patch in patches {
    every trouble: Trouble {
      if is_carried_over(trouble, patch, season) and is_real(trouble, patch, patches, season) {
        result.has(Warning { patch, trouble })
      }
    }
  }

  // No year gets the all-clear while the frost would kill something that's planted in it. This
  // names the harm without `is_real`, so it would catch a day that both frost warnings missed.
  claim every patch in patches {
    if patch.planted.year == season.year and is_killed_by(season.autumn_frost, patch) {
      warns_of_frost(result, patch)
    }
  }

  var warnings = List<Warning>()
  for index, patch in patches {
    invariant every done in patches[..index] {
      every trouble: Trouble {
        if is_real(trouble, done, patches, season) and is_listed(trouble, done, season) {
          warnings.has(Warning { patch: done, trouble })
        }
      }
    }

    if patch.planted.year != season.year and not patch.days().overlaps(season.days) { continue }
    troubles = troubles_of(patch, patches, season)
    for at, trouble in troubles {
      invariant every done in troubles[..at] {
        warnings.has(Warning { patch, trouble: done }) or not is_listed(done, patch, season)
      }

      if is_listed(trouble, patch, season) { warnings.push(Warning { patch, trouble }) }
    }

    // This patch is done. Without this step, only the prover's longer search finds that.
    prove every trouble: Trouble {
      if is_real(trouble, patch, patches, season) and is_listed(trouble, patch, season) {
        warnings.has(Warning { patch, trouble })
      }
    }
  }

  warnings.sorted_by(warning => warning.trouble is not :conflict(_))
}

// Whether a season's list has this trouble under this patch. A conflict goes under the patch that's
// planted in the season, or under the newer if both are, or neither is.
fn is_listed(trouble: Trouble, patch: Patch, season: Season) -> Bool {
  is_this_years = patch.planted.year == season.year
  :conflict(other) = trouble else return is_this_years
  if is_this_years != (other.planted.year == season.year) { return is_this_years }
  both_stand = patch.days().overlaps(season.days) and other.days().overlaps(season.days)
  patch.id > other.id and (is_this_years or both_stand)
}

// A conflict is in the list of each year that one of its patches is planted in, under just one of
// them.
pub proof fn no_conflict_goes_untold(season: Season, patches: [Patch], one: Patch, other: Patch) {
  require patches.has(one) and patches.has(other) and one.id != other.id
  require one.planted.year == season.year and one.spell().overlaps(other.spell())
  claim if warnings_in(season, patches) returns warnings {
    warnings.has(Warning { patch: one, trouble: :conflict(other) })
      != warnings.has(Warning { patch: other, trouble: :conflict(one) })
  }
}

// No year gets the all-clear while two patches crowd each other on one of its days, whenever they
// were planted. The conflict is under just one of them.
pub proof fn no_crowded_day_goes_untold(
  season: Season,
  patches: [Patch],
  one: Patch,
  other: Patch,
  spot: Spot,
) {
  require patches.has(one) and patches.has(other) and one.id != other.id
  require season.days.has(spot.day) and one.spell().has(spot) and other.spell().has(spot)
  claim if warnings_in(season, patches) returns warnings {
    warnings.has(Warning { patch: one, trouble: :conflict(other) })
      != warnings.has(Warning { patch: other, trouble: :conflict(one) })
  }
}

// A conflict with an older patch, where both stand in the season but neither is planted in it.
spec fn is_carried_over(trouble: Trouble, patch: Patch, season: Season) -> Bool {
  trouble is :conflict(other)
    and other.id < patch.id
    and [patch, other].all(it => it.planted.year != season.year and it.days().overlaps(season.days))
}

spec fn is_under_a_newer_patch(trouble: Trouble, patch: Patch) -> Bool {
  trouble is :conflict(other) and other.planted.year == patch.planted.year and other.id > patch.id
}

// Whether a patch has this trouble, by the rules in README.md.
pub spec fn is_real(trouble: Trouble, patch: Patch, patches: [Patch], season: Season) -> Bool {
  frost = season.autumn_frost.day_number()
  first_harvest = patch.planted.day_number() + patch.growing
  last_harvest = first_harvest + patch.picking - 1
  match trouble {
    :conflict(other) =>
      patches.has(other) and other.id != patch.id and patch.spell().overlaps(other.spell())
    :repeat(other) => patches.has(other) and other.id != patch.id and repeats(patch, other)
    :too_early => patch.planted.day_number() < season.earliest_day(patch.crop)
    :too_late => patch.crop.hardiness != :winter and frost <= first_harvest
    :cut_short => patch.crop.is_tender() and first_harvest < frost <= last_harvest
    :no_plants => min(patch.ground.width(), patch.ground.depth()) < patch.spacing
  }
}

// Whether a crop that can't stand frost is in the ground on or after the day that it comes.
spec fn is_killed_by(frost: Date, patch: Patch) -> Bool {
  patch.crop.hardiness == :tender
    and any day: Int { patch.days().has(day) and day >= frost.day_number() }
}

// No year gets the all-clear if a tender crop goes in on or before its spring frost. That rests
// on what a crop may be, so a slip there is caught here.
pub proof fn no_spring_frost_goes_untold(season: Season, patches: [Patch], patch: Patch) {
  require patches.has(patch) and patch.planted.year == season.year
  require patch.crop.is_tender()
  require patch.planted.day_number() <= season.spring_frost.day_number()
  claim if warnings_in(season, patches) returns warnings {
    warnings.has(Warning { patch, trouble: :too_early })
  }
}

spec fn warns_of_frost(warnings: [Warning], patch: Patch) -> Bool {
  any warning in warnings {
    warning.patch == patch and warning.trouble is :too_late | :cut_short
  }
}
