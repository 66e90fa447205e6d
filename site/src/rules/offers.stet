// Which crops to offer for an empty spell.
import time { Date }
import ./clearing { is_no_worse, largest_clearing }
import ./crops { Crop }
import ./garden { Garden }
import ./patch { Patch }
import ./planting_day { falls_on }
import ./rotation { repeats }
import ./season { Season, Year, is_anniversary }
import ./space { Spell }
import ./spells { is_free }
import ./warnings { troubles_of }

// An offer has room for this many days of picking. A longer harvest may be cut short to fit.
const least_picking = 7

pub table Obstacle | label: Str {
  too_slow         | "Not enough time"
  too_wide         | "Not enough room"
  relative         | "Would repeat a family"
}

type Verdict = offered(Patch) | left_out(Crop, Obstacle)

// Tries a crop on as much of the spell as its relatives leave, from the first planting day
// that's warm enough.
fn consider(crop: Crop, spell: Spell, garden: Garden, season: Season) -> Verdict {
  claim if result is :offered(patch) { patch.crop == crop and spell.holds(patch.spell()) }

  claim if result is :offered(patch) { is_best(patch, spell, garden, season) }
  claim match obstacle_to(crop, spell, garden, season) {
    some(obstacle) => result == :left_out(crop, obstacle)
    none => result is :offered(_)
  }

  if min(spell.ground.width(), spell.ground.depth()) < crop.spacing {
    return :left_out(crop, :too_wide)
  }

  first_day = garden.planting_day.first_from(max(spell.days.start, season.earliest_day(crop)))
  days_to_pick = spell.days.end - first_day - crop.growing
  if days_to_pick < least_picking { return :left_out(crop, :too_slow) }
  picking = min(days_to_pick, crop.picking)

  usual = Patch(garden.next_patch_id(), crop, spell.ground, Date.from_day_number(first_day))
  patch = clear_of_relatives(Patch { ..usual, picking }, garden.patches)
    else return :left_out(crop, :relative)
  :offered(patch)
}

// Shrinks a patch to the best part of its ground on which it's no repeat, and makes none.
fn clear_of_relatives(whole: Patch, patches: [Patch]) -> Patch? {
  claim if result is some(patch) {
    patch == Patch { ..whole, ground: patch.ground } and is_clear_part(patch, whole, patches)
  }

  claim every rival: Patch {
    if is_clear_part(rival, whole, patches) {
      result is some(patch) and is_no_worse(patch.ground, rival.ground)
    }
  }

  relatives = patches.filter(other => repeats(whole, other) or repeats(other, whole))
  ground = try largest_clearing(whole.ground, relatives.map(other => other.ground), whole.spacing)
  Patch { ..whole, ground }
}

// Each offer is a patch that's ready to be put in the garden. A spell that isn't free gets none.
pub fn offers_for(spell: Spell, garden: Garden, season: Season) -> List<Patch> {
  // Each crop that suits a free spell is offered once, and no other is.
  claim if is_free(spell, garden, season) {
    result.map(offer => offer.crop)
      == garden.catalog.crops.filter(it => obstacle_to(it, spell, garden, season) is none)
  } else {
    result.is_empty()
  }

  // An offer has its crop's own figures, so the claims below can't be met by bending them.
  claim every offer in result {
    fits(offer, spell, garden, season) and offer.picking >= min(7, offer.crop.picking)
  }

  claim every offer in result {
    offer.planted.day_number() + offer.growing + 7 <= spell.days.end
  }

  // It has the best rectangle that makes no repeat.
  claim every offer in result { is_best(offer, spell, garden, season) }

  // An offer fits the free space, with room for at least one plant.
  claim every offer in result { spell.holds(offer.spell()) }
  claim every offer in result {
    min(offer.ground.width(), offer.ground.depth()) >= offer.spacing
  }

  claim every offer in result {
    any bed in garden.beds { bed.ground.holds(offer.ground) }
  }

  // It's planted on the gardener's day.
  claim every offer in result { falls_on(garden.planting_day, offer.planted.day_number()) }

  // It's planted when it's warm enough, and matures before the frost.
  claim every offer in result {
    offer.planted.day_number() >= season.earliest_day(offer.crop)
  }

  claim every offer in result {
    offer.planted.day_number() + offer.growing < season.autumn_frost.day_number()
  }

  claim every offer in result {
    if offer.crop.is_tender() {
      offer.planted.day_number() > season.spring_frost.day_number()
    }
  }

  // It's cleared before the frost too, and has no trouble of any other kind.
  claim every offer in result { troubles_of(offer, garden.patches, season).is_empty() }

  // Taking it harms no patch that's already planned.
  claim every offer in result {
    every other in garden.patches {
      offer.id != other.id
        and not offer.spell().overlaps(other.spell())
        and not repeats(offer, other)
        and not repeats(other, offer)
    }
  }

  if not is_free(spell, garden, season) { return [] }
  var offers = List<Patch>()
  for at, crop in garden.catalog.crops {
    invariant offers.map(offer => offer.crop)
      == garden.catalog.crops[..at].filter(it => obstacle_to(it, spell, garden, season) is none)

    if consider(crop, spell, garden, season) is :offered(patch) { offers.push(patch) }
  }

  offers
}

// Whether any crop suits a free spell. It stops at the first, since every spell is asked after each
// edit.
pub fn has_offer(spell: Spell, garden: Garden, season: Season) -> Bool {
  claim result
    == any crop in garden.catalog.crops { obstacle_to(crop, spell, garden, season) is none }

  garden.catalog.crops.any(crop => consider(crop, spell, garden, season) is :offered(_))
}

// Whoever goes by the seed packet gets a week of picking before the frost that they entered.
pub proof fn offers_beat_the_frost(spell: Spell, garden: Garden, year: Year, frost: Date) {
  require is_anniversary(frost, garden.frosts.autumn, year)
  claim if offers_for(spell, garden, Season(year, garden.frosts)) returns offers {
    every offer in offers {
      frost.day_number() - offer.planted.day_number() >= offer.crop.growing + 7
    }
  }
}

// Those of the crops that this obstacle keeps out of a free spell.
pub fn left_out_by(
  obstacle: Obstacle,
  crops: [Crop],
  spell: Spell,
  garden: Garden,
  season: Season,
) -> List<Crop> {
  claim every crop: Crop {
    result.has(crop) == (crops.has(crop) and obstacle_to(crop, spell, garden, season) == obstacle)
  }

  crops.filter(crop => consider(crop, spell, garden, season) == :left_out(crop, obstacle))
}

// Why a crop doesn't suit a spell, going by the crop's own figures.
spec fn obstacle_to(crop: Crop, spell: Spell, garden: Garden, season: Season) -> Obstacle? {
  if crop.spacing > spell.ground.width() or crop.spacing > spell.ground.depth() { return :too_wide }

  // It needs time to mature, and then a week of picking.
  start = garden.planting_day.first_from(max(spell.days.start, season.earliest_day(crop)))
  if start + crop.growing + 7 > spell.days.end { return :too_slow }

  has_a_place = any patch: Patch { patch.crop == crop and suits(patch, spell, garden, season) }
  if has_a_place { none } else { :relative }
}

// The patch suits the spell, and no other of its crop that does has better ground.
spec fn is_best(patch: Patch, spell: Spell, garden: Garden, season: Season) -> Bool {
  suits(patch, spell, garden, season) and every rival: Patch {
    if rival.crop == patch.crop and suits(rival, spell, garden, season) {
      is_no_worse(patch.ground, rival.ground)
    }
  }
}

spec fn suits(patch: Patch, spell: Spell, garden: Garden, season: Season) -> Bool {
  fits(patch, spell, garden, season)
    and every other in garden.patches { not repeats(patch, other) and not repeats(other, patch) }
}

// The patch has its crop's own figures, and some of the spell's ground that's at least its spacing
// each way. It goes in on the first planting day that's warm enough, and its harvest is only
// shortened to fit.
spec fn fits(patch: Patch, spell: Spell, garden: Garden, season: Season) -> Bool {
  (crop, start) = (patch.crop, patch.planted.day_number())
  patch.growing == crop.growing
    and patch.spacing == crop.spacing
    and spell.ground.holds(patch.ground)
    and min(patch.ground.width(), patch.ground.depth()) >= crop.spacing
    and start == garden.planting_day.first_from(max(spell.days.start, season.earliest_day(crop)))
    and patch.picking == min(crop.picking, spell.days.end - (start + crop.growing))
}

spec fn is_clear_part(part: Patch, whole: Patch, patches: [Patch]) -> Bool {
  part.crop == whole.crop
    and part.planted == whole.planted
    and part.growing == whole.growing
    and part.picking == whole.picking
    and whole.ground.holds(part.ground)
    and min(part.ground.width(), part.ground.depth()) >= whole.spacing
    and every other in patches { not repeats(part, other) and not repeats(other, part) }
}
