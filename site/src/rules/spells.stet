// Finds the empty spells: the ground and the days that no patch takes up.
import ./cutting { is_within, without }
import ./garden { Garden }
import ./patch { Patch }
import ./season { Season }
import ./space { Spell }

// Anything narrower, in centimeters, or shorter, in days, isn't worth pointing out.
const least_width = 20
const least_days = 28

// Whether a spell is in a bed, is clear of every patch, and ends before the autumn frost.
pub fn is_free(spell: Spell, garden: Garden, season: Season) -> Bool {
  claim result
    == ((any bed in garden.beds { bed.ground.holds(spell.ground) })
      and not (any patch in garden.patches { spell.overlaps(patch.spell()) })
      and spell.days.end - 1 < season.autumn_frost.day_number())

  garden.beds.any(bed => bed.ground.holds(spell.ground))
    and garden.patches.all(patch => not patch.spell().overlaps(spell))
    and spell.days.end <= season.autumn_frost.day_number()
}

pub fn empty_spells(garden: Garden, season: Season) -> List<Spell> {
  claim every spell in result { is_free(spell, garden, season) }
  claim every spell in result { is_roomy(spell) and is_in_season(spell, garden, season) }
  claim are_all_apart(result)

  // No room is missed. Any that isn't listed gave way to a spell that's at least as good.
  claim every room: Spell {
    if is_roomy(room) and is_in_season(room, garden, season) and is_free(room, garden, season) {
      gives_way(room, result)
    }
  }

  days = season.growing_days(garden.catalog.crops) else return []
  var spells = List<Spell>()
  for at, bed in garden.beds {
    invariant every spell in spells {
      any done in garden.beds[..at] { done.ground.holds(spell.ground) }
    }

    var free: List<Spell> = [Spell { ground: bed.ground, days }]
    for index, patch in garden.patches {
      invariant every spell in free {
        bed.ground.holds(spell.ground)
          and days.holds(spell.days)
          and every done in garden.patches[..index] { not done.spell().overlaps(spell) }
      }

      invariant every room: Spell {
        if is_roomy(room)
            and is_clear(room, Spell { ground: bed.ground, days }, garden.patches[..index]) {
          is_within(room, free)
        }
      }

      if patch.ground.overlaps(bed.ground) { free = without(free, patch.spell(), is_worthwhile) }
    }

    spells.append(longest_first(free))
  }

  spells
}

fn is_worthwhile(spell: Spell) -> Bool {
  claim result == is_roomy(spell)

  min(spell.ground.width(), spell.ground.depth()) >= least_width
    and spell.days.length() >= least_days
}

// Chooses spells that don't overlap, so that each can be drawn and clicked. The longest goes first,
// since a slow crop needs time more than it needs width.
fn longest_first(spells: [Spell]) -> List<Spell> {
  claim every spell in result { is_within(spell, spells) }
  claim result.all(is_roomy) and are_all_apart(result)
  claim every room: Spell {
    if is_roomy(room) and is_within(room, spells) { gives_way(room, result) }
  }

  var left = spells.filter(is_worthwhile), chosen = List<Spell>()
  loop {
    invariant every spell in left { is_within(spell, spells) }
    invariant left.all(is_roomy) and chosen.all(is_roomy) and are_all_apart(chosen)
    invariant every spell in left {
      every other in chosen { not spell.overlaps(other) }
    }

    invariant every room: Spell {
      if is_roomy(room) and is_within(room, spells) {
        is_within(room, left) or gives_way(room, chosen)
      }
    }

    best = left.max_by(spell => (spell.days.length(), spell.ground.area())) else return chosen
    chosen.push(best)
    left = without(left, best, is_worthwhile)
  }
}

// It's at least 20 cm each way, and lasts four weeks.
spec fn is_roomy(spell: Spell) -> Bool {
  spell.ground.width() >= 20 and spell.ground.depth() >= 20 and spell.days.length() >= 4 * 7
}

spec fn is_in_season(spell: Spell, garden: Garden, season: Season) -> Bool {
  season.growing_days(garden.catalog.crops) is some(days) and days.holds(spell.days)
}

spec fn is_clear(room: Spell, bounds: Spell, patches: [Patch]) -> Bool {
  bounds.holds(room) and every patch in patches { not patch.spell().overlaps(room) }
}

spec fn are_all_apart(spells: [Spell]) -> Bool {
  every i in 0..spells.size {
    every j in 0..i { not spells[i].overlaps(spells[j]) }
  }
}

// One of the spells overlaps the room, and is longer, or else as long and no smaller.
spec fn gives_way(room: Spell, spells: [Spell]) -> Bool {
  any spell in spells {
    spell.overlaps(room)
      and spell.days.length() >= room.days.length()
      and (spell.days.length() > room.days.length() or spell.ground.area() >= room.ground.area())
  }
}
