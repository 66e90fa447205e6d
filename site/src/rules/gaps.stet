// Finds the empty spells: the ground and the days that no patch takes up.
import ./garden { Garden }
import ./season { Season }
import ./space { Ground, Span, Spell }

// Anything narrower, in centimeters, or shorter, in days, isn't worth pointing out.
const least_width = 20
const least_days = 28

// Whether a spell is in a bed, is clear of every patch, and ends before the autumn frost.
pub fn is_free(spell: Spell, garden: Garden, season: Season) -> Bool {
  claim result
    == ((any bed in garden.beds { bed.ground.holds(spell.ground) })
      and not (any patch in garden.patches { spell.overlaps(patch.spell()) })
      and spell.days.end - 1 < season.autumn_frost.day_number())

  garden.beds.any(bed => bed.ground.holds(spell.ground))
    and garden.patches.all(patch => not patch.spell().overlaps(spell))
    and spell.days.end <= season.autumn_frost.day_number()
}

pub fn empty_spells(garden: Garden, season: Season) -> List<Spell> {
  claim every spell in result { is_free(spell, garden, season) }

  days = season.growing_days() else return []
  var spells = List<Spell>()
  for bed in garden.beds {
    var free: List<Spell> = [Spell { ground: bed.ground, days }]
    for index, patch in garden.patches {
      invariant every spell in free {
        bed.ground.holds(spell.ground)
          and days.holds(spell.days)
          and every done in garden.patches[..index] { not done.spell().overlaps(spell) }
      }

      if patch.ground.overlaps(bed.ground) { free = without(free, patch.spell()) }
    }

    spells.append(longest_first(free))
  }

  spells
}

fn is_worthwhile(spell: Spell) -> Bool {
  min(spell.ground.width(), spell.ground.depth()) >= least_width
    and spell.days.length() >= least_days
}

// What's left of a span on each side of a cut.
fn sides(span: Span, cut: Span) -> List<Span> {
  claim every side in result { span.holds(side) and not side.overlaps(cut) }

  var found = List<Span>()
  if Span.between(span.start, min(span.end, cut.start)) is some(before) { found.push(before) }
  if Span.between(max(span.start, cut.end), span.end) is some(after) { found.push(after) }
  found
}

// The largest pieces of a spell that are left of, right of, above, below, before and after a cut.
fn pieces(spell: Spell, cut: Spell) -> List<Spell> {
  claim every piece in result { spell.holds(piece) and not piece.overlaps(cut) }

  ground = spell.ground
  sides(ground.x, cut.ground.x).map(x => Spell { ..spell, ground: Ground { ..ground, x } })
    + sides(ground.y, cut.ground.y).map(y => Spell { ..spell, ground: Ground { ..ground, y } })
    + sides(spell.days, cut.days).map(days => Spell { ground, days })
}

// Each spell that's left is as large as it can be, so they may overlap each other.
fn without(spells: [Spell], cut: Spell) -> List<Spell> {
  claim every piece in result { not piece.overlaps(cut) and is_within(piece, spells) }

  var kept = spells.filter(spell => not spell.overlaps(cut))
  for spell in spells {
    if not spell.overlaps(cut) { continue }
    for piece in pieces(spell, cut) {
      if not is_worthwhile(piece) or kept.any(other => other.holds(piece)) { continue }
      kept.retain(other => not piece.holds(other))
      kept.push(piece)
    }
  }

  kept
}

// Chooses spells that don't overlap, so that each can be drawn and clicked. The longest goes first,
// since a slow crop needs time more than it needs width.
fn longest_first(spells: [Spell]) -> List<Spell> {
  claim every spell in result { is_within(spell, spells) }

  var left = spells.filter(is_worthwhile), chosen = List<Spell>()
  loop {
    invariant every spell in left { is_within(spell, spells) }

    best = left.max_by(spell => (spell.days.length(), spell.ground.area())) else return chosen
    chosen.push(best)
    left = without(left, best)
  }
}

spec fn is_within(piece: Spell, spells: [Spell]) -> Bool {
  any spell in spells { spell.holds(piece) }
}
