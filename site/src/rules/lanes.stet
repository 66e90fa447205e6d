// Stacks the bars of a bed's timeline, so that a lane reads as one crop following another.
import ./space { Spell }

// Gives each spell's lane, counting from 0.
pub fn lanes_for(spells: [Spell]) -> List<Int> {
  claim result.size == spells.size

  // No bar hides another.
  claim every i in 0..spells.size {
    every j in 0..i {
      result[i] != result[j] or not spells[i].days.overlaps(spells[j].days)
    }
  }

  var lanes = List<List<Spell>>(), chosen = List<Int>()
  for at, spell in spells {
    invariant chosen.size == at
    invariant every i in 0..at {
      0 <= chosen[i] < lanes.size and lanes[chosen[i]].has(spells[i])
    }

    lane = lanes.find_where(others => belongs_with(spell, others)) else lanes.size
    if lane == lanes.size { lanes.push([]) }
    lanes[lane].push(spell)
    chosen.push(lane)
  }

  chosen
}

fn belongs_with(spell: Spell, lane: [Spell]) -> Bool {
  lane.any(other => other.ground.overlaps(spell.ground))
    and not lane.any(other => other.days.overlaps(spell.days))
}
