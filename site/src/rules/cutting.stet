// Cuts one shape out of others. That finds both the empty spells and the ground for an offer.
import ./space { Ground, Spell, sides }

// A rectangle of ground, or a spell.
pub trait Shape: Copy + Equal + Owned {
  holds(self, other: Self) -> Bool
  overlaps(self, other: Self) -> Bool

  // The largest piece of it on each side of a cut.
  pieces(self, cut: Self) -> List<Self>
}

// Each piece that's left is as large as it can be, so they may overlap each other. Whatever holds
// something that's big enough has to be big enough too.
pub fn without<S: Shape>(shapes: [S], cut: S, is_big_enough: fn(S) -> Bool) -> List<S> {
  claim every piece in result { not piece.overlaps(cut) and is_within(piece, shapes) }
  claim every piece in result { is_big_enough(piece) or shapes.has(piece) }
  claim every room: S {
    if is_big_enough(room) and is_within(room, shapes) and not room.overlaps(cut) {
      is_within(room, result)
    }
  }

  var kept = shapes.filter(shape => not shape.overlaps(cut))
  for index, shape in shapes {
    invariant every at, whole in shapes {
      every room: S {
        if (at < index or not whole.overlaps(cut))
            and whole.holds(room)
            and is_big_enough(room)
            and not room.overlaps(cut) {
          is_within(room, kept)
        }
      }
    }

    if not shape.overlaps(cut) { continue }
    spec before = kept
    leftovers = shape.pieces(cut)

    // The slice has the pieces read in place, which in a browser is quicker than moving them out.
    for done, piece in leftovers[..] {
      invariant every room: S {
        if is_big_enough(room) and (is_within(room, before) or is_within(room, leftovers[..done])) {
          is_within(room, kept)
        }
      }

      if not is_big_enough(piece) or kept.any(other => other.holds(piece)) { continue }
      kept.retain(other => not piece.holds(other))
      kept.push(piece)
    }
  }

  kept
}

// The search spends its time in `holds` and `overlaps`, so these add no call to them.
pub Ground is Shape {
  inline fn holds(self, other: Ground) -> Bool { Ground.holds(self, other) }
  inline fn overlaps(self, other: Ground) -> Bool { Ground.overlaps(self, other) }

  // They're left of, right of, above and below the cut.
  fn pieces(self, cut: Ground) -> List<Ground> {
    claim is_split_into(self, cut, result)

    var found = sides(@x, cut.x).map(x => Ground { ..self, x })
    for y in sides(@y, cut.y) { found.push(Ground { ..self, y }) }
    found
  }
}

pub Spell is Shape {
  inline fn holds(self, other: Spell) -> Bool { Spell.holds(self, other) }
  inline fn overlaps(self, other: Spell) -> Bool { Spell.overlaps(self, other) }

  // They're the pieces of its ground, and then all of that before and after the cut.
  fn pieces(self, cut: Spell) -> List<Spell> {
    claim is_split_into(self, cut, result)

    var found = @ground.pieces(cut.ground).map(ground => Spell { ..self, ground })
    for days in sides(@days, cut.days) { found.push(Spell { ..self, days }) }
    found
  }
}

// The pieces are parts of the whole that are clear of the cut, and any such part is within one.
spec fn is_split_into<S: Shape>(whole: S, cut: S, pieces: [S]) -> Bool {
  (every piece in pieces { whole.holds(piece) and not piece.overlaps(cut) }) and every part: S {
    if whole.holds(part) and not part.overlaps(cut) { is_within(part, pieces) }
  }
}

pub spec fn is_within<S: Shape>(part: S, shapes: [S]) -> Bool {
  any shape in shapes { shape.holds(part) }
}
