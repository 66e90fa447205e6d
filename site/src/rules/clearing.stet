// Finds the largest rectangle of some ground that keeps off other rectangles.
import ./space { Ground, sides }

// It's inside `whole`, overlaps none of the `cuts`, and is at least `least` each way.
pub fn largest_clearing(whole: Ground, cuts: [Ground], least: Int) -> Ground? {
  claim if result is some(best) { is_clearing(best, whole, cuts, least) }

  // There's one whenever there could be, and no other is better.
  claim every room: Ground {
    if is_clearing(room, whole, cuts, least) { is_matched(room, result) }
  }

  // The cuts are made from left to right, so a room that ends before one is safe from the rest.
  // Only the best of those is kept, or a crowded bed would have thousands to compare.
  in_order = cuts.sorted_by(cut => cut.x.start)
  var rooms: List<Ground> = if is_wide(whole, least) { [whole] } else { [] }
  var best: Ground? = none
  for at, cut in in_order {
    invariant every room in rooms { is_clearing(room, whole, in_order[..at], least) }
    invariant if best is some(room) { is_clearing(room, whole, in_order, least) }
    invariant every room: Ground {
      if is_clearing(room, whole, in_order, least) {
        is_within(room, rooms) or is_matched(room, best)
      }
    }

    best = best_of(best, rooms.filter(room => room.x.end <= cut.x.start))
    rooms = without(rooms.filter(room => room.x.end > cut.x.start), cut, least)
  }

  best_of(best, rooms)
}

// A part of a room has less area, so the best of these is no worse than anything within them.
fn best_of(so_far: Ground?, rooms: [Ground]) -> Ground? {
  claim result == so_far or (result is some(best) and rooms.has(best))
  claim every room: Ground {
    if is_matched(room, so_far) or is_within(room, rooms) { is_matched(room, result) }
  }

  var all = rooms.list()
  if so_far is some(room) { all.push(room) }
  all.max_by(room => (room.area(), -room.x.start, -room.y.start, room.width()))
}

// Each room that's left is as large as it can be, so they may overlap each other.
fn without(rooms: [Ground], cut: Ground, least: Int) -> List<Ground> {
  claim every piece in result { not piece.overlaps(cut) and is_within(piece, rooms) }
  claim every piece in result { is_wide(piece, least) or rooms.has(piece) }
  claim every room: Ground {
    if is_wide(room, least) and is_within(room, rooms) and not room.overlaps(cut) {
      is_within(room, result)
    }
  }

  var kept = rooms.filter(room => not room.overlaps(cut))
  spec untouched = kept
  leftovers = rooms.filter(room => room.overlaps(cut)).flat_map(room => pieces(room, cut))
  for done, piece in leftovers {
    invariant every room: Ground {
      if is_wide(room, least)
          and (is_within(room, untouched) or is_within(room, leftovers[..done])) {
        is_within(room, kept)
      }
    }

    if not is_wide(piece, least) or kept.any(other => other.holds(piece)) { continue }
    kept.retain(other => not piece.holds(other))
    kept.push(piece)
  }

  kept
}

// The largest pieces of a room that are left of, right of, above and below a cut.
fn pieces(room: Ground, cut: Ground) -> List<Ground> {
  claim every piece in result { room.holds(piece) and not piece.overlaps(cut) }
  claim every part: Ground {
    if room.holds(part) and not part.overlaps(cut) { is_within(part, result) }
  }

  sides(room.x, cut.x).map(x => Ground { ..room, x })
    + sides(room.y, cut.y).map(y => Ground { ..room, y })
}

fn is_wide(room: Ground, least: Int) -> Bool { min(room.width(), room.depth()) >= least }

spec fn is_clearing(room: Ground, whole: Ground, cuts: [Ground], least: Int) -> Bool {
  whole.holds(room)
    and room.width() >= least
    and room.depth() >= least
    and every cut in cuts { not room.overlaps(cut) }
}

spec fn is_within(part: Ground, rooms: [Ground]) -> Bool {
  any room in rooms { room.holds(part) }
}

spec fn is_matched(room: Ground, best: Ground?) -> Bool {
  best is some(ground) and is_no_worse(ground, room)
}

// The larger area wins, then the one that starts further left, then nearer the top, then the wider.
pub spec fn is_no_worse(ground: Ground, other: Ground) -> Bool {
  if ground.area() != other.area() { return ground.area() > other.area() }
  if ground.x.start != other.x.start { return ground.x.start < other.x.start }
  if ground.y.start != other.y.start { return ground.y.start < other.y.start }
  ground.width() >= other.width()
}
