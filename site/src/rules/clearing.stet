// Finds the largest rectangle of some ground that keeps off other rectangles.
import ./space { Ground, sides }

// It's inside `whole`, overlaps none of the `cuts`, and is at least `least` each way.
pub fn largest_clearing(whole: Ground, cuts: [Ground], least: Int) -> Ground? {
  claim if result is some(best) { is_clearing(best, whole, cuts, least) }

  // There's one whenever there could be, and no other is better.
  claim every room: Ground {
    if is_clearing(room, whole, cuts, least) { result is some(best) and is_no_worse(best, room) }
  }

  // The cuts are made from left to right, so a room that ends before one is safe from the rest.
  // Only the best of those is kept, or a crowded bed would have thousands to compare.
  var rooms: List<Ground> = if is_wide(whole, least) { [whole] } else { [] }
  var best: Ground? = none
  for cut in cuts.sorted_by(cut => cut.x.start) {
    best = best_of(best, rooms.filter(room => room.x.end <= cut.x.start))
    rooms = without(rooms.filter(room => room.x.end > cut.x.start), cut, least)
  }

  best_of(best, rooms)
}

fn best_of(so_far: Ground?, take rooms: List<Ground>) -> Ground? {
  if so_far is some(room) { rooms.push(room) }
  rooms.max_by(room => (room.area(), -room.x.start, -room.y.start, room.width()))
}

// Each room that's left is as large as it can be, so they may overlap each other.
fn without(rooms: [Ground], cut: Ground, least: Int) -> List<Ground> {
  var kept = rooms.filter(room => not room.overlaps(cut))
  for piece in rooms.filter(room => room.overlaps(cut)).flat_map(room => pieces(room, cut)) {
    if not is_wide(piece, least) or kept.any(other => other.holds(piece)) { continue }
    kept.retain(other => not piece.holds(other))
    kept.push(piece)
  }

  kept
}

// The largest pieces of a room that are left of, right of, above and below a cut.
fn pieces(room: Ground, cut: Ground) -> List<Ground> {
  sides(room.x, cut.x).map(x => Ground { ..room, x })
    + sides(room.y, cut.y).map(y => Ground { ..room, y })
}

fn is_wide(room: Ground, least: Int) -> Bool { min(room.width(), room.depth()) >= least }

spec fn is_clearing(room: Ground, whole: Ground, cuts: [Ground], least: Int) -> Bool {
  whole.holds(room)
    and room.width() >= least
    and room.depth() >= least
    and every cut in cuts { not room.overlaps(cut) }
}

// The larger area wins, then the one that starts further left, then nearer the top, then the wider.
pub spec fn is_no_worse(ground: Ground, other: Ground) -> Bool {
  if ground.area() != other.area() { return ground.area() > other.area() }
  if ground.x.start != other.x.start { return ground.x.start < other.x.start }
  if ground.y.start != other.y.start { return ground.y.start < other.y.start }
  ground.width() >= other.width()
}
