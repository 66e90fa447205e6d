// Finds the largest rectangle of some ground that keeps off other rectangles.
import ./cutting { is_within, without }
import ./space { Ground }

// It's inside `whole`, overlaps none of the `cuts`, and is at least `least` each way.
pub fn largest_clearing(whole: Ground, cuts: [Ground], least: Int) -> Ground? {
  claim if result is some(best) { is_clearing(best, whole, cuts, least) }

  // There's one whenever there could be, and no other is better.
  claim every room: Ground {
    if is_clearing(room, whole, cuts, least) { is_matched(room, result) }
  }

  // The cuts are made from left to right, so a room that ends before one is safe from the rest.
  // Only the best of those is kept, or a crowded bed would have thousands to compare.
  in_order = cuts.sorted_by(cut => cut.x.start)
  var rooms: List<Ground> = if is_wide(whole, least) { [whole] } else { [] }
  var best: Ground? = none
  for at, cut in in_order {
    invariant every room in rooms { is_clearing(room, whole, in_order[..at], least) }
    invariant if best is some(room) { is_clearing(room, whole, in_order, least) }
    invariant every room: Ground {
      if is_clearing(room, whole, in_order, least) {
        is_within(room, rooms) or is_matched(room, best)
      }
    }

    best = best_of(best, rooms.filter(room => room.x.end <= cut.x.start))
    rooms = without(rooms.filter(room => room.x.end > cut.x.start), cut, it => is_wide(it, least))
  }

  best_of(best, rooms)
}

// A part of a room has less area, so the best of these is no worse than anything within them.
fn best_of(so_far: Ground?, rooms: [Ground]) -> Ground? {
  claim result == so_far or (result is some(best) and rooms.has(best))
  claim every room: Ground {
    if is_matched(room, so_far) or is_within(room, rooms) { is_matched(room, result) }
  }

  var all = rooms.list()
  if so_far is some(room) { all.push(room) }
  all.max_by(room => (room.area(), -room.x.start, -room.y.start, room.width()))
}

fn is_wide(room: Ground, least: Int) -> Bool { min(room.width(), room.depth()) >= least }

spec fn is_clearing(room: Ground, whole: Ground, cuts: [Ground], least: Int) -> Bool {
  whole.holds(room)
    and room.width() >= least
    and room.depth() >= least
    and every cut in cuts { not room.overlaps(cut) }
}

spec fn is_matched(room: Ground, best: Ground?) -> Bool {
  best is some(ground) and is_no_worse(ground, room)
}

// The larger area wins, then the one that starts further left, then nearer the top, then the wider.
pub spec fn is_no_worse(ground: Ground, other: Ground) -> Bool {
  if ground.area() != other.area() { return ground.area() > other.area() }
  if ground.x.start != other.x.start { return ground.x.start < other.x.start }
  if ground.y.start != other.y.start { return ground.y.start < other.y.start }
  ground.width() >= other.width()
}
