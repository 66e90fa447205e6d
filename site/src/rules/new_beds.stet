// Names a new bed, and finds room for one.
import ./garden { Bed, Garden, has_room_for, land }
import ./space { Ground }

// The centimeters that are left beside a bed that's placed, and along the garden's edges.
const path = 50

// A little more is left above a new row of beds, where their names are written.
const path_between_rows = 60

pub fn new_bed(ground: Ground, garden: Garden) -> Bed {
  claim result.ground == ground and every bed in garden.beds { bed.id != result.id }

  id = garden.next_bed_id()
  Bed { id, name: "Bed {id}", ground }
}

// Room for a bed of a common size, beside the others or below them, whichever keeps the map wide.
// If that's past the garden's edge, it's the first room from the top left that leaves a path.
pub fn spare_ground(garden: Garden) -> Ground? {
  claim every bed: Bed {
    if result == bed.ground { has_room_for(garden.beds, bed) }
  }

  (right, bottom) = (garden.right_edge(), garden.bottom_edge())
  beyond = if right <= 2 * bottom {
    common_bed(right + path, path)
  } else {
    common_bed(path, bottom + path_between_rows)
  }

  if land.holds(beyond) { return beyond }

  for top in path..land.depth() by path {
    for left in path..land.width() by path {
      ground = common_bed(left, top)
      with_paths =
        Ground(left - path, top - path, ground.width() + 2 * path, ground.depth() + 2 * path)
      if land.holds(ground) and not garden.beds.any(bed => bed.ground.overlaps(with_paths)) {
        return ground
      }
    }
  }

  none
}

fn common_bed(left: Int, top: Int) -> Ground { Ground(left, top, 240, 120) }
