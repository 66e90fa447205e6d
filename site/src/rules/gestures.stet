// What a click, a drag or an arrow key means. Everything snaps to a grid, so that edges meet
// exactly.
import time { Date }
import ./crops { Crop }
import ./edits { Edit }
import ./garden { Bed, Garden, land }
import ./new_beds { new_bed }
import ./new_patches { is_newly_sown, new_patch }
import ./patch { Patch }
import ./planting_day { PlantingDay }
import ./season { Season, new_year, years_end }
import ./space { Ground, Span }

// These are in centimeters.
const grid = 10
const narrowest_bed = 30
const clicked_patch_side = 60

// A bed is kept far enough from the top left for its boards and its name to show.
const reachable = Ground(10, 30, land.width() - 10, land.depth() - 30)

pub data Point { x: Int, y: Int }

// What the pointer went down on. A corner is stretched away from its `anchor`, the opposite one.
// A `bar` is on the timeline, where a point's `x` counts days.
pub type Grip =
  | new_bed
  | new_patch(crop: Crop, season: Season, week: Span)
  | bed(Bed)
  | bed_corner(bed: Bed, anchor: Point)
  | patch(Patch)
  | patch_corner(patch: Patch, anchor: Point)
  | bar(Patch)

pub table Arrow | x: Int | y: Int {
  left          | -1     | 0
  right         | 1      | 0
  up            | 0      | -1
  down          | 0      | 1
}

pub fn dragged(grip: Grip, from: Point, to: Point, garden: Garden) -> Edit? {
  claim if result is some(change) { is_meant(change, grip, garden) }

  start = Point { x: snap(from.x), y: snap(from.y) }
  match grip {
    :new_bed => :put_bed(new_bed(stretched(start, to, narrowest_bed, reachable), garden))
    :new_patch(crop, season, week) => {
      bed = try garden.bed_at(from.x, from.y)
      :put_patch(
        new_patch(crop, stretched(start, to, crop.spacing, bed.ground), season, week, garden)
      )
    }
    :bed(bed) => {
      ground = carried(bed.ground, from, to, reachable)
      :move_bed(bed, ground.x.start - bed.ground.x.start, ground.y.start - bed.ground.y.start)
    }
    :bed_corner(bed, anchor) =>
      :put_bed(Bed { ..bed, ground: stretched(anchor, to, narrowest_bed, reachable) })
    :patch(patch) => {
      bed = try landing_bed(patch, to, garden)
      :put_patch(Patch { ..patch, ground: carried(patch.ground, from, to, bed.ground) })
    }
    :patch_corner(patch, anchor) => {
      bed = try garden.bed_under(patch.ground)
      :put_patch(Patch { ..patch, ground: stretched(anchor, to, patch.spacing, bed.ground) })
    }
    :bar(patch) => :put_patch(delayed(patch, to.x - from.x, garden.planting_day))
  }
}

// A click draws a bed or a patch of a usual size, and changes nothing that's already there.
pub fn clicked(grip: Grip, at: Point, garden: Garden) -> Edit? {
  claim if result is some(change) {
    grip is :new_bed | :new_patch(_, _, _) and is_meant(change, grip, garden)
  }

  match grip {
    :new_bed => :put_bed(new_bed(around(at, 120, 120, reachable), garden))
    :new_patch(crop, season, week) => {
      bed = try garden.bed_at(at.x, at.y)
      side = snap_up(max(clicked_patch_side, crop.spacing))
      :put_patch(new_patch(crop, around(at, side, side, bed.ground), season, week, garden))
    }
    else => none
  }
}

// An arrow key moves a bed or a patch as far as a short drag would. The drag may also snap it
// sideways, or pull it back within bounds, and that part is left out.
pub fn nudged(grip: Grip, arrow: Arrow, garden: Garden) -> Edit? {
  claim if result is some(change) {
    is_meant(change, grip, garden) and goes_only_along(arrow, change, grip)
  }

  ground = match grip {
    :bed(bed) => bed.ground
    :patch(patch) => patch.ground
    else => return none
  }

  from = Point { x: (ground.x.start + ground.x.end) / 2, y: (ground.y.start + ground.y.end) / 2 }
  to = Point { x: from.x + grid * arrow.x, y: from.y + grid * arrow.y }
  match try dragged(grip, from, to, garden) {
    :move_bed(bed, right, down) => {
      step = arrow.part_of(right, down)
      :move_bed(bed, step.x, step.y)
    }
    :put_patch(patch) => {
      step =
        arrow.part_of(patch.ground.x.start - ground.x.start, patch.ground.y.start - ground.y.start)
      moved = ground.shifted(step.x, step.y)

      // The next bed may only have room for it off to one side.
      if garden.bed_under(moved) is none { return none }
      :put_patch(Patch { ..patch, ground: moved })
    }
    else => panic("carrying a bed or a patch made some other edit")
  }
}

// As much of a move as goes the arrow's way.
fn Arrow.part_of(self, right: Int, down: Int) -> Point {
  distance = max(0, right * @x + down * @y)
  Point { x: distance * @x, y: distance * @y }
}

// A patch goes to the bed under the pointer if it fits there, and otherwise stays in its own.
fn landing_bed(patch: Patch, at: Point, garden: Garden) -> Bed? {
  if garden.bed_at(at.x, at.y) is some(bed)
      and bed.ground.width() >= patch.ground.width()
      and bed.ground.depth() >= patch.ground.depth() {
    return bed
  }

  garden.bed_under(patch.ground)
}

// A patch slides by whole weeks, and stays in its own year. With a planting day it stops at the
// last whole week, since the year's own ends may be on some other day.
fn delayed(patch: Patch, days: Int, planting_day: PlantingDay) -> Patch {
  start = patch.planted.day_number()
  days_before = start - new_year(patch.planted.year).day_number()
  days_after = years_end(patch.planted.year).day_number() - start
  weeks = (days + 3).floor_div(7)
  delay = if planting_day == :any_day {
    (7 * weeks).clamp(-days_before, days_after)
  } else {
    7 * weeks.clamp(-(days_before / 7), days_after / 7)
  }

  Patch { ..patch, planted: Date.from_day_number(start + delay) }
}

fn snap(mark: Int) -> Int { (mark + grid / 2).floor_div(grid) * grid }
fn snap_up(length: Int) -> Int { length.ceil_div(grid) * grid }

// The nearest span that's inside the bounds. It's only shortened if it's longer than they are.
fn fitted(start: Int, length: Int, bounds: Span) -> Span {
  require length > 0
  claim bounds.holds(result) and result.length() == min(length, bounds.length())
  claim if bounds.start <= start and start + length <= bounds.end { result.start == start }

  kept = min(length, bounds.length())
  first = start.clamp(bounds.start, bounds.end - kept)
  Span { start: first, end: first + kept }
}

pub fn fitted_ground(left: Int, top: Int, width: Int, depth: Int, bounds: Ground) -> Ground {
  Ground { x: fitted(left, width, bounds.x), y: fitted(top, depth, bounds.y) }
}

fn around(middle: Point, width: Int, depth: Int, bounds: Ground) -> Ground {
  fitted_ground(snap(middle.x - width / 2), snap(middle.y - depth / 2), width, depth, bounds)
}

fn carried(ground: Ground, from: Point, to: Point, bounds: Ground) -> Ground {
  (left, top) = (snap(ground.x.start + to.x - from.x), snap(ground.y.start + to.y - from.y))
  fitted_ground(left, top, ground.width(), ground.depth(), bounds)
}

// It's at least `least` each way, so dragging a straight line makes one row of plants.
fn stretched(anchor: Point, to: Point, least: Int, bounds: Ground) -> Ground {
  Ground { x: reach(anchor.x, to.x, least, bounds.x), y: reach(anchor.y, to.y, least, bounds.y) }
}

fn reach(anchor: Int, to: Int, least: Int, bounds: Span) -> Span {
  (near, far) = (anchor.clamp(bounds.start, bounds.end), snap(to).clamp(bounds.start, bounds.end))
  length = max((far - near).abs(), snap_up(least))
  fitted(if far < near { near - length } else { near }, length, bounds)
}

// A gesture changes only what's gripped, and only in the way that the grip is for. Whatever it
// draws replaces nothing, and a patch always lands in a bed.
spec fn is_meant(change: Edit, grip: Grip, garden: Garden) -> Bool {
  match (grip, change) {
    (:new_bed, :put_bed(new)) => every bed in garden.beds { bed.id != new.id }
    (:new_patch(crop, _, week), :put_patch(new)) =>
      is_newly_sown(new, crop, week, garden) and is_in_a_bed(new, garden)
    (:bed(bed), :move_bed(moved, _, _)) => moved == bed
    (:bed_corner(bed, _), :put_bed(new)) => new == Bed { ..bed, ground: new.ground }
    (:patch(patch), :put_patch(new)) => new == Patch { ..patch, ground: new.ground }
      and new.ground.width() == patch.ground.width()
      and new.ground.depth() == patch.ground.depth()
      and is_in_a_bed(new, garden)
    (:patch_corner(patch, _), :put_patch(new)) =>
      new == Patch { ..patch, ground: new.ground } and is_in_a_bed(new, garden)
    (:bar(patch), :put_patch(new)) => new == Patch { ..patch, planted: new.planted }
      and new.planted.year == patch.planted.year
      and (garden.planting_day == :any_day
        or (new.planted.day_number() - patch.planted.day_number()) % 7 == 0)
    else => false
  }
}

// What's gripped goes the way that the arrow points, if it moves at all.
spec fn goes_only_along(arrow: Arrow, change: Edit, grip: Grip) -> Bool {
  (right, down) = match (grip, change) {
    (:bed(_), :move_bed(_, x, y)) => (x, y)
    (:patch(patch), :put_patch(new)) =>
      (new.ground.x.start - patch.ground.x.start, new.ground.y.start - patch.ground.y.start)
    else => return false
  }

  match arrow {
    :left => right <= 0 and down == 0
    :right => right >= 0 and down == 0
    :up => down <= 0 and right == 0
    :down => down >= 0 and right == 0
  }
}

spec fn is_in_a_bed(patch: Patch, garden: Garden) -> Bool {
  any bed in garden.beds { bed.ground.holds(patch.ground) }
}
