import ./edits { edited }
import ./samples { date, day, garden_with, random_garden, square_meter, this_season }

const late_may = Span { start: day("2027-05-24"), end: day("2027-05-31") }
const holding_kale = Grip.new_patch(Crop(:kale), this_season, late_may)
const lettuce = square_meter(1, :lettuce, 0, "2027-03-29")

fn at(x: Int, y: Int) -> Point { Point { x, y } }

fn patch_from(change: Edit?) -> Patch {
  some(:put_patch(patch)) = change else panic("the gesture made no patch")
  patch
}

test "a stretched patch snaps to the grid, and stops at its bed's edge" {
  patch = patch_from(dragged(holding_kale, at(254, 76), at(96, -500), garden_with([])))
  expect patch.ground == Ground(100, 0, 150, 80) and patch.planted == date("2027-05-24")
}

test "a straight line makes one row of plants" {
  patch = patch_from(dragged(holding_kale, at(0, 90), at(200, 90), garden_with([])))
  expect patch.ground == Ground(0, 60, 200, 40)
}

test "a new patch waits for ground that's cleared later in the week" {
  patch = patch_from(clicked(holding_kale, at(50, 50), garden_with([lettuce])))
  expect patch.ground == Ground(20, 20, 60, 60) and patch.planted == date("2027-05-27")
}

test "a new patch goes in on the planting day, even if the ground is cleared later in the week" {
  var garden = garden_with([lettuce])
  garden.planting_day = :tuesday
  expect patch_from(clicked(holding_kale, at(50, 50), garden)).planted == date("2027-05-25")
}

test "with a planting day, a bar keeps its day of the week even at the ends of its year" {
  var garden = garden_with([])
  (planting_day, planted, first, last) = each(
    (PlantingDay.any_day, "2027-05-15", "2027-01-01", "2027-12-31"),
    (PlantingDay.saturday, "2027-05-15", "2027-01-02", "2027-12-25"),
    (PlantingDay.saturday, "2027-05-10", "2027-01-04", "2027-12-27"),
    (PlantingDay.friday, "2027-05-14", "2027-01-01", "2027-12-31"),
  )
  garden.planting_day = planting_day
  bar = Grip.bar(Patch { ..lettuce, planted: date(planted) })
  expect [-400, 400].map(days => patch_from(dragged(bar, at(0, 0), at(days, 0), garden)).planted)
    == [date(first), date(last)]
}

test "a patch crosses to another bed only if it fits there" {
  var garden = garden_with([lettuce])
  garden.put_bed(new_bed(Ground(0, 200, 100, 150), garden))
  garden.put_bed(new_bed(Ground(400, 0, 90, 150), garden))
  expect patch_from(dragged(:patch(lettuce), at(50, 50), at(90, 340), garden)).ground
    == Ground(0, 250, 100, 100)
  expect patch_from(dragged(:patch(lettuce), at(50, 50), at(450, 90), garden)).ground
    == Ground(200, 0, 100, 100)
}

test "wherever a patch is dragged, the garden takes it" (x: i16, y: i16) {
  garden = garden_with([lettuce])
  for grip in [holding_kale, :patch(lettuce), :patch_corner(lettuce, at(100, 0))] {
    patch = patch_from(dragged(grip, at(3, 97), at(x, y), garden))
    expect edited(garden, :put_patch(patch)).patches.has(patch)
  }
}

test "a bed stops short of the map's top left corner" {
  bed = Bed { id: 2, name: "Herbs", ground: Ground(400, 200, 100, 100) }
  expect dragged(:bed(bed), at(450, 250), at(-900, -900), garden_with([]))
    == :move_bed(bed, -390, -170)
}

test "an arrow steps to the grid along its own line, and stops at the bed's edge" {
  patch = Patch { ..lettuce, ground: Ground(73, 4, 60, 60) }
  moved = Arrow.all.map(arrow => patch_from(nudged(:patch(patch), arrow, garden_with([patch]))))
  expect moved.map(it => (it.ground.x.start, it.ground.y.start))
    == [(60, 4), (80, 4), (73, 0), (73, 10)]
}

test "an arrow takes a thin patch into the next bed only if it can go straight there" {
  var garden = garden_with([])
  garden.put_bed(new_bed(Ground(50, 100, 200, 100), garden))
  (within, astride) = (Ground(53, 90, 100, 10), Ground(43, 90, 100, 10))
  expect patch_from(nudged(:patch(Patch { ..lettuce, ground: within }), :down, garden)).ground
    == within.shifted(0, 10)
  expect nudged(:patch(Patch { ..lettuce, ground: astride }), :down, garden) is none
}

test "an arrow never pulls a bed out of the map's corner sideways or backward" {
  bed = Bed { id: 1, name: "Herbs", ground: Ground(3, 0, 100, 100) }
  expect Arrow.all.map(arrow => nudged(:bed(bed), arrow, garden_with([])))
    == [:move_bed(bed, 0, 0), :move_bed(bed, 7, 0), :move_bed(bed, 0, 0), :move_bed(bed, 0, 30)]
}

test "in any garden, a patch that has room takes a step of 5 to 15 cm, to a grid line" (
  seed: u32,
  arrow: Arrow,
) {
  garden = random_garden(seed, 2027)
  for patch in garden.patches {
    bed = garden.bed_under(patch.ground) else panic("a patch is outside the beds")
    if not bed.ground.holds(patch.ground.shifted(15 * arrow.x, 15 * arrow.y)) { continue }
    moved = patch_from(nudged(:patch(patch), arrow, garden)).ground
    expect (if arrow is :left | :right { moved.x } else { moved.y }).start % 10 == 0
    step =
      (moved.x.start - patch.ground.x.start).abs() + (moved.y.start - patch.ground.y.start).abs()
    expect 5 <= step <= 15
  }
}
