import ./crops { Spacing }
import ./patch { Rows }
import ./samples { date }
import ./space { Ground }

fn sized(width: Int, depth: Int, spacing: Spacing, rows: Rows) -> Patch {
  Patch { ..Patch(1, :lettuce, Ground(70, 30, width, depth), date("2027-04-01")), spacing, rows }
}

fn places(patch: Patch) -> List<(Int, Int)> { plants_in(patch).map(plant => (plant.x, plant.y)) }

test "square rows are centered in their patch" {
  expect places(sized(60, 50, 25, :square)) == [(175, 125), (425, 125), (175, 375), (425, 375)]
}

test "staggered rows nest between each other" {
  expect places(sized(40, 55, 20, :staggered))
    == [(100, 101), (300, 101), (200, 275), (100, 449), (300, 449)]
}

test "staggering fits more plants in a large patch" {
  expect plant_count(sized(200, 120, 10, :square)) == 20 * 12
  expect plant_count(sized(200, 120, 10, :staggered)) == 7 * 20 + 6 * 19
}

test "a single line of plants isn't staggered" {
  expect places(sized(20, 60, 20, :staggered)) == [(100, 100), (100, 300), (100, 500)]
}

test "a patch that's narrower than its spacing has no plants" {
  expect plants_in(sized(20, 300, 25, each(Rows.square, Rows.staggered))).is_empty()
  expect plants_in(sized(300, 20, 25, each(Rows.square, Rows.staggered))).is_empty()
}
