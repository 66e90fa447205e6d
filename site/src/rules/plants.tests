import ./crops { Crop, Spacing }
import ./patch { Rows }
import ./samples { date }
import ./space { Ground }

fn sized(width: Int, depth: Int, spacing: Spacing, rows: Rows) -> Patch {
  Patch {
    ..Patch(1, Crop(:lettuce), Ground(70, 30, width, depth), date("2027-04-01")),
    spacing,
    rows,
  }
}

fn places(patch: Patch) -> List<(Int, Int)> { plants_in(patch).map(plant => (plant.x, plant.y)) }

test "square rows are centered in their patch" {
  expect places(sized(60, 50, 25, :square)) == [(175, 125), (425, 125), (175, 375), (425, 375)]
}

test "staggered rows nest between each other" {
  expect places(sized(40, 55, 20, :staggered))
    == [(100, 101), (300, 101), (200, 275), (100, 449), (300, 449)]
}

test "staggering fits more plants in a large patch" {
  expect plant_count(sized(200, 120, 10, :square)) == 20 * 12
  expect plant_count(sized(200, 120, 10, :staggered)) == 7 * 20 + 6 * 19
}

test "a single line of plants isn't staggered" {
  expect places(sized(20, 60, 20, :staggered)) == [(100, 100), (100, 300), (100, 500)]
}

test "a staggered patch with room for only one row has it in the middle" {
  expect places(sized(50, 20, 20, :staggered)) == [(150, 100), (350, 100)]
}

test "a patch that's narrower than its spacing has no plants" {
  expect plants_in(sized(20, 300, 25, each(Rows.square, Rows.staggered))).is_empty()
  expect plants_in(sized(300, 20, 25, each(Rows.square, Rows.staggered))).is_empty()
}

// Sets out plants one at a time from the corner, and then moves them all to the middle. The plants
// of a staggered row are `row_gap` below the last, and each stands halfway between two of its
// plants.
fn set_out_by_hand(width: Int, depth: Int, spacing: Int, row_gap: Int) -> List<(Int, Int)> {
  half = spacing / 2
  var found = List<(Int, Int)>(), y = half, indent = 0
  while y + half <= depth {
    var x = half + indent
    while x + half <= width {
      found.push((x, y))
      x += spacing
    }

    y += row_gap
    if row_gap < spacing { indent = half - indent }
  }

  right = found.map(it => it.0 + half).max() else return []
  bottom = found.map(it => it.1 + half).max() else return []
  found.map(it => (it.0 + (width - right) / 2, it.1 + (depth - bottom) / 2))
}

test "every small patch has the plants that would be set out by hand" {
  (spacing, staggered_gap) = each((3, 27), (7, 61), (10, 87))
  for width in 1..=45 {
    for depth in 1..=45 {
      for rows in Rows.all {
        row_gap = if rows == :staggered and 2 * width >= 3 * spacing {
          staggered_gap
        } else {
          10 * spacing
        }

        expect places(sized(width, depth, spacing, rows))
          == set_out_by_hand(10 * width, 10 * depth, 10 * spacing, row_gap)
      }
    }
  }
}
