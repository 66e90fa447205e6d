// Where each plant stands in its patch. This file works in millimeters, since staggered rows don't
// fall on whole centimeters.
import ./patch { Patch }

// `x` and `y` are measured from the patch's top left corner.
pub data Plant { row: Int, column: Int, x: Int, y: Int }

// Every second row is moved along by `shift`, and so may have room for one plant fewer.
type Pattern {
  width: Int,
  depth: Int,
  spacing: Int,
  row_gap: Int,
  shift: Int,
  rows: Int,
  in_even_row: Int,
  in_odd_row: Int,
  first_x: Int,
  first_y: Int,
}
  claim @rows >= 0 and @in_even_row >= 0 and @in_odd_row >= 0
  claim @spacing > 0 and 0 <= 2 * @shift <= @spacing and 2 * @row_gap >= @spacing
  claim @shift * @shift + @row_gap * @row_gap >= @spacing * @spacing
  // There's half a spacing to spare at each edge.
  claim 2 * @first_x >= @spacing and (@rows == 0 or 2 * @first_y >= @spacing)
  claim 2 * (@first_x + @in_even_row * @spacing) - @spacing <= 2 * @width
  claim 2 * (@first_x + @shift + @in_odd_row * @spacing) - @spacing <= 2 * @width
  claim @rows == 0 or 2 * (@first_y + (@rows - 1) * @row_gap) + @spacing <= 2 * @depth

// Fits in as many rows and plants as it can, and centers them.
fn pattern_for(patch: Patch) -> Pattern {
  claim every row: Size {
    every column: Size {
      (row < result.rows and column < result.in_row(row)) == has_room_at(patch, row, column)
    }
  }

  (width, depth) = (patch.ground.width() * 10, patch.ground.depth() * 10)
  spacing = patch.spacing * 10

  // A patch that's too narrow for a zigzag gets a straight line of plants.
  is_staggered = patch.rows == :staggered and width >= spacing + spacing / 2
  shift = if is_staggered { spacing / 2 } else { 0 }

  // Staggered plants make equilateral triangles, whose height is just under 0.867 of a side.
  row_gap = if is_staggered { (spacing * 867).ceil_div(1000) } else { spacing }

  rows = if depth < spacing { 0 } else { (depth - spacing) / row_gap + 1 }
  in_even_row = width / spacing
  in_odd_row = if rows > 1 { (width - shift) / spacing } else { 0 }
  used_width = max(in_even_row * spacing, shift + in_odd_row * spacing)
  first_x = (width - used_width + spacing) / 2
  first_y = (depth - (rows - 1) * row_gap) / 2
  Pattern { width, depth, spacing, row_gap, shift, rows, in_even_row, in_odd_row, first_x, first_y }
}

fn Pattern.in_row(self, row: Int) -> Int {
  if row % 2 == 0 { @in_even_row } else { @in_odd_row }
}

fn Pattern.in_first_rows(self, rows: Int) -> Int {
  (rows + 1) / 2 * @in_even_row + rows / 2 * @in_odd_row
}

fn Pattern.plant(self, row: Int, column: Int) -> Plant {
  require 0 <= row < @rows and 0 <= column < @in_row(row)
  claim result.row == row and result.column == column and follows(self, result)
  claim is_inside(result, @width, @depth, @spacing)

  indent = if row % 2 == 0 { 0 } else { @shift }
  Plant { row, column, x: @first_x + indent + column * @spacing, y: @first_y + row * @row_gap }
}

fn Pattern.plants(self) -> List<Plant> {
  claim result.size == @in_first_rows(@rows)
  claim are_all_apart(result, @spacing)
  claim every plant in result { is_inside(plant, @width, @depth, @spacing) }
  claim every plant in result {
    0 <= plant.row < @rows and 0 <= plant.column < @in_row(plant.row)
  }

  claim every row in 0..@rows {
    every column in 0..@in_row(row) { has_plant_at(result, row, column) }
  }

  var plants = List<Plant>()
  for row in 0..@rows {
    // The rows so far are even and odd by turns, starting with an even one.
    invariant plants.size == (row + 1) / 2 * @in_even_row + row / 2 * @in_odd_row
    invariant every other in plants { other.row < row and follows(self, other) }

    for column in 0..@in_row(row) {
      plant = @plant(row, column)
      prove every other in plants { are_apart(plant, other, @spacing) } by {
        keeps_apart(self, plant, other)
      }

      plants.push(plant)
    }
  }

  plants
}

pub fn plant_count(patch: Patch) -> Int {
  // A patch has plants unless it's narrower than one of them.
  claim (result > 0) == (min(patch.ground.width(), patch.ground.depth()) >= patch.spacing)
  claim never panics

  pattern = pattern_for(patch)
  pattern.in_first_rows(pattern.rows)
}

// The plants that the map draws for a patch.
pub fn plants_in(patch: Patch) -> List<Plant> {
  claim result.size == plant_count(patch)

  // No plant is crowded, by one in its own patch or by one in the patch next to it.
  claim are_all_apart(result, patch.spacing * 10)
  claim every plant in result {
    is_inside(plant, patch.ground.width() * 10, patch.ground.depth() * 10, patch.spacing * 10)
  }

  // The rows are full, and there are as many as fit.
  claim every row: Size {
    every column: Size {
      has_plant_at(result, row, column) == has_room_at(patch, row, column)
    }
  }

  pattern_for(patch).plants()
}

spec fn has_plant_at(plants: [Plant], row: Int, column: Int) -> Bool {
  any plant in plants { plant.row == row and plant.column == column }
}

// Whether a gardener who began in the top left corner would have room for this plant. Staggered
// rows are 0.867 of a spacing apart, rounded up to a millimeter, if there's room for a zigzag at
// all.
spec fn has_room_at(patch: Patch, row: Int, column: Int) -> Bool {
  spacing = 10 * patch.spacing
  zigzags = patch.rows == :staggered and 2 * patch.ground.width() >= 3 * patch.spacing
  left = column * spacing + if zigzags and row % 2 == 1 { spacing / 2 } else { 0 }
  top = row * if zigzags { (867 * spacing + 999) / 1000 } else { spacing }
  left + spacing <= 10 * patch.ground.width() and top + spacing <= 10 * patch.ground.depth()
}

spec fn are_apart(a: Plant, b: Plant, distance: Int) -> Bool {
  opaque
  (a.x - b.x) * (a.x - b.x) + (a.y - b.y) * (a.y - b.y) >= distance * distance
}

spec fn are_all_apart(plants: [Plant], distance: Int) -> Bool {
  every i in 0..plants.size {
    every j in 0..i { are_apart(plants[i], plants[j], distance) }
  }
}

// The plant is at least half a spacing from every edge.
spec fn is_inside(plant: Plant, width: Int, depth: Int, spacing: Int) -> Bool {
  spacing <= 2 * plant.x <= 2 * width - spacing and spacing <= 2 * plant.y <= 2 * depth - spacing
}

spec fn follows(pattern: Pattern, plant: Plant) -> Bool {
  indent = if plant.row % 2 == 0 { 0 } else { pattern.shift }
  plant.x == pattern.first_x + indent + plant.column * pattern.spacing
    and plant.y == pattern.first_y + plant.row * pattern.row_gap
}

spec fn comes_before(plant: Plant, row: Int, column: Int) -> Bool {
  plant.row < row or (plant.row == row and plant.column < column)
}

// Two plants are a spacing apart along a row, on the diagonal to the next row, or by two row gaps.
proof fn keeps_apart(pattern: Pattern, later: Plant, earlier: Plant) {
  require follows(pattern, later) and follows(pattern, earlier)
  require comes_before(earlier, later.row, later.column)
  claim are_apart(later, earlier, pattern.spacing)

  (across, down) = ((later.x - earlier.x).abs(), later.y - earlier.y)
  if later.row == earlier.row {
    prove across >= pattern.spacing
  } else if later.row == earlier.row + 1 {
    // Neighboring rows are out of step by `shift`, whichever way you look.
    prove across >= pattern.shift and down == pattern.row_gap
    prove across * across >= pattern.shift * pattern.shift
  } else {
    prove down >= pattern.spacing
  }
}
