import ./space { Span }

const square = Ground(0, 0, 100, 100)

test "with nothing in the way it's all of the ground, if that's wide enough" {
  expect largest_clearing(square, [Ground(100, 0, 50, 50)], 100) == square
  expect largest_clearing(square, [], 101) is none
}

test "a larger rectangle that's too narrow gives way to a smaller one" {
  (bed, corner) = (Ground(0, 0, 400, 120), Ground(0, 0, 340, 80))
  expect largest_clearing(bed, [corner], 40) == Ground(0, 80, 400, 40)
  expect largest_clearing(bed, [corner], 41) == Ground(340, 0, 60, 120)
  expect largest_clearing(bed, [corner], 61) is none
}

test "a tie goes to the left, then to the top, and then to the widest" {
  expect largest_clearing(square, [Ground(0, 0, 40, 40)], 8) == Ground(0, 40, 100, 60)
  expect largest_clearing(square, [Ground(0, 40, 100, 20)], 8) == Ground(0, 0, 100, 40)
  expect largest_clearing(square, [Ground(60, 60, 40, 40)], 8) == Ground(0, 0, 100, 60)
}

type Place = Int where 0 <= it < 8
type Side = Int where 1 <= it <= 3

// Every span from 1 to 7.
fn all_spans() -> List<Span> {
  var spans = List<Span>()
  for start in 1..7 {
    for end in start + 1..=7 { spans.push(Span { start, end }) }
  }

  spans
}

test "it's the one that trying every rectangle finds" (
  boxes: List<(Place, Place, Side, Side)>,
  least: Side,
) {
  cuts = boxes.map(((left, top, width, depth)) => Ground(left, top, width, depth))
  clear = all_spans()
    .flat_map(x => all_spans().map(y => Ground { x, y }))
    .filter(
      it => it.width() >= least and it.depth() >= least and not cuts.any(cut => cut.overlaps(it))
    )
  in_order = clear.sorted_by(it => (-it.area(), it.x.start, it.y.start, -it.width()))
  expect largest_clearing(Ground(1, 1, 6, 6), cuts, least) == in_order.first()
}
