// Ground and time are measured in the same way, so one set of rules serves for both.

// A number of centimeters, or the number of a day. The limit leaves room for every calendar date.
pub type Mark = Int where -4_000_000 <= it <= 4_000_000

// The centimeters or days from `start` up to, but not including, `end`. It's never empty.
pub data Span { start: Mark, end: Mark } where start < end

pub fn Span.between(start: Mark, end: Mark) -> Span? {
  if start < end { Span { start, end } } else { none }
}

pub fn Span.length(self) -> Int { @end - @start }

pub fn Span.has(self, mark: Int) -> Bool { @start <= mark < @end }

pub fn Span.holds(self, other: Span) -> Bool { @start <= other.start and other.end <= @end }

// Spans that only touch don't overlap.
pub fn Span.overlaps(self, other: Span) -> Bool { @start < other.end and other.start < @end }

pub fn Span.shared_with(self, other: Span) -> Span? {
  claim (result is not none) == @overlaps(other)
  claim every mark: Int {
    (result is some(shared) and shared.has(mark)) == (@has(mark) and other.has(mark))
  }

  Span.between(max(@start, other.start), min(@end, other.end))
}

pub fn Span.shifted(self, distance: Int) -> Span {
  Span { start: @start + distance, end: @end + distance }
}

// What's left of a span on each side of a cut.
pub fn sides(span: Span, cut: Span) -> List<Span> {
  claim every side in result { span.holds(side) and not side.overlaps(cut) }
  claim every part: Span {
    if span.holds(part) and not part.overlaps(cut) {
      any side in result { side.holds(part) }
    }
  }

  var found = List<Span>()
  if Span.between(span.start, min(span.end, cut.start)) is some(before) { found.push(before) }
  if Span.between(max(span.start, cut.end), span.end) is some(after) { found.push(after) }
  found
}

// A rectangle of ground, in centimeters from the garden's top left corner.
pub data Ground { x: Span, y: Span }

pub fn Ground.new(left: Int, top: Int, width: Int, depth: Int) -> Ground {
  Ground { x: Span { start: left, end: left + width }, y: Span { start: top, end: top + depth } }
}

pub fn Ground.width(self) -> Int { @x.length() }
pub fn Ground.depth(self) -> Int { @y.length() }
pub fn Ground.area(self) -> Int { @width() * @depth() }

pub fn Ground.has(self, x: Int, y: Int) -> Bool { @x.has(x) and @y.has(y) }

pub fn Ground.holds(self, other: Ground) -> Bool { @x.holds(other.x) and @y.holds(other.y) }

pub fn Ground.overlaps(self, other: Ground) -> Bool {
  @x.overlaps(other.x) and @y.overlaps(other.y)
}

pub fn Ground.shared_with(self, other: Ground) -> Ground? {
  Ground { x: try @x.shared_with(other.x), y: try @y.shared_with(other.y) }
}

pub fn Ground.shifted(self, right: Int, down: Int) -> Ground {
  claim result.x.start == @x.start + right and result.width() == @width()
  claim result.y.start == @y.start + down and result.depth() == @depth()

  Ground { x: @x.shifted(right), y: @y.shifted(down) }
}

// Some ground for some days. A patch takes up one spell, and what the patches leave is empty ones.
pub data Spell { ground: Ground, days: Span }

// One square centimeter on one day.
pub data Spot { x: Int, y: Int, day: Int }

pub fn Spell.has(self, spot: Spot) -> Bool { @ground.has(spot.x, spot.y) and @days.has(spot.day) }

pub fn Spell.holds(self, other: Spell) -> Bool {
  @ground.holds(other.ground) and @days.holds(other.days)
}

pub fn Spell.overlaps(self, other: Spell) -> Bool {
  @ground.overlaps(other.ground) and @days.overlaps(other.days)
}

pub fn Spell.shared_with(self, other: Spell) -> Spell? {
  claim (result is not none) == @overlaps(other)

  // What's shared is exactly the spots that are in both.
  claim every spot: Spot {
    (result is some(shared) and shared.has(spot)) == (@has(spot) and other.has(spot))
  }

  Spell { ground: try @ground.shared_with(other.ground), days: try @days.shared_with(other.days) }
}

// The code and the claims measure ground with the same functions, so those are pinned down here.
pub proof fn ground_is_measured_edge_to_edge(ground: Ground) {
  claim ground.x.start + ground.width() == ground.x.end
  claim ground.y.start + ground.depth() == ground.y.end
  claim ground.area() == ground.width() * ground.depth()
}

// Two spells overlap exactly when some spot is in both of them.
pub proof fn overlap_is_a_shared_spot(a: Spell, b: Spell) {
  claim a.overlaps(b) == any spot: Spot { a.has(spot) and b.has(spot) }

  x = max(a.ground.x.start, b.ground.x.start)
  y = max(a.ground.y.start, b.ground.y.start)
  day = max(a.days.start, b.days.start)
  spot = Spot { x, y, day }
  prove if a.overlaps(b) { a.has(spot) and b.has(spot) }
}

// One spell holds another exactly when it has all of the other's spots.
pub proof fn holding_is_having_every_spot(outer: Spell, inner: Spell) {
  claim outer.holds(inner) == every spot: Spot { outer.has(spot) or not inner.has(spot) }

  (x, y, days) = (inner.ground.x, inner.ground.y, inner.days)
  first = Spot { x: x.start, y: y.start, day: days.start }
  last = Spot { x: x.end - 1, y: y.end - 1, day: days.end - 1 }
  prove inner.has(first) and inner.has(last)
  prove outer.holds(inner) == (outer.has(first) and outer.has(last))
}
