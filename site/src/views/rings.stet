// A garden has hundreds of plants, so a whole ring of leaves or fruit is worked out as one path.
// With an element for each leaf, the slider is several times slower.

// Repeats an outline evenly round the origin, starting at `turn` degrees. The outline is an SVG
// path whose words are each an absolute command or a point, as in "M 0,0 L 0,-50".
pub fn ring(outline: Str, count: Int, size: F64 = 1.0, turn: Int = 0) -> Text {
  var words = List<Text>()
  for index in 0..count {
    angle = F64(turn + index * 360 / count).to_radians()
    for word in outline.split(' ') { words.push(turned(word, angle, size) else word) }
  }

  words.join(" ")
}

// Gives none if the word isn't a point.
fn turned(word: Str, angle: F64, size: F64) -> Text? {
  (left, some(right)) = word.cut(',') else return none
  (x, y) = (size * try left.to_float(), size * try right.to_float())
  (cos, sin) = (angle.cos(), angle.sin())
  "{(x * cos - y * sin).to_fixed(1)},{(x * sin + y * cos).to_fixed(1)}"
}

expect ring("M 2,-10 Z", 2, size: 0.5, turn: 90) == "M 5.0,1.0 Z M -5.0,-1.0 Z"
