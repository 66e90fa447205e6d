// Sets the map's labels apart, where several patches have had the same ground.
import ./space { Ground }

pub type Length = Int where 1 <= it <= 100_000

// The room that a label asks for. It's centered across its ground, and reaches `reach` cm to each
// side.
pub data LabelRequest { ground: Ground, reach: Length }

// Gives the room that each label takes, or none if it's left off. A ground is ruled into lines of
// this height, and each label in turn takes the highest line of its own that's free.
pub fn places_for(labels: [LabelRequest], line: Length) -> List<Ground?> {
  claim result.size == labels.size

  // No label covers another.
  claim every i in 0..labels.size {
    every j in 0..i {
      if result[i] is some(one) and result[j] is some(other) { not one.overlaps(other) }
    }
  }

  claim every at, label in labels {
    if result[at] is some(place) { is_a_line_of(place, label, line) }
  }

  // A label is only left off if each of its lines is taken.
  claim every at, label in labels {
    every number in 0..label.ground.depth() / line {
      result[at] is not none or any other in result {
        other is some(place) and place.overlaps(label.on_line(number, line))
      }
    }
  }

  var places = List<Ground?>()
  for label in labels { places.push(free_line(label, line, places)) }
  places
}

fn free_line(label: LabelRequest, line: Length, places: [Ground?]) -> Ground? {
  for number in 0..label.ground.depth() / line {
    place = label.on_line(number, line)
    if not is_taken(place, places) { return place }
  }

  none
}

fn LabelRequest.on_line(self, number: Int, line: Length) -> Ground {
  middle = (@ground.x.start + @ground.x.end) / 2
  Ground(middle - @reach, @ground.y.start + number * line, 2 * @reach, line)
}

fn is_taken(place: Ground, places: [Ground?]) -> Bool {
  places.any(it => it is some(other) and other.overlaps(place))
}

// It's the label's size, is between the top and the foot of its ground, and is centered across it.
spec fn is_a_line_of(place: Ground, label: LabelRequest, line: Int) -> Bool {
  place.width() == 2 * label.reach
    and place.depth() == line
    and label.ground.y.holds(place.y)
    and place.x.start + label.reach == (label.ground.x.start + label.ground.x.end) / 2
}
