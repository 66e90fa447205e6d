// What the map draws over a bed or a patch that's chosen or being dragged.
import ../rules/gestures { Point }
import ../rules/plants { plant_count }
import ../rules/space { Ground }
import ../state/calendar
import ../state/drag
import ../state/hand
import ../state/lawn
import ../state/presses
import ./patch_shape { Area }
import ./words { plants_text, size_text }

table Corner | is_right: Bool | is_low: Bool {
  north_west | false          | false
  north_east | true           | false
  south_west | false          | true
  south_east | true           | true
}

fn corner_of(ground: Ground, is_right: Bool, is_low: Bool) -> Point {
  Point {
    x: if is_right { ground.x.end } else { ground.x.start },
    y: if is_low { ground.y.end } else { ground.y.start },
  }
}

live chosen_ground: Ground? = if hand.chosen_patch is some(patch)
    and patch.days().overlaps(calendar.week) {
  patch.ground
} else {
  hand.chosen_bed?.ground
}

fn press_corner(corner: Corner, event: PointerEvent) {
  anchor = corner_of(@chosen_ground else return, not corner.is_right, not corner.is_low)
  presses.land_on(:corner(anchor), lawn.point_of(event), event)
}

pub view Handles() {
  ground = @chosen_ground else return

  <g class="handles">
    <Area class="outline" ground={ground} rx="2"/>
    for corner in Corner.all {
      at = corner_of(ground, corner.is_right, corner.is_low)
      <g
        class="handle {corner.name}"
        transform="translate({at.x} {at.y}) scale({lawn.unit})"
        on.pointerdown={press_corner(corner, event)}
      >
        <circle class="reach" r="11"/>
        <circle r="5"/>
      </g>
    }
  </g>
}

// Where the drag would end up, with its size.
pub view Footprint() {
  match drag.pending {
    some(:put_patch(patch)) => <Measured
      ground={patch.ground}
      note=" · {plants_text(plant_count(patch))}"
    />
    some(:put_bed(bed)) => <Measured ground={bed.ground}/>
    some(:move_bed(bed, right, down)) => <Measured ground={bed.ground.shifted(right, down)}/>
    else => {}
  }
}

view Measured(ground: Ground, note: Str = "") {
  <g class="footprint" class.refused={drag.is_refused}>
    <Area class="outline" ground={ground} rx="2"/>
    <text x={(ground.x.start + ground.x.end) / 2} y={ground.y.end} dy="1.6em">
      "{size_text(ground)}{note}"
    </text>
  </g>
}
