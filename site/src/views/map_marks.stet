// What the map marks on the ground: conflicts, repeated families, and what grew before.
import time { Date }
import ../rules/patch { Patch }
import ../rules/rotation { recent_relatives }
import ../state/calendar
import ../state/drag
import ../state/hand
import ../state/review
import ./patch_shape { Area }

// The ground that the crop in hand, or the patch that's being dragged, should keep off.
pub live relatives: List<Patch> = if drag.pending is some(:put_patch(patch)) {
  recent_relatives(drag.preview.patches, patch.crop, patch.planted)
} else if hand.chosen_crop is some(crop) {
  recent_relatives(drag.preview.patches, crop, Date.from_day_number(calendar.week.end - 1))
} else {
  []
}

pub view Relatives() {
  for patch in @relatives {
    <Area class="relative" ground={patch.ground} fill="url(#amber-stripes)"/>
  }
}

pub view LastYear(patches: [Patch]) {
  for patch in patches {
    <g class="last-year family-{patch.crop.family.name}">
      <Area ground={patch.ground} grow={-1.0} rx="3"/>
    </g>
  }
}

// Each mark covers just the ground that the two patches share.
pub view WarningMarks() {
  for index, warning in review.warnings key index {
    patch = warning.patch
    match warning.trouble {
      :conflict(other) => if patch.spell().shared_with(other.spell()) is some(shared)
          and shared.days.overlaps(calendar.week) {
        <Area class="conflict-mark" ground={shared.ground} fill="url(#red-stripes)"/>
      }
      :repeat(other) => if patch.ground.shared_with(other.ground) is some(shared)
          and patch.days().overlaps(calendar.week) {
        <Area class="repeat-mark" ground={shared} fill="url(#amber-stripes)"/>
      }
      else => {}
    }
  }
}

pub view Stripes(color: Literal, ...pattern) {
  <pattern width="9" height="9" patternUnits="userSpaceOnUse" patternTransform="rotate(45)" ...>
    <rect width="3" height="9" fill={color}/>
  </pattern>
}
