// The map's labels that have a crop and a year. They're laid out together, so none covers another.
import ../rules/labels { Label, places_for }
import ../rules/patch { Patch }
import ../rules/space { Ground }
import ../state/lawn
import ./patch_shape { Tag, tag_fits, tag_line, tag_width }

// `strip` is the line of the patch's ground that it's written on.
pub data YearLabel { patch: Patch, is_amber: Bool, strip: Ground }

fn text_of(patch: Patch) -> Text { "{patch.crop.label} {patch.planted.year}" }

// A patch that's in both lists gets just its amber label. Those have first pick, and then the
// shallowest patches, which have the fewest lines to pick from.
pub fn year_labels(relatives: [Patch], last_year: [Patch]) -> List<YearLabel> {
  amber = Set.of(relatives.map(patch => patch.id))
  patches = (relatives + last_year.filter(patch => not amber.has(patch.id)))
    .filter(patch => tag_fits(text_of(patch), patch.ground))
    .sorted_by(patch => (not amber.has(patch.id), patch.ground.depth(), patch.planted))
  labels = patches.map(patch => Label {
    ground: patch.ground,
    reach: whole_cm(tag_width(text_of(patch)) * lawn.tag_scale / 2.0),
  })

  var found = List<YearLabel>()
  for at, place in places_for(labels, whole_cm(tag_line)) {
    patch = patches[at]
    strip = Ground { x: patch.ground.x, y: (place else continue).y }
    found.push(YearLabel { patch, is_amber: amber.has(patch.id), strip })
  }

  found
}

fn whole_cm(units: F64) -> Int {
  (units * lawn.unit).ceil().to_int() else panic("a label has no size")
}

pub view YearLabels(labels: [YearLabel]) {
  for label in labels key label.patch.id {
    <g class="year-label family-{label.patch.crop.family.name}" class.amber={label.is_amber}>
      <Tag text={text_of(label.patch)} ground={label.strip}/>
    </g>
  }
}
