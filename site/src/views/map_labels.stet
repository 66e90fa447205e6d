// The labels on the map's patches and spells: how large one is, how it's drawn, and where those
// with a crop and a year go. Sizes are in the lawn's units.
import browser
import ../rules/label_layout { LabelRequest, places_for }
import ../rules/patch { Patch }
import ../rules/space { Ground }
import ../state/lawn

// A label is sized before it's drawn, so its text's width is estimated for the 10px semibold type
// that map.css gives it. In Chromium, the wider of the usual labels, such as "Tomatoes 2027", come
// to about 5.5 a letter, and the widest capital, W, to about 9.5. These allow a little more.
const letter_width = 5.6
const extra_for_a_capital = 4.0

// The room at each end of a label's text, and the height of the line that it takes.
const padding = 6.0
const line_height = 20.0

// A usual label has a capital or two, but a name that was typed may be all capitals, or in an East
// Asian script, whose letters are twice as wide.
fn width_of(text: Str) -> F64 {
  letters = text.chars.list()
  capitals = letters.count(letter => letter is 'A'..='Z')
  wide = letters.count(letter => letter >= '\u{2e80}')
  letter_width * F64(letters.size + wide)
    + extra_for_a_capital * F64(max(0, capitals - 2))
    + 2.0 * padding
}

fn fits(text: Str, ground: Ground) -> Bool {
  width_of(text) * lawn.unit <= F64(ground.width())
    and line_height * lawn.unit <= F64(ground.depth())
}

// Draws any label, at the foot of some ground. It's left off if it wouldn't fit.
pub view MapLabel(text: Str, ground: Ground) {
  live width = width_of(text)
  live middle = (ground.x.start + ground.x.end) / 2

  if fits(text, ground) {
    <g class="map-label" transform="translate({@middle} {ground.y.end}) scale({lawn.unit})">
      <rect x={-@width / 2.0} y="-16" width={@width} height="14" rx="3"/>
      <text y="-5.5">{text}</text>
    </g>
  }
}

// How much larger the styles draw a label, which then may reach past the sides of its ground.
var screen_scale = 1.0

task follow_screen {
  loop {
    // Only narrow.css sets this, for a phone.
    style = window.get_computed_style(document.document_element)
    @screen_scale = style.get_property_value("--label-scale").trim().to_float() else 1.0
    await Window.wait_for(["resize"])
  }
}

// A label with a crop and a year, and the `strip` of its patch's ground that it has been given.
pub data PlacedYearLabel { patch: Patch, is_amber: Bool, strip: Ground }

fn crop_and_year(patch: Patch) -> Text { "{patch.crop.label} {patch.planted.year}" }

// These are laid out together, so none covers another. A patch that's in both lists gets just its
// amber label. Those have first pick, and then the shallowest patches, which have the fewest lines
// to pick from.
pub fn place_year_labels(relatives: [Patch], last_year: [Patch]) -> List<PlacedYearLabel> {
  amber = Set.of(relatives.map(patch => patch.id))
  patches = (relatives + last_year.filter(patch => not amber.has(patch.id)))
    .filter(patch => fits(crop_and_year(patch), patch.ground))
    .sorted_by(patch => (not amber.has(patch.id), patch.ground.depth(), patch.planted))
  requests = patches.map(patch => LabelRequest {
    ground: patch.ground,
    reach: whole_cm(width_of(crop_and_year(patch)) * @screen_scale / 2.0),
  })

  var placed = List<PlacedYearLabel>()
  for at, place in places_for(requests, whole_cm(line_height)) {
    patch = patches[at]
    strip = Ground { x: patch.ground.x, y: (place else continue).y }
    placed.push(PlacedYearLabel { patch, is_amber: amber.has(patch.id), strip })
  }

  placed
}

fn whole_cm(units: F64) -> Int {
  (units * lawn.unit).ceil().to_int() else panic("a label has no size")
}

pub view YearLabels(labels: [PlacedYearLabel]) {
  for label in labels key label.patch.id {
    <g class="year-label family-{label.patch.crop.family.name}" class.amber={label.is_amber}>
      <MapLabel text={crop_and_year(label.patch)} ground={label.strip}/>
    </g>
  }
}
