// The garden from above, in the week that's shown. One unit of the drawing is a centimeter.
import extra/zoomable { Zoomable }
import ../rules/garden { Bed }
import ../rules/patch { Patch }
import ../state/calendar
import ../state/notebook
import ./patch_shape { Area, Plants }

// The lawn grows with the beds, so there's always room to draw another.
live width = max(750, (notebook.saved.beds.map(bed => bed.ground.x.end).max() else 0) + 80)
live depth = max(400, (notebook.saved.beds.map(bed => bed.ground.y.end).max() else 0) + 50)

// Labels and handles are measured in this, so that they keep their size as the lawn grows.
live unit = max(F64(@width) / 750.0, F64(@depth) / 400.0)

live in_the_ground = notebook.saved.patches
  .filter(patch => patch.days().overlaps(calendar.week))
  .sorted_by(patch => patch.planted)

pub view GardenMap() {
  <div class="lawn">
    <Zoomable label="Garden map" fills={true}>
      <svg
        id="map"
        viewBox="0 0 {@width} {@depth}"
        role="group"
        aria-label="Beds"
        style.font-size="{12.0 * @unit}px"
      >
        <defs>
          <pattern id="soil" width="37" height="29" patternUnits="userSpaceOnUse">
            <rect width="37" height="29" fill="#4d382b"/>
            <path class="crumbs" d="M4 5h1M20 3h0M31 11h1M12 15h0M24 21h1M6 25h0M34 26h0"/>
          </pattern>
        </defs>
        for bed in notebook.saved.beds { <BedShape bed={bed}/> }
        for patch in @in_the_ground { <PatchShape patch={patch}/> }
      </svg>
    </Zoomable>
  </div>
}

view BedShape(bed: Bed) {
  <g class="bed">
    <Area class="boards" ground={bed.ground} grow={6.0} rx="5"/>
    <Area ground={bed.ground} fill="url(#soil)" rx="2"/>
    <text x={bed.ground.x.start - 4} y={bed.ground.y.start - 6} dy="-0.5em">{bed.name}</text>
  </g>
}

view PatchShape(patch: Patch) {
  // One that's cleared and replaced in the same week fades, so that it doesn't look like a
  // conflict.
  live is_replaced = @in_the_ground.any(
    next => next.ground.overlaps(patch.ground) and next.days().start >= patch.days().end
  )

  <g class="patch family-{patch.crop.family.name}" class.replaced={@is_replaced}>
    <Area class="edge" ground={patch.ground} grow={-1.0} rx="3"/>
    <Plants patch={patch} day={calendar.week.end - 1}/>
    if not @is_replaced { <Tag patch={patch}/> }
  </g>
}

// The crop's name, at the foot of its patch. It's left off a patch that's too small for it.
view Tag(patch: Patch) {
  live tag_width = F64(patch.crop.label.size) * 6.0 + 12.0
  live middle = (patch.ground.x.start + patch.ground.x.end) / 2

  if @tag_width * @unit <= F64(patch.ground.width()) and 20.0 * @unit <= F64(patch.ground.depth()) {
    <g class="tag" transform="translate({@middle} {patch.ground.y.end}) scale({@unit})">
      <rect x={-@tag_width / 2.0} y="-15" width={@tag_width} height="14" rx="3"/>
      <text y="-4.5">{patch.crop.label}</text>
    </g>
  }
}
