// The garden from above, in the week that's shown. One unit of the drawing is a centimeter.
import extra/zoomable { Zoomable }
import extra/zoomable/zoom { Zoom }
import ../rules/garden { Bed }
import ../rules/patch { Patch }
import ../rules/space { Spell }
import ../state/calendar
import ../state/commands
import ../state/drag
import ../state/hand { Choice }
import ../state/lawn
import ../state/presses
import ../state/shown_spells
import ./map_handles { Footprint, Handles }
import ./map_labels { MapLabel, YearLabels, place_year_labels }
import ./map_marks { LastYear, Relatives, Stripes, WarningMarks }
import ./patch_shape { Area, Plants }
import ./words { date_text, day_text }

live in_the_ground = drag.preview.patches
  .filter(patch => patch.days().overlaps(calendar.week))
  .sorted_by(patch => patch.planted)

// In a spell's first or last week there may be a patch on its ground, so it shows only if it's
// chosen.
live this_weeks_spells = shown_spells.all.filter(
  spell => spell.days.holds(calendar.week)
    or (hand.chosen_spell == spell and spell.days.overlaps(calendar.week))
)

live is_drawing = hand.choice == :spade or hand.chosen_crop is not none

pub view GardenMap() {
  var shows_last_year = false
  var zoom = Zoom.new()
  live last_year: List<Patch> = if @shows_last_year {
    drag.preview.grown_in(calendar.season.year - 1)
  } else {
    []
  }

  live labels = place_year_labels(map_marks.relatives, @last_year)

  task follow_zoom {
    restart on @zoom
    lawn.set_zoom(@zoom.scale)
  }

  <div class="lawn">
    <Zoomable label="Garden map" fills={true} zoom={edit @zoom}>
      <svg
        id="map"
        class.dragging={drag.pending is not none}
        class.drawing={@is_drawing}
        viewBox="0 0 {lawn.width} {lawn.depth}"
        role="group"
        aria-label="Beds"
        tabindex="-1"
        style.--unit={lawn.unit}
        on.pointerdown={presses.land_on_map(event)}
        on.pointermove={drag.move(lawn.point_of(event), event)}
        on.pointerup={drag.finish(event)}
        on.pointercancel={drag.cancel()}
        on.keydown={commands.press_on_map(event)}
      >
        <Patterns/>
        for bed in drag.preview.beds { <BedShape bed={bed}/> }
        for patch in @in_the_ground { <PatchShape patch={patch}/> }
        <WarningMarks/>
        // These go under all the labels, so that they don't wash them out.
        <LastYear patches={@last_year}/>
        <Relatives/>
        <YearLabels labels={@labels.filter(label => not label.is_amber)}/>
        <PatchNames/>
        for spell in @this_weeks_spells key spell { <SpellShape spell={spell}/> }
        <YearLabels labels={@labels.filter(label => label.is_amber)}/>
        <Handles/>
        <Footprint/>
      </svg>
    </Zoomable>
    <label class="map-switch">
      <input type="checkbox" role="switch" checked={edit @shows_last_year}/>"Show last year"
    </label>
  </div>
}

view Patterns() {
  <defs>
    <pattern id="soil" width="37" height="29" patternUnits="userSpaceOnUse">
      <rect width="37" height="29" fill="#4d382b"/>
      <path class="crumbs" d="M4 5h1M20 3h0M31 11h1M12 15h0M24 21h1M6 25h0M34 26h0"/>
    </pattern>
    <Stripes id="red-stripes" color="#ff3b30cc"/>
    <Stripes id="amber-stripes" color="#ffb62e70"/>
  </defs>
}

// A drawing can't have a real button, so this one is given the keys by hand.
view Choosable(choice: Choice, children: view(), ...g) {
  <g
    role="button"
    tabindex="0"
    on.keydown.enter={hand.choose(choice)}
    on.keydown.space.prevent={hand.choose(choice)}
    ...
  >
    children()
  </g>
}

view BedShape(bed: Bed) {
  <Choosable
    choice={:bed(bed.id)}
    class="bed"
    aria-label={bed.name}
    on.pointerdown={presses.land_on(:bed(bed.id), lawn.point_of(event), event)}
  >
    <Area class="boards" ground={bed.ground} grow={6.0} rx="5"/>
    <Area class="soil" ground={bed.ground} fill="url(#soil)" rx="2"/>
    <text x={bed.ground.x.start - 4} y={bed.ground.y.start - 6} dy="-0.5em">{bed.name}</text>
  </Choosable>
}

// A patch that's cleared and replaced in one week fades, so that it doesn't look like a conflict.
fn is_replaced(patch: Patch) -> Bool {
  @in_the_ground.any(
    next => next.ground.overlaps(patch.ground) and next.days().start >= patch.days().end
  )
}

view PatchNames() {
  for patch in @in_the_ground {
    if is_replaced(patch) { continue }
    <g class="patch-name family-{patch.crop.family.name}">
      <MapLabel text={patch.crop.label} ground={patch.ground}/>
    </g>
  }
}

view PatchShape(patch: Patch) {
  <Choosable
    choice={:patch(patch.id)}
    class="patch family-{patch.crop.family.name}"
    class.replaced={is_replaced(patch)}
    aria-label="{patch.crop.label} planted {date_text(patch.planted)}"
    on.pointerdown={presses.land_on(:patch(patch.id), lawn.point_of(event), event)}
  >
    <Area class="edge" ground={patch.ground} grow={-0.5} rx="3"/>
    <Plants patch={patch} day={calendar.week.end - 1}/>
  </Choosable>
}

view SpellShape(spell: Spell) {
  live label = "Free to {day_text(spell.days.end - 1)}"
  live x = (spell.ground.x.start + spell.ground.x.end) / 2
  live y = (spell.ground.y.start + spell.ground.y.end) / 2

  <Choosable
    choice={:spell(spell)}
    class="spell"
    class.chosen={hand.chosen_spell == spell}
    aria-label={@label}
    on.pointerdown={presses.land_on(:spell(spell), lawn.point_of(event), event)}
  >
    <Area ground={spell.ground} grow={-2.0} rx="4"/>
    <path d="M{@x - 6} {@y}h12m-6 -6v12"/>
    <MapLabel text={@label} ground={spell.ground}/>
  </Choosable>
}
