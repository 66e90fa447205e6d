// The week slider, and under it a bar for the days that each patch is in the ground.
import icons { Icon }
import locale
import page
import time { Date }
import ../rules/garden { Bed }
import ../rules/gestures { Point }
import ../rules/lanes { lanes_for }
import ../rules/patch { Patch }
import ../rules/space { Span, Spell }
import ../state/calendar
import ../state/drag
import ../state/hand
import ../state/notebook
import ../state/presses
import ../state/review
import ../state/shown_spells
import ./warning_list { TroubleIcon, tone_of }
import ./words { days_text, size_text, spell_text }

// How far through the year a day begins, in percent.
fn percent_at(day: Int) -> F64 {
  100.0 * F64(day - calendar.season.days.start) / F64(calendar.season.days.length())
}

pub view Timeline() {
  live season = calendar.season

  <section class="timeline" aria-label="Timeline">
    <div class="timeline-head"><WeekLabel/><WeekSlider/></div>
    <div class="timeline-body">
      <div class="backdrop">
        if Span.between(@season.days.start, @season.spring_frost.day_number() + 1) is some(days) {
          <Stretch class="frosty" days={days}>"frost"</Stretch>
        }
        if Span.between(@season.autumn_frost.day_number(), @season.days.end) is some(days) {
          <Stretch class="frosty" days={days}>"frost"</Stretch>
        }
        <Stretch class="needle" days={calendar.week}/>
      </div>
      for bed in notebook.saved.beds { <BedRow bed={bed}/> }
      if notebook.saved.beds.is_empty() { <p class="no-beds">"Each bed's year will show here."</p> }
    </div>
  </section>
}

// A box across whichever of these days are in the year that's shown.
view Stretch(days: Span, children: view(), ...div) {
  shown = days.shared_with(calendar.season.days) else return
  <div
    class="stretch"
    style.left="{percent_at(shown.start)}%"
    style.right="{100.0 - percent_at(shown.end)}%"
    ...
  >
    children()
  </div>
}

view WeekLabel() {
  <div class="week-label">
    <button
      class="primary icon small"
      aria-label={if calendar.play.running { "Pause" } else { "Play the season" }}
      on.click={if calendar.play.running { calendar.play.stop() } else { calendar.play() }}
    >
      <Icon name={if calendar.play.running { icons.pause } else { icons.play }}/>
    </button>
    <strong>{days_text(calendar.week)}</strong>
  </div>
}

view WeekSlider() {
  live last_week = calendar.season.last_week()

  // The thumb stops over each Thursday, which is the middle of its week.
  live first_stop = calendar.season.week(1).start - 4

  <div class="week-slider">
    <div
      class="rail"
      style.left="{percent_at(@first_stop)}%"
      style.right="{100.0 - percent_at(@first_stop + 7 * @last_week + 1)}%"
    >
      <input
        type="range"
        aria-label="Week"
        aria-valuetext={days_text(calendar.week)}
        min="0"
        max={@last_week}
        value={calendar.week_number}
        on.input={calendar.show_week(value)}
      />
    </div>
    for month in 1..=12 {
      first = Date { year: calendar.season.year, month, day: 1 }
      <span class="month" aria-hidden="true" style.left="{percent_at(first.day_number())}%">
        {locale.date(first, style: :short_month)}
      </span>
    }
  </div>
}

view BedRow(bed: Bed) {
  live patches = notebook.saved.patches.filter(
    patch => bed.ground.holds(patch.ground) and patch.days().overlaps(calendar.season.days)
  )
  live spells_here = shown_spells.all.filter(spell => bed.ground.holds(spell.ground))
  live lanes = lanes_for(@patches.map(patch => patch.spell()) + @spells_here)

  <div class="bed-row" role="group" aria-label="Timeline of {bed.name}">
    <span class="bed-name">{bed.name}</span>
    <div class="lanes" style.--lanes={(@lanes.max() else 0) + 1}>
      for index, saved in @patches {
        // The lanes go by what's saved, so that they hold still while a bar is dragged.
        patch = drag.preview.patch(saved.id) else saved
        <Stretch days={patch.days()} style.--lane={@lanes[index]}>
          <PatchBar patch={patch}/>
        </Stretch>
      }
      for index, spell in @spells_here key spell {
        <Stretch days={spell.days} style.--lane={@lanes[@patches.size + index]}>
          <SpellBar spell={spell}/>
        </Stretch>
      }
    </div>
  </div>
}

// Where the pointer is along the timeline, in days.
fn point_of(event: PointerEvent) -> Point {
  year = page.rect(".backdrop") else panic("the timeline isn't drawn")
  days = (event.client_x - year.x) / year.width * F64(calendar.season.days.length())
  Point { x: days.floor().to_int_clamped(-9999, 9999), y: 0 }
}

// A finger chooses a bar that slides by lifting, and its click is called off. Browsers differ on
// how far a click may slip, and it can land elsewhere once a panel has opened above the bars.
fn release_bar(id: Int, event: PointerEvent) {
  is_lifted = event.touch and drag.is_held_by(event)
  drag.finish(event)
  if is_lifted { choose_bar(id) }
}

fn choose_bar(id: Int) { hand.show_patch(notebook.saved.patch(id) else return) }

// The bar's darker end is the harvest.
view PatchBar(patch: Patch) {
  live trouble = review.warnings_about(patch.id).first()?.trouble
  live tone = @trouble.map(tone_of) else "fine"

  shown = patch.days().shared_with(calendar.season.days) else return

  <button
    class="plain bar family-{patch.crop.family.name} tone-{@tone}"
    style.--ripe="{100 * (patch.mature_day() - shown.start) / shown.length()}%"
    aria-label="{patch.crop.label}, {days_text(patch.days())}"
    aria-pressed={hand.choice == :patch(patch.id)}
    on.pointerdown={presses.land_on(:bar(patch.id), point_of(event), event)}
    on.pointermove={drag.move(point_of(event), event)}
    on.pointerup={release_bar(patch.id, event)}
    on.pointercancel={drag.cancel()}
    on.touchend={if presses.can_slide(patch) { event.prevent_default() }}
    on.click={choose_bar(patch.id)}
  >
    if @trouble is some(trouble) { <TroubleIcon trouble={trouble}/> }
    {patch.crop.label}
  </button>
}

// The styles show its size where that fits, and otherwise "free".
view SpellBar(spell: Spell) {
  live label = "+ {size_text(spell.ground)}"

  <button
    class="plain spell-bar"
    style.--letters={@label.char_count()}
    aria-label="Free {spell_text(spell)}"
    aria-pressed={hand.chosen_spell == spell}
    on.click={hand.show_spell(spell)}
  >
    <span class="sized">{@label}</span><span class="brief">"+ free"</span>
  </button>
}
