// The chosen patch's figures, and the fields that change them.
import icons { Icon }
import ../rules/gestures { fitted_ground }
import ../rules/mending { better_date, ended_before_frost }
import ../rules/patch { Patch, Rows }
import ../rules/plants { plant_count }
import ../rules/season { new_year, years_end }
import ../state/calendar
import ../state/hand
import ../state/notebook
import ../state/review
import ../views/plant_art { CropIcon }
import ../views/warning_list { WarningList }
import ../views/words { date_text, day_text }
import ./fields { DateField, PanelHeading, SizeFields, WithUnit }

// This starts from the saved patch and not the one that's drawn, which may be a change behind.
fn change(make_change: fn(edit Patch)) {
  var patch = copy (hand.chosen_patch else return)
  make_change(edit patch)
  hand.apply(:put_patch(patch))
}

pub view PatchPanel(patch: Patch) {
  bed = notebook.saved.bed_under(patch.ground) else return
  warnings = review.warnings_about(patch.id)

  <PanelHeading title={patch.crop.label} detail="{bed.name} · {patch.crop.family.label}">
    <CropIcon picture={patch.crop.picture}/>
  </PanelHeading>
  <dl class="facts">
    <div><dt>"Plants"</dt><dd>{plant_count(patch).with_commas()}</dd></div>
    <div><dt>"First harvest"</dt><dd>{day_text(patch.mature_day())}</dd></div>
    <div><dt>"Last harvest"</dt><dd>{day_text(patch.days().end - 1)}</dd></div>
  </dl>
  <div class="fields">
    <DateField
      label="Planting date"
      date={patch.planted}
      first={new_year(patch.planted.year)}
      last={years_end(patch.planted.year)}
      on.pick={change(it => it.planted = value)}
    />
    <WithUnit label="Spacing" unit="cm">
      <input
        type="number"
        aria-label="Spacing"
        value={patch.spacing}
        on.change={change(it => it.spacing = value)}
      />
    </WithUnit>
    <WithUnit label="Growing time" unit="days">
      <input
        type="number"
        aria-label="Growing time"
        value={patch.growing}
        on.change={change(it => it.growing = value)}
      />
    </WithUnit>
    <WithUnit label="Harvest lasts" unit="days">
      <input
        type="number"
        aria-label="Harvest lasts"
        value={patch.picking}
        on.change={change(it => it.picking = value)}
      />
    </WithUnit>
    <SizeFields
      ground={patch.ground}
      on.resize={change(it => {
        it.ground =
          fitted_ground(it.ground.x.start, it.ground.y.start, value.0, value.1, bed.ground)
      })}
    />
  </div>
  <div class="segmented" role="group" aria-label="Rows">
    for rows in Rows.all {
      <button
        aria-label="{rows.label} rows"
        aria-pressed={patch.rows == rows}
        on.click={change(it => it.rows = rows)}
      >
        {rows.label}<small>{plant_count(Patch { ..patch, rows }).with_commas()}</small>
      </button>
    }
  </div>
  <WarningList warnings={warnings}/>
  if better_date(patch, notebook.saved.patches, calendar.season, notebook.saved.planting_day)
      is some(date) {
    <button class="primary" on.click={change(it => it.planted = date)}>
      "Plant on {date_text(date)} instead"
    </button>
  }

  if warnings.any(warning => warning.trouble == :cut_short) {
    <button class="primary" on.click={change(it => it = ended_before_frost(it, calendar.season))}>
      "End the harvest on {day_text(calendar.season.autumn_frost.day_number() - 1)}"
    </button>
  }

  // The second half of a double click on an offer may land here.
  <button class="ghost remove" on.click={if event.click_count < 2 { hand.remove_chosen() }}>
    <Icon name={icons.trash_2}/>"Remove patch"
  </button>
}
