// Warnings, in a gardener's words.
import icons { Icon }
import ../rules/patch { Patch }
import ../rules/warnings { Trouble, Warning }
import ../state/calendar
import ../state/hand
import ./words { date_text, day_text, days_text, size_text }

pub table tone_of(trouble: Trouble) -> Literal {
  :conflict(_) or :no_plants            => "conflict"
  :repeat(_)                            => "repeat"
  :too_early or :too_late or :cut_short => "frost"
}

pub view TroubleIcon(trouble: Trouble) {
  match trouble {
    :conflict(_) | :no_plants => <Icon name={icons.triangle_alert}/>
    :repeat(_) => <Icon name={icons.refresh_ccw}/>
    :too_early | :too_late | :cut_short => <Icon name={icons.snowflake}/>
  }
}

fn title_of(patch: Patch, trouble: Trouble) -> Text {
  crop = patch.crop
  match trouble {
    :conflict(other) => "{crop.label} and {other.crop.name()} overlap"
    :repeat(other) if other.planted.year == patch.planted.year =>
      "{crop.label} after this year’s {other.crop.name()}"
    :repeat(other) => "{crop.label} after last year’s {other.crop.name()}"
    :too_early => "Too early for {crop.name()}"
    :too_late => "Too late for {crop.name()}"
    :cut_short => "Frost will cut short the {crop.name()}"
    :no_plants => "No room for {crop.name()}"
  }
}

fn detail_of(patch: Patch, trouble: Trouble) -> Text {
  season = calendar.season
  match trouble {
    :conflict(other) => {
      shared = patch.spell().shared_with(other.spell()) else panic("a conflict shares nothing")
      "They share {size_text(shared.ground)}, {days_text(shared.days)}."
    }
    :repeat(_) if patch.crop.family == :own =>
      "It’s the same crop, so it has the same pests and diseases."
    :repeat(_) => "Both are in the {patch.crop.family.label}, so they share pests and diseases."
    :too_early => "It’s likely to be too cold until {day_text(season.earliest_day(patch.crop))}."
    :too_late => "The first harvest is {day_text(patch.mature_day())}, and the frost is {date_text(season.autumn_frost)}."
    :cut_short => "The last harvest is {day_text(patch.days().end - 1)}, and the frost is {date_text(season.autumn_frost)}."
    :no_plants => "The patch is narrower than its {patch.spacing} cm spacing."
  }
}

// A conflict is shown in its first week of this year, if it has one.
fn show(warning: Warning) {
  if warning.trouble is :conflict(other)
      and warning.patch.days().shared_with(other.days())?.shared_with(calendar.season.days)
        is some(days) {
    calendar.show_day(days.start)
  }

  hand.show_patch(warning.patch)
}

pub view WarningList(warnings: [Warning]) {
  <ul class="warnings">
    for index, warning in warnings key index {
      <li>
        <button class="plain tone-{tone_of(warning.trouble)}" on.click={show(warning)}>
          <TroubleIcon trouble={warning.trouble}/>
          <span>
            <strong>{title_of(warning.patch, warning.trouble)}</strong>
            <small>{detail_of(warning.patch, warning.trouble)}</small>
          </span>
        </button>
      </li>
    }
  </ul>
}
