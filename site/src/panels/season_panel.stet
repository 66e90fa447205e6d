// The season at a glance, which shows while nothing is chosen.
import icons { Icon }
import time { Date }
import ../rules/planting_day { PlantingDay }
import ../rules/season { new_year, years_end }
import ../state/calendar
import ../state/hand
import ../state/notebook
import ../state/review
import ../state/shown_spells
import ../state/today
import ../state/transfer
import ../views/warning_list { WarningList }
import ../views/words { spell_text }
import ./fields { DateField }

const most_spells_listed = 3

pub view SeasonPanel() {
  if notebook.is_unreadable {
    <p class="alert danger">
      "The garden that was saved in this browser couldn't be read. To keep a copy, choose “Save the unreadable garden” in the Garden menu."
    </p>
  }
  <NextStep/>
  <h2>"The {calendar.season.year} season"</h2>
  <SeasonFields/>
  if review.warnings.is_empty() {
    <p class="all-clear"><Icon name={icons.circle_check}/>"No overlaps, repeats or frost risks."</p>
  } else {
    <h3>"{review.warnings.size.with_noun("thing", "things")} to look at"</h3>
    <WarningList warnings={review.warnings}/>
  }
  <BiggestSpells/>
}

view NextStep() {
  if transfer.is_example {
    <div class="next-step">
      <p>
        "This is an example to play with. Slide through the weeks, or choose some seeds and drag across a bed."
      </p>
      <button class="primary small" on.click={transfer.start_empty()}>"Start my own garden"</button>
    </div>
  } else if notebook.saved.beds.is_empty() {
    <p class="next-step">"Enter your frost dates, and then draw a bed."</p>
  } else if notebook.saved.planted_in(calendar.season.year).is_empty() {
    <p class="next-step">"Slide to a week, choose some seeds, and drag across a bed."</p>
  } else if notebook.saved.planted_in(calendar.season.year - 1).is_empty()
      and calendar.season.year >= today.year {
    <p class="next-step">
      "To be warned about last year's relatives, step back to {calendar.season.year - 1} and plant roughly what grew."
    </p>
  }
}

view SeasonFields() {
  (spring, autumn) = (calendar.season.spring_frost, calendar.season.autumn_frost)

  <div class="fields">
    <DateField
      label="Last spring frost"
      date={spring}
      first={new_year(spring.year)}
      last={Date.from_day_number(autumn.day_number() - 1)}
      on.pick={hand.apply(:set_frost(:spring, value))}
    />
    <DateField
      label="First autumn frost"
      date={autumn}
      first={Date.from_day_number(spring.day_number() + 1)}
      last={years_end(autumn.year)}
      on.pick={hand.apply(:set_frost(:autumn, value))}
    />
    <label>
      "Planting day"
      <select value={notebook.saved.planting_day} on.change={hand.apply(:set_planting_day(value))}>
        for day in PlantingDay.all { <option value={day.name}>{day.label}</option> }
      </select>
    </label>
  </div>
}

view BiggestSpells() {
  live by_size = shown_spells.all.sorted_by(spell => -spell.ground.area() * spell.days.length())

  if @by_size.is_empty() { return }
  <h3>"Room for more"</h3>
  <ul class="choices">
    for spell in @by_size[..min(@by_size.size, most_spells_listed)] key spell {
      bed = notebook.saved.bed_under(spell.ground) else continue
      <li>
        <button class="plain" on.click={hand.show_spell(spell)}>
          <Icon name={icons.sprout}/>
          <span><strong>{bed.name}</strong><small>{spell_text(spell)}</small></span>
        </button>
      </li>
    }
  </ul>
  if @by_size.size > most_spells_listed {
    <small class="muted">
      "The timeline has {@by_size.size - most_spells_listed} more, as dashed bars."
    </small>
  }
}
