// The season at a glance, which shows while nothing is chosen.
import icons { Icon }
import time { Date }
import ../rules/season { Frosts, new_year, years_end }
import ../state/calendar
import ../state/hand
import ../state/review
import ../views/warning_list { WarningList }
import ./fields { DateField }

fn set_frosts(spring: Date, autumn: Date) {
  hand.apply(:set_frosts(Frosts.between(spring, autumn) else return))
}

pub view SeasonPanel() {
  <h2>"The {calendar.season.year} season"</h2>
  <FrostFields/>
  if review.warnings.is_empty() {
    <p class="all-clear"><Icon name={icons.circle_check}/>"No overlaps, repeats or frost risks."</p>
  } else {
    <h3>"{review.warnings.size.with_noun("thing", "things")} to look at"</h3>
    <WarningList warnings={review.warnings}/>
  }
}

view FrostFields() {
  (spring, autumn) = (calendar.season.spring_frost, calendar.season.autumn_frost)

  <div class="fields">
    <DateField
      label="Last spring frost"
      date={spring}
      first={new_year(spring.year)}
      last={Date.from_day_number(autumn.day_number() - 1)}
      on.pick={set_frosts(value, autumn)}
    />
    <DateField
      label="First autumn frost"
      date={autumn}
      first={Date.from_day_number(spring.day_number() + 1)}
      last={years_end(autumn.year)}
      on.pick={set_frosts(spring, value)}
    />
  </div>
}
