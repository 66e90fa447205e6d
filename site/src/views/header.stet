import icons { Icon }
import ../state/calendar
import ./plant_art { CropIcon }

pub view Header() {
  <header class="top">
    <h1><CropIcon crop={:cabbage}/>"Vegetable Beds " <em>"through summer"</em></h1>
    <YearStepper/>
  </header>
}

view YearStepper() {
  <div class="year" role="group" aria-label="Year">
    <button class="ghost icon" aria-label="Previous year" on.click={calendar.step_year(-1)}>
      <Icon name={icons.chevron_left}/>
    </button>
    <strong aria-live="polite">{calendar.season.year}</strong>
    <button class="ghost icon" aria-label="Next year" on.click={calendar.step_year(1)}>
      <Icon name={icons.chevron_right}/>
    </button>
  </div>
}
