import icons { Icon }
import ../state/calendar
import ../state/hand
import ../state/notebook
import ./garden_menu { GardenMenu }
import ./help { HelpButton }
import ./plant_art { CropIcon }

// `children` are the tabs.
pub view Header(children: view()) {
  <header class="top">
    <h1><CropIcon picture={:cabbage}/>"Vegetable Beds " <em>"through summer"</em></h1>
    <YearStepper/>
    children()
    <div class="actions">
      <button
        class="ghost icon"
        aria-label="Undo"
        data-tip="Undo"
        disabled={not notebook.can_undo}
        on.click={hand.undo()}
      >
        <Icon name={icons.undo_2}/>
      </button>
      <button
        class="ghost icon"
        aria-label="Redo"
        data-tip="Redo"
        disabled={not notebook.can_redo}
        on.click={hand.redo()}
      >
        <Icon name={icons.redo_2}/>
      </button>
      <HelpButton/>
      <GardenMenu/>
    </div>
  </header>
}

view YearStepper() {
  <div class="year" role="group" aria-label="Year">
    <button class="ghost icon" aria-label="Previous year" on.click={calendar.step_year(-1)}>
      <Icon name={icons.chevron_left}/>
    </button>
    <strong aria-live="polite">{calendar.season.year}</strong>
    <button class="ghost icon" aria-label="Next year" on.click={calendar.step_year(1)}>
      <Icon name={icons.chevron_right}/>
    </button>
  </div>
}
