// The year and the week that the page shows.
import time { Date }
import ../rules/season { Season, Year }
import ./notebook
import ./today

// Some day of the week that's shown.
var day = opening_day()

pub live season = Season(@day.year, notebook.saved.frosts)
pub live week_number = @season.week_of(@day.day_number())
pub live week = @season.week(@week_number)

// The page opens on the year that was last shown. It shows today if something is growing, and
// otherwise high summer, when there's most to see.
fn opening_day() -> Date {
  last_shown = (Storage.get(:local, "year") else "").to_int() else today.year
  year = Year.of(last_shown) else today.year
  is_growing = notebook.saved.patches.any(patch => patch.days().has(today.date.day_number()))
  if year == today.date.year and is_growing { today.date } else { Date { year, month: 7, day: 28 } }
}

pub fn show_date(date: Date) {
  if Year.of(date.year) is none { return }
  play.stop()
  if date.year != @day.year { _ = Storage.set(:local, "year", "{date.year}") }
  @day = date
}

pub fn show_day(number: Int) { show_date(Date.from_day_number(number)) }
pub fn show_week(number: Int) { show_day(@season.week(number).start) }

pub fn step_year(years: Int) { show_date(@day.plus_months(12 * years) else return) }

// Runs through the weeks until the autumn frost. After the frost, it starts again from spring.
pub action play() {
  skip if running

  days = @season.growing_days(notebook.crops) else return
  if not days.has(@week.end) { @day = Date.from_day_number(days.start) }
  loop {
    await sleep(300ms)
    if not days.has(@week.end) { return }
    @day = Date.from_day_number(@week.end)
  }
}
