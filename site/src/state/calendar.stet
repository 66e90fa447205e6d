// The year and the week that the page shows.
import time { Date }
import ../rules/season { Season }
import ./notebook
import ./today

// The page opens in high summer, when there's most to see.
var day = Date { year: today.year, month: 7, day: 28 }

pub live season = Season(@day.year, notebook.saved.frosts)
pub live week_number = @season.week_of(@day.day_number())
pub live week = @season.week(@week_number)
