// The day that the page was opened.
import locale
import time
import ../rules/season { Year }

pub var date = locale.local_date(Clock.now()) else time.date(Clock.now())

// A device's clock may be wildly wrong.
pub live year: Year = Year.of(@date.year) else 2000
