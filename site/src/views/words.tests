import random
import test_tabs { BrowserTab, css }
import ../gardener { half_bed, open_garden, saved_garden }
import ../rules/crops { Staple }
import ../rules/garden { Garden }
import ../rules/mending { better_date }
import ../rules/patch { Patch }
import ../rules/samples { date, day }
import ../rules/season { Frosts, Season }
import ../rules/spells { empty_spells }

with test_tabs

const winter_onions = Patch { ..half_bed(:onions, "2027-09-27"), growing: 260 }
const last_years_leeks = Patch { ..half_bed(:leeks, "2026-07-01"), picking: 200 }

test "a harvest in the next year has its year, in the warning and in the panel" {
  tab = open_garden([winter_onions])
  expect tab.texts(css(".warnings small"))
    == ["The first harvest is Jun 13, 2028, and the frost is Oct 15."]
  tab.click(css(".bar"))
  expect tab.texts(css(".facts dd")) == ["240", "Jun 13, 2028", "Jun 26, 2028"]
}

test "which of a patch's dates have a year depends on the year that's shown" {
  tab = open_garden([last_years_leeks])
  expect tab.name_of(css(".bar")) == "Leeks, Jul 1, 2026 – Apr 26"
  tab.click(css(".bar"))
  expect tab.texts(css(".facts dd")) == ["104", "Oct 9, 2026", "Apr 26"]
  expect tab.name_of(css(".patch")) == "Leeks planted Jul 1, 2026"
  tab.click("Previous year")
  expect tab.texts(css(".facts dd")) == ["104", "Oct 9", "Apr 26, 2027"]
  expect tab.name_of(css(".bar")) == "Leeks, Jul 1 – Apr 26, 2027"
}

test "an overlap's days have their years" {
  tab = open_garden([
    last_years_leeks,
    Patch { ..winter_onions, id: 2, planted: date("2026-09-27") },
  ])
  tab.click("Previous year")
  expect tab.texts(css(".warnings .tone-conflict small"))
    == ["They share 200 × 120 cm, Sep 27 – Apr 26, 2027."]
}

test "a seed packet's earliest day has its year if it's in the year before" {
  frosts = Frosts { spring: date("2027-01-01"), autumn: date("2027-10-15") }
  tab = open_garden([], frosts: frosts)
  tab.click(css(".seeds button", text: "Spinach"))
  expect tab.texts(css(".facts dd")) == ["15 cm", "40 days", "Nov 20, 2026"]
}

test "the limits on last year's planting date each have their year once" {
  tab = open_garden([last_years_leeks])
  tab.click(css(".bar"))
  tab.type("Planting date", "2027-07-01")
  expect tab.is_visible("Choose Jan 1, 2026 to Dec 31, 2026.")
}

test "dates with years fit the panel, on a phone too" {
  set_time_limit(120s)
  tab = open_garden([winter_onions])
  tab.click(css(".bar"))
  for width in [320, 390, 800, 1280] {
    tab.resize(width, 800)
    expect not tab.overflows_horizontally(css(".panel, .facts, .facts dd"))
  }
}

const months: List<Text> = [
  "Jan", "Feb", "Mar", "Apr", "May", "Jun", "Jul", "Aug", "Sep", "Oct", "Nov", "Dec",
]

// Each date on the screen or in a control's name, as a gardener who's looking at `year` reads it.
fn dates_read(tab: BrowserTab, year: Int) -> List<Date> {
  screen = tab.screen()
  var dates = List<Date>()
  for index, month in months {
    for rest in screen.split_text("{month} ").list()[1..] {
      digits = rest.bytes.find_where(byte => not byte.is_digit()) else rest.size
      given = rest[digits..].strip_prefix(", ")?.first_bytes(4).to_int()
      expect given != year
      dates.push(Date {
        year: given else year,
        month: index + 1,
        day: rest[..digits].to_int() else panic("a month has no day"),
      })
    }
  }

  dates
}

// The days that the plan has a reason to name.
fn days_meant(garden: Garden, season: Season, week: Int) -> List<Int> {
  frost = season.autumn_frost.day_number()
  var days: List<Int> = [frost - 1, frost]
  var spans = empty_spells(garden, season).map(spell => spell.days) + [season.week(week)]
  for patch in garden.patches {
    spans.extend([patch.days(), patch.harvest_days()])
    days.push(season.earliest_day(patch.crop))
    if better_date(patch, garden.patches, season, garden.planting_day) is some(better) {
      days.push(better.day_number())
    }
  }

  for span in spans { days.extend([span.start, span.end - 1]) }
  days
}

fn misread_dates(tab: BrowserTab, garden: Garden, year: Int) -> List<Date> {
  week = tab.value("Week").to_int() else panic("the slider has no week")
  (read, meant) = (dates_read(tab, year), days_meant(garden, Season(year, garden.frosts), week))
  expect not read.is_empty()
  read.filter(it => not meant.has(it.day_number()))
}

// The gardens come from a few seeds, since each takes seconds in a browser.
test "every date on the plan reads as the day that's meant" {
  set_time_limit(120s)
  var rng = random.new(each(0..16)), patches = List<Patch>()
  for id in 0..2 {
    crop = Staple.all[rng.below(Staple.all.size)]
    planted = Date.from_day_number(day("2027-01-01") + rng.below(365))
    (growing, picking) = (7 + rng.below(359), 1 + rng.below(365))
    patches.push(Patch { ..half_bed(crop, "{planted}"), id, growing, picking })
  }

  spring = Date.from_day_number(day("2027-01-01") + rng.below(150))
  frosts = Frosts { spring, autumn: date("2027-10-15") }
  tab = open_garden(patches, frosts: frosts)
  garden = saved_garden(tab)
  for year in 2027..=2028 {
    expect misread_dates(tab, garden, year) == []
    for bar in 1..=tab.count(css(".bar")) {
      tab.press_in(css(".lanes > :nth-child({bar}) .bar"), "enter")
      expect misread_dates(tab, garden, year) == []
    }

    tab.click(css(".seeds button", text: patches[0].crop.label))
    expect misread_dates(tab, garden, year) == []
    tab.click("Close")
    tab.click("Next year")
  }
}
