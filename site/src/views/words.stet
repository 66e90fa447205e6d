// How dates and sizes are written.
import locale
import time { Date }
import ../rules/space { Ground, Span, Spell }
import ../state/calendar

// The year is only given for a date that's outside the one that's shown.
pub fn date_text(date: Date) -> Text {
  locale.date(date, style: if date.year == calendar.season.year { :month_and_day } else { :medium })
}

pub fn day_text(day: Int) -> Text { date_text(Date.from_day_number(day)) }

// Both the days that are named are part of the span.
pub fn days_text(days: Span) -> Text {
  if days.length() == 1 { return day_text(days.start) }
  "{day_text(days.start)} – {day_text(days.end - 1)}"
}

pub fn size_text(ground: Ground) -> Text { "{ground.width()} × {ground.depth()} cm" }

pub fn plants_text(count: Int) -> Text { count.with_noun("plant", "plants") }

pub fn spell_text(spell: Spell) -> Text { "{days_text(spell.days)}, {size_text(spell.ground)}" }
