// The empty spells of the year that's shown.
import ../rules/offers { has_offer }
import ../rules/space { Span, Spell }
import ../rules/spells { empty_spells }
import ./calendar
import ./notebook

// A spell is only pointed out if something could be grown in it.
pub live all = empty_spells(notebook.saved, calendar.season)
  .filter(spell => has_offer(spell, notebook.saved, calendar.season))

// If the slider is partway through a spell, crops are offered for the rest of it.
pub fn from_this_week(spell: Spell) -> Spell {
  if not spell.days.has(calendar.week.start) { return spell }
  Spell { ..spell, days: Span { start: calendar.week.start, end: spell.days.end } }
}
