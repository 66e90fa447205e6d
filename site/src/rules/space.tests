fn spell(left: Int, first_day: Int) -> Spell {
  Spell { ground: Ground(left, 0, 100, 50), days: Span { start: first_day, end: first_day + 30 } }
}

test "spells that only touch, in ground or in time, don't overlap" {
  expect not spell(0, 0).overlaps(spell(100, 0))
  expect not spell(0, 0).overlaps(spell(0, 30))
}

test "one centimeter on one day is an overlap" {
  expect spell(0, 0).shared_with(spell(99, 29))
    == Spell { ground: Ground(99, 0, 1, 50), days: Span { start: 29, end: 30 } }
}
