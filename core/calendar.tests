import ../tests/helpers { on }

test "the calendar has 14 kinds of year" {
  var kinds = Set<YearKind>()
  for year in 0..=9999 { kinds.add(kind_of(year)) }
  expect kinds.size == 14
}

// Each kind of year comes round again in this range, on both sides of 1900 and of 2000.
test "reusing a year's days finds the same ones as trying each day" {
  (first, last) = (on("1868-02-29"), on("2032-02-13"))
  (month, day, weekday) = each((2, 29, 1), (3, 1, 5), (12, 31, 7), (1, 1, 3))
  found = days_where(
    first,
    last,
    year => year % 10 != 5,
    date => (date.month == month and date.day == day) or date.weekday() == weekday,
  )

  expect found.dates() == first.through(last).filter(
    date => date.year % 10 != 5
      and ((date.month == month and date.day == day) or date.weekday() == weekday)
  )
}
