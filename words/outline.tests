import ../core/account { Account, allowed_days }

fn days_of(said: Account, shift: Int = 0) -> DaySet {
  days = allowed_days(said)
  if days.is_empty() { panic("a test's account has no days") }
  days.shifted(shift) else panic("a test's shift leaves the calendar")
}

fn outline_of(days: DaySet) -> Outline {
  if days.is_empty() { panic("a test's set is empty") }
  Outline.of(days)
}

test "only the facts that are needed are kept" {
  days = days_of(Account { year: "192?", month: "03", weekday: :tuesday })
  expect outline_of(days) == Outline {
    first_year: 1920,
    last_year: 1929,
    facts: [:months([3]), :weekday(2)],
    fitting: days,
  }
}

test "a whole range of years needs no facts" {
  expect outline_of(days_of(Account { year: "192?" })).facts.is_empty()
}

test "years that aren't consecutive are told by their digits" {
  expect outline_of(days_of(Account { year: "19?5" })).facts == [:year_digits("19?5")]
}

test "a shifted month becomes a part of the year, and its weekday moves too" {
  days = days_of(Account { year: "19??", month: "03", weekday: :tuesday }, 10)
  expect outline_of(days).facts == [:part_of_year((3, 11), (4, 10)), :weekday(5)]
}

test "a part of the year may run across New Year" {
  outline = outline_of(days_of(Account { year: "192?", month: "12" }, 10))
  expect outline.facts.has(:part_of_year((12, 11), (1, 10)))
}

test "when no facts fit exactly, they allow more days and never fewer" {
  days = days_of(Account { year: "19?5" }, 10)
  fitting = outline_of(days).fitting
  expect fitting != days and fitting.intersection(days) == days
}
