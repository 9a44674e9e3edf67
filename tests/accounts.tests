import partial_dates { Account, BadDigits, Contradiction, PartialDate }
import ./calendar
import ./helpers { listed, on }
import ./model { Memory }

test "some March in the 1920s" {
  date = PartialDate(Account { year: "192?", month: "03" })
  expect date.day_count() == 310
  expect date.earliest() == on("1920-03-01") and date.latest() == on("1929-03-31")
  expect date.could_be(on("1924-03-15")) and not date.could_be(on("1924-04-01"))
}

test "the outer range of years narrows a year with missing digits" {
  said = Account { earliest_year: 1823, latest_year: 1923, year: "??23", month: "3", day: "7" }
  expect listed(PartialDate(said)) == "1823-03-07 1923-03-07"
}

test "only real days are possible" {
  expect listed(PartialDate(Account { year: "1923", month: "04", day: "?1" }))
    == "1923-04-01 1923-04-11 1923-04-21"
  expect listed(PartialDate(Account { year: "1?00", month: "02", day: "29" }))
    == "1200-02-29 1600-02-29"
}

test "a weekday keeps one day in seven" {
  expect listed(PartialDate(Account { year: "1923", month: "03", weekday: :tuesday }))
    == "1923-03-06 1923-03-13 1923-03-20 1923-03-27"
  expect listed(PartialDate(Account { year: "1923", day: "13", weekday: :friday }))
    == "1923-04-13 1923-07-13"
}

test "a season is three months, which depend on the hemisphere" {
  spring = Account { year: "1923", season: :spring, day: "01" }
  expect listed(PartialDate(spring)) == "1923-03-01 1923-04-01 1923-05-01"
  expect listed(PartialDate(Account { ..spring, hemisphere: :southern }))
    == "1923-09-01 1923-10-01 1923-11-01"
}

test "the winter days of a year are at both its ends" {
  expect listed(PartialDate(Account { year: "1920", season: :winter, day: "01" }))
    == "1920-01-01 1920-02-01 1920-12-01"
}

test "bounds pick out the winter that spans two years" {
  date = PartialDate(Account {
    season: :winter,
    not_before: on("1920-07-01"),
    not_after: on("1921-07-01"),
  })

  expect date.earliest() == on("1920-12-01") and date.latest() == on("1921-02-28")
  expect date.day_count() == 90
}

test "a bound is itself a possible day" {
  day = on("1923-03-13")
  expect listed(PartialDate(Account { not_before: day, not_after: day })) == "1923-03-13"
}

test "an account that says nothing allows the whole calendar" {
  date = PartialDate(Account {})
  expect date.earliest() == on("0000-01-01") and date.latest() == on("9999-12-31")
  expect date.day_count() == 3_652_425
}

test "an account that no day fits is a contradiction" {
  said = each(
    Account { year: "1900", month: "02", day: "29" },
    Account { year: "1923", month: "02", day: "3?" },
    Account { year: "1923", month: "13" },
    Account { year: "1923", day: "00" },
    Account { year: "18??", earliest_year: 1900 },
    Account { earliest_year: 1930, latest_year: 1920 },
    Account { year: "1923", month: "03", day: "13", weekday: :monday },
    Account { year: "1923", month: "03", season: :autumn },
    Account { year: "1923", not_before: on("1924-01-01") },
    Account { not_before: on("1923-03-14"), not_after: on("1923-03-13") },
  )

  expect PartialDate(said) fails Contradiction {}
}

test "a year needs four places" {
  year = each("", "23", "19?", "19234", "19x3", "-923", " 923", "19é")
  expect PartialDate(Account { year }) fails BadDigits { part: :year, .. }
}

test "a month or a day needs two places, or one known digit" {
  text = each("", "?", "003", "3.", "é")
  expect PartialDate(Account { month: text }) fails BadDigits { part: :month, .. }
  expect PartialDate(Account { day: text }) fails BadDigits { part: :day, .. }
}

test "bad digits say what was expected" {
  expect "{BadDigits { part: :year, text: "23" }}"
    == `the year "23" should be four digits, as in "192?", with a ? for each one that's missing`
  expect "{BadDigits { part: :day, text: "?" }}"
    == `the day "?" should be two digits, as in "1?", with a ? for each one that's missing`
}

test "dates are equal when they have the same possible days" {
  twenties = PartialDate(Account { year: "192?" })
  expect twenties == PartialDate(Account { earliest_year: 1920, latest_year: 1929 })
  expect twenties != PartialDate(Account { earliest_year: 1920, latest_year: 1930 })
}

test "an account allows the same days as in the model" (memory: Memory) {
  (date, days) = model.both(memory)
  expect date.possible_days() == calendar.dates_at(days)
  expect date.day_count() == days.size
  expect date.could_be(calendar.date_at(model.truth_of(memory)))
}
