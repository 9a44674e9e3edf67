import partial_dates { Account, BadDigits, Contradiction, Hemisphere, PartialDate }
import ./calendar
import ./helpers { listed, on }
import ./model { Memory }

test "some March in the 1920s" {
  date = PartialDate(Account { year: "192?", month: "03" })
  expect date.day_count() == 310
  expect date.earliest() == on("1920-03-01") and date.latest() == on("1929-03-31")
  expect date.could_be(on("1924-03-15")) and not date.could_be(on("1924-04-01"))
}

test "the outer range of years narrows a year with missing digits" {
  said = Account { earliest_year: 1823, latest_year: 1923, year: "??23", month: "3", day: "7" }
  expect listed(PartialDate(said)) == "1823-03-07 1923-03-07"
}

test "only real days are possible" {
  expect listed(PartialDate(Account { year: "1923", month: "04", day: "?1" }))
    == "1923-04-01 1923-04-11 1923-04-21"
  expect listed(PartialDate(Account { year: "1?00", month: "02", day: "29" }))
    == "1200-02-29 1600-02-29"
}

test "a weekday keeps one day in seven" {
  expect listed(PartialDate(Account { year: "1923", month: "03", weekday: :tuesday }))
    == "1923-03-06 1923-03-13 1923-03-20 1923-03-27"
  expect listed(PartialDate(Account { year: "1923", day: "13", weekday: :friday }))
    == "1923-04-13 1923-07-13"
}

test "a season is three months, which depend on the hemisphere" {
  spring = Account { year: "1923", season: :spring, day: "01" }
  expect listed(PartialDate(spring)) == "1923-03-01 1923-04-01 1923-05-01"
  expect listed(PartialDate(Account { ..spring, hemisphere: :southern }))
    == "1923-09-01 1923-10-01 1923-11-01"
}

fn extent(said: Account) -> Text {
  date = PartialDate(said)
  "{date.day_count()} days, {date.earliest()} to {date.latest()}"
}

test "a year allows both of its winters, whole" {
  winter = Account { year: "1920", season: :winter }
  expect extent(winter) == "181 days, 1919-12-01 to 1921-02-28"

  letter = PartialDate(Account { year: "1921", month: "01", day: "15" })
  expect "{PartialDate(winter).compared_with(letter)}" == "possibly earlier and possibly later"
  expect PartialDate(winter).combine(letter) == letter
}

test "in the south, it's summer that runs across New Year" {
  south = Account { year: "1920", hemisphere: :southern }
  expect PartialDate(Account { ..south, season: :summer })
    == PartialDate(Account { year: "1920", season: :winter })
  expect extent(Account { ..south, season: :winter }) == "92 days, 1920-06-01 to 1920-08-31"
}

test "with a digit of the month, a winter day's year is its own" {
  winter = Account { year: "1920", season: :winter }
  expect extent(Account { ..winter, month: each("01", "1") }) == "31 days, 1920-01-01 to 1920-01-31"
  expect extent(Account { ..winter, month: "?2" }) == "60 days, 1920-02-01 to 1920-12-31"
}

test "the other parts of an account apply to a winter day itself" {
  winter = Account { year: "1920", season: :winter }
  expect extent(Account { ..winter, earliest_year: 1920 }) == "150 days, 1920-01-01 to 1921-02-28"
  expect extent(Account { ..winter, latest_year: 1919 }) == "31 days, 1919-12-01 to 1919-12-31"
  expect extent(Account { ..winter, not_before: on("1921-02-01") })
    == "28 days, 1921-02-01 to 1921-02-28"
  expect listed(PartialDate(Account { ..winter, day: "01" }))
    == "1919-12-01 1920-01-01 1920-02-01 1920-12-01 1921-01-01 1921-02-01"
  expect listed(PartialDate(Account { ..winter, day: "01", weekday: :saturday })) == "1921-01-01"
}

test "a year with missing digits allows each winter that touches it" {
  expect extent(Account { year: "192?", season: :winter }) == "993 days, 1919-12-01 to 1930-02-28"
  expect extent(Account { year: "19?5", season: :winter }) == "1805 days, 1904-12-01 to 1996-02-29"
}

test "winters stop at the calendar's ends" {
  expect extent(Account { year: "0000", season: :winter }) == "150 days, 0000-01-01 to 0001-02-28"
  expect extent(Account { year: "9999", season: :winter }) == "121 days, 9998-12-01 to 9999-12-31"

  // There's no year -1 or 10000 for these digits to fit.
  expect PartialDate(Account { year: "???1", season: :winter }).earliest() == on("0000-12-01")
  expect PartialDate(Account { year: "???9", season: :winter }).earliest() == on("0008-12-01")
  expect PartialDate(Account { year: "???0", season: :winter }).latest() == on("9991-02-28")
}

test "bounds pick out the winter that spans two years" {
  date = PartialDate(Account {
    season: :winter,
    not_before: on("1920-07-01"),
    not_after: on("1921-07-01"),
  })

  expect date.earliest() == on("1920-12-01") and date.latest() == on("1921-02-28")
  expect date.day_count() == 90
}

test "a bound is itself a possible day" {
  day = on("1923-03-13")
  expect listed(PartialDate(Account { not_before: day, not_after: day })) == "1923-03-13"
}

test "an account that says nothing allows the whole calendar" {
  date = PartialDate(Account {})
  expect date.earliest() == on("0000-01-01") and date.latest() == on("9999-12-31")
  expect date.day_count() == 3_652_425
}

test "an account that no day fits is a contradiction" {
  said = each(
    Account { year: "1900", month: "02", day: "29" },
    Account { year: "1923", month: "02", day: "3?" },
    Account { year: "1923", month: "13" },
    Account { year: "1923", day: "00" },
    Account { year: "18??", earliest_year: 1900 },
    Account { earliest_year: 1930, latest_year: 1920 },
    Account { year: "1923", month: "03", day: "13", weekday: :monday },
    Account { year: "1923", month: "03", season: :autumn },
    Account { year: "1923", not_before: on("1924-01-01") },
    Account { not_before: on("1923-03-14"), not_after: on("1923-03-13") },
  )

  expect PartialDate(said) fails Contradiction {}
}

test "a year needs four places" {
  year = each("", "23", "19?", "19234", "19x3", "-923", " 923", "19é")
  expect PartialDate(Account { year }) fails BadDigits { part: :year, .. }
}

test "a month or a day needs two places, or one known digit" {
  text = each("", "?", "003", "3.", "é")
  expect PartialDate(Account { month: text }) fails BadDigits { part: :month, .. }
  expect PartialDate(Account { day: text }) fails BadDigits { part: :day, .. }
}

test "the first part that's badly written is reported, before any contradiction" {
  said = Account { year: "19x3", month: "1x", day: "32" }
  expect PartialDate(said) fails BadDigits { part: :year, text: "19x3" }
  expect PartialDate(Account { ..said, year: "1923" }) fails BadDigits { part: :month, text: "1x" }
  expect "{BadDigits { part: :month, text: "1x" }}"
    == `the month "1x" should be two digits, as in "1?", with a ? for each one that's missing`
}

test "bad digits say what was expected" {
  expect "{BadDigits { part: :year, text: "23" }}"
    == `the year "23" should be four digits, as in "192?", with a ? for each one that's missing`
  expect "{BadDigits { part: :day, text: "?" }}"
    == `the day "?" should be two digits, as in "1?", with a ? for each one that's missing`
}

test "dates are equal when they have the same possible days" {
  twenties = PartialDate(Account { year: "192?" })
  expect twenties == PartialDate(Account { earliest_year: 1920, latest_year: 1929 })
  expect twenties != PartialDate(Account { earliest_year: 1920, latest_year: 1930 })
}

test "an account allows the same days as in the model" (memory: Memory) {
  (date, days) = model.remembered_date_and_days(memory)
  expect date.possible_days() == calendar.dates_at(days)
  expect date.day_count() == days.size
  expect date.could_be(calendar.date_at(model.truth_of(memory)))
}

test "a season across New Year has the same days as in the model" (
  memory: Memory,
  hemisphere: Hemisphere,
) {
  (date, days) = model.date_and_days(model.new_year_account_of(memory, hemisphere))
  expect date.possible_days() == calendar.dates_at(days)
}
