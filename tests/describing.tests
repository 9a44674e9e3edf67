import partial_dates { Account, Hemisphere, PartialDate, Weekday }
import ./helpers { between, on }
import ./model { Memory, Shift, WideMemory }
import ./reader

fn words(said: Account, shift: Int = 0) -> Text { PartialDate(said).plus_days(shift).describe() }

test "a few days are named" {
  expect words(Account { year: "1923", month: "03", day: "13" }) == "13 March 1923"
  expect words(Account { year: "0023", month: "03", day: "13" }) == "13 March 0023"
  expect words(Account { year: "1923", day: "13", weekday: :friday })
    == "13 April 1923 or 13 July 1923"
  expect words(Account { year: "192?", month: "02", day: "29" })
    == "29 February 1920, 29 February 1924 or 29 February 1928"
}

test "years" {
  expect words(Account { year: "1923" }) == "a day in 1923"
  expect words(Account { year: "192?" }) == "a day in the 1920s"
  expect words(Account { year: "190?" }) == "a day in the years 1900 to 1909"
  expect words(Account { earliest_year: 1921, latest_year: 1930 })
    == "a day in the years 1921 to 1930"
  expect words(Account { year: "19?5" }) == "a day in a year of the form 19?5 from 1905 to 1995"
}

test "years at the calendar's ends, and before 1000" {
  expect words(Account { year: "0000" }) == "a day in 0000"
  expect words(Account { year: "000?" }) == "a day in 0009 or earlier"
  expect words(Account { year: "002?", month: "03" }) == "a day in March in the 0020s"
  expect words(Account { year: "0?23", month: "03" })
    == "a day in March in a year of the form 0?23 from 0023 to 0923"
  expect words(Account { year: "999?" }) == "a day in 9990 or later"
  expect words(Account { not_before: on("9999-12-29") })
    == "29 December 9999, 30 December 9999 or 31 December 9999"
  expect words(Account { not_after: on("0000-01-04") }) == "a day no later than 4 January 0000"
}

test "a range of dates leaves out a limit that's only the calendar's" {
  expect words(Account { not_after: on("1850-06-01") }) == "a day no later than 1 June 1850"
  expect words(Account { not_before: on("1850-06-01") }) == "a day no earlier than 1 June 1850"
  expect words(Account { month: "03", not_after: on("1850-03-10") })
    == "a day in March, no later than 10 March 1850"
  expect words(Account { month: "03", not_before: on("1850-03-10") })
    == "a day in March, no earlier than 10 March 1850"
  expect words(Account { weekday: :tuesday, not_after: on("1850-06-01") })
    == "a Tuesday no later than 28 May 1850"
}

test "a range of years leaves out a limit that's only the calendar's" {
  expect words(Account { earliest_year: 1850 }) == "a day in 1850 or later"
  expect words(Account { latest_year: 1850 }) == "a day in 1850 or earlier"
  expect words(Account { month: "03" }) == "a day in March in any year"
  expect words(Account {}) == "a day in any year"
}

test "a range of days of the month keeps its ends when the years lose theirs" {
  date = PartialDate(Account { day: "1?", latest_year: 1850 })
  expect date.describe() == "a day from the 10th to the 19th of a month in 1850 or earlier"
  expect date.day_count() == 222_120
}

test "a range leaves out a limit that rules out no day, whatever its year" {
  expect words(Account { month: "02", day: "29" }) == "the 29th of February in any year"
  expect words(Account { month: "02", day: "29", weekday: each(Weekday.all) })
    .ends_with(" on the 29th of February in any year")

  christmas = Account { month: "12", day: "25", weekday: :sunday }
  expect words(Account { ..christmas, latest_year: 1850 })
    == "a Sunday on the 25th of December in 1842 or earlier"
  expect words(Account { ..christmas, earliest_year: 1850 })
    == "a Sunday on the 25th of December in 1853 or later"

  // The calendar's first such Saturday is in 0001, and its last such Thursday is in 9998.
  expect words(Account { day: "31", weekday: :saturday, not_after: on("1852-06-01") })
    == "a Saturday on the 31st of a month, no later than 31 January 1852"
  expect words(Account { day: "31", weekday: :thursday, not_before: on("1850-06-01") })
    == "a Thursday on the 31st of a month, no earlier than 31 October 1850"
}

test "a limit near an end of the calendar stays if it rules out one day" {
  leap_day = Account { month: "02", day: "29" }
  expect words(Account { ..leap_day, earliest_year: 1 }) == "the 29th of February in 0004 or later"
  expect words(Account { ..leap_day, latest_year: 9995 })
    == "the 29th of February in 9992 or earlier"
}

test "a limit in the calendar's first or last year stays if it rules out a day" {
  expect words(Account { not_after: on("1850-06-01") }, 10)
    == "a day from 11 January 0000 to 11 June 1850"
  expect words(Account { not_before: on("1850-06-01") }, -1)
    == "a day from 31 May 1850 to 30 December 9999"
  expect words(Account { not_before: on("0000-01-02") }) == "a day no earlier than 2 January 0000"
  expect words(Account { month: "03", not_after: on("9999-03-30") })
    == "a day in March, no later than 30 March 9999"
}

test "a single year, a year's form and a list all keep their limits" {
  expect words(Account { year: "9999" }) == "a day in 9999"
  expect words(Account { not_after: on("0000-06-01") }) == "a day from 1 January to 1 June in 0000"
  expect words(Account { year: "???0" }) == "a day in a year of the form ???0 from 0000 to 9990"
  expect words(Account { year: "???5" }) == "a day in a year of the form ???5 from 0005 to 9995"
  expect words(Account { year: "???9", not_before: on("1859-06-01") })
    == "a day in a year of the form ???9, no earlier than 1 June 1859 and no later than 31 December 9999"
  expect words(Account { not_after: on("0000-01-02") }) == "1 January 0000 or 2 January 0000"
  expect words(Account { year: "0000", season: :winter })
    == "a day from 1 January 0000 to 29 February 0000 or from 1 December 0000 to 28 February 0001"
}

test "a year's form keeps limits that rule out no day" {
  date = PartialDate(Account { year: "???0", month: "02", day: "29" })
  expect date.describe() == "the 29th of February in a year of the form ???0 from 0000 to 9980"
  expect date.day_count() == 425
}

test "2000 has a 29 February, and 1900 doesn't" {
  leap_day = Account {
    earliest_year: 1700,
    latest_year: 2300,
    year: "??00",
    month: "02",
    day: "29",
  }

  expect words(leap_day) == "29 February 2000"
  expect words(Account { year: "2000", month: "03", day: "01" }, -1) == "29 February 2000"
  expect words(Account { year: "1900", month: "03", day: "01" }, -1) == "28 February 1900"
}

test "months and seasons" {
  expect words(Account { year: "1923", month: "03" }) == "a day in March 1923"
  expect words(Account { year: "192?", month: "03" }) == "a day in March in the 1920s"
  expect words(Account { year: "1923", month: "0?" }) == "a day in January to September in 1923"
  expect words(Account { year: "1920", season: :winter })
    == "a day from 1 December 1919 to 29 February 1920 or from 1 December 1920 to 28 February 1921"
  expect words(Account { year: "192?", season: :winter })
    == "a day in January, February or December, no earlier than 1 December 1919 and no later than 28 February 1930"
  expect words(Account { earliest_year: 1920, latest_year: 1920, season: :winter })
    == "a day in January, February or December in 1920"
}

test "days of the month" {
  expect words(Account { year: "1923", day: "22" }) == "the 22nd of a month in 1923"
  expect words(Account { year: "192?", month: "03", day: "?3" })
    == "the 3rd, 13th or 23rd of March in the 1920s"
  expect words(Account { year: "1923", month: "03", day: "?1" })
    == "the 1st, 11th, 21st or 31st of March 1923"
  expect words(Account { year: "1923", month: "03", day: "1?" })
    == "a day from 10 March 1923 to 19 March 1923"
  expect words(Account { year: "192?", month: "03", day: "1?" })
    == "a day from the 10th to the 19th of March in the 1920s"
}

test "days of several months name each month" {
  months = Account { year: "1923", month: "0?" }
  expect words(Account { ..months, day: "13" })
    == "the 13th of January, February, March, April, May, June, July, August or September in 1923"
  expect words(Account { ..months, day: "30" })
    == "the 30th of January, March, April, May, June, July, August or September in 1923"
  expect words(Account { ..months, day: "1?", not_before: on("1923-06-01") })
    == "a day from the 10th to the 19th of June, July, August or September in 1923"
  expect words(Account { year: "1923", day: "30" }) == "the 30th of a month in 1923"
}

test "weekdays" {
  expect words(Account { year: "1923", month: "03", weekday: :tuesday })
    == "a Tuesday in March 1923"
  expect words(Account { year: "192?", day: "13", weekday: :friday })
    == "a Friday on the 13th of a month in the 1920s"
}

test "bounds" {
  expect between("1923-12-20", "1924-01-10").describe()
    == "a day from 20 December 1923 to 10 January 1924"
  expect words(Account { year: "192?", month: "03", not_before: on("1924-03-15") })
    == "a day in March, no earlier than 15 March 1924 and no later than 31 March 1929"
}

test "a shifted date is described by where its days are now" {
  expect words(Account { year: "192?", month: "03" }, 10)
    == "a day from 11 March to 10 April in the 1920s"
  expect words(Account { year: "1923", month: "03", weekday: :tuesday }, 1)
    == "a Wednesday in March 1923"
}

test "days at both ends of a year aren't made to sound like one winter" {
  turn_of_year = PartialDate(Account { year: "192?", month: "12" }).plus_days(10)
  expect turn_of_year.combine(PartialDate(Account { year: "1921" })).describe()
    == "a day from 1 January to 10 January or from 11 December to 31 December in 1921"
}

test "one day at an end of the year isn't made to sound like a whole year" {
  december = PartialDate(Account { year: "192?", month: "12" })
  in_range = PartialDate(Account { earliest_year: 1921, latest_year: 1925 })
  expect december.plus_days(1).combine(in_range).describe()
    == "a day on 1 January or from 2 December to 31 December in the years 1921 to 1925"
  expect december.plus_days(30).combine(in_range).describe()
    == "a day from 1 January to 30 January or on 31 December in the years 1921 to 1925"
}

test "a few stretches are listed, where that's shorter or more exact" {
  expect words(Account { earliest_year: 1800, latest_year: 1999, year: "1?23" }, 1)
    == "a day from 2 January 1823 to 1 January 1824 or from 2 January 1923 to 1 January 1924"
  expect words(Account { year: "1923", month: "?2", not_after: on("1923-12-01") }, 5)
    == "a day from 6 February 1923 to 5 March 1923 or on 6 December 1923"
}

test "four stretches are too many to list" {
  expect words(Account { earliest_year: 1800, latest_year: 2199, year: "??23" }, 1)
    == "a day in a year of the form ??2? from 1823 to 2124 (only 1,460 of those 11,690 days are possible)"
}

test "three days of the month in a row are named, and more are a range" {
  expect words(Account { year: "1924", day: "?1" }, 31)
    .starts_with("the 1st, 2nd, 3rd, 11th, 12th, 13th, 21st, 22nd, 23rd or 31st of a month,")
  expect words(Account { year: "192?", day: "?1" }, 31)
    .starts_with("the 1st to 4th, 11th to 14th, 21st to 24th or 31st of a month,")
}

test "a comma keeps a part of the year apart from the days before it" {
  expect words(Account { year: "192?", month: "08", day: "?1" }, 10)
    == "the 10th, 11th, 21st or 31st of a month, from 11 August to 10 September in the 1920s"
}

test "words that allow more than the possible days say so" {
  expect words(Account { year: "19?5" }, 10)
    == "a day in the years 1905 to 1996 (only 3,650 of those 33,603 days are possible)"

  expect words(Account { year: "19?5", season: :winter })
    == "a day in January, February or December in the years 1904 to 1996 (only 1,805 of those 8,394 days are possible)"

  // 19 February is possible in a common year, but not in the three leap years.
  expect words(Account { year: "192?", month: "03" }, -10)
    == "a day from 19 February to 21 March in the 1920s (only 310 of those 313 days are possible)"
}

// The bounds rule out enough days at first, but only 22 of 443 once another clause has been left
// out.
test "a clause is left out if it rules out too little beside those that remain" {
  expect words(
    Account { earliest_year: 1892, latest_year: 1910, day: "2?", weekday: :monday },
    -245,
  )
    == "a Monday from the 17th to the 29th of a month in the years 1891 to 1910 (only 323 of those 443 days are possible)"
}

test "a date prints as its description" {
  expect "{PartialDate(Account { year: "192?" })}" == "a day in the 1920s"
}

// A reader of the words has to be left with every possible day, and be told if there are any
// others.
pub fn expect_honest(date: PartialDate, possible: [Int]) {
  description = date.describe()
  (said, remark) = description.cut_text(" (")
  fitting = reader.days_fitting(said)
  expect Set.of(fitting).has_all(Set.of(possible))
  if fitting.size == possible.size {
    expect remark is none
  } else {
    expect remark
      == "only {possible.size.with_commas()} of those {fitting.size.with_commas()} days are possible)"
  }
}

// A date that's made from accounts is described exactly, unless one of them is like winter in
// "19?5".
fn expect_as_promised(date: PartialDate, possible: [Int], accounts: [Account]) {
  if accounts.any(may_have_remark) {
    expect_honest(date, possible)
  } else {
    expect reader.days_fitting(date.describe()) == possible
  }
}

fn may_have_remark(said: Account) -> Bool {
  (said.season, said.hemisphere) is (some(:winter), :northern) | (some(:summer), :southern)
    and said.month == "??"
    and said.year.cut('?').1 is some(rest)
    and rest.bytes.any(c => c != '?')
}

test "the description of an account allows exactly its days" (memory: Memory) {
  said = model.account_of(memory, model.truth_of(memory))
  (date, days) = model.both_of(said)
  expect_as_promised(date, days, [said])
}

test "a season across New Year is described as promised" (memory: Memory, hemisphere: Hemisphere) {
  said = model.new_year_account_of(memory, hemisphere)
  (date, days) = model.both_of(said)
  expect_as_promised(date, days, [said])
}

// Both accounts are of one day, so they never contradict each other.
fn expect_exact_together(a: Account, b: Account) {
  (first, first_days) = model.both_of(a)
  (second, second_days) = model.both_of(b)
  allowed = Set.of(second_days)
  expect_as_promised(first.combine(second), first_days.filter(day => allowed.has(day)), [a, b])
}

test "the description of two combined accounts allows exactly their days" (a: Memory, b: Memory) {
  truth = model.truth_of(a)
  expect_exact_together(model.account_of(a, truth), model.account_of(b, truth))
}

test "two combined accounts that span centuries are described exactly" (
  a: WideMemory,
  b: WideMemory,
) {
  truth = model.truth_of(a.memory)
  expect_exact_together(model.wide_account_of(a, truth), model.wide_account_of(b, truth))
}

// Two generated accounts seldom leave more than a few days between them, and these all do.
test "any two of these vague accounts are described exactly, once combined" {
  in_range = Account { earliest_year: 1988, latest_year: 2012 }
  accounts = [
    Account { ..in_range, year: "???2" },
    Account { ..in_range, year: "?9??", month: "?2" },
    Account { ..in_range, month: "1?", day: "?1" },
    Account { ..in_range, day: "2?" },
    Account { ..in_range, weekday: :monday },
    Account { ..in_range, season: :winter },
    Account { ..in_range, season: :summer, hemisphere: :southern, not_before: on("1992-02-29") },
    Account { ..in_range, not_before: on("1991-12-15"), not_after: on("2002-02-10") },
  ]

  expect_exact_together(accounts[each(0..8)], accounts[each(0..8)])
}

test "an account that spans centuries is described exactly, and honestly once it's shifted" (
  wide: WideMemory,
  drawn: Shift,
) {
  said = model.wide_account_of(wide, model.truth_of(wide.memory))
  (date, days) = model.both_of(said)
  expect_as_promised(date, days, [said])

  shift = model.shift_within_calendar(model.days_of_shift(drawn, wide.memory), days)
  expect_honest(date.plus_days(shift), days.map(day => day + shift))
}

test "missing digits may span the whole calendar" {
  set_time_limit(120s)
  said = each(
    Account { year: "??00", month: "02", day: "29" },
    Account { year: "?923", season: :winter },
    Account { year: "?923", season: :winter, month: "?2" },
  )

  (date, days) = model.both_of(said)
  expect_as_promised(date, days, [said])
  expect_honest(date.plus_days(1), days.map(day => day + 1))
}

test "the description of a shifted date is honest" (memory: Memory, drawn: Shift) {
  (date, days) = model.both(memory)
  shift = model.shift_within_calendar(model.days_of_shift(drawn, memory), days)
  expect_honest(date.plus_days(shift), days.map(day => day + shift))
}

// Both accounts are made to fit one day, so they never contradict each other.
test "the description of a shifted and combined date is honest" (
  a: Memory,
  b: Memory,
  drawn: Shift,
) {
  (first, first_days) = model.both(a)
  shift = model.shift_within_calendar(model.days_of_shift(drawn, a), first_days)
  (second, second_days) = model.both_of(model.account_of(b, model.truth_of(a) + shift))
  allowed = Set.of(second_days)
  days = first_days.map(day => day + shift).filter(day => allowed.has(day))
  expect_honest(first.plus_days(shift).combine(second), days)
}

// Generated accounts tend to be narrow, so these are wide ones with every shift up to a year.
test "the descriptions of wide dates are honest, whatever the shift" {
  (date, days) = model.both_of(
    each(
      Account { year: "189?", month: "03" },
      Account { year: "190?", season: :winter, weekday: :sunday },
      Account { earliest_year: 1890, latest_year: 1910, year: "1??5" },
      Account { earliest_year: 1895, latest_year: 1905, day: "?1" },
      Account { earliest_year: 1899, latest_year: 1904, month: "?2", day: "2?" },
      Account { year: "1896", day: "1?" },
      Account { year: "000?", month: "01" },
      Account { earliest_year: 995, latest_year: 1004, season: :winter, day: "3?" },
      Account { earliest_year: 1996, latest_year: 2004, month: "02", day: "2?" },
      Account { earliest_year: 9990, latest_year: 9997, month: "12", weekday: :friday },
      Account { year: "1899", month: "?2", not_after: on("1899-12-01") },
    )
  )

  for shift in 0..=366 {
    expect_honest(date.plus_days(shift), days.map(day => day + shift))
  }
}
