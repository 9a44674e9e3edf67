// The exact words for chosen dates. description_model.tests checks what any date's words mean.
import partial_dates { Account, PartialDate, Weekday }
import ./helpers { between, on }

fn words(said: Account, shift: Int = 0) -> Text { PartialDate(said).plus_days(shift).describe() }

test "a few days are named" {
  expect words(Account { year: "1923", month: "03", day: "13" }) == "13 March 1923"
  expect words(Account { year: "0023", month: "03", day: "13" }) == "13 March 0023"
  expect words(Account { year: "1923", day: "13", weekday: :friday })
    == "13 April 1923 or 13 July 1923"
  expect words(Account { year: "192?", month: "02", day: "29" })
    == "29 February 1920, 29 February 1924 or 29 February 1928"
}

test "years" {
  expect words(Account { year: "1923" }) == "a day in 1923"
  expect words(Account { year: "192?" }) == "a day in the 1920s"
  expect words(Account { year: "190?" }) == "a day in the years 1900 to 1909"
  expect words(Account { earliest_year: 1921, latest_year: 1930 })
    == "a day in the years 1921 to 1930"
  expect words(Account { year: "19?5" }) == "a day in a year of the form 19?5 from 1905 to 1995"
}

test "years at the calendar's ends, and before 1000" {
  expect words(Account { year: "0000" }) == "a day in 0000"
  expect words(Account { year: "000?" }) == "a day in 0009 or earlier"
  expect words(Account { year: "002?", month: "03" }) == "a day in March in the 0020s"
  expect words(Account { year: "0?23", month: "03" })
    == "a day in March in a year of the form 0?23 from 0023 to 0923"
  expect words(Account { year: "999?" }) == "a day in 9990 or later"
  expect words(Account { not_before: on("9999-12-29") })
    == "29 December 9999, 30 December 9999 or 31 December 9999"
  expect words(Account { not_after: on("0000-01-04") }) == "a day no later than 4 January 0000"
}

test "a range of dates leaves out a limit that's only the calendar's" {
  expect words(Account { not_after: on("1850-06-01") }) == "a day no later than 1 June 1850"
  expect words(Account { not_before: on("1850-06-01") }) == "a day no earlier than 1 June 1850"
  expect words(Account { month: "03", not_after: on("1850-03-10") })
    == "a day in March, no later than 10 March 1850"
  expect words(Account { month: "03", not_before: on("1850-03-10") })
    == "a day in March, no earlier than 10 March 1850"
  expect words(Account { weekday: :tuesday, not_after: on("1850-06-01") })
    == "a Tuesday no later than 28 May 1850"
}

test "a range of years leaves out a limit that's only the calendar's" {
  expect words(Account { earliest_year: 1850 }) == "a day in 1850 or later"
  expect words(Account { latest_year: 1850 }) == "a day in 1850 or earlier"
  expect words(Account { month: "03" }) == "a day in March in any year"
  expect words(Account {}) == "a day in any year"
}

test "a range of days of the month keeps its ends when the years lose theirs" {
  date = PartialDate(Account { day: "1?", latest_year: 1850 })
  expect date.describe() == "a day from the 10th to the 19th of a month in 1850 or earlier"
  expect date.day_count() == 222_120
}

test "a range leaves out a limit that rules out no day, whatever its year" {
  expect words(Account { month: "02", day: "29" }) == "the 29th of February in any year"
  expect words(Account { month: "02", day: "29", weekday: each(Weekday.all) })
    .ends_with(" on the 29th of February in any year")

  christmas = Account { month: "12", day: "25", weekday: :sunday }
  expect words(Account { ..christmas, latest_year: 1850 })
    == "a Sunday on the 25th of December in 1842 or earlier"
  expect words(Account { ..christmas, earliest_year: 1850 })
    == "a Sunday on the 25th of December in 1853 or later"

  // The calendar's first such Saturday is in 0001, and its last such Thursday is in 9998.
  expect words(Account { day: "31", weekday: :saturday, not_after: on("1852-06-01") })
    == "a Saturday on the 31st of a month, no later than 31 January 1852"
  expect words(Account { day: "31", weekday: :thursday, not_before: on("1850-06-01") })
    == "a Thursday on the 31st of a month, no earlier than 31 October 1850"
}

test "a limit near an end of the calendar stays if it rules out one day" {
  leap_day = Account { month: "02", day: "29" }
  expect words(Account { ..leap_day, earliest_year: 1 }) == "the 29th of February in 0004 or later"
  expect words(Account { ..leap_day, latest_year: 9995 })
    == "the 29th of February in 9992 or earlier"
}

test "a limit in the calendar's first or last year stays if it rules out a day" {
  expect words(Account { not_after: on("1850-06-01") }, 10)
    == "a day from 11 January 0000 to 11 June 1850"
  expect words(Account { not_before: on("1850-06-01") }, -1)
    == "a day from 31 May 1850 to 30 December 9999"
  expect words(Account { not_before: on("0000-01-02") }) == "a day no earlier than 2 January 0000"
  expect words(Account { month: "03", not_after: on("9999-03-30") })
    == "a day in March, no later than 30 March 9999"
}

test "a single year, a year's form and a list all keep their limits" {
  expect words(Account { year: "9999" }) == "a day in 9999"
  expect words(Account { not_after: on("0000-06-01") }) == "a day from 1 January to 1 June in 0000"
  expect words(Account { year: "???0" }) == "a day in a year of the form ???0 from 0000 to 9990"
  expect words(Account { year: "???5" }) == "a day in a year of the form ???5 from 0005 to 9995"
  expect words(Account { year: "???9", not_before: on("1859-06-01") })
    == "a day in a year of the form ???9, no earlier than 1 June 1859 and no later than 31 December 9999"
  expect words(Account { not_after: on("0000-01-02") }) == "1 January 0000 or 2 January 0000"
  expect words(Account { year: "0000", season: :winter })
    == "a day from 1 January 0000 to 29 February 0000 or from 1 December 0000 to 28 February 0001"
}

test "a year's form keeps limits that rule out no day" {
  date = PartialDate(Account { year: "???0", month: "02", day: "29" })
  expect date.describe() == "the 29th of February in a year of the form ???0 from 0000 to 9980"
  expect date.day_count() == 425
}

test "2000 has a 29 February, and 1900 doesn't" {
  leap_day = Account {
    earliest_year: 1700,
    latest_year: 2300,
    year: "??00",
    month: "02",
    day: "29",
  }

  expect words(leap_day) == "29 February 2000"
  expect words(Account { year: "2000", month: "03", day: "01" }, -1) == "29 February 2000"
  expect words(Account { year: "1900", month: "03", day: "01" }, -1) == "28 February 1900"
}

test "months and seasons" {
  expect words(Account { year: "1923", month: "03" }) == "a day in March 1923"
  expect words(Account { year: "192?", month: "03" }) == "a day in March in the 1920s"
  expect words(Account { year: "1923", month: "0?" }) == "a day in January to September in 1923"
  expect words(Account { year: "1920", season: :winter })
    == "a day from 1 December 1919 to 29 February 1920 or from 1 December 1920 to 28 February 1921"
  expect words(Account { year: "192?", season: :winter })
    == "a day in January, February or December, no earlier than 1 December 1919 and no later than 28 February 1930"
  expect words(Account { earliest_year: 1920, latest_year: 1920, season: :winter })
    == "a day in January, February or December in 1920"
}

test "days of the month" {
  expect words(Account { year: "1923", day: "22" }) == "the 22nd of a month in 1923"
  expect words(Account { year: "192?", month: "03", day: "?3" })
    == "the 3rd, 13th or 23rd of March in the 1920s"
  expect words(Account { year: "1923", month: "03", day: "?1" })
    == "the 1st, 11th, 21st or 31st of March 1923"
  expect words(Account { year: "1923", month: "03", day: "1?" })
    == "a day from 10 March 1923 to 19 March 1923"
  expect words(Account { year: "192?", month: "03", day: "1?" })
    == "a day from the 10th to the 19th of March in the 1920s"
}

test "days of several months name each month" {
  months = Account { year: "1923", month: "0?" }
  expect words(Account { ..months, day: "13" })
    == "the 13th of January, February, March, April, May, June, July, August or September in 1923"
  expect words(Account { ..months, day: "30" })
    == "the 30th of January, March, April, May, June, July, August or September in 1923"
  expect words(Account { ..months, day: "1?", not_before: on("1923-06-01") })
    == "a day from the 10th to the 19th of June, July, August or September in 1923"
  expect words(Account { year: "1923", day: "30" }) == "the 30th of a month in 1923"
}

test "weekdays" {
  expect words(Account { year: "1923", month: "03", weekday: :tuesday })
    == "a Tuesday in March 1923"
  expect words(Account { year: "192?", day: "13", weekday: :friday })
    == "a Friday on the 13th of a month in the 1920s"
}

test "bounds" {
  expect between("1923-12-20", "1924-01-10").describe()
    == "a day from 20 December 1923 to 10 January 1924"
  expect words(Account { year: "192?", month: "03", not_before: on("1924-03-15") })
    == "a day in March, no earlier than 15 March 1924 and no later than 31 March 1929"
}

test "a shifted date is described by where its days are now" {
  expect words(Account { year: "192?", month: "03" }, 10)
    == "a day from 11 March to 10 April in the 1920s"
  expect words(Account { year: "1923", month: "03", weekday: :tuesday }, 1)
    == "a Wednesday in March 1923"
}

test "days at both ends of a year aren't made to sound like one winter" {
  turn_of_year = PartialDate(Account { year: "192?", month: "12" }).plus_days(10)
  expect turn_of_year.combine(PartialDate(Account { year: "1921" })).describe()
    == "a day from 1 January to 10 January or from 11 December to 31 December in 1921"
}

test "one day at an end of the year isn't made to sound like a whole year" {
  december = PartialDate(Account { year: "192?", month: "12" })
  in_range = PartialDate(Account { earliest_year: 1921, latest_year: 1925 })
  expect december.plus_days(1).combine(in_range).describe()
    == "a day on 1 January or from 2 December to 31 December in the years 1921 to 1925"
  expect december.plus_days(30).combine(in_range).describe()
    == "a day from 1 January to 30 January or on 31 December in the years 1921 to 1925"
}

test "a few stretches are listed, where that's shorter or more exact" {
  expect words(Account { earliest_year: 1800, latest_year: 1999, year: "1?23" }, 1)
    == "a day from 2 January 1823 to 1 January 1824 or from 2 January 1923 to 1 January 1924"
  expect words(Account { year: "1923", month: "?2", not_after: on("1923-12-01") }, 5)
    == "a day from 6 February 1923 to 5 March 1923 or on 6 December 1923"
}

test "four stretches are too many to list" {
  expect words(Account { earliest_year: 1800, latest_year: 2199, year: "??23" }, 1)
    == "a day in a year of the form ??2? from 1823 to 2124 (only 1,460 of those 11,690 days are possible)"
}

test "three days of the month in a row are named, and more are a range" {
  expect words(Account { year: "1924", day: "?1" }, 31)
    .starts_with("the 1st, 2nd, 3rd, 11th, 12th, 13th, 21st, 22nd, 23rd or 31st of a month,")
  expect words(Account { year: "192?", day: "?1" }, 31)
    .starts_with("the 1st to 4th, 11th to 14th, 21st to 24th or 31st of a month,")
}

test "a comma keeps a part of the year apart from the days before it" {
  expect words(Account { year: "192?", month: "08", day: "?1" }, 10)
    == "the 10th, 11th, 21st or 31st of a month, from 11 August to 10 September in the 1920s"
}

test "words that allow more than the possible days say so" {
  expect words(Account { year: "19?5" }, 10)
    == "a day in the years 1905 to 1996 (only 3,650 of those 33,603 days are possible)"

  expect words(Account { year: "19?5", season: :winter })
    == "a day in January, February or December in the years 1904 to 1996 (only 1,805 of those 8,394 days are possible)"

  // 19 February is possible in a common year, but not in the three leap years.
  expect words(Account { year: "192?", month: "03" }, -10)
    == "a day from 19 February to 21 March in the 1920s (only 310 of those 313 days are possible)"
}

// The bounds rule out enough days at first, but only 22 of 443 once another clause has been left
// out.
test "a clause is left out if it rules out too little beside those that remain" {
  expect words(
    Account { earliest_year: 1892, latest_year: 1910, day: "2?", weekday: :monday },
    -245,
  )
    == "a Monday from the 17th to the 29th of a month in the years 1891 to 1910 (only 323 of those 443 days are possible)"
}

test "a date prints as its description" {
  expect "{PartialDate(Account { year: "192?" })}" == "a day in the 1920s"
}
