import partial_dates { Account, Age, Hemisphere, PartialDate, Season }
import ./helpers { between, on }

fn north(said: Account) -> Text { PartialDate(said).describe_with_seasons(:northern) }

fn south(said: Account) -> Text { PartialDate(said).describe_with_seasons(:southern) }

fn expect_as_usual(date: PartialDate, words: Str) {
  expect date.describe() == words
  for hemisphere in Hemisphere.all { expect date.describe_with_seasons(hemisphere) == words }
}

test "a season is named for the hemisphere that's chosen, and not the account's" {
  summer = Account { year: "1924", season: :summer }
  expect north(summer) == "a day in summer in 1924"
  expect south(summer) == "a day in winter in 1924"

  spring = Account { year: "1924", season: :spring, hemisphere: :southern }
  expect south(spring) == "a day in spring in 1924"
  expect north(spring) == "a day in autumn in 1924"
}

test "the usual description, and a date that's printed, still name months" {
  summer = PartialDate(Account { year: "1924", season: :summer })
  expect summer.describe() == "a day in June, July or August in 1924"
  expect "{summer}" == "a day in June, July or August in 1924"
}

test "a season is named however the date was made" {
  date = each(
    between("1924-06-01", "1924-08-31"),
    PartialDate(Account { year: "1924", season: :spring }).plus_days(92),
  )

  expect date.describe_with_seasons(:northern) == "a day in summer in 1924"
}

test "a weekday, a decade and a year's form stay beside a season" {
  tuesday = Account { year: "192?", season: :spring, weekday: :tuesday }
  expect north(tuesday) == "a Tuesday in spring in the 1920s"
  expect south(tuesday) == "a Tuesday in autumn in the 1920s"
  expect north(Account { year: "19?5", season: :autumn })
    == "a day in autumn in a year of the form 19?5 from 1905 to 1995"
}

test "limits stay beside a season" {
  expect north(Account { year: "192?", season: :summer, not_before: on("1920-07-10") })
    == "a day in summer, no earlier than 10 July 1920 and no later than 31 August 1929"
  expect north(Account { earliest_year: 1850, season: :summer })
    == "a day in summer in 1850 or later"
}

test "a limit that's left out stays out beside a season" {
  said = Account {
    weekday: :tuesday,
    season: :summer,
    hemisphere: :southern,
    not_after: on("1850-01-20"),
  }

  expect PartialDate(said).describe()
    == "a Tuesday in January, February or December, no later than 15 January 1850"
  expect south(said) == "a Tuesday in summer, no later than 15 January 1850"
  expect north(said) == "a Tuesday in winter, no later than 15 January 1850"
}

test "the remark stays beside a season" {
  birth = PartialDate(Account { earliest_year: 1700, year: "1?2?", season: :summer })
  expect birth.event_at_age(Age.full(5, 0, 0)).describe_with_seasons(:northern)
    == "a day in summer in the years 1725 to 1934 (only 2,760 of those 19,320 days are possible)"
  expect north(Account { year: "19?5", season: :winter })
    == "a day in winter in the years 1904 to 1996 (only 1,805 of those 8,394 days are possible)"
}

test "a season across New Year is named beside a range of years, or bounds" {
  expect north(Account { season: :winter }) == "a day in winter in any year"
  expect south(Account { season: :winter }) == "a day in summer in any year"
  expect north(Account { earliest_year: 1920, latest_year: 1929, season: :winter })
    == "a day in winter in the 1920s"
  expect north(Account { year: "192?", season: :winter })
    == "a day in winter, no earlier than 1 December 1919 and no later than 28 February 1930"
}

// Its name would allow days of the years on either side, which no remark would count.
test "a season across New Year keeps its months beside a single year, or a year's form" {
  expect_as_usual(
    PartialDate(Account { earliest_year: 1920, latest_year: 1920, season: :winter }),
    "a day in January, February or December in 1920",
  )

  winters = PartialDate(Account { season: :winter })
  expect_as_usual(
    winters.combine(PartialDate(Account { year: "1920" })),
    "a day in January, February or December in 1920",
  )
  expect_as_usual(
    winters.combine(PartialDate(Account { year: "19?5" })),
    "a day in January, February or December in a year of the form 19?5 from 1905 to 1995",
  )
  expect_as_usual(
    winters.combine(PartialDate(Account { year: "19?5", not_before: on("1905-01-10") })),
    "a day in January, February or December in a year of the form 19?5, no earlier than 10 January 1905 and no later than 31 December 1995",
  )
  expect_as_usual(
    PartialDate(Account { year: "1?23", season: :winter }),
    "a day in January, February or December in a year of the form 1?2? from 1022 to 1924 (only 1,810 of those 8,398 days are possible)",
  )
}

test "months stay after days of the month" {
  expect_as_usual(
    PartialDate(Account { year: "1924", day: "1?", season: :summer }),
    "a day from the 10th to the 19th of June, July or August in 1924",
  )
}

test "months stay unless they're just one season" {
  expect_as_usual(between("1924-06-01", "1924-09-30"), "a day in June to September in 1924")
  expect_as_usual(between("1924-03-01", "1924-08-31"), "a day in March to August in 1924")
  expect_as_usual(between("1924-06-01", "1924-07-31"), "a day in June or July in 1924")
  expect_as_usual(between("1924-05-01", "1924-07-31"), "a day in May, June or July in 1924")
}

test "named days and stretches stay" {
  expect_as_usual(between("1924-06-02", "1924-08-31"), "a day from 2 June to 31 August in 1924")
  expect_as_usual(
    PartialDate(Account { year: "1924", day: "13", season: :summer }),
    "13 June 1924, 13 July 1924 or 13 August 1924",
  )
  expect_as_usual(
    PartialDate(Account { year: "1920", season: :winter }),
    "a day from 1 December 1919 to 29 February 1920 or from 1 December 1920 to 28 February 1921",
  )
}
