// A plain model of a description with seasons. It rewords the usual one as text, and reads the
// result as an account, to see whether it still allows the same days.
import partial_dates { Account, Hemisphere, PartialDate, Season, Weekday }
import time { Date }
import ./helpers { on }
import ./model { Memory, Shift }
import ./reader

table months_of(season: Season, hemisphere: Hemisphere) -> Str {
  :spring | :northern => "March, April or May"
  :summer | :northern => "June, July or August"
  :autumn | :northern => "September, October or November"
  :winter | :northern => "January, February or December"
  :spring | :southern => "September, October or November"
  :summer | :southern => "January, February or December"
  :autumn | :southern => "March, April or May"
  :winter | :southern => "June, July or August"
}

fn expected_words(usual: Str, hemisphere: Hemisphere) -> Text {
  for season in Season.all {
    reworded = usual.replace(" in {months_of(season, hemisphere)}", " in {season.name}")
    if reworded == usual { continue }
    (_, allowed) = model.date_and_days(read_account(reworded.cut_text(" (").0, hemisphere))
    if allowed == reader.days_fitting(usual.cut_text(" (").0) { return reworded }
  }

  usual
}

fn read_account(description: Str, hemisphere: Hemisphere) -> Account {
  plain = description.replace(",", "")
  words = plain.words().list()
  ["a", subject, "in", season, ..] = words else panic("no season is named: {description}")
  said = Account {
    weekday: Weekday.from_name(subject.lower_ascii()),
    season: Season.from_name(season),
    hemisphere,
  }

  match words[4..] {
    ["in", year] => Account { ..said, year }
    ["in", "a", "year", "of", "the", "form", year, ..] =>
      with_limits(Account { ..said, year }, words[11..])
    else => with_limits(said, words[4..])
  }
}

fn with_limits(said: Account, words: [Str]) -> Account {
  (start, end) = reader.read_range(words) else panic("that isn't a range")
  (first, last) = (start.map(date_of), end.map(date_of))
  in_range = Account {
    ..said,
    earliest_year: first?.year else 0,
    latest_year: last?.year else 9999,
  }

  // Bounds get the range that they imply too, so that the model needn't search the whole calendar.
  if words[0] == "no" {
    Account { ..in_range, not_before: first, not_after: last }
  } else {
    in_range
  }
}

fn date_of(key: Int) -> Date {
  Date.of(key / 10_000, key / 100 % 100, key % 100) else panic("that isn't a date")
}

fn expect_as_modeled(date: PartialDate) {
  usual = date.describe()
  expect not Season.all.any(season => usual.contains(season.name))
  for hemisphere in Hemisphere.all {
    expect date.describe_with_seasons(hemisphere) == expected_words(usual, hemisphere)
  }
}

test "the model keeps months only where a season would allow other days" {
  months = "a day in January, February or December"
  expect expected_words("{months} in the 1920s", :southern) == "a day in summer in the 1920s"
  expect expected_words("{months} in 1920", :southern) == "{months} in 1920"
}

test "any account has its seasons named as modeled, and once it's shifted" (
  memory: Memory,
  drawn: Shift,
) {
  (date, days) = model.remembered_date_and_days(memory)
  expect_as_modeled(date)
  expect_as_modeled(
    date.plus_days(model.shift_within_calendar(model.days_of_shift(drawn, memory), days))
  )
}

// Few memories leave a whole season possible by chance.
test "an account of a whole season is named as modeled" (memory: Memory, hemisphere: Hemisphere) {
  vague = Memory { ..memory, hides_month: true, hides_day: true, knows_season_in: hemisphere }
  expect_as_modeled(model.remembered_date_and_days(vague).0)
}

test "each season is named as modeled, beside each kind of ending" {
  years = each(
    Account { year: "1920" },
    Account { year: "0000" },
    Account { year: "9999" },
    Account { year: "192?" },
    Account { year: "190?" },
    Account { year: "000?" },
    Account { year: "999?" },
    Account { year: "19?5" },
    Account { year: "1?23", earliest_year: 1600 },
    Account { year: "19?5", not_after: on("1995-01-10") },
    Account { year: "19?5", not_after: on("1995-07-10") },
    Account { year: "192?", not_before: on("1921-04-10"), not_after: on("1925-10-10") },
    Account { not_after: on("0005-01-10") },
    Account { not_before: on("9990-07-10") },
  )

  season = each(Season.all)
  said = Account { ..years, weekday: each(none, Weekday.tuesday) }
  expect_as_modeled(PartialDate(Account { ..said, season }))

  // Here the year is the day's own, even in a season across New Year.
  expect_as_modeled(PartialDate(said).combine(PartialDate(Account { season })))
}
