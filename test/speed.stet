// Checks that a date isn't made or described by going through each day that it spans, and that ages
// are quick. Times are compared with one walk over the calendar, so that the machine's speed
// doesn't matter.
import partial_dates { Account, Age, PartialDate }
import time { Date }

fn walk_the_calendar() {
  var firsts = 0
  for number in -719_528..=2_932_896 {
    if Date.from_day_number(number).day == 1 { firsts += 1 }
  }

  if firsts != 120_000 { panic("the calendar has 120,000 months") }
}

fn seconds_for(work: fn()) -> F64 {
  start = Clock.monotonic()
  work()
  (Clock.monotonic() - start).float_seconds()
}

// It has several tries, since other programs can slow any one of them down.
fn check_within(most_walks: F64, what: Str, work: fn()) {
  var walks = 0.0
  for _ in 0..10 {
    walks = seconds_for(work) / seconds_for(walk_the_calendar)
    if walks <= most_walks { return }
  }

  panic("{what} took {walks.to_fixed(1)} walks over the calendar, and may take {most_walks}")
}

fn date_of(said: Account) -> PartialDate {
  PartialDate(said) catch _ { panic("an account here has no days") }
}

// The words for a weekday, or for days of the month, are chosen among many more stretches of days.
fn check_account(said: Account) {
  check_within(0.3, "making {said}", () => { _ = date_of(said) })

  date = date_of(said)
  shifted = date.plus_days(40) catch _ { panic("an account here leaves no room for a shift") }
  most_walks = if said.weekday is none and said.day == "??" { 2.0 } else { 8.0 }
  check_within(most_walks, "describing {said}", () => { _ = date.describe() })
  check_within(most_walks, "describing {said}, once shifted,", () => { _ = shifted.describe() })
}

fn check_ages(most_walks: F64, what: Str, date: PartialDate) {
  for age in [Age(72, :years), Age(3, :days), Age.full(72, 3, 10), Age.full(72, 3, 30)] {
    check_within(most_walks, "a birth from {what} at {age}", () => {
      _ = date.birth_if_aged(age) catch e { panic("{e}") }
    })

    check_within(most_walks, "an event from {what} at {age}", () => {
      _ = date.event_at_age(age) catch e { panic("{e}") }
    })
  }

  check_within(most_walks, "an age from {what}", () => {
    _ = date.age_at(date, :months) catch e { panic("{e}") }
  })
}

fn main() {
  // Four days of each week, in three stretches, are about as broken up as a date gets.
  years = Account { earliest_year: 100, latest_year: 9900 }
  six_days = date_of(Account { ..years, weekday: :friday }).event_at_age(Age.range(1, 6, :days))
  four_days = six_days.combine(six_days.plus_days(2)).combine(six_days.plus_days(4))
  check_ages(10.0, "every day", date_of(years))
  check_ages(25.0, "four days of each week", four_days)

  june_1850 = Date { year: 1850, month: 6, day: 1 }
  check_within(2.0, "making and describing a date after 1850", () => {
    _ = date_of(Account { not_before: june_1850 }).describe()
  })

  // Each part that an account can have, over nearly the whole calendar.
  for year in ["????", "???5", "??23"] {
    wide = Account { latest_year: 9998, year }
    for said in [
      wide,
      Account { ..wide, not_before: june_1850 },
      Account { ..wide, not_after: june_1850 },
      Account { ..wide, month: "0?" },
      Account { ..wide, season: :winter },
      Account { ..wide, month: "03", day: "13" },
      Account { ..wide, day: "?1" },
      Account { ..wide, weekday: :friday },
    ] {
      check_account(said)
    }
  }
}
