// Runs the widest and the most broken-up dates that the calendar allows through each operation.
import partial_dates { Account, Age, PartialDate }

fn check(holds: Bool, what: Str) {
  if not holds { panic("wrong for the whole calendar: {what}") }
}

fn main() {
  any_day = PartialDate(Account {})
  check(any_day.possible_days().size == 3_652_425, "the list of days")
  check(any_day.describe() == "a day in any year", "the description of any day")

  // The calendar runs from a Saturday to a Friday, so there's room to move Fridays back.
  fridays = PartialDate(Account { weekday: :friday })
  thursdays = fridays.plus_days(-1)
  check(fridays.day_count() == 521_775, "the number of Fridays")
  check(fridays.combine(any_day) == fridays, "combining")
  check(thursdays == PartialDate(Account { weekday: :thursday }), "shifting")
  check(thursdays.compared_with(fridays) == :unknown, "comparing")
  check(thursdays.days_until(fridays).greatest == 3_652_419, "the greatest time")
  check(thursdays.days_apart(fridays).least == 1, "the least time")
  check(thursdays.describe() == "a Thursday in any year", "the description of Thursdays")

  // Each year has 90 winter days, and 2,425 have a leap day too.
  winters = PartialDate(Account { season: :winter })
  check(winters.day_count() == 902_425, "the number of winter days")
  check(
    winters.combine(fridays).describe() == "a Friday in January, February or December in any year",
    "the description of winter Fridays",
  )
  check(
    winters.combine(fridays).describe_with_seasons(:southern) == "a Friday in summer in any year",
    "the description of winter Fridays for the south",
  )

  // 19 February isn't possible in any of the 2,424 leap years.
  marches = PartialDate(Account { earliest_year: 1, latest_year: 9998, month: "03" })
  check(
    marches.plus_days(-10).describe()
      == "a day from 19 February to 21 March in the years 0001 to 9998 (only 309,938 of those 312,362 days are possible)",
    "a description that isn't exact",
  )

  check(thursdays.event_at_age(Age(1, :days)) == fridays, "an event from an age")
  check(fridays.birth_if_aged(Age.full(0, 0, 1)) == thursdays, "a birth from a full age")
  check(any_day.event_at_age(Age.full(0, 0, 0)) == any_day, "an event from a full age")
  check(any_day.age_at(any_day, :years) == Age.range(0, 9999, :years), "an age in years")
  check(fridays.age_at(thursdays, :days) == Age.range(6, 3_652_417, :days), "an age in days")
}
