import partial_dates { Account, Age, Contradiction, OutsideCalendar, PartialDate, Unit }
import ./helpers { between, exactly, listed, on }

fn march(year: Str) -> PartialDate { PartialDate(Account { year, month: "03" }) }

test "a death and a census each give a birth, and those combine" {
  by_death = march("1923").birth_if_aged(Age(72, :years))
  expect by_death.day_count() == 395
  expect by_death.describe() == "a day from 2 March 1850 to 31 March 1851"

  by_census = exactly("1881-04-03").birth_if_aged(Age(30, :years))
  expect by_census == between("1850-04-04", "1851-04-03")
  expect by_death.combine(by_census) == between("1850-04-04", "1851-03-31")
  expect by_death.combine(by_census).day_count() == 362
}

test "a date from an age can be shifted, compared and used with another age" {
  birth = march("1923").birth_if_aged(Age(72, :years))
  expect birth.plus_days(1) == between("1850-03-03", "1851-04-01")
  expect birth.is_certainly_before(march("1923"))
  expect birth.event_at_age(Age.range(2, 6, :weeks)).describe()
    == "a day from 16 March 1850 to 18 May 1851"
}

test "a range of ages includes both its ends" {
  birth = exactly("1841-06-06").birth_if_aged(Age.range(40, 44, :years))
  expect birth.day_count() == 1825
  expect birth.describe() == "a day from 7 June 1796 to 6 June 1801"

  baptism = march("1850").event_at_age(Age.range(2, 6, :weeks))
  expect baptism == between("1850-03-15", "1850-05-18") and baptism.day_count() == 65
}

test "gaps between possible days stay, unless the age bridges them" {
  birth = march("19?3").birth_if_aged(Age(72, :years))
  expect birth.day_count() == 3950
  expect birth.possible_days()
      .count(day => day.plus_days(1) is some(next) and not birth.could_be(next))
    == 10
  expect birth.earliest() == on("1830-03-02") and birth.latest() == on("1921-03-31")
  expect birth.combine(PartialDate(Account { year: "1855" })) fails Contradiction {}

  tuesdays = PartialDate(Account { year: "1923", month: "03", weekday: :tuesday })
  expect listed(tuesdays.event_at_age(Age.range(1, 3, :days))).replace("1923-03-", "")
    == "07 08 09 14 15 16 21 22 23 28 29 30"
  expect tuesdays.event_at_age(Age(0, :weeks)) == between("1923-03-06", "1923-04-02")
}

test "a month without the birth's day is completed on the 1st of the next" {
  leap_day = exactly("1896-02-29")
  expect leap_day.event_at_age(Age(1, :years)) == between("1897-03-01", "1898-02-28")
  expect leap_day.event_at_age(Age(7, :years)) == between("1903-03-01", "1904-02-28")
  expect exactly("1923-01-31").event_at_age(Age(1, :months)) == between("1923-03-01", "1923-03-30")
  expect exactly("1897-02-28").birth_if_aged(Age(0, :years)) == between("1896-02-29", "1897-02-28")
}

test "a full age gives one day of birth, or a few" {
  expect exactly("1923-03-14").birth_if_aged(Age.full(72, 3, 10)).describe() == "4 December 1850"

  birth = exactly("1923-03-11").birth_if_aged(Age.full(72, 1, 10))
  expect birth.day_count() == 4
  expect birth.describe() == "a day from 29 January to 1 February in 1851"
  expect birth.event_at_age(Age.full(72, 1, 10)) == exactly("1923-03-11")
}

test "a full age can give births on both sides of a month's end" {
  expect march("1923").birth_if_aged(Age.full(72, 1, 29)).describe()
    == "31 January 1851, 1 February 1851 or 2 February 1851"
}

test "several births can reach a full age on one day, and others never do" {
  birth = PartialDate(Account { year: "1900", month: "01" })
  event = birth.event_at_age(Age.full(0, 1, 0))
  expect event.describe() == "a day from 1 February to 1 March in 1900" and event.day_count() == 29
  expect birth.event_at_age(Age.full(0, 1, 28)).describe() == "29 March 1900"
}

test "a full age whose days would complete another month is a contradiction" {
  expect exactly("1923-03-14").birth_if_aged(Age.full(72, 3, 30)) fails Contradiction {}
  expect exactly("1850-02-01").event_at_age(Age.full(1, 0, 30)) fails Contradiction {}
}

test "an age that took every month for 30 days can be a contradiction" {
  death = exactly("1923-03-15")
  expect death.birth_if_aged(Age.full(72, 1, 29)) fails Contradiction {}
  expect death.birth_if_aged(Age.full(72, 1, 27)).describe() == "16 January 1851"
}

test "a full age can leave a gap where the given date has none" {
  expect listed(between("1923-02-28", "1923-03-01").event_at_age(Age.full(0, 1, 0)))
    == "1923-03-28 1923-04-01"
}

test "an age may reach either end of the calendar, and no further" {
  birth = exactly("0072-12-31").birth_if_aged(Age(72, :years))
  expect birth == PartialDate(Account { year: "0000" }) and birth.day_count() == 366
  expect exactly("0072-12-30").birth_if_aged(Age(72, :years)) fails OutsideCalendar {}
  expect exactly("9999-01-01").event_at_age(Age(0, :years)).latest() == on("9999-12-31")
  expect exactly("9999-01-02").event_at_age(Age(0, :years)) fails OutsideCalendar {}
  expect exactly("0000-01-31").birth_if_aged(Age.full(0, 0, 30)) == exactly("0000-01-01")
  expect exactly("0000-01-30").birth_if_aged(Age.full(0, 0, 30)) fails OutsideCalendar {}
}

test "a huge age is outside the calendar" {
  date = each(exactly("0000-01-01"), march("1923"), exactly("9999-12-31"))
  huge = each(1_000_000_000_000_000_000, Int.max_value())
  unit = each(Unit.all)
  for age in [Age(huge, unit), Age.range(0, huge, unit), Age.full(huge, 0, 0)] {
    expect date.birth_if_aged(age) fails OutsideCalendar {}
    expect date.event_at_age(age) fails OutsideCalendar {}
  }
}

// The years 10000 and 1,000,000,000,000,002,000 would be leap years.
test "a full age that no day fits is a contradiction outside the calendar too" {
  (birth, years) =
    each((exactly("9999-02-01"), 1), (exactly("2000-02-01"), 1_000_000_000_000_000_000))
  expect birth.event_at_age(Age.full(years, 0, 28)) fails OutsideCalendar {}
  expect birth.event_at_age(Age.full(years, 0, 30)) fails Contradiction {}
  expect birth.event_at_age(Age.full(years + 100, 0, 28)) fails Contradiction {}
  expect exactly("0000-03-31").birth_if_aged(Age.full(years, 1, 0)) fails Contradiction {}
}
