import partial_dates { Account, Age, Contradiction, PartialDate, Unit }
import ./helpers { between, exactly, listed }

fn in_year(year: Str) -> PartialDate { PartialDate(Account { year }) }

test "an age runs from the least to the greatest, in any unit" {
  (birth, death) = (in_year("1850"), between("1923-03-01", "1923-03-31"))
  expect "{birth.age_at(death, :years)}" == "72 to 73 years"
  expect "{birth.age_at(death, :months)}" == "866 to 878 months"
  expect "{birth.age_at(death, :weeks)}" == "3,765 to 3,821 weeks"
  expect "{birth.age_at(death, :days)}" == "26,357 to 26,751 days"
}

test "an age and a time between two weekdays go by their possible days" {
  birth = PartialDate(Account { year: "1850", month: "03", weekday: :friday })
  event = PartialDate(Account { year: "1850", month: "04", weekday: :monday })
  expect "{birth.age_at(event, :weeks)}" == "0 to 8 weeks"
  expect "{birth.days_until(event)}" == "from 3 days later to 59 days later"
}

test "asking for an age back may give a wider one" {
  death = between("1923-03-01", "1923-03-31")
  expect "{death.birth_if_aged(Age(72, :years)).age_at(death, :years)}" == "71 to 73 years"
}

test "only pairs whose birth is no later than their event count" {
  expect "{in_year("1850").age_at(in_year("1850"), :months)}" == "0 to 11 months"
  expect "{in_year("1850").age_at(in_year("1850"), :years)}" == "0 years"
  expect "{in_year("18?5").age_at(in_year("18?3"), :years)}" == "7 to 88 years"
  expect in_year("1850").age_at(between("1849-01-01", "1850-01-01"), :days) == Age(0, :days)
}

test "an event that's certainly before the birth is a contradiction" {
  expect in_year("1850").age_at(in_year("1849"), each(Unit.all)) fails Contradiction {}
}

test "someone born on 29 February is a year older on 1 March of a common year" {
  expect exactly("1896-02-29").age_at(exactly("1897-02-28"), :years) == Age(0, :years)
  expect exactly("1896-02-29").age_at(exactly("1897-03-01"), :years) == Age(1, :years)
}

test "the least age needn't come from the closest two days" {
  birth = PartialDate(Account { year: "1923", month: "?2", day: "01" })
  event = birth.event_at_age(Age.range(28, 30, :days)).combine(PartialDate(Account { day: "?1" }))
  expect listed(birth) == "1923-02-01 1923-12-01" and listed(event) == "1923-03-01 1923-12-31"
  expect birth.age_at(event, :months) == Age.range(0, 10, :months)
}
