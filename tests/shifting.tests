import partial_dates { Account, OutsideCalendar, PartialDate }
import ./calendar
import ./helpers { listed, on }
import ./model { Memory, Shift }

test "a shift keeps the gaps between possible days" {
  tuesdays = PartialDate(Account { year: "1923", month: "03", weekday: :tuesday })
  expect listed(tuesdays.plus_days(10)) == "1923-03-16 1923-03-23 1923-03-30 1923-04-06"
}

test "a shift across the end of February depends on the year" {
  date = PartialDate(Account { earliest_year: 1923, latest_year: 1924, month: "03", day: "01" })
  expect listed(date.plus_days(-1)) == "1923-02-28 1924-02-29"
}

test "a shift may reach either end of the calendar" {
  expect PartialDate(Account { year: "9998" }).plus_days(365).latest() == on("9999-12-31")
  expect PartialDate(Account { year: "0001" }).plus_days(-366).earliest() == on("0000-01-01")
}

test "a shift is refused if one possible day would leave the calendar" {
  expect PartialDate(Account { year: "9998" }).plus_days(366) fails OutsideCalendar {}
  expect PartialDate(Account { year: "0001" }).plus_days(-367) fails OutsideCalendar {}

  days = each(Int.min_value(), Int.max_value())
  expect PartialDate(Account { year: each("1923", "2023") })
    .plus_days(days) fails OutsideCalendar {}
}

test "a shift may cross the whole calendar, and go no further" {
  saturdays = PartialDate(Account { year: "0000", month: "01", weekday: :saturday })
  fridays = saturdays.plus_days(3_652_396)
  expect fridays.describe() == "a Friday in December 9999" and fridays.day_count() == 5
  expect saturdays.plus_days(3_652_397) fails OutsideCalendar {}
}

test "a refused shift says why" {
  expect PartialDate(Account { not_after: on("1850-06-01") }).plus_days(-1) fails OutsideCalendar {}
  expect "{OutsideCalendar {}}"
    == "a possible day would fall outside the years 0 to 9999; give the date a narrower outer range of years"
}

test "shifting agrees with the model, and can be undone" (memory: Memory, shift: Shift) {
  (date, days) = model.remembered_date_and_days(memory)
  wanted = model.days_of_shift(shift, memory)
  allowed = model.shift_within_calendar(wanted, days)
  if wanted != allowed { expect date.plus_days(wanted) fails OutsideCalendar {} }

  moved = date.plus_days(allowed)
  expect moved.possible_days() == calendar.dates_at(days.map(day => day + allowed))
  expect moved.plus_days(-allowed) == date
}
