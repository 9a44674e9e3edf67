// Finds the days of the calendar that pass a test.

import time { Date, DayNumber, Year }
import ./day_set { DaySet, Run }

// Returns the days from `first` to `last` that pass both tests. Years have a test of their own, so
// that one which can't match is skipped whole.
pub fn days_where(
  first: Date,
  last: Date,
  keeps_year: pure fn(Year) -> Bool,
  keeps: pure fn(Date) -> Bool,
) -> DaySet {
  claim every date: Date {
    result.includes(date.day_number())
      == (first <= date <= last and keeps_year(date.year) and keeps(date))
  }

  var found = DaySet.empty()
  var day: Int = first.day_number()
  while day <= last.day_number() {
    invariant day >= first.day_number()
    invariant every other: Int {
      if found.includes(other) { other < day }
    }

    invariant every other: Date {
      found.includes(other.day_number())
        == (first <= other <= last
          and other.day_number() < day
          and keeps_year(other.year)
          and keeps(other))
    }

    decreases last.day_number() - day

    date = Date.from_day_number(day)
    proof time.date_round_trip_from_day(day)
    if keeps_year(date.year) {
      prove every other: Date {
        if other.day_number() == day { other == date }
      } by {
        time.epoch_day_round_trip(other)
      }

      if keeps(date) { found.append(Run { first: day, last: day }) }
      day += 1
    } else {
      year_end = Date { year: date.year, month: 12, day: 31 }
      proof time.epoch_day_is_monotonic(year_end, date)
      prove every other: Date {
        if date <= other <= year_end { other.year == date.year }
      } by {
        time.epoch_day_is_monotonic(other, date)
        time.epoch_day_is_monotonic(year_end, other)
      }

      day = year_end.day_number() + 1
    }
  }

  found
}
