// Finds the days of the calendar that pass a test.

import time { Date, DayNumber, Month, Year }
import ./day_set { DaySet, Run }

// Returns the days from `first` to `last` that pass both tests. `keeps` may only go by a date's
// month, day and weekday. That lets it be tried on one year of each kind, and not on every day.
pub fn days_where(
  first: Date,
  last: Date,
  keeps_year: pure fn(Year) -> Bool,
  keeps: pure fn(Date) -> Bool,
) -> DaySet {
  proved require ignores_the_year(keeps)
  claim every date: Date {
    result.includes_date(date) == (first <= date <= last and keeps_year(date.year) and keeps(date))
  }

  var found = DaySet.empty(), days_by_kind = Map<YearKind, DaySet>()
  for year in first.year..last.year + 1 {
    invariant every kind, kept_days in days_by_kind { are_days_kept_in(kind, kept_days, keeps) }
    invariant every date: Date {
      found.includes_date(date)
        == (first <= date <= last and date.year < year and keeps_year(date.year) and keeps(date))
    }

    if not keeps_year(year) { continue }
    kind = kind_of(year)
    kept_days = days_by_kind.get_or_insert_by(kind, () => days_kept_in(year, keeps))
    prove are_days_kept_in(kind, kept_days, keeps)
    prove every day: DayNumber {
      if found.includes(day) { day < new_years_day(year) }
    } by {
      time.date_round_trip_from_day(day)
    }

    found.append_shifted(kept_days, new_years_day(year), first.day_number(), last.day_number())
  }

  found
}

// Returns the days of these years that lie in a season from December to February, either of whose
// two years passes the test.
pub fn new_year_seasons(
  first_year: Year,
  last_year: Year,
  keeps_year: pure fn(Year) -> Bool,
) -> DaySet {
  claim every date: Date {
    result.includes_date(date)
      == (first_year <= date.year <= last_year and is_in_kept_season(date, keeps_year))
  }

  var found = DaySet.empty()
  for year in first_year..last_year + 1 {
    invariant every date: Date {
      found.includes_date(date)
        == (first_year <= date.year < year and is_in_kept_season(date, keeps_year))
    }

    prove every day: DayNumber {
      if found.includes(day) { day < new_years_day(year) }
    } by {
      time.date_round_trip_from_day(day)
    }

    is_kept = keeps_year(year)
    if is_kept or (year > 0 and keeps_year(year - 1)) {
      (first, last) = whole_months(year, 1, 2)
      found.append_between(first, last)
    }

    if is_kept or (year < 9999 and keeps_year(year + 1)) {
      (first, last) = whole_months(year, 12, 12)
      found.append_between(first, last)
    }
  }

  found
}

spec fn is_in_kept_season(date: Date, keeps_year: fn(Year) -> Bool) -> Bool {
  match date.month {
    1 | 2 => keeps_year(date.year) or (date.year > 0 and keeps_year(date.year - 1))
    12 => keeps_year(date.year) or (date.year < 9999 and keeps_year(date.year + 1))
    else => false
  }
}

// Returns the first day of the first month, and the last day of the last.
fn whole_months(year: Year, first: Month, last: Month) -> (DayNumber, DayNumber) {
  claim every date: Date {
    (result.0 <= date.day_number() <= result.1)
      == (date.year == year and first <= date.month <= last)
  }

  (
    Date { year, month: first, day: 1 }.day_number(),
    Date { year, month: last, day: time.days_in_month(year, last) }.day_number(),
  )
}

spec fn ignores_the_year(keeps: fn(Date) -> Bool) -> Bool {
  every a: Date {
    every b: Date {
      if a.month == b.month and a.day == b.day and a.weekday() == b.weekday() {
        keeps(a) == keeps(b)
      }
    }
  }
}

// There are 14 kinds of year, and those of one kind have the same calendar.
data YearKind { length: Int, first_weekday: Int }

fn kind_of(year: Year) -> YearKind {
  YearKind {
    length: Date { year, month: 12, day: 31 }.day_of_year(),
    first_weekday: Date { year, month: 1, day: 1 }.weekday(),
  }
}

fn new_years_day(year: Year) -> DayNumber { Date { year, month: 1, day: 1 }.day_number() }

// Returns the days of a year that pass the test, counting 1 January as day 0.
fn days_kept_in(year: Year, keeps: pure fn(Date) -> Bool) -> DaySet {
  proved require ignores_the_year(keeps)
  claim are_days_kept_in(kind_of(year), result, keeps)

  var kept_days = DaySet.empty()
  start = new_years_day(year)
  end = Date { year, month: 12, day: 31 }.day_number()
  for day in 0..366 {
    invariant every other: Int {
      kept_days.includes(other)
        == (0 <= other < day
          and start + other <= end
          and keeps(Date.from_day_number(start + other)))
    }

    if start + day <= end and keeps(Date.from_day_number(start + day)) {
      kept_days.append(Run { first: day, last: day })
    }
  }

  prove every date: Date {
    if kind_of(date.year) == kind_of(year) {
      kept_days.includes(date.day_number() - new_years_day(date.year)) == keeps(date)
    }
  } by {
    years_of_a_kind_agree(date, year)
  }

  kept_days
}

spec fn are_days_kept_in(kind: YearKind, kept_days: DaySet, keeps: fn(Date) -> Bool) -> Bool {
  (every day: Int {
    if kept_days.includes(day) { 0 <= day < kind.length }
  })
    and every date: Date {
      if kind_of(date.year) == kind {
        kept_days.includes(date.day_number() - new_years_day(date.year)) == keeps(date)
      }
    }
}

proof fn years_of_a_kind_agree(date: Date, year: Year) {
  require kind_of(date.year) == kind_of(year)

  spec day = date.day_number() - new_years_day(date.year)
  claim 0 <= day < kind_of(year).length
  claim Date.from_day_number(new_years_day(year) + day).month == date.month
  claim Date.from_day_number(new_years_day(year) + day).day == date.day
  claim Date.from_day_number(new_years_day(year) + day).weekday() == date.weekday()

  twin = Date { year, month: date.month, day: date.day }
  prove twin.day_number() == new_years_day(year) + day
}
