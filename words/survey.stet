// Finds the years, the days of the year and the years' digits that occur in a set of days.

part survey_lemmas

import time { Date, Day, Month, Year }
import ../core/day_set { DaySet }
import ../core/digits { digit_at }
import ./facts { MonthDay }

// The years and the days of the year that occur in a set, in order.
pub data Survey { years: List<Year>, month_days: List<MonthDay> } where not years.is_empty()

pub fn Survey.months(self) -> List<Month> {
  claim every month: Month {
    result.has(month) == any seen in @month_days { seen.0 == month }
  }

  Set.of(@month_days.map(month_day => month_day.0)).keys()
}

pub fn Survey.days_of_month(self) -> List<Day> {
  claim every day: Day {
    result.has(day) == any seen in @month_days { seen.1 == day }
  }

  claim result.is_sorted()

  Set.of(@month_days.map(month_day => month_day.1)).keys().sorted()
}

pub fn Survey.of(days: DaySet) -> Survey {
  require not days.is_empty()
  claim every date: Date {
    if days.includes_date(date) {
      result.years.has(date.year) and result.month_days.has((date.month, date.day))
    }
  }

  claim every year in result.years {
    any date: Date { days.includes_date(date) and date.year == year }
  }

  claim every seen in result.month_days {
    any date: Date {
      days.includes_date(date) and date.month == seen.0 and date.day == seen.1
    }
  }

  var years: List<Year> = [Date.from_day_number(days.first()).year], occurs = [[false; 32]; 13]
  for at, run in days.runs {
    invariant every date: Date {
      if at > 0 and days.includes_date(date) and date.day_number() <= days.runs[at - 1].last {
        years.has(date.year) and occurs[date.month][date.day]
      }
    }

    invariant every year in years {
      any date: Date { days.includes_date(date) and date.year == year }
    }

    invariant marks_only(occurs, days)

    // Each pass takes the days that the run has in one month.
    var day: Int = run.first
    while day <= run.last {
      invariant every other: Date {
        if days.includes_date(other) and other.day_number() < day {
          years.has(other.year) and occurs[other.month][other.day]
        }
      }

      decreases run.last - day

      date = Date.from_day_number(day)
      last = last_in_month(date, run.last - day)
      prove every d in date.day..last + 1 { has_month_day(days, date.month, d) } by {
        month_day_occurs(days, Date { ..date, day: d })
      }

      mark(edit occurs[date.month], date.day, last)
      if years.last() != date.year { years.push(date.year) }
      day += last - date.day + 1
    }
  }

  Survey { years, month_days: marked(occurs) }
}

// Returns the day of the month that's `days` after the start, or the month's last if that's sooner.
fn last_in_month(start: Date, days: Size) -> Day {
  claim start.day <= result <= start.day + days
  claim every date: Date {
    (0 <= date.day_number() - start.day_number() <= result - start.day)
      == (date.year == start.year and date.month == start.month and start.day <= date.day <= result)
  }

  min(start.day + days, time.days_in_month(start.year, start.month))
}

fn mark(edit occurs: [Bool; 32], first: Day, last: Day) {
  claim every day in 0..32 { occurs[day] == ((old occurs)[day] or first <= day <= last) }

  for day in first..last + 1 { occurs[day] = true }
}

// Lists the days of the year that are marked, in order.
fn marked(occurs: [[Bool; 32]; 13]) -> List<MonthDay> {
  claim every seen: MonthDay { result.has(seen) == occurs[seen.0][seen.1] }

  var month_days = List<MonthDay>()
  for month in 1..13 {
    for day in 1..32 {
      if occurs[month][day] { month_days.push((month, day)) }
    }
  }

  month_days
}

// Writes the digits on which all the years agree, with a ? in each other place.
pub fn shared_digits(years: [Year]) -> Text {
  require not years.is_empty()
  claim are_shared_digits(result.bytes, years) and result.size == 4

  var form = ""
  for place in 0..4 {
    invariant form.size == place and are_shared_digits(form.bytes, years)

    digit = digits_of(years[0])[place]
    is_shared = years.all(year => digits_of(year)[place] == digit)
    if is_shared { form.push(u8('0' + digit)) } else { form.push(digits.unknown) }
  }

  form
}

pub spec fn are_shared_digits(form: [u8], years: [Year]) -> Bool {
  years.size > 0 and every place, c in form {
    if c == '?' {
      any year in years { digit_at(year, place) != digit_at(years[0], place) }
    } else {
      every year in years { c == '0' + digit_at(year, place) }
    }
  }
}

fn digits_of(year: Year) -> [Int; 4] { [year / 1000, year / 100 % 10, year / 10 % 10, year % 10] }
