// The kinds of thing that a description can say about a day, and which are worth saying of a set.

part facts_lemmas

import time { Date, Day, DayNumber, Month, Year }
import ../core/day_set { DaySet }
import ../core/digits { agrees_by_place, digit_at }
import ../core/plain { has, resembles }

pub type MonthDay = (Month, Day)
pub type WeekdayNumber = Int where 1 <= it <= 7

// Each range includes both its ends, and each list is in order.
pub type Fact =
  | weekday(WeekdayNumber)
  | months(List<Month>)
  | days_of_month(List<Day>)
  | part_of_year(MonthDay, MonthDay)  // This may run across New Year.
  | year_digits(Text)
  | between(Date, Date)

pub fn Fact.holds(self, date: Date) -> Bool {
  match self {
    :weekday(number) => date.weekday() == number
    :months(months) => months.has(date.month)
    :days_of_month(days) => days.has(date.day)
    :part_of_year(from, to) => {
      day = (date.month, date.day)
      if from <= to { from <= day <= to } else { from <= day or day <= to }
    }
    :year_digits(pattern) => digits.fits(pattern, date.year)
    :between(first, last) => first <= date <= last
  }
}

pub spec fn Fact.holds_of_all(self, days: DaySet) -> Bool {
  every date: Date {
    if has(days, date) { @holds(date) }
  }
}

// Whether the date fits each of these facts that's true of the whole set.
pub spec fn fits_the_true_ones(said: [Fact], days: DaySet, date: Date) -> Bool {
  every fact in said {
    if fact.holds_of_all(days) { fact.holds(date) }
  }
}

pub spec fn Fact.kind(self) -> Int {
  match self {
    :weekday(_) => 0
    :months(_) => 1
    :days_of_month(_) => 2
    :part_of_year(_, _) => 3
    :year_digits(_) => 4
    :between(_, _) => 5
  }
}

pub spec fn are_of_different_kinds(said: [Fact]) -> Bool {
  every j in 0..said.size {
    every i in 0..j { said[i].kind() != said[j].kind() }
  }
}

// Whether each fact implies any later one of its kind.
pub spec fn are_narrowest_first(said: [Fact]) -> Bool {
  every j in 0..said.size {
    every i in 0..j {
      if said[i].kind() == said[j].kind() { said[i].implies(said[j]) }
    }
  }
}

pub spec fn Fact.implies(self, other: Fact) -> Bool {
  every date: Date {
    if @holds(date) { other.holds(date) }
  }
}

// A description gives its bounds in place of its range of years, so they mustn't reach outside it.
pub spec fn Fact.is_within_years(self, first_year: Int, last_year: Int) -> Bool {
  if self is :between(first, last) { first_year <= first.year and last.year <= last_year }
}

// Proposes facts that fit these days closely, beginning with those that are the clumsiest to say.
// They needn't all be true, since `outline` checks each one.
pub fn candidates(days: DaySet) -> List<Fact> {
  require not days.is_empty()
  claim every date: Date {
    if fits_the_true_ones(result, days, date) { resembles(date, days) }
  }

  claim are_narrowest_first(result)
  claim every fact in result {
    fact.is_within_years(
      Date.from_day_number(days.first()).year,
      Date.from_day_number(days.last()).year,
    )
  }

  first = Date.from_day_number(days.first())
  last = Date.from_day_number(days.last())
  seen = survey(days)
  days_of_month = seen.days_of_month()

  // A weekday leaves holes among the days of the month, which the unbroken range reads better
  // without.
  day_range = without_holes(days_of_month)
  prove Fact.days_of_month(days_of_month).implies(:days_of_month(day_range))

  months = seen.months()
  pattern = shared_digits(seen.years)
  prove every day in days_of_month {
    any date: Date { has(days, date) and date.day == day }
  } by {
    prove any month_day in seen.month_days { month_day.1 == day }
  }

  proof resembles_by_parts(days, first, last, seen.years, pattern, months, days_of_month)
  [
    :days_of_month(days_of_month),
    :year_digits(pattern),
    :between(first, last),
    shortest_part_of_year(seen.month_days),
    :days_of_month(day_range),
    :months(months),
    :weekday(first.weekday()),
  ]
}

// Returns every day from the first of these to the last.
fn without_holes(days: [Day]) -> List<Day> {
  claim every day: Day {
    result.has(day) == (not days.is_empty() and days[0] <= day <= days[days.size - 1])
  }

  if days.is_empty() { return [] }
  var filled = List<Day>()
  for day in days[0]..days[days.size - 1] + 1 { filled.push(day) }
  filled
}

// The years and the days of the year that occur in a set, in order.
type Survey { years: List<Year>, month_days: List<MonthDay> } where not years.is_empty()

fn Survey.months(self) -> List<Month> {
  claim every month: Month {
    result.has(month) == any seen in @month_days { seen.0 == month }
  }

  Set.of(@month_days.map(month_day => month_day.0)).keys()
}

fn Survey.days_of_month(self) -> List<Day> {
  claim every day: Day {
    result.has(day) == any seen in @month_days { seen.1 == day }
  }

  claim result.is_sorted()

  Set.of(@month_days.map(month_day => month_day.1)).keys().sorted()
}

fn survey(days: DaySet) -> Survey {
  require not days.is_empty()
  claim every date: Date {
    if has(days, date) {
      result.years.has(date.year) and result.month_days.has((date.month, date.day))
    }
  }

  claim every year in result.years {
    any date: Date { has(days, date) and date.year == year }
  }

  claim every seen in result.month_days {
    any date: Date {
      has(days, date) and date.month == seen.0 and date.day == seen.1
    }
  }

  var years: List<Year> = [Date.from_day_number(days.first()).year], occurs = [[false; 32]; 13]
  for at, run in days.runs {
    invariant every date: Date {
      if at > 0 and has(days, date) and date.day_number() <= days.runs[at - 1].last {
        years.has(date.year) and occurs[date.month][date.day]
      }
    }

    invariant every year in years {
      any date: Date { has(days, date) and date.year == year }
    }

    invariant marks_only(occurs, days)

    // Each pass takes the days that the run has in one month.
    var day: Int = run.first
    while day <= run.last {
      invariant every other: Date {
        if has(days, other) and other.day_number() < day {
          years.has(other.year) and occurs[other.month][other.day]
        }
      }

      decreases run.last - day

      date = Date.from_day_number(day)
      last = last_in_month(date, run.last - day)
      prove every d in date.day..last + 1 { has_month_day(days, date.month, d) } by {
        month_day_occurs(days, Date { ..date, day: d })
      }

      mark(edit occurs[date.month], date.day, last)
      if years.last() != date.year { years.push(date.year) }
      day += last - date.day + 1
    }
  }

  Survey { years, month_days: marked(occurs) }
}

spec fn marks_only(occurs: [[Bool; 32]; 13], days: DaySet) -> Bool {
  every month in 1..13 {
    every day in 1..32 {
      if occurs[month][day] { has_month_day(days, month, day) }
    }
  }
}

spec fn has_month_day(days: DaySet, month: Int, day: Int) -> Bool {
  opaque

  any date: Date { has(days, date) and date.month == month and date.day == day }
}

proof fn month_day_occurs(days: DaySet, date: Date) {
  require has(days, date)
  claim has_month_day(days, date.month, date.day)
}

// Returns the day of the month that's `days` after the start, or the month's last if that's sooner.
fn last_in_month(start: Date, days: Size) -> Day {
  claim start.day <= result <= start.day + days
  claim every date: Date {
    (0 <= date.day_number() - start.day_number() <= result - start.day)
      == (date.year == start.year and date.month == start.month and start.day <= date.day <= result)
  }

  min(start.day + days, time.days_in_month(start.year, start.month))
}

fn mark(edit occurs: [Bool; 32], first: Day, last: Day) {
  claim every day in 0..32 { occurs[day] == ((old occurs)[day] or first <= day <= last) }

  for day in first..last + 1 { occurs[day] = true }
}

// Lists the days of the year that are marked, in order.
fn marked(occurs: [[Bool; 32]; 13]) -> List<MonthDay> {
  claim every seen: MonthDay { result.has(seen) == occurs[seen.0][seen.1] }

  var month_days = List<MonthDay>()
  for month in 1..13 {
    for day in 1..32 {
      if occurs[month][day] { month_days.push((month, day)) }
    }
  }

  month_days
}

// Writes the digits on which all the years agree, with a ? in each other place.
fn shared_digits(years: [Year]) -> Text {
  require not years.is_empty()
  claim are_shared_digits(result.bytes, years) and result.size == 4

  var pattern = ""
  for place in 0..4 {
    invariant pattern.size == place and are_shared_digits(pattern.bytes, years)

    digit = digits_of(years[0])[place]
    is_shared = years.all(year => digits_of(year)[place] == digit)
    if is_shared { pattern.push(u8('0' + digit)) } else { pattern.push(digits.unknown) }
  }

  pattern
}

spec fn are_shared_digits(pattern: [u8], years: [Year]) -> Bool {
  years.size > 0 and every place, c in pattern {
    if c == '?' {
      any year in years { digit_at(year, place) != digit_at(years[0], place) }
    } else {
      every year in years { c == '0' + digit_at(year, place) }
    }
  }
}

fn digits_of(year: Year) -> [Int; 4] { [year / 1000, year / 100 % 10, year / 10 % 10, year % 10] }

// The year is a circle, so the shortest part that has all these days leaves out their widest gap.
// With no days there are no gaps between them, and it's the whole year.
fn shortest_part_of_year(month_days: [MonthDay]) -> Fact {
  claim result is :part_of_year(_, _)

  if month_days.is_empty() { return :part_of_year((1, 1), (12, 31)) }
  var from = month_days[0], to = month_days[month_days.size - 1]
  var widest_gap = place_in_year(from) + 366 - place_in_year(to)
  for at in 1..month_days.size {
    gap = place_in_year(month_days[at]) - place_in_year(month_days[at - 1])
    if gap > widest_gap {
      widest_gap = gap
      from = month_days[at]
      to = month_days[at - 1]
    }
  }

  :part_of_year(from, to)
}

// Numbers the days of a leap year, so that each is one more than the day before.
fn place_in_year(month_day: MonthDay) -> Int {
  Date { year: 2000, month: month_day.0, day: 1 }.day_number() + month_day.1
}
