// The kinds of thing that a description can say about a day, and which are worth saying of a set.

import time { Date, Day, Month, Year }
import ../core/day_set { DaySet }
import ../core/digits

pub type MonthDay = (Month, Day)
pub type WeekdayNumber = Int where 1 <= it <= 7

// Each range includes both its ends, and each list is in order.
pub type Fact =
  | weekday(WeekdayNumber)
  | months(List<Month>)
  | days_of_month(List<Day>)
  | part_of_year(MonthDay, MonthDay)  // This may run across New Year.
  | year_digits(Text)
  | between(Date, Date)

pub fn Fact.holds(self, date: Date) -> Bool {
  match self {
    :weekday(number) => date.weekday() == number
    :months(months) => months.has(date.month)
    :days_of_month(days) => days.has(date.day)
    :part_of_year(from, to) => {
      day = (date.month, date.day)
      if from <= to { from <= day <= to } else { from <= day or day <= to }
    }
    :year_digits(pattern) => digits.fits(pattern, date.year)
    :between(first, last) => first <= date <= last
  }
}

pub spec fn Fact.kind(self) -> Int {
  match self {
    :weekday(_) => 0
    :months(_) => 1
    :days_of_month(_) => 2
    :part_of_year(_, _) => 3
    :year_digits(_) => 4
    :between(_, _) => 5
  }
}

pub spec fn are_of_different_kinds(said: [Fact]) -> Bool {
  every j in 0..said.size {
    every i in 0..j { said[i].kind() != said[j].kind() }
  }
}

// Whether each fact implies any later one of its kind.
pub spec fn are_narrowest_first(said: [Fact]) -> Bool {
  every j in 0..said.size {
    every i in 0..j {
      if said[i].kind() == said[j].kind() { said[i].implies(said[j]) }
    }
  }
}

pub spec fn Fact.implies(self, other: Fact) -> Bool {
  every date: Date {
    if @holds(date) { other.holds(date) }
  }
}

pub spec fn Fact.is_within_years(self, first_year: Int, last_year: Int) -> Bool {
  if self is :between(first, last) { first_year <= first.year and last.year <= last_year }
}

// Proposes facts that fit these days closely, beginning with those that are the clumsiest to say.
// They needn't be true, since `outline` checks each one.
pub fn candidates(days: DaySet) -> List<Fact> {
  proved require not days.is_empty()
  claim are_narrowest_first(result)
  claim every fact in result {
    fact.is_within_years(
      Date.from_day_number(days.first()).year,
      Date.from_day_number(days.last()).year,
    )
  }

  first = Date.from_day_number(days.first())
  last = Date.from_day_number(days.last())
  seen = survey(days)
  days_of_month = Set.of(seen.month_days.map(month_day => month_day.1)).keys().sorted()
  lowest = days_of_month.first() else panic("there's a possible day")
  highest = days_of_month.last() else panic("there's a possible day")

  // A weekday leaves holes among the days of the month, which the unbroken range reads better
  // without.
  day_range = days_from(lowest, highest)
  prove every day in days_of_month { lowest <= day <= highest }
  prove Fact.days_of_month(days_of_month).implies(:days_of_month(day_range))

  [
    :days_of_month(days_of_month),
    :year_digits(shared_digits(seen.years)),
    :between(first, last),
    shortest_part_of_year(seen.month_days),
    :days_of_month(day_range),
    :months(Set.of(seen.month_days.map(month_day => month_day.0)).keys()),
    :weekday(first.weekday()),
  ]
}

fn days_from(first: Day, last: Day) -> List<Day> {
  claim every day: Day { result.has(day) == (first <= day <= last) }

  var days = List<Day>()
  for day in first..last + 1 { days.push(day) }
  days
}

// The years and the days of the year that occur in a set, in order.
type Survey { years: List<Year>, month_days: List<MonthDay> }

fn survey(days: DaySet) -> Survey {
  var years = List<Year>(), occurs = [[false; 32]; 13]
  for run in days.runs {
    for day in run.first..=run.last {
      date = Date.from_day_number(day)
      occurs[date.month][date.day] = true
      if years.last() != date.year { years.push(date.year) }
    }
  }

  var month_days = List<MonthDay>()
  for month in 1..=12 {
    for day in 1..=31 {
      if occurs[month][day] { month_days.push((month, day)) }
    }
  }

  Survey { years, month_days }
}

// Writes the digits on which all the years agree, with a ? in each other place.
fn shared_digits(years: [Year]) -> Text {
  first = years.first() else panic("there's a possible day")
  var pattern = ""
  for place in 0..4 {
    digit = digits_of(first)[place]
    is_shared = years.all(year => digits_of(year)[place] == digit)
    if is_shared { pattern.add_int(digit) } else { pattern.push(digits.unknown) }
  }

  pattern
}

fn digits_of(year: Year) -> [Int; 4] { [year / 1000, year / 100 % 10, year / 10 % 10, year % 10] }

// The year is a circle, so the shortest part that has all these days leaves out their widest gap.
fn shortest_part_of_year(month_days: [MonthDay]) -> Fact {
  claim result is :part_of_year(_, _)

  var from = month_days.first() else panic("there's a possible day")
  var to = month_days.last() else panic("there's a possible day")
  var widest_gap = place_in_year(from) + 366 - place_in_year(to)
  for at in 1..month_days.size {
    gap = place_in_year(month_days[at]) - place_in_year(month_days[at - 1])
    if gap > widest_gap {
      widest_gap = gap
      from = month_days[at]
      to = month_days[at - 1]
    }
  }

  :part_of_year(from, to)
}

fn place_in_year(month_day: MonthDay) -> Int {
  date = Date.of(2000, month_day.0, month_day.1) else panic("a leap year has every day")
  date.day_of_year()
}
