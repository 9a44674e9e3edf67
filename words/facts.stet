// The kinds of thing that a description can say about a day.

part facts_lemmas

import time { Date, Day, Month }
import ../core/day_set { DaySet }
import ../core/digits

pub type MonthDay = (Month, Day)
pub type WeekdayNumber = Int where 1 <= it <= 7

// Each range includes both its ends, and each list is in order.
pub type Fact =
  | weekday(WeekdayNumber)
  | months(List<Month>)
  | days_of_month(List<Day>)
  | part_of_year(MonthDay, MonthDay)  // This may run across New Year.
  | year_digits(Text)
  | between(Date, Date)

pub fn Fact.holds(self, date: Date) -> Bool {
  match self {
    :weekday(number) => date.weekday() == number
    :months(months) => months.has(date.month)
    :days_of_month(days) => days.has(date.day)
    :part_of_year(from, to) => {
      day = (date.month, date.day)
      if from <= to { from <= day <= to } else { from <= day or day <= to }
    }
    :year_digits(form) => digits.fits(form, date.year)
    :between(first, last) => first <= date <= last
  }
}

pub spec fn all_hold(facts: [Fact], date: Date) -> Bool {
  every fact in facts { fact.holds(date) }
}

pub spec fn Fact.holds_of_all(self, days: DaySet) -> Bool {
  every date: Date {
    if days.includes_date(date) { @holds(date) }
  }
}

pub spec fn Fact.kind(self) -> Int {
  match self {
    :weekday(_) => 0
    :months(_) => 1
    :days_of_month(_) => 2
    :part_of_year(_, _) => 3
    :year_digits(_) => 4
    :between(_, _) => 5
  }
}

pub spec fn are_of_different_kinds(facts: [Fact]) -> Bool {
  every j in 0..facts.size {
    every i in 0..j { facts[i].kind() != facts[j].kind() }
  }
}

// Whether each fact implies any later one of its kind.
pub spec fn are_narrowest_first(facts: [Fact]) -> Bool {
  every j in 0..facts.size {
    every i in 0..j {
      if facts[i].kind() == facts[j].kind() { facts[i].implies(facts[j]) }
    }
  }
}

pub spec fn Fact.implies(self, other: Fact) -> Bool {
  every date: Date {
    if @holds(date) { other.holds(date) }
  }
}

// A description gives its bounds in place of its range of years, so they mustn't reach outside it.
pub spec fn Fact.is_within_years(self, first_year: Int, last_year: Int) -> Bool {
  if self is :between(first, last) { first_year <= first.year and last.year <= last_year }
}
