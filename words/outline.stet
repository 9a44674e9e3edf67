// Decides what a description says. Only the possible days go into it, and not the accounts that
// they came from, whose words may no longer be true after a shift.

import time { Date, Day, Month, Year }
import ../core/account { Weekday }
import ../core/calendar
import ../core/day_set { DaySet }
import ../core/digits
import ../core/plain { is_plain }
import ./candidates
import ./facts { Fact, MonthDay, are_narrowest_first, are_of_different_kinds, leave_one_out }

// A range of years and some facts, which together allow the days in `fitting`.
pub type Outline {
  pub readonly first_year: Year,
  pub readonly last_year: Year,
  pub readonly facts: List<Fact>,
  pub readonly fitting: DaySet,
}
  // It never needs two facts of one kind, as one would imply the other.
  claim are_of_different_kinds(@facts)
  claim every fact in @facts { fact.is_within_years(@first_year, @last_year) }

pub spec fn Outline.allows(self, date: Date) -> Bool {
  @first_year <= date.year <= @last_year and every fact in @facts { fact.holds(date) }
}

// Each of these six returns what the outline's fact of that kind says, if it has one. The claims
// on the first three keep the proof of `days_and_months` quick, which an importer's release needs.
pub fn Outline.weekday(self) -> Weekday? {
  claim every date: Date {
    (if result is some(weekday) { date.weekday() == Int(weekday) + 1 }) == every fact in @facts {
      if fact is :weekday(_) { fact.holds(date) }
    }
  }

  for fact in @facts {
    if fact is :weekday(number) { return Weekday.all[number - 1] }
  }

  none
}

pub fn Outline.months(self) -> List<Month>? {
  claim every date: Date {
    (if result is some(months) { months.has(date.month) }) == every fact in @facts {
      if fact is :months(_) { fact.holds(date) }
    }
  }

  for fact in @facts {
    if fact is :months(months) { return months }
  }

  none
}

pub fn Outline.days_of_month(self) -> List<Day>? {
  claim every date: Date {
    (if result is some(days) { days.has(date.day) }) == every fact in @facts {
      if fact is :days_of_month(_) { fact.holds(date) }
    }
  }

  for fact in @facts {
    if fact is :days_of_month(days) { return days }
  }

  none
}

pub fn Outline.part_of_year(self) -> (MonthDay, MonthDay)? {
  for fact in @facts {
    if fact is :part_of_year(from, to) { return (from, to) }
  }

  none
}

pub fn Outline.year_digits(self) -> Text? {
  for fact in @facts {
    if fact is :year_digits(form) { return form }
  }

  none
}

pub fn Outline.between(self) -> (Date, Date)? {
  for fact in @facts {
    if fact is :between(first, last) { return (first, last) }
  }

  none
}

// Returns the facts that say the same of every year.
pub fn Outline.yearly_facts(self) -> List<Fact> {
  @facts.filter(fact => fact is not :year_digits(_) | :between(_, _))
}

pub proof fn Outline.allows_by_parts(self) {
  claim every date: Date {
    @allows(date)
      == (@first_year <= date.year <= @last_year
        and (every fact in @yearly_facts() { fact.holds(date) })
        and (if @year_digits() is some(form) { digits.could_spell(form.bytes, date.year) })
        and (if @between() is some((first, last)) { first <= date <= last }))
  }

  claim if @between() is some((first, last)) {
    @first_year <= first.year and last.year <= @last_year
  }
}

pub fn Outline.of(days: DaySet) -> Outline {
  require not days.is_empty()
  claim every date: Date {
    if days.includes_date(date) { result.allows(date) }
  }

  claim every date: Date { result.fitting.includes_date(date) == result.allows(date) }

  claim if is_plain(days) { result.fitting == days }

  first = Date.from_day_number(days.first())
  last = Date.from_day_number(days.last())

  proposed = candidates.of(days)
  var facts = proposed.filter(fact => is_true_of_all(fact, days))
  var fitting = days_fitting(first.year, last.year, facts)
  prove if is_plain(days) { fitting == days } by {
    prove every fact in proposed {
      if fact.holds_of_all(days) { facts.has(fact) }
    }

    prove every date: Date {
      if fitting.includes_date(date) { candidates.fits_the_true_ones(proposed, days, date) }
    }

    day_set.same_dates_same_runs(fitting, days)
  }

  // Leave out each fact that adds too little to the others.
  var at = 0
  while at < facts.size {
    // `fitting` is always just the days that the remaining facts allow.
    invariant every date: Date {
      fitting.includes_date(date)
        == (first.year <= date.year <= last.year and every fact in facts { fact.holds(date) })
    }

    invariant every fact in facts {
      fact.holds_of_all(days) and fact.is_within_years(first.year, last.year)
    }

    invariant if is_plain(days) { fitting == days }
    invariant are_narrowest_first(facts)
    invariant are_of_different_kinds(facts[..at])
    decreases (facts.size, facts.size - at)

    others = facts[..at] + facts[at + 1..]
    proof leave_one_out(facts, at)
    wider = days_fitting(first.year, last.year, others)

    // A second fact of one kind adds nothing to the first, so it's always left out.
    prove if any i in 0..at { facts[i].kind() == facts[at].kind() } { wider == fitting } by {
      day_set.same_dates_same_runs(wider, fitting)
    }

    if is_close_enough(wider, fitting, days) {
      // A fact that was kept may rule out too small a share, once more days are allowed.
      if wider != fitting { at = 0 }
      facts = others
      fitting = wider
    } else {
      at += 1
    }
  }

  Outline { first_year: first.year, last_year: last.year, facts, fitting }
}

// Words that can be exact have to stay exact. Where they can't be, a clause that rules out only a
// few days, such as each 29 February, just makes them harder to read.
fn is_close_enough(without_fact: DaySet, with_fact: DaySet, possible: DaySet) -> Bool {
  if with_fact == possible { return without_fact == possible }
  allowed = without_fact.count()
  allowed - allowed / 20 <= with_fact.count()
}

fn is_true_of_all(fact: Fact, days: DaySet) -> Bool {
  claim result == fact.holds_of_all(days)

  if days.is_empty() { return true }
  first = Date.from_day_number(days.first())
  last = Date.from_day_number(days.last())
  kept = days.intersection(days_fitting(first.year, last.year, [fact]))
  prove if fact.holds_of_all(days) { kept == days } by { day_set.same_dates_same_runs(kept, days) }
  kept == days
}

pub fn days_fitting(first_year: Year, last_year: Year, facts: [Fact]) -> DaySet {
  claim every date: Date {
    result.includes_date(date)
      == (first_year <= date.year <= last_year and every fact in facts { fact.holds(date) })
  }

  // Bounds narrow the search.
  var first = Date { year: first_year, month: 1, day: 1 }
  var last = Date { year: last_year, month: 12, day: 31 }
  for at, fact in facts {
    invariant every date: Date {
      (first <= date <= last)
        == (first_year <= date.year <= last_year and every i in 0..at {
          if facts[i] is :between(_, _) { facts[i].holds(date) }
        })
    }

    if fact is :between(from, to) {
      first = max(first, from)
      last = min(last, to)
    }
  }

  // A year's digits are tested once for each year, and the remaining facts ignore the year.
  calendar.days_where(
    first,
    last,
    year => facts.all(fact => if fact is :year_digits(form) {
      digits.fits(form, year)
    } else {
      true
    }),
    date => facts.all(fact => fact is :year_digits(_) | :between(_, _) or fact.holds(date)),
  )
}
