// A limit is idle if it rules out no day of the calendar, as the end of "the 29th of February in
// 9996 or earlier" is. It would read as if a source gave it, so descriptions leave it out.

import time { Date, Year }
import ./facts { Fact }
import ./outline { days_fitting }
import ./phrases { Phrase, all_allow, names_no_season }

// Rewords the range that ends a description. `pattern` is what the phrases before it say.
pub fn without_idle_limits(said: [Phrase], pattern: [Fact]) -> List<Phrase> {
  require not said.is_empty()
  proved require is_pattern_then_limits(said, pattern)
  claim every date: Date { all_allow(result, date) == all_allow(said, date) }
  claim has_no_idle_limit(result)
  claim if names_no_season(said) { names_no_season(result) }

  if said.any(phrase => phrase is :year_form(_)) { return said }
  end = said.size - 1
  reworded = said[..end] + [opened(said[end], pattern)]
  prove every date: Date { others_allow(reworded, end, date) == all_hold(pattern, date) }
  reworded
}

fn opened(range: Phrase, pattern: [Fact]) -> Phrase {
  proved require is_closed_ending(range)
  claim every date: Date {
    if all_hold(pattern, date) { result.allows(date) == range.allows(date) }
  }

  claim if start_of(result) is some(first) { not is_idle_start(first, pattern) }
  claim if end_of(result) is some(last) { not is_idle_end(last, pattern) }

  match range {
    :in_years(first, last) => opened_years(first, last, pattern) else range
    :in_decade(first) => opened_years(first, first / 10 * 10 + 9, pattern) else range
    :bounds(first, last) | :stretches([(first, last)]) => {
      match (is_idle_start(first, pattern), is_idle_end(last, pattern)) {
        (true, true) => :in_any_year
        (true, false) => :not_after(last)
        (false, true) => :not_before(first)
        (false, false) => range
      }
    }
    else => range
  }
}

// Returns none if the range needs both its limits.
fn opened_years(first: Year, last: Year, pattern: [Fact]) -> Phrase? {
  start = Date { year: first, month: 1, day: 1 }
  end = Date { year: last, month: 12, day: 31 }
  match (is_idle_start(start, pattern), is_idle_end(end, pattern)) {
    (true, true) => :in_any_year
    (true, false) => :in_or_before(last)
    (false, true) => :in_or_after(first)
    (false, false) => none
  }
}

// This and `is_idle_end` search a year at a time, since even a rare pattern has a day within a few
// decades of each end of the calendar.
fn is_idle_start(first: Date, pattern: [Fact]) -> Bool {
  claim result == every date: Date {
    if all_hold(pattern, date) { first <= date }
  }

  for year in 0..first.year + 1 {
    invariant every date: Date {
      if all_hold(pattern, date) { year <= date.year }
    }

    fitting = days_fitting(year, year, pattern)
    if not fitting.is_empty() { return first <= Date.from_day_number(fitting.first()) }
  }

  true
}

fn is_idle_end(last: Date, pattern: [Fact]) -> Bool {
  claim result == every date: Date {
    if all_hold(pattern, date) { date <= last }
  }

  for year in reverse last.year..10_000 {
    invariant every date: Date {
      if all_hold(pattern, date) { date.year < year }
    }

    fitting = days_fitting(year, year, pattern)
    if not fitting.is_empty() { return Date.from_day_number(fitting.last()) <= last }
  }

  true
}

pub spec fn all_hold(pattern: [Fact], date: Date) -> Bool {
  every fact in pattern { fact.holds(date) }
}

// Whether only the last phrase has limits, and the others say the same as the pattern.
pub spec fn is_pattern_then_limits(said: [Phrase], pattern: [Fact]) -> Bool {
  gives_year_form(said)
    or (said.size > 0
      and (every at in 0..said.size - 1 { has_no_limits(said[at]) })
      and is_closed_ending(said[said.size - 1])
      and every date: Date {
        all_allow(said[..said.size - 1], date) == all_hold(pattern, date)
      })
}

pub spec fn has_no_limits(phrase: Phrase) -> Bool {
  start_of(phrase) is none and end_of(phrase) is none
}

// Whether the phrase can end a description that gives no year's form, and has yet to lose a limit.
pub spec fn is_closed_ending(phrase: Phrase) -> Bool {
  match phrase {
    :year_range(_, _) | :in_or_after(_) | :in_or_before(_) | :not_before(_) | :not_after(_) => false
    :in_decade(first) => first > 0 and first % 10 == 0
    else => true
  }
}

// A year's form keeps its limits, so those don't count.
pub spec fn has_no_idle_limit(said: [Phrase]) -> Bool {
  gives_year_form(said) or every at, phrase in said {
    (if start_of(phrase) is some(first) {
      any date: Date { date < first and others_allow(said, at, date) }
    })
      and (if end_of(phrase) is some(last) {
        any date: Date { last < date and others_allow(said, at, date) }
      })
  }
}

pub spec fn gives_year_form(said: [Phrase]) -> Bool {
  any phrase in said { phrase is :year_form(_) }
}

spec fn others_allow(said: [Phrase], left_out: Int, date: Date) -> Bool {
  every at, phrase in said { at == left_out or phrase.allows(date) }
}

// Only a range of years or of dates has a start or an end. A single year or a list has neither.
spec fn start_of(phrase: Phrase) -> Date? {
  match phrase {
    :in_years(year, _) | :year_range(year, _) | :in_decade(year) | :in_or_after(year) => Date {
      year,
      month: 1,
      day: 1,
    }
    :bounds(first, _) | :stretches([(first, _)]) | :not_before(first) => first
    else => none
  }
}

spec fn end_of(phrase: Phrase) -> Date? {
  match phrase {
    :in_years(_, year) | :year_range(_, year) | :in_or_before(year) => Date {
      year,
      month: 12,
      day: 31,
    }
    :in_decade(first) => Date { year: first / 10 * 10 + 9, month: 12, day: 31 }
    :bounds(_, last) | :stretches([(_, last)]) | :not_after(last) => last
    else => none
  }
}

pub proof fn pattern_then_ending(beginning: [Phrase], ending: [Phrase], pattern: [Fact]) {
  require every phrase in beginning { has_no_limits(phrase) }
  require is_pattern_then_limits(ending, [])
  require gives_year_form(ending)
    or every date: Date { all_allow(beginning, date) == all_hold(pattern, date) }
  claim is_pattern_then_limits(beginning + ending, pattern)

  if gives_year_form(ending) { return }
}
