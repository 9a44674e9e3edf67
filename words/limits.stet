// A limit is idle if it rules out no day of the calendar, as the end of "the 29th of February in
// 9996 or earlier" is. It would read as if a source gave it, so descriptions leave it out.

import time { Date }
import ./facts { Fact, all_hold }
import ./outline { days_fitting }
import ./phrases { Phrase, all_allow }

// This and `is_idle_end` search a year at a time, since even rare facts fit a day within a few
// decades of each end of the calendar.
pub fn is_idle_start(first: Date, facts: [Fact]) -> Bool {
  claim result == every date: Date {
    if all_hold(facts, date) { first <= date }
  }

  for year in 0..first.year + 1 {
    invariant every date: Date {
      if all_hold(facts, date) { year <= date.year }
    }

    fitting = days_fitting(year, year, facts)
    if not fitting.is_empty() { return first <= Date.from_day_number(fitting.first()) }
  }

  true
}

pub fn is_idle_end(last: Date, facts: [Fact]) -> Bool {
  claim result == every date: Date {
    if all_hold(facts, date) { date <= last }
  }

  for year in reverse last.year..10_000 {
    invariant every date: Date {
      if all_hold(facts, date) { date.year < year }
    }

    fitting = days_fitting(year, year, facts)
    if not fitting.is_empty() { return Date.from_day_number(fitting.last()) <= last }
  }

  true
}

pub spec fn has_no_limits(phrase: Phrase) -> Bool {
  start_limit(phrase) is none and end_limit(phrase) is none
}

pub spec fn has_no_idle_limit(phrases: [Phrase]) -> Bool { has_no_idle_limit_after([], phrases) }

// Whether each start and end rules out a day that the facts and the other phrases allow. A year's
// form keeps its limits, so those don't count.
pub spec fn has_no_idle_limit_after(facts: [Fact], phrases: [Phrase]) -> Bool {
  (any phrase in phrases { phrase is :year_form(_) }) or every at, phrase in phrases {
    (if start_limit(phrase) is some(first) {
      any date: Date {
        date < first and all_hold(facts, date) and others_allow(phrases, at, date)
      }
    })
      and (if end_limit(phrase) is some(last) {
        any date: Date {
          last < date and all_hold(facts, date) and others_allow(phrases, at, date)
        }
      })
  }
}

spec fn others_allow(phrases: [Phrase], left_out: Int, date: Date) -> Bool {
  every at, phrase in phrases { at == left_out or phrase.allows(date) }
}

// Only a range of years or of dates has a start or an end. A single year or a list has neither.
spec fn start_limit(phrase: Phrase) -> Date? {
  match phrase {
    :in_years(year, _) | :year_range(year, _) | :in_decade(year) | :in_or_after(year) => Date {
      year,
      month: 1,
      day: 1,
    }
    :bounds(first, _) | :stretches([(first, _)]) | :not_before(first) => first
    else => none
  }
}

spec fn end_limit(phrase: Phrase) -> Date? {
  match phrase {
    :in_years(_, year) | :year_range(_, year) | :in_or_before(year) => Date {
      year,
      month: 12,
      day: 31,
    }
    :in_decade(first) => Date { year: first / 10 * 10 + 9, month: 12, day: 31 }
    :bounds(_, last) | :stretches([(_, last)]) | :not_after(last) => last
    else => none
  }
}

// A limit that's needed after some facts is needed after the phrases that say them.
pub proof fn phrases_stand_for_facts(beginning: [Phrase], facts: [Fact], ending: [Phrase]) {
  require every phrase in beginning { has_no_limits(phrase) }
  require every date: Date { all_allow(beginning, date) == all_hold(facts, date) }
  claim if has_no_idle_limit_after(facts, ending) { has_no_idle_limit(beginning + ending) }
}
