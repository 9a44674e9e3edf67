// A limit is idle if it's in the calendar's first or last year and rules out no day, as the start
// of "from 1 January 0000 to 1 June 1850" is. No source gave it, so a description shouldn't name
// it.

import time { Date }
import ./phrases { Phrase }

// A year's form keeps its limits, so those don't count.
pub spec fn has_no_idle_limit(said: [Phrase]) -> Bool {
  (any phrase in said { phrase is :year_form(_) }) or every at, phrase in said {
    (if start_of(phrase) is some(first) and first.year == 0 {
      any date: Date { date < first and others_allow(said, at, date) }
    })
      and (if end_of(phrase) is some(last) and last.year == 9999 {
        any date: Date { last < date and others_allow(said, at, date) }
      })
  }
}

spec fn others_allow(said: [Phrase], left_out: Int, date: Date) -> Bool {
  every at, phrase in said { at == left_out or phrase.allows(date) }
}

// Only a range of years or of dates has a start or an end. A single year or a list has neither.
spec fn start_of(phrase: Phrase) -> Date? {
  match phrase {
    :in_years(year, _) | :year_range(year, _) | :in_decade(year) => Date { year, month: 1, day: 1 }
    :bounds(first, _) | :stretches([(first, _)]) => first
    else => none
  }
}

spec fn end_of(phrase: Phrase) -> Date? {
  match phrase {
    :in_years(_, year) | :year_range(_, year) => Date { year, month: 12, day: 31 }
    :in_decade(first) => Date { year: first / 10 * 10 + 9, month: 12, day: 31 }
    :bounds(_, last) | :stretches([(_, last)]) => last
    else => none
  }
}
