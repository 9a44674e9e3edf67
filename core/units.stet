// The units that an age is counted in.

part units_lemmas

import time { DayNumber }
import ./months as month_counting { completion, months_between }

// A unit's size is in months, or else in days.
pub table Unit | noun: Str | size: Int | is_in_months: Bool {
  years        | "year"    | 12        | true
  months       | "month"   | 1         | true
  weeks        | "week"    | 7         | false
  days         | "day"     | 1         | false
}

// The day on which someone completes this many units.
pub spec fn Unit.completion(self, birth: Int, count: Int) -> Int {
  match self {
    :years => completion(birth, 12 * count)
    :months => completion(birth, count)
    :weeks => birth + 7 * count
    :days => birth + count
  }
}

// Whether someone has completed just this many units on the day of the event.
pub spec fn Unit.counts(self, count: Int, birth: Int, event: Int) -> Bool {
  birth <= event and @completion(birth, count) <= event < @completion(birth, count + 1)
}

// Returns how many units are completed by the event.
internal fn Unit.completed(self, birth: DayNumber, event: DayNumber) -> Int {
  proved require birth <= event
  claim result >= 0 and @counts(result, birth, event)

  if not @is_in_months { return (event - birth) / @size }
  months = months_between(birth, event)
  count = months / @size
  proof units_rise(:months, birth, count * @size, birth, months)
  proof units_rise(:months, birth, months + 1, birth, (count + 1) * @size)
  count
}
