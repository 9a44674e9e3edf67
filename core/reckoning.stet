// Works out a birth, an event or an age from the other two.

import time { DayNumber }
import ./ages { Age }
import ./day_set { DaySet, Run }

// Which of the two dates is being worked out from the other.
pub type Sought = birth | event

// Whether the day makes the age true with this day of the other date.
pub spec fn Sought.fits(self, day: Int, age: Age, known: Int) -> Bool {
  if self is :birth { age.holds(day, known) } else { age.holds(known, day) }
}

pub spec fn Sought.fits_any(self, day: Int, age: Age, given: DaySet) -> Bool {
  any known: Int { given.includes(known) and @fits(day, age, known) }
}

// Returns the days that fit the age, or none if one of them is outside the calendar.
pub fn days_sought(sought: Sought, age: Age, given: DaySet) -> DaySet? {
  claim (result is none) == any day: i128 {
    not day_set.is_in_calendar(day) and sought.fits_any(day, age, given)
  }

  claim if result is some(days) {
    every day: Int { days.includes(day) == sought.fits_any(day, age, given) }
  }

  var found = DaySet.empty()
  for run in given.runs {
    var next: Int = run.first
    while next <= run.last {
      decreases run.last - next

      // A full age can leave gaps around the ends of months, so it takes one day at a time.
      known = Run { first: next, last: if age.remainder is none { run.last } else { next } }
      (first, last) = if sought is :birth { age.births(known) } else { age.events(known) }
      if first <= last {
        found.extend(Run { first: try in_calendar(first), last: try in_calendar(last) })
      }

      next = known.last + 1
    }
  }

  found
}

fn in_calendar(day: i128) -> DayNumber? { DayNumber.of(try Int.of(day)) }
