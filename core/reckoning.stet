// Works out a birth, an event or an age from the other two.

import time { DayNumber }
import ./ages { Age, Unit }
import ./day_set { DaySet, Run }
import ./months

// Which of the two dates is being worked out from the other.
pub type Sought = birth | event

// Whether the day makes the age true with this day of the other date.
pub spec fn Sought.fits(self, day: Int, age: Age, known: Int) -> Bool {
  if self is :birth { age.holds(day, known) } else { age.holds(known, day) }
}

pub spec fn Sought.fits_any(self, day: Int, age: Age, given: DaySet) -> Bool {
  any known: Int { given.includes(known) and @fits(day, age, known) }
}

// Returns the days that fit the age, or none if one of them is outside the calendar.
pub fn days_sought(sought: Sought, age: Age, given: DaySet) -> DaySet? {
  claim (result is none) == any day: i128 {
    not day_set.is_in_calendar(day) and sought.fits_any(day, age, given)
  }

  claim if result is some(days) {
    every day: Int { days.includes(day) == sought.fits_any(day, age, given) }
  }

  var found = DaySet.empty()
  for run in given.runs {
    var next: Int = run.first
    while next <= run.last {
      decreases run.last - next

      known = first_piece(sought, age, Run { first: next, last: run.last })
      fitting = if sought is :birth { age.births(known) } else { age.events(known) }
      if fitting is some((first, last)) {
        found.extend(Run { first: try in_calendar(first), last: try in_calendar(last) })
      }

      next = known.last + 1
    }
  }

  found
}

// Returns as much of the run as can be worked on at once. A full age can leave gaps around the ends
// of months, so it takes those days one at a time.
fn first_piece(sought: Sought, age: Age, run: Run) -> Run {
  rest = age.remainder else return run
  alike = months.alike_after(if sought is :birth { run.first - rest.days } else { run.first })
  Run { first: run.first, last: min(run.first + alike, run.last) }
}

fn in_calendar(day: i128) -> DayNumber? { DayNumber.of(try Int.of(day)) }

// Returns the least and the greatest age, or none if every event comes before every birth.
pub fn age_range(births: DaySet, events: DaySet, unit: Unit) -> Age? {
  proved require not births.is_empty() and not events.is_empty()
  claim (result is none) == (events.last() < births.first())
  claim if result is some(age) {
    age.unit == unit
      and age.remainder is none
      and can_happen(age.least, unit, births, events)
      and can_happen(age.greatest, unit, births, events)
      and every count: Int {
        if can_happen(count, unit, births, events) { age.least <= count <= age.greatest }
      }
  }

  if events.last() < births.first() { return none }
  greatest = unit.completed(births.first(), events.last())

  // The closest two days needn't give the least, since 28 days may complete a month where 30 don't.
  var least = greatest
  for run in events.runs {
    birth = births.last_up_to(run.last) else continue
    least = min(least, unit.completed(birth, max(birth, run.first)))
  }

  Age.counted(least, greatest, unit)
}

// Whether some birth, and some event that's no earlier, have just this many units between them.
pub spec fn can_happen(count: Int, unit: Unit, births: DaySet, events: DaySet) -> Bool {
  any birth: DayNumber {
    any event: DayNumber {
      births.includes(birth)
        and events.includes(event)
        and birth <= event
        and unit.completion(birth, count) <= event < unit.completion(birth, count + 1)
    }
  }
}
