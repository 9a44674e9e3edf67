// Works out a birth, an event or an age from the other two.

part reckoning_lemmas

import time { Date, DayNumber }
import ./ages { Age }
import ./day_set { DaySet, Run, first_day }
import ./full_ages { Piece }
import ./units { Unit }

// Which of the two dates is being worked out from the other.
pub type Sought = birth | event

// Whether the day makes the age true with this day of the other date.
pub spec fn Sought.fits(self, day: Int, age: Age, known: Int) -> Bool {
  opaque

  if self is :birth { age.holds(day, known) } else { age.holds(known, day) }
}

pub spec fn Sought.fits_any(self, day: Int, age: Age, given: DaySet) -> Bool {
  any known: Date {
    given.includes_date(known) and @fits(day, age, known.day_number())
  }
}

// Returns the days that fit the age, or none if one of them is outside the calendar.
pub fn days_sought(sought: Sought, age: Age, given: DaySet) -> DaySet? {
  claim (result is none) == any day: i128 {
    not day_set.is_in_calendar(day) and sought.fits_any(day, age, given)
  }

  claim if result is some(days) {
    every day: Int { days.includes(day) == sought.fits_any(day, age, given) }
  }

  proof dates_or_their_numbers(sought, age, given)
  kind = age.kind()
  var found = DaySet.empty()
  for at, run in given.runs {
    invariant has_all_so_far(
      found,
      sought,
      age,
      given,
      if at == 0 { first_day } else { given.runs[at - 1].last + 1 },
    )

    match kind {
      :range(range) => {
        (first, last) = if sought is :birth { range.births(run) } else { range.events(run) }
        proof fitting_days_can_be_added(found, sought, age, given, run, first, last)
        found.append_between(try in_calendar(first), try in_calendar(last))
      }
      :full(full) => {
        var next: Int = run.first
        while next <= run.last {
          invariant has_all_so_far(found, sought, age, given, next)
          decreases run.last - next

          rest = Run { first: next, last: run.last }
          Piece { known, fitting } = if sought is :birth {
            full.births(rest)
          } else {
            full.events(rest)
          }

          prove every day: i128 {
            (fitting is some((first, last)) and first <= day <= last)
              == sought.fits_run(day, age, known)
          }

          if fitting is some((first, last)) {
            proof fitting_days_can_be_added(found, sought, age, given, known, first, last)
            found.append_between(try in_calendar(first), try in_calendar(last))
          }

          next = known.last + 1
        }
      }
    }
  }

  found
}

fn in_calendar(day: i128) -> DayNumber? { DayNumber.of(try Int.of(day)) }

// Returns the least and the greatest age, or none if every event comes before every birth.
pub fn age_range(births: DaySet, events: DaySet, unit: Unit) -> Age? {
  require not births.is_empty() and not events.is_empty()
  claim (result is none) == (events.last() < births.first())
  claim if result is some(age) {
    age.unit == unit
      and age.remainder is none
      and can_happen(age.least, unit, births, events)
      and can_happen(age.greatest, unit, births, events)
      and every count: Int {
        if can_happen(count, unit, births, events) { age.least <= count <= age.greatest }
      }
  }

  if events.last() < births.first() { return none }
  greatest = unit.completed(births.first(), events.last())

  proof pair_can_happen(greatest, unit, births, events, births.first(), events.last())

  // The closest two days needn't give the least, since 28 days may complete a month where 30 don't.
  var least = greatest
  for at, run in events.runs {
    // No event so far gives a lower age.
    invariant every done in 0..at { is_at_least(least, unit, births, events.runs[done]) }

    birth = births.last_up_to(run.last) else continue
    event = max(birth, run.first)
    count = unit.completed(birth, event)
    proof pair_can_happen(count, unit, births, events, birth, event)
    proof latest_birth_is_youngest(count, unit, births, run, birth)
    least = min(least, count)
  }

  proof every_age_is_between(least, greatest, unit, births, events)
  Age.counted(least, greatest, unit)
}

// Whether some birth, and some event that's no earlier, have just this many units between them.
pub spec fn can_happen(count: Int, unit: Unit, births: DaySet, events: DaySet) -> Bool {
  any birth: Date {
    any event: Date {
      births.includes_date(birth)
        and events.includes_date(event)
        and unit.counts(count, birth.day_number(), event.day_number())
    }
  }
}
