// Works out a birth, an event or an age from the other two.

part reckoning_lemmas

import time { Date, DayNumber }
import ./ages { Age }
import ./day_set { DaySet, Run }
import ./months
import ./units { Unit }

// Which of the two dates is being worked out from the other.
pub type Sought = birth | event

// Whether the day makes the age true with this day of the other date.
pub spec fn Sought.fits(self, day: Int, age: Age, known: Int) -> Bool {
  opaque

  if self is :birth { age.holds(day, known) } else { age.holds(known, day) }
}

pub spec fn Sought.fits_any(self, day: Int, age: Age, given: DaySet) -> Bool {
  any known: Date {
    given.includes(known.day_number()) and @fits(day, age, known.day_number())
  }
}

// Returns the days that fit the age, or none if one of them is outside the calendar.
pub fn days_sought(sought: Sought, age: Age, given: DaySet) -> DaySet? {
  claim (result is none) == any day: i128 {
    not day_set.is_in_calendar(day) and sought.fits_any(day, age, given)
  }

  claim if result is some(days) {
    every day: Int { days.includes(day) == sought.fits_any(day, age, given) }
  }

  proof dates_or_their_numbers(sought, age, given)
  var found = DaySet.empty()
  for at, run in given.runs {
    invariant has_all_so_far(
      found,
      sought,
      age,
      given,
      if at == 0 { -719_528 } else { given.runs[at - 1].last + 1 },
    )

    var next: Int = run.first
    while next <= run.last {
      invariant has_all_so_far(found, sought, age, given, next)
      decreases run.last - next

      known = first_piece(sought, age, Run { first: next, last: run.last })
      if reach(sought, age, known) is some((first, last)) {
        prove sought.fits_run(first, age, known) and sought.fits_run(last, age, known)
        proof only_the_end_overlaps(found, sought, age, given, known)
        found.append_between(try in_calendar(first), try in_calendar(last))
      }

      next = known.last + 1
    }
  }

  found
}

// Returns the first and the last day that fit the age with one of the known days.
fn reach(sought: Sought, age: Age, known: Run) -> (i128, i128)? {
  proved require is_one_piece(sought, age, known)
  claim if result is some((first, last)) { first <= last }
  claim every day: i128 {
    (result is some((first, last)) and first <= day <= last) == sought.fits_run(day, age, known)
  }

  if sought is :birth { age.births(known) } else { age.events(known) }
}

spec fn is_one_piece(sought: Sought, age: Age, run: Run) -> Bool {
  rest = age.remainder else return true
  back = if sought is :birth { rest.days } else { 0 }
  months.are_alike(run.first - back, run.last - back)
}

// Returns as much of the run as can be worked on at once. A full age can leave gaps around the ends
// of months, so it takes those days one at a time.
fn first_piece(sought: Sought, age: Age, run: Run) -> Run {
  claim result.first == run.first and result.last <= run.last and is_one_piece(sought, age, result)

  rest = age.remainder else return run
  alike = months.alike_after(if sought is :birth { run.first - rest.days } else { run.first })
  Run { first: run.first, last: min(run.first + alike, run.last) }
}

fn in_calendar(day: i128) -> DayNumber? { DayNumber.of(try Int.of(day)) }

// Returns the least and the greatest age, or none if every event comes before every birth.
pub fn age_range(births: DaySet, events: DaySet, unit: Unit) -> Age? {
  require not births.is_empty() and not events.is_empty()
  claim (result is none) == (events.last() < births.first())
  claim if result is some(age) {
    age.unit == unit
      and age.remainder is none
      and can_happen(age.least, unit, births, events)
      and can_happen(age.greatest, unit, births, events)
      and every count: Int {
        if can_happen(count, unit, births, events) { age.least <= count <= age.greatest }
      }
  }

  if events.last() < births.first() { return none }
  greatest = unit.completed(births.first(), events.last())

  proof pair_can_happen(greatest, unit, births, events, births.first(), events.last())

  // The closest two days needn't give the least, since 28 days may complete a month where 30 don't.
  var least = greatest
  for at, run in events.runs {
    // No event so far gives a lower age.
    invariant every done in 0..at { is_at_least(least, unit, births, events.runs[done]) }

    birth = births.last_up_to(run.last) else continue
    event = max(birth, run.first)
    count = unit.completed(birth, event)
    proof pair_can_happen(count, unit, births, events, birth, event)
    proof latest_birth_is_youngest(count, unit, births, run, birth)
    least = min(least, count)
  }

  proof every_age_is_between(least, greatest, unit, births, events)
  Age.counted(least, greatest, unit)
}

// Whether some birth, and some event that's no earlier, have just this many units between them.
pub spec fn can_happen(count: Int, unit: Unit, births: DaySet, events: DaySet) -> Bool {
  any birth: Date {
    any event: Date {
      births.includes(birth.day_number())
        and events.includes(event.day_number())
        and unit.counts(count, birth.day_number(), event.day_number())
    }
  }
}
