// The proofs that going through the runs in order finds just the days, or the ages, that fit.

part of reckoning

spec fn Sought.fits_run(self, day: Int, age: Age, run: Run) -> Bool {
  any known in run.first..run.last + 1 { @fits(day, age, known) }
}

// Whether `found` has just the days that fit the age with a given day before `next`.
spec fn has_all_so_far(found: DaySet, sought: Sought, age: Age, given: DaySet, next: Int) -> Bool {
  every day: i128 {
    found.includes(day) == any known: Int {
      given.includes(known) and known < next and sought.fits(day, age, known)
    }
  }
}

proof fn dates_or_their_numbers(sought: Sought, age: Age, given: DaySet) {
  claim every day: i128 {
    every known: Int {
      if given.includes(known) and sought.fits(day, age, known) { sought.fits_any(day, age, given) }
    }
  } by {
    time.date_round_trip_from_day(known)
  }
}

proof fn fitting_days_can_be_added(
  found: DaySet,
  sought: Sought,
  age: Age,
  given: DaySet,
  known: Run,
  first: i128,
  last: i128,
) {
  require has_all_so_far(found, sought, age, given, known.first) and first <= last
  require every day: i128 { (first <= day <= last) == sought.fits_run(day, age, known) }
  claim sought.fits_run(first, age, known) and sought.fits_run(last, age, known)
  claim found.can_append(first, last)

  only_the_end_overlaps(found, sought, age, given, known)
}

proof fn only_the_end_overlaps(found: DaySet, sought: Sought, age: Age, given: DaySet, run: Run) {
  require has_all_so_far(found, sought, age, given, run.first)
  claim every day: Int {
    every later: Int {
      if sought.fits_run(day, age, run) and day <= later and found.includes(later) {
        found.includes(day)
      }
    }
  } by {
    prove every earlier: Int {
      every known in run.first..run.last + 1 {
        if earlier < run.first
            and sought.fits(later, age, earlier)
            and sought.fits(day, age, known) {
          sought.fits(day, age, earlier)
        }
      }
    } by {
      // The given day that found `later` has found this day too, whichever date is sought.
      if sought is :birth {
        ages.pairs_can_swap(age, day, known, later, earlier)
      } else {
        ages.pairs_can_swap(age, earlier, later, known, day)
      }
    }
  }
}

// Whether nobody born on one of these days is younger than this on a day of the run.
spec fn is_at_least(least: Int, unit: Unit, births: DaySet, events: Run) -> Bool {
  every birth: Int {
    every event in events.first..events.last + 1 {
      every count: Int {
        if births.includes(birth) and unit.counts(count, birth, event) { least <= count }
      }
    }
  }
}

proof fn pair_can_happen(
  count: Int,
  unit: Unit,
  births: DaySet,
  events: DaySet,
  birth: Int,
  event: Int,
) {
  require births.includes(birth) and events.includes(event) and unit.counts(count, birth, event)
  claim can_happen(count, unit, births, events)

  time.date_round_trip_from_day(birth)
  time.date_round_trip_from_day(event)
}

proof fn latest_birth_is_youngest(
  least: Int,
  unit: Unit,
  births: DaySet,
  events: Run,
  latest: Int,
) {
  require every birth: Int {
    if births.includes(birth) and birth <= events.last { birth <= latest }
  }

  require unit.counts(least, latest, max(latest, events.first))
  claim is_at_least(least, unit, births, events)

  prove every birth: Int {
    every event in events.first..events.last + 1 {
      every count: Int {
        if births.includes(birth) and unit.counts(count, birth, event) { least <= count }
      }
    }
  } by {
    units.shorter_lives_count_less(
      unit,
      least,
      latest,
      max(latest, events.first),
      count,
      birth,
      event,
    )
  }
}

proof fn every_age_is_between(
  least: Int,
  greatest: Int,
  unit: Unit,
  births: DaySet,
  events: DaySet,
) {
  require not births.is_empty() and not events.is_empty()
  require every run in events.runs { is_at_least(least, unit, births, run) }
  require unit.counts(greatest, births.first(), events.last())
  claim every count: Int {
    if can_happen(count, unit, births, events) { least <= count <= greatest }
  }

  prove every birth: Int {
    every event: Int {
      every count: Int {
        if births.includes(birth) and events.includes(event) and unit.counts(count, birth, event) {
          least <= count <= greatest
        }
      }
    }
  } by {
    units.shorter_lives_count_less(
      unit,
      count,
      birth,
      event,
      greatest,
      births.first(),
      events.last(),
    )
  }
}
