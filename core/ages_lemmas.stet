// The proofs that the days which fit an age, for a run of known days, are themselves a run.

part of ages

// A later birth can only fit an earlier event if each birth fits the other's event too.
pub proof fn pairs_can_swap(age: Age, birth: Int, event: Int, later: Int, earlier: Int) {
  require age.holds(birth, event) and age.holds(later, earlier)
  require birth <= later and earlier <= event
  claim age.holds(birth, earlier) and age.holds(later, event)

  if age.remainder is some(rest) {
    months = 12 * age.least + rest.months
    month_counting.completion_rises(birth, months, later, months)
  } else {
    units.units_rise(age.unit, birth, age.least, later, age.least)
    units.units_rise(age.unit, birth, age.greatest + 1, later, age.greatest + 1)
  }
}

proof fn events_of_a_range(age: Age, first: Int, last: Int, event: Int) {
  require age.remainder is none and first <= last
  decreases last - first
  claim (any birth in first..last + 1 { age.holds(birth, event) })
    == (age.unit.completion(first, age.least)
      <= event
      < age.unit.completion(last, age.greatest + 1))

  if first == last { return }
  events_of_a_range(age, first, last - 1, event)
  units.next_birth_keeps_up(age.unit, last - 1, age.least, age.greatest + 1)
  units.units_rise(age.unit, first, age.least, last, age.least)
  units.units_rise(age.unit, last - 1, age.greatest + 1, last, age.greatest + 1)
}

proof fn births_of_a_range(age: Age, first: Int, last: Int, birth: Int) {
  require age.remainder is none and first <= last

  spec begins = age.unit.completion(birth, age.least)
  spec is_met = begins <= last and first < age.unit.completion(birth, age.greatest + 1)
  claim (any event in first..last + 1 { age.holds(birth, event) }) == is_met

  units.units_rise(age.unit, birth, age.least, birth, age.greatest + 1)
  prove if is_met { age.holds(birth, max(first, begins)) }
}

proof fn events_of_a_full_age(age: Age, rest: Remainder, first: Int, last: Int, event: Int) {
  require age.remainder == rest and are_alike(first, last)

  spec months = 12 * age.least + rest.months
  spec day = completion(first, months) + rest.days
  spec is_met = day < completion(first, months + 1) and day <= event <= day + last - first
  claim (any birth in first..last + 1 { age.holds(birth, event) }) == is_met

  prove every birth in first..last + 1 {
    age.holds(birth, event) == (is_met and birth - first == event - day)
  } by {
    month_counting.alike_days_move_together(first, last, birth, months)
    month_counting.alike_days_move_together(first, last, birth, months + 1)
  }
}

// `youngest` is the last birth to have completed the months by the first of several like days.
proof fn births_of_like_days(first: Int, last: Int, months: Int, youngest: Int, birth: Int) {
  require first < last and are_alike(first, last)
  require completion(youngest, months) <= first < completion(youngest + 1, months)
  claim completion(youngest - 1, months) < first and completion(youngest, months) == first
  claim (first <= completion(birth, months) <= last)
    == (youngest <= birth <= youngest + last - first)
  claim if youngest <= birth <= youngest + last - first {
    completion(birth, months) == first + birth - youngest
      and completion(birth, months + 1) == completion(youngest, months + 1) + birth - youngest
  }

  end = youngest + last - first
  month_counting.alike_days_have_alike_births(first, last, months, youngest)
  if birth < youngest {
    month_counting.completion_rises(birth, months, youngest - 1, months)
  } else if birth > end {
    month_counting.completion_rises(end + 1, months, birth, months)
  } else {
    month_counting.alike_days_move_together(youngest, end, birth, months)
    month_counting.alike_days_move_together(youngest, end, birth, months + 1)
  }
}
