// The proof that the days which fit an age keep their order, whichever kind of age it is.

part of ages

// A later birth can only fit an earlier event if each birth fits the other's event too.
pub proof fn pairs_can_swap(age: Age, birth: Int, event: Int, later: Int, earlier: Int) {
  require age.holds(birth, event) and age.holds(later, earlier)
  require birth <= later and earlier <= event
  claim age.holds(birth, earlier) and age.holds(later, event)

  if age.remainder is some(rest) {
    months = 12 * age.least + rest.months
    month_counting.completion_rises(birth, months, later, months)
  } else {
    units.units_rise(age.unit, birth, age.least, later, age.least)
    units.units_rise(age.unit, birth, age.greatest + 1, later, age.greatest + 1)
  }
}
