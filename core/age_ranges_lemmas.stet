// The proofs that the days which fit a range of ages, for a run of known days, are themselves a
// run.

part of age_ranges

proof fn events_of_a_range(age: AgeRange, first: Int, last: Int, event: Int) {
  require age.begins < age.ends and first <= last
  decreases last - first
  claim (any birth in first..last + 1 { age.holds(birth, event) })
    == (age.unit().completion(first, age.begins) <= event < age.unit().completion(last, age.ends))

  if first == last { return }
  events_of_a_range(age, first, last - 1, event)
  units.next_birth_keeps_up(age.unit(), last - 1, age.begins, age.ends)
  units_rise(age.unit(), first, age.begins, last, age.begins)
  units_rise(age.unit(), last - 1, age.ends, last, age.ends)
}

proof fn births_of_a_range(age: AgeRange, first: Int, last: Int, birth: Int) {
  require age.begins < age.ends and first <= last

  spec begins = age.unit().completion(birth, age.begins)
  spec is_met = begins <= last and first < age.unit().completion(birth, age.ends)
  claim (any event in first..last + 1 { age.holds(birth, event) }) == is_met

  units_rise(age.unit(), birth, age.begins, birth, age.ends)
  prove if is_met { age.holds(birth, max(first, begins)) }
}
