// The proofs that the days which fit a full age, for a run of like days, are themselves a run.

part of full_ages

proof fn events_of_a_full_age(age: FullAge, first: Int, last: Int, event: Int) {
  require are_alike(first, last)

  spec day = completion(first, age.months) + age.days
  spec is_met = day < completion(first, age.months + 1) and day <= event <= day + last - first
  claim (any birth in first..last + 1 { age.holds(birth, event) }) == is_met

  prove every birth in first..last + 1 {
    age.holds(birth, event) == (is_met and birth - first == event - day)
  } by {
    month_counting.alike_days_move_together(first, last, birth, age.months)
    month_counting.alike_days_move_together(first, last, birth, age.months + 1)
  }
}

// The births after `too_old`, up to `youngest`, are those that fit the first event.
proof fn births_of_a_full_age(age: FullAge, first: Int, last: Int, too_old: i128, youngest: i128) {
  spec completed = first - age.days

  require are_alike(first - age.days, last - age.days)
  require completion(youngest, age.months) <= completed < completion(youngest + 1, age.months)
  require every birth: i128 {
    (birth <= youngest) == (completion(birth, age.months) <= completed)
  }

  require every birth: i128 {
    (birth <= too_old)
      == (completion(birth, age.months) < completed or completion(birth, age.months + 1) <= first)
  }

  claim every birth: i128 {
    (too_old < youngest and too_old < birth <= youngest + last - first)
      == any event in first..last + 1 { age.holds(birth, event) }
  } by {
    if first < last {
      births_of_like_days(completed, last - age.days, age.months, youngest, birth)
    }

    day = completion(birth, age.months) + age.days
    prove (too_old < youngest and too_old < birth <= youngest + last - first)
      == (first <= day <= last and age.holds(birth, day))
  }
}

// `youngest` is the last birth to have completed the months by the first of several like days.
proof fn births_of_like_days(first: Int, last: Int, months: Int, youngest: Int, birth: Int) {
  require first < last and are_alike(first, last)
  require completion(youngest, months) <= first < completion(youngest + 1, months)
  claim completion(youngest - 1, months) < first and completion(youngest, months) == first
  claim (first <= completion(birth, months) <= last)
    == (youngest <= birth <= youngest + last - first)
  claim if youngest <= birth <= youngest + last - first {
    completion(birth, months) == first + birth - youngest
      and completion(birth, months + 1) == completion(youngest, months + 1) + birth - youngest
  }

  end = youngest + last - first
  month_counting.alike_days_have_alike_births(first, last, months, youngest)
  if birth < youngest {
    month_counting.completion_rises(birth, months, youngest - 1, months)
  } else if birth > end {
    month_counting.completion_rises(end + 1, months, birth, months)
  } else {
    month_counting.alike_days_move_together(youngest, end, birth, months)
    month_counting.alike_days_move_together(youngest, end, birth, months + 1)
  }
}
