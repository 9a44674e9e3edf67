// The proofs that numbered months follow one another, and are those of Stet's calendar.

part of months

proof fn month_has_a_length(month: Int) {
  claim 28 <= month_start(month + 1) - month_start(month) <= 31
}

proof fn months_rise(first: Int, last: Int) {
  decreases max(last - first, 0)
  claim if first <= last {
    month_start(first) + 28 * (last - first) <= month_start(last)
  }

  if first >= last { return }
  months_rise(first, last - 1)
  month_has_a_length(last - 1)
}

proof fn day_is_in_its_month(day: Int) {
  claim month_start(month_with(day)) <= day < month_start(month_with(day) + 1)
}

proof fn day_is_in_one_month(day: Int, month: Int) {
  require month_start(month) <= day < month_start(month + 1)
  claim month_with(day) == month

  months_rise(month + 1, month_with(day))
  months_rise(month_with(day) + 1, month)
}

proof fn month_repeats(date: Date, cycles: Int) {
  spec month = date.year * 12 + date.month - 1 + cycles * cycle_months
  spec day = date.day_number() + cycles * cycle_days
  claim month_start(month) == day - (date.day - 1)
  claim day < month_start(month + 1)

  twin = Date { ..date, year: date.year % 400 }
  prove date.day_number() == twin.day_number() + date.year / 400 * cycle_days
}

proof fn date_repeats(date: Date, cycles: Int) {
  spec month = date.year * 12 + date.month - 1 + cycles * cycle_months
  spec day = date.day_number() + cycles * cycle_days
  claim month_with(day) == month and month_start(month) == day - (date.day - 1)

  month_repeats(date, cycles)
  day_is_in_one_month(day, month)
}

spec fn days_into_month(day: Int) -> Int { day - month_start(month_with(day)) }

// Whether months are complete can be told from the two days' months, and their days of the month.
proof fn completion_by_parts(birth: Int, months: Int, event: Int) {
  spec month = month_with(birth) + months
  claim (completion(birth, months) <= event)
    == (month < month_with(event)
      or (month == month_with(event) and days_into_month(birth) <= days_into_month(event)))

  day_is_in_its_month(birth)
  month_has_a_length(month)
  months_rise(month + 1, month_with(event))
  months_rise(month_with(event) + 1, month)
}

pub proof fn completion_by_dates(birth: Date, months: Int, event: Date) {
  spec apart = (event.year - birth.year) * 12 + event.month - birth.month
  claim (completion(birth.day_number(), months) <= event.day_number())
    == (months < apart or (months == apart and birth.day <= event.day))

  date_repeats(birth, 0)
  date_repeats(event, 0)
  completion_by_parts(birth.day_number(), months, event.day_number())
}

pub proof fn completion_rises(birth: Int, months: Int, later: Int, more: Int) {
  require birth <= later and months <= more
  claim completion(birth, months) <= completion(later, more)
  claim if months < more { completion(birth, months) < completion(later, more) }

  day_is_in_its_month(birth)
  months_rise(month_with(later) + 1, month_with(birth))
  from = month_with(birth) + months
  to = month_with(later) + more
  month_has_a_length(from)
  months_rise(from + 1, to)
}

// Someone born a day later is never more than a month behind.
pub proof fn next_birth_keeps_up(birth: Int, months: Int) {
  claim completion(birth + 1, months) <= completion(birth, months + 1)

  month = month_with(birth)
  day_is_in_its_month(birth)
  month_has_a_length(month + 1)
  day_is_in_one_month(birth + 1, if birth + 1 < month_start(month + 1) { month } else { month + 1 })
}

pub proof fn alike_days_move_together(first: Int, last: Int, day: Int, months: Int) {
  require are_alike(first, last) and first <= day <= last
  claim completion(day, months) == completion(first, months) + day - first

  month_has_a_length(month_with(first))
  day_is_in_one_month(day, month_with(first))
}

// Several days that are alike complete the months of as many births, which are alike too.
pub proof fn alike_days_have_alike_births(first: Int, last: Int, months: Int, birth: Int) {
  require first < last and are_alike(first, last)
  require completion(birth, months) <= first < completion(birth + 1, months)

  spec next = birth + last - first + 1
  claim are_alike(birth, next - 1) and completion(birth, months) == first
  claim completion(birth - 1, months) < first and last < completion(next, months)

  month = month_with(first) - months
  month_has_a_length(month_with(first))
  day_is_in_one_month(first - 1, month_with(first))
  day_is_in_one_month(last, month_with(first))
  last_birth_is_last(first - 1, months)
  last_birth_is_last(first, months)
  last_birth_is_last(last, months)

  twin = month_start(month) + days_into_month(first)
  if birth < twin { completion_rises(birth + 1, months, twin, months) }
  if twin < birth { completion_rises(twin + 1, months, birth, months) }
  prove birth == twin
  day_is_in_one_month(birth, month)
}

proof fn last_birth_is_last(event: Int, months: Int) {
  spec month = month_with(event) - months
  spec birth = min(month_start(month) + days_into_month(event), month_start(month + 1) - 1)
  claim completion(birth, months) <= event < completion(birth + 1, months)
  claim month_start(month) + shortest_month <= month_start(month + 1)

  day_is_in_its_month(event)
  month_has_a_length(month)
  day_is_in_one_month(birth, month)
  day_is_in_one_month(birth + 1, if birth + 1 < month_start(month + 1) { month } else { month + 1 })
  completion_by_parts(birth, months, event)
}
