// Counts completed months. Days and months are numbered here, with month 0 beginning on the
// calendar's first day, and carry on past both its ends. That's needed to tell a day that fits an
// age, but lies outside, from no day at all.

part months_lemmas

import time { Date, DayNumber }
import ./day_set { first_day }

// The calendar repeats every 400 years.
const cycle_days = 146_097
const cycle_months = 4800

const shortest_month = 28

// These leave room for any Int of years, and keep the arithmetic within an i128.
pub type FarNumber = i128 where -(1 << 100) <= it <= 1 << 100

// No age has a negative count, but only Age's claim says so, which `stet check` doesn't use.
// Starting this at 0 would leave guards in `Age.kind` that stop a release under `must not panic`.
pub type Count = i128 where -(1 << 70) <= it <= 1 << 70

// What it means to complete a number of months. That's on the birth's day of the month, or in a
// month without that day, on the 1st of the next.
pub spec fn completion(birth: Int, months: Int) -> Int {
  opaque

  day_of_month = birth - month_start(month_with(birth)) + 1
  month = month_with(birth) + months
  length = month_start(month + 1) - month_start(month)
  if day_of_month <= length {
    month_start(month) + day_of_month - 1
  } else {
    month_start(month + 1)
  }
}

spec fn month_start(month: Int) -> Int {
  opaque

  in_cycle = month.floor_mod(cycle_months)
  Date { year: in_cycle / 12, month: in_cycle % 12 + 1, day: 1 }.day_number()
    + month.floor_div(cycle_months) * cycle_days
}

spec fn month_with(day: Int) -> Int {
  opaque

  twin = Date.from_day_number(first_day + (day - first_day).floor_mod(cycle_days))
  twin.year * 12 + twin.month - 1 + (day - first_day).floor_div(cycle_days) * cycle_months
}

// Returns the day on which someone completes this many months.
pub fn first_event(birth: Int, months: Count) -> FarNumber {
  claim result == completion(birth, months)

  (month, days_in) = locate(birth)
  day = first_of_month(month + months) + days_in
  proof month_has_a_length(month + months)
  if days_in < shortest_month { day } else { min(day, first_of_month(month + months + 1)) }
}

// Returns the last day of birth for someone who has completed this many months by the event.
pub fn last_birth(event: Int, months: Count) -> FarNumber {
  claim completion(result, months) <= event < completion(result + 1, months)
  claim every birth: i128 { (birth <= result) == (completion(birth, months) <= event) } by {
    if birth <= result {
      completion_rises(birth, months, result, months)
    } else {
      completion_rises(result + 1, months, birth, months)
    }
  }

  (month, days_in) = locate(event)
  day = first_of_month(month - months) + days_in
  proof last_birth_is_last(event, months)
  if days_in < shortest_month { day } else { min(day, first_of_month(month - months + 1) - 1) }
}

// Returns how many months are completed by the event.
pub fn months_between(birth: DayNumber, event: DayNumber) -> Int {
  claim completion(birth, result) <= event < completion(birth, result + 1)

  (from_month, from_days) = locate(birth)
  (to_month, to_days) = locate(event)
  months = to_month - from_month - if to_days < from_days { 1 } else { 0 }
  proof completion_by_parts(birth, months, event)
  months
}

// The 2nd to the 28th of a month are alike, since every month has those days, and none of them
// stands in for a missing one.
pub spec fn are_alike(first: Int, last: Int) -> Bool {
  start = month_start(month_with(first))
  first == last or start < first <= last < start + shortest_month
}

// Returns how many of the days that follow this one are like it.
pub fn alike_after(day: Int) -> Int {
  claim 0 <= result < shortest_month
  claim every last in day..day + result + 1 { are_alike(day, last) }

  (_, days_in) = locate(day)
  if 0 < days_in < shortest_month { shortest_month - 1 - days_in } else { 0 }
}

// Returns a day's month, and how many days of that month come before it.
fn locate(day: Int) -> (Int, Int) {
  claim result.0 == month_with(day) and result.1 == day - month_start(result.0)
  claim -(1 << 60) <= result.0 <= 1 << 60 and 0 <= result.1 <= 30

  cycles = cycles_outside(i128(day) - first_day, cycle_days)
  twin = Date.from_day_number(DayNumber(day - cycles * cycle_days))
  proof date_repeats(twin, cycles)
  (Int(cycles * cycle_months) + twin.year * 12 + twin.month - 1, twin.day - 1)
}

fn first_of_month(month: FarNumber) -> i128 {
  claim result == month_start(month)

  cycles = cycles_outside(month, cycle_months)
  twin = Int(month - cycles * cycle_months)
  first = Date { year: twin / 12, month: twin % 12 + 1, day: 1 }
  proof month_repeats(first, cycles)
  first.day_number() + cycles * cycle_days
}

// Returns how many cycles to take off a day or a month, counted from the calendar's start, to bring
// it within the calendar's 25. It's slow to divide an i128, so one that's within them is left
// there.
inline fn cycles_outside(position: FarNumber, cycle: Int) -> i128 {
  require cycle > 0

  if 0 <= position < 25 * i128(cycle) { 0 } else { position.floor_div(cycle) }
}
