import ../tests/helpers { on }

fn number_of(day: Str) -> Int { on(day).day_number() }

test "a month is completed on the birth's day, or else on the 1st of the next month" {
  expect first_event(number_of("1923-01-28"), 1) == number_of("1923-02-28")
  expect first_event(number_of(each("1923-01-29", "1923-01-31", "1923-02-01")), 1)
    == number_of("1923-03-01")
  expect first_event(number_of("1923-01-31"), 2) == number_of("1923-03-31")
  expect first_event(number_of("1923-01-31"), 0) == number_of("1923-01-31")
}

test "the last birth is on the event's day of the month, or else at the month's end" {
  expect last_birth(number_of("1923-02-28"), 1) == number_of("1923-01-28")
  expect last_birth(number_of(each("1923-03-28", "1923-03-31")), 1) == number_of("1923-02-28")
}

test "a negative number of months counts back" {
  expect first_event(number_of("1923-03-31"), -1) == number_of("1923-03-01")
  expect last_birth(number_of("1923-01-31"), -1) == number_of("1923-02-28")
}

// 10000 would be a leap year, and the year before 0 wouldn't.
test "months carry on past both ends of the calendar" {
  expect first_event(number_of("9999-03-01"), 12) == number_of("9999-03-01") + 366
  expect last_birth(number_of("0000-01-01"), 12) == number_of("0000-01-01") - 365

  cycles = i128(Int.max_value() / 400)
  expect first_event(0, cycles * 4800) == cycles * 146_097
}

test "the last birth completes its months by the event, and the next doesn't" (
  event: i32,
  months: u32,
) {
  birth = Int(last_birth(event, months))
  expect first_event(birth, months) <= event < first_event(birth + 1, months)
}
