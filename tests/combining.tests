import partial_dates { Account, Contradiction, PartialDate }
import ./calendar
import ./helpers { listed }
import ./model { Memory }

test "combining keeps the days that both accounts allow" {
  letter = PartialDate(Account { year: "192?", month: "03" })
  register = PartialDate(Account { year: "19?3", day: "1?", weekday: :tuesday })
  expect listed(letter.combine(register)) == "1923-03-13"
  expect register.combine(letter) == letter.combine(register)
  expect letter.combine(letter) == letter
}

test "accounts contradict each other if they share no day, even when their ranges overlap" {
  march = PartialDate(Account { year: "192?", month: "03" })
  other = each(Account { year: "192?", month: "04" }, Account { year: "1930" })
  expect march.combine(PartialDate(other)) fails Contradiction {}
}

test "three accounts can contradict each other when no two do" {
  friday = PartialDate(Account { year: "1923", weekday: :friday })
  thirteenth = PartialDate(Account { year: "1923", day: "13" })
  march = PartialDate(Account { year: "1923", month: "03" })
  expect friday.combine(march).day_count() == 5 and thirteenth.combine(march).day_count() == 1
  expect friday.combine(thirteenth).combine(march) fails Contradiction {}
}

test "combining agrees with the model" (a: Memory, b: Memory, is_one_event: Bool) {
  (first, first_days) = model.remembered_date_and_days(a)
  truth = model.truth_of(if is_one_event { a } else { Memory { ..b, era: a.era } })
  (second, second_days) = model.date_and_days(model.account_of(b, truth))
  expect (first == second) == (first_days == second_days)

  allowed = Set.of(second_days)
  days = first_days.filter(day => allowed.has(day))
  if days.is_empty() {
    expect first.combine(second) fails Contradiction {}
  } else {
    expect first.combine(second).possible_days() == calendar.dates_at(days)
  }
}
