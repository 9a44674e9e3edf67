import partial_dates { Account, Contradiction, PartialDate }
import ./helpers { listed }
import ./model { Memory }

test "combining keeps the days that both accounts allow" {
  letter = PartialDate(Account { year: "192?", month: "03" })
  register = PartialDate(Account { year: "19?3", day: "1?", weekday: :tuesday })
  expect listed(letter.combine(register)) == "1923-03-13"
  expect register.combine(letter) == letter.combine(register)
  expect letter.combine(letter) == letter
}

test "accounts contradict each other if they share no day, even when their ranges overlap" {
  march = PartialDate(Account { year: "192?", month: "03" })
  other = each(Account { year: "192?", month: "04" }, Account { year: "1930" })
  expect march.combine(PartialDate(other)) fails Contradiction {}
}

test "three accounts can contradict each other when no two do" {
  friday = PartialDate(Account { year: "1923", weekday: :friday })
  thirteenth = PartialDate(Account { year: "1923", day: "13" })
  march = PartialDate(Account { year: "1923", month: "03" })
  expect friday.combine(march).day_count() == 5 and thirteenth.combine(march).day_count() == 1
  expect friday.combine(thirteenth).combine(march) fails Contradiction {}
}

test "combining agrees with the model" (a: Memory, b: Memory, is_one_event: Bool) {
  (first, first_days) = model.both(a)
  (second, second_days) = model.both(if is_one_event { Memory { ..b, truth: a.truth } } else { b })
  allowed = Set.of(second_days)
  days = first_days.filter(day => allowed.has(day))
  if days.is_empty() {
    expect first.combine(second) fails Contradiction {}
  } else {
    expect first.combine(second).possible_days() == model.dates_at(days)
  }
}
