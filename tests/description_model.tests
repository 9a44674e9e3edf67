// Reads descriptions back into days, and compares those with the model's.
import partial_dates { Account, Hemisphere, PartialDate }
import ./helpers { expect_honest, on }
import ./model { Memory, Shift, WideMemory }
import ./reader

// A date that's made from accounts is described exactly, unless one of them is like winter in
// "19?5".
fn expect_as_promised(date: PartialDate, possible: [Int], accounts: [Account]) {
  if accounts.any(may_have_remark) {
    expect_honest(date, possible)
  } else {
    expect reader.days_fitting(date.describe()) == possible
  }
}

fn may_have_remark(said: Account) -> Bool {
  (said.season, said.hemisphere) is (some(:winter), :northern) | (some(:summer), :southern)
    and said.month == "??"
    and said.year.cut('?').1 is some(rest)
    and rest.bytes.any(c => c != '?')
}

test "the description of an account allows exactly its days" (memory: Memory) {
  said = model.account_of(memory, model.truth_of(memory))
  (date, days) = model.date_and_days(said)
  expect_as_promised(date, days, [said])
}

test "a season across New Year is described as promised" (memory: Memory, hemisphere: Hemisphere) {
  said = model.new_year_account_of(memory, hemisphere)
  (date, days) = model.date_and_days(said)
  expect_as_promised(date, days, [said])
}

// Both accounts are of one day, so they never contradict each other.
fn expect_exact_together(a: Account, b: Account) {
  (first, first_days) = model.date_and_days(a)
  (second, second_days) = model.date_and_days(b)
  allowed = Set.of(second_days)
  expect_as_promised(first.combine(second), first_days.filter(day => allowed.has(day)), [a, b])
}

test "the description of two combined accounts allows exactly their days" (a: Memory, b: Memory) {
  truth = model.truth_of(a)
  expect_exact_together(model.account_of(a, truth), model.account_of(b, truth))
}

test "two combined accounts that span centuries are described exactly" (
  a: WideMemory,
  b: WideMemory,
) {
  truth = model.truth_of(a.memory)
  expect_exact_together(model.wide_account_of(a, truth), model.wide_account_of(b, truth))
}

// Two generated accounts seldom leave more than a few days between them, and these all do.
test "any two of these vague accounts are described exactly, once combined" {
  in_range = Account { earliest_year: 1988, latest_year: 2012 }
  accounts = [
    Account { ..in_range, year: "???2" },
    Account { ..in_range, year: "?9??", month: "?2" },
    Account { ..in_range, month: "1?", day: "?1" },
    Account { ..in_range, day: "2?" },
    Account { ..in_range, weekday: :monday },
    Account { ..in_range, season: :winter },
    Account { ..in_range, season: :summer, hemisphere: :southern, not_before: on("1992-02-29") },
    Account { ..in_range, not_before: on("1991-12-15"), not_after: on("2002-02-10") },
  ]

  expect_exact_together(accounts[each(0..8)], accounts[each(0..8)])
}

test "an account that spans centuries is described exactly, and honestly once it's shifted" (
  wide: WideMemory,
  drawn: Shift,
) {
  said = model.wide_account_of(wide, model.truth_of(wide.memory))
  (date, days) = model.date_and_days(said)
  expect_as_promised(date, days, [said])

  shift = model.shift_within_calendar(model.days_of_shift(drawn, wide.memory), days)
  expect_honest(date.plus_days(shift), days.map(day => day + shift))
}

test "missing digits may span the whole calendar" {
  set_time_limit(120s)
  said = each(
    Account { year: "??00", month: "02", day: "29" },
    Account { year: "?923", season: :winter },
    Account { year: "?923", season: :winter, month: "?2" },
  )

  (date, days) = model.date_and_days(said)
  expect_as_promised(date, days, [said])
  expect_honest(date.plus_days(1), days.map(day => day + 1))
}

test "the description of a shifted date is honest" (memory: Memory, drawn: Shift) {
  (date, days) = model.remembered_date_and_days(memory)
  shift = model.shift_within_calendar(model.days_of_shift(drawn, memory), days)
  expect_honest(date.plus_days(shift), days.map(day => day + shift))
}

// Both accounts are made to fit one day, so they never contradict each other.
test "the description of a shifted and combined date is honest" (
  a: Memory,
  b: Memory,
  drawn: Shift,
) {
  (first, first_days) = model.remembered_date_and_days(a)
  shift = model.shift_within_calendar(model.days_of_shift(drawn, a), first_days)
  (second, second_days) = model.date_and_days(model.account_of(b, model.truth_of(a) + shift))
  allowed = Set.of(second_days)
  days = first_days.map(day => day + shift).filter(day => allowed.has(day))
  expect_honest(first.plus_days(shift).combine(second), days)
}

// Generated accounts tend to be narrow, so these are wide ones with every shift up to a year.
test "the descriptions of wide dates are honest, whatever the shift" {
  (date, days) = model.date_and_days(
    each(
      Account { year: "189?", month: "03" },
      Account { year: "190?", season: :winter, weekday: :sunday },
      Account { earliest_year: 1890, latest_year: 1910, year: "1??5" },
      Account { earliest_year: 1895, latest_year: 1905, day: "?1" },
      Account { earliest_year: 1899, latest_year: 1904, month: "?2", day: "2?" },
      Account { year: "1896", day: "1?" },
      Account { year: "000?", month: "01" },
      Account { earliest_year: 995, latest_year: 1004, season: :winter, day: "3?" },
      Account { earliest_year: 1996, latest_year: 2004, month: "02", day: "2?" },
      Account { earliest_year: 9990, latest_year: 9997, month: "12", weekday: :friday },
      Account { year: "1899", month: "?2", not_after: on("1899-12-01") },
    )
  )

  for shift in 0..=366 {
    expect_honest(date.plus_days(shift), days.map(day => day + shift))
  }
}
