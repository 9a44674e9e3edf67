// The helpers that several files of tests share.
import partial_dates { Account, PartialDate }
import time { Date }
import ./reader

// Reads a date such as "1923-03-13".
pub fn on(text: Str) -> Date { Date.parse(text) else panic("a test has a bad date") }

pub fn listed(date: PartialDate) -> Text { date.possible_days().map(day => "{day}").join(" ") }

// Returns the date that could be any day from `first` to `last`.
pub fn between(first: Str, last: Str) -> PartialDate {
  PartialDate(Account { not_before: on(first), not_after: on(last) })
}

pub fn exactly(day: Str) -> PartialDate { between(day, day) }

// A reader of the words has to be left with every possible day, and be told if there are any
// others.
pub fn expect_honest(date: PartialDate, possible: [Int]) {
  description = date.describe()
  (words, remark) = description.cut_text(" (")
  fitting = reader.days_fitting(words)
  expect Set.of(fitting).has_all(Set.of(possible))
  if fitting.size == possible.size {
    expect remark is none
  } else {
    expect remark
      == "only {possible.size.with_commas()} of those {fitting.size.with_commas()} days are possible)"
  }
}
