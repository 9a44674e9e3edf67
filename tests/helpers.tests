import partial_dates { Account, PartialDate }
import time { Date }

// Reads a date such as "1923-03-13".
pub fn on(text: Str) -> Date { Date.parse(text) else panic("a test has a bad date") }

pub fn listed(date: PartialDate) -> Text { date.possible_days().map(day => "{day}").join(" ") }

// Returns the date that could be any day from `first` to `last`.
pub fn between(first: Str, last: Str) -> PartialDate {
  PartialDate(Account { not_before: on(first), not_after: on(last) })
}

pub fn exactly(day: Str) -> PartialDate { between(day, day) }
