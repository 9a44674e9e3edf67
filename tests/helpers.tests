import partial_dates { PartialDate }
import time { Date }

// Reads a date such as "1923-03-13".
pub fn on(text: Str) -> Date { Date.parse(text) else panic("a test has a bad date") }

pub fn listed(date: PartialDate) -> Text { date.possible_days().map(day => "{day}").join(" ") }
