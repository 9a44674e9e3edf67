// What one source says about a date, and the days that this allows.

import time { Date, Year }
import ./calendar
import ./day_set { DaySet }
import ./digits { Digits, could_spell }

// Give the parts that are known, and leave out the rest. A day has to fit all of them.
pub data Account {
  // The outer range of years, including both ends.
  earliest_year: Year = 0,
  latest_year: Year = 9999,

  // These have a ? for each digit that's missing, as in "192?", "03" and "?1".
  year: Text = "????",
  month: Text = "??",
  day: Text = "??",
}

pub type Part = year | month | day

pub data BadDigits { part: Part, text: Text }

BadDigits is Shown {
  fn text(self) -> Text {
    form = if @part is :year { `four digits, as in "192?"` } else { `two digits, as in "1?"` }
    "the {@part.name} \"{@text}\" should be {form}, with a ? for each one that's missing"
  }
}

// What it means for an account to allow a day. The claims are written in terms of this.
pub spec fn Account.allows(self, date: Date) -> Bool {
  @earliest_year <= date.year <= @latest_year
    and could_spell(@year.bytes, date.year)
    and could_spell(@month.bytes, date.month)
    and could_spell(@day.bytes, date.day)
}

pub spec fn Account.is_well_formed(self) -> Bool {
  has_places(@year.bytes, 4) and is_month_or_day(@month.bytes) and is_month_or_day(@day.bytes)
}

spec fn has_places(text: [u8], places: Int) -> Bool {
  text.size == places and every c in text { c == '?' or '0' <= c <= '9' }
}

spec fn is_month_or_day(text: [u8]) -> Bool {
  has_places(text, 2) or (text.size == 1 and '0' <= text[0] <= '9')
}

pub fn allowed_days(account: Account) -> DaySet fails BadDigits {
  claim succeeds == account.is_well_formed()
  claim if succeeds {
    every date: Date { result.includes(date.day_number()) == account.allows(date) }
  }

  year = read_digits(:year, account.year)
  month = read_digits(:month, account.month)
  day = read_digits(:day, account.day)

  (least_year, greatest_year) = digits.extremes(year)
  first = Date { year: max(account.earliest_year, least_year), month: 1, day: 1 }
  last = Date { year: min(account.latest_year, greatest_year), month: 12, day: 31 }
  prove every date: Date {
    (first <= date <= last) == (first.year <= date.year <= last.year)
  } by {
    time.epoch_day_is_monotonic(date, first)
    time.epoch_day_is_monotonic(last, date)
  }

  calendar.days_where(
    first,
    last,
    number => digits.fits(year, number),
    date => digits.fits(month, date.month) and digits.fits(day, date.day),
  )
}

// A month or a day may also be one digit, such as "3". Other short forms have two readings, so
// they're refused: a year "23" may have lost its century, and a day "?" may or may not be below 10.
fn read_digits(part: Part, text: Str) -> Digits fails BadDigits {
  has_right_size = if part is :year {
    text.size == 4
  } else {
    text.size == 2 or (text.size == 1 and text != "?")
  }

  if not has_right_size { fail BadDigits { part, text } }
  Digits.of(text) else fail BadDigits { part, text }
}
