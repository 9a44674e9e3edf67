// What one source says about a date, and the days that this allows.

import time { Date, Month, Year }
import ./calendar
import ./day_set { DaySet }
import ./digits { Digits, could_spell }

// Give the parts that are known, and leave out the rest. A day has to fit all of them.
pub data Account {
  // The outer range of years, including both ends.
  earliest_year: Year = 0,
  latest_year: Year = 9999,

  // These have a ? for each digit that's missing, as in "192?", "03" and "?1".
  year: Text = "????",
  month: Text = "??",
  day: Text = "??",

  weekday: Weekday? = none,

  // If the season runs across New Year, and no digit of the month is given, `year` may be either of
  // its two years. So winter in "1920" is the whole of both the winters that touch 1920.
  season: Season? = none,
  hemisphere: Hemisphere = :northern,

  // The day may be either of these itself.
  not_before: Date? = none,
  not_after: Date? = none,
}

// The numbers are those of `Date.weekday`.
pub table Weekday | number: Int | title: Str {
  monday          | 1           | "Monday"
  tuesday         | 2           | "Tuesday"
  wednesday       | 3           | "Wednesday"
  thursday        | 4           | "Thursday"
  friday          | 5           | "Friday"
  saturday        | 6           | "Saturday"
  sunday          | 7           | "Sunday"
}

pub type Season = spring | summer | autumn | winter
pub type Hemisphere = northern | southern

pub table season_of(month: Month, hemisphere: Hemisphere) -> Season {
  3..=5        | :northern => :spring
  6..=8        | :northern => :summer
  9..=11       | :northern => :autumn
  12 or 1 or 2 | :northern => :winter
  3..=5        | :southern => :autumn
  6..=8        | :southern => :winter
  9..=11       | :southern => :spring
  12 or 1 or 2 | :southern => :summer
}

pub type Part = year | month | day

pub data BadDigits { part: Part, text: Text }

BadDigits is Shown {
  fn text(self) -> Text {
    form = if @part is :year { `four digits, as in "192?"` } else { `two digits, as in "1?"` }
    "the {@part.name} \"{@text}\" should be {form}, with a ? for each one that's missing"
  }
}

// What it means for an account to allow a day. The claims are written in terms of this.
pub spec fn Account.allows(self, date: Date) -> Bool {
  @year_allows(date) and @other_parts_allow(date)
}

pub spec fn Account.year_allows(self, date: Date) -> Bool {
  other_year = if date.month == 12 { date.year + 1 } else { date.year - 1 }
  could_spell(@year.bytes, date.year)
    or (@may_name_either_year()
      and 0 <= other_year <= 9999
      and could_spell(@year.bytes, other_year))
}

// Whether the season runs across New Year, and no digit of the month is given.
pub spec fn Account.may_name_either_year(self) -> Bool {
  @month == "??"
    and @season is some(season)
    and is_in_season(12, season, @hemisphere)
    and is_in_season(1, season, @hemisphere)
}

// Whether it gives a season across New Year, and a year with a ? before a known digit. The years of
// its days, such as 1904 to 1906 and 1914 to 1916, then needn't be a range or have one form.
pub spec fn Account.has_scattered_seasons(self) -> Bool {
  @may_name_either_year() and digits.has_hole(@year.bytes)
}

pub spec fn Account.other_parts_allow(self, date: Date) -> Bool {
  @earliest_year <= date.year <= @latest_year
    and could_spell(@month.bytes, date.month)
    and could_spell(@day.bytes, date.day)
    and (if @weekday is some(weekday) { date.weekday() == Int(weekday) + 1 })
    and (if @season is some(season) { is_in_season(date.month, season, @hemisphere) })
    and (if @not_before is some(bound) { bound <= date })
    and (if @not_after is some(bound) { date <= bound })
}

// Seasons are three months each. Spring begins with March in the north, and September in the south.
pub spec fn is_in_season(month: Int, season: Season, hemisphere: Hemisphere) -> Bool {
  spring_begins = if hemisphere is :northern { 3 } else { 9 }
  (month + 12 - spring_begins) % 12 / 3 == Int(season)
}

// Whether two days lie in the same three months of a season, such as December 1919 to February
// 1920.
pub spec fn are_in_one_season(a: Date, b: Date) -> Bool {
  (a.year * 12 + a.month) / 3 == (b.year * 12 + b.month) / 3
}

pub spec fn Account.is_well_formed(self) -> Bool {
  has_places(@year.bytes, 4) and is_month_or_day(@month.bytes) and is_month_or_day(@day.bytes)
}

// Whether the complaint quotes a part of this account that really is badly written.
pub spec fn Account.is_at_fault(self, bad: BadDigits) -> Bool {
  match bad.part {
    :year => bad.text == @year and not has_places(@year.bytes, 4)
    :month => bad.text == @month and not is_month_or_day(@month.bytes)
    :day => bad.text == @day and not is_month_or_day(@day.bytes)
  }
}

spec fn has_places(text: [u8], places: Int) -> Bool {
  text.size == places and every c in text { c == '?' or '0' <= c <= '9' }
}

spec fn is_month_or_day(text: [u8]) -> Bool {
  has_places(text, 2) or (text.size == 1 and '0' <= text[0] <= '9')
}

pub fn allowed_days(account: Account) -> DaySet fails BadDigits {
  claim succeeds == account.is_well_formed()
  claim if fails BadDigits(bad) { account.is_at_fault(bad) }
  claim if succeeds {
    every date: Date { result.includes_date(date) == account.allows(date) }
  }

  year = read_digits(:year, account.year)
  month = read_digits(:month, account.month)
  day = read_digits(:day, account.day)

  // Such a season reaches into the years on either side of one that fits.
  spans_new_year = account.month == "??" and account.season == season_of(12, account.hemisphere)
  reach = if spans_new_year { 1 } else { 0 }

  (least_year, greatest_year) = digits.extremes(year)
  first = Date { year: max(account.earliest_year, least_year - reach), month: 1, day: 1 }
  last = Date { year: min(account.latest_year, greatest_year + reach), month: 12, day: 31 }

  days = calendar.days_where(
    max(first, account.not_before else first),
    min(last, account.not_after else last),
    number => spans_new_year or digits.fits(year, number),
    date => digits.fits(month, date.month)
      and digits.fits(day, date.day)
      and (account.weekday is none or account.weekday?.number == date.weekday())
      and (account.season is none or account.season == season_of(date.month, account.hemisphere)),
  )

  if not spans_new_year { return days }
  days.intersection(
    calendar.new_year_seasons(first.year, last.year, number => digits.fits(year, number))
  )
}

// A month or a day may also be one digit, such as "3". Other short forms have two readings, so
// they're refused: a year "23" may have lost its century, and a day "?" may or may not be below 10.
fn read_digits(part: Part, text: Str) -> Digits fails BadDigits {
  has_right_size = if part is :year {
    text.size == 4
  } else {
    text.size == 2 or (text.size == 1 and text != "?")
  }

  if not has_right_size { fail BadDigits { part, text } }
  Digits.of(text) else fail BadDigits { part, text }
}
