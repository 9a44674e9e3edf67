// A slow, plain model of the package, and generated accounts to compare the two on. The model has a
// calendar of its own, which it makes by counting days.
import partial_dates { Account, Hemisphere, PartialDate, Season, Weekday }
import time { Date }

pub data Day { year: Int, month: Int, day: Int, weekday: Weekday }

// These years have two leap years, two changes of decade, and 1900, which isn't a leap year.
pub const calendar: List<Day> = count_days()

fn count_days() -> List<Day> {
  var days = List<Day>()
  for year in 1886..=1914 {
    february = if year % 4 == 0 and year != 1900 { 29 } else { 28 }
    for at, length in [31, february, 31, 30, 31, 30, 31, 31, 30, 31, 30, 31] {
      for day in 1..=length {
        // 1 January 1886 was a Friday.
        days.push(Day { year, month: at + 1, day, weekday: Weekday.all[(4 + days.size) % 7] })
      }
    }
  }

  days
}

// The model knows a day by its position in the calendar.
pub fn date_at(position: Int) -> Date {
  day = calendar[position]
  Date.of(day.year, day.month, day.day) else panic("the model's days are real")
}

pub fn dates_at(positions: [Int]) -> List<Date> { positions.map(date_at) }

// These stay far enough from the calendar's ends to leave room for a shift.
pub type Position = Int where 1100 <= it <= 9400
pub type Shift = Int where -1000 <= it <= 1000
pub type Margin = Int where 0 <= it <= 11
pub type Leeway = Int where 0 <= it <= 800

// An account of a real day that leaves things out. Drawing each part by itself would nearly always
// make a contradiction.
pub data Memory {
  truth: Position,
  years_before: Margin,
  years_after: Margin,
  hides_digit: [Bool; 8],
  hides_month: Bool,
  hides_day: Bool,
  knows_weekday: Bool,
  knows_season_in: Hemisphere?,
  days_before: Leeway?,
  days_after: Leeway?,
}

pub fn account_of(memory: Memory) -> Account {
  day = calendar[memory.truth]
  var digits = ""
  for at, digit in written(day).bytes {
    digits.push_char(if memory.hides_digit[at] { '?' } else { Char(digit) })
  }

  Account {
    earliest_year: max(day.year - memory.years_before, 1889),
    latest_year: min(day.year + memory.years_after, 1911),
    year: digits[..4],
    month: if memory.hides_month { "??" } else { digits[4..6] },
    day: if memory.hides_day { "??" } else { digits[6..] },
    weekday: if memory.knows_weekday { day.weekday } else { none },
    season: memory.knows_season_in.map(hemisphere => season_of(day, hemisphere)),
    hemisphere: memory.knows_season_in else :northern,
    not_before: memory.days_before.map(days => date_at(memory.truth - days)),
    not_after: memory.days_after.map(days => date_at(memory.truth + days)),
  }
}

// Returns the package's date for a memory, and the model's.
pub fn both(memory: Memory) -> (PartialDate, List<Int>) {
  account = account_of(memory)
  digits = "{account.year}{account.month}{account.day}"
  var positions = List<Int>()
  for position, day in calendar {
    if day.year < account.earliest_year or day.year > account.latest_year { continue }
    if account.weekday is some(weekday) and weekday != day.weekday { continue }
    if account.season is some(season) and season != season_of(day, account.hemisphere) { continue }
    if account.not_before is some(bound) and "{date_at(position)}" < "{bound}" { continue }
    if account.not_after is some(bound) and "{date_at(position)}" > "{bound}" { continue }
    if matches(digits, written(day)) { positions.push(position) }
  }

  (PartialDate(account), positions)
}

pub fn matches(pattern: Str, digits: Str) -> Bool {
  for at, wanted in pattern.bytes {
    if wanted != '?' and wanted != digits[at] { return false }
  }

  true
}

fn written(day: Day) -> Text { "{day.year}{day.month.zero_pad(2)}{day.day.zero_pad(2)}" }

fn season_of(day: Day, hemisphere: Hemisphere) -> Season {
  is_north = hemisphere is :northern
  match day.month {
    3 | 4 | 5 => if is_north { :spring } else { :autumn }
    6 | 7 | 8 => if is_north { :summer } else { :winter }
    9 | 10 | 11 => if is_north { :autumn } else { :spring }
    else => if is_north { :winter } else { :summer }
  }
}
