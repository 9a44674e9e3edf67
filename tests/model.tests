// A slow, plain model of the package, and generated accounts to compare the two on.
import partial_dates { Account, Hemisphere, PartialDate, Season }
import time { Year }
import ./calendar { Day, date_at, day_at, last_position, year_starts }

// The part of the calendar that a generated account is about. Most are where something changes.
pub type Era =
  | first_years
  | around_100
  | around_1000
  | around_1900  // This isn't a leap year, and 2000 is.
  | around_2000
  | last_years
  | around(Year)

table middle_year(era: Era) -> Int {
  :first_years  => 0
  :around_100   => 100
  :around_1000  => 1000
  :around_1900  => 1900
  :around_2000  => 2000
  :last_years   => 10_000
  :around(year) => year
}

pub type Offset = Int where -4200 <= it <= 4200
pub type Margin = Int where 0 <= it <= 11
pub type Leeway = Int where 0 <= it <= 800

// An account of a real day that leaves things out. Drawing each part by itself would nearly always
// make a contradiction.
pub data Memory {
  era: Era,
  days_from_middle: Offset,
  years_before: Margin,
  years_after: Margin,
  hides_digit: [Bool; 8],
  hides_month: Bool,
  hides_day: Bool,
  knows_weekday: Bool,
  knows_season_in: Hemisphere?,
  days_before: Leeway?,
  days_after: Leeway?,
}

// The position of the real day. One that would be past an end of the calendar is reflected back.
pub fn truth_of(memory: Memory) -> Int {
  position = (year_starts[middle_year(memory.era)] + memory.days_from_middle).abs()
  min(position, 2 * last_position - position)
}

// Returns the account that a memory gives of the day at `truth`.
pub fn account_of(memory: Memory, truth: Int) -> Account {
  day = day_at(truth)
  var digits = ""
  for at, digit in written(day).bytes {
    digits.push_char(if memory.hides_digit[at] { '?' } else { Char(digit) })
  }

  Account {
    earliest_year: max(day.year - memory.years_before, 0),
    latest_year: min(day.year + memory.years_after, 9999),
    year: digits[..4],
    month: if memory.hides_month { "??" } else { digits[4..6] },
    day: if memory.hides_day { "??" } else { digits[6..] },
    weekday: if memory.knows_weekday { day.weekday } else { none },
    season: memory.knows_season_in.map(hemisphere => season_of(day, hemisphere)),
    hemisphere: memory.knows_season_in else :northern,
    not_before: memory.days_before.map(days => date_at(max(truth - days, 0))),
    not_after: memory.days_after.map(days => date_at(min(truth + days, last_position))),
  }
}

pub type WideMargin = Int where 100 <= it <= 250

// A memory whose outer range spans centuries. It has lost its bounds, and its century's last digit.
pub data WideMemory { memory: Memory, years_before: WideMargin, years_after: WideMargin }

pub fn wide_account_of(wide: WideMemory, truth: Int) -> Account {
  account = account_of(wide.memory, truth)
  year = day_at(truth).year
  Account {
    ..account,
    earliest_year: max(year - wide.years_before, 0),
    latest_year: min(year + wide.years_after, 9999),
    year: "{account.year[..1]}?{account.year[2..]}",
    not_before: none,
    not_after: none,
  }
}

// An account of a day in January that gives its season and no month. Few memories do by chance.
pub fn new_year_account_of(memory: Memory, hemisphere: Hemisphere) -> Account {
  day = day_at(truth_of(memory))
  vague = Memory { ..memory, hides_month: true, knows_season_in: hemisphere }
  account_of(vague, year_starts[day.year] + day.day - 1)
}

// Returns the same as `date_and_days`, for the account that a memory gives of its real day.
pub fn remembered_date_and_days(memory: Memory) -> (PartialDate, List<Int>) {
  date_and_days(account_of(memory, truth_of(memory)))
}

// Returns the package's date for an account, and the positions of the days that the model finds for
// it. The month and the day have to be written with two places.
pub fn date_and_days(account: Account) -> (PartialDate, List<Int>) {
  digits = "????{account.month}{account.day}"
  var positions = List<Int>()
  for year in account.earliest_year..=account.latest_year {
    named = [year - 1, year, year + 1].filter(
      near => 0 <= near <= 9999 and matches(account.year, near.zero_pad(4))
    )
    if named.is_empty() { continue }
    for day in calendar.days_of(year) {
      if not years_of(day, account).any(its => named.has(its)) { continue }
      if account.weekday is some(weekday) and weekday != day.weekday { continue }
      if account.season is some(season) and season != season_of(day, account.hemisphere) {
        continue
      }

      if not matches(digits, written(day)) { continue }
      if account.not_before is some(bound) and written(day) < "{bound}".replace("-", "") {
        continue
      }

      if account.not_after is some(bound) and written(day) > "{bound}".replace("-", "") { continue }
      positions.push(day.position)
    }
  }

  (PartialDate(account), positions)
}

// The years that an account could give for a day of its season.
fn years_of(day: Day, account: Account) -> List<Int> {
  if account.season is none or account.month != "??" { return [day.year] }
  match day.month {
    12 => [day.year, day.year + 1]
    1 | 2 => [day.year - 1, day.year]
    else => [day.year]
  }
}

pub type NearShift = Int where -1000 <= it <= 1000

// A shift of a few years at most, or one that takes the real day to another era.
pub type Shift = by(NearShift) | to(Era, Offset)

pub fn days_of_shift(shift: Shift, memory: Memory) -> Int {
  match shift {
    :by(days) => days
    :to(era, days_from_middle) =>
      truth_of(Memory { ..memory, era, days_from_middle }) - truth_of(memory)
  }
}

// Shortens a shift that would take one of these days out of the calendar, so that it reaches the
// end.
pub fn shift_within_calendar(shift: Int, positions: [Int]) -> Int {
  shift.clamp(-positions[0], last_position - positions[positions.size - 1])
}

pub fn matches(form: Str, digits: Str) -> Bool {
  for at, wanted in form.bytes {
    if wanted != '?' and wanted != digits[at] { return false }
  }

  true
}

fn written(day: Day) -> Text {
  "{day.year.zero_pad(4)}{day.month.zero_pad(2)}{day.day.zero_pad(2)}"
}

fn season_of(day: Day, hemisphere: Hemisphere) -> Season {
  is_north = hemisphere is :northern
  match day.month {
    3 | 4 | 5 => if is_north { :spring } else { :autumn }
    6 | 7 | 8 => if is_north { :summer } else { :winter }
    9 | 10 | 11 => if is_north { :autumn } else { :spring }
    else => if is_north { :winter } else { :summer }
  }
}
