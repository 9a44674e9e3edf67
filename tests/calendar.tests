// The model's own calendar, which it makes by counting days. It knows a day by its position, which
// is 0 for 1 January of the year 0.
import partial_dates { Weekday }
import time { Date }

pub data Day { position: Int, year: Int, month: Int, day: Int, weekday: Weekday }

// The position at which each year begins, and then the size of the calendar.
pub const year_starts: List<Int> = count_years()
pub const last_position = year_starts[10_000] - 1

fn count_years() -> List<Int> {
  var starts: List<Int> = [0]
  for year in 0..=9999 { starts.push(starts[year] + month_lengths(year).sum()) }
  starts
}

fn month_lengths(year: Int) -> [Int; 12] {
  is_leap = if year % 100 == 0 { year % 400 == 0 } else { year % 4 == 0 }
  [31, if is_leap { 29 } else { 28 }, 31, 30, 31, 30, 31, 31, 30, 31, 30, 31]
}

pub fn days_of(year: Int) -> List<Day> {
  var days = List<Day>()
  for at, length in month_lengths(year) {
    for day in 1..=length {
      position = year_starts[year] + days.size
      days.push(Day { position, year, month: at + 1, day, weekday: weekday_at(position) })
    }
  }

  days
}

pub fn day_at(position: Int) -> Day {
  year = year_starts.partition_point(start => start <= position) - 1
  var month = 1, day = position - year_starts[year] + 1
  for length in month_lengths(year) {
    if day <= length { break }
    day -= length
    month += 1
  }

  Day { position, year, month, day, weekday: weekday_at(position) }
}

// 1 January 1886 was a Friday.
fn weekday_at(position: Int) -> Weekday {
  Weekday.all[(4 + position - year_starts[1886]).floor_mod(7)]
}

pub fn date_at(position: Int) -> Date {
  day = day_at(position)
  Date.of(day.year, day.month, day.day) else panic("the model's days are real")
}

pub fn dates_at(positions: [Int]) -> List<Date> { positions.map(date_at) }

test "the model's calendar agrees with itself, and with days that are well known" {
  year = each(0, 1900, 2000, 9999)
  expect days_of(year).all(day => day_at(day.position) == day)
  expect days_of(1900).size == 365 and days_of(2000).size == 366
  expect days_of(2000)[0].weekday == :saturday and last_position == 3_652_424
}
