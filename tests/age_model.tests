// Compares the three questions about ages with a slow, plain model, which tries pairs of days.
import partial_dates { Account, Age, Contradiction, OutsideCalendar, PartialDate, Unit }
import ./calendar { Day, dates_at, day_at, last_position, year_starts }
import ./helpers { exactly, expect_honest }
import ./model { Memory }

// The model's calendar goes on past its ends by repeating every 400 years.
fn any_day_at(position: Int) -> Day {
  day = day_at(position.floor_mod(year_starts[400]))
  Day { ..day, position, year: day.year + 400 * position.floor_div(year_starts[400]) }
}

// Returns the months completed, and the days since. It walks back to the day that completed the
// last.
fn months_and_days(birth: Int, event: Int) -> (Int, Int) {
  born = any_day_at(birth)
  var day = any_day_at(event)
  loop {
    months = (day.year - born.year) * 12 + day.month - born.month
    if day.day == born.day { return (months, event - day.position) }
    eve = if day.day == 1 {
      any_day_at(day.position - 1)
    } else {
      Day { ..day, position: day.position - 1, day: day.day - 1 }
    }

    if day.day == 1 and eve.day < born.day { return (months - 1, event - day.position) }
    day = eve
  }
}

fn completed(unit: Unit, birth: Int, event: Int) -> Int {
  match unit {
    :days => event - birth
    :weeks => (event - birth) / 7
    :months => months_and_days(birth, event).0
    :years => months_and_days(birth, event).0 / 12
  }
}

type Count = Int where 0 <= it <= 120
type Width = Int where 0 <= it <= 3
type Months = Int where 0 <= it <= 11
type Days = Int where 0 <= it <= 30
type DrawnAge = range(Count, Width, Unit) | full(Count, Months, Days)

fn age_of(drawn: DrawnAge) -> Age {
  match drawn {
    :range(least, width, unit) => Age.range(least, least + width, unit)
    :full(years, months, days) => Age.full(years, months, days)
  }
}

fn is_true(drawn: DrawnAge, birth: Int, event: Int) -> Bool {
  birth <= event and match drawn {
    :range(least, width, unit) => least <= completed(unit, birth, event) <= least + width
    :full(years, months, days) => months_and_days(birth, event) == (years * 12 + months, days)
  }
}

// Only pairs that are about this far apart are tried. Months stray under 5 days from their average.
fn rough_days(drawn: DrawnAge) -> (Int, Int) {
  (least, greatest) = match drawn {
    :range(count, width, unit) => (average_days(count, unit), average_days(count + width + 1, unit))
    :full(years, months, days) => {
      middle = average_days(years * 12 + months, :months) + days
      (middle, middle)
    }
  }

  (least - 7, greatest + 7)
}

fn average_days(count: Int, unit: Unit) -> Int {
  match unit {
    :days => count
    :weeks => count * 7
    :months => count * year_starts[400] / 4800
    :years => count * year_starts[400] / 400
  }
}

// Returns the days from `least` to `greatest` after a given one that fit it, in order.
fn days_near(given: [Int], least: Int, greatest: Int, fits: fn(Int, Int) -> Bool) -> List<Int> {
  var found = Set<Int>()
  for known in given {
    for day in known + least..=known + greatest {
      if not found.has(day) and fits(day, known) { found.add(day) }
    }
  }

  found.keys().sorted()
}

fn births_of(events: [Int], drawn: DrawnAge) -> List<Int> {
  (least, greatest) = rough_days(drawn)
  days_near(events, -greatest, -least, (birth, event) => is_true(drawn, birth, event))
}

fn events_of(births: [Int], drawn: DrawnAge) -> List<Int> {
  (least, greatest) = rough_days(drawn)
  days_near(births, least, greatest, (event, birth) => is_true(drawn, birth, event))
}

fn expect_days(days: [Int], work_out: fn() -> PartialDate fails OutsideCalendar | Contradiction) {
  if days.is_empty() {
    expect work_out() fails Contradiction {}
  } else if days.any(day => day < 0 or day > last_position) {
    expect work_out() fails OutsideCalendar {}
  } else {
    expect work_out().possible_days() == dates_at(days)
    expect_honest(work_out(), days)
  }
}

fn expect_both_ways(date: PartialDate, days: [Int], drawn: DrawnAge) {
  age = age_of(drawn)
  expect_days(births_of(days, drawn), () => date.birth_if_aged(age))
  expect_days(events_of(days, drawn), () => date.event_at_age(age))
}

test "a birth or an event has the model's days, and an honest description" (
  memory: Memory,
  drawn: DrawnAge,
) {
  (date, days) = model.remembered_date_and_days(memory)
  expect_both_ways(date, days, drawn)
}

// Generated dates and ages seldom meet at the end of a short month.
test "each day around February agrees with the model" {
  year = each(0, 1896, 1899, 9999)
  drawn = each(
    DrawnAge.range(0, 0, :years),
    DrawnAge.range(4, 0, :years),
    DrawnAge.range(1, 0, :months),
    DrawnAge.range(11, 2, :months),
    DrawnAge.full(0, 0, 28),
    DrawnAge.full(0, 1, 0),
    DrawnAge.full(0, 1, 29),
    DrawnAge.full(0, 11, 30),
    DrawnAge.full(1, 0, 29),
    DrawnAge.full(1, 1, 28),
  )

  for day in year_starts[year] + 25..year_starts[year] + 95 {
    expect_both_ways(exactly("{calendar.date_at(day)}"), [day], drawn)
  }
}

test "scattered dates agree with the model" (drawn: DrawnAge) {
  for account in [
    Account { earliest_year: 1899, latest_year: 1904, day: "3?" },
    Account { year: "1896", weekday: :monday },
    Account { year: "189?", month: "02", day: "2?" },
  ] {
    (date, days) = model.date_and_days(account)
    expect_both_ways(date, days, drawn)
  }
}

// Every pair of days is tried, so each date is kept to two years.
test "the least and the greatest age are the model's" (
  a: Memory,
  b: Memory,
  is_near: Bool,
  unit: Unit,
) {
  (birth, births) = model.remembered_date_and_days(Memory { ..a, years_before: 0, years_after: 1 })
  near = Memory {
    ..b,
    era: a.era,
    days_from_middle: (9 * a.days_from_middle + b.days_from_middle) / 10,
  }

  other = if is_near { near } else { b }
  (event, events) =
    model.remembered_date_and_days(Memory { ..other, years_before: 1, years_after: 0 })

  ages = births.flat_map(
    born => events.filter(day => born <= day).map(day => completed(unit, born, day))
  )
  if (ages.min(), ages.max()) is (some(least), some(greatest)) {
    expect birth.age_at(event, unit) == Age.range(least, greatest, unit)
  } else {
    expect birth.age_at(event, unit) fails Contradiction {}
  }
}
