import time { Day }
import ../core/account { Account, Weekday, allowed_days }

fn days_of(said: Account, shift: Int = 0) -> DaySet {
  days = allowed_days(said)
  if days.is_empty() { panic("a test's account has no days") }
  days.shifted(shift) else panic("a test's shift leaves the calendar")
}

fn outline_of(days: DaySet) -> Outline {
  if days.is_empty() { panic("a test's set is empty") }
  Outline.of(days)
}

test "only the facts that are needed are kept" {
  days = days_of(Account { year: "192?", month: "03", weekday: :tuesday })
  expect outline_of(days) == Outline {
    first_year: 1920,
    last_year: 1929,
    facts: [:months([3]), :weekday(2)],
    fitting: days,
  }
}

test "a whole range of years needs no facts" {
  expect outline_of(days_of(Account { year: "192?" })).facts.is_empty()
}

test "years that aren't consecutive are told by their digits" {
  expect outline_of(days_of(Account { year: "19?5" })).facts == [:year_digits("19?5")]
}

test "a shifted month becomes a part of the year, and its weekday moves too" {
  days = days_of(Account { year: "19??", month: "03", weekday: :tuesday }, 10)
  expect outline_of(days).facts == [:part_of_year((3, 11), (4, 10)), :weekday(5)]
}

test "a part of the year may run across New Year" {
  outline = outline_of(days_of(Account { year: "192?", month: "12" }, 10))
  expect outline.facts.has(:part_of_year((12, 11), (1, 10)))
}

test "when no facts fit exactly, they allow more days and never fewer" {
  days = days_of(Account { year: "19?5" }, 10)
  fitting = outline_of(days).fitting
  expect fitting != days and fitting.intersection(days) == days
}

type Shift = Int where -400 <= it <= 400
type Span = Int where 0 <= it <= 30
type Choice = Int where 0 <= it <= 4

test "an outline that can't be exact has no fact that rules out one day in twenty or fewer" (
  span: Span,
  choices: [Choice; 3],
  weekday: Weekday?,
  shift: Shift,
) {
  said = Account {
    earliest_year: 1892,
    latest_year: 1894 + span,
    year: ["????", "???2", "???3", "?8??", "??9?"][choices[0]],
    month: ["??", "0?", "1?", "?2", "03"][choices[1]],
    day: ["??", "0?", "1?", "2?", "?1"][choices[2]],
    weekday,
  }

  if allowed_days(said).is_empty() { return }
  days = days_of(said, shift)
  outline = outline_of(days)
  if outline.fitting == days { return }
  for at in 0..outline.facts.size {
    others = outline.facts[..at] + outline.facts[at + 1..]
    allowed = days_fitting(outline.first_year, outline.last_year, others).count()
    expect (allowed - outline.fitting.count()) * 20 > allowed
  }
}

test "one day in twenty is the most that leaving out a fact may let in" {
  (possible, wider) = (first_days(50), first_days(100))
  expect is_close_enough(wider, first_days(95), possible)
  expect not is_close_enough(wider, first_days(94), possible)
}

fn first_days(count: Int) -> DaySet {
  days_of(Account { not_after: Date { year: 0, month: 1, day: 1 }.plus_days(count - 1) })
}

test "a fact isn't true of a set if even one day breaks it" {
  january = first_days(31)
  expect is_true_of_all(:months([1]), january)
  expect not is_true_of_all(:months([1]), first_days(32))
  expect not is_true_of_all(:days_of_month(List.filled_by(30, at => Day(at + 2))), january)
}
