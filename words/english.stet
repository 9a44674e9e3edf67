// Puts a set of days into English. It names months and never seasons, which readers take in
// different ways.

import time { Date, Day, Month, Year, month_names }
import ../core/account { Weekday }
import ../core/day_set { DaySet, Run }
import ./facts { Fact, MonthDay }
import ./outline { Outline }

// Up to this many things are named one by one.
const longest_list = 3

pub fn describe(days: DaySet) -> Text {
  proved require not days.is_empty()

  count = days.count()
  if count <= longest_list { return alternatives(days.dates().map(date_words)) }

  outline = Outline.of(days)
  is_exact = outline.fitting == days
  clauses = clauses_of(outline.facts)
  words =
    within_the_year(clauses) + across_the_years(clauses, outline.first_year, outline.last_year)
  if days.runs.size <= longest_list {
    listed = "a day {alternatives(days.runs.map(run_words))}"
    if not is_exact or listed.size < words.size { return listed }
  }

  if is_exact { return words }

  total = outline.fitting.count()
  "{words} (only {count.with_commas()} of those {total.with_commas()} days are possible)"
}

fn run_words(run: Run) -> Text {
  first = date_words(Date.from_day_number(run.first))
  last = date_words(Date.from_day_number(run.last))
  if run.first == run.last { "on {first}" } else { "from {first} to {last}" }
}

// An outline's facts, by kind. It never needs two of one kind, as one would imply the other.
type Clauses {
  weekday: Weekday? = none,
  months: List<Month>? = none,
  days_of_month: List<Day>? = none,
  part_of_year: (MonthDay, MonthDay)? = none,
  year_digits: Text? = none,
  between: (Date, Date)? = none,
}

fn clauses_of(said: [Fact]) -> Clauses {
  var clauses = Clauses {}
  for fact in said {
    match fact {
      :weekday(number) => clauses.weekday = Weekday.all.first_where(day => day.number == number)
      :months(months) => clauses.months = months
      :days_of_month(days) => clauses.days_of_month = days
      :part_of_year(from, to) => clauses.part_of_year = (from, to)
      :year_digits(pattern) => clauses.year_digits = pattern
      :between(first, last) => clauses.between = (first, last)
    }
  }

  clauses
}

// Begins a description, as in "a Tuesday in March" or "the 13th of a month".
fn within_the_year(clauses: Clauses) -> Text {
  subject = "a {clauses.weekday?.title else "day"}"
  months = clauses.months.map(
    numbers => number_list(numbers.map(month => (Size(month), month_name(month))))
  )
  var words = match (clauses.days_of_month, months) {
    (some(days), _) =>
      "{day_words(subject, clauses.weekday is not none, days)} of {months else "a month"}"
    (none, some(names)) => "{subject} in {names}"
    (none, none) => subject
  }

  if clauses.part_of_year is some((from, to)) {
    if words != subject { words.add(",") }
    words.add(" {part_of_year_words(from, to)}")
  }

  words
}

// Ends a description, as in " in the 1920s".
fn across_the_years(clauses: Clauses, first_year: Year, last_year: Year) -> Text {
  form = clauses.year_digits.map(pattern => " in a year of the form {pattern}") else ""
  if clauses.between is some((first, last)) {
    // After another range or a month, "from" would seem to belong to that.
    if clauses == Clauses { weekday: clauses.weekday, between: clauses.between } {
      return " from {date_words(first)} to {date_words(last)}"
    }

    return "{form}, no earlier than {date_words(first)} and no later than {date_words(last)}"
  }

  from = year_words(first_year)
  to = year_words(last_year)
  if not form.is_empty() { return "{form} from {from} to {to}" }
  if first_year == last_year {
    ends_in_one_month = clauses.months?.size == 1 and clauses.part_of_year is none
    return if ends_in_one_month { " {from}" } else { " in {from}" }
  }

  // "The 1900s" could be a decade or a century.
  is_decade = first_year % 10 == 0 and first_year % 100 != 0 and last_year == first_year + 9
  if is_decade { " in the {from}s" } else { " in the years {from} to {to}" }
}

fn day_words(subject: Str, has_weekday: Bool, days: [Day]) -> Text {
  if days is [first, .., last] and last - first + 1 == days.size {
    return "{subject} from the {ordinal(first)} to the {ordinal(last)}"
  }

  listed = "the {number_list(days.map(day => (Size(day), ordinal(day))))}"
  if has_weekday { "{subject} on {listed}" } else { listed }
}

// A part that runs across New Year is given as two, since "from December to January in 1921" would
// be read as one winter, and so rule out days of the other.
fn part_of_year_words(from: MonthDay, to: MonthDay) -> Text {
  if from <= to { return stretch_words(from, to) }
  "{stretch_words((1, 1), to)} or {stretch_words(from, (12, 31))}"
}

fn stretch_words(from: MonthDay, to: MonthDay) -> Text {
  "from {from.1} {month_name(from.0)} to {to.1} {month_name(to.0)}"
}

// Lists rising numbers by their names, with each long run shortened, as in "1st to 6th, 15th or
// 31st".
fn number_list(numbers: [(Size, Text)]) -> Text {
  var items = List<Text>(), start = 0
  for at, (number, name) in numbers {
    if numbers.get(at + 1)?.0 == number + 1 { continue }
    if at + 1 - start > longest_list {
      items.push("{numbers[start].1} to {name}")
    } else {
      for (_, single) in numbers[start..at + 1] { items.push(single) }
    }

    start = at + 1
  }

  alternatives(items)
}

// Joins items as in "a, b or c".
fn alternatives(items: [Text]) -> Text {
  if items.size <= 1 { return items.join("") }
  "{items[..items.size - 1].join(", ")} or {items[items.size - 1]}"
}

fn date_words(date: Date) -> Text {
  "{date.day} {month_name(date.month)} {year_words(date.year)}"
}

// Without its zeros, the year 23 would look like short for 1923.
fn year_words(year: Year) -> Text { year.zero_pad(4) }

fn month_name(month: Month) -> Text { month_names[month - 1] }

fn ordinal(day: Day) -> Text {
  suffix = match day {
    1 | 21 | 31 => "st"
    2 | 22 => "nd"
    3 | 23 => "rd"
    else => "th"
  }

  "{day}{suffix}"
}
