// Reads a description as a person would, and finds the model's days that fit it. It shares nothing
// with the code that writes descriptions, and panics at a word that it doesn't know, a range that
// it could take in two ways, or a limit that rules out no day.
import ./calendar { Day }
import ./model

const months: List<Text> =
  "January February March April May June July August September October November December".words()
    .map(word => copy word)

// Returns the positions of the days that fit, in the model's calendar.
pub fn days_fitting(description: Str) -> List<Int> {
  plain = description.replace(",", "")
  words = plain.words().list()
  if has_range_to_itself(words) { panic("a range ends where it begins: {description}") }
  if has_days_and_range_of_months(words) {
    panic("days of several months read as one stretch: {description}")
  }

  var fitting = days_of_years_named(words), at = 0
  while at < words.size {
    if not words.has("form") and has_idle_limit(words[..at], words[at..]) {
      panic("a limit rules out no day: {description}")
    }

    at += read_phrase(words[at..], edit fitting)
  }

  fitting.map(day => day.position)
}

// Whether the ending is one range, with a limit that every day of the beginning meets.
fn has_idle_limit(beginning: [Str], ending: [Str]) -> Bool {
  (start, end) = read_range(ending) else return false
  (start is some(first) and not has_day(beginning, 0, first / 10_000, day => key(day) < first))
    or (end is some(last) and not has_day(beginning, last / 10_000, 9999, day => key(day) > last))
}

// Whether some day of these years fits the beginning and passes the test.
fn has_day(beginning: [Str], first_year: Int, last_year: Int, passes: fn(Day) -> Bool) -> Bool {
  for year in first_year..=last_year {
    var days = calendar.days_of(year), at = 0
    while at < beginning.size { at += read_phrase(beginning[at..], edit days) }
    if days.any(day => passes(day)) { return true }
  }

  false
}

// Returns the limits of the words, if they're just one range of years or of dates.
pub fn read_range(words: [Str]) -> (Int?, Int?)? {
  match words {
    ["in", "the", "years", from, "to", to] | ["from", from, "to", to] =>
      (first_day_of(from), last_day_of(to))
    ["in", "the", decade] if decade.ends_with("0s") and not decade.ends_with("00s") =>
      (first_day_of(decade.trim_suffix("s")), last_day_of("{decade.trim_suffix("0s")}9"))
    ["in", year, "or", "later"] => (first_day_of(year), none)
    ["in", year, "or", "earlier"] => (none, last_day_of(year))
    ["in", "any", "year"] => (none, none)
    ["no", "earlier", "than", _, _, _] => (date_of(words[3..]), none)
    ["no", "later", "than", _, _, _] => (none, date_of(words[3..]))
    ["from", _, _, _, "to", _, _, _] => (date_of(words[1..]), date_of(words[5..]))
    ["no", "earlier", "than", _, _, _, "and", "no", "later", "than", _, _, _] =>
      (date_of(words[3..]), date_of(words[10..]))
    else => none
  }
}

// "From 1 January to 1 January" may be one day or a whole year, and "the 3rd to the 3rd" and "March
// to March" are as unclear. An end of a range has up to three words.
fn has_range_to_itself(words: [Str]) -> Bool {
  for at, word in words {
    if word != "to" { continue }
    for size in 1..=3 {
      if words[..at].last_items(size) == words[at + 1..].first_items(size) { return true }
    }
  }

  false
}

// "The 13th of January to September" may be nine days, or every day from 13 January.
fn has_days_and_range_of_months(words: [Str]) -> Bool {
  if words.all(word => ordinal_of(word) is none) { return false }
  for at in 0..words.size {
    if words[at..] is [_, "to", month, ..] and month_of(month) is not none { return true }
  }

  false
}

// Only the years between those that are named need to be searched, unless an end is left open.
fn days_of_years_named(words: [Str]) -> List<Day> {
  var years = words.filter(is_year).map(number)
  for word in words {
    if word.strip_suffix("s") is some(decade) and is_year(decade) {
      years.extend([number(decade), number(decade) + 9])
    }
  }

  match words {
    [.., "any", "year"] => years.extend([0, 9999])
    [.., "and", "no", "later", "than", _, _, _] => {}
    [.., "or", "earlier"] | [.., "no", "later", "than", _, _, _] => years.push(0)
    [.., "or", "later"] | [.., "no", "earlier", "than", _, _, _] => years.push(9999)
    else => {}
  }

  first = years.min() else panic("the words name no year")
  last = years.max() else first
  var days = List<Day>()
  for year in first..=last { days.append(calendar.days_of(year)) }
  days
}

// Keeps the days that fit the phrase that `words` begins with, and returns its length in words.
fn read_phrase(words: [Str], edit fitting: List<Day>) -> Int {
  if read_range(words) is some((start, end)) {
    return keep(
      edit fitting,
      words.size,
      day => (start else 0) <= key(day) <= (end else 99_991_231),
    )
  }

  match words {
    ["a", "day", ..] => 2
    ["a", weekday, ..] => keep(edit fitting, 2, day => day.weekday.name == weekday.lower_ascii())
    ["on", "the", ..] => 1
    ["on" | "from", _, month, year, ..] if month_of(month) is not none and is_year(year) => {
      stretches = read_stretches(words)
      keep(edit fitting, words.size, day => stretches.any(((from, to)) => from <= key(day) <= to))
    }
    ["of", "a", "month", ..] => 3
    ["in", "a", "year", "of", "the", "form", form, ..] =>
      keep(edit fitting, 7, day => model.matches(form, day.year.zero_pad(4)))
    ["in", year, ..] if is_year(year) => keep(edit fitting, 2, day => day.year == number(year))
    [year, ..] if is_year(year) => keep(edit fitting, 1, day => day.year == number(year))
    ["in" | "of", ..] => {
      (listed, size) = read_list(words[1..], word => month_of(word))
      keep(edit fitting, 1 + size, day => listed.has(day.month))
    }
    ["the", ..] => {
      (listed, size) = read_list(words[1..], word => ordinal_of(word))
      keep(edit fitting, 1 + size, day => listed.has(day.day))
    }
    ["from", "the", from, "to", "the", to, ..] => {
      (listed, _) = read_list([from, "to", to], word => ordinal_of(word))
      keep(edit fitting, 6, day => listed.has(day.day))
    }
    ["from", from, "to", to, ..] =>
      keep(edit fitting, 4, day => year_of(from) <= day.year <= year_of(to))
    ["on", ..] | ["from", _, _, "to", ..] => {
      (parts, size) = read_parts_of_year(words)
      keep(edit fitting, size, day => parts.any(((from, to)) => from <= key(day) % 10_000 <= to))
    }
    else => {
      named = words.filter(word => word != "or")
      dates = named.chunks(3).map(date => date_of(date))
      keep(edit fitting, words.size, day => dates.has(key(day)))
    }
  }
}

fn keep(edit fitting: List<Day>, phrase_size: Int, fits: fn(Day) -> Bool) -> Int {
  fitting.retain(day => fits(day))
  phrase_size
}

// Reads a list such as "1st to 6th 15th or 31st", and also returns its length in words.
fn read_list(words: [Str], value_of: fn(Str) -> Int?) -> (List<Int>, Int) {
  var values = List<Int>()
  for at, word in words {
    if word == "or" or word == "to" { continue }
    value = value_of(word) else return (values, at)
    from = if at > 0 and words[at - 1] == "to" { values[values.size - 1] } else { value }
    for listed in from..=value { values.push(listed) }
  }

  (values, words.size)
}

// Reads alternatives such as "on 1 March 1923 or from 5 March 1923 to 9 March 1923".
fn read_stretches(words: [Str]) -> List<(Int, Int)> {
  var stretches = List<(Int, Int)>(), at = 0
  while at < words.size {
    match words[at..] {
      ["or", ..] => at += 1
      ["on", ..] => {
        stretches.push((date_of(words[at + 1..]), date_of(words[at + 1..])))
        at += 4
      }
      ["from", _, _, _, "to", ..] => {
        stretches.push((date_of(words[at + 1..]), date_of(words[at + 5..])))
        at += 8
      }
      else => panic("that isn't a stretch of days")
    }
  }

  stretches
}

// Reads alternatives such as "on 1 January or from 11 March to 10 April", and also returns their
// length in words.
fn read_parts_of_year(words: [Str]) -> (List<(Int, Int)>, Int) {
  var parts = List<(Int, Int)>(), at = 0
  loop {
    size = if words[at] == "on" { 3 } else { 6 }
    parts.push((month_day_of(words[at + 1..]), month_day_of(words[at + size - 2..])))
    at += size
    if words[at..] is not ["or", ..] { return (parts, at) }
    at += 1
  }
}

// Dates are compared as numbers, such as 19230313.
fn key(day: Day) -> Int { day.year * 10_000 + day.month * 100 + day.day }

fn date_of(words: [Str]) -> Int { year_of(words[2]) * 10_000 + month_day_of(words) }

fn first_day_of(year: Str) -> Int { date_of(["1", "January", year]) }

fn last_day_of(year: Str) -> Int { date_of(["31", "December", year]) }

fn month_day_of(words: [Str]) -> Int {
  (month_of(words[1]) else panic("that isn't a month")) * 100 + number(words[0])
}

fn month_of(word: Str) -> Int? { months.find_where(month => month == word).map(at => at + 1) }

fn ordinal_of(word: Str) -> Int? {
  if ["st", "nd", "rd", "th"].any(suffix => word.ends_with(suffix)) {
    word[..word.size - 2].to_int()
  } else {
    none
  }
}

fn is_year(word: Str) -> Bool { word.size == 4 and word.to_int() is not none }

fn year_of(word: Str) -> Int {
  if is_year(word) { number(word) } else { panic("that isn't a year") }
}

fn number(word: Str) -> Int { word.to_int() else panic("that isn't a number") }
