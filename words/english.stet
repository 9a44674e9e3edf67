// Puts a set of days into English, by choosing the phrases that say it.

import time { Date, Day, DayNumber, Month, Year }
import ../core/account { Weekday }
import ../core/day_set { DaySet, count_days }
import ../core/digits { could_spell }
import ../core/plain { is_plain }
import ./facts { Fact, MonthDay }
import ./ending { IdleLimits }
import ./limits { has_no_idle_limit }
import ./outline { Outline }
import ./phrases { Phrase, all_allow, names_no_season, spell }

// Up to this many things are named one by one.
const longest_list = 3

// It has a remark if its phrases allow days that aren't possible.
pub data Description { phrases: List<Phrase>, remark: Remark? = none }
pub data Remark { possible: Int, allowed: Int }

pub spec fn Description.days_allowed(self) -> Int {
  count_days(
    day => DayNumber.of(day) is some(number) and all_allow(@phrases, Date.from_day_number(number))
  )
}

proof fn same_days_same_count(description: Description, days: DaySet) {
  require every date: Date {
    all_allow(description.phrases, date) == days.includes(date.day_number())
  }

  claim description.days_allowed() == count_days(day => days.includes(day))
}

pub fn Description.of(days: DaySet) -> Description {
  require not days.is_empty()
  claim every date: Date {
    if days.includes(date.day_number()) { all_allow(result.phrases, date) }
  }

  claim (result.remark is none) == every date: Date {
    if all_allow(result.phrases, date) { days.includes(date.day_number()) }
  }

  claim if result.remark is some(remark) {
    remark.possible == days.count() and remark.allowed == result.days_allowed()
  }

  claim if is_plain(days) or days.runs.size <= 3 { result.remark is none }
  claim if days.count() <= 3 { result.phrases == [:dates(days.dates())] }
  claim has_no_idle_limit(result.phrases)
  claim names_no_season(result.phrases)

  count = days.count()
  if count <= longest_list { return Description { phrases: [:dates(days.dates())] } }

  outline = Outline.of(days)
  is_exact = outline.fitting == days
  prove if every date: Date {
    outline.fitting.includes(date.day_number()) == days.includes(date.day_number())
  } {
    is_exact
  } by {
    day_set.same_dates_same_runs(outline.fitting, days)
  }

  if days.runs.size <= longest_list and (not is_exact or are_stretches_shorter(days, outline)) {
    return Description { phrases: stretches_of(days, :left_out) }
  }

  phrases = phrases_of(outline, :left_out)
  if is_exact { return Description { phrases } }
  proof same_days_same_count(Description { phrases }, outline.fitting)
  Description { phrases, remark: Remark { possible: count, allowed: outline.fitting.count() } }
}

// The limits all count here, so that the calendar's ends don't sway the choice.
fn are_stretches_shorter(days: DaySet, outline: Outline) -> Bool {
  spell(stretches_of(days, :kept)).size < spell(phrases_of(outline, :kept)).size
}

pub fn Description.words(self) -> Text {
  said = spell(@phrases)
  Remark { possible, allowed } = @remark else return said
  "{said} (only {possible.with_commas()} of those {allowed.with_commas()} days are possible)"
}

fn stretches_of(days: DaySet, idle_limits: IdleLimits) -> List<Phrase> {
  claim every date: Date { all_allow(result, date) == days.includes(date.day_number()) }
  claim if idle_limits is :left_out { has_no_idle_limit(result) }
  claim names_no_season(result)

  [:a_day, ending.of_stretches(days, idle_limits)]
}

fn phrases_of(outline: Outline, idle_limits: IdleLimits) -> List<Phrase> {
  claim every date: Date { all_allow(result, date) == outline.allows(date) }
  claim if idle_limits is :left_out { has_no_idle_limit(result) }
  claim names_no_season(result)

  beginning = days_and_months(outline) + part_of_year(outline)
  prove every date: Date {
    all_allow(beginning, date) == limits.all_hold(outline.yearly_facts(), date)
  }

  end = ending.of_outline(outline, idle_limits)
  proof limits.phrases_stand_for_facts(beginning, outline.yearly_facts(), end)
  beginning + end
}

// Begins a description, as in "a Tuesday in March" or "the 13th of a month".
fn days_and_months(outline: Outline) -> List<Phrase> {
  claim every date: Date {
    all_allow(result, date) == every fact in outline.facts {
      if fact is :weekday(_) | :months(_) | :days_of_month(_) { fact.holds(date) }
    }
  }

  claim every phrase in result { limits.has_no_limits(phrase) }

  subject: Phrase = if outline.weekday() is some(weekday) { :weekday(weekday) } else { :a_day }
  days = outline.days_of_month() else {
    months = outline.months() else return [subject]
    return [subject, :in_months(ranges_of(months, longest_list, month => month))]
  }

  // Each month is named, since "the 13th of January to September" would read as one stretch.
  of_months: Phrase = if outline.months() is some(months) {
    :of_months(months)
  } else {
    :of_a_month
  }

  if ranges_of(days, 1, day => day) is [(first, last)] and first < last {
    return [subject, :day_range(first, last), of_months]
  }

  listed = Phrase.days(ranges_of(days, longest_list, day => day))
  if subject is :a_day { [listed, of_months] } else { [subject, :on, listed, of_months] }
}

// A part that runs across New Year is given as two, since "from December to January in 1921" would
// be read as one winter, and so rule out days of the other.
fn part_of_year(outline: Outline) -> List<Phrase> {
  claim every date: Date {
    all_allow(result, date) == every fact in outline.facts {
      if fact is :part_of_year(_, _) { fact.holds(date) }
    }
  }

  claim every phrase in result { limits.has_no_limits(phrase) }

  (from, to) = outline.part_of_year() else return []
  parts =
    Phrase.parts_of_year(if from <= to { [(from, to)] } else { [((1, 1), to), (from, (12, 31))] })
  if outline.days_of_month() is none and outline.months() is none {
    [parts]
  } else {
    [:comma, parts]
  }
}

// Makes one range of each run of more than `most_listed` consecutive numbers, and one of each other
// number, as in "1st to 6th, 15th or 31st".
fn ranges_of<T: Plain>(
  items: [T],
  most_listed: Size,
  number_of: pure fn(T) -> Int,
) -> List<(T, T)> {
  claim every number: Int {
    (any range in result { number_of(range.0) <= number <= number_of(range.1) })
      == any item in items { number_of(item) == number }
  }

  var ranges = List<(T, T)>(), start = 0
  for at, item in items {
    // The numbers from `start` to here are consecutive.
    invariant every i in start..min(at + 1, items.size) {
      number_of(items[i]) == number_of(items[start]) + i - start
    }

    invariant every number: Int {
      (any range in ranges { number_of(range.0) <= number <= number_of(range.1) })
        == any i in 0..start { number_of(items[i]) == number }
    }

    if at + 1 < items.size and number_of(items[at + 1]) == number_of(item) + 1 { continue }
    add_consecutive(edit ranges, items[start..at + 1], most_listed, number_of)
    start = at + 1
  }

  ranges
}

// Adds these numbers as one range, or each by itself if they're few.
fn add_consecutive<T: Plain>(
  edit ranges: List<(T, T)>,
  items: [T],
  most_listed: Size,
  number_of: pure fn(T) -> Int,
) {
  proved require every at, item in items { number_of(item) == number_of(items[0]) + at }
  claim every number: Int {
    (any range in ranges { number_of(range.0) <= number <= number_of(range.1) })
      == ((any range in old ranges { number_of(range.0) <= number <= number_of(range.1) })
        or any item in items { number_of(item) == number })
  }

  if items.size > most_listed {
    prove every number in number_of(items[0])..number_of(items[0]) + items.size {
      any item in items { number_of(item) == number }
    } by {
      prove number_of(items[number - number_of(items[0])]) == number
    }

    ranges.push((items[0], items[items.size - 1]))
  } else {
    for item in items { ranges.push((item, item)) }
  }
}
