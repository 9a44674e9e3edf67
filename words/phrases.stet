// The phrases that a description is made of, what each one means, and how it's spelled.

import time { Date, Day, Month, Year, month_names }
import ../core/account { Hemisphere, Season, Weekday, is_in_season }
import ../core/digits { could_spell }
import ./facts { MonthDay }

// Each pair is a range that includes both its ends, and each list is of alternatives.
pub type Phrase =
  | dates(List<Date>)  // 13 April 1923 or 13 July 1923
  | a_day
  | weekday(Weekday)  // a Tuesday
  | on
  | days(List<(Day, Day)>)  // the 1st to 6th, 15th or 31st
  | day_range(Day, Day)     // from the 10th to the 19th
  | of_a_month
  | of_months(List<Month>)           // of March or April
  | in_months(List<(Month, Month)>)  // in January to September
  | in_season(Season, Hemisphere)    // in summer
  | comma
  | parts_of_year(List<(MonthDay, MonthDay)>)  // from 11 March to 10 April
  | year(Year)                                 // 1923
  | in_year(Year)                              // in 1923
  | in_decade(Year)                            // in the 1920s
  | in_years(Year, Year)                       // in the years 1900 to 1909
  | in_or_after(Year)                          // in 1850 or later
  | in_or_before(Year)                         // in 1850 or earlier
  | in_any_year
  | year_form(Text)                // in a year of the form 19?5
  | year_range(Year, Year)         // from 1905 to 1995
  | bounds(Date, Date)             // no earlier than 15 March 1924 and no later than 31 March 1929
  | not_before(Date)               // no earlier than 15 March 1924
  | not_after(Date)                // no later than 31 March 1929
  | stretches(List<(Date, Date)>)  // from 6 February 1923 to 5 March 1923 or on 6 December 1923

// What it means for phrases to allow a day. The claims are written in terms of this.
pub spec fn all_allow(phrases: [Phrase], date: Date) -> Bool {
  every phrase in phrases { phrase.allows(date) }
}

// The same, for phrases that may name a season. If it runs across New Year, a single year or a
// year's form may be either of its two years, as in an account. Other limits apply to the day
// itself.
pub spec fn all_allow_as_account(phrases: [Phrase], date: Date) -> Bool {
  other_year = if date.month == 12 { date.year + 1 } else { date.year - 1 }
  every phrase in phrases {
    phrase.allows(date) or (names_season_across_new_year(phrases) and phrase.names_year(other_year))
  }
}

spec fn names_season_across_new_year(phrases: [Phrase]) -> Bool {
  any phrase in phrases {
    phrase is :in_season(season, hemisphere)
      and is_in_season(12, season, hemisphere)
      and is_in_season(1, season, hemisphere)
  }
}

spec fn Phrase.names_year(self, year: Int) -> Bool {
  match self {
    :year(named) | :in_year(named) => named == year
    :year_form(form) => 0 <= year <= 9999 and could_spell(form.bytes, year)
    else => false
  }
}

pub spec fn names_no_season(phrases: [Phrase]) -> Bool {
  every phrase in phrases { phrase is not :in_season(_, _) }
}

pub spec fn Phrase.allows(self, date: Date) -> Bool {
  match self {
    :a_day | :on | :of_a_month | :comma | :in_any_year => true
    :dates(dates) => dates.has(date)
    :weekday(weekday) => date.weekday() == Int(weekday) + 1
    :days(ranges) => any range in ranges { range.0 <= date.day <= range.1 }
    :day_range(first, last) => first <= date.day <= last
    :of_months(months) => months.has(date.month)
    :in_months(ranges) => any range in ranges { range.0 <= date.month <= range.1 }
    :in_season(season, hemisphere) => is_in_season(date.month, season, hemisphere)
    :parts_of_year(parts) => {
      day = (date.month, date.day)
      any part in parts { part.0 <= day <= part.1 }
    }
    :year(year) | :in_year(year) => date.year == year
    :in_decade(first) => date.year / 10 * 10 == first
    :in_years(first, last) | :year_range(first, last) => first <= date.year <= last
    :in_or_after(first) => first <= date.year
    :in_or_before(last) => date.year <= last
    :year_form(form) => could_spell(form.bytes, date.year)
    :bounds(first, last) => first <= date <= last
    :not_before(first) => first <= date
    :not_after(last) => date <= last
    :stretches(stretches) => any stretch in stretches { stretch.0 <= date <= stretch.1 }
  }
}

pub fn spell(phrases: [Phrase]) -> Text { phrases.map(words_of).join("") }

// A phrase that can't begin a description has a space before it.
fn words_of(phrase: Phrase) -> Text {
  match phrase {
    :dates(dates) => alternatives(dates.map(date_words))
    :a_day => "a day"
    :weekday(weekday) => "a {weekday.title}"
    :on => " on "
    :days(days) => "the {ranges_words(days, ordinal)}"
    :day_range(first, last) => " from the {ordinal(first)} to the {ordinal(last)}"
    :of_a_month => " of a month"
    :of_months(months) => " of {alternatives(months.map(month_name))}"
    :in_months(months) => " in {ranges_words(months, month_name)}"
    :in_season(season, _) => " in {season.name}"
    :comma => ","
    :parts_of_year(parts) => " {alternatives(parts.map(part_of_year_words))}"
    :year(year) => " {year_words(year)}"
    :in_year(year) => " in {year_words(year)}"
    :in_decade(first) => " in the {year_words(first)}s"
    :in_years(first, last) => " in the years {year_words(first)} to {year_words(last)}"
    :in_or_after(first) => " in {year_words(first)} or later"
    :in_or_before(last) => " in {year_words(last)} or earlier"
    :in_any_year => " in any year"
    :year_form(form) => " in a year of the form {form}"
    :year_range(first, last) => " from {year_words(first)} to {year_words(last)}"
    :bounds(first, last) =>
      " no earlier than {date_words(first)} and no later than {date_words(last)}"
    :not_before(first) => " no earlier than {date_words(first)}"
    :not_after(last) => " no later than {date_words(last)}"
    :stretches(stretches) => " {alternatives(stretches.map(stretch_words))}"
  }
}

fn stretch_words(stretch: (Date, Date)) -> Text {
  (first, last) = stretch
  if first == last { return "on {date_words(first)}" }
  "from {date_words(first)} to {date_words(last)}"
}

fn part_of_year_words(part: (MonthDay, MonthDay)) -> Text {
  (from, to) = part
  if from == to { return "on {from.1} {month_name(from.0)}" }
  "from {from.1} {month_name(from.0)} to {to.1} {month_name(to.0)}"
}

fn ranges_words<T: Equal + Copy>(ranges: [(T, T)], name: fn(T) -> Text) -> Text {
  alternatives(ranges.map(((first, last)) => if first == last {
    name(first)
  } else {
    "{name(first)} to {name(last)}"
  }))
}

// Joins items as in "a, b or c".
fn alternatives(items: [Text]) -> Text {
  if items.size <= 1 { return items.join("") }
  "{items[..items.size - 1].join(", ")} or {items[items.size - 1]}"
}

fn date_words(date: Date) -> Text {
  "{date.day} {month_name(date.month)} {year_words(date.year)}"
}

// Without its zeros, the year 23 would look like short for 1923.
fn year_words(year: Year) -> Text { year.zero_pad(4) }

fn month_name(month: Month) -> Text { month_names[month - 1] }

fn ordinal(day: Day) -> Text {
  suffix = match day {
    1 | 21 | 31 => "st"
    2 | 22 => "nd"
    3 | 23 => "rd"
    else => "th"
  }

  "{day}{suffix}"
}
