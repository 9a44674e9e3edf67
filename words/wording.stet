// Chooses the phrases that say an outline, or a few stretches of days.

import time { Date }
import ../core/day_set { DaySet }
import ./ending { IdleLimits }
import ./facts { all_hold }
import ./limits { has_no_idle_limit }
import ./outline { Outline }
import ./phrases { Phrase, all_allow, names_no_season }
import ./ranges { ranges_of }

// Up to this many things are named one by one.
pub const longest_list = 3

// Gives each stretch, as in "a day from 6 February 1923 to 5 March 1923 or on 6 December 1923".
pub fn of_stretches(days: DaySet, idle_limits: IdleLimits) -> List<Phrase> {
  claim every date: Date { all_allow(result, date) == days.includes_date(date) }
  claim if idle_limits is :left_out { has_no_idle_limit(result) }
  claim names_no_season(result)

  [:a_day, ending.of_stretches(days, idle_limits)]
}

// Says an outline, as in "a Tuesday in March in the 1920s".
pub fn of_outline(outline: Outline, idle_limits: IdleLimits) -> List<Phrase> {
  claim every date: Date { all_allow(result, date) == outline.allows(date) }
  claim if idle_limits is :left_out { has_no_idle_limit(result) }
  claim names_no_season(result)

  beginning = days_and_months(outline) + part_of_year(outline)
  prove every date: Date {
    all_allow(beginning, date) == all_hold(outline.yearly_facts(), date)
  }

  end = ending.of_outline(outline, idle_limits)
  proof limits.phrases_stand_for_facts(beginning, outline.yearly_facts(), end)
  beginning + end
}

// Begins a description, as in "a Tuesday in March" or "the 13th of a month".
fn days_and_months(outline: Outline) -> List<Phrase> {
  claim every date: Date {
    all_allow(result, date) == every fact in outline.facts {
      if fact is :weekday(_) | :months(_) | :days_of_month(_) { fact.holds(date) }
    }
  }

  claim every phrase in result { limits.has_no_limits(phrase) }

  subject: Phrase = if outline.weekday() is some(weekday) { :weekday(weekday) } else { :a_day }
  days = outline.days_of_month() else {
    months = outline.months() else return [subject]
    return [subject, :in_months(ranges_of(months, longest_list, month => month))]
  }

  // Each month is named, since "the 13th of January to September" would read as one stretch.
  of_months: Phrase = if outline.months() is some(months) {
    :of_months(months)
  } else {
    :of_a_month
  }

  if ranges_of(days, 1, day => day) is [(first, last)] and first < last {
    return [subject, :day_range(first, last), of_months]
  }

  listed = Phrase.days(ranges_of(days, longest_list, day => day))
  if subject is :a_day { [listed, of_months] } else { [subject, :on, listed, of_months] }
}

// A part that runs across New Year is given as two, since "from December to January in 1921" would
// be read as one winter, and so rule out days of the other.
fn part_of_year(outline: Outline) -> List<Phrase> {
  claim every date: Date {
    all_allow(result, date) == every fact in outline.facts {
      if fact is :part_of_year(_, _) { fact.holds(date) }
    }
  }

  claim every phrase in result { limits.has_no_limits(phrase) }

  (from, to) = outline.part_of_year() else return []
  parts =
    Phrase.parts_of_year(if from <= to { [(from, to)] } else { [((1, 1), to), (from, (12, 31))] })
  if outline.days_of_month() is none and outline.months() is none {
    [parts]
  } else {
    [:comma, parts]
  }
}
