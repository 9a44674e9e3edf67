// Decides how a description ends: with a year's form, a single year, a list of stretches, or a
// range of years or of dates. Only a range leaves out the limits that are idle.

import time { Date, Year }
import ../core/day_set { DaySet }
import ./facts { Fact, all_hold }
import ./limits { has_no_idle_limit_after, is_idle_end, is_idle_start }
import ./outline { Outline }
import ./phrases { Phrase, all_allow, names_no_season }

// They're only kept to compare the lengths of two wordings.
pub type IdleLimits = kept | left_out

// Returns what follows an outline's days and months, as in "in the 1920s".
pub fn of_outline(outline: Outline, idle_limits: IdleLimits) -> List<Phrase> {
  claim every date: Date {
    if all_hold(outline.yearly_facts(), date) { all_allow(result, date) == outline.allows(date) }
  }

  claim if idle_limits is :left_out { has_no_idle_limit_after(outline.yearly_facts(), result) }
  claim names_no_season(result)

  proof outline.allows_by_parts()
  (first_year, last_year) = (outline.first_year, outline.last_year)
  if outline.year_digits() is some(form) {
    (first, last) =
      outline.between() else return [:year_form(form), :year_range(first_year, last_year)]
    return [:year_form(form), :comma, :bounds(first, last)]
  }

  facts = outline.yearly_facts()
  if outline.between() is some((first, last)) {
    // After another range or a month, "from" would seem to belong to that.
    if facts.all(fact => fact is :weekday(_)) {
      return [range_after(facts, :stretch(first, last), idle_limits)]
    }

    return [:comma, range_after(facts, :bounds(first, last), idle_limits)]
  }

  if first_year == last_year {
    ends_in_one_month = outline.months()?.size == 1 and outline.part_of_year() is none
    return if ends_in_one_month { [:year(first_year)] } else { [:in_year(first_year)] }
  }

  [range_after(facts, :years(first_year, last_year), idle_limits)]
}

// Returns what follows "a day", to give each stretch of these days.
pub fn of_stretches(days: DaySet, idle_limits: IdleLimits) -> Phrase {
  stretches =
    days.runs.map(run => (Date.from_day_number(run.first), Date.from_day_number(run.last)))
  [(first, last)] = stretches else return :stretches(stretches)
  range_after([], :stretch(first, last), idle_limits)
}

// A stretch and bounds mean the same, and differ in their words when they have both limits.
type Range = years(Year, Year) | stretch(Date, Date) | bounds(Date, Date)

fn Range.limits(self) -> (Date, Date) {
  match self {
    :years(first, last) =>
      (Date { year: first, month: 1, day: 1 }, Date { year: last, month: 12, day: 31 })
    :stretch(first, last) | :bounds(first, last) => (first, last)
  }
}

// Words a range that follows these facts.
fn range_after(facts: [Fact], range: Range, idle_limits: IdleLimits) -> Phrase {
  claim every date: Date {
    if all_hold(facts, date) {
      result.allows(date) == (range.limits().0 <= date <= range.limits().1)
    }
  }

  claim if idle_limits is :left_out { has_no_idle_limit_after(facts, [result]) }
  claim result is not :in_season(_, _)

  (first, last) = range.limits()
  has_start = idle_limits is :kept or not is_idle_start(first, facts)
  has_end = idle_limits is :kept or not is_idle_end(last, facts)
  range_phrase(range, has_start, has_end)
}

table range_phrase(range: Range, has_start: Bool, has_end: Bool) -> Phrase {
  :years(first, last)                     | true  | true  => closed_years(first, last)
  :years(first, _)                        | true  | false => :in_or_after(first)
  :years(_, last)                         | false | true  => :in_or_before(last)
  :stretch(first, last)                   | true  | true  => :stretches([(first, last)])
  :bounds(first, last)                    | true  | true  => :bounds(first, last)
  :stretch(first, _) or :bounds(first, _) | true  | false => :not_before(first)
  :stretch(_, last) or :bounds(_, last)   | false | true  => :not_after(last)
  _                                       | false | false => :in_any_year
}

fn closed_years(first: Year, last: Year) -> Phrase {
  // "The 1900s" could be a decade or a century.
  is_decade = first % 10 == 0 and first % 100 != 0 and last == first + 9
  if is_decade { :in_decade(first) } else { :in_years(first, last) }
}
