// Dates with missing digits, vague seasons or bounds, whose arithmetic and comparisons keep track
// of exactly which days remain possible.

pub module

must not panic
must terminate

import time { Date, days_between }
import ./core/account
import ./core/ages
import ./core/day_set { DaySet }
import ./core/months
import ./core/plain { is_plain }
import ./core/reckoning { Sought, can_happen }
import ./core/spans
import ./core/units
import ./words/description { Description }
import ./words/limits { has_no_idle_limit }
import ./words/phrases { all_allow, all_allow_as_account, names_no_season }
import ./words/seasons

pub type Days = spans.Days

pub type Account = account.Account
pub type Weekday = account.Weekday
pub type Season = account.Season
pub type Hemisphere = account.Hemisphere
pub type Part = account.Part
pub type BadDigits = account.BadDigits
pub type DaysUntil = spans.DaysUntil
pub type DaysApart = spans.DaysApart
pub type Age = ages.Age
pub type Unit = units.Unit
pub type Remainder = ages.Remainder
pub type BadAge = ages.BadAge

// No day fits all that was said.
pub data Contradiction {}

Contradiction is Shown {
  fn text(self) -> Text { "no day fits all that is said about this date" }
}

// A shift or an age would put a possible day outside the years 0 to 9999.
pub data OutsideCalendar {}

OutsideCalendar is Shown {
  fn text(self) -> Text {
    "a possible day would fall outside the years 0 to 9999; give the date a narrower outer range of years"
  }
}

// The days on which something may have happened. There's always at least one.
pub type PartialDate { days: DaySet } where not days.is_empty()

// Two dates are equal if they have the same possible days. That doesn't make them the same day.
pub PartialDate is Equal

pub proof fn equal_dates_have_the_same_days(a: PartialDate, b: PartialDate) {
  claim (a == b) == every day: Date { a.could_be(day) == b.could_be(day) }

  if every day: Date { a.could_be(day) == b.could_be(day) } {
    day_set.same_dates_same_runs(a.days, b.days)
  }
}

// Returns the date whose possible days are those that fit every part of the account.
pub fn PartialDate.new(said: Account) -> PartialDate fails BadDigits | Contradiction {
  claim (fails BadDigits(_)) == not said.is_well_formed()
  claim if fails BadDigits(bad) { said.is_at_fault(bad) }
  claim if fails Contradiction(_) {
    every day: Date { not said.allows(day) }
  }

  claim if succeeds {
    every day: Date { result.could_be(day) == said.allows(day) }
  }

  // A year never cuts a season in two, unless a digit of the month is given.
  claim if succeeds and said.season is not none and said.month == "??" {
    every day: Date {
      every other: Date {
        if result.could_be(day) and account.are_in_one_season(day, other) {
          result.could_be(other) == said.other_parts_allow(other)
        }
      }
    }
  }

  claim if succeeds and not said.has_scattered_seasons() { is_plain(result.days) }

  days = account.allowed_days(said)
  proof plain.account_is_plain(said, days)
  if days.is_empty() { fail Contradiction {} }
  PartialDate { days }
}

pub fn PartialDate.could_be(self, day: Date) -> Bool { @days.has(day.day_number()) }

pub fn PartialDate.earliest(self) -> Date {
  claim @could_be(result)
  claim every day: Date {
    if @could_be(day) { result <= day }
  }

  Date.from_day_number(@days.first())
}

pub fn PartialDate.latest(self) -> Date {
  claim @could_be(result)
  claim every day: Date {
    if @could_be(day) { day <= result }
  }

  Date.from_day_number(@days.last())
}

// Returns how many days are possible.
pub fn PartialDate.day_count(self) -> Int {
  claim result == @possible_days().size

  @days.count()
}

// Lists the possible days, from the earliest to the latest.
pub fn PartialDate.possible_days(self) -> List<Date> {
  claim every day: Date { result.has(day) == @could_be(day) }
  claim day_set.is_rising(result)

  @days.dates()
}

// Describes the date in English, as in "a Tuesday in March in the 1920s". Every possible day fits
// the words. If other days fit them too, the description ends by saying how many are possible.
pub fn PartialDate.describe(self) -> Text {
  // This keeps the words tied to the phrases that the claims below are about.
  claim result == @description().words()

  @description().words()
}

fn PartialDate.description(self) -> Description {
  claim every day: Date {
    if @could_be(day) { all_allow(result.phrases, day) }
  }

  claim (result.remark is not none)
    == any day: Date { all_allow(result.phrases, day) and not @could_be(day) }
  claim if result.remark is some(remark) {
    remark.possible == @day_count() and remark.allowed == result.days_allowed()
  }

  // A new date is plain unless its seasons are scattered, and so is any combined from plain ones.
  claim if is_plain(@days) { result.remark is none }

  // A few stretches of days are described exactly too, and a few days are named.
  claim if @days.runs.size <= 3 { result.remark is none }
  claim if @day_count() <= 3 { result.phrases == [:dates(@possible_days())] }

  // A range only has a start, or an end, if that rules out a day.
  claim has_no_idle_limit(result.phrases)

  // Readers take seasons in different ways, unless a hemisphere is chosen.
  claim names_no_season(result.phrases)

  Description.of(@days)
}

// Describes the date as `describe` does, but with this hemisphere's name for a season where that
// says "in" and just its three months, as in "a day in summer in 1924". December to February stay
// as months beside a single year or a year's form, where their season would allow more days.
pub fn PartialDate.describe_with_seasons(self, hemisphere: Hemisphere) -> Text {
  claim result == @description_with_seasons(hemisphere).words()

  @description_with_seasons(hemisphere).words()
}

fn PartialDate.description_with_seasons(self, hemisphere: Hemisphere) -> Description {
  claim seasons.has_seasons_for_months(result.phrases, @description().phrases, hemisphere)
  claim result.remark == @description().remark

  // A reader is left with the same days, so none is ruled out, and the remark is still right.
  claim every day: Date {
    all_allow_as_account(result.phrases, day) == all_allow(@description().phrases, day)
  }

  usual = @description()
  Description { ..usual, phrases: seasons.with_seasons(usual.phrases, hemisphere) }
}

pub PartialDate is Shown {
  fn text(self) -> Text { @describe() }
}

// Combines two accounts of one event, and keeps the days that both allow.
pub fn PartialDate.combine(self, other: PartialDate) -> PartialDate fails Contradiction {
  claim succeeds == any day: Date { @could_be(day) and other.could_be(day) }
  claim if succeeds {
    every day: Date {
      result.could_be(day) == (@could_be(day) and other.could_be(day))
    }
  }

  claim if succeeds and is_plain(@days) and is_plain(other.days) { is_plain(result.days) }

  days = @days.intersection(other.days)
  proof plain.intersection_is_plain(@days, other.days, days)
  if days.is_empty() { fail Contradiction {} }
  combined = PartialDate { days }
  prove @could_be(combined.earliest()) and other.could_be(combined.earliest())
  combined
}

// Moves each possible day `days` later, or earlier if that's negative. It fails if even one would
// leave the calendar, since dropping that day would claim more than is known.
pub fn PartialDate.plus_days(self, days: Int) -> PartialDate fails OutsideCalendar {
  claim fails == any day: Date { @could_be(day) and day.plus_days(days) is none }
  claim if succeeds {
    every day: Date {
      result.could_be(day) == (day.plus_days(-days) is some(origin) and @could_be(origin))
    }
  }

  prove @could_be(@earliest()) and @could_be(@latest())
  moved = @days.shifted(days) else fail OutsideCalendar {}

  PartialDate { days: moved }
}

// Returns when someone was born, if they were this age on this date.
pub fn PartialDate.birth_if_aged(self, age: Age) -> PartialDate
    fails OutsideCalendar | Contradiction {
  claim (fails OutsideCalendar(_)) == @reaches_outside(:birth, age)
  claim if fails Contradiction(_) {
    every birth: Date {
      every event: Date { not (@could_be(event) and is_aged(age, birth, event)) }
    }
  }

  claim if succeeds {
    every birth: Date {
      result.could_be(birth) == any event: Date { @could_be(event) and is_aged(age, birth, event) }
    }
  }

  @work_out(:birth, age)
}

// Returns when something happened to someone who was born on this date, if they were this age.
pub fn PartialDate.event_at_age(self, age: Age) -> PartialDate
    fails OutsideCalendar | Contradiction {
  claim (fails OutsideCalendar(_)) == @reaches_outside(:event, age)
  claim if fails Contradiction(_) {
    every birth: Date {
      every event: Date { not (@could_be(birth) and is_aged(age, birth, event)) }
    }
  }

  claim if succeeds {
    every event: Date {
      result.could_be(event) == any birth: Date { @could_be(birth) and is_aged(age, birth, event) }
    }
  }

  @work_out(:event, age)
}

fn PartialDate.work_out(self, sought: Sought, age: Age) -> PartialDate
    fails OutsideCalendar | Contradiction {
  days = reckoning.days_sought(sought, age, @days) else fail OutsideCalendar {}
  if days.is_empty() { fail Contradiction {} }
  PartialDate { days }
}

// Returns the least and the greatest age at the event, for someone who was born on this date. Only
// pairs of days whose birth is no later than their event count.
pub fn PartialDate.age_at(self, event: PartialDate, unit: Unit) -> Age fails Contradiction {
  claim fails == event.is_certainly_before(self)
  claim if succeeds { result.unit == unit and result.remainder is none }
  claim if succeeds { can_happen(result.least, unit, @days, event.days) }
  claim if succeeds { can_happen(result.greatest, unit, @days, event.days) }
  claim if succeeds {
    every count: Int {
      if can_happen(count, unit, @days, event.days) { result.least <= count <= result.greatest }
    }
  }

  reckoning.age_range(@days, event.days, unit) else fail Contradiction {}
}

spec fn is_aged(age: Age, birth: Date, event: Date) -> Bool {
  age.holds(birth.day_number(), event.day_number())
}

// Nobody has an age before their birth, and an age in years is never a year out.
pub proof fn ages_go_by_birthdays(age: Age, birth: Date, event: Date) {
  spec has_had_birthday = (birth.month, birth.day) <= (event.month, event.day)
  spec years = event.year - birth.year - if has_had_birthday { 0 } else { 1 }
  claim if is_aged(age, birth, event) { birth <= event }
  claim if age.unit is :years and age.remainder is none {
    is_aged(age, birth, event) == (age.least <= years <= age.greatest)
  }

  months.completion_by_dates(birth, age.least, event)
  months.completion_by_dates(birth, 12 * age.least + (age.remainder?.months else 0), event)
  months.completion_by_dates(birth, 12 * (age.greatest + 1), event)
}

// Whether a day outside the calendar makes the age true with a possible day of this date.
spec fn PartialDate.reaches_outside(self, sought: Sought, age: Age) -> Bool {
  any day: i128 {
    not day_set.is_in_calendar(day) and sought.fits_any(day, age, @days)
  }
}

// Whether every possible day of this date comes before every possible day of the other. If not, it
// may still be the earlier one.
pub fn PartialDate.is_certainly_before(self, other: PartialDate) -> Bool {
  claim result == every ours: Date {
    every theirs: Date {
      if @could_be(ours) and other.could_be(theirs) { ours < theirs }
    }
  }

  @latest() < other.earliest()
}

// Whether some possible day of this date comes before some possible day of the other.
pub fn PartialDate.could_be_before(self, other: PartialDate) -> Bool {
  claim result == any ours: Date {
    any theirs: Date { @could_be(ours) and other.could_be(theirs) and ours < theirs }
  }

  @earliest() < other.latest()
}

// All that's known about where one date stands to another.
pub table Order   | words: Str {
  earlier         | "certainly earlier"
  earlier_or_same | "earlier or on the same day"
  same            | "certainly on the same day"
  same_or_later   | "on the same day or later"
  later           | "certainly later"
  unknown         | "possibly earlier and possibly later"
}

pub Order is Shown {
  fn text(self) -> Text { @words }
}

// Says where this date stands to the other, so `:earlier` means that this one is earlier.
pub fn PartialDate.compared_with(self, other: PartialDate) -> Order {
  claim (result is :earlier) == @is_certainly_before(other)
  claim (result is :later) == other.is_certainly_before(self)
  claim (result is :earlier | :earlier_or_same | :unknown) == @could_be_before(other)
  claim (result is :later | :same_or_later | :unknown) == other.could_be_before(self)
  claim if result is :earlier_or_same | :same | :same_or_later {
    any day: Date { @could_be(day) and other.could_be(day) }
  }

  match (@could_be_before(other), other.could_be_before(self)) {
    (true, true) => :unknown
    (true, false) => if @is_certainly_before(other) { :earlier } else { :earlier_or_same }
    (false, true) => if other.is_certainly_before(self) { :later } else { :same_or_later }
    (false, false) => :same
  }
}

// Returns the least and the greatest number of days from this date to the other. A number is
// negative where the other date would be the earlier one.
pub fn PartialDate.days_until(self, other: PartialDate) -> DaysUntil {
  claim every ours: Date {
    every theirs: Date {
      if @could_be(ours) and other.could_be(theirs) {
        result.least <= days_between(ours, theirs) <= result.greatest
      }
    }
  }

  claim result.least == days_between(@latest(), other.earliest())
  claim result.greatest == days_between(@earliest(), other.latest())

  DaysUntil {
    least: other.days.first() - @days.last(),
    greatest: other.days.last() - @days.first(),
  }
}

// Returns the least and the greatest number of days between two dates, whichever comes first.
pub fn PartialDate.days_apart(self, other: PartialDate) -> DaysApart {
  claim every ours: Date {
    every theirs: Date {
      if @could_be(ours) and other.could_be(theirs) {
        result.least <= days_between(ours, theirs).abs() <= result.greatest
      }
    }
  }

  claim @could_be_apart(other, result.least) and @could_be_apart(other, result.greatest)

  closest = @days.closest_days(other.days)
  proof time.date_round_trip_from_day(closest.0)
  proof time.date_round_trip_from_day(closest.1)
  prove @could_be(Date.from_day_number(closest.0))
    and other.could_be(Date.from_day_number(closest.1))

  signed = @days_until(other)
  DaysApart { least: day_set.distance(closest), greatest: max(-signed.least, signed.greatest) }
}

spec fn PartialDate.could_be_apart(self, other: PartialDate, days: Int) -> Bool {
  any ours: Date {
    any theirs: Date {
      @could_be(ours) and other.could_be(theirs) and days_between(ours, theirs).abs() == days
    }
  }
}
