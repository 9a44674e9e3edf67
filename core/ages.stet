// An age, as a source gives it or as two dates allow it.

part ages_lemmas

import ./age_ranges { AgeRange }
import ./full_ages { FullAge }
import ./months as month_counting { completion }
import ./units { Unit }

// From `least` to `greatest` completed units, including both. A full age is one number of years,
// with a remainder.
pub type Age {
  pub readonly least: Int,
  pub readonly greatest: Int,
  pub readonly unit: Unit,
  pub readonly remainder: Remainder? = none,
}
  claim 0 <= @least <= @greatest
  claim @remainder is none or (@unit is :years and @least == @greatest)

// The days count from when the last month was completed, or from birth if none was.
pub data Remainder { months: Int, days: Int } where 0 <= months <= 11 and 0 <= days <= 30

// Two ages are equal if they're written alike, so 1 week isn't equal to 7 to 13 days.
pub Age is Equal

pub type BadAge = negative(Int) | backwards(Int, Int) | too_many_months(Int) | too_many_days(Int)

pub BadAge is Shown {
  fn text(self) -> Text {
    match self {
      :negative(number) =>
        "an age can't have a negative number, and this has {number.with_commas()}"
      :backwards(from, to) => "the range of ages {from.with_commas()} to {to.with_commas()} is backwards; give the least first"
      :too_many_months(months) => "a full age has 0 to 11 months, and not {months.with_commas()}"
      :too_many_days(days) => "a full age has 0 to 30 days, and not {days.with_commas()}"
    }
  }
}

// Returns an age such as "72 years".
pub fn Age.new(count: Int, unit: Unit) -> Age fails BadAge {
  claim succeeds == (count >= 0)
  claim if succeeds { result.is_range(count, count, unit) }

  Age.range(count, count, unit)
}

// Returns an age such as "2 to 6 weeks", which includes both ends.
pub fn Age.range(least: Int, greatest: Int, unit: Unit) -> Age fails BadAge {
  claim succeeds == (0 <= least <= greatest)
  claim if succeeds { result.is_range(least, greatest, unit) }

  refuse_negative(least)
  refuse_negative(greatest)
  if least > greatest { fail :backwards(least, greatest) }
  Age { least, greatest, unit }
}

// Returns an age as on a gravestone, such as "72 years, 3 months and 10 days".
pub fn Age.full(years: Int, months: Int, days: Int) -> Age fails BadAge {
  claim succeeds == (0 <= years and 0 <= months <= 11 and 0 <= days <= 30)
  claim if succeeds {
    result.least == years
      and result.remainder is some(rest)
      and rest.months == months
      and rest.days == days
  }

  refuse_negative(years)
  refuse_negative(months)
  refuse_negative(days)
  if months > 11 { fail :too_many_months(months) }
  if days > 30 { fail :too_many_days(days) }
  Age { least: years, greatest: years, unit: :years, remainder: Remainder { months, days } }
}

// Returns a range that the package counted itself, and so needn't check.
internal fn Age.counted(least: Int, greatest: Int, unit: Unit) -> Age {
  proved require 0 <= least <= greatest

  Age { least, greatest, unit }
}

fn refuse_negative(number: Int) fails BadAge {
  claim fails == (number < 0)

  if number < 0 { fail :negative(number) }
}

spec fn Age.is_range(self, least: Int, greatest: Int, unit: Unit) -> Bool {
  @least == least and @greatest == greatest and @unit == unit and @remainder is none
}

// What it means for an age to be true of two days, by their numbers. The claims are written in
// terms of this.
pub spec fn Age.holds(self, birth: Int, event: Int) -> Bool {
  if @remainder is some(rest) {
    months = 12 * @least + rest.months
    event == completion(birth, months) + rest.days and event < completion(birth, months + 1)
  } else {
    @unit.completion(birth, @least) <= event < @unit.completion(birth, @greatest + 1)
  }
}

// The two kinds of age are worked out in different ways. This is where the code tells them apart,
// and puts years into months, and weeks into days.
internal type Kind = range(AgeRange) | full(FullAge)

internal fn Age.kind(self) -> Kind {
  match @remainder {
    some(rest) => :full(FullAge { months: i128(@least) * 12 + rest.months, days: rest.days })
    none => :range(AgeRange {
      begins: i128(@least) * @unit.size,
      ends: (i128(@greatest) + 1) * @unit.size,
      is_in_months: @unit.is_in_months,
    })
  }
}

pub Age is Shown {
  fn text(self) -> Text {
    greatest = @greatest.with_noun(@unit.noun)
    if @remainder is some(rest) {
      return "{greatest}, {rest.months.with_noun("month")} and {rest.days.with_noun("day")}"
    }

    if @least == @greatest { return greatest }
    "{@least.with_commas()} to {@greatest.with_commas()} {@unit.name}"
  }
}
