// Sets of days that can be told by their parts, as those of most accounts can until they're
// shifted. This is only for proofs. It links what an account says to what a description is able to
// say.

import time { Date }
import ./account { Account }
import ./day_set { DaySet }
import ./digits { could_spell, digit_at }

// Whether the set has every day that resembles its own.
pub spec fn is_plain(days: DaySet) -> Bool {
  every date: Date {
    if resembles(date, days) { days.includes_date(date) }
  }
}

// Whether no one part of the date tells it from the days of the set. Its weekday, or a digit of its
// year, only does so if they all share another.
pub spec fn resembles(date: Date, days: DaySet) -> Bool {
  (any other: Date { days.includes_date(other) and other <= date })
    and (any other: Date { days.includes_date(other) and date <= other })
    and (any other: Date { days.includes_date(other) and other.month == date.month })
    and (any other: Date { days.includes_date(other) and other.day == date.day })
    and has_like_weekday(date, days)
    and every place in 0..4 { has_like_digit(date, days, place) }
}

pub spec fn has_like_weekday(date: Date, days: DaySet) -> Bool {
  any a: Date {
    any b: Date {
      days.includes_date(a)
        and days.includes_date(b)
        and (a.weekday() == date.weekday() or a.weekday() != b.weekday())
    }
  }
}

pub spec fn has_like_digit(date: Date, days: DaySet, place: Int) -> Bool {
  any a: Date {
    any b: Date {
      days.includes_date(a)
        and days.includes_date(b)
        and (digit_at(a.year, place) == digit_at(date.year, place)
          or digit_at(a.year, place) != digit_at(b.year, place))
    }
  }
}

pub proof fn account_is_plain(said: Account, days: DaySet) {
  require said.is_well_formed()
  require every date: Date { days.includes_date(date) == said.allows(date) }
  claim said.has_scattered_seasons() or is_plain(days)

  if said.has_scattered_seasons() { return }
  prove every date: Date {
    if resembles(date, days) { days.includes_date(date) }
  } by {
    prove said.other_parts_allow(date)
    if said.may_name_either_year() {
      prove every a: Date {
        every b: Date {
          if days.includes_date(a) and days.includes_date(b) and a <= date <= b {
            said.year_allows(date)
          }
        }
      } by {
        seasons_between_fit(said, a, date, b)
      }
    } else {
      prove every other: Date {
        if days.includes_date(other) { digits.agrees_by_place(said.year.bytes, other.year) }
      }

      prove every place in 0..4 {
        said.year.bytes[place] == '?' or said.year.bytes[place] == '0' + digit_at(date.year, place)
      } by {
        prove has_like_digit(date, days, place)
      }

      digits.year_by_place(said.year.bytes, date.year)
    }

    // Either way the year fits, and it was the only part left to show.
    prove said.year_allows(date)
  }
}

// Consecutive years touch consecutive seasons, so bounds can say all that the year does.
proof fn seasons_between_fit(said: Account, first: Date, date: Date, last: Date) {
  require said.is_well_formed() and said.may_name_either_year() and not said.has_scattered_seasons()
  require said.allows(first) and said.allows(last) and said.other_parts_allow(date)
  require first <= date <= last
  claim said.year_allows(date)

  // With no hole in the digits, the years that fit are consecutive.
  prove every a in 0..10_000 {
    every b in 0..10_000 {
      every year in a..b + 1 {
        if could_spell(said.year.bytes, a) and could_spell(said.year.bytes, b) {
          could_spell(said.year.bytes, year)
        }
      }
    }
  }
}

pub proof fn intersection_is_plain(a: DaySet, b: DaySet, both: DaySet) {
  require every date: Date {
    both.includes_date(date) == (a.includes_date(date) and b.includes_date(date))
  }

  claim if is_plain(a) and is_plain(b) { is_plain(both) }

  prove every date: Date {
    if resembles(date, both) { resembles(date, a) and resembles(date, b) }
  }
}
