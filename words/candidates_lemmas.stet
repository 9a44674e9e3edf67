// The proof that the proposed facts leave out nothing that an account could have said.

part of candidates

// If the lists hold just the parts that occur in the set, a date that fits them all resembles it.
proof fn resembles_by_parts(
  days: DaySet,
  first: Date,
  last: Date,
  years: [Year],
  form: Str,
  months: [Month],
  days_of_month: [Day],
) {
  require days.includes_date(first) and days.includes_date(last)
  require every date: Date {
    if days.includes_date(date) {
      first <= date <= last
        and years.has(date.year)
        and months.has(date.month)
        and days_of_month.has(date.day)
    }
  }

  require every year in years {
    any date: Date { days.includes_date(date) and date.year == year }
  }

  require every month in months {
    any date: Date { days.includes_date(date) and date.month == month }
  }

  require every day in days_of_month {
    any date: Date { days.includes_date(date) and date.day == day }
  }

  require form.size == 4 and are_shared_digits(form.bytes, years)
  claim every date: Date {
    if days.includes_date(date) { digits.could_spell(form.bytes, date.year) }
  }

  claim every date: Date {
    if first <= date <= last
        and months.has(date.month)
        and days_of_month.has(date.day)
        and digits.could_spell(form.bytes, date.year)
        and (date.weekday() == first.weekday() or any other: Date {
          days.includes_date(other) and other.weekday() != first.weekday()
        }) {
      resembles(date, days)
    }
  } by {
    digits.year_by_place(form.bytes, date.year)
    prove every place in 0..4 { plain.has_like_digit(date, days, place) } by {
      cases form.bytes[place] == '?'
    }
  }
}
