// The proof that a survey only marks days of the year that occur in its set.

part of survey

spec fn marks_only(occurs: [[Bool; 32]; 13], days: DaySet) -> Bool {
  every month in 1..13 {
    every day in 1..32 {
      if occurs[month][day] { has_month_day(days, month, day) }
    }
  }
}

spec fn has_month_day(days: DaySet, month: Int, day: Int) -> Bool {
  opaque

  any date: Date {
    days.includes_date(date) and date.month == month and date.day == day
  }
}

proof fn month_day_occurs(days: DaySet, date: Date) {
  require days.includes_date(date)
  claim has_month_day(days, date.month, date.day)
}
