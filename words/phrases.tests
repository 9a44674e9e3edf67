// The proofs stop at the phrases, so these tie each of their words down. They write the names out,
// and take none from the code.

import ../tests/helpers { on }

test "each phrase is spelled as it's meant" {
  (early, late) = (on("0023-03-15"), on("1929-12-31"))
  (phrase, words): (Phrase, Text) = each(
    (:dates([early]), "15 March 0023"),
    (:dates([early, late]), "15 March 0023 or 31 December 1929"),
    (:a_day, "a day"),
    (:on, " on "),
    (:days([(1, 6), (15, 15), (31, 31)]), "the 1st to 6th, 15th or 31st"),
    (:day_range(2, 23), " from the 2nd to the 23rd"),
    (:of_a_month, " of a month"),
    (:of_months([1, 2, 3, 4, 6, 12]), " of January, February, March, April, June or December"),
    (:in_months([(2, 2), (4, 9)]), " in February or April to September"),
    (:comma, ","),
    (
      :parts_of_year([((1, 1), (2, 29)), ((12, 11), (12, 31))]),
      " from 1 January to 29 February or from 11 December to 31 December",
    ),
    (:parts_of_year([((1, 1), (1, 1)), ((12, 31), (12, 31))]), " on 1 January or on 31 December"),
    (:year(23), " 0023"),
    (:in_year(23), " in 0023"),
    (:in_decade(20), " in the 0020s"),
    (:in_years(0, 999), " in the years 0000 to 0999"),
    (:in_or_after(23), " in 0023 or later"),
    (:in_or_before(23), " in 0023 or earlier"),
    (:in_any_year, " in any year"),
    (:not_before(early), " no earlier than 15 March 0023"),
    (:not_after(late), " no later than 31 December 1929"),
    (:year_form("0?2?"), " in a year of the form 0?2?"),
    (:year_range(20, 929), " from 0020 to 0929"),
    (:bounds(early, late), " no earlier than 15 March 0023 and no later than 31 December 1929"),
    (
      :stretches([(early, early), (on("0024-01-01"), late)]),
      " on 15 March 0023 or from 1 January 0024 to 31 December 1929",
    ),
  )

  expect spell([phrase]) == words
}

test "each weekday has its name" {
  expect Weekday.all.map(weekday => spell([:weekday(weekday)])).join(", ")
    == "a Monday, a Tuesday, a Wednesday, a Thursday, a Friday, a Saturday, a Sunday"
}

test "each season has its name" {
  hemisphere = each(Hemisphere.all)
  expect spell(Season.all.map(season => Phrase.in_season(season, hemisphere)))
    == " in spring in summer in autumn in winter"
}

test "each month has its name" {
  var names = List<Text>()
  for month in 1..=12 { names.push(month_name(month)) }
  expect names.join(" ")
    == "January February March April May June July August September October November December"
}

test "each day of a month has its ordinal" {
  var names = List<Text>()
  for day in 1..=31 { names.push(ordinal(day)) }
  expect names[..16].join(" ")
    == "1st 2nd 3rd 4th 5th 6th 7th 8th 9th 10th 11th 12th 13th 14th 15th 16th"
  expect names[16..].join(" ")
    == "17th 18th 19th 20th 21st 22nd 23rd 24th 25th 26th 27th 28th 29th 30th 31st"
}

test "each year has four digits" {
  for year in 0..=9999 {
    expect year_words(year).size == 4 and year_words(year).to_int() == year
  }
}

test "no alternative is left out of a list" {
  items = List.filled_by(each(1..=31), at => "{at}")
  expect alternatives(items).replace(" or ", ", ") == items.join(", ")
}
