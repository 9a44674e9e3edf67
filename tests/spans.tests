import partial_dates { Account, DaysApart, DaysUntil, PartialDate }
import ./helpers { between, exactly }
import ./model { Memory }

test "the time until a later date is positive, and until an earlier one negative" {
  march = PartialDate(Account { year: "1923", month: "03" })
  may = PartialDate(Account { year: "1923", month: "05" })
  expect march.days_until(may) == DaysUntil { least: 31, greatest: 91 }
  expect may.days_until(march) == DaysUntil { least: -91, greatest: -31 }
  expect may.days_apart(march) == DaysApart { least: 31, greatest: 91 }
}

test "dates whose ranges overlap may still have to be some days apart" {
  march = PartialDate(Account { year: "192?", month: "03" })
  may = PartialDate(Account { year: "192?", month: "05" })
  expect march.days_until(may) == DaysUntil { least: -3256, greatest: 3378 }
  expect march.days_apart(may) == DaysApart { least: 31, greatest: 3378 }
  expect march.days_apart(march).least == 0
}

test "the time between two dates can be the whole calendar" {
  unknown = PartialDate(Account {})
  expect unknown.days_until(unknown) == DaysUntil { least: -3_652_424, greatest: 3_652_424 }
  expect unknown.days_apart(unknown) == DaysApart { least: 0, greatest: 3_652_424 }
}

test "the time between two dates is put in words" {
  (first, last, until, apart) = each(
    ("10", "10", "the same day", "the same day"),
    ("11", "11", "1 day later", "1 day apart"),
    ("07", "07", "3 days earlier", "3 days apart"),
    ("10", "11", "from the same day to 1 day later", "from 0 to 1 day apart"),
    ("13", "20", "from 3 days later to 10 days later", "from 3 to 10 days apart"),
    ("01", "09", "from 9 days earlier to 1 day earlier", "from 1 to 9 days apart"),
    ("05", "12", "from 5 days earlier to 2 days later", "from 0 to 5 days apart"),
  )

  tenth = exactly("1923-03-10")
  other = between("1923-03-{first}", "1923-03-{last}")
  expect "{tenth.days_until(other)}" == until
  expect "{tenth.days_apart(other)}" == apart
}

test "long times are written with commas" {
  unknown = PartialDate(Account {})
  expect "{unknown.days_until(unknown)}" == "from 3,652,424 days earlier to 3,652,424 days later"

  (twenties, fifties) =
    (PartialDate(Account { year: "192?" }), PartialDate(Account { year: "195?" }))
  expect "{twenties.days_apart(fifties)}" == "from 7,306 to 14,609 days apart"
}

test "times and certainty agree with trying every pair of days" (
  a: Memory,
  b: Memory,
  is_one_era: Bool,
) {
  (first, first_days) = model.remembered_date_and_days(a)
  (second, second_days) =
    model.remembered_date_and_days(if is_one_era { Memory { ..b, era: a.era } } else { b })
  var least = Int.max_value(), greatest = Int.min_value(), closest = Int.max_value(), furthest = 0
  for ours in first_days {
    for theirs in second_days {
      least = min(least, theirs - ours)
      greatest = max(greatest, theirs - ours)
      closest = min(closest, (theirs - ours).abs())
      furthest = max(furthest, (theirs - ours).abs())
    }
  }

  expect first.days_until(second) == DaysUntil { least, greatest }
  expect first.days_apart(second) == DaysApart { least: closest, greatest: furthest }
  expect first.is_certainly_before(second) == (least > 0)
}
