import partial_dates { Age, BadAge }

test "an age prints as a number or a range" {
  expect "{Age(72, :years)}" == "72 years"
  expect "{Age(1, :months)}" == "1 month"
  expect "{Age(0, :days)}" == "0 days"
  expect "{Age.range(0, 1, :weeks)}" == "0 to 1 weeks"
  expect "{Age.range(26_357, 26_751, :days)}" == "26,357 to 26,751 days"
}

test "a range with equal ends is one number" {
  expect Age.range(1, 1, :weeks) == Age(1, :weeks)
  expect "{Age.range(1, 1, :weeks)}" == "1 week"
}

test "a full age prints all three parts" {
  expect "{Age.full(72, 1, 0)}" == "72 years, 1 month and 0 days"
  expect "{Age.full(1, 0, 1)}" == "1 year, 0 months and 1 day"
  expect "{Age.full(0, 11, 30)}" == "0 years, 11 months and 30 days"
}

test "an age has no upper limit" {
  expect "{Age(Int.max_value(), :years)}" == "9,223,372,036,854,775,807 years"
  expect Age.full(Int.max_value(), 11, 30).greatest == Int.max_value()
}

test "a negative number, a backwards range and a full age beyond its limits are refused" {
  expect Age(-1, :days) fails :negative(-1)
  expect Age.range(-2, 3, :weeks) fails :negative(-2)
  expect Age.range(2, -3, :weeks) fails :negative(-3)
  expect Age.range(74, 70, :years) fails :backwards(74, 70)
  expect Age.full(-1, 0, 0) fails :negative(-1)
  expect Age.full(72, -2, 0) fails :negative(-2)
  expect Age.full(72, 0, -3) fails :negative(-3)
  expect Age.full(72, 12, 0) fails :too_many_months(12)
  expect Age.full(72, 0, 31) fails :too_many_days(31)
}

test "a refused age says what's wrong" {
  expect "{BadAge.negative(-1)}" == "an age can't have a negative number, and this has -1"
  expect "{BadAge.backwards(74, 70)}"
    == "the range of ages 74 to 70 is backwards; give the least first"
  expect "{BadAge.too_many_months(12)}" == "a full age has 0 to 11 months, and not 12"
  expect "{BadAge.too_many_days(31)}" == "a full age has 0 to 30 days, and not 31"
}
