import partial_dates { Account, Order, PartialDate }
import ./helpers { between, exactly }

test "a date is certainly earlier only if all its days are" {
  march = PartialDate(Account { year: "192?", month: "03" })
  expect march.is_certainly_before(PartialDate(Account { year: "1929", month: "04" }))

  // Each April follows its own year's March, but the years may differ.
  april = PartialDate(Account { year: "192?", month: "04" })
  expect not march.is_certainly_before(april) and march.could_be_before(april)
  expect march.compared_with(april) == :unknown
}

test "one shared day is enough to lose certainty" {
  first = between("1923-03-01", "1923-03-13")
  second = between("1923-03-13", "1923-03-31")
  expect not first.is_certainly_before(second)
  expect first.compared_with(second) == :earlier_or_same
  expect second.compared_with(first) == :same_or_later
}

test "equal dates are the same day only if just one day is possible" {
  day = exactly("1923-03-13")
  year = PartialDate(Account { year: "1923" })
  expect day.compared_with(day) == :same and year.compared_with(year) == :unknown
}

test "each order has its words" {
  expect Order.all.map(order => "{order}") == [
    "certainly earlier",
    "earlier or on the same day",
    "certainly on the same day",
    "on the same day or later",
    "certainly later",
    "possibly earlier and possibly later",
  ]
}

test "the order agrees with comparing every pair of days" {
  (a_first, a_last, b_first, b_last) = (each(1..=3), each(1..=3), each(1..=3), each(1..=3))
  if a_first > a_last or b_first > b_last { return }
  a = between("1923-03-0{a_first}", "1923-03-0{a_last}")
  b = between("1923-03-0{b_first}", "1923-03-0{b_last}")

  var signs = Set<Int>()
  for ours in a_first..=a_last {
    for theirs in b_first..=b_last { signs.add((ours - theirs).sign()) }
  }

  expected: Order = match signs.keys().sorted() {
    [-1] => :earlier
    [-1, 0] => :earlier_or_same
    [0] => :same
    [0, 1] => :same_or_later
    [1] => :later
    else => :unknown
  }

  expect a.compared_with(b) == expected
  expect a.is_certainly_before(b) == (expected == :earlier)
  expect a.could_be_before(b) == signs.has(-1)
}
