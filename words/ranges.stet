// Gathers consecutive numbers into ranges.

// Makes one range of each run of more than `most_listed` consecutive numbers, and one of each other
// number, as in "1st to 6th, 15th or 31st".
pub fn ranges_of<T: Plain>(
  items: [T],
  most_listed: Size,
  number_of: pure fn(T) -> Int,
) -> List<(T, T)> {
  claim every number: Int {
    (any range in result { number_of(range.0) <= number <= number_of(range.1) })
      == any item in items { number_of(item) == number }
  }

  var ranges = List<(T, T)>(), start = 0
  for at, item in items {
    // The numbers from `start` to here are consecutive.
    invariant every i in start..min(at + 1, items.size) {
      number_of(items[i]) == number_of(items[start]) + i - start
    }

    invariant every number: Int {
      (any range in ranges { number_of(range.0) <= number <= number_of(range.1) })
        == any i in 0..start { number_of(items[i]) == number }
    }

    if at + 1 < items.size and number_of(items[at + 1]) == number_of(item) + 1 { continue }
    add_consecutive(edit ranges, items[start..at + 1], most_listed, number_of)
    start = at + 1
  }

  ranges
}

// Adds these numbers as one range, or each by itself if they're few.
fn add_consecutive<T: Plain>(
  edit ranges: List<(T, T)>,
  items: [T],
  most_listed: Size,
  number_of: pure fn(T) -> Int,
) {
  proved require every at, item in items { number_of(item) == number_of(items[0]) + at }
  claim every number: Int {
    (any range in ranges { number_of(range.0) <= number <= number_of(range.1) })
      == ((any range in old ranges { number_of(range.0) <= number <= number_of(range.1) })
        or any item in items { number_of(item) == number })
  }

  if items.size > most_listed {
    prove every number in number_of(items[0])..number_of(items[0]) + items.size {
      any item in items { number_of(item) == number }
    } by {
      prove number_of(items[number - number_of(items[0])]) == number
    }

    ranges.push((items[0], items[items.size - 1]))
  } else {
    for item in items { ranges.push((item, item)) }
  }
}
