// Few enough days that generated sets often touch and overlap.
type NearDay = Int where -12 <= it <= 12

fn set_of(days: [NearDay]) -> DaySet {
  var set = DaySet.empty()
  for day in -12..=12 {
    if days.has(day) { set.append(Run { first: day, last: day }) }
  }

  set
}

test "consecutive days share a run" {
  expect set_of([1, 2, 3, 5]).runs == [Run { first: 1, last: 3 }, Run { first: 5, last: 5 }]
}

test "a set has the days that were added, and no others" (days: List<NearDay>) {
  set = set_of(days)
  for day in -13..=13 { expect set.has(day) == days.any(added => added == day) }
  expect set.count() == Set.of(days).size
  expect set.is_empty() == days.is_empty()
  if not set.is_empty() {
    expect days.min() == set.first() and days.max() == set.last()
  }
}

test "an intersection has the days that are in both sets" (a: List<NearDay>, b: List<NearDay>) {
  expect set_of(a).intersection(set_of(b)) == set_of(a.filter(day => b.has(day)))
}

test "no two days are closer than the closest" (a: List<NearDay>, b: List<NearDay>) {
  if a.is_empty() or b.is_empty() { return }
  (ours, theirs) = set_of(a).closest_days(set_of(b))
  expect a.any(day => day == ours) and b.any(day => day == theirs)
  expect a.all(x => b.all(y => (x - y).abs() >= (ours - theirs).abs()))
}

test "shifted days are cut to the bounds, and join the run before them" {
  var set = set_of([-3, -2])
  set.append_shifted(set_of([-5, -4, 0, 2, 3, 7]), 4, -1, 6)
  expect set == set_of([-3, -2, -1, 0, 4, 6])
}

test "a run may overlap the end of the set, or lie within it" {
  var set = set_of([])
  for (first, last) in [(1, 3), (2, 5), (4, 5), (7, 7), (8, 9)] { set.append(Run { first, last }) }
  expect set == set_of([1, 2, 3, 4, 5, 7, 8, 9])
}

test "a backwards range adds no days" {
  var set = set_of([1])
  set.append_between(3, 2)
  expect set == set_of([1])
  set.append_between(3, 3)
  expect set == set_of([1, 3])
}

test "the last day up to a limit is the greatest of those no later" (
  days: List<NearDay>,
  limit: NearDay,
) {
  expect set_of(days).last_up_to(limit) == days.filter(day => day <= limit).max()
}
