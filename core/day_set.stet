// Sets of days, kept as runs of consecutive days, so that a century takes no more room than a week.

part day_set_lemmas

import time { Date, DayNumber }

// The calendar's ends: 1 January of the year 0, and 31 December 9999. `count_days` and
// `is_in_calendar` write them out, so that the claims don't take their limits from the code.
pub const first_day = -719_528
const last_day = 2_932_896

// The days from `first` to `last`, including both.
pub data Run { first: DayNumber, last: DayNumber } where first <= last

// The runs are in order and never touch, so there's only one way to write each set, and `==`
// compares the days. Each run takes at least a day, which limits how many there can be.
pub type DaySet { pub readonly runs: List<Run> }
  where runs.is_empty() or runs.size <= runs[runs.size - 1].last - runs[0].first + 1
  claim are_separate(@runs)

pub spec fn are_separate(runs: [Run]) -> Bool {
  every j in 0..runs.size {
    every i in 0..j { runs[i].last + 1 < runs[j].first }
  }
}

// What it means for a day to be in the set. The claims are written in terms of this.
pub spec fn DaySet.includes(self, day: Int) -> Bool {
  any run in @runs { run.first <= day <= run.last }
}

pub spec fn DaySet.includes_date(self, date: Date) -> Bool { @includes(date.day_number()) }

pub fn DaySet.empty() -> DaySet {
  claim result.is_empty()

  DaySet { runs: [] }
}

pub fn DaySet.is_empty(self) -> Bool {
  claim result == every day: DayNumber { not @includes(day) }

  @runs.is_empty()
}

pub fn DaySet.has(self, day: DayNumber) -> Bool {
  claim result == @includes(day)

  at = @runs.partition_point(run => run.last < day)
  at < @runs.size and @runs[at].first <= day
}

pub fn DaySet.first(self) -> DayNumber {
  require not @is_empty()
  claim @includes(result)
  claim every day: Int {
    if @includes(day) { result <= day }
  }

  @runs[0].first
}

pub fn DaySet.last(self) -> DayNumber {
  require not @is_empty()
  claim @includes(result)
  claim every day: Int {
    if @includes(day) { day <= result }
  }

  @runs[@runs.size - 1].last
}

// Returns the last day of the set that's no later than `limit`.
pub fn DaySet.last_up_to(self, limit: DayNumber) -> DayNumber? {
  claim if result is some(last) { @includes(last) and last <= limit }
  claim every day: Int {
    if @includes(day) and day <= limit { result is some(last) and day <= last }
  }

  begun = @runs.partition_point(run => run.first <= limit)
  if begun == 0 { none } else { min(@runs[begun - 1].last, limit) }
}

// How many days of the calendar pass a test, if they're counted one by one.
pub spec fn count_days(passes: fn(Int) -> Bool) -> Int {
  range_list(-719_528, 2_932_897).count(passes)
}

pub fn DaySet.count(self) -> Int {
  claim result == count_days(day => @includes(day))
  claim result == total_size(@runs)

  var total = 0
  for at, run in @runs {
    // This can't overflow, since the set's `where` limits the number of runs.
    invariant 0 <= total <= at * (last_day - first_day + 1)

    total += run.last - run.first + 1
  }

  proof runs_add_up(self, @runs.size, last_day + 1)
  total
}

pub spec fn total_size(runs: [Run]) -> Int { runs.sum(run => run.last - run.first + 1) }

pub fn DaySet.dates(self) -> List<Date> {
  claim every date: Date { result.has(date) == @includes_date(date) }
  claim is_rising(result)
  claim result.size == @count()

  var dates = List<Date>()
  for at, run in @runs {
    invariant is_rising(dates) and dates.size == total_size(@runs[..at])

    for day in run.first..run.last + 1 {
      invariant is_rising(dates) and dates.size == total_size(@runs[..at]) + day - run.first
      invariant every date: Date {
        dates.has(date) == (@includes_date(date) and date.day_number() < day)
      }

      dates.push(Date.from_day_number(day))
    }
  }

  dates
}

// Whether the dates are in order, with none repeated.
pub spec fn is_rising(dates: [Date]) -> Bool {
  every j in 0..dates.size {
    every i in 0..j { dates[i] < dates[j] }
  }
}

// Adds a run that comes after the set, or overlaps its end.
pub fn DaySet.append(edit self, run: Run) {
  proved require @can_append(run.first, run.last)
  claim every day: Int {
    @includes(day) == ((old self).includes(day) or run.first <= day <= run.last)
  }

  prove every earlier in @runs { @includes(earlier.last) }
  if edit @runs.last() is some(previous) and run.first <= previous.last + 1 {
    previous.last = max(previous.last, run.last)
  } else {
    @runs.push(run)
  }
}

// Does the same with the days from `first` to `last`, if there are any.
pub fn DaySet.append_between(edit self, first: DayNumber, last: DayNumber) {
  proved require @can_append(first, last)
  claim every day: Int {
    @includes(day) == ((old self).includes(day) or first <= day <= last)
  }

  if first <= last { @append(Run { first, last }) }
}

// Whether the set already has each of these days that isn't after its last.
pub spec fn DaySet.can_append(self, first: Int, last: Int) -> Bool {
  every day in first..last + 1 {
    every later: Int {
      if day <= later and @includes(later) { @includes(day) }
    }
  }
}

// Moves each of the other set's days by `shift`, and adds those that then lie from `first` to
// `last`. They have to come after all those in this set.
pub fn DaySet.append_shifted(
  edit self,
  other: DaySet,
  shift: DayNumber,
  first: DayNumber,
  last: DayNumber,
) {
  proved require every ours: Int {
    every theirs: Int {
      if @includes(ours) and other.includes(theirs) { ours < theirs + shift }
    }
  }

  claim every day: Int {
    @includes(day)
      == ((old self).includes(day) or (first <= day <= last and other.includes(day - shift)))
  }

  for at, run in other.runs {
    invariant every day: Int {
      @includes(day)
        == ((old self).includes(day)
          or (first <= day <= last
            and other.includes(day - shift)
            and is_passed(other.runs, at, day - shift)))
    }

    from = max(run.first + shift, first)
    to = min(run.last + shift, last)
    prove other.includes(run.first)
    if from <= to { @append(Run { first: from, last: to }) }
  }
}

pub fn DaySet.intersection(self, other: DaySet) -> DaySet {
  claim every day: Int {
    result.includes(day) == (@includes(day) and other.includes(day))
  }

  var shared_days = DaySet.empty(), i = 0, j = 0
  while i < @runs.size and j < other.runs.size {
    invariant every day: Int {
      shared_days.includes(day)
        == (@includes(day)
          and other.includes(day)
          and (is_passed(@runs, i, day) or is_passed(other.runs, j, day)))
    }

    decreases @runs.size - i + other.runs.size - j

    ours = @runs[i]
    theirs = other.runs[j]
    first = max(ours.first, theirs.first)
    last = min(ours.last, theirs.last)
    if first <= last { shared_days.append(Run { first, last }) }
    if ours.last < theirs.last { i += 1 } else { j += 1 }
  }

  shared_days
}

// Whether a walk that has reached `runs[at]` has left the day behind.
spec fn is_passed(runs: [Run], at: Int, day: Int) -> Bool {
  0 < at <= runs.size and day <= runs[at - 1].last
}

// Moves each day by `days`, or returns none if that would take one out of the calendar.
pub fn DaySet.shifted(self, days: Int) -> DaySet? {
  require not @is_empty()
  claim (result is not none) == (is_in_calendar(@first() + days) and is_in_calendar(@last() + days))
  claim if result is some(moved) { not moved.is_empty() }
  claim if result is some(moved) {
    every day: DayNumber { moved.includes(day) == @includes(day - days) }
  }

  // The ends go first, so that a shift that's too far is refused at once. That also limits `days`,
  // which shows `stet check` that the sums below can't overflow.
  _ = try DayNumber.of(try @first().checked_add(days))
  _ = try DayNumber.of(try @last().checked_add(days))

  var moved = List<Run>()
  moved.reserve(@runs.size)
  for at, run in @runs {
    invariant moved.size == at
    invariant every i in 0..at {
      moved[i].first == @runs[i].first + days and moved[i].last == @runs[i].last + days
    }

    (first, last) = (run.first + days, run.last + days)

    // This never returns, since each run lies between the ends. But only the set's claim says so,
    // which `stet check` doesn't use, and a guard on the Run would stop a release under
    // `must not panic`.
    if first < first_day or last_day < last { return none }
    moved.push(Run { first, last })
  }

  DaySet { runs: moved }
}

pub spec fn is_in_calendar(day: Int) -> Bool { -719_528 <= day <= 2_932_896 }

// Returns a day from each set, such that no other two are closer.
pub fn DaySet.closest_days(self, other: DaySet) -> (DayNumber, DayNumber) {
  require not @is_empty() and not other.is_empty()
  claim @includes(result.0) and other.includes(result.1)

  // The next claim covers this one, but `stet check` only uses a short claim. Without it, a guard
  // in `days_apart`, that the least is within the greatest, would stop a release under
  // `must not panic`.
  claim distance(result) <= distance((@first(), other.first()))
  claim every a: DayNumber {
    every b: DayNumber {
      if @includes(a) and other.includes(b) { distance(result) <= distance((a, b)) }
    }
  }

  var best = (@first(), other.first()), i = 0, j = 0
  while i < @runs.size and j < other.runs.size {
    invariant every m, a in @runs {
      every n, b in other.runs {
        if m < i or n < j { distance(best) <= max(a.first - b.last, b.first - a.last) }
      }
    }

    decreases @runs.size - i + other.runs.size - j

    ours = @runs[i]
    theirs = other.runs[j]
    var facing = best
    if ours.last < theirs.first {
      facing = (ours.last, theirs.first)
      i += 1
    } else if theirs.last < ours.first {
      facing = (ours.first, theirs.last)
      j += 1
    } else {
      day = max(ours.first, theirs.first)
      return (day, day)
    }

    if distance(facing) < distance(best) { best = facing }
  }

  best
}

pub fn distance(days: (DayNumber, DayNumber)) -> Int { (days.1 - days.0).abs() }
