// The proofs that a set's runs stand for its days.

part of day_set

// The days before `end`, which lies in the gap after the first `size` runs, are those of the runs.
proof fn runs_add_up(set: DaySet, size: Int, end: Int) {
  require 0 <= size <= set.runs.size and first_day <= end
  require size == 0 or set.runs[size - 1].last < end
  require size == set.runs.size or end <= set.runs[size].first
  decreases size
  claim range_list(first_day, end).count(day => set.includes(day)) == total_size(set.runs[..size])

  if size == 0 { return }

  run = set.runs[size - 1]
  runs_add_up(set, size - 1, run.first)
  range_list_join(first_day, run.last + 1, end)
  prove range_list(run.first, run.last + 1).count(day => set.includes(day))
    == run.last - run.first + 1
}

// There's only one way to write each set.
pub proof fn same_dates_same_runs(a: DaySet, b: DaySet) {
  require every date: Date { a.includes_date(date) == b.includes_date(date) }

  claim a == b

  prove every day: DayNumber { a.includes(day) == b.includes(day) } by {
    time.date_round_trip_from_day(day)
  }

  first_runs_agree(a, b, min(a.runs.size, b.runs.size))
  size = min(a.runs.size, b.runs.size)
  if size < a.runs.size { prove b.includes(a.runs[size].first) }
  if size < b.runs.size { prove a.includes(b.runs[size].first) }
}

proof fn first_runs_agree(a: DaySet, b: DaySet, size: Int) {
  require every day: DayNumber { a.includes(day) == b.includes(day) }
  require 0 <= size <= a.runs.size and size <= b.runs.size
  decreases size
  claim every i in 0..size { a.runs[i] == b.runs[i] }

  if size == 0 { return }
  first_runs_agree(a, b, size - 1)
  ours = a.runs[size - 1]
  theirs = b.runs[size - 1]
  prove not a.includes(ours.last + 1) and not b.includes(theirs.last + 1)
}
