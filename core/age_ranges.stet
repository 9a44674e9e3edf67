// The births and the events that fit an age such as "72 years" or "2 to 6 weeks". A run of known
// days always gives a run.

part age_ranges_lemmas

import time { DayNumber }
import ./day_set { Run }
import ./months { Count, FarNumber }
import ./units { Unit, units_rise }

// The age begins and ends when these numbers of months, or else of days, are completed. So "2 to 6
// weeks" begins at 14 days and ends at 49.
pub data AgeRange { begins: Count, ends: Count, is_in_months: Bool }

spec fn AgeRange.unit(self) -> Unit {
  if @is_in_months { :months } else { :days }
}

pub spec fn AgeRange.holds(self, birth: Int, event: Int) -> Bool {
  @unit().completion(birth, @begins) <= event < @unit().completion(birth, @ends)
}

// Returns the first and the last day on which someone born on one of these days is this age.
pub fn AgeRange.events(self, births: Run) -> (i128, i128) {
  proved require @begins < @ends
  claim result.0 <= result.1
  claim every event: i128 {
    (result.0 <= event <= result.1)
      == any birth in births.first..births.last + 1 { @holds(birth, event) }
  } by {
    events_of_a_range(self, births.first, births.last, event)
  }

  proof units_rise(@unit(), births.first, @begins, births.last, @ends)
  (@first_event(births.first, @begins), @first_event(births.last, @ends) - 1)
}

// Returns the first and the last day of birth for someone who is this age on one of these days.
pub fn AgeRange.births(self, events: Run) -> (i128, i128) {
  proved require @begins < @ends
  claim result.0 <= result.1
  claim every birth: i128 {
    (result.0 <= birth <= result.1)
      == any event in events.first..events.last + 1 { @holds(birth, event) }
  } by {
    births_of_a_range(self, events.first, events.last, birth)
  }

  too_old = @last_birth(events.first, @ends)
  youngest = @last_birth(events.last, @begins)
  proof units.next_birth_keeps_up(@unit(), too_old, @begins, @ends)
  (too_old + 1, youngest)
}

fn AgeRange.first_event(self, birth: DayNumber, count: Count) -> FarNumber {
  claim result == @unit().completion(birth, count)

  if @is_in_months { months.first_event(birth, count) } else { birth + count }
}

fn AgeRange.last_birth(self, event: DayNumber, count: Count) -> FarNumber {
  claim every birth: i128 {
    (birth <= result) == (@unit().completion(birth, count) <= event)
  }

  if @is_in_months { months.last_birth(event, count) } else { event - count }
}
