// The births and the events that fit an age such as "72 years, 3 months and 10 days". Such an age
// can leave gaps around the ends of months, so it's only worked out for a run of days that are
// alike.

part full_ages_lemmas

import ./day_set { Run }
import ./months as month_counting {
  Count, alike_after, are_alike, completion, first_event, last_birth,
}

// Its years are counted among its months, and its days from when the last month was completed. The
// `where` leaves room to count one more month.
pub data FullAge { months: Count, days: Int } where months < 1 << 70 and 0 <= days <= 30

pub spec fn FullAge.holds(self, birth: Int, event: Int) -> Bool {
  event == completion(birth, @months) + @days and event < completion(birth, @months + 1)
}

// As many known days as can be worked on at once, from the start of a run, and the first and the
// last day that fit the age with one of them.
pub data Piece { known: Run, fitting: (i128, i128)? }

// Finds when someone born on one of the first of these days is this age.
pub fn FullAge.events(self, births: Run) -> Piece {
  claim result.known.first == births.first and result.known.last <= births.last
  claim if result.fitting is some((first, last)) { first <= last }
  claim every event: i128 {
    (result.fitting is some((first, last)) and first <= event <= last)
      == any birth in births.first..result.known.last + 1 { @holds(birth, event) }
  } by {
    events_of_a_full_age(self, births.first, result.known.last, event)
  }

  known = Run { ..births, last: min(births.first + alike_after(births.first), births.last) }
  day = first_event(known.first, @months) + @days
  if day >= first_event(known.first, @months + 1) { return Piece { known, fitting: none } }
  Piece { known, fitting: (day, day + (known.last - known.first)) }
}

// Finds when someone was born who is this age on one of the first of these days.
pub fn FullAge.births(self, events: Run) -> Piece {
  claim result.known.first == events.first and result.known.last <= events.last
  claim if result.fitting is some((first, last)) { first <= last }
  claim every birth: i128 {
    (result.fitting is some((first, last)) and first <= birth <= last)
      == any event in events.first..result.known.last + 1 { @holds(birth, event) }
  }

  // The months were completed on this day and no earlier, and the next month not by the event.
  completed = events.first - @days
  known = Run { ..events, last: min(events.first + alike_after(completed), events.last) }
  too_old = max(last_birth(completed - 1, @months), last_birth(events.first, @months + 1))
  youngest = last_birth(completed, @months)
  proof births_of_a_full_age(self, known.first, known.last, too_old, youngest)
  if too_old >= youngest { return Piece { known, fitting: none } }
  Piece { known, fitting: (too_old + 1, youngest + (known.last - known.first)) }
}
