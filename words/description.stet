// A set of days in English. It names the days, lists their stretches or says their outline, and
// adds a remark if that isn't exact.

import time { Date, DayNumber }
import ../core/day_set { DaySet, count_days }
import ../core/plain { is_plain }
import ./limits { has_no_idle_limit }
import ./outline { Outline }
import ./phrases { Phrase, all_allow, names_no_season, spell }
import ./wording { longest_list }

// It has a remark if its phrases allow days that aren't possible.
pub data Description { phrases: List<Phrase>, remark: Remark? = none }
pub data Remark { possible: Int, allowed: Int }

pub spec fn Description.days_allowed(self) -> Int {
  count_days(
    day => DayNumber.of(day) is some(number) and all_allow(@phrases, Date.from_day_number(number))
  )
}

proof fn same_days_same_count(description: Description, days: DaySet) {
  require every date: Date {
    all_allow(description.phrases, date) == days.includes_date(date)
  }

  claim description.days_allowed() == count_days(day => days.includes(day))
}

pub fn Description.of(days: DaySet) -> Description {
  require not days.is_empty()
  claim every date: Date {
    if days.includes_date(date) { all_allow(result.phrases, date) }
  }

  claim (result.remark is none) == every date: Date {
    if all_allow(result.phrases, date) { days.includes_date(date) }
  }

  claim if result.remark is some(remark) {
    remark.possible == days.count() and remark.allowed == result.days_allowed()
  }

  claim if is_plain(days) or days.runs.size <= 3 { result.remark is none }
  claim if days.count() <= 3 { result.phrases == [:dates(days.dates())] }
  claim has_no_idle_limit(result.phrases)
  claim names_no_season(result.phrases)

  count = days.count()
  if count <= longest_list { return Description { phrases: [:dates(days.dates())] } }

  outline = Outline.of(days)
  is_exact = outline.fitting == days
  prove if every date: Date {
    outline.fitting.includes_date(date) == days.includes_date(date)
  } {
    is_exact
  } by {
    day_set.same_dates_same_runs(outline.fitting, days)
  }

  if days.runs.size <= longest_list and (not is_exact or are_stretches_shorter(days, outline)) {
    return Description { phrases: wording.of_stretches(days, :left_out) }
  }

  phrases = wording.of_outline(outline, :left_out)
  if is_exact { return Description { phrases } }
  proof same_days_same_count(Description { phrases }, outline.fitting)
  Description { phrases, remark: Remark { possible: count, allowed: outline.fitting.count() } }
}

// The limits all count here, so that the calendar's ends don't sway the choice.
fn are_stretches_shorter(days: DaySet, outline: Outline) -> Bool {
  spell(wording.of_stretches(days, :kept)).size < spell(wording.of_outline(outline, :kept)).size
}

pub fn Description.words(self) -> Text {
  text = spell(@phrases)
  Remark { possible, allowed } = @remark else return text
  "{text} (only {possible.with_commas()} of those {allowed.with_commas()} days are possible)"
}
