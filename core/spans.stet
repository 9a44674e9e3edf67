// The least and greatest time between two dates. Both can happen, but a number between them may
// not.

// No two days of the calendar are further apart than this.
pub type Days = Int where -3_652_424 <= it <= 3_652_424

// How many days later one date is than another. A negative number means that it's earlier.
pub data DaysUntil { least: Days, greatest: Days } where least <= greatest

// How many days apart two dates are, whichever comes first.
pub data DaysApart { least: Days, greatest: Days } where 0 <= least <= greatest

pub DaysUntil is Shown {
  fn text(self) -> Text {
    if @least == @greatest { return offset_words(@least) }
    "from {offset_words(@least)} to {offset_words(@greatest)}"
  }
}

pub DaysApart is Shown {
  fn text(self) -> Text {
    if @greatest == 0 { return "the same day" }
    if @least == @greatest { return "{@least.with_noun("day")} apart" }
    "from {@least.with_commas()} to {@greatest.with_noun("day")} apart"
  }
}

fn offset_words(days: Days) -> Text {
  if days == 0 { return "the same day" }
  "{days.abs().with_noun("day")} {if days < 0 { "earlier" } else { "later" }}"
}
