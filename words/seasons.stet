// Puts a season's name in place of its three months, in a description that's otherwise finished.

import time { Month }
import ../core/account { Hemisphere, Season, season_of }
import ./phrases { Phrase }

pub fn with_seasons(said: [Phrase], hemisphere: Hemisphere) -> List<Phrase> {
  gives_year = said.any(phrase => phrase is :year(_) | :in_year(_) | :year_form(_))
  said.map(phrase => reworded(phrase, hemisphere, gives_year))
}

fn reworded(phrase: Phrase, hemisphere: Hemisphere, gives_year: Bool) -> Phrase {
  :in_months(ranges) = phrase else return phrase
  season = season_made_of(ranges, hemisphere) else return phrase

  // As in an account, "in winter in 1920" would allow December 1919 too, which the months don't.
  if gives_year and season == season_of(12, hemisphere) { return phrase }
  :in_season(season, hemisphere)
}

// Returns the season that has just these months, if there is one.
fn season_made_of(ranges: [(Month, Month)], hemisphere: Hemisphere) -> Season? {
  season = season_of((try ranges.first()).0, hemisphere)
  for month in 1..13 {
    is_listed = ranges.any(((first, last)) => first <= month <= last)
    if is_listed != (season_of(month, hemisphere) == season) { return none }
  }

  season
}
