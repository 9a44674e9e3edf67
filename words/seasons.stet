// Puts a season's name in place of its three months, in a description that's otherwise finished.

import time { Date, Month }
import ../core/account { Hemisphere, Season, is_in_season, season_of }
import ./phrases { Phrase, all_allow, all_allow_as_account, names_no_season }

pub fn with_seasons(usual: [Phrase], hemisphere: Hemisphere) -> List<Phrase> {
  proved require names_no_season(usual)
  claim has_seasons_for_months(result, usual, hemisphere)
  claim every date: Date { all_allow_as_account(result, date) == all_allow(usual, date) }

  gives_year = usual.any(phrase => phrase is :year(_) | :in_year(_) | :year_form(_))
  usual.map(phrase => reworded(phrase, hemisphere, gives_year))
}

fn reworded(phrase: Phrase, hemisphere: Hemisphere, gives_year: Bool) -> Phrase {
  :in_months(ranges) = phrase else return phrase
  season = season_made_of(ranges, hemisphere) else return phrase

  // As in an account, "in winter in 1920" would allow December 1919 too, which the months don't.
  if gives_year and season == season_of(12, hemisphere) { return phrase }
  :in_season(season, hemisphere)
}

// Returns the season that has just these months, if there is one.
fn season_made_of(ranges: [(Month, Month)], hemisphere: Hemisphere) -> Season? {
  claim every season: Season {
    (result == season) == are_months_of(ranges, season, hemisphere)
  }

  Season.all.first_where(season => has_just_months_of(ranges, season, hemisphere))
}

fn has_just_months_of(ranges: [(Month, Month)], season: Season, hemisphere: Hemisphere) -> Bool {
  claim result == are_months_of(ranges, season, hemisphere)

  for month in 1..13 {
    is_listed = ranges.any(((first, last)) => first <= month <= last)
    if is_listed != (season_of(month, hemisphere) == season) { return false }
  }

  true
}

// Whether the phrases are the usual ones, with a season in each place that calls for one, and no
// other change.
pub spec fn has_seasons_for_months(
  phrases: [Phrase],
  usual: [Phrase],
  hemisphere: Hemisphere,
) -> Bool {
  phrases.size == usual.size and every at, phrase in usual {
    (phrases[at] == phrase or any season: Season { calls_for(season, hemisphere, phrase, usual) })
      and every season: Season {
        if calls_for(season, hemisphere, phrase, usual) {
          phrases[at] == :in_season(season, hemisphere)
        }
      }
  }
}

// Whether the phrase is "in" and just the season's months. December to February don't count beside
// a single year or a year's form.
spec fn calls_for(season: Season, hemisphere: Hemisphere, phrase: Phrase, usual: [Phrase]) -> Bool {
  phrase is :in_months(ranges)
    and are_months_of(ranges, season, hemisphere)
    and not (is_in_season(1, season, hemisphere)
      and any other in usual { other is :year(_) | :in_year(_) | :year_form(_) })
}

spec fn are_months_of(ranges: [(Month, Month)], season: Season, hemisphere: Hemisphere) -> Bool {
  every month: Month {
    (any range in ranges { range.0 <= month <= range.1 }) == is_in_season(month, season, hemisphere)
  }
}
