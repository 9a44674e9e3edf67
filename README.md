# Partly Known Dates

This is a Stet package for dates with missing digits, vague seasons or bounds, such as "some March in
the 1920s". It's meant for programs that keep archive catalogs or family trees. A `PartialDate` is the
exact set of days that remain possible, and it stays exact as you combine, shift and compare it, or
work with ages. It prints in words that claim only what is known.

The arithmetic and the comparisons are proved for every input, and so is that a description's phrases
never rule out a possible day. Spelling those phrases, choosing among true wordings and speed are only
tested. [What's proved](#whats-proved) and [What's only tested](#whats-only-tested) give the details.

## Getting started
You need `stet` on your path. In an empty folder, make a project and add this package to it. Replace
`PATH_TO_THIS_PACKAGE` with the folder that holds this page.

```sh
stet new . tool empty
stet add PATH_TO_THIS_PACKAGE local/partial_dates
```

Replace src/main.stet with this program. It combines two sources for one birth, and then asks some
questions about the result.

```stet
import local/partial_dates { Account, PartialDate }

fn main() {
  letter = PartialDate(Account { year: "192?", month: "03" })
  register = PartialDate(Account { earliest_year: 1900, latest_year: 1950, year: "19?3", weekday: :tuesday })
  birth = letter.combine(register) catch e {
    Console.print("The sources disagree: {e}")
    return
  }

  voyage = PartialDate(Account { year: "1924", season: :summer })
  Console.print("{birth}")
  Console.print("{birth.plus_days(40)}")
  Console.print("{birth.compared_with(voyage)}")
  Console.print("{birth.days_until(voyage)}")
}
```

Run it with `stet run`. It prints:

```text
a Tuesday in March 1923
a Sunday from 15 April to 6 May in 1923
certainly earlier
from 432 days later to 544 days later
```

The other examples on this page are whole programs too, and you can run them in the same way. For a
longer one, run `stet run demo/main.stet` in this package's own folder.

## Saying what's known
Give an `Account` the parts that you know, and leave out the rest. A possible day fits all of them.

| Part | What it takes |
|-|-|
| `earliest_year`, `latest_year` | The outer range of years, including both ends. They default to 0 and 9999. Each is a `time.Year`, so check a number from outside with `time.Year.of`. |
| `year` | Four digits, with a `?` for each that's missing, as in `"19?5"`. |
| `month`, `day` | Two digits in the same way, as in `"03"` and `"?1"`, or one known digit, as in `"3"`. |
| `weekday` | `:monday` to `:sunday`. |
| `season`, `hemisphere` | `:spring`, `:summer`, `:autumn` or `:winter`, and `:northern` (the default) or `:southern`. |
| `not_before`, `not_after` | A `time.Date`, which may be the day itself. |

`PartialDate(account)` fails with `BadDigits` if a part is written in another way, and with
`Contradiction` if no day fits, as with 30 February or a wrong weekday.

- **The calendar is Gregorian,** from the year 0 to 9999. Convert an Old Style date first.
- **A season is three whole months.** Northern spring is March to May, and southern spring is
  September to November.
- **A year allows both of its winters, whole.** If the season runs across New Year (northern winter
  or southern summer), and the month is left out or `"??"`, `year` may be either of the season's two
  years. So winter in `"1920"` is December 1919 to February 1920, or December 1920 to February 1921.
  Add a bound to choose one. With any digit of the month, `year` is the day's own. The outer range and
  all the other parts always apply to the day itself.

## Using a date
| Call | What it gives |
|-|-|
| `a.combine(b)` | The days that both allow. It fails with `Contradiction` if there are none. |
| `a.plus_days(n)` | Each possible day, `n` days later, or earlier if `n` is negative. It fails with `OutsideCalendar` if any would leave the years 0 to 9999, so give an outer range to a date that you'll shift. |
| `a.is_certainly_before(b)` | Whether all of a's days come before all of b's. |
| `a.could_be_before(b)` | Whether one of a's days comes before one of b's. |
| `a.compared_with(b)` | `:earlier`, `:earlier_or_same`, `:same`, `:same_or_later`, `:later` or `:unknown`. |
| `a.days_until(b)` | The `least` and `greatest` days from a to b, which are negative where b is earlier. |
| `a.days_apart(b)` | The `least` and `greatest` days between them, whichever comes first. |
| `a.could_be(day)` | Whether a `time.Date` is possible. |
| `a.earliest()`, `a.latest()`, `a.day_count()`, `a.possible_days()` | The possible days. |
| `a.describe()` | The date in English. It names months, and never a season. |
| `a.describe_with_seasons(hemisphere)` | The same, with the seasons of `:northern` or `:southern`. See below. |
| `a == b` | Whether they have the same possible days, which doesn't make them the same day. |

Two dates are always taken to be independent. So `a.days_until(a.plus_days(10))` is a range, and
not just 10, unless a is a single day.

Dates, ages, orders, times between dates and failures all print as English. A date's description is made
from its possible days, and never rules one out. If its words allow other days too, it says so:

    a day from 19 February to 21 March in the 1920s (only 310 of those 313 days are possible)

A date that was made from accounts, with no shift or age, is described exactly, with one exception.
That's an account of a season across New Year, with no digit of the month, whose year has a `?` before
a known digit. It may carry the remark, and so may what's combined from it. Winter in `"19?5"` is:

    a day in January, February or December in the years 1904 to 1996 (only 1,805 of those 8,394 days are possible)

A range of years or of dates leaves out any start or end that rules out no day of the calendar. So you
get "a day no later than 1 June 1850", "a day in 1850 or later" and "the 29th of February in any year".
A decade is such a range. A single year, a year's form, and a list of days or of several stretches all
keep their limits.

## Saying the season
A description names months, unless you ask for the seasons of a hemisphere.

```stet
import local/partial_dates { Account, PartialDate }

fn main() {
  voyage = PartialDate(Account { year: "1924", season: :summer })
  Console.print(voyage.describe())
  Console.print(voyage.describe_with_seasons(:northern))
  Console.print(voyage.describe_with_seasons(:southern))
}
```

It prints:

```text
a day in June, July or August in 1924
a day in summer in 1924
a day in winter in 1924
```

Where the usual description says "in" and then just the three months of one season,
`describe_with_seasons` gives the season's name, in the hemisphere that you choose. It doesn't matter
how the date was made, or which hemisphere its account gave. The rest stays word for word, including
any remark.

- **The words mean what they do in an account.** A single year or a year's form is the account's `year`,
  a range of years or a decade is its outer range, and any other limits are its bounds.
- **Months stay** after days of the month, as in "the 13th of June, July or August", and where they're
  more or fewer than one season. So do named days, and stretches such as "from 2 June to 31 August".
- **December to February also stay beside a single year or a year's form,** as in "a day in January,
  February or December in 1920". Winter in 1920 would be both its winters, whole, and so would allow
  days that the months don't. Beside any other limits they're named, as in "a day in winter in the 1920s".

## Working with ages
Given two of a birth, an event and the age at that event, the package works out the third.

```stet
import local/partial_dates { Account, Age, PartialDate }

fn main() {
  death = PartialDate(Account { year: "1923", month: "03" })
  birth = death.birth_if_aged(Age(72, :years))
  baptism = birth.event_at_age(Age.range(2, 6, :weeks))
  age = birth.age_at(death, :years)
  Console.print("{birth}")
  Console.print("{baptism}")
  Console.print("{age}")
}
```

It prints:

```text
a day from 2 March 1850 to 31 March 1851
a day from 16 March 1850 to 18 May 1851
71 to 73 years
```

| Call | What it gives |
|-|-|
| `Age(72, :years)` | A whole number of `:years`, `:months`, `:weeks` or `:days`. |
| `Age.range(40, 44, :years)` | A range in one unit, including both ends. |
| `Age.full(72, 3, 10)` | A full age, as on a gravestone: years, months (0 to 11) and days (0 to 30). |
| `event.birth_if_aged(age)` | When the birth was. |
| `birth.event_at_age(age)` | When the event was. |
| `birth.age_at(event, unit)` | An age from the least to the greatest, among pairs of possible days whose birth is no later than their event. It fails with `Contradiction` if there's no such pair. |
| `age.least`, `age.greatest`, `age.unit` | An age's numbers and unit. A full age has its years there, and its `months` and `days` in `age.remainder`. |

Making an age fails with `BadAge`, which says what's wrong, for a negative number, a backwards range or
a full age beyond those limits. There's no other upper limit.

A birth or an event that's worked out is an ordinary date. Gaps between possible days stay, unless the
age bridges them. The call fails with `OutsideCalendar` if a day that fits would fall outside the years
0 to 9999, and with `Contradiction` if no day fits, as can happen with a full age. That holds even
where the age reaches outside the calendar. So a birth on 1 February 9999 at 1 year, 0 months and 30
days is a `Contradiction`, and with 28 days is `OutsideCalendar`. Dates are still independent, so asking
for the age back may give a wider one.

- **Only completed units count.** Someone is 0 days old on the day of birth, and has no age before it.
  Seven days complete a week, and twelve months a year. So "72 years" lasts from the 72nd birthday to
  the eve of the 73rd.
- **A month is completed on the birth's day of the month,** or, in a month without that day, on the 1st
  of the next.
- **A full age's days count from when the last month was completed,** or from birth if none was.
  **A source that counted otherwise may be a few days out,** such as one that took every month for 30
  days. **Its age can also be a `Contradiction`.** No birth makes someone 72 years, 1 month and 29 days
  old on 15 March 1923, while with 27 days the birth is 16 January 1851.

## Speed
Making or describing a date takes time in proportion to the years that it spans. A date with only one
bound spans most of the calendar, unless it has an outer range.

- Describing takes about 3 ms for a century. For the whole calendar it takes about 25 ms, or up to
  150 ms with a weekday or a day of the month. It takes as long with seasons as without.
- A question about an age takes about 0.1 s at most for a date that spans the calendar, even with a
  weekday. For a date that's broken into over a million stretches, it takes up to 0.3 s.
- The other calls take a few milliseconds at most, apart from listing millions of days.

## Releasing your program
Run `stet release` in your project, which writes the program to out/main. Your program can say
`must not panic` and `must terminate`, whichever calls it makes. Its first release on a machine proves
some of the package's claims again, which takes up to about a minute.

## What's proved
These hold for every input:
- A new date's possible days are exactly those that fit every part of its account. It's refused only
  if its digits are badly written or no day fits, and `BadDigits` quotes a part that's at fault.
- If an account gives a season and no digit of the month, its `year` never cuts that season in two.
  Once a day is possible, only the other parts can rule out another day of the same three months.
- Combining keeps exactly the days that both dates allow, and fails exactly when there are none.
- A shift moves every possible day and adds none. It fails exactly when one would leave the calendar.
- A date is called certainly earlier exactly when all its days come before all of the other's. The
  other answers of `compared_with` and `could_be_before` are exact too.
- The time between any two possible days is within the least and the greatest, and some pair of days
  reaches each of those, for both `days_until` and `days_apart`.
- An age is refused exactly when it has a negative number, is a backwards range, or is a full age beyond
  its limits. Otherwise it holds the numbers that you gave.
- A birth or an event that's worked out from an age has exactly the days that make that age true with
  some possible day of the given date. It fails with `OutsideCalendar` exactly when such a day is
  outside the calendar, and with `Contradiction` exactly when no day, inside or outside, makes it true.
- The least and the greatest age between two dates can both happen, and no possible age lies outside
  them. `age_at` fails exactly when the event is certainly before the birth.
- No age is true before birth, and a number or a range of years goes by the birthdays that have come.
- `earliest` and `latest` are the first and the last possible day. `possible_days` lists each one
  once, in order, and `day_count` is the length of that list.
- Two dates are `==` exactly when they have the same possible days.
- No call panics, and each one ends, as long as there's enough memory.

A description is a list of phrases, such as "a Tuesday", "in March" and "in the 1920s", and perhaps
the remark "only N of those M days are possible". These hold for every date's usual description:
- Each possible day fits all the phrases.
- It has the remark exactly when some other day fits them too. N is then the number of possible days,
  and M is the number of days that fit.
- It has no remark if the date was made from any number of accounts, with no shift or age, apart from
  the exception above for those like winter in `"19?5"`.
- It has no remark if its days make up three unbroken stretches or fewer. Three days or fewer are named
  one by one.
- A range of years or of dates has a start or an end only if that rules out a day which the other
  phrases allow. This doesn't apply beside a year's form, such as "a year of the form 19?5".
- None of its phrases is a season.

These hold for every date's description with seasons, in either hemisphere:
- It names a season exactly where the usual one says "in" and just that season's three months, for that
  hemisphere. The exception is December to February beside a single year or a year's form, which stay
  as months.
- Its other phrases and its remark are the usual ones.
- It allows exactly the days that the usual one does, if you read a season and a year as in an account.
  So it rules out no possible day, and its remark is still right.

### Where the proofs stop
- **They stop at the phrases.** `Phrase.allows` in words/phrases.stet says which days
  each phrase stands for, and `all_allow_as_account` what a year means beside a season. That the English
  says the same to a reader is only tested, and so is that a date prints as its usual description.
- **They trust Stet's calendar.** They take leap years and weekdays from Stet's `time` module. Outside
  the years 0 to 9999, they take its calendar to repeat every 400 years.

Before a description says something like "a Tuesday" or "in March", it checks that against every
possible day, on each call. It's proved that it only says what passed.

## What's only tested
Tests check each of these on some inputs, and no proof covers them:
- Spelling the phrases and the remark, and joining them in an order that reads well. Each phrase,
  weekday, month, season, ordinal and year is tested by itself. Other tests read whole descriptions back into
  days, and compare those with the possible ones.
- That December to February only stay as months where the season's name would allow other days.
- Which of several true wordings is chosen, and how closely an inexact one fits. That includes which
  descriptions keep their limits, and that summer in `"1924"` is given by its months and not as a
  stretch of days, so that its season can be named.
- The words for ages, orders, times and failures, and which fault a `BadAge` names.
- How long it takes to make or describe a date, or to work with an age.
- That a program which imports the package can be released. test/release.sh releases one that makes
  every call, under both `must` lines, with an empty cache. The scripts in slow/ do so for each call by
  itself, and for this page's first example and its example of ages.
- That this page's examples print what it shows.

The tests also compare the package with a plain model that has a calendar of its own. They draw
accounts from the whole calendar, and most often from its two ends and from around the years 100,
1000, 1900 and 2000. Those span up to five centuries, and are shifted by any distance. A few fixed
ones span the whole calendar. The model counts ages of up to about 120 years, by trying pairs of days.

## Working on the package
Callers import partial_dates.stet. The code in core/ finds a date's days and does the arithmetic, and
the code in words/ puts days into English. A file whose name ends in `_lemmas` holds only proofs.

There are four places for checks. Run each command in this package's folder.

| Where | What's there | How to run it |
|-|-|-|
| core/ and words/ | A .tests file tests the private parts of the module beside it. | `stet test` |
| tests/ | These tests use the package as a caller does. The models and the shared helpers are here too. | `stet test` |
| test/ | These scripts build real programs, to check speed, the largest dates, this page's examples and a caller's release. | `stet test --scripts` |
| slow/ | These scripts release many callers. They take about a quarter of an hour, so the gate leaves them out. | `sh slow/releases.sh` and `sh slow/each_call.sh` |

The gate, which every change has to pass, is `stet prove --thorough` and then
`stet test --thorough --scripts`.
