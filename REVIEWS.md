# Reviews

## 7 January 2027, at 3a6a4e5: no bug found

### What I tried
I called the package from a separate program, and compared it with a model in Python that has its own
calendar and its own reader of the English. Neither is committed.
- 30,000 random accounts, many near the calendar's ends and the turns of centuries, each followed by up
  to three shifts, combinations or ages. I read the usual description and both with seasons back into
  days. None ruled out a possible day, each remark was right, and each season stood for its own months.
  Over 5,000 named a season. I also read one example of each shape of sentence, about 200 in all.
- 3,000 pairs of dates, for the printed order, times between them and ages, by trying every pair of days.
- The largest and smallest Ints as shifts and ages, badly written digits (empty, signed, not ASCII),
  backwards ranges and bounds, and README.md's first example and its example of ages.
- Dates that span the calendar. Describing one took 9 to 101 ms, and 0.2 s with 1.5 million stretches.
- Panics planted in a copy, in the printing code and in `Age.full`. The prover refused all five.

### For the owner to decide
Each of these is deliberate and follows README.md, but could surprise a user.
1. **Winter isn't always named, though the ticket's wording would name it.** This is the open question
   in NOTES.md. For the north, winter with the outer range 1920 to 1920 stays "a day in January, February
   or December in 1920". Winter in "1?23" keeps its months too, while winter in "19?5" is "a day in winter
   in the years 1904 to 1996 (…)". In every random case where the months stayed, the name would have
   allowed other days, so I don't count it as a bug.
2. **A source's own "winter 1920" doesn't come back as "winter".** It's "a day from 1 December 1919 to
   29 February 1920 or from 1 December 1920 to 28 February 1921", since the ticket keeps stretches. The
   same goes for southern summer, so a southern "summer 1920" gets no shorter.
3. **A shift or an age turns the calendar's end into a limit that no source gave.** "Not before 1 June
   1850", 40 days earlier, is "a day from 22 April 1850 to 21 November 9999", and a day later is
   `OutsideCalendar`. A birth "not after 1 June 1850" gives an age in 1900 of "49 to 1,900 years". An
   outer range avoids all three.
4. **A gravestone that counted 30 days to a month can be a `Contradiction`,** and not just a few days out.
   One example is a death on 15 March 1923 at 72 years, 1 month and 29 days.
5. **A shift of one day can lose a year's form from the words.** "19?5", a day later, is "a day in the
   years 1905 to 1996 (only 3,650 of those 33,603 days are possible)". That's true, and the date is still
   exact, but a catalog that keeps only the words has lost most of what was known.

## 7 January 2027, at d4f9fe2: one bug, which stops a caller's release

### Bug: a program that works out a birth or an event from an age can't be released
**Input.** Make a project with `stet new DIR tool`, and delete its sample rules and tests. Add this
package as README.md says, put this in src/main.stet, and run `stet release` (Stet 55).
```stet
import local/partial_dates { Account, Age, PartialDate }

fn main() {
  death = PartialDate(Account { year: "1923", month: "03" })
  Console.print("{death.birth_if_aged(Age(72, :years))}")
}
```

**The right answer** is a released program that prints "a day from 2 March 1850 to 31 March 1851".
SPEC.md asks for a package that other programs import, and this is README.md's own example of an age.
The caller has no claim and no `must` line.

**What it did.** It built no release, and exited with 1:

    deps/local.partial_dates/core/months.stet:117: not proved: no proof was found. The search reached its limit where the function ends at line 121.
    …
    release: FAILED: the claim at deps/local.partial_dates/core/months.stet:117 isn't proved.

- It failed each time, in several new projects and with an empty cache. So does `event_at_age`.
- With README.md's whole example of ages, the caller's `stet prove` fails in the same way, with or without
  `--thorough`. `stet prove deps` passes there, but the release still fails afterwards.
- `stet run` and `stet build` work, and give the right dates. `stet release --scripts` passes in the
  package's own folder, so its own checks don't show this.
- README.md's first example is released, and so are callers of just `age_at`, `plus_days` or
  `describe_with_seasons`.

### What else I tried
The last review drew random dates, so I looked at the package as a dependency, and swept its wording.
I used a separate caller and a reader in Python, and committed neither. I found no wrong answer.
- 25,132 shifted dates: each month of "1924" and "192?" by every shift up to 366 days, and patterns of
  month, day and weekday by shifts of about a day, a month or a year. The days, the words and each remark's
  numbers were right. No clause about the weekday, the month, the day, the year's form or a pattern's
  bounds was idle or broke NOTES.md's rule of one in twenty. The wording was the same 400 years later.
- 20,000 known births, each worked out from two to six true but smudged sources, with ages, shifts and
  both hemispheres, and combined in two random orders. The true day always remained, and the order never mattered.
- Building or changing an `Age` from outside, to get round its limits. The compiler refused each way.
- Dates of about two million scattered days. A question about age took up to 0.23 s, describing 0.28 s
  and combining 19 ms, all within about 100 MB.

### For the owner to decide
1. **A caller that says `must not panic` can't be released, even with no ages.** With that line, README.md's
   first example is refused, as "`plus_days` may panic" and the like, though README.md says that no call
   panics. I saw no panic, and this may be a limit of Stet's. With `must only panic explicitly` it's released.
2. **A date that was worked out can't be saved and read back.** Neither a date nor an `Account` can be
   written as JSON, and nothing makes a date from a list of days or from its words. So a catalog has to keep
   each source in a type of its own, and repeat the steps. The spec doesn't ask for more.
