# Reviews

## 7 January 2027, at 3a6a4e5: no bug found

### What I tried
I called the package from a separate program, and compared it with a model in Python that has its own
calendar and its own reader of the English. Neither is committed.
- 30,000 random accounts, many near the calendar's ends and the turns of centuries, each followed by up
  to three shifts, combinations or ages. I read the usual description and both with seasons back into
  days. None ruled out a possible day, each remark was right, and each season stood for its own months.
  Over 5,000 named a season. I also read one example of each shape of sentence, about 200 in all.
- 3,000 pairs of dates, for the printed order, times between them and ages, by trying every pair of days.
- The largest and smallest Ints as shifts and ages, badly written digits (empty, signed, not ASCII),
  backwards ranges and bounds, and README.md's first example and its example of ages.
- Dates that span the calendar. Describing one took 9 to 101 ms, and 0.2 s with 1.5 million stretches.
- Panics planted in a copy, in the printing code and in `Age.full`. The prover refused all five.

### For the owner to decide
Each of these is deliberate and follows README.md, but could surprise a user.
1. **Winter isn't always named, though the ticket's wording would name it.** This is the open question
   in NOTES.md. For the north, winter with the outer range 1920 to 1920 stays "a day in January, February
   or December in 1920". Winter in "1?23" keeps its months too, while winter in "19?5" is "a day in winter
   in the years 1904 to 1996 (…)". In every random case where the months stayed, the name would have
   allowed other days, so I don't count it as a bug.
2. **A source's own "winter 1920" doesn't come back as "winter".** It's "a day from 1 December 1919 to
   29 February 1920 or from 1 December 1920 to 28 February 1921", since the ticket keeps stretches. The
   same goes for southern summer, so a southern "summer 1920" gets no shorter.
3. **A shift or an age turns the calendar's end into a limit that no source gave.** "Not before 1 June
   1850", 40 days earlier, is "a day from 22 April 1850 to 21 November 9999", and a day later is
   `OutsideCalendar`. A birth "not after 1 June 1850" gives an age in 1900 of "49 to 1,900 years". An
   outer range avoids all three.
4. **A gravestone that counted 30 days to a month can be a `Contradiction`,** and not just a few days out.
   One example is a death on 15 March 1923 at 72 years, 1 month and 29 days.
5. **A shift of one day can lose a year's form from the words.** "19?5", a day later, is "a day in the
   years 1905 to 1996 (only 3,650 of those 33,603 days are possible)". That's true, and the date is still
   exact, but a catalog that keeps only the words has lost most of what was known.
