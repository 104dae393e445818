# Reviews

## 9 January 2027, at d9c5622

Unless a case says otherwise, it uses the German sample on Wednesday 6 January 2027, as in
`periods -on 2027-01-06 calendars/german-power.json hours REQUEST`.

### Bugs, worst first

**1. A kind of day that's listed after part of one date isn't excluded, and nothing says so.**
- Input: `Cal-27 peak ex 24 Dec 12:00-20:00 and holidays`.
- Right answer: 3,064 hours, with none on a holiday, or else a refusal with advice. Rule 5 in NOTES.md
  says that a request gives none of the hours that it excludes. `ex holidays and 24 Dec 12:00-20:00`
  and `ex 24 Dec 12:00-20:00 ex holidays` each give 3,064, and `ex 24 Dec and holidays` drops every
  holiday too. NOTES.md does let words after `and` share the period before, but refuses them where
  that's unclear, and nobody means "the holidays of 24 December", of which there are none.
- What it did: 3,124 hours and no error, just as if `and holidays` weren't there. All 60 peak hours
  of 1 January, 26 and 29 March, and 6 and 17 May are still in.
- The same happens with `this week base ex tomorrow night and weekends`, which has 160 hours and the
  whole weekend, and should have 112, as it does with `tonight`. `Q1 peak ex 12 Feb 12:00-20:00 and
  Mondays` keeps every Monday, although it's refused with `Monday`. Before any `ex`,
  `tomorrow night and Saturdays` is only tomorrow's night.

**2. Where a block is named `overnight`, a refusal's advice leaves the night in.** This one is minor.
- Input: a Europe/Berlin calendar with the blocks `night` (22 to 6) and `overnight` (1 to 5), which
  NOTES.md allows, and the request `Feb Friday night ex 12 Feb`.
- Right answer: a refusal whose advice does what it says. `ex 12 Feb night` takes the night out, and
  leaves 24 hours.
- What it did: it said "Write 'ex 12 Feb overnight' to take out the night". That request takes out
  nothing, and gives all four nights (32 hours) with no error.

### For the owner to decide

These follow README.md or NOTES.md, or fall in a gap that they name. Each is answered with no warning,
and could give an analyst the wrong hours.
1. **A bare load or time of day after `ex … and` goes for every day.** `next week base ex Friday peak
   and night` loses every night of the week, and has 100 hours. With `15 Jan` for `Friday` it has 148,
   and `next week Friday peak and night` is refused as unclear. Should this be refused too?
2. **Parts with their own narrowing words are placed separately.** On Saturday 9 January,
   `Friday night and Saturday morning` is the morning of the 9th and the night of the 15th. On
   Wednesday it's 12 hours in a row.
3. **A spell between weekdays may be over already.** On Monday 11 January, with the morning-start
   sample, `weekend Sat 06:00 to Mon 06:00` is 9 to 11 January, which ended as that delivery day
   began. With `this weekend` it's 16 to 18 January.
4. **`weekend` still cuts some spells.** `weekend Fri 8 Jan 18:00 to Mon 11 Jan 06:00`,
   `weekend next Fri 18:00 to Mon 06:00`, `weekends Fri 18:00 to Mon 06:00` and
   `weekend Fri 18:00 to Mon 06:00 and tonight` each have only Saturday's and Sunday's 48 hours. The
   last also loses all of tonight (open question 2 in NOTES.md).
5. **One year places a whole list, even into the past or inside another of its periods.**
   `Q1 and Cal-28` is only 2028, with nothing of the quarter under way. `Q2 and Cal-27` has Q2 of 2026.
6. **Words that contradict each other give no hours and no error.** That's the answer to
   `tomorrow 22:00 to 06:00 Friday`, `tomorrow morning and night on Friday` and
   `next weekend Friday night`.
7. **A number is read as a year where it may not be one.** `Sat Feb 27 night` is all four Saturday
   nights of February 2027, although 27 February is a Saturday. `week 26/27` is only week 26, while
   `week 26-27` is refused.
8. **`night` is still the block in some lists.** `tomorrow and tonight night` has 10 hours, and
   `this weekend and Friday night` has both ends of 15 January.
9. **Holidays may run out before the calendar does.** If a calendar runs to 2028 and only lists
   holidays in 2026, `Dec-28 workdays` has Christmas. So does a peak that stops on holidays, even if
   the calendar lists none.

### What was tried, with nothing else found

All of it went through the Go package, on a release build.
- About 650 requests by hand: nights, lists, exclusions, ranges, years, clock changes, the calendar's
  ends, and text that only resembles shorthand.
- 4.6 million drawn requests on 3,000 drawn calendars in 17 zones, with days that begin from -23 to
  23, any night block, and years from 1 to 9999. None panicked or took a second. For 107,000 sets of
  hours, the products' and the spells' names read back.
- 600,000 single nights matched Go's own clock. Havana and Casablanca were left out of that, since the
  built-in zones (2026f) are newer than the ones that Go had (2025b), and differ there from late 2026.
- On an 81-year calendar, describing 700,000 hours took 3 s, and a 4 MB request took 0.7 s.
- 16 goroutines shared one market, with the same answers and steady memory.
- Calendars that were cut short, doubled or mistyped were refused. Piping `hours` into `describe` and
  `spells` worked, and input that was cut short was refused.

## 9 January 2027, second review, at 8b7c128

The code is the same as in the review above, so its two bugs are still there. This one looked at dates
written with their weekday, at years in lists, and at how well `Describe` chooses. The calendar and
the reference date are as above.

### Bugs, worst first

**1. In a list with a date that has its weekday, the other member is dropped, and nothing says so.**
- Input: `Cal-27 peak ex holidays and Fri 24 Dec`, or `Cal-27 peak ex Fri 24 Dec and holidays`.
- Right answer: 3,060 hours, as each gives without `Fri`, or else a refusal with advice. 24 December
  is a Friday, so the word only says what day it is. Rule 5 in NOTES.md says that a request gives
  every hour that it names, and none that it excludes.
- What it did: 3,120 hours and no error, with all 60 peak hours of the holidays still in. Unlike bug 1
  of the first review, it happens with a whole date, and in both orders.
- `Q1 base ex weekends and Fri 12 Feb` keeps every weekend, and `Q1 base ex Fri 12 Feb and nights`
  keeps the other days' nights. Each has 2,135 hours. Without `Fri`, they have 1,512 and 1,424.

**2. After part of a date that has its weekday, part of another weekday is dropped.**
- Input: `Friday 8 Jan night and Saturday morning`.
- Right answer: the 12 hours from 22:00 on 8 January to 10:00 on the 9th, as for
  `Friday night and Saturday morning` (rule 5), or else the refusal that
  `8 Jan night and Saturday morning` gets.
- What it did: only Friday's night (8 hours), with no error.
- `Fri 8 Jan night and Sat night` is one night too, and
  `next week base ex Tue 12 Jan evening and Wed morning` keeps Wednesday morning (164 hours, not 160).

**3. Giving a later member of a list its year moves a plain weekday by weeks, or loses it.**
- Input: `today, Friday and 12 Feb 2027`.
- Right answer: 6 January, 8 January and 12 February (72 hours), as it gives without `2027`. NOTES.md
  lets one year place a list, but this is the year that the list had anyway, and no year says which
  Friday is meant.
- What it did: 6 January and 12 February (48 hours), with no error.
- `next Wed, Thu and Feb-27` has Thursday 28 January, and should have the 14th, as it does with `Feb`.
  `tomorrow and weekend and Feb-27` has 30 and 31 January for the 9th and 10th, and
  `tomorrow and Fri 18:00 to Mon 06:00 and Feb-27` moves its spell to 29 January.

**4. A year in words after a comma brings in that whole year.**
- Input: `Q3, this year`.
- Right answer: Q3 of 2027 (2,208 hours), as `Q3, 2027` gives, or else a refusal with advice. By rule 7
  a year that places a period never brings in the rest of that year, and by rule 8 a comma that could
  narrow or widen is refused. Nobody lists a quarter beside the year that it's in.
- What it did: all of 2027 (8,760 hours), with no error.
- `Q3, year 2027` is all of 2027 and Q3 of 2026. `12 February, next year` is 12 February 2027 and all
  of 2028. `Q1 next year` is refused, but its advice, to join them with `and`, leads to all of 2028 too.

**5. `Describe` writes a whole quarter's product as three months.** The hours are right.
- Input: the hours of `Q2 Sat + May peak`, as with the command `products`.
- Right answer: `Q2-27 Sat base` and `May-27 peak`. Rule 6 says that large periods are written first,
  so that a whole quarter isn't written as three months.
- What it did: `Apr-27 Sat base`, `May-27 peak`, `May-27 Sat base` and `Jun-27 Sat base`.
  `Cal-27 Sat + May-27 peak` takes seven products, of which six are `Sat base`.

**6. `Describe` splits the holidays off a period that has the same hours every week.** The hours are
right here too.
- Input: the hours of `Q2 base, Q3 peak`.
- Right answer: `Sum-27 peak` and `Q2-27 offpeak`, or `Q2-27 base` and `Q3-27 peak`. Every hour of Q2
  is given, and NOTES.md says that such hours are never written with a shape that treats one of the
  period's holidays differently.
- What it did: `Sum-27 workdays peak`, `Q2-27 offpeak`, `06-May-27 peak` and `17-May-27 peak`.
  `Q2 peak + May` splits off the same two days.

### For the owner to decide

These follow README.md, NOTES.md or a test, but could mislead an analyst. None gives a warning.
1. **Two products can come back as 87.** Take `pacific_calendar` from core/helpers.tests, whose peak
   stops on holidays, and add a `night` of 22 to 6. `Cal-27 peak and nights` is then 87 products, none
   longer than a month, though `Cal-27 peak` and `Cal-27 night` would do. Is that a short list?
2. **A range from a plain weekday begins as late as it can.** `Friday to 31 Jan` is 29 to 31 January,
   and `Friday 18:00 to 20 Jan 06:00` begins on the 15th. An analyst probably means the 8th.
3. **A range that ends in a period around its start begins a year early.** `12 Jan to next week`,
   `15 Jan to BOM` and `15 Feb to next month` each begin in 2026, and have about 9,000 hours.
4. **Times with no colon are years.** `next week ex 1800-2200` takes out the years 1800 to 2200, and
   gives no hours.
5. **Narrowing words stop at a `+`, but reach over `and`.** `Q1+Q2 peak` is Q1's base and Q2's peak, and
   `Jan+Feb 28` has January 2027. `tomorrow and next week Friday` is only 15 January, as tomorrow isn't
   a Friday.
6. **A weekday that's listed after a longer period falls inside it, and adds nothing.**
   `this week and Monday` doesn't have 11 January.
7. **`last Fri 18:00 to Mon 06:00` on a Monday isn't the one just gone.** On 11 January it's 1 to
   4 January, while `last weekend` is the 9th and 10th.
8. **A date with the wrong weekday excludes nothing.** `Q1 peak ex Thu 12 Feb` is all of Q1's peak. A
   spell with the wrong weekday is refused.

### What was tried, with nothing else found

All of it went through the Go package, on a release build, with the two samples and three other
calendars: a British one whose days begin at 23:00, and two American ones.
- About 170 requests by hand. Every pair from 35 phrases was joined by `and`, before and after `ex`,
  and compared with its parts, to find a part that had no effect.
- 9,000 sums of two products were described, and their names read back. README.md's bounds held for
  7,500 unbroken runs (21 products at most) and for 3,100 usual shapes in a named period (one each).
- Weekday hours for 2020 to 2024 matched Go's clock in 593 zones. The other five names, which are Lord
  Howe Island's two, Troll, Casey and Vostok, were refused.
- Eight goroutines opened 12,000 markets between them, and wiped each calendar's bytes afterwards,
  with the same answers every time.
- Scattered hours over 39 years, with 27 blocks, took at most 8 s to describe, and 80,000 joined names
  read back in 0.5 s. Lists of 1,600 dates took under 50 ms.
- Empty and zero arguments, a NUL, a field given twice, and JSON a million levels deep each got an
  error or an empty list.
