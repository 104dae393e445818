# Notes

## Rules that must always hold
README.md lists the known limits, where the library falls short of one of these.

1. Written products, or written spells, have exactly the hours that I gave: none is missing, added or
   in two of them. Spells are in order of time, and no two touch.
2. A product's or a spell's name, read back on any date, gives its hours, alone or joined to others
   by ` + `.
3. Large named periods are written first, so a whole quarter isn't written as three months.
4. A request gives every hour that it names, once and in order, and none that it excludes. A repeated
   hour at a clock change is two distinct hours, and a skipped hour is never counted.
5. Peak hours and holidays come only from the calendar that I supplied. Where it doesn't reach, I
   get an error and not a guess. No answer and no product uses holidays or workdays unless my
   calendar lists holidays.
6. Unless I narrow it or exclude from it, a spell or a whole night has every real hour between its
   ends, once, whatever the clocks do and wherever my market's day begins. `night` with one day is
   such a whole night.
7. A spell never loses an hour to narrowing words that I wrote beside whole days in its list. Nor is it
   cut by the start or end of a period of seven days or fewer that it narrows: it's whole there, or
   I'm told.
8. A year that I write to place a period never brings in the rest of that year. Nor does it move an
   earlier plain weekday in its list, which is placed from the member before it.
9. A request that could either narrow or widen its hours at a comma is refused, with advice.
10. One request never reads "month, space, number" as a day in one place and as a whole month in
    another. A number that can't be a day, as in `Feb 32`, is always a year.
11. Writing `hours` after narrowing words never changes a request's hours, or whether it's refused.
12. Writing a date's weekday before it never changes which hours the list's other members give or take
    out. At worst, I'm refused.
13. `this`, `next` or `last` before `Oct-Mar` gives the same answer as before `winter`, on every
    reference date. So does `Jan-Mar` with `Q1`, and `Sat-Sun` with `weekend`.

## Other rules that a user would notice
The examples use the German sample on Wednesday 6 January 2027.

### Calendars
- A calendar is refused if it has an unknown field, begins before the year 1, or has a clock change
  that leaves the whole hour or goes back by more than one (Lord Howe Island, Troll).
- A holiday outside the calendar's days is ignored. The calendar counts as listing holidays, so
  `workdays` and `holidays` are answered.
- A block's name is refused if it begins with a word of the shorthand, or reads as another block's.
  The `st`, `nd`, `rd` or `th` of a date counts as such a word before a month, as in `ST Dec`.
- `hours` that completes a block's name is part of that name, since rule 2 outranks rule 11. So if a
  calendar has blocks named `night` and `night hours`, each name gives its own block.
- A block whose name begins with `overnight` or `tonight` is that block wherever its whole name is
  written. `night` goes by the `night` block even if another is named `overnight`. A longer name, such
  as `night owl`, is only a block.
- A market takes 35 KB, and about a millisecond to open, for each year of its calendar. Its length
  has no limit, and one that ends on `9999-12-31` takes 5 s and 280 MB.

### Periods and their years
- In every market, summer is April to September, winter is October to March, and a weekend is
  Saturday and Sunday.
- A balance, such as `BOM`, begins tomorrow. `this month` is the whole month, with its past days.
- A two-digit year is in 2000 to 2099. Other years are written with four digits.
- A winter has the year that it begins in. A numbered week or weekend has its ISO 8601 year.
- `wknd 27-28`, `WE 27-28` and `W 26-27` end in a year.
- A request with "month, space, number" in both senses is refused for that before any other mistake,
  and the message names the first unclear month. A month in a block's name doesn't count. Nor does
  that of `next Feb 26`, which is refused for its number in any request.
- A hyphen after a winter's year makes a range if a date follows, so `Win 26-27 Apr` ends on 27 April.
- A year straight after a period is that period's, so `Q1 2027-Q3` is a range. After a comma or a
  spaced dash, `2027-Q3` is a period of its own, so `Q1, 2027-Q3` is two quarters. But where the
  quarter has another year, as in `Q4, 2027-Q2, 2028`, it's the end of a range. A date after
  a spaced dash ends a range, so the 2027 of `26 Feb - 2027-03-05` and the 26 of `Feb - 26-Mar-27`
  aren't February's year.
- The whole years that a bare year may share a list with are those like `2027`, `Cal-27` and
  `next year`, and ranges of them. `Jan-Dec 27` and `next Jan-Dec` aren't, and nor is the `holidays`
  of `ex holidays, 2027`.
- The comma of `Q3, this year` is refused after `ex` too, and so is one with `year ahead` or `year+1`,
  but not `Y+1` or `rest of the year`. A range goes by the end that's beside the comma, so
  `1-15 Feb, next year` is refused.

### Ranges
- A dash is spaced if it has a space on either side. A year that's attached to its period stays with
  it before such a dash, so `15-Feb-27 - Jun-28` runs from 15 February 2027 to the end of June 2028.
  With no spaces, `15-Feb-27-Jun-28` runs from 15 February 2028 to 27 June.
- A range with no year ends as soon as it can, so `15 Feb to Friday` is a week at most. But if the
  coming end is inside the first period, that's the end, so during Q1, `Q1 to Friday` runs to the
  coming Friday.
- A range from a recent date to a weekday means what it does with `this` wherever it is. So a year
  elsewhere in its list doesn't move it, and as an exclusion it's taken out only once. The rule is
  only for one weekday, so on 6 January, `28 Dec to weekend` is next December's.
- `15 Feb to Feb-27` begins in 2026, since it has to begin before its end does.
- No range passes over a year to find a 29 February or a week 53. `29 Feb - 3 Mar` is only in leap
  years, and `29 Feb - 3 Mar 2029` is refused.

### Lists
- A list is read in order of time, so `Q4 and Q1` has the following Q1. A year that's given once
  places the whole list or range, as in `Jan and Mar 28`. Parts that are joined by `+`, or that each
  have their own shape, as in `Q4 base, Q1 peak`, are placed separately.
- A later year places the members before it backward, leaving room for any plain weekdays between them.
  So `10 Feb, Friday and 11 Feb 2027` begins in 2026. A weekly spell that begins a list is placed that
  way too, so `Fri 18:00 to Mon 06:00 and Feb-27` begins on 29 January.
- `next` may not repeat the period before it even if each has its own shape, as in
  `this weekend peak and next weekend nights`. Nor may it repeat a range's last end, as in
  `today to Friday and next Friday`. An exclusion that comes round more than once isn't repeated by
  one of its times, so `2026-2027 ex Feb and next Feb` is allowed.
- `next week peak and next week nights` is refused for its repeat, but
  `this weekend and front weekend` is one weekend.
- After `and`, words with no period share the one before, as in `Q1 nights and weekends`. If it's
  unclear how much they share, as in `Q1 weekday peak and nights`, the request is refused.
- A kind of day is refused for sharing short periods whichever side of them the load or the time of
  day is on, and even if both parts have their own words, as in `night tomorrow and Saturdays` or
  `next weekend Sat morning and Sun evening`. A spell's week is counted by the clock, and a balance
  goes by the days that it has left.
- A list that's refused for the narrowing words after it is refused with a period between them too,
  as in `weekends and weekday Q1 nights`. Commas with no space don't excuse a list of loads,
  as in `Q1 peak,offpeak weekends`.
- A comma between periods and a weekday is refused if those periods have such a day, as in
  `next week, Mon-Fri`. Otherwise the weekday is the list's next period, as in `next Wed, Thu`. One
  that only repeats its period, as in `12 Feb, Friday`, adds nothing and is allowed.
- `hours` may come before a comma, `and` or `&` if it follows a load, a time of day or a kind of day,
  which includes any plain `Friday` or `weekend`. After a period, as in `Q1 hours and Q2`, it's
  refused there. It can't come inside a range, as in `08:00 hours to 12:00`.

### Weekdays and times of day
- A request that's valid but has no hours, such as `Sun peak` or `Thu 12 Feb 27` (a Friday), gives an
  empty list and no error.
- `Friday` or `weekend` narrows a period if there is one, and otherwise is the first that hasn't ended.
- Several weekdays narrow a range of dates, as in `Mon-Fri 1-15 Jan` or `Mon and Fri 1-15 Jan`. Before
  one date, they're refused if it falls on their first or last day, as in `Mon-Fri 15 Jan` or
  `Q1 ex Sat and Sun 10 Jan`. After other kinds of day, a weekday is refused before a range that begins
  on it, as in `ex holidays and Mon 27-31 Dec`.
- Words such as `the` or `on` may come between a date and its weekday. No other kind of day may narrow
  such a date, as in `Sat Sun 10 Jan`. As an exclusion with no year, it's taken out in each year that
  it falls on that weekday.
- An hour's weekday, and whether it's on a holiday, go by its delivery day.
- A block or a clock range that passes the end of the delivery day wraps within that day, so it never
  reaches outside the period. A clock range that ends when it begins is refused.
- `02:00` and any range or block around it have both of a repeated pair. On other days, `02:00A` is
  the ordinary hour and `02:00B` is no hour.

### Exclusions
- An exclusion with no year is taken out each time that it occurs in the period. An excluded period
  that doesn't touch the included one is refused, as a likely mistake.
- A year that's given once places a whole list of exclusions, so
  `Cal-27 to Cal-28 ex Aug and 25 Dec 27` keeps August 2028.
- No year places an excluded weekday, so `Q1 ex Feb-27 and Sat` has no Saturdays. One that follows a
  period of less than a week is refused, unless it only comes once, as it does in
  `next week ex 13 Jan and Thu`.
- An exclusion with no period applies to all that's included. `next week overnight ex Monday base`
  loses the early hours of the Monday after, and `weekend base ex Friday overnight` those of Saturday.
  `Feb ex overnight` loses those of 1 February, which `Feb base ex Feb overnight` keeps.
- An excluded spell may run outside the calendar, as in `Dec-28 ex 31 Dec 18:00 to 1 Jan 06:00`.
- An excluded period has to touch the included one by the clock, and with `overnight` that goes by
  the nights. So `Jan overnight ex 1 Feb base` is answered, and `Jan overnight ex 1 Feb overnight`
  is refused. An excluded weekly spell needn't touch it.
- Excluding the nights of `holidays` or `workdays` is refused if the night of a date outside the
  calendar runs into the period, since that date may be a holiday.

### Sums
- `plus` and `;` are read as `+` is, so `Cal-27 ex Jul plus Aug` is refused too. A plain `Sun` is a
  period there, as in `Q1 ex Sat + Sun`. A part with an `ex` of its own isn't only periods, and nor is
  one date with its weekday, so `Q1 ex Feb + Fri 12 Feb` adds that day.
- A `+` is straight beside a period or a weekday if only words such as `the` or `hours` come
  between. `weekend` and `Mon-Fri` count as weekdays there, but plurals such as `Mondays` don't. A
  date's own weekday isn't a narrowing word, so `12 Feb + Sat 13 Feb` is both days.
- `Q1 ex next Wed + Thu` and `Q1 ex this weekend + next weekend` add their last part, since `and`
  would be refused there.

### Spells
- A spell can't begin at `24:00`. An `A` on a time that isn't repeated changes nothing. After a space,
  an `A` or a `B` that begins a block's name is that block.
- A weekly spell is refused if it has a `B` that isn't repeated in every week that it's used for. If
  the clocks skip all of it, it has no hours in that week.
- A period's seven days are counted by the clock, so a week with a repeated hour is short enough to
  refuse a cut, and so is the spell `9 Jan 12:00 to 16 Jan 12:00`. An hour that the clocks skip isn't
  cut off, but one that other words would drop anyway is, as in `next week Fri 18:00 to Mon 06:00 peak`.
- Only `weekend`, `wknd` or `WE` is a plain weekend, so `weekends`, `Sat-Sun` or `Sat` may still cut a
  spell. In a list of kinds of day, it's checked where `this weekend` would be the spell's period, as
  in `weekend and Mon Fri 18:00 to Mon 06:00`, but not in `Fri 18:00 to Mon 06:00 Mon and weekend`.
- A plain `weekend` that isn't refused is a kind of day. So on a Sunday,
  `weekend Sat 06:00 to Sat 18:00` is next Saturday's, and is refused if the calendar doesn't have it.
  With another period in its list, as in `weekend Fri 18:00 to Mon 06:00 and Feb`, it narrows all of
  that list, and the spell only keeps Saturday and Sunday.
- A spell between plain weekdays is listed as a weekday is. `Feb Fri 18:00 to Mon 06:00 and Wed` has
  both in every week, and `Q1 ex 12 Feb and Fri 18:00 to Mon 06:00` is refused. So is a comma between
  it and a period or a weekday that it shares a weekday with, in either order, and the comma of
  `Fri 18:00 to Mon 06:00 peak, Feb`.
- Each end of a list may have its own words, so `peak today, tonight and tomorrow morning` is today's
  peak, all of tonight and tomorrow's morning. Words that share a list after `and` go with those before
  them, so only February is narrowed in `tonight and Feb nights and weekends`.
- `base`, `overnight` and a weekly spell count as narrowing words beside a list's days. So
  `8 Jan 18:00 to 11 Jan 06:00 and 12 Jan overnight` is the spell and one night, and
  `today, tonight and tomorrow base` is refused.
- Words with only the period between them and a weekly list are beside that end of the list. So
  `peak Feb Fri 18:00 to Mon 06:00 and Wed` narrows the spell, and
  `Fri 18:00 to Mon 06:00 and Wed in Feb peak` doesn't.

### Whole nights
- `night` is a whole night if either its periods or its kinds of day are all single days, as in
  `8 Jan workday night` or `Feb and 8 Mar Monday night`. A range counts if it comes to one day, as
  `8-8 Jan` does, unless that depends on its year, as with `8 Jan to Fri`. So does a balance, so on a
  Saturday `BOW night` is all of Sunday's night.
- A spell isn't a name for one day, so `night` is the block for all of
  `tomorrow and tonight night`. With one weekday it means `overnight`, so
  `Fri 18:00 to Mon 06:00 Saturday night` is refused.
- A load goes by each hour with `overnight`, and other times of day in its list go by the
  delivery day. Its period's days have to be in the calendar, as well as its nights.

### Writing hours back
- `Describe` passes over a long product that would leave more pieces than it removes, such as a
  year's peak when the whole year but one hour was given. Days in a row are written as one range.
- Hours that are the same in every week of a month or a longer period are written for that whole
  period, and never with a shape that treats one of its holidays differently.
- A clock range that passes the day's end may be written in parts, so `Q1 20:00-08:00` comes back as
  three products.
- A spell that runs to the end of the year 9999 ends on `01-Jan-10000`, which reads back.
