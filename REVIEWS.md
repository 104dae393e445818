# Reviews

## 9 January 2027, at d9c5622

Unless a case says otherwise, it uses the German sample on Wednesday 6 January 2027, as in
`periods -on 2027-01-06 calendars/german-power.json hours REQUEST`.

### Bugs, worst first

**1. A kind of day that's listed after part of one date isn't excluded, and nothing says so.**
- Input: `Cal-27 peak ex 24 Dec 12:00-20:00 and holidays`.
- Right answer: 3,064 hours, with none on a holiday, or else a refusal with advice. Rule 5 in NOTES.md
  says that a request gives none of the hours that it excludes. `ex holidays and 24 Dec 12:00-20:00`
  and `ex 24 Dec 12:00-20:00 ex holidays` each give 3,064, and `ex 24 Dec and holidays` drops every
  holiday too. NOTES.md does let words after `and` share the period before, but refuses them where
  that's unclear, and nobody means "the holidays of 24 December", of which there are none.
- What it did: 3,124 hours and no error, just as if `and holidays` weren't there. All 60 peak hours
  of 1 January, 26 and 29 March, and 6 and 17 May are still in.
- The same happens with `this week base ex tomorrow night and weekends`, which has 160 hours and the
  whole weekend, and should have 112, as it does with `tonight`. `Q1 peak ex 12 Feb 12:00-20:00 and
  Mondays` keeps every Monday, although it's refused with `Monday`. Before any `ex`,
  `tomorrow night and Saturdays` is only tomorrow's night.

**2. Where a block is named `overnight`, a refusal's advice leaves the night in.** This one is minor.
- Input: a Europe/Berlin calendar with the blocks `night` (22 to 6) and `overnight` (1 to 5), which
  NOTES.md allows, and the request `Feb Friday night ex 12 Feb`.
- Right answer: a refusal whose advice does what it says. `ex 12 Feb night` takes the night out, and
  leaves 24 hours.
- What it did: it said "Write 'ex 12 Feb overnight' to take out the night". That request takes out
  nothing, and gives all four nights (32 hours) with no error.

### For the owner to decide

These follow README.md or NOTES.md, or fall in a gap that they name. Each is answered with no warning,
and could give an analyst the wrong hours.
1. **A bare load or time of day after `ex … and` goes for every day.** `next week base ex Friday peak
   and night` loses every night of the week, and has 100 hours. With `15 Jan` for `Friday` it has 148,
   and `next week Friday peak and night` is refused as unclear. Should this be refused too?
2. **Parts with their own narrowing words are placed separately.** On Saturday 9 January,
   `Friday night and Saturday morning` is the morning of the 9th and the night of the 15th. On
   Wednesday it's 12 hours in a row.
3. **A spell between weekdays may be over already.** On Monday 11 January, with the morning-start
   sample, `weekend Sat 06:00 to Mon 06:00` is 9 to 11 January, which ended as that delivery day
   began. With `this weekend` it's 16 to 18 January.
4. **`weekend` still cuts some spells.** `weekend Fri 8 Jan 18:00 to Mon 11 Jan 06:00`,
   `weekend next Fri 18:00 to Mon 06:00`, `weekends Fri 18:00 to Mon 06:00` and
   `weekend Fri 18:00 to Mon 06:00 and tonight` each have only Saturday's and Sunday's 48 hours. The
   last also loses all of tonight (open question 2 in NOTES.md).
5. **One year places a whole list, even into the past or inside another of its periods.**
   `Q1 and Cal-28` is only 2028, with nothing of the quarter under way. `Q2 and Cal-27` has Q2 of 2026.
6. **Words that contradict each other give no hours and no error.** That's the answer to
   `tomorrow 22:00 to 06:00 Friday`, `tomorrow morning and night on Friday` and
   `next weekend Friday night`.
7. **A number is read as a year where it may not be one.** `Sat Feb 27 night` is all four Saturday
   nights of February 2027, although 27 February is a Saturday. `week 26/27` is only week 26, while
   `week 26-27` is refused.
8. **`night` is still the block in some lists.** `tomorrow and tonight night` has 10 hours, and
   `this weekend and Friday night` has both ends of 15 January.
9. **Holidays may run out before the calendar does.** If a calendar runs to 2028 and only lists
   holidays in 2026, `Dec-28 workdays` has Christmas. So does a peak that stops on holidays, even if
   the calendar lists none.

### What was tried, with nothing else found

All of it went through the Go package, on a release build.
- About 650 requests by hand: nights, lists, exclusions, ranges, years, clock changes, the calendar's
  ends, and text that only resembles shorthand.
- 4.6 million drawn requests on 3,000 drawn calendars in 17 zones, with days that begin from -23 to
  23, any night block, and years from 1 to 9999. None panicked or took a second. For 107,000 sets of
  hours, the products' and the spells' names read back.
- 600,000 single nights matched Go's own clock. Havana and Casablanca were left out of that, since the
  built-in zones (2026f) are newer than the ones that Go had (2025b), and differ there from late 2026.
- On an 81-year calendar, describing 700,000 hours took 3 s, and a 4 MB request took 0.7 s.
- 16 goroutines shared one market, with the same answers and steady memory.
- Calendars that were cut short, doubled or mistyped were refused. Piping `hours` into `describe` and
  `spells` worked, and input that was cut short was refused.
