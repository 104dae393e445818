# Power delivery periods

Energy traders ask for hours in a shorthand, such as `Q1 peak ex Feb` or `next weekend nights`. This
library turns such a request into the exact hours that it means, given a reference date and a market's
calendar. It also writes any set of hours back, as a short list of named products or as unbroken
spells. It allows for clock changes, and for delivery days that don't begin at midnight. If a request
has two likely meanings, it's usually refused, with advice on how to write each of them.

The library is written in Stet, and a Go program calls it through cgo. It comes with a small
command-line caller.

## Try it with the small caller

You need `stet`, Go 1.24 or later, and a C compiler. From the top of this project, build the library
and then the caller.

```sh
stet build periods.stet --lib c -o hosts/go/lib
go build -C hosts/go -o ../../tmp/periods ./cmd/periods
```

The caller takes a calendar, a command and a request. `-on` gives the reference date, which is the day
that counts as today. The command `hours` prints the start of each hour in UTC, `products` prints the
same hours as named products, and `spells` prints them as unbroken runs. `describe` names the hours
that it reads from standard input.

```console
$ tmp/periods -on 2027-01-06 calendars/german-power.json hours tomorrow 08:00-10:00
2027-01-07T07:00:00Z
2027-01-07T08:00:00Z
$ tmp/periods -on 2027-01-06 calendars/german-power.json products Q1 peak ex Feb
Jan-27 peak (252 h)
Mar-27 peak (276 h)
$ tmp/periods -on 2027-01-06 calendars/german-power.json spells next weekend overnight
09-Jan-27 22:00 to 10-Jan-27 06:00 (8 h)
10-Jan-27 22:00 to 11-Jan-27 06:00 (8 h)
$ tmp/periods -on 2027-01-06 calendars/german-power.json hours 31 Oct 02:00
2027-10-31T00:00:00Z
2027-10-31T01:00:00Z
$ echo 2027-10-31T02:00:00+01:00 | tmp/periods calendars/german-power.json describe
31-Oct-27 02:00B (1 h)
```

The clocks go back on 31 October, so that day has 02:00 twice, and the second is called `02:00B`.

## Call it from Go

Build the library as above, and save this program as tmp/example/main.go.

```go
package main

import (
	"fmt"
	"log"
	"os"
	"time"

	"power/periods"
)

func main() {
	calendar, err := os.ReadFile("../../calendars/german-power.json")
	if err != nil {
		log.Fatal(err)
	}
	market, err := periods.NewMarket(calendar)
	if err != nil {
		log.Fatal(err)
	}

	today := periods.Date{Year: 2027, Month: time.January, Day: 6}
	hours, err := market.Resolve(today, "Q1 peak ex Feb")
	if err != nil {
		log.Fatal(err)
	}
	fmt.Println(len(hours), "hours from", hours[0].Format(time.RFC3339))

	products, err := market.Describe(hours)
	if err != nil {
		log.Fatal(err)
	}
	for _, product := range products {
		fmt.Println(product.Name, len(product.Hours))
	}
}
```

Then tell Go where the package is, and run the program.

```console
$ cd tmp/example
$ go mod init example 2> /dev/null
$ go mod edit -require power/periods@v0.0.0 -replace power/periods=../../hosts/go
$ go run .
528 hours from 2027-01-01T07:00:00Z
Jan-27 peak 252
Mar-27 peak 276
```

A `Market` has four methods, and each gives or takes an hour as the time at which it begins.
- `Resolve` returns a request's hours, in order and in UTC.
- `Describe` writes hours as products. It takes years first, and then seasons, quarters, months, weeks,
  weekends and days. Its list is usually short, but not always the shortest. Join the names with ` + `
  to get a request for the same hours.
- `Spells` writes hours as their longest unbroken runs, in order of time. Like `Describe`, it takes them
  in any order, counts a duplicate once, and refuses a time that isn't the start of an hour.
- `DeliveryDay` returns the delivery day that a time is in, so `market.DeliveryDay(time.Now())` is the
  usual reference date.

An error's text says what to put right. To tell the kinds apart, use `errors.Is` with
`ErrInvalidCalendar`, `ErrInvalidRequest`, `ErrInvalidHour` or `ErrOutsideCalendar`.

Make a `Market` once, and share it between goroutines. Resolving a year takes a few milliseconds,
and describing one takes 20 to 70. For a library that you'll ship, write `stet release` in place of
`stet build`, which also runs the proofs and the tests.

## The calendar

A calendar is a JSON file that describes one market. Those in calendars/ are samples, and not any exchange's own.

| Field | Meaning |
|-|-|
| `time_zone` | An IANA name. The zones' rules are built in, so rebuild if a country changes its clocks. |
| `first_day`, `last_day` | The delivery days that it's right for. Anything outside them is refused. |
| `day_start` | The clock hour at which a day begins: 0 by default, 6 for the morning, or -1 for 23:00 the evening before. |
| `peak` | Optional rules, each like `{"weekdays": ["mon", "tue"], "hours": {"from": 8, "to": 20}, "on_holidays": false}`. If there are none, `peak` and `offpeak` are refused. |
| `holidays` | Optional dates, such as `"2027-12-25"`. If there are none, `workdays` and `holidays` are refused, but `weekdays` and the peak rules still work. |
| `blocks` | Optional parts of the day, each like `{"name": "night", "hours": {"from": 22, "to": 6}}`. Whole nights need one that's named `night`. |

## The shorthand

A request is a period, and any words that narrow it, in any order and any case. `hours` may
follow narrowing words, as in `Q1 peak hours and Q2 base`, and changes nothing. From here on, the
examples use the German sample on Wednesday 6 January 2027.

| | Examples |
|-|-|
| Periods | `Cal-27`, `2027`, `Sum-27`, `Win 27/28`, `Q1`, `Q127`, `Feb-28`, `W05` (ISO week), `WE05` (its weekend), `3 Feb`, `2027-02-03`, `Friday`, `weekend` |
| A period's year | `Q1 2028`, `Q1, 2028`, `12 February, 2027`, `Feb 12 2027`, `March 28, 2027` (but `Feb 28` alone is February 2028), `2027-Q2` and `2027-W05` with no spaces, and a winter's two years in a row, as in `Winter 2026-2027` or `Win 26-27` |
| From the reference date | `today`, `tomorrow`, `DA`, `this week`, `next weekend`, `last Q4`, `month ahead`, `M+2`, `BOM`, `rest of the week` |
| Ranges | `Nov-Feb`, `tomorrow to Friday` |
| Ranges of days | `1-15 Feb`, `26 Feb - 3 Mar, 2027`, or month first with a year for each day, as in `Feb 26, 2027 - Mar 3, 2027` |
| Spells | `Fri 18:00 to Mon 06:00`, `8 Jan 18:00 - 11 Jan 06:00`, `today 22:00 to tomorrow 24:00`, `tonight`, `last night` |
| Kinds of day | `weekdays`, `weekends`, `workdays` (weekdays but not holidays), `holidays`, `Mondays`, `Mon-Thu` |
| Loads | `base` (the default), `peak`, `offpeak` |
| Times of day | a block such as `nights`, the whole `night` of a day, `overnight`, `08:00-12:00`, the one hour `18:00`, and `02:00A` or `02:00B` for one of a repeated pair |
| Lists | `Jan and Mar peak`, `Jan base, Feb peak`, `Q1 nights and weekends` |
| Exclusions | `Q1 peak ex Feb and holidays`. They apply as far back as the last `+`. |
| Sums | `Q1 peak ex Feb + Q3 base` |

A period or a range with no year is the first that hasn't ended, so during Q1, `Q1` is the whole
quarter that's under way. `next` is the first that begins after the reference date, `this` is the
first that hasn't ended, and `last` is the latest that has.

## Spells and whole nights

A block or a clock range picks hours out of each delivery day, so it's cut where that day ends. A
spell or a whole night runs on, as this table shows.

| Request | Its hours | How many |
|-|-|-|
| `Fri 18:00 to 06:00` | Friday's 00:00-06:00 and 18:00-24:00 | 12 |
| `Fri to Mon 06:00` | 06:00-07:00 on each of four days | 4 |
| `Fri 18:00 to Mon 06:00` | Friday 18:00 until Monday 06:00 | 60 |
| `Friday nights` | Friday's 00:00-06:00 and 22:00-24:00 | 8 |
| `Friday night` or `Friday overnight` | Friday 22:00 until Saturday 06:00 | 8 |
| `next weekend nights` or `next weekend night` | both ends of Saturday, and both ends of Sunday | 16 |
| `next weekend overnight` | Saturday 22:00 until Sunday 06:00, and Sunday 22:00 until Monday 06:00 | 16 |

To ask for one day's block, write the plural, as in `Friday nights`, or the block's times.

## Requests that are refused as unclear

A request with two likely meanings is refused, and the error says how to write each. These are the
main cases, by subject.

### Commas and lists
- A comma is refused before words that have no period, and repeat no kind (kind of day, load or time
  of day) of the words before it, as in `Q1 weekdays, peak` or `next week, Mon-Fri`. Drop the comma to
  narrow, or write `and` to have both. A comma between words of one kind, or after `ex`, makes a list.
- A list of kinds of day that has a plural, and ends in one that isn't, can't have a load or a time of
  day after it, as in `Q1 weekends and weekday nights`. End the list with a plural to narrow it all, or
  write `Q1 weekends + Q1 weekday nights`. A list that only has commas with no space, as in the
  product `Q1-27 weekdays,Sun night`, is narrowed as a whole.
- A list of different loads can't have a kind of day or a time of day after it, as in
  `Q1 peak and offpeak weekends`. Put the loads last, or use `+`. This rule and the one before apply
  after `ex` too, where each part can have its own `ex`.
- A kind of day that's listed after a load or a time of day can't share its periods if those are each
  less than a week, as in `tomorrow night and Saturdays`. After `ex`, `holidays` is refused there
  however long they are, as in `Q1 base ex Feb nights and holidays`. Give it its own period, or its own
  `ex`. With a week or more, as in `next week nights and weekends`, it shares them.
- A period with `next` can't have the same days as the one just before it in a list or a range, as in
  `Friday to next Friday`, or `this weekend and next weekend` on a weekday. Write the dates. Periods
  aren't compared across a `+` or an `ex`, and other repeats, such as `Feb and M+1`, count once.

### Exclusions and sums
- An exclusion with two parts, as in `Q1 ex Feb peak`, needs a load or a time of day before its `ex`.
  Write `Q1 base ex Feb peak` or `Q1 peak ex Feb`.
- An excluded weekday can't be listed after a period of less than a week, as in
  `Q1 ex next Wed and Thu`. Write its date to take it out once, or give it its own `ex` for every week.
- A `+` that ends an exclusion is refused before a part that's only periods which `and` could have
  excluded, as in `Cal-27 ex Jul+Aug`. Write `and` to exclude them, or give them a load, as in
  `+ Aug base`, to add them. Periods that `and` would be refused for are added, as in `Q1 ex Feb + Q3`.
- A `+` straight between two periods or weekdays is refused if the part on one side is only periods,
  and the other has an `ex` or narrowing words other than `base`, as in `Jul+Aug peak` or
  `next week Sat + Sun`. Write `and` to narrow both, or `base` for the part that's meant whole. This
  doesn't go for a `+` that ends an exclusion or has a spell straight beside it, or for that of
  `Jul peak + Aug`.

### Years and other numbers
- A bare year can only be in a list or a range with other whole years, so `Q1 2027 and 2028` is
  refused. Write `Cal-28`, or give each period its own year. A `+` or an `ex` begins a new list.
- A whole year that's written with the word `year` is refused where only a comma joins it to a quarter,
  season, month, numbered week or date, in either order, as in `Q3, this year`. Write the year's number,
  as in `Q3 2027`, or `and` to have both. `Q1 next year` gets the same advice. This doesn't apply if the
  shorter period has its own year, or `this`, `next` or `last`, as in `Q4-27, next year`.
- In a request that has a month-first day, a month, a space and a number from 1 to 31 need a four-digit
  year of their own, so `Feb 26 - Mar 3, 2027` is refused. Give the day its own year, or write the
  month like `Feb-26`. `Feb26`, `Feb '26`, `Feb 2026` and a day-first date such as `12 Feb 27` are clear
  too. In a request with no month-first day, `Feb 26` is February 2026.
- `week` or `weekend`, a space and a number from 1 to 31 are refused where that number could be the
  first of some days, as in `next weekend 16-17 Jan` or `weekend 16 and 17 Jan`. Write just the dates,
  or write the week's number with no space, like `W16` or `WE16`.
- `week`, `wk` or `weekend`, a space and a number are refused before a dash and a larger two-digit
  number up to 53, as in `week 26-27`. Write `W26-W27` for a range, or `W26-27` for the year.
  `week 30-27` is in 2027.

### Weekdays beside periods
- A weekday is refused straight before a range that begins on it, and so are several before one date,
  where narrowing would drop other days, as in `Mon 11 Jan - 15 Jan` or `Mon to Fri 15 Jan`. Write just
  the dates, or put the weekday after them.
- A period can't come between a kind of day and a weekday, as in `weekdays next week and Saturday`.
  Put the period first, or write the weekday's date.

### Spells and nights
- Where `overnight` is included, an exclusion can't name only days, as in
  `next week overnight ex Friday`. Write `ex Friday overnight` for the night, or `ex Friday base` for
  the day.
- `overnight` can't narrow a spell between two times, as in `Fri 18:00 to Mon 06:00 overnight`. Write
  `Fri-Sun overnight`, or narrow the spell by `nights`.
- Narrowing words beside whole days are refused where a spell stands between those and other whole
  days with no narrowing words of their own, as in `today, tonight and tomorrow morning`. Join the
  parts with `+`.

## Known limits

The rules in this file and in NOTES.md hold apart from these cases.

- **`Describe` can split a product where another lies in its period.** `Q2 Sat + May peak` has its
  Saturdays as three months, and `Q2 base, Q3 peak` has two holidays split off. The hours are right,
  but such a list can be far longer than it need be.
- **A calendar's holidays are taken as complete for all of its days.** If it runs to 2028 and only
  lists those of 2026, `Dec-28 workdays` has Christmas.
- **One piece of advice can be wrong.** With a block named `overnight`, `Feb Friday night ex 12 Feb` is
  refused with advice to write `ex 12 Feb overnight`, which leaves the night in. Write
  `ex 12 Feb night`.
- **A date with the wrong weekday isn't always refused.** `Q1 base ex weekends and Thu 12 Feb` keeps
  12 February, which is a Friday, and nothing says so.
- **A year in words can bring in that whole year.** `Q3, this year` is refused, but `Q3 peak, this year`
  is Q3's peak and all of 2027. A year in words after a spell and a comma is added whole too.
- **Some clear requests are refused.** `next weekend Sat morning and Sun evening` is one. Write
  `next weekend Sat morning + next weekend Sun evening`.
- **Some requests are answered in a way that may surprise,** with no warning:
  - `Friday to 31 Jan` begins on the 29th, and `12 Jan to next week` begins in 2026.
  - `next week base ex Friday peak and night` loses every night of the week.
  - One year places a whole list, so `Q2 and Cal-27` has Q2 of 2026.
  - A weekday that's listed after a longer period falls inside it, so `this week and Monday` doesn't
    have 11 January.
  - `weekend` cuts a spell that has dates, so `weekend Fri 8 Jan 18:00 to Mon 11 Jan 06:00` is only
    Saturday and Sunday.
  - Words that contradict each other give no hours, as in `next weekend Friday night`.
  - A time with no colon is a year, so `next week ex 1800-2200` has no hours.

## Fine points

NOTES.md has the rules that are finer still.

### Ranges and lists
Before a range of two plain weekdays, months or quarters, `this`, `next` or `last` goes with the whole
range, so `this Oct-Mar` is `this winter`. Before any other, such as `this Oct to Q1` or
`last Mon to today`, it goes with the first end.

A range from a date with no year to a plain weekday ends on `this` weekday, if that date was 1 to 31
days before the reference date. So on 6 January, `28 Dec to Friday` is the days under way, but
`5 Dec to Friday` is next December's.

In a list of periods before any `ex`, a plain weekday, a plain `weekend` or a spell between plain
weekdays is placed from the member before it, whatever year a later member has. So
`today, Friday and Feb-28` has this Friday. That year still places the list's dates and months, so
`10 Feb, Friday and 15 Feb 2028` is all in 2028.

### A date's weekday
A weekday straight before a single date belongs to that date alone, as in
`Cal-27 peak ex holidays and Fri 24 Dec`. The list's other members are read as they are without that
word, and are refused where they would be. If it's the wrong weekday, the date has no hours to give or
take out, or is refused if it follows another period, as in `12 Feb and Thu 19 Feb`. Before a range of
dates, a weekday narrows instead, so `Sat 1-15 Feb` is two Saturdays.

A weekday may come before either of a spell's dates too, as in
`Fri 8 Jan 18:00 to Mon 11 Jan 06:00`. The spell is refused if it's the wrong one.

### Spells
A spell is a day and a time, `to` or a dash, and another day and time. It has every hour from the
first time until just before the second, which may be `24:00`.
- Each day is any name for one day, and the two are placed as a range of them is. They're the clock's
  dates, even where delivery days don't begin at midnight.
- A repeated time is the first of its pair, unless it has `B`. A skipped time is the moment when the
  clocks jump.
- It's refused if it doesn't end after it begins, has `B` on a time that isn't repeated, or is
  included and has an hour outside the calendar.
- It's a period, so it can be narrowed, listed, added and excluded. Kinds of day go by each hour's
  delivery day.
- Between two plain weekdays, it comes round every week if it narrows another period or follows `ex`,
  and is cut to that period. So `Feb Fri 18:00 to Mon 06:00` has the early hours of Monday 1 February,
  and none in March.
- But if it narrows a period of seven days or fewer, and that period's start or end would cut it, it's
  refused, as `next week Fri 18:00 to Mon 06:00` is. Write the spell with its dates. This goes for each
  period of a list, and for an excluded period. One that follows `ex` with no period of its own, as in
  `next week ex Fri 18:00 to Mon 06:00`, isn't refused.
- Before any `ex`, a plain `weekend` that narrows such a spell, with no other period, is refused when
  `this weekend` would be. So `weekend Fri 18:00 to Mon 06:00` is refused, and
  `weekend Sat 06:00 to Sun 18:00` isn't.

In a list, a spell has times of its own. That goes for `tonight`, `last night` and a spell that
comes round every week too, and after `ex` as well as before it.
- Narrowing words that are written beside whole days, before or after them, narrow those days and
  leave the list's spells whole. So `tonight and tomorrow morning` runs from 22:00 until 10:00, and
  `Feb Fri 18:00 to Mon 06:00 and Wed evening` only has Wednesdays narrowed to the evening.
- Words that are written beside a spell narrow all of its list, as in `today and tonight peak`.
- Its dates are placed as any list's are, so `Fri 18:00 to Mon 06:00 and Thu peak` has the Thursday
  after the spell.

`Spells` writes a name like `08-Jan-27 18:00 to 11-Jan-27 06:00`. Each end is what the clock shows then,
with `A` or `B` just when that's repeated. The names read back on any date, alone or joined by ` + `.

### Whole nights
A date's night is the calendar's `night` block, unbroken, from the first time that it begins at
or after noon on that date. `tonight` is the reference date's, and `last night` is the one before.
`overnight` gives the night of each of a period's days, even past the period's end, and a kind of day
picks the dates, as in `Q1 Fridays overnight`. All three are refused if the calendar has no such
block, or a night that's included leaves the calendar. A block that's named `overnight` or `tonight`
is read as that block instead.

The singular `night` means what `overnight` would in its place, and is refused wherever that would
be, if the days that it narrows are named one at a time. That holds in any order of words, when it
shares its days after `and`, and after `ex`. The days are either of these:
- Any name for one day, or a list of only such days, as in `tomorrow night` or
  `Friday and Saturday night`.
- One weekday, or a list of single weekdays, within a longer period, as in `next week Friday night`.
  `Fridays` counts as one weekday.

With any other days, as in `Feb night`, `weekend night` or `Fri-Sun night`, or a list that has such
days, it picks the block out of each delivery day. The plural always does. `Describe` writes the plural
just where `night` would be read as other hours, as in `08-Jan-27 nights` or `Q1-27 Tue nights`.

## What's proved, and what's tested

The proofs begin once the calendar's JSON and the shorthand have been read, and end before a product's
or a spell's name is spelled out. So it isn't proved that a request is understood as you meant it:
which dates a name stands for, which periods a word narrows or is excluded from, and when `night` is
a whole night. Nor is it proved that a valid request is answered, or an unclear one refused. The
proofs take the built-in time zones as right.

### Proved
These hold for every call that returns.
- **A market's hours.** Counting whole hours from its first, a market has every hour that begins in
  one of its calendar's days, and no other. Each has the delivery day and the clock time that the
  time zone really shows as it begins, so none has a skipped time. No two have the same start, or the
  same day, clock time and A or B. `DeliveryDay` gives the day of the hour that a time is in, and
  refuses just the times that are in none.
- **Clock changes.** A calendar isn't refused for its clocks if they only move between two offsets
  that are an hour apart, from ten days before it until ten days after.
- **Peak and holidays.** An hour is peak just when one of the calendar's rules says so, and off-peak
  otherwise. A day is a holiday just when the calendar lists it.
- **No guesses.** A request is only answered if the calendar has every day of the periods that it
  includes, and all of each spell or night that it includes. One that runs outside is refused, and
  never cut down to fit. No answer uses peak or off-peak unless the calendar has peak rules, and none
  uses workdays or holidays unless it lists a holiday. The same goes for each product that `Describe`
  chooses.
- **`Resolve`.** It gives exactly the hours that the request, as it was read, includes and doesn't
  exclude, once each and in order. That takes in which hours a kind of day, a load, a clock range or
  an A or B picks, and which are in a spell, a weekly spell or a date's night.
  A spell or a night has just the hours that begin while the clock is between its ends, and those
  never have a gap.
- **Short periods.** If a weekly spell narrows an included or excluded period of seven days or fewer,
  no answer has the spell cut by that period's start or end. This counts only hours in the calendar.
  It doesn't cover a spell that follows `ex` with no period of its own, or one that's narrowed by a
  kind of day, such as a plain `weekend`.
- **Listed weekdays.** In a list of included periods, the search for a plain weekday, weekend or weekly
  spell starts where the member before it begins, whatever years the list has. That it finds the first
  one that hasn't ended is only tested, and so is which words make up the list.
- **`Describe`.** The hours of its products are exactly the given hours, each in one product, once.
  It refuses only when a time isn't the start of one of the market's hours. No product is empty, so
  there are never more products than hours. They're listed from years down to days.
- **Nights in names.** `Describe` checks whether the night lies within one delivery day, as 22:00-06:00
  does where days begin at 06:00. If that check passes, a date's whole night and that day's block are
  the same hours. That it writes `nights` for single days when the check fails is only tested.
- **`Spells`.** The hours of its spells are exactly the given hours. Each spell is unbroken, they're in
  order of time, and no two touch or overlap. It refuses the same times that `Describe` does. The two
  clock times that a name is made from give just that spell's hours again.

Indexes and arithmetic are checked at run time. A fault there comes back to Go as an error.

### Only tested
The rest is tested by examples, by drawn requests, and against a slow model or Go's own clock. The
model draws the reference date, a year from 1998 to 2101, and one of nine markets. Some begin their
days the evening before, or just as the clocks change, and one has no holidays.

- **Calendars.** The tests cover reading the JSON, and which clock range a block's name stands for.
- **Periods and ranges.** They cover which dates a name stands for, and that a dash with a space beside
  it makes a range, however its ends are written. `this`, `next` and `last` count whole ranges, and so
  treat `Oct-Mar` as `winter`, `Jan-Mar` as `Q1` and `Sat-Sun` as `weekend`. A range from a recent date
  to a weekday is the one under way. A period with `next` is refused just when it repeats the one
  before it.
- **Years and other numbers.** A year that places a period adds no other hours, and doesn't change which
  weekdays are excluded. A request never has words like `Feb 26` as both a day and a whole month. The
  unclear years and week numbers that are listed above are refused.
- **Weekdays.** A date's weekday changes nothing for the other members of its list, and a date with the
  wrong one is dropped or refused. The unclear weekdays that are listed above are refused.
- **Lists and narrowing words.** An unclear comma is refused. A list of kinds of day or of loads is
  narrowed as a whole, and a kind of day after a load or a time of day shares its periods, unless
  they're refused as above. `hours` after narrowing words changes nothing.
- **Sums.** A part that's only periods is refused after an exclusion's `+` just when `and` could exclude
  it, apart from one date with its weekday. Any other sum has the hours of its parts, or is refused as
  above if only one is narrowed.
- **Spells.** A spell's days are placed as their range is, and words beside whole days leave a list's
  spells whole. A short period is only refused if it does cut a weekly spell, even where the hours
  that it cuts off are outside the calendar. A plain `weekend` is refused for cutting a spell just when
  `this weekend` is. The tests also cover which other spells and lists of them are refused, and which
  spells an exclusion stands for.
- **Whole nights.** They cover which block is the night, what's refused apart from hours outside the
  calendar, and when the singular `night` is whole, with drawn night blocks and near clock changes.
  They also cover which nights an exclusion stands for, and that it doesn't guess whether a date
  outside the calendar is a holiday.
- **Names.** A product's name reads back, alone or joined to others, in years from 1 to 9999 and with
  drawn names for blocks. A spell's name shows the clock's times, with the right A or B, and reads back.
- **The choice of products.** Long periods are chosen, so a whole quarter by itself isn't written as
  three months. Lists are short in these senses:
  - A list has at most one product for each unbroken stretch of a day, and one for each lone A or B
    hour. It's at most twice as long as a list of only whole periods and such stretches.
  - One unbroken run takes at most 26 products besides its whole years.
  - A weekly pattern over a month or a longer named period takes at most two for each stretch of one
    week.
  - A load, a block or a clock range in a named period is one product, on all days or on weekdays,
    workdays or weekends. The exception is a clock range that passes the end of the delivery day.
- **The Go package.** test/hosts.sh runs its tests, and those of the small caller.

## Where things are

periods.stet has the exports, core/ has the calendar and its hours, and writing/ chooses and names
products and spells. hosts/go has the Go package and the small caller, and proofs/ has proofs that
`stet prove` saved.

reading/ turns shorthand into selections of hours. Begin at request.stet, which takes each clause
through these stages:
1. Its tokens are read as terms, such as `Feb` or `peak`, and those make groups, such as `Jan and Feb`.
2. Groups that narrow one another make a `Phrase`, which is a list of periods and its narrowing words.
3. A phrase is split into `Part`s, until the words of each narrow all of its periods.
4. inclusions.stet and exclusions.stet place each part on the calendar, as a `PlacedPart`.

A rule that reaches across those stages has a file of its own, such as labels.stet for a date's
weekday, or sums.stet for `+`.

Each file in tests/ has the examples and the drawn tests of one rule. What they share is in
tests/request_helpers.tests, and the slow model is in tests/model/. To check a change, run
`stet prove --thorough` and then `stet test --thorough --scripts`.
