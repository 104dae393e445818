import ./core/helpers { date, german_calendar, moment, morning_calendar, open, pacific_calendar }
import ./core/problem { invalid_request, outside_calendar }

// 8 January 2027 is a Friday.
fn hours(market: Market, request: Str) -> List<Moment> {
  resolve(market, date("2027-01-08"), request)
}

// 6 January 2027 is a Wednesday.
fn midweek(request: Str, today: Str = "2027-01-06") -> List<Moment> {
  resolve(open(german_calendar), date(today), request)
}

// Returns `count` hours in a row.
fn run(start: Str, count: Size) -> List<Moment> {
  List.filled_by(count, i => moment(start) + 1h * i)
}

test "quarters and seasons allow for clock changes" {
  german = open(german_calendar)
  expect hours(german, "Q1") == run("2027-01-01T00:00:00+01:00", 90 * 24 - 1)
  expect hours(german, "Q4") == run("2027-10-01T00:00:00+02:00", 92 * 24 + 1)
  expect hours(german, "Win-27") == run("2027-10-01T00:00:00+02:00", 183 * 24)
  expect hours(open(morning_calendar), "Mar") == run("2027-03-01T06:00:00+01:00", 31 * 24 - 1)
}

test "next weekend's nights stay inside its delivery days" {
  expect hours(open(german_calendar), "next weekend nights")
    == run("2027-01-09T00:00:00+01:00", 6)
      + run("2027-01-09T22:00:00+01:00", 8)
      + run("2027-01-10T22:00:00+01:00", 2)

  expect hours(open(morning_calendar), "next weekend nights")
    == run("2027-01-09T22:00:00+01:00", 8) + run("2027-01-10T22:00:00+01:00", 8)
}

test "a repeated hour is two hours, and a skipped one is none" {
  german = open(german_calendar)
  expect hours(german, "31 Oct 02:00") == run("2027-10-31T00:00:00Z", 2)
  expect hours(german, "31 Oct 02:00A") == run("2027-10-31T00:00:00Z", 1)
  expect hours(german, "31 Oct 02:00B") == run("2027-10-31T01:00:00Z", 1)
  expect hours(german, "28 Mar 02:00") == []
}

test "peak is what each calendar says" {
  expect hours(open(german_calendar), "Jan peak").size == 21 * 12
  expect hours(open(pacific_calendar), "Jan peak").size == 25 * 16
  expect hours(open(pacific_calendar), "1 Jan 27 offpeak").size == 24
}

test "requests that mean the same" {
  german = open(german_calendar)
  (one, other) = each(
    ("Q1", "Jan, Feb and Mar"),
    ("Q1", "Q1 peak + Q1 off-peak"),
    ("Q1", "Feb + Q1 base + Jan peak"),
    ("Q2 peak", "Q2 Mon-Fri 08:00-20:00"),
    ("Q2 weekend", "Q2 Saturdays and Sundays"),
    ("Fri peak and Sat nights", "today peak + tomorrow 22:00-06:00"),
    ("weekend mornings", "9-10 Jan 06:00-10:00"),
    ("Mar holidays", "26 Mar and 29 Mar"),
    ("Jan, 2027-03-05", "Jan-27 + 5 Mar 27"),
    ("Feb 28, 2027-03-05", "Feb-28 + 5 Mar 27"),
    ("Q1, 2027-Q3", "Q1-27 + Q3-27"),
    ("2027-Q1, 2028-Q1, 12-15 Jul", "Q1-27 + Q1-28 + 12-15 Jul 28"),
  )

  expect hours(german, one) == hours(german, other)
}

test "Q1 peak ex Feb" {
  found = hours(open(german_calendar), "Q1 peak ex Feb")
  expect found.size == (21 + 23) * 12
  expect found[..12] == run("2027-01-01T08:00:00+01:00", 12)
  expect found[21 * 12] == moment("2027-03-01T08:00:00+01:00")
  expect found.last_items(12) == run("2027-03-31T08:00:00+02:00", 12)
}

test "an exclusion is found inside the period that it's taken from" {
  german = open(german_calendar)
  (one, other) = each(
    ("Q1-28 ex Feb", "Jan-28, Mar-28"),
    ("Win-27 excl. Dec and Jan", "Oct-Nov 27 + Feb-Mar 28"),
    ("2027-2028 ex Apr-Sep", "Q1-27, Win-27, Q4-28"),
    ("2027-2028 ex Q1 and Q2 28", "Cal-27, Jul-Dec 28"),
    ("Cal-28 ex Dec-Jan", "Feb-Nov 28"),
    ("Cal-28 ex 29 Feb - 3 Mar", "1 Jan - 28 Feb 28, 4 Mar - 31 Dec 28"),
    ("Cal-27 to Cal-28 ex W53-W01", "11 Jan 27 to Cal-28"),
    ("Q1 ex 15 Feb to Fri", "Q1 ex 15-19 Feb"),
    ("Q1 ex next month", "Jan, Mar"),
    ("next week ex Sat", "next week Sun-Fri"),
    ("Q1 ex Feb, weekends and holidays", "Jan and Mar workdays"),
    ("Q1 ex peak ex Jan", "Feb-Mar offpeak"),
    ("Q1 base ex Feb peak", "Jan base + Feb offpeak + Mar"),
    ("Jan base, Feb peak ex Mondays", "Jan Tue-Sun + Feb Tue-Fri peak"),
    ("Q1 ex Feb + Feb peak", "Jan base + Feb peak + Mar"),
  )

  expect hours(german, one) == hours(german, other)
}

test "an exclusion that could be a mistake is refused" {
  german = open(german_calendar)
  expect hours(german, "Q1 peak ex Feb, Q2 base") fails invalid_request(
    "'Q2' isn't in the period that it's excluded from"
  )

  request = each("Q1 ex Feb peak", "Q1 ex weekend nights", "Q1 ex Feb-28", "Q1 ex", "ex Feb")
  expect hours(german, request) fails Problem { kind: :invalid_request, .. }
}

test "a balance has no hours on the period's last day" {
  expect resolve(open(german_calendar), date("2027-01-31"), "BOM") == []
}

test "a request that can't be read says why" {
  (request, reason) = each(
    ("", "expected a period or a kind of hour at the end"),
    ("Q1 peek", "expected a word that the market knows, but found 'peek'"),
    ("Q5", "expected a period or a kind of hour, but found 'Q'"),
    ("peak", "'peak' needs a period, such as 'Q1' or 'next week'"),
    ("Fri, 12 Feb", "'Fri' needs a period, such as 'Q1' or 'next week'"),
  )

  expect hours(open(german_calendar), request) fails invalid_request(reason)
}

test "a period that the calendar doesn't wholly cover is refused" {
  expect hours(open(german_calendar), "Win-29 peak") fails outside_calendar(
    "'Win-29' is 2029-10-01 to 2030-03-31, but the calendar covers 2026-01-01 to 2029-12-31"
  )
}

test "a calendar reaches to its first and last days, and no further" {
  market = open(each(german_calendar, morning_calendar))
  expect hours(market, each("2026-01-01", "2029-12-31", "31 Dec 29 base ex Win-29 02:00B")).size
    == 24

  request = each(
    "2025-12-31",
    "2030-01-01",
    "W01-26 holidays",
    "Dec-29 and Jan",
    "Q1 base, Jan-30 base",
    "Q1 + Jan-30",
    "Win-29 ex Q1-30",
  )

  expect hours(market, request) fails Problem { kind: :outside_calendar, .. }
}

test "a market with no peak rules refuses peak wherever it's written" {
  request = each("Q1 peak", "Q1 base and offpeak", "Q1 ex peak", "Q1 + Q2 off-peak")
  expect hours(open(morning_calendar), request) fails Problem { kind: :invalid_request, .. }
}

test "the early morning belongs to the day before" {
  market = open(morning_calendar)
  expect delivery_day(market, moment("2027-01-08T05:59:59+01:00")) == date("2027-01-07")
  expect delivery_day(market, moment("2027-01-08T06:00:00+01:00")) == date("2027-01-08")
  expect delivery_day(market, moment("2026-01-01T05:00:00+01:00")) fails Problem {
    kind: :outside_calendar,
    ..,
  }
}

test "a year places its period, as it's written in emails" {
  german = open(german_calendar)
  (request, meaning, count) = each(
    ("Winter 2026-2027", "Win-26", 4368),
    ("Winter 2026-27", "Win-26", 4368),
    ("Win 26-27", "Win-26", 4368),
    ("12 February, 2027", "2027-02-12", 24),
    ("February 12, 2027", "2027-02-12", 24),
    ("Feb 12 2027", "2027-02-12", 24),
    ("March 28, 2027", "2027-03-28", 23),
    ("Feb 28", "Feb-28", 696),
    ("Q1, 2028 peak", "Q1-28 peak", 780),
    ("week 5, 2027", "1-7 Feb 27", 168),
    ("Cal-27 peak ex Feb, 2027", "Cal-27 peak ex Feb-27", 2892),
    ("2027-Q2 peak", "Q2-27 peak", 780),
    ("2027-W05", "1-7 Feb 27", 168),
    ("2026-W53", "2026-12-28 to 2027-01-03", 168),
  )

  expect hours(german, request).size == count
  expect hours(german, request) == hours(german, meaning)
}

test "a period that its year doesn't have is refused" {
  (request, reason) = each(
    ("Winter 2026-2028", "a winter ends in the year after it begins, as in 'Win 27/28'"),
    ("February 30, 2027", "there's no such period as 'February 30, 2027'"),
    ("2027-W53", "there's no such period as '2027-W53'"),
  )

  expect hours(open(german_calendar), request) fails invalid_request(reason)
}

test "a bare year beside anything but whole years is refused" {
  (request, culprit) = each(
    ("Q1 2027 and 2028", "2028"),
    ("Q1 2027-2028", "Q1 2027-2028"),
    ("Q1 peak, 2028", "2028"),
    ("Jan 2026, 2027, 2028", "2027"),
    ("2027-Feb", "2027-Feb"),
    ("2027-Q2 2028", "2027-Q2 2028"),
    ("Q1 2027 and 2040", "2040"),
    ("next Q1, 2028", "2028"),
    ("2027-2028 ex Q1 2027 and 2028", "2028"),
    ("2027-2028 ex holidays, 2027", "2027"),
  )

  expect hours(open(german_calendar), request) fails invalid_request(
    "it's unclear whether '{culprit}' names a whole year. If so, write that year like 'Cal-28', "
      + "and if not, give each period its own year"
  )
}

test "a bare year is whole beside other whole years, or in a list of its own" {
  (request, count) = each(
    ("2027 and 2028", 17_544),
    ("2026-2028", 26_304),
    ("Cal-27 to 2028", 17_544),
    ("this year, 2028", 17_544),
    ("Q1-27 and Cal-28", 10_943),
    ("Q1-27 + 2028", 10_943),
    ("2027 ex Aug", 8016),
    ("Win-27 ex 2028", 2209),
    ("2027 Mon peak and Tue nights", 52 * (12 + 8)),
  )

  expect hours(open(german_calendar), request).size == count
}

test "a comma that could narrow or add is refused, with both ways out" {
  german = open(german_calendar)
  (earlier, later, narrowed, both) = each(
    ("next week Mon-Fri", "08:00-20:00", 60, 144),
    ("Q1 weekdays", "peak", 768, 1536),
    ("Q1 nights", "weekends", 207, 1135),
    ("next week", "Mon-Fri", 120, 168),
    ("next weekend", "Sat", 24, 48),
  )

  expect hours(german, "{earlier}, {later}") fails invalid_request(
    "it's unclear whether '{later}' narrows '{earlier}'. Drop the comma to narrow, or write 'and' "
      + "to have both"
  )

  expect hours(german, "{earlier} {later}").size == narrowed
  expect hours(german, "{earlier}{each(" and", ", and", ", &")} {later}").size == both
}

test "any other comma makes a list" {
  (request, count) = each(
    ("Q1 Mon peak, Tue nights", 260),
    ("Q1 Mon,Wed-Fri peak", 612),
    ("Q1 peak ex Feb, holidays", 492),
    ("next week ex weekends, nights", 80),
    ("Jan-Feb ex Feb, Mon-Fri", 240),
    ("next week weekends, peak Feb", 48 + 240),
    ("next Wed, Thu", 48),
    ("next weekend, Monday", 72),
    ("12 Feb, Friday", 24),
  )

  expect hours(open(german_calendar), request).size == count
}

test "a month and a number beside a month-first day are refused, with both ways out" {
  (request, culprit) = each(
    ("Feb 26 - Mar 3, 2027", "Feb 26"),
    ("Dec 27 - Jan 2, 2028", "Dec 27"),
    ("March 27 and March 28, 2027", "March 27"),
    ("Feb 26, 2027 - Mar 28", "Mar 28"),
    ("Q1 ex Jan 27 - Feb 2, 2027", "Jan 27"),
    ("March 27 ex March 28, 2027", "March 27"),
    ("Feb 26, 2027 + Mar 28", "Mar 28"),
    ("Feb 12 to Feb 14, 2027", "Feb 12"),
    ("Feb 3 - Feb 9, 2027", "Feb 3"),
    ("Feb 3rd and Feb 9 2027", "Feb 3"),
    ("Jan 1 2027 - Jan 31", "Jan 31"),
    ("Cal-40 + 30 Feb + Feb 26 - Mar 3, 2027", "Feb 26"),
    // The number before the month isn't its day, and the one after the comma isn't its year.
    ("Jan-27 - Feb 27 + Mar 3, 2027", "Feb 27"),
    ("18:00 Feb 27 + 18:00 Mar 3, 2027", "Feb 27"),
    ("Feb 28, 2027-03-05 + Mar 3, 2027", "Feb 28"),
  )

  expect hours(open(german_calendar), request) fails invalid_request(
    "it's unclear whether '{culprit}' is a day or a whole month. Either give the day its own year, "
      + "or write the month like 'Feb-26'"
  )
}

test "a clear month or day may be beside a month-first day" {
  (request, count) = each(
    ("Feb 26, 2027 - Mar 3, 2027", 144),
    ("26 Feb - 3 Mar, 2027", 144),
    ("Jan-27 to Feb 2, 2027", 792),
    ("Jan27 to Feb 2, 2027", 792),
    ("Jan '27 to Feb 2, 2027", 792),
    ("Jan 2027 to Feb 2, 2027", 792),
    ("12 Feb 27 and March 28, 2027", 47),
    ("1-15 Feb 27 and March 28, 2027", 383),
    ("Q1 28 and March 28, 2027", 2206),
    ("Feb 18:00 + March 28, 2027", 28 + 23),
  )

  expect hours(open(german_calendar), request).size == count
}

test "with no month-first day, a month and a number are a whole month" {
  german = open(german_calendar)
  expect hours(german, "Jan 27 - Mar 27") == run("2027-01-01T00:00:00+01:00", 2159)
  expect hours(german, "Q1 ex Feb 27").size == 1487
}

test "a number that can't be a day is a year, even beside a month-first day" {
  market = open(german_calendar.replace("2029", "2032"))
  expect hours(market, "Mar 3, 2027 + Feb 32") == hours(market, "2027-03-03 + Feb-32")
}

test "a month in a block's name is neither a day nor a month" {
  market = open(german_calendar.replace("morning", "tariff May 1"))
  expect hours(market, "Mar 3, 2027 tariff May 1").size == 4
  expect hours(market, "Feb 28 + tariff May 1 2027").size == 696 + 365 * 4
}

test "'hours' may come before a comma, 'and' or '&'" {
  (request, count) = each(
    ("Q1 peak hours and Q2 base", 2952),
    ("Q1 peak hours, Q2 base", 2952),
    ("Q1 night hours & weekends", 1135),
    ("Q1 ex peak hours and holidays", 1355),
    ("Q1 ex Feb and weekend hours, holidays", (21 + 23 - 3) * 24),
  )

  expect hours(open(german_calendar), request).size == count
}

test "an unclear comma gets the same advice after 'hours'" {
  expect hours(open(german_calendar), "Q1 peak hours, weekdays") fails invalid_request(
    "it's unclear whether 'weekdays' narrows 'Q1 peak'. Drop the comma to narrow, or write 'and' "
      + "to have both"
  )
}

test "no other filler may come before 'and', and nor may 'hours' after a period" {
  request = each("Q1 peak in and Q2", "Q1 hours and Q2")
  expect hours(open(german_calendar), request) fails invalid_request(
    "expected a word that the market knows, but found 'and'"
  )
}

test "'hours' that completes a block's name is part of it, so that the name reads back" {
  market = open(german_calendar.replace("morning", "night hours"))
  given = hours(market, "Feb 06:00-10:00")
  expect describe(market, given).map(product => product.name) == ["Feb-27 night hours"]
  expect hours(market, "Feb-27 night hours") == given
}

test "a date keeps its year before a spaced dash and a month" {
  german = open(german_calendar)
  (request, meaning) = each(
    ("15-Feb-27 - Dec-28", "2027-02-15 to 2028-12-31"),
    ("15-Feb-27 – Jun 2027", "2027-02-15 to 2027-06-30"),
    ("Cal-27 ex 15-Feb-27 - Mar-27", "Cal-27 ex 2027-02-15 to 2027-03-31"),
  )

  expect hours(german, request).size == hours(german, meaning).size
  expect hours(german, request) == hours(german, meaning)
}

test "a weekend's or a week's first day isn't taken for its number" {
  request = each(
    "next weekend 16-17 Jan",
    "this weekend 9-10 Jan",
    "next week 11-17 Jan",
    "the weekend 16 to 17 Jan",
    "weekend 16 and 17 Jan",
    "Cal-27 ex weekend 16 - 17 Jan",
  )

  expect hours(open(german_calendar), request) fails Problem { kind: :invalid_request, .. }
}

test "a week's number is clear with no space, above 31, or with no date after it" {
  german = open(german_calendar)
  (request, meaning) = each(
    ("W05 - 12 Feb", "1-12 Feb"),
    ("WE05 and 12 Feb", "6-7 Feb + 12 Feb"),
    ("week 32 to 20 Aug", "9-20 Aug"),
    ("week 5 and 12 Feb", "1-7 Feb + 12 Feb"),
    ("week 5 to week 6", "1-14 Feb"),
    ("week 30-27 - Aug", "26 Jul - 31 Aug"),
    ("weekend 5 2027 to 12 Feb", "6-12 Feb"),
  )

  expect hours(german, request) == hours(german, meaning)
}

test "an excluded weekday comes out of every week, whatever year is listed before it" {
  german = open(german_calendar)
  (request, meaning) = each(
    ("Q1 ex Feb-27 and weekend", "Jan and Mar weekdays"),
    ("Q1 ex Feb 2027, Sat-Sun", "Jan and Mar weekdays"),
    ("Q1 peak ex W05-27 and Fri", "Q1 Mon-Thu peak ex W05"),
  )

  expect hours(german, request).size == hours(german, meaning).size
  expect hours(german, request) == hours(german, meaning)
}

test "an excluded weekday that could be one day or all of them is refused" {
  request = each(
    "Q1 ex next Wed and Thu",
    "Q1 ex next weekend and Monday",
    "Q1 ex 12 Feb, Friday",
    "Q1 ex 12 Feb 27 and weekend",
  )

  expect hours(open(german_calendar), request) fails Problem { kind: :invalid_request, .. }
}

test "an excluded weekday is clear if it has its own 'ex', comes first or only comes once" {
  german = open(german_calendar)
  (request, meaning) = each(
    ("Q1 ex next Wed ex Thu", "Q1 Fri-Wed ex 13 Jan"),
    ("Q1 ex Thu and next Wed", "Q1 Fri-Wed ex 13 Jan"),
    ("next week ex 13 Jan and Thu", "11-12 Jan, 15-17 Jan"),
    ("next week peak and nights ex 13 Jan 27, Thu", "11-12 Jan, 15-17 Jan peak and nights"),
  )

  expect hours(german, request) == hours(german, meaning)
}

test "a weekday that only says what day a date is doesn't drop the other days" {
  request = each(
    "Mon 11 Jan - 15 Jan",
    "Mon 11 Jan to Fri",
    "Fri 12-14 Feb",
    "Monday to Friday 15 Jan",
    "Sat and Sun 10 Jan",
    "Q1-28 peak ex Mon 10 Jan - 14 Jan",
  )

  expect hours(open(german_calendar), request) fails Problem { kind: :invalid_request, .. }
}

test "a weekday before a date is clear if it drops no days, or isn't that date's" {
  german = open(german_calendar)
  (request, meaning) = each(
    ("Fri 12 Feb", "12 Feb"),
    ("Sat 9 Jan and 16 Jan", "9 Jan and 16 Jan"),
    ("Sat and Sun 9-10 Jan", "9-10 Jan"),
    ("Mon-Fri 1-15 Jan 27", "1-15 Jan 27 weekdays"),
    ("Sat 1-15 Feb", "6 Feb and 13 Feb"),
    ("Mondays 1-15 Feb", "1 Feb, 8 Feb and 15 Feb"),
    ("1-15 Feb Mon", "1 Feb, 8 Feb and 15 Feb"),
    ("Mon-Fri today", "today"),
  )

  expect hours(german, request) == hours(german, meaning)
}

test "a weekday after 'and' isn't lost to the kind of day before its period" {
  request = each(
    "weekdays next week and Saturday",
    "Mon next week and Fri",
    "workdays in Feb, weekend",
    "Q1 base ex Mondays in Feb and Fri",
  )

  expect hours(open(german_calendar), request) fails Problem { kind: :invalid_request, .. }
}

test "'this', 'next' and 'last' go with a whole range of weekdays, months or quarters" {
  (today, request, meaning, count) = each(
    ("2027-01-06", "this Oct-Mar", "2026-10-01 to 2027-03-31", 4368),
    ("2027-01-06", "next Oct-Mar", "2027-10-01 to 2028-03-31", 4392),
    ("2027-01-06", "this Q4 to Q1", "2026-10-01 to 2027-03-31", 4368),
    ("2027-01-06", "this Mon-Fri", "2027-01-04 to 2027-01-08", 120),
    ("2027-01-06", "next Mon-Fri", "2027-01-11 to 2027-01-15", 120),
    ("2027-01-06", "last Mon-Fri", "2026-12-28 to 2027-01-01", 120),
    ("2027-01-09", "this Mon-Fri", "2027-01-11 to 2027-01-15", 120),
    ("2027-01-09", "last Mon-Fri", "2027-01-04 to 2027-01-08", 120),
    ("2027-01-06", "Jan ex this Mon-Fri", "1-3 Jan 27, 9-31 Jan", 624),
  )

  expect midweek(request, today).size == count
  expect midweek(request, today) == midweek(meaning)
}

test "before any other range, the word goes with the first end" {
  (request, meaning) = each(
    ("this Oct to Q1", "Win-27"),
    ("this Oct-Mar 28", "Win-27"),
    ("last Mon to this Fri", "2027-01-04 to 2027-01-08"),
    ("last Mon to weekend", "2027-01-04 to 2027-01-10"),
    ("this month to Mar", "Q1-27"),
    ("rest of Jan-Mar", "2027-01-07 to 2027-03-31"),
  )

  expect midweek(request) == midweek(meaning)
}

test "a range after 'next' is still no whole year, and no end of another range" {
  request = each("next Jan-Dec and 2029", "next Mon-Wed-Fri")
  expect midweek(request) fails Problem { kind: :invalid_request, .. }
}

test "a list that may be narrowed only in its last part is refused" {
  request = each(
    "Q1 weekends and weekday nights",
    "Q1 weekdays, weekend nights",
    "Q1 weekends & Mon-Fri nights",
    "Q1 weekends and Mon,Tue nights",
    "Q1 holidays,Sat and Sun peak",
    "weekends and weekday Q1 nights",
    "Q1 base ex weekends and weekday nights",
    "Q1 peak and offpeak weekends",
    "Q1 peak,offpeak nights",
    "Q1 base ex peak and offpeak weekends",
  )

  expect midweek(request) fails Problem { kind: :invalid_request, .. }
}

test "a list is clear if it's narrowed as a whole, or not at all" {
  (request, count) = each(
    ("Q1 weekends + Q1 weekday nights", 1135),
    ("Q1 weekday and weekend nights", 719),
    ("Q1 Sat and Sun nights", 207),
    ("Q1 Tues and Thurs nights", 200),
    ("Q1 weekends and holidays nights", 231),
    ("Q1 Mon-Fri and weekends nights", 719),
    ("Q1-27 weekdays,Sun night", 615),
    ("Q1 nights on weekdays and Sun", 615),
    ("Q1 weekends and Mon", 935),
    ("Q1 peak and offpeak", 2159),
    ("Q1 weekends peak and offpeak", 623),
    ("Q1 offpeak and off-peak weekends", 623),
    ("peak and offpeak in Q1", 2159),
  )

  expect midweek(request).size == count
}

test "periods after a '+' that could be more exclusions are refused" {
  request = each(
    "Cal-27 ex Jul+Aug",
    "Cal-27 ex Jul + Aug",
    "Cal-28 ex Jul+Aug",
    "Cal-27 ex Jul plus Aug",
    "Cal-27 ex Jul + Aug and Sep + Q1-28",
    "Q4 + Q1 peak ex holidays + Feb",
    "Q1 ex Sat + Sun",
  )

  expect midweek(request) fails Problem { kind: :invalid_request, .. }
}

test "any other part after an exclusion is added" {
  (request, count) = each(
    ("Cal-27 ex Jul and Aug", 7272),
    ("Cal-27 ex Q3 + Aug base", 7296),
    ("Cal-27 ex Q3 + Aug ex 15 Aug", 7272),
    ("Q1 ex Feb + Feb weekends", 1679),
    ("Q1 ex Feb + Q3", 3695),
    ("Q1 ex Feb + Mar and Apr", 2207),
    ("Q1 ex Feb + Q3 + Feb", 4367),
    ("Q1 ex Feb + 2027", 8760),
    ("Q1 ex M+1", 1487),
  )

  expect midweek(request).size == count
}

test "a period with 'next' that only repeats the one before it is refused" {
  request = each(
    "this weekend and next weekend",
    "weekend to next weekend",
    "Friday to next Friday",
    "Q1 to next Q1",
    "Feb, next month",
    "this Sat-Sun and next Sat-Sun",
    "today to Friday and next Friday",
    "9-10 Jan and next weekend to Tue",
    "this weekend nights and next weekend nights",
    "Q1 ex this weekend and next weekend",
    "Q1 ex Feb, holidays and next Feb",
    "Q1 ex Friday to next Friday",
  )

  expect midweek(request) fails Problem { kind: :invalid_request, .. }
}

test "'next' is clear where it brings other days, or begins a list" {
  (request, meaning) = each(
    ("Thursday to next Friday", "7-8 Jan"),
    ("this week and next week", "4-17 Jan"),
    ("Q1 and next Q1", "Q1-27 and Q1-28"),
    ("next weekend and this weekend", "9-10 Jan"),
    ("this weekend + next weekend", "9-10 Jan"),
    ("Thursday to tomorrow", "7 Jan"),
    ("next week peak and nights", "11-17 Jan peak and nights"),
    ("Q1 ex weekend and next weekend", "Q1 weekdays"),
    ("2026-2027 ex Feb and next Feb", "2026-2027 ex Feb"),
  )

  expect midweek(request) == midweek(meaning)
  expect midweek("this weekend and next weekend", "2027-01-09") == midweek("9-10 Jan, 16-17 Jan")
}

test "a range from a recent date to a weekday is the one under way" {
  (today, request, meaning, count) = each(
    ("2027-01-06", "28 Dec to Friday", "2026-12-28 to 2027-01-08", 288),
    ("2027-01-06", "6 Dec to Friday", "2026-12-06 to 2027-01-08", 816),
    ("2027-02-10", "1 Feb to Friday", "2027-02-01 to 2027-02-12", 288),
    ("2027-01-06", "Jan ex 28 Dec - Fri", "2027-01-09 to 2027-01-31", 552),
  )

  expect midweek(request, today).size == count
  expect midweek(request, today) == midweek(meaning)
}

test "a range from any other date, or to anything else, is the first that hasn't ended" {
  (request, meaning) = each(
    ("5 Dec to Friday", "2027-12-05 to 2027-12-10"),
    ("15 Feb to Friday", "2027-02-15 to 2027-02-19"),
    ("6 Jan to Friday", "2027-01-06 to 2027-01-08"),
    ("28 Dec 26 to Friday", "2026-12-28 to 2027-01-01"),
    ("28 Dec to weekend", "2027-12-28 to 2028-01-02"),
  )

  expect midweek(request) == midweek(meaning)
}

test "a week's number and a larger one, which could be two weeks, are refused" {
  request = each(
    "week 26-27",
    "wk 26-28",
    "week 26 - 27",
    "weekend 27-28",
    "Cal-27 ex week 26-27",
    "week 5-27 - Feb",
  )
  expect midweek(request) fails Problem { kind: :invalid_request, .. }
}

test "a week's year is clear with no space, with four digits or if it's no later week" {
  (request, meaning) = each(
    ("W26-27", "28 Jun - 4 Jul"),
    ("week26-27", "28 Jun - 4 Jul"),
    ("week 26 2027", "28 Jun - 4 Jul"),
    ("week 26-2027", "28 Jun - 4 Jul"),
    ("W26-W27", "28 Jun - 11 Jul"),
    ("week 27-27", "5-11 Jul"),
    ("week 30-27", "26 Jul - 1 Aug"),
  )

  expect midweek(request) == midweek(meaning)
}

const morning_sample: Str = embed "calendars/morning-start.json"

// Opens that sample, which lists no holidays, with more fields.
fn sample_with(fields: Str) -> Market {
  open_market(morning_sample.replace(`"day_start"`, fields + `"day_start"`))
}

test "a market that lists no holidays refuses workdays and holidays wherever they're written" {
  market = sample_with(each("", `"holidays": [],`))
  request = each(
    "Q1 workdays",
    "Q1 holidays",
    "Q1 ex holidays",
    "Q1 + Q2 Sat and workday",
    "Q1-27 weekends,holidays night",
  )

  expect hours(market, request) fails Problem { kind: :invalid_request, .. }
}

test "one holiday is enough for workdays, and weekdays need none" {
  expect hours(sample_with(""), "Q1 weekdays").size == 1536
  expect hours(sample_with(`"holidays": ["2027-01-01"],`), "Q1 workdays").size == 1512
  expect hours(sample_with(`"holidays": ["2031-01-01"],`), "Q1 workdays").size == 1536
}

test "peak rules need no holidays" {
  rule = `{"weekdays": ["fri"], "hours": {"from": 8, "to": 20}, "on_holidays": false}`
  expect hours(sample_with("\"peak\": [{rule}],"), "1 Jan 27 peak").size == 12
}
