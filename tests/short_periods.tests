// Weekly spells that narrow seven days or fewer.

import time { Date }
import ./model/dates { Weekday, day_in }
import ./model/markets { Pair, Place, Year, shifted }
import ./model/requests { change_day }
import ./model/shapes { Clock24 }
import ./model/spells { Clock25, NearMidnight, each_week, position, weekly_words }
import ./request_helpers {
  dated, expect_refused, german_json, hours, morning, refusal, run, weekly,
}
import /core/problem { Problem }
import /periods { open_market, resolve }

const advice: Str = "Write the spell with its dates"

test "a spell that a short period would cut is refused" {
  request = each(
    "next week {weekly}",
    "{weekly} next week",
    "this weekend {weekly}",
    "11-17 Jan {weekly}",
    "W02 and W03 {weekly}",
    "Jan base ex next week {weekly}",
  )

  expect_refused(request, advice)
}

test "a spell is answered if it isn't cut, has a longer period, or is excluded with none" {
  (request, count) = each(
    ("next week Mon 06:00 to Fri 18:00", 108),
    ("next week ex {weekly}", 108),
    ("next week Sat 06:00 to Mon 00:00", 42),
    ("8-11 Jan {weekly}", 60),
    ("11-18 Jan {weekly}", 66),
    ("Feb {weekly}", 240),
  )

  expect hours(request).size == count
}

test "a short period begins and ends with its delivery days" {
  expect hours("next week {weekly}", morning) == run("2027-01-15T18:00:00+01:00", 60)
  expect_refused("next week Mon 00:00 to Fri 18:00", advice, morning)
}

test "every short period that a spell narrows is checked, however it's written" {
  request = each(
    "Feb and W03 {weekly}",
    "9 Jan and 10 Jan Sat 18:00 to Sun 06:00",
    "9 Jan {weekly}",
    "BOW {weekly}",
    "9 Jan 12:00 to 16 Jan 12:00 {weekly}",
    "tonight Wed 18:00 to Thu 03:00",
    "25-31 Oct {weekly}",
    "next week {weekly} peak",
    "next week {weekly} and Wed evening",
    "next week Wednesdays and {weekly}",
    "Cal-27 base ex 12 Feb {weekly}",
    "Q1 base ex Feb and weekend {weekly}",
    "1 Jan 26 Wed 18:00 to Thu 06:00",
  )

  expect_refused(request, advice)
}

test "only a spell is checked, and only against the periods that it narrows" {
  (request, meaning) = each(
    ("W02-W03 {weekly}", "11-24 Jan {weekly}"),
    ("tomorrow and Feb {weekly}", "Feb {weekly}"),
    ("next week Sun-Mon and Tue 18:00 to Wed 06:00", "11 Jan + 12 Jan 18:00 to Wed 06:00 + 17 Jan"),
    ("tonight and Feb Wed 18:00 to Thu 03:00", "tonight + Feb Wed 18:00 to Thu 03:00"),
    (
      "tonight and Feb Mondays and Wed 18:00 to Thu 03:00",
      "tonight + Feb Mon and Wed 18:00 to Thu 03:00",
    ),
    ("next week base ex Jan {weekly}", "next week ex {weekly}"),
  )

  expect hours(request) == hours(meaning)
}

test "an hour that the clocks skip isn't cut off a spell" {
  chile = open_market(german_json.replace("Europe/Berlin", "America/Santiago"))
  expect hours("4 Sep Sat 18:00 to Sun 01:00", chile) == run("2027-09-04T18:00:00-04:00", 6)
  expect_refused("11 Sep Sat 18:00 to Sun 01:00", advice, chile)
}

test "a plain weekend that would cut a spell is refused, as 'this weekend' is" {
  request = each(
    "weekend {weekly}",
    "{weekly} weekend",
    "{weekly} on the weekend",
    "peak weekend hours {weekly}",
    "weekend {weekly} nights",
    "weekend Sat 06:00 to Sat 18:00 and {weekly}",
    "Wed and {weekly} weekend",
    "weekend and Mon {weekly}",
    "{weekly} weekend and holidays",
    "weekend {weekly} peak and Feb base",
    "weekend {weekly} ex Sat",
    "Q1 ex Feb + weekend {weekly}",
  )

  expect_refused(request.replace("weekend", each("weekend", "wknd", "this weekend")), advice)
}

test "a plain weekend still narrows a spell that it doesn't cut, or that has another period" {
  expect hours("weekend Sat 06:00 to Sun 18:00") == run("2027-01-09T06:00:00+01:00", 36)
  expect hours("Feb weekend {weekly}").size == 192
}

test "only a plain weekend that could be a weekly spell's period is refused" {
  (request, meaning) = each(
    ("weekends {weekly}", "9-10 Jan"),
    ("Sat-Sun {weekly}", "9-10 Jan"),
    ("Sat {weekly}", "9 Jan"),
    ("{dated} weekend", "9-10 Jan"),
    ("weekend {weekly} and Feb", "9-10 Jan base + Feb weekends"),
    ("{weekly} and Sat weekend", "{weekly}"),
    ("{weekly} Mon and weekend", "9 Jan 00:00 to 11 Jan 06:00"),
    ("weekend and holidays {weekly}", "9-10 Jan"),
    ("{weekly} Fri and base weekend", "8 Jan 18:00-24:00 + 9-10 Jan"),
    ("Jan base ex weekend {weekly}", "Jan weekdays"),
  )

  expect hours(request) == hours(meaning)
}

test "a plain weekend is checked by its delivery days, and has to be in the calendar" {
  expect hours("weekend Sat 06:00 to Mon 06:00", morning).size == 48
  expect_refused("weekend Sat 00:00 to Sun 18:00", advice, morning)
  expect hours(
    "weekend Sat 06:00 to Sat 18:00",
    open_market(german_json.replace("2028-12-31", "2027-01-09")),
  ) fails Problem { kind: :outside_calendar, .. }
}

type FewDays = Int where 1 <= it <= 9

// A short period is whole days, or a spell between these two times.
type Short = days(FewDays) | spell(FewDays, NearMidnight, NearMidnight)

// Returns its words, the positions of its first hour and the one after its last, and its length by
// the clock.
fn Short.beginning_on(self, pair: Pair, date: Date) -> (Text, Int, Int, Int) {
  match self {
    :days(count) => (
      "{date} to {shifted(date, count - 1)}",
      pair.hours.partition_point(hour => hour.day < date),
      pair.hours.partition_point(hour => hour.day < shifted(date, count)),
      24 * count,
    )
    :spell(count, begins, ends) => {
      (from, to, last) = (begins.floor_mod(24), ends.floor_mod(24), shifted(date, count))
      (
        "{date} {from}:00 to {last} {to}:00",
        position(pair, date, from),
        position(pair, last, to),
        24 * count + to - from,
      )
    }
  }
}

test "a weekly spell is refused just when a period of seven days or fewer would cut it" (
  place: Place,
  year: Year,
  is_first: Bool,
  short: Short,
  begins: (Weekday, NearMidnight),
  ends: (Weekday, NearMidnight),
) {
  set_time_limit(120s)
  pair = place.in_years(year, year).pair()
  today = change_day(pair, day_in(year, 0), is_first)

  // Its times are near the start of a delivery day, where the period may or may not cut it.
  from: (Weekday, Clock24) = (begins.0, (place.day_start + begins.1).floor_mod(24))
  to: (Weekday, Clock25) = (ends.0, (place.day_start + ends.1).floor_mod(24))
  if from.0 == to.0 and to.1 <= from.1 { return }

  (spell, weeks) = (weekly_words(from, to), each_week(pair, from, to))
  for days_off in -9..=1 {
    (period, first, end, length) = short.beginning_on(pair, shifted(today, days_off))
    touched = weeks.filter(week => max(week.0, first) < min(week.1, end))
    is_cut = touched.any(week => week.0 < first or week.1 > end)
    (included, excluded) = ("{period} {spell}", "last month to next month base ex {period} {spell}")
    if is_cut and length <= 7 * 24 {
      expect_refused(included, "with its dates", pair.market, today)
      expect_refused(excluded, "with its dates", pair.market, today)
      continue
    }

    expected = touched.flat_map(week => {
      pair.hours[max(week.0, first)..min(week.1, end)].map(hour => hour.start)
    })

    expect resolve(pair.market, today, included) == expected
    expect resolve(pair.market, today, "{period} base ex {period} {spell}")
      == pair.hours[first..end].map(hour => hour.start).filter(start => not expected.has(start))
  }
}

type WeekendEdge = Weekday where it is 1 | 5 | 6 | 7

test "a plain weekend is refused just when 'this weekend' is, and otherwise narrows its spell" (
  place: Place,
  year: Year,
  is_first: Bool,
  begins: (WeekendEdge, NearMidnight),
  ends: (WeekendEdge, NearMidnight),
) {
  set_time_limit(120s)
  pair = place.in_years(year, year).pair()
  spell = weekly_words(
    (begins.0, (place.day_start + begins.1).floor_mod(24)),
    (ends.0, (place.day_start + ends.1).floor_mod(24)),
  )

  for days_off in -2..=1 {
    today = shifted(change_day(pair, day_in(year, 0), is_first), days_off)
    for request in ["weekend {spell}", "{spell} weekend"] {
      // A spell that the clocks skip all of has no hours to narrow, and is refused by itself.
      expected = refusal(request.replace("weekend", "this weekend"), pair.market, today)
        else refusal(spell, pair.market, today)
      expect refusal(request, pair.market, today) == expected
      if expected is none {
        expect resolve(pair.market, today, request)
          == resolve(pair.market, today, "{spell} Sat-Sun")
      }
    }
  }
}
