// Spells, such as "Fri 18:00 to Mon 06:00".

import time { Date }
import ./model/dates { DayOfYear, Kind, Period, Weekday, day_in }
import ./model/markets { Place, Year, shifted }
import ./model/requests { change_day, starts_where }
import ./model/shapes { Shape }
import ./model/spells { NearMidnight, is_repeated, position }
import ./request_helpers { expect_refused, german_json, hours, hours_unless_refused, morning, run }
import /core/helpers { german_calendar, open }
import /core/problem { Problem, outside_calendar }
import /periods { open_market, resolve }

test "a spell's days may be written in any way that names one day" {
  request = each(
    "Fri 18:00 to Mon 06:00",
    "8 Jan 18:00 - 11 Jan 06:00",
    "8 Jan 18:00–11 Jan 6:00",
    "2027-01-08 18:00 to 2027-01-11 06:00",
    "08-Jan-27 18:00-11-Jan-27 06:00",
    "Jan 8, 2027 18:00 to Jan 11, 2027 06:00",
    "D+2 18:00 to next Monday 06:00",
    "Fri 8 Jan 18:00 to Mon the 11th Jan 06:00",
    "Fri 8 Jan 18:00 to 11 Jan 06:00",
    "Fri the 8th Jan 18:00 to Mon 06:00",
    "Fri Jan 8, 2027 18:00 to Mon 2027-01-11 06:00",
    "8 Jan 18:00A to 11 Jan 06:00A",
  )

  expect hours(request) == run("2027-01-08T17:00:00Z", 60)
}

expect hours("today 22:00 to tomorrow 24:00") == run("2027-01-06T22:00:00+01:00", 26)

test "a spell's days are placed as their range is" {
  (request, start, count) = each(
    ("this Mon 08:00 to Fri 18:00", "2027-01-04T08:00:00+01:00", 106),
    ("last Mon 08:00 to Fri 18:00", "2026-12-28T08:00:00+01:00", 106),
    ("Tue 12:00 to Thu 12:00", "2027-01-05T12:00:00+01:00", 48),
    ("28 Dec 12:00 to Fri 12:00", "2026-12-28T12:00:00+01:00", 264),
    ("31 Dec 18:00 to 1 Jan 06:00", "2027-12-31T18:00:00+01:00", 12),
    ("8 Jan 18:00 to 11 Jan 28 06:00", "2028-01-08T18:00:00+01:00", 60),
  )

  expect hours(request) == run(start, count)
}

test "a clock range and a range of days mean what they did" {
  expect hours("Fri 18:00 to 06:00")
    == run("2027-01-08T00:00:00+01:00", 6) + run("2027-01-08T18:00:00+01:00", 6)
  expect hours("Fri to Mon 06:00").size == 4
}

test "a spell that's refused says what to put right" {
  (request, advice) = each(
    ("Fri 18:00 to Mon", "expected a time such as 06:00 after 'Mon'"),
    ("Fri 18:00 to Fri 06:00", "Give it a later date or time"),
    ("Fri 18:00 to Fri 18:00", "Give it a later date or time"),
    ("Jan ex 8 Jan 18:00 to 8 Jan 06:00", "Give it a later date or time"),
    ("28 Mar 02:00 to 28 Mar 03:00", "Give it a later date or time"),
    ("31 Oct 02:00B to 31 Oct 02:00", "Give it a later date or time"),
    ("tomorrow 06:00 to today 18:00", "ends before it begins"),
    ("Jan 18:00 to Feb 06:00", "'Jan' isn't one day"),
    ("Fri 18:00 to weekend 06:00", "'weekend' isn't one day"),
    ("Fri 24:00 to Mon 06:00", "an hour from 00 to 23"),
    ("8 Jan 02:00B to 8 Jan 06:00", "Drop the B"),
    ("Jan ex 8 Jan 00:00 to 8 Jan 02:00B", "Drop the B"),
    ("Fri 18:00 to next Fri 20:00", "Write the dates"),
    ("Thu 8 Jan 18:00 to 11 Jan 06:00", "isn't that of 2027-01-08"),
    ("8 Jan 18:00 to Tue 11 Jan 06:00", "isn't that of 2027-01-11"),
    ("Jan ex 1 Feb 00:00 to 2 Feb 06:00", "isn't in the period"),
    ("8 Jan 18:00 to 11 Jan 06:00, 2027", "names a whole year"),
    ("Jan 8, 2027 18:00 to Jan 9, 2027 24:00 Feb 27", "a day or a whole month"),
  )

  expect_refused(request, advice)
}

test "a spell has every real hour, whatever the clocks do" {
  (request, start, count) = each(
    ("30 Oct 22:00 to 31 Oct 06:00", "2027-10-30T22:00:00+02:00", 9),
    ("27 Mar 22:00 to 28 Mar 06:00", "2027-03-27T22:00:00+01:00", 7),
    ("30 Oct 22:00 to 31 Oct 02:00", "2027-10-30T22:00:00+02:00", 4),
    ("30 Oct 22:00 to 31 Oct 02:00B", "2027-10-30T22:00:00+02:00", 5),
    ("31 Oct 02:00B to 31 Oct 06:00", "2027-10-31T02:00:00+01:00", 4),
    ("28 Mar 02:00 to 28 Mar 06:00", "2027-03-28T03:00:00+02:00", 3),
  )

  expect hours(request) == run(start, count)
}

test "a spell's dates are the clock's, and all of its hours have to be in the calendar" {
  new_year = "31 Dec 2028 18:00 to 1 Jan 2029 06:00"
  expect hours("Fri 22:00 to Sat 04:00", morning) == run("2027-01-08T22:00:00+01:00", 6)
  expect hours(new_year, morning) == run("2028-12-31T18:00:00+01:00", 12)
  expect hours(new_year.replace("06:00", "00:00")) == run("2028-12-31T18:00:00+01:00", 6)
  expect hours(new_year) fails outside_calendar(
    "'{new_year}' takes in 2028-12-31 18:00 to 2029-01-01 06:00, but the calendar covers "
      + "2026-01-01 00:00 to 2029-01-01 00:00"
  )

  expect hours("1 Jan 26 05:00 to 2 Jan 06:00", morning) fails Problem {
    kind: :outside_calendar,
    ..,
  }
}

test "a spell can be narrowed, listed, added and excluded" {
  (request, count) = each(
    ("Fri 18:00 to Mon 10:00 peak", 4),
    ("Fri 18:00 to Mon 06:00 weekends", 48),
    ("8 Jan 18:00 to 11 Jan 06:00 Sat nights", 8),
    ("8 Jan 18:00 to 11 Jan 06:00 and 15 Jan", 84),
    ("8 Jan 18:00 to 11 Jan 06:00 + 9 Jan 12:00 to 11 Jan 12:00", 66),
    ("8 Jan 18:00 to 11 Jan 06:00 ex Sun and 11 Jan", 30),
    ("8 Jan 18:00 to 11 Jan 06:00 ex nights", 36),
    ("Jan ex 8 Jan 18:00 to 11 Jan 06:00", 684),
    ("Cal-27 ex 31 Dec 18:00 to 1 Jan 06:00", 8748),
    ("Dec-28 ex 31 Dec 18:00 to 1 Jan 06:00", 738),
  )

  expect hours(request).size == count
}

test "an excluded spell is found by the clock" {
  expect hours("Jan ex 1 Feb 00:00 to 1 Feb 06:00", morning)
    == run("2027-01-01T06:00:00+01:00", 738)
  expect_refused("Jan ex 1 Jan 00:00 to 1 Jan 06:00", "isn't in the period", morning)
}

test "a block whose name begins with A or B narrows a spell" {
  letter = each("A", "B")
  market = open_market(german_json.replace("morning", letter))
  expect hours("Fri 18:00 to Mon 06:00 {letter}", market).size == 8
  expect hours("30 Oct 22:00 to 31 Oct 02:00B", market).size == 5
}

type DaysOff = Int where -1 <= it <= 1

// A time that's at or near a clock change.
data End { days_off: DaysOff, clock: NearMidnight, is_repeat: Bool }

test "a spell has the hours that the model does, or is refused as it should be" (
  place: Place,
  year: Year,
  is_first: Bool,
  ends: [End; 2],
  shape: Shape,
) {
  set_time_limit(120s)
  (pair, today) = (place.around(year), day_in(year, 0))
  day = change_day(pair, today, is_first)
  var words = List<Text>(), positions = List<Int>(), is_valid = true
  for at, end in ends {
    date = shifted(day, end.days_off)
    clock = if at == 1 and end.clock == 0 and end.days_off < 1 {
      24
    } else {
      end.clock.floor_mod(24)
    }

    // Most times aren't repeated, so only one of them is ever given a wrong B.
    has_b = end.is_repeat and (is_repeated(pair, date, clock) or (at == 1 and clock == 4))
    if has_b and not is_repeated(pair, date, clock) { is_valid = false }
    words.push("{date} {clock}:00{if has_b { "B" } else { "" }}")
    positions.push(position(pair, date, clock) + Int(has_b))
  }

  (spell, first, end) = (words.join(" to "), positions[0], positions[1])
  if not is_valid or first >= end {
    expect resolve(pair.market, today, spell) fails Problem { kind: :invalid_request, .. }
    return
  }

  expect resolve(pair.market, today, spell) == starts_where(pair, at => first <= at < end)
  if not shape.is_known_in(place) { return }

  picked = pair.hours.map(hour => shape.has(place, hour))
  expect resolve(pair.market, today, "{spell} {shape.words()}")
    == starts_where(pair, at => first <= at < end and picked[at])
  expect resolve(pair.market, today, "last year to next year base ex {spell} {shape.words()}")
    == starts_where(pair, at => not (first <= at < end and picked[at]))
}

type OneDay = weekday(Weekday) | date(DayOfYear) | dated(DayOfYear) | tomorrow
type Counting = Int where 0 <= it <= 3

fn OneDay.words(self, today: Date, counting: Counting) -> Text {
  word = ["", "this ", "next ", "last "][counting]
  match self {
    :weekday(n) => word + Kind.weekday(n).words()
    :date(n) => word + Kind.named(:date(n)).words()
    :dated(n) => Period.dated(:date(n), 0).words(today)
    :tomorrow => "tomorrow"
  }
}

test "a spell of whole days is the range of those days" (day: DayOfYear, from: OneDay, to: OneDay) {
  set_time_limit(120s)
  (market, today) = (open(german_calendar), day_in(2027, day))
  for one in 0..=3 {
    for other in 0..=3 {
      (first, last) = (from.words(today, one), to.words(today, other))
      expect hours_unless_refused("{first} 00:00 to {last} 24:00", market, today)
        == hours_unless_refused("{first} to {last}", market, today)
    }
  }
}
