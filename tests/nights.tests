// Whole nights: "tonight", "last night" and "overnight".

import ./model/dates { DayOfYear, day_in }
import ./model/markets { Place, Year, shifted }
import ./model/nights { is_picked, night_marks }
import ./model/requests { starts_where }
import ./model/shapes { Clock24, Filter, Length, Shape }
import ./request_helpers { expect_refused, german, german_json, hours, morning, morning_json, run }
import /core/helpers { date }
import /core/market { Market }
import /core/problem { Problem }
import /periods { open_market, resolve }

fn with_night(from: Int, to: Int) -> Market {
  open_market(german_json.replace(`"from": 22, "to": 6`, "\"from\": {from}, \"to\": {to}"))
}

test "tonight is the reference date's night, and last night is the one before" {
  market = each(german, morning)
  expect hours("tonight", market) == run("2027-01-06T22:00:00+01:00", 8)
  expect hours("Last Night", market) == run("2027-01-05T22:00:00+01:00", 8)
}

test "a night begins at or after noon on its date" {
  expect hours("tonight", with_night(0, 6)) == run("2027-01-07T00:00:00+01:00", 6)
  expect hours("tonight", with_night(11, 13)) == run("2027-01-07T11:00:00+01:00", 2)
  expect hours("tonight", with_night(12, 0)) == run("2027-01-06T12:00:00+01:00", 12)
  expect hours("tonight", with_night(0, 24)) == run("2027-01-07T00:00:00+01:00", 24)
}

test "tonight is a period" {
  (request, count) = each(
    ("last night and tonight", 16),
    ("tonight and tomorrow", 26),
    ("tonight Thu", 6),
    ("tonight 02:00-04:00", 2),
    ("tonight ex tomorrow", 2),
    ("tomorrow ex tonight", 18),
  )

  expect hours(request).size == count
}

test "a comma before a weekday that tonight runs into is refused" {
  expect_refused("tonight, Thu", "Drop the comma")
  expect hours("tonight, Fri").size == 32
}

test "a night that leaves the calendar is refused" {
  (today, request) = each(("2028-12-31", "tonight"), ("2026-01-01", "last night"))
  expect hours(request, german, date(today)) fails Problem { kind: :outside_calendar, .. }
}

test "whole nights need a block named 'night'" {
  no_blocks = morning_json.replace(`[{"name": "night", "hours": {"from": 22, "to": 6}}]`, "[]")
  market = open_market(each(no_blocks, german_json.replace("night", "night owl")))
  expect_refused(
    each("tonight", "last night", "Q1 overnight", "Q1 ex overnight"),
    "Add that block",
    market,
  )
  expect hours("tonight", open_market(german_json.replace("night", "NIGHT"))).size == 8
}

test "a block named 'tonight' keeps its meaning" {
  expect hours("Friday tonight", open_market(german_json.replace("evening", "tonight")))
    == hours("Friday evening")
  expect hours("tonight", open_market(german_json.replace("evening", "tonight show")))
    == hours("tonight")
}

test "a block named 'overnight' keeps its meaning" {
  block = `{"name": "overnight", "hours": {"from": 20, "to": 8}}, `
  market = open_market(german_json.replace(`{"name": "night"`, block + `{"name": "night"`))
  expect hours("Friday overnight", market)
    == run("2027-01-08T00:00:00+01:00", 8) + run("2027-01-08T20:00:00+01:00", 4)
  expect hours("next week overnight ex Friday", market).size == 6 * 12
}

test "'overnight' gives the night of each of the period's days" {
  expect hours("next weekend overnight", each(german, morning))
    == run("2027-01-09T22:00:00+01:00", 8) + run("2027-01-10T22:00:00+01:00", 8)

  quarter = hours("Q1 overnight")
  expect quarter.size == 719 and quarter.last_items(8) == run("2027-03-31T22:00:00+02:00", 8)
  expect hours("30 Oct overnight") == run("2027-10-30T22:00:00+02:00", 9)
}

test "a kind of day picks the dates whose nights are meant" {
  fridays = hours("Q1 Fridays overnight")
  expect fridays.size == 104 and fridays[..8] == run("2027-01-01T22:00:00+01:00", 8)
  expect hours("Friday overnight", with_night(0, 6)) == run("2027-01-09T00:00:00+01:00", 6)
  expect hours("Mar holidays overnight") == hours("26 Mar and 29 Mar overnight")
}

test "other times of day and loads keep their meanings beside 'overnight'" {
  expect hours("Q1 Fridays overnight and mornings")
    == hours("Q1 Fridays overnight + Q1 Fridays mornings")
  expect hours("Sunday overnight peak", with_night(22, 10)) == run("2027-01-11T08:00:00+01:00", 2)
}

test "only a night that's included has to be in the calendar" {
  expect hours("Cal-28 overnight") fails Problem { kind: :outside_calendar, .. }
  expect hours("Cal-28 overnight", morning).size == 366 * 8
  expect hours("Cal-28 Fridays overnight").size == 52 * 8
  expect hours("Dec-28 ex overnight").size == 31 * 16
}

test "an exclusion from whole nights can't name only days" {
  days = each("Friday", "15 Jan", "holidays", "Jan weekends", "Fri and Sat")
  advice = "Write 'ex {days} overnight' to take out the night, or 'ex {days} base' for the day"
  expect_refused("next week overnight ex {days}", advice)
  expect_refused("Jan overnight ex tonight and 15 Jan", "'ex 15 Jan base'")
}

test "a night or a day can be taken out of whole nights" {
  (request, meaning) = each(
    ("next week overnight ex Friday overnight", "11-14 Jan and 16-17 Jan overnight"),
    ("next week overnight ex Fri 18:00 to Sat 12:00", "11-14 Jan and 16-17 Jan overnight"),
    (
      "next week overnight ex Friday base",
      "next week overnight ex 15 Jan 00:00-06:00 and 22:00-24:00",
    ),
    ("next week overnight ex Monday base", "next week overnight ex 11 Jan and 18 Jan base"),
    ("this week overnight ex tonight", "this week Thu-Tue overnight"),
    ("31 Jan overnight ex Feb base", "31 Jan 22:00-24:00"),
    ("Cal-26 overnight ex holidays overnight", "Cal-26 overnight ex Cal-26 holidays overnight"),
  )

  expect hours(request) == hours(meaning)
}

expect hours("next week overnight ex Friday {each("overnight", "base")}").size == 48

test "an excluded night is taken out wherever it runs into the period" {
  expect hours("weekend base ex {each("Friday", "8 Jan")} overnight")
    == run("2027-01-09T06:00:00+01:00", 42)
  expect hours("Feb ex overnight") == hours("Feb ex nights")
  expect_refused("Jan overnight ex 1 Feb overnight", "isn't in the period")
}

test "a night isn't excluded by a guess about a holiday outside the calendar" {
  expect hours("Jan-26 base ex holidays overnight") fails Problem { kind: :outside_calendar, .. }
  expect hours("Jan-26 base ex Jan holidays overnight").size == 736
}

test "'overnight' with a spell is refused" {
  period = each("Fri 18:00 to Mon 06:00", "Feb Fri 18:00 to Mon 06:00", "8 Jan 18:00 to Mon 06:00")
  expect_refused("{period} overnight", "Write 'overnight' with whole days")
}

expect hours("tonight and tomorrow overnight") == hours("6-7 Jan overnight")

test "whole nights have the hours that the model does" (
  place: Place,
  year: Year,
  day: DayOfYear,
  night: (Clock24, Length),
  filter: Filter,
) {
  set_time_limit(120s)
  today = day_in(year, day)
  pair = place.around(today.year)
  market = open_market(pair.world.calendar([("night", night.0, night.1)]))
  for (words, date) in [("tonight", today), ("last night", shifted(today, -1))] {
    is_marked = night_marks(pair, night.0, night.1, each => each == date)
    expect resolve(market, today, words) == starts_where(pair, at => is_marked[at])
  }

  shape = Shape { filter, part: :base }
  if not shape.is_known_in(place) { return }
  nights = shape.words().replace("base", "overnight")
  is_picked_night = night_marks(pair, night.0, night.1, date => is_picked(place, filter, date))
  is_years_night = night_marks(pair, night.0, night.1, date => date.year == today.year)
  expect resolve(market, today, "this year {nights}")
    == starts_where(pair, at => is_years_night[at] and is_picked_night[at])
  expect resolve(market, today, "this year overnight ex {nights}")
    == starts_where(pair, at => is_years_night[at] and not is_picked_night[at])
  expect resolve(market, today, "this year overnight ex {shape.words()}")
    == starts_where(pair, at => is_years_night[at] and not shape.has(place, pair.hours[at]))
  expect resolve(market, today, "this year base ex {nights}")
    == starts_where(pair, at => pair.hours[at].day.year == today.year and not is_picked_night[at])
}
