// The singular "night", which is a whole night or a block, depending on its days.

import ./model/dates { Kind }
import ./model/markets { shifted }
import ./model/nights { Setting }
import ./request_helpers { dated, expect_refused, german, german_json, hours, morning, run, weekly }
import /core/helpers { date }
import /core/problem { Problem }
import /periods { describe, open_market, resolve }

test "'night' with any name for one day is the night that begins on it" {
  request = each(
    "Friday night",
    "8 Jan night",
    "Fri 8 Jan night",
    "night on Friday",
    "08-Jan-27 NIGHT",
    "2027-01-08 night hours",
    "Jan 8, 2027 night",
    "next Friday night",
    "D+2 night",
    "8-8 Jan 27 night",
    "8 Jan weekday night",
  )

  expect hours(request, each(german, morning)) == run("2027-01-08T22:00:00+01:00", 8)
}

expect hours("tomorrow night") == run("2027-01-07T22:00:00+01:00", 8)
expect hours("yesterday night") == hours("last night")

test "a balance or a range is one day just when it comes to one" {
  (days, on_one, on_two) = each(
    ("BOW", "2027-01-09", "2027-01-08"),
    ("today to Sunday", "2027-01-10", "2027-01-09"),
    ("BOW to Sunday", "2027-01-09", "2027-01-08"),
  )

  expect hours("{days} night", german, date(on_one)) == hours("10 Jan overnight")
  expect hours("{days} night", german, date(on_two)) == hours("9-10 Jan nights")
}

expect hours("next week to Monday night") == hours("11 Jan overnight")

test "'night' is whole for a list of single days, and beside other times of day" {
  (request, first, second) =
    each(("tonight and tomorrow night", "06", "07"), ("Friday and Saturday night", "08", "09"))

  expect hours(request)
    == run("2027-01-{first}T22:00:00+01:00", 8) + run("2027-01-{second}T22:00:00+01:00", 8)
}

expect hours("Friday evening and night") == run("2027-01-08T18:00:00+01:00", 12)
expect hours("Friday night and Saturday morning") == run("2027-01-08T22:00:00+01:00", 12)

test "'night' with single weekdays is whole, even past their period's end" {
  request = each("next week Friday night", "Friday night next week", "night next week Fridays")
  expect hours(request) == run("2027-01-15T22:00:00+01:00", 8)

  sundays = hours("Feb Sunday night")
  expect sundays.size == 32 and sundays.last_items(8) == run("2027-02-28T22:00:00+01:00", 8)
}

test "'night' follows the clocks, and has to be in the calendar" {
  expect hours("27 Mar night") == run("2027-03-27T22:00:00+01:00", 7)
  expect hours("30 Oct night") == run("2027-10-30T22:00:00+02:00", 9)
  expect hours("31 Dec 2028 night") fails Problem { kind: :outside_calendar, .. }
}

test "'night' is excluded whole" {
  expect hours("next week base ex Friday night")
    == run("2027-01-11T00:00:00+01:00", 118) + run("2027-01-16T06:00:00+01:00", 42)

  rest = hours("next week overnight ex Friday night")
  expect rest.size == 48 and rest == hours("11-14 Jan and 16-17 Jan overnight")
}

test "'nights', a clock range, and 'night' with other days pick from each delivery day" {
  expect hours(each("Friday nights", "Friday 22:00-06:00"))
    == run("2027-01-08T00:00:00+01:00", 6) + run("2027-01-08T22:00:00+01:00", 2)

  (days, first, last, count) = each(
    ("weekend", "01-09", "01-10", 16),
    ("Fri-Sun", "01-08", "01-10", 24),
    ("Feb", "02-01", "02-28", 224),
    ("Feb and 8 Mar", "02-01", "03-08", 232),
  )

  found = hours("{days} night")
  expect found.size == count and found == hours("{days} nights")
  expect found[..6] == run("2027-{first}T00:00:00+01:00", 6)
  expect found.last_items(1) == run("2027-{last}T23:00:00+01:00", 1)
}

test "'night' goes by the date where days begin the evening before" {
  london = open_market(`
    {
      "time_zone": "Europe/London", "first_day": "2026-01-01", "last_day": "2028-12-31",
      "day_start": -1, "blocks": [{"name": "night", "hours": {"from": 23, "to": 7}}]
    }
    `)

  expect hours("Friday night", london) == run("2027-01-08T23:00:00Z", 8)
  expect hours("Friday nights", london) == run("2027-01-07T23:00:00Z", 8)
}

// WORD stands for the word that's tried.
fn hours_with(word: Str, request: Str) -> List<Moment> { hours(request.replace("WORD", word)) }

test "'night' is 'overnight' wherever its days are named one at a time" {
  request = each(
    "tomorrow peak and WORD",
    "tomorrow nights and WORD",
    "tomorrow WORD and 22:00-06:00",
    "next week Mon peak and Tue WORD",
    "8 Jan and Sunday WORD",
    "Feb Mon,Wed WORD",
    "Feb Fri and Mondays WORD",
    "Feb and 8 Mar Monday WORD",
    "WORD today and tonight",
    "{dated} and 12 Jan WORD",
    "{weekly} and Wed WORD",
    "Feb {weekly} and Wed WORD",
    "peak Feb, tonight and tomorrow WORD",
    "tonight and tomorrow peak and WORD",
    "weekend base ex Friday WORD",
    "Q1 base ex 12 Feb and 14 Feb WORD",
    "Feb base ex {weekly} and Wed WORD",
    "Feb Sunday WORD ex 14 Feb WORD",
  )

  expect hours_with("night", request) == hours_with("overnight", request)
  expect hours_with("night", request) != hours_with("nights", request)
}

test "'night' is 'nights' with any other days" {
  request = each(
    "8-9 Jan WORD",
    "8 Jan and weekend WORD",
    "next week and Saturday WORD",
    "next week Friday and WORD",
    "Feb Fri and weekends WORD",
    "Mar holidays WORD",
    "{weekly} WORD",
    "Feb Wed and {weekly} WORD",
    "8 Jan 03:00 to 8 Jan 23:00 WORD",
    "tomorrow and tonight WORD",
    "offpeak tomorrow and tonight WORD",
    "WORD {dated} and 12 Jan offpeak",
    "Feb ex WORD",
    "Q1 base ex Feb and Friday WORD",
    "Cal-28 base ex 8 Jan to Fri WORD",
    "Friday overnight + weekend WORD",
  )

  expect hours_with("night", request) == hours_with("nights", request)
}

test "each 'night' of a request goes by its own days" {
  expect hours("Feb night, 8 Mar night") == hours("Feb nights + 8 Mar overnight")
}

test "'night' is refused wherever 'overnight' would be" {
  (request, advice) = each(
    ("Feb Sunday WORD ex 14 Feb", "means nights or days"),
    ("next week ex Friday WORD", "write 'base' before 'ex'"),
    ("Jan base ex 1 Feb WORD", "isn't in the period"),
    ("{dated} Saturday WORD", "write 'nights' to narrow the spell"),
    ("Feb {weekly} and Wed workdays WORD", "write 'nights' to narrow the spell"),
    ("today, tonight and tomorrow WORD", "'+'"),
    ("Friday, WORD", "Drop the comma"),
  )

  expect_refused(request.replace("WORD", each("night", "overnight")), advice)
}

test "other blocks' names don't change 'night', and aren't changed by it" {
  expect hours("Friday night", open_market(german_json.replace("evening", "overnight")))
    == hours("Friday overnight")

  name = each("night owl", "early night", "night hours")
  expect hours("Friday {name}", open_market(german_json.replace("evening", name)))
    == hours("Friday evening")
}

test "'night' with one day is that date's unbroken night, and 'nights' is its block" (
  setting: Setting,
) {
  set_time_limit(120s)
  (pair, date) = setting.open()
  (today, weekday) = (shifted(date, -1), Kind.weekday(date.weekday()).words())
  (night, block) =
    (setting.nights(pair, day => day == date), setting.blocks(pair, day => day == date))
  for at in 1..night.size { expect night[at] == night[at - 1] + 1h }

  around = resolve(pair.market, today, "last week to W+2")
  for name in ["{date}", "tomorrow", weekday, "next {weekday}", "{weekday} {date}"] {
    expect resolve(pair.market, today, "{name} night") == night
    expect resolve(pair.market, today, "night on {name}") == night
    expect resolve(pair.market, today, "{name} nights") == block
  }

  expect resolve(pair.market, today, "last week to W+2 base ex tomorrow night")
    == around.filter(start => not night.has(start))
}

test "'night' with a weekday is each of its whole nights, and with a range is the block" (
  setting: Setting,
) {
  set_time_limit(120s)
  (pair, date) = setting.open()
  (weekday, next) = (date.weekday(), shifted(date, 1).weekday())
  (one, other) = (Kind.weekday(weekday).words(), Kind.weekday(next).words())
  expect resolve(pair.market, date, "this month {one} and {other} night")
    == setting.nights(pair, day => day.month == date.month and [weekday, next].has(day.weekday()))
  expect resolve(pair.market, date, "this month {one}-{other} night")
    == setting.blocks(pair, day => day.month == date.month and [weekday, next].has(day.weekday()))
}

test "the block on one day or one weekday is written so that it reads back" (setting: Setting) {
  set_time_limit(120s)
  (pair, date) = setting.open()
  is_weekly = each(false, true)
  given = setting.blocks(pair, day => {
    day == date or (is_weekly and day.month == date.month and day.weekday() == date.weekday())
  })

  for product in describe(pair.market, given) {
    expect resolve(pair.market, date, product.name) == product.hours
  }
}
