// Hours that are written as spells.

import time { Date }
import ./model/dates { DayOfYear, day_in }
import ./model/markets { Place, Year }
import ./model/requests { Step, hours_after }
import ./model/spells { clock_name }
import ./request_helpers { german, morning, morning_json, spell_names }
import /core/helpers { moment }
import /core/problem { Problem }
import /periods { describe_spells, open_market, resolve }

test "each longest run is a spell, in order of time" {
  expect spell_names("next weekend nights") == [
    "09-Jan-27 00:00 to 09-Jan-27 06:00",
    "09-Jan-27 22:00 to 10-Jan-27 06:00",
    "10-Jan-27 22:00 to 11-Jan-27 00:00",
  ]

  expect spell_names("Cal-27") == ["01-Jan-27 00:00 to 01-Jan-28 00:00"]
  expect spell_names("Jan", morning) == ["01-Jan-27 06:00 to 01-Feb-27 06:00"]
  expect spell_names("Sun peak") == []
}

test "each end is what the clock shows, with A or B just when that's repeated" {
  (request, name) = each(
    ("31 Oct 01:00", "31-Oct-27 01:00 to 31-Oct-27 02:00A"),
    ("31 Oct 02:00A", "31-Oct-27 02:00A to 31-Oct-27 02:00B"),
    ("31 Oct 02:00B", "31-Oct-27 02:00B to 31-Oct-27 03:00"),
    ("28 Mar 01:00", "28-Mar-27 01:00 to 28-Mar-27 03:00"),
  )

  expect spell_names(request) == [name]
}

test "a spell may end with the calendar, even as the clocks change" {
  (last_day, name) = each(
    ("2027-03-27", "27-Mar-27 02:00 to 28-Mar-27 03:00"),
    ("2027-10-30", "30-Oct-27 02:00 to 31-Oct-27 02:00A"),
  )

  calendar =
    morning_json.replace("2028-12-31", last_day).replace(`"day_start": 6`, `"day_start": 2`)
  expect spell_names(last_day, open_market(calendar)) == [name]
}

test "a spell may begin or end with the first or last day that a calendar can have" {
  (day, day_start, name) = each(
    ("0001-01-01", -1, "31-Dec-0000 23:00 to 01-Jan-0001 23:00"),
    ("9999-12-31", 0, "31-Dec-9999 00:00 to 01-Jan-10000 00:00"),
    ("9999-12-31", 6, "31-Dec-9999 06:00 to 01-Jan-10000 06:00"),
  )

  calendar = `{"time_zone": "UTC", "first_day": "DAY", "last_day": "DAY", "day_start": START}`
    .replace("DAY", day)
    .replace("START", "{day_start}")
  expect spell_names(day, open_market(calendar)) == [name]
  expect spell_names("{day} 02:00", open_market(calendar)).size == 1
}

test "hours are taken as they are for products" {
  (first, second) = (moment("2027-01-08T17:00:00Z"), moment("2027-01-08T18:00:00Z"))
  [spell] = describe_spells(german, [second, first, second]) else panic("they make one spell")
  expect spell.name == "08-Jan-27 18:00 to 08-Jan-27 20:00" and spell.hours == [first, second]
  expect describe_spells(german, [first + 30m]) fails Problem { kind: :invalid_hour, .. }
  expect describe_spells(german, [moment("2030-01-01T00:00:00Z")]) fails Problem {
    kind: :outside_calendar,
    ..,
  }
}

test "written spells are the longest runs, are named by the clock, and read back" (
  place: Place,
  year: Year,
  day: DayOfYear,
  steps: [Step; 5],
  read_on: Date,
) {
  set_time_limit(120s)
  today = day_in(year, day)
  pair = place.around(today.year)
  given = hours_after(pair, today, steps)
  spells = describe_spells(pair.market, given.reversed() + given.first_items(3))
  expect spells.flat_map(spell => spell.hours) == given
  for at, spell in spells {
    (start, end) = (spell.hours[0], spell.hours[0] + 1h * spell.hours.size)
    expect spell.hours[spell.hours.size - 1] + 1h == end
    expect spells.get(at + 1)?.hours[0] != end
    expect spell.name == "{clock_name(place, start)} to {clock_name(place, end)}"
    expect resolve(pair.market, read_on, spell.name) == spell.hours
  }

  if given.is_empty() { return }
  expect resolve(pair.market, read_on, spells.map(spell => spell.name).join(" + ")) == given
}
