// Two digits after a week's number and a dash are only a year if they can't be a later week.

import time
import ./model/dates { Named }
import ./request_helpers { expect_refused, hours, meaning }
import /core/helpers { open }
import /core/market { Market }
import /core/problem { Problem }
import /core/selection { Clause }

test "a week's number and a larger one, which could be two weeks, are refused" {
  request = each(
    "week 26-27",
    "wk 26-28",
    "week 26 - 27",
    "weekend 27-28",
    "Cal-27 ex week 26-27",
    "week 5-27 - Feb",
  )
  expect hours(request) fails Problem { kind: :invalid_request, .. }
}

test "a week's year is clear with no space, with four digits or if it's no later week" {
  (request, meaning) = each(
    ("W26-27", "28 Jun - 4 Jul"),
    ("week26-27", "28 Jun - 4 Jul"),
    ("week 26 2027", "28 Jun - 4 Jul"),
    ("week 26-2027", "28 Jun - 4 Jul"),
    ("W26-W27", "28 Jun - 11 Jul"),
    ("week 27-27", "5-11 Jul"),
    ("week 30-27", "26 Jul - 1 Aug"),
  )

  expect hours(request) == hours(meaning)
}

test "two digits after a week's number are its year, or are refused if they could end a range" {
  set_time_limit(120s)
  market = open(`{"time_zone": "UTC", "first_day": "2000-01-01", "last_day": "2057-01-31"}`)
  (word, short) = each(("week", "W"), ("Wk", "W"), ("weekend", "WE"))
  for week in 1..=53 {
    named: Named = if short == "W" { :week(week) } else { :weekend(week) }
    for number in 1..=56 {
      (first, second) = ("{short}{week.zero_pad(2)}", number.zero_pad(2))
      in_year = in_model(market, named, 2000 + number)
      expect meaning("{first}-{second}", market) == in_year
      for dash in ["-", " - ", "– "] {
        request = "{word} {week}{dash}{second}"
        if not (week < number <= 53) {
          expect (request, meaning(request, market)) == (request, in_year)
          continue
        }

        expect_refused(request, "'{first}-{short}{second}", market)
        expect_refused(request, "'{first}-{second}' for the year", market)
      }
    }
  }
}

// Returns the slow model's days for that year's week, or none if it has no such week.
fn in_model(market: Market, named: Named, year: time.Year) -> List<Clause>? {
  dates = try named.in_year(year)
  meaning("{dates.first} to {dates.last}", market)
}
