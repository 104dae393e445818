// A request is refused if it needs days, peak rules or holidays that the calendar doesn't have.

import ./request_helpers { hours, morning_json }
import /core/helpers { german_calendar, morning_calendar, open }
import /core/market { Market }
import /core/problem { Problem, outside_calendar }
import /periods { open_market }

test "a period that the calendar doesn't wholly cover is refused" {
  expect hours("Win-29 peak", open(german_calendar)) fails outside_calendar(
    "'Win-29' is 2029-10-01 to 2030-03-31, but the calendar covers 2026-01-01 to 2029-12-31"
  )
}

test "a calendar reaches to its first and last days, and no further" {
  market = open(each(german_calendar, morning_calendar))
  expect hours(each("2026-01-01", "2029-12-31", "31 Dec 29 base ex Win-29 02:00B"), market).size
    == 24

  request = each(
    "2025-12-31",
    "2030-01-01",
    "W01-26 holidays",
    "Dec-29 and Jan",
    "Q1 base, Jan-30 base",
    "Q1 + Jan-30",
    "Win-29 ex Q1-30",
  )

  expect hours(request, market) fails Problem { kind: :outside_calendar, .. }
}

test "a market with no peak rules refuses peak wherever it's written" {
  request = each("Q1 peak", "Q1 base and offpeak", "Q1 ex peak", "Q1 + Q2 off-peak")
  expect hours(request, open(morning_calendar)) fails Problem { kind: :invalid_request, .. }
}

// Opens the morning-start sample, which lists no holidays, with more fields.
fn sample_with(fields: Str) -> Market {
  open_market(morning_json.replace(`"day_start"`, fields + `"day_start"`))
}

test "a market that lists no holidays refuses workdays and holidays wherever they're written" {
  market = sample_with(each("", `"holidays": [],`))
  request = each(
    "Q1 workdays",
    "Q1 holidays",
    "Q1 ex holidays",
    "Q1 + Q2 Sat and workday",
    "Q1-27 weekends,holidays night",
  )

  expect hours(request, market) fails Problem { kind: :invalid_request, .. }
}

test "one holiday is enough for workdays, and weekdays need none" {
  expect hours("Q1 weekdays", sample_with("")).size == 1536
  expect hours("Q1 workdays", sample_with(`"holidays": ["2027-01-01"],`)).size == 1512
  expect hours("Q1 workdays", sample_with(`"holidays": ["2031-01-01"],`)).size == 1536
}

test "peak rules need no holidays" {
  rule = `{"weekdays": ["fri"], "hours": {"from": 8, "to": 20}, "on_holidays": false}`
  expect hours("1 Jan 27 peak", sample_with("\"peak\": [{rule}],")).size == 12
}
