// A period may come anywhere among the kinds of day that narrow it.

import time { Date }
import ./model/dates { DayOfYear, Period, day_in }
import ./request_helpers { hours, refusal }
import /core/helpers { german_calendar, open }
import /core/market { Market }
import /core/problem { Problem }
import /periods { resolve }

test "a weekday after 'and' isn't lost to the kind of day before its period" {
  request = each(
    "weekdays next week and Saturday",
    "Mon next week and Fri",
    "workdays in Feb, weekend",
    "Q1 base ex Mondays in Feb and Fri",
  )

  expect hours(request) fails Problem { kind: :invalid_request, .. }
}

const kinds: [Str; 7] = ["weekdays", "workdays", "holidays", "Sundays", "Mon", "Tue-Thu", "weekend"]
type Kind = Int where 0 <= it < kinds.size

fn expect_as_without_monday(market: Market, today: Date, date: Str, rest: Str) {
  request = "Mon in {date}{rest}"
  plain = resolve(market, today, "{date}{rest}") catch e {
    // A message may quote the request.
    other = refusal(request, market, today) else panic("'{request}' wasn't refused")
    expect Problem { ..other, message: other.message.replace("Mon in ", "") } == e
    return
  }

  // A date that's no Monday has no hours, unless the rest of the list has that day too.
  found = resolve(market, today, request)
  own = resolve(market, today, date)
  expect found == plain or found == plain.filter(hour => not own.has(hour))
  expect found == plain or resolve(market, today, "{date} Mon") == []
}

test "a period between two kinds of day has the hours of both, or is refused" (
  day: DayOfYear,
  period: Period,
  one: Kind,
  other: Kind,
) {
  set_time_limit(120s)
  (market, today) = (open(german_calendar), day_in(2027, day))
  (name, first, second) = (period.words(today), kinds[one], kinds[other])
  both = resolve(market, today, "{name} {first} and {second}") catch _ { return }
  for link in [" and ", " & ", ", "] {
    request = "{first} in {name}{link}{second}"

    // Before a single date, "Mon" belongs to that date alone, and isn't a kind of day for the list.
    if first == "Mon" and period is :floating(:date(_)) | :dated(:date(_), _) {
      expect_as_without_monday(market, today, name, "{link}{second}")
      continue
    }

    found = resolve(market, today, request) catch e {
      expect e.kind == :invalid_request and e.message.contains("it's unclear")
      continue
    }

    if found != both {
      panic("'{request}' gave {found.size} hours, and not {both.size}")
    }
  }
}
