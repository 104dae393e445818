// Lists a weekday after an excluded period, and compares what's left with the slow model.

import ./model/dates { DayOfYear, Period, Weekday, day_in }
import ./model/markets { Place }
import ./request_helpers { expect_refused }
import /periods { resolve }

const weekday_names: [Str; 7] = ["Mon", "Tue", "Wed", "Thu", "Friday", "Sat", "Sunday"]
type Length = Int where 1 <= it <= 3

// After a week or more, it can only mean every such day. After less, it may well mean the next one.
test "an excluded weekday comes out of every week, or is refused where it could be one day" (
  day: DayOfYear,
  period: Period,
  first: Weekday,
  length: Length,
  has_comma: Bool,
) {
  set_time_limit(120s)
  (pair, today) = (Place.germany.around(2028), day_in(2028, day))
  alone = "last year to next year 12:00 ex {period.words(today)}"
  kept = resolve(pair.market, today, alone) catch _ { return }
  dates = period.dates(today) else panic("it was excluded")

  last = weekday_names[(first + length - 2) % 7]
  weekdays = if length == 1 { last } else { "{weekday_names[first - 1]}-{last}" }
  request = "{alone}{if has_comma { "," } else { " and" }} {weekdays}"
  if dates.last.day_number() - dates.first.day_number() < 6 {
    expect_refused(request, "whether '{weekdays}' is", pair.market, today)
    return
  }

  is_kept = Set.of(kept)
  expected = pair.hours.filter(hour => {
    is_kept.has(hour.start) and (hour.day.weekday() - first).floor_mod(7) >= length
  })

  expect resolve(pair.market, today, request) == expected.map(hour => hour.start)
}
