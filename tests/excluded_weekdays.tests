// A weekday that's listed after an excluded period comes out of every week, or is refused.

import ./model/dates { DayOfYear, Period, Weekday, day_in }
import ./model/markets { Place }
import ./request_helpers { expect_refused, hours }
import /core/problem { Problem }
import /periods { resolve }

test "an excluded weekday comes out of every week, whatever year is listed before it" {
  (request, meaning) = each(
    ("Q1 ex Feb-27 and weekend", "Jan and Mar weekdays"),
    ("Q1 ex Feb 2027, Sat-Sun", "Jan and Mar weekdays"),
    ("Q1 peak ex W05-27 and Fri", "Q1 Mon-Thu peak ex W05"),
  )

  expect hours(request).size == hours(meaning).size
  expect hours(request) == hours(meaning)
}

test "an excluded weekday that could be one day or all of them is refused" {
  request = each(
    "Q1 ex next Wed and Thu",
    "Q1 ex next weekend and Monday",
    "Q1 ex 12 Feb, Friday",
    "Q1 ex 12 Feb 27 and weekend",
  )

  expect hours(request) fails Problem { kind: :invalid_request, .. }
}

test "an excluded weekday is clear if it has its own 'ex', comes first or only comes once" {
  (request, meaning) = each(
    ("Q1 ex next Wed ex Thu", "Q1 Fri-Wed ex 13 Jan"),
    ("Q1 ex Thu and next Wed", "Q1 Fri-Wed ex 13 Jan"),
    ("next week ex 13 Jan and Thu", "11-12 Jan, 15-17 Jan"),
    ("next week peak and nights ex 13 Jan 27, Thu", "11-12 Jan, 15-17 Jan peak and nights"),
  )

  expect hours(request) == hours(meaning)
}

test "an excluded weekday is unclear after six days, and clear after seven" {
  expect_refused("Q1 ex 11-16 Jan and Mon", "once or in every week")
  expect hours("Q1 ex 11-17 Jan and Mon").size == 1703
}

const weekday_names: [Str; 7] = ["Mon", "Tue", "Wed", "Thu", "Friday", "Sat", "Sunday"]
type Length = Int where 1 <= it <= 3

// After a week or more, it can only mean every such day. After less, it may well mean the next one.
test "an excluded weekday comes out of every week, or is refused where it could be one day" (
  day: DayOfYear,
  period: Period,
  first: Weekday,
  length: Length,
  has_comma: Bool,
) {
  set_time_limit(120s)
  (pair, today) = (Place.germany.around(2028), day_in(2028, day))
  alone = "last year to next year 12:00 ex {period.words(today)}"
  kept = resolve(pair.market, today, alone) catch _ { return }
  dates = period.dates(today) else panic("it was excluded")

  last = weekday_names[(first + length - 2) % 7]
  weekdays = if length == 1 { last } else { "{weekday_names[first - 1]}-{last}" }
  request = "{alone}{if has_comma { "," } else { " and" }} {weekdays}"
  if dates.last.day_number() - dates.first.day_number() < 6 {
    expect_refused(request, "whether '{weekdays}' is", pair.market, today)
    return
  }

  is_kept = Set.of(kept)
  expected = pair.hours.filter(hour => {
    is_kept.has(hour.start) and (hour.day.weekday() - first).floor_mod(7) >= length
  })

  expect resolve(pair.market, today, request) == expected.map(hour => hour.start)
}
