// Words after a list of kinds of day or of loads narrow each of its items. It's refused if the
// first items may have been meant whole.

import ./request_helpers { expect_refused, hours }
import /core/problem { Problem }

test "a list that may be narrowed only in its last part is refused" {
  request = each(
    "Q1 weekends and weekday nights",
    "Q1 weekdays, weekend nights",
    "Q1 weekends & Mon-Fri nights",
    "Q1 weekends and Mon,Tue nights",
    "Q1 holidays,Sat and Sun peak",
    "weekends and weekday Q1 nights",
    "Q1 base ex weekends and weekday nights",
    "Q1 peak and offpeak weekends",
    "Q1 peak,offpeak nights",
    "Q1 base ex peak and offpeak weekends",
  )

  expect hours(request) fails Problem { kind: :invalid_request, .. }
}

test "a list is clear if it's narrowed as a whole, or not at all" {
  (request, count) = each(
    ("Q1 weekends + Q1 weekday nights", 1135),
    ("Q1 weekday and weekend nights", 719),
    ("Q1 Sat and Sun nights", 207),
    ("Q1 Tues and Thurs nights", 200),
    ("Q1 weekends and holidays nights", 231),
    ("Q1 Mon-Fri and weekends nights", 719),
    ("Q1-27 weekdays,Sun night", 615),
    ("Q1 nights on weekdays and Sun", 615),
    ("Q1 weekends and Mon", 935),
    ("Q1 peak and offpeak", 2159),
    ("Q1 weekends peak and offpeak", 623),
    ("Q1 offpeak and off-peak weekends", 623),
    ("peak and offpeak in Q1", 2159),
  )

  expect hours(request).size == count
}

table Day  | text: Str  | is_plural: Bool {
  weekdays | "weekdays" | true
  weekends | "Weekends" | true
  workdays | "workdays" | true
  holidays | "holidays" | true
  mondays  | "Mondays"  | true
  weekday  | "weekday"  | false
  weekend  | "weekend"  | false
  holiday  | "holiday"  | false
  thursday | "Thurs"    | false
  run      | "Fri-Mon"  | false
}

table Link    | text: Str {
  word        | " and "
  sign        | "&"
  comma       | ", "
  early_comma | " ,"
  both        | ",and "
  tight       | ","
}

type Load = base | peak | offpeak

fn expect_narrowed(items: [Str], links: [Link], after: Str, is_unclear: Bool) {
  var list: Text = items[0]
  for at, item in items[1..] { list += "{links[at].text}{item}" }

  included = items.map(item => "Mar {item} {after}").join(" + ")
  excluded = "Mar base" + items.map(item => " ex {item} {after}").join("")
  requests: [(Text, Text); 3] = [
    ("Mar {list} {after}", included),
    ("{list} in Mar {after}", included),
    ("Mar base ex {list} {after}", excluded),
  ]

  for (request, meaning) in requests {
    if is_unclear {
      expect_refused(request, "whether '{after}' narrows all of '{list}'")
    } else {
      expect (request, hours(request)) == (request, hours(meaning))
    }
  }
}

test "kinds of day are all narrowed, or refused where a plural may stand alone" (
  days: [Day; 3],
  links: [Link; 2],
) {
  set_time_limit(120s)
  for size in 2..=3 {
    is_unclear = days[..size].any(day => day.is_plural)
      and not days[size - 1].is_plural
      and links[..size - 1].any(link => link != :tight)
    for after in ["nights", "peak", "08:00-12:00"] {
      expect_narrowed(days[..size].map(day => day.text), links, after, is_unclear)
    }
  }
}

test "different loads are refused where only the last may be narrowed" (
  loads: [Load; 3],
  links: [Link; 2],
) {
  set_time_limit(120s)
  for size in 2..=3 {
    is_unclear = loads[..size].any(load => load != loads[0])
    for after in ["weekends", "Mon-Fri", "mornings"] {
      expect_narrowed(loads[..size].map(load => load.name), links, after, is_unclear)
    }
  }
}
