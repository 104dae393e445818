// Lists kinds of day or loads, and narrows the list by the words after it. It has to give each
// item's narrowed hours, or be refused if the first items may have been meant whole.

import ./request_helpers { expect_refused, hours }

table Day  | text: Str  | is_plural: Bool {
  weekdays | "weekdays" | true
  weekends | "Weekends" | true
  workdays | "workdays" | true
  holidays | "holidays" | true
  mondays  | "Mondays"  | true
  weekday  | "weekday"  | false
  weekend  | "weekend"  | false
  holiday  | "holiday"  | false
  thursday | "Thurs"    | false
  run      | "Fri-Mon"  | false
}

table Link    | text: Str {
  word        | " and "
  sign        | "&"
  comma       | ", "
  early_comma | " ,"
  both        | ",and "
  tight       | ","
}

type Load = base | peak | offpeak

fn expect_narrowed(items: [Str], links: [Link], after: Str, is_unclear: Bool) {
  var list: Text = items[0]
  for at, item in items[1..] { list += "{links[at].text}{item}" }

  included = items.map(item => "Mar {item} {after}").join(" + ")
  excluded = "Mar base" + items.map(item => " ex {item} {after}").join("")
  requests: [(Text, Text); 3] = [
    ("Mar {list} {after}", included),
    ("{list} in Mar {after}", included),
    ("Mar base ex {list} {after}", excluded),
  ]

  for (request, meaning) in requests {
    if is_unclear {
      expect_refused(request, "whether '{after}' narrows all of '{list}'")
    } else {
      expect (request, hours(request)) == (request, hours(meaning))
    }
  }
}

test "kinds of day are all narrowed, or refused where a plural may stand alone" (
  days: [Day; 3],
  links: [Link; 2],
) {
  set_time_limit(120s)
  for size in 2..=3 {
    is_unclear = days[..size].any(day => day.is_plural)
      and not days[size - 1].is_plural
      and links[..size - 1].any(link => link != :tight)
    for after in ["nights", "peak", "08:00-12:00"] {
      expect_narrowed(days[..size].map(day => day.text), links, after, is_unclear)
    }
  }
}

test "different loads are refused where only the last may be narrowed" (
  loads: [Load; 3],
  links: [Link; 2],
) {
  set_time_limit(120s)
  for size in 2..=3 {
    is_unclear = loads[..size].any(load => load != loads[0])
    for after in ["weekends", "Mon-Fri", "mornings"] {
      expect_narrowed(loads[..size].map(load => load.name), links, after, is_unclear)
    }
  }
}
