// Dates that are written with their weekday.

import time { Date }
import ./model/dates { Kind, Weekday }
import ./model/markets { shifted }
import ./request_helpers {
  dated, expect_refused, german, hours, morning, run, spell_names, wednesday,
}
import /periods { delivery_day }

test "a date's weekday leaves the other exclusions as they are" {
  (request, meaning, count) = each(
    ("Cal-27 peak ex holidays and Fri 24 Dec", "Cal-27 peak ex holidays ex 24 Dec", 3060),
    ("Cal-27 peak ex Fri 24 Dec and holidays", "Cal-27 peak ex holidays ex 24 Dec", 3060),
    ("Q1 base ex weekends and Fri 12 Feb", "Q1 weekdays ex 12 Feb", 1512),
    ("Q1 base ex Fri 12 Feb and nights", "Q1 06:00-22:00 ex 12 Feb", 1424),
    ("Q1 base ex weekends and Thu 12 Feb", "Q1 weekdays", 1536),
  )

  expect hours(request).size == count
  expect hours(request) == hours(meaning)
}

test "a list is refused as it is without its date's weekday" {
  (request, advice) = each(
    ("Friday 8 Jan night and Saturday morning", "Give it its own period"),
    ("Fri 8 Jan night and Sat night", "Give it its own period"),
    ("next week base ex Tue 12 Jan evening and Wed morning", "Give it its own period"),
    ("Fri 12 Feb and weekends", "needs a period"),
  )

  expect_refused(request, advice)
}

test "a weekday still names its date's day, or narrows several dates" {
  (request, count) = each(
    ("Fri 8 Jan night", 8),
    ("Fri 8 Jan evening and night", 12),
    ("Fri 8 Jan and tonight", 32),
    ("Friday night and Saturday morning", 12),
    ("Sat 1-15 Feb", 48),
  )

  expect hours(request).size == count
}

test "the weekday of a range's first date doesn't join the kinds of day before it" {
  request = each(
    "Cal-27 peak ex holidays and Fri 24 Dec - 31 Dec",
    "Cal-27 peak ex holidays and Mon 27-31 Dec",
  )

  expect_refused(request, "only says what day")
}

test "each date of a list goes by its own weekday, and has no hours if that's wrong" {
  (request, meaning) = each(
    ("Sat 9 Jan and 10 Jan", "9-10 Jan"),
    ("Fri 12 Feb and Saturday the 13th Feb", "12-13 Feb"),
    ("Thu 12 Feb and 19 Feb", "19 Feb"),
    ("Thu 12 Feb and 19 Feb night", "19 Feb night"),
    ("2027-2028 ex 1 Feb and Fri 12 Feb", "2027-2028 ex 1 Feb ex 12 Feb 27"),
    ("Thu 12 Feb and 19 Feb ex 12 Feb", "19 Feb"),
    ("Q1 ex Mon and Thu 12 Feb", "Q1 ex Mon"),
    ("Q1 ex holidays and Fri 12 Feb and 15 Feb", "Q1 ex holidays ex 12 Feb ex 15 Feb"),
    ("2027-2028 base ex Fri 12 Feb", "2027-2028 ex 12 Feb 27"),
    ("Q1 ex Feb + Fri 12 Feb", "Jan + 12 Feb + Mar"),
  )

  expect hours(request) == hours(meaning)
}

test "every date of a list may have its weekday" {
  expect hours("Fri 12 Feb, Sat 13 Feb and Sun 14 Feb").size == 72
  expect hours("Q1 peak ex Fri 12 Feb and Mon 15 Feb").size == 744
  expect spell_names("Sat 27 Mar and Sun 28 Mar", morning) == ["27-Mar-27 06:00 to 29-Mar-27 06:00"]
  expect hours("Sat 27 Mar and Sun 28 Mar", morning).size == 47
}

test "a date's night runs into the next date's morning as the clocks change" {
  (request, name, count) = each(
    ("Sat 30 Oct night and Sun 31 Oct morning", "30-Oct-27 22:00 to 31-Oct-27 10:00", 13),
    ("Sat 27 Mar night and Sun 28 Mar morning", "27-Mar-27 22:00 to 28-Mar-27 10:00", 11),
  )

  expect spell_names(request) == [name]
  expect hours(request).size == count
}

test "'on' may come between a weekday and its date, but not a spell's" {
  expect hours("Fri on 12 Feb") == run("2027-02-12T00:00:00+01:00", 24)
  expect_refused("Fri on {dated}", "narrows it or only says what day a date is")
}

test "a wrong weekday is refused on a date that follows another period" {
  (request, day) = each(
    ("12 Feb and Thu 19 Feb night", "2027-02-19"),
    ("Sat 13 Feb and Fri 12 Feb", "2028-02-12"),
    ("tonight and Thu 12 Feb peak", "2027-02-12"),
    ("Q1 ex 1 Feb and Thu 12 Feb", "2027-02-12"),
  )

  expect_refused(request, "isn't that of {day}")
}

test "a date's weekday doesn't hide what's unclear beside it" {
  (request, advice) = each(
    ("Q1 base ex Sat and Sun 10 Jan", "the weekday in 'Sat and Sun 10 Jan'"),
    ("Sat Sun 10 Jan", "second kind of day"),
    ("Fri 12 Feb and Mar weekends", "second kind of day"),
    ("Cal-27 ex Jul + Aug and Fri 24 Dec", "excluded or added"),
    ("Q1 base ex Fri 12 Feb + Mar", "excluded or added"),
    ("Q1 base ex Sat 8 Jan Fri 18:00 to Mon 06:00", "would be cut"),
  )

  expect_refused(request, advice)
}

const members: [Str; 14] = [
  "holidays",
  "weekends",
  "Mondays",
  "Sat",
  "Tue-Thu",
  "nights",
  "peak",
  "Wed morning",
  "20 Jan",
  "1-15 Mar",
  "Feb",
  "Feb evening",
  "tonight",
  "Fri 18:00 to Mon 06:00",
]

type Member = Int where 0 <= it < members.size
type Ahead = Int where 1 <= it <= 80

table Link | text: Str {
  word     | " and "
  comma    | ", "
}

// DATE stands for the date, with or without a weekday.
table Dated | text: Str {
  whole     | "DATE"
  night     | "DATE night"
  peak      | "peak DATE"
  evening   | "DATE 18:00-22:00"
}

// Returns the hours on every date but that of `day` and the next, which has the end of its night.
fn apart_from(starts: [Moment], day: Date) -> List<Moment> {
  starts.filter(start => {
    own = delivery_day(german, start)
    [own, shifted(own, -1)].all(each => (each.month, each.day) != (day.month, day.day))
  })
}

fn expect_same_members(list: Str, day: Date, other_weekday: Weekday) {
  name = "{day.day} {time.month_names[day.month - 1]}"
  plain: List<Moment>? = hours(list.replace("DATE", name)) catch _ { none }

  // A list is in order of time, so the date may be next year's.
  own_weekdays = [day.weekday(), Date { ..day, year: 2028 }.weekday()]
  var has_date = plain is none
  for weekday in [own_weekdays[0], own_weekdays[1], other_weekday] {
    request = list.replace("DATE", "{Kind.weekday(weekday).words()} {name}")
    found = hours(request) catch e {
      // One of its own weekdays still has to give the date.
      if e.message.contains("the weekday before '{name}' isn't") { continue }

      // Two weekdays may have been meant together, as in "Sat and Sun 10 Jan".
      expect plain is none
        or e.message.contains("only says what day")
        or e.message.contains("second kind of day")
      has_date = true
      continue
    }

    expected = plain else panic("'{request}' is only refused with no weekday")
    if apart_from(found, day) != apart_from(expected, day) {
      panic("'{request}' gave {found.size} hours, and {expected.size} with no weekday")
    }

    if own_weekdays.has(weekday) and found == expected { has_date = true }
  }

  expect has_date
}

test "a weekday before a date never changes what the list's other members give or take out" (
  ahead: Ahead,
  other_weekday: Weekday,
  wording: Dated,
  listed: [Member; 2],
  link: Link,
) {
  set_time_limit(120s)
  day = shifted(wednesday, ahead)
  for size in 1..=2 {
    for at in 0..=size {
      var words = listed[..size].map(member => members[member])
      words.insert(at, wording.text)
      for start in ["", "Q1 base ex "] {
        expect_same_members(start + words.join(link.text), day, other_weekday)
      }
    }
  }
}
