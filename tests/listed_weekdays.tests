// Plain weekdays in a list whose year comes later.

import time { Date }
import ./model/dates { DayOfYear, Kind, Weekday, day_in }
import ./model/markets { shifted }
import ./request_helpers { dated, hours, weekly }
import /core/helpers { german_calendar, open }
import /periods { resolve }

test "a later year leaves a plain weekday with the member before it" {
  (request, meaning, count) = each(
    ("today, Friday and 12 Feb 2027", "6 Jan + 8 Jan + 12 Feb", 72),
    ("next Wed, Thu and Feb-27", "13-14 Jan + Feb", 720),
    ("tomorrow and weekend and Feb-27", "7 Jan + 9-10 Jan + Feb", 744),
    ("tomorrow and {weekly} and Feb-27", "7 Jan + {dated} + Feb", 756),
    ("today, Friday and Feb-28", "6 Jan + 8 Jan + Feb-28", 744),
    ("10 Feb, Friday and 15 Mar 2027", "10 Feb + 12 Feb + 15 Mar", 72),
  )

  found = hours(request)
  expect found.size == count
  expect found == hours(meaning)
}

test "a later year still places the list's dates, and a spell that begins it" {
  (request, meaning) = each(
    ("10 Feb, Friday and 15 Feb 2028", "10-11 Feb 28 + 15 Feb 28"),
    ("{weekly} and Feb-27", "29 Jan 18:00 to 1 Feb 06:00 + Feb"),
  )

  expect hours(request) == hours(meaning)
}

type Plain = weekday(Weekday) | weekend | spell(Weekday)

// Returns its words, and then its first day and its dates the first time that it hasn't ended
// before `from`.
fn Plain.placed(self, from: Date) -> (Text, Date, Text) {
  match self {
    :weekday(n) => {
      day = Kind.weekday(n).find(from, 1).first
      (Kind.weekday(n).words(), day, "{day}")
    }
    :weekend => {
      days = Kind.unit(:weekend).find(from, 1)
      ("weekend", days.first, "{days.first} to {days.last}")
    }
    :spell(n) => {
      (begins, ends) = (Kind.weekday(n), Kind.weekday(n % 7 + 1))
      last = ends.find(from, 1).first
      first = shifted(last, -1)
      ("{begins.words()} 18:00 to {ends.words()} 06:00", first, "{first} 18:00 to {last} 06:00")
    }
  }
}

type Ahead = Int where 1 <= it <= 9
type Gap = Int where 30 <= it <= 300

test "a plain weekday is placed from the member before it, whatever year comes later" (
  day: DayOfYear,
  ahead: Ahead,
  listed: [Plain; 3],
  gap: Gap,
) {
  set_time_limit(120s)
  (market, today) = (open(german_calendar), day_in(2027, day))
  first = shifted(today, ahead)
  next_year = shifted(first, 366)

  // A date with no year is in the year that the last member gives it.
  date = "{first.day} {time.month_names[first.month - 1]}"
  for (start, last) in [
    ("D+{ahead}", shifted(first, gap)),
    ("D+{ahead}", next_year),
    ("D+{ahead}", shifted(first, -gap)),
    (date, shifted(first, gap)),
  ] {
    var words = copy start, meaning = "{first} + {last}", before = first
    for member in listed {
      (text, begins, dates) = member.placed(before)
      words += " and {text}"
      meaning += " + {dates}"
      before = begins
      expect resolve(market, today, "{words} and {last}") == resolve(market, today, meaning)
    }
  }
}
