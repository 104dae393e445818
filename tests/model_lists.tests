// Compares lists of spells and whole days with the slow model, with narrowing words on either side.

import time { Date }
import ./model { change_day, expect_resolved_or_refused, starts_where }
import ./model_markets { Pair, Place, Year, shifted }
import ./model_periods { Kind, Weekday, day_in }
import ./model_shapes { Clock24, Shape, singular_night }
import ./model_spells { night_marks, position, weekly_marks, weekly_words }
import ./request_helpers { expect_refused }
import /periods { resolve }

// `marks` says whether it has each of the market's hours. `dates` are those that it names, if it
// names one day or one weekday.
data Member { words: Text, is_spell: Bool, marks: List<Bool>, dates: List<Date> = [] }

// Words that come before or after a list.
data Narrowing { words: Text, shape: Shape, is_before: Bool }

// Each of the shape's two parts goes on its own side of the list.
fn narrowings(shape: Shape, is_filter_before: Bool, is_part_before: Bool) -> List<Narrowing> {
  part = Shape { ..shape, filter: :every_day }
  var found: List<Narrowing> = [
    Narrowing { words: part.words(), shape: part, is_before: is_part_before },
  ]
  if shape.filter != :every_day {
    filter = Shape { ..shape, part: :base }
    found.push(Narrowing { words: shape.terms()[0], shape: filter, is_before: is_filter_before })
  }

  found
}

fn Narrowing.neighbor(self, list: [Member]) -> Int {
  if @is_before { 0 } else { list.size - 1 }
}

// Returns true if the member is whole days, and no spell stands between it and the words.
fn Narrowing.is_beside_days(self, list: [Member], at: Int) -> Bool {
  neighbor = @neighbor(list)
  list[min(at, neighbor)..max(at, neighbor) + 1].all(member => not member.is_spell)
}

fn Narrowing.narrows(self, list: [Member], at: Int) -> Bool {
  list[@neighbor(list)].is_spell or @is_beside_days(list, at)
}

fn is_unclear(list: [Member], words: [Narrowing]) -> Bool {
  if words.all(each => list[each.neighbor(list)].is_spell) { return false }
  for at, member in list {
    if not member.is_spell and not words.any(each => each.is_beside_days(list, at)) { return true }
  }

  false
}

fn list_words(list: [Member], words: [Narrowing]) -> Text {
  before = words.filter(each => each.is_before).map(each => each.words)
  after = words.filter(each => not each.is_before).map(each => each.words)
  (before + [list.map(member => member.words).join(" and ")] + after).join(" ")
}

fn Narrowing.is_whole_night(self, list: [Member]) -> Bool {
  for at, member in list {
    if @narrows(list, at) and member.dates.is_empty() { return false }
  }

  @shape.part == singular_night
}

// Returns the hours of the list's days that `is_in_period` allows, or of those days' whole nights.
fn list_marks(
  pair: Pair,
  list: [Member],
  words: [Narrowing],
  is_in_period: fn(Date) -> Bool,
) -> List<Bool> {
  place = pair.world.place
  var marks = List.filled(pair.hours.size, false)
  for at, member in list {
    reaching = words.filter(each => each.narrows(list, at))
    is_whole_night = reaching.any(each => each.is_whole_night(list))
    for index, hour in pair.hours {
      is_marked = if is_whole_night {
        hour.night_date() is some(date)
          and is_in_period(date)
          and member.dates.has(date)
          and reaching.all(each => each.shape.has_date(place, date))
      } else {
        member.marks[index]
          and is_in_period(hour.day)
          and reaching.all(each => each.shape.has(place, hour))
      }

      if is_marked { marks[index] = true }
    }
  }

  marks
}

type Ahead = Int where 1 <= it <= 8
type Few = Int where 1 <= it <= 3
type Listed = days(Ahead, Few) | spell(Ahead, Few, Clock24, Clock24) | tonight | last_night

fn Listed.member(self, pair: Pair, today: Date) -> Member {
  (words, marks) = match self {
    :days(ahead, count) => {
      (first, last) = (shifted(today, ahead), shifted(today, ahead + count - 1))
      ("D+{ahead} to D+{ahead + count - 1}", pair.hours.map(hour => first <= hour.day <= last))
    }
    :spell(ahead, count, from, to) => {
      first = position(pair, shifted(today, ahead), from)
      end = position(pair, shifted(today, ahead + count), to)
      (
        "D+{ahead} {from}:00 to D+{ahead + count} {to}:00",
        List.filled_by(pair.hours.size, at => first <= at < end),
      )
    }
    :tonight => (copy "tonight", night_marks(pair, 22, 8, date => date == today))
    :last_night => (copy "last night", night_marks(pair, 22, 8, date => date == shifted(today, -1)))
  }

  dates: List<Date> = if self is :days(ahead, 1) { [shifted(today, ahead)] } else { [] }
  Member { words, is_spell: self is not :days(_, _), marks, dates }
}

test "words narrow just the members of a list of periods that the model says" (
  place: Place,
  year: Year,
  is_first: Bool,
  listed: [Listed; 4],
  shape: Shape,
) {
  set_time_limit(120s)
  if not shape.is_known_in(place) { return }
  pair = place.in_years(year, year).pair()
  today = shifted(change_day(pair, day_in(year, 0), is_first), -2)
  members = listed.map(each => each.member(pair, today))
  (list, whole) = (members[..each(2..5)], "last month to next month")
  words = narrowings(shape, each(false, true), each(false, true))
  request = list_words(list, words)
  if is_unclear(list, words) {
    expect_refused(request, "'+'", pair.market, today)
    expect_refused("{whole} base ex {request}", "'+'", pair.market, today)
    return
  }

  marks = list_marks(pair, list, words, _ => true)
  expect resolve(pair.market, today, request) == starts_where(pair, at => marks[at])
  expect resolve(pair.market, today, "{whole} base ex {request}") == starts_where(
    pair,
    at => (pair.hours[at].day.month - today.month).abs() <= 1 and not marks[at],
  )
}

type Weekly = weekday(Weekday) | spell(Weekday, Few, Clock24, Clock24)

fn Weekly.member(self, pair: Pair) -> Member {
  match self {
    :weekday(n) => Member {
      words: Kind.weekday(n).words(),
      is_spell: false,
      marks: pair.hours.map(hour => hour.day.weekday() == n),
      dates: pair.world.first.through(pair.world.last).filter(date => date.weekday() == n),
    }
    :spell(n, count, begins, ends) => {
      from: (Weekday, Clock24) = (n, begins)
      to: (Weekday, Clock24) = ((n + count - 1) % 7 + 1, ends)
      Member { words: weekly_words(from, to), is_spell: true, marks: weekly_marks(pair, from, to) }
    }
  }
}

test "words narrow just the members of a weekly list that the model says" (
  place: Place,
  year: Year,
  is_first: Bool,
  listed: [Weekly; 4],
  shape: Shape,
) {
  set_time_limit(120s)
  if not shape.is_known_in(place) { return }
  pair = place.in_years(year, year).pair()
  today = change_day(pair, day_in(year, 0), is_first)
  members = listed.map(each => each.member(pair))
  list = members[..each(2..5)]

  // Weekdays alone are a kind of day, and a kind of day before listed weekdays is refused.
  if not list.any(member => member.is_spell) { return }
  words = narrowings(shape, false, each(false, true))
  request = list_words(list, words)

  // "overnight" is refused for a listed weekday that a kind of day narrows too, unless the list has
  // no period and so is one itself.
  is_night_refused = words.size > 1
    and words[0].is_whole_night(list)
    and List.filled_by(list.size, at => at).any(at => words.all(each => each.narrows(list, at)))
  for link in ["this month", "this month base ex", "this month base ex this year"] {
    if is_unclear(list, words) {
      expect_refused("{link} {request}", "'+'", pair.market, today)
    } else if is_night_refused and not link.ends_with("ex") {
      expect_refused("{link} {request}", "with whole days", pair.market, today)
    } else {
      is_kept = not link.contains("ex")
      marks = list_marks(pair, list, words, date => not is_kept or date.month == today.month)
      expect resolve(pair.market, today, "{link} {request}") == starts_where(pair, at => {
        if is_kept { marks[at] } else { pair.hours[at].day.month == today.month and not marks[at] }
      })
    }
  }
}

const terms: [Str; 10] = [
  "tonight",
  "Fri 18:00 to Mon 06:00",
  "9 Jan 06:00 to 9 Jan 18:00",
  "1-15 Jan",
  "next Fri",
  "Fri",
  "weekends",
  "peak",
  "overnight",
  "night",
]

type TermIndex = Int where 0 <= it < terms.size

test "any five terms, listed or side by side, are resolved or refused" (drawn: [TermIndex; 5]) {
  set_time_limit(120s)
  (market, today) = (Place.germany.in_years(2027, 2027).market(), day_in(2027, -54))
  for joins in 0..16 {
    var request = copy terms[drawn[0]]
    for at in 0..4 {
      request.add(if (joins >> at) % 2 == 1 { " and " } else { " " })
      request.add(terms[drawn[at + 1]])
    }

    expect_resolved_or_refused(market, today, request)
    expect_resolved_or_refused(market, today, "Jan base ex {request}")
  }
}
