// The slow model's lists of spells and whole days, with narrowing words on either side.

import time { Date }
import ./dates { Kind, Weekday }
import ./markets { Pair, shifted }
import ./nights { night_marks }
import ./shapes { Clock24, Shape, singular_night }
import ./spells { position, weekly_marks, weekly_words }

// `marks` says whether it has each of the market's hours. `dates` are those that it names, if it
// names one day or one weekday.
pub data Member { words: Text, is_spell: Bool, marks: List<Bool>, dates: List<Date> = [] }

// Words that come before or after a list.
pub data Narrowing { words: Text, shape: Shape, is_before: Bool }

// Each of the shape's two parts goes on its own side of the list.
pub fn narrowings(shape: Shape, is_filter_before: Bool, is_part_before: Bool) -> List<Narrowing> {
  part = Shape { ..shape, filter: :every_day }
  var found: List<Narrowing> = [
    Narrowing { words: part.words(), shape: part, is_before: is_part_before },
  ]
  if shape.filter != :every_day {
    filter = Shape { ..shape, part: :base }
    found.push(Narrowing { words: shape.terms()[0], shape: filter, is_before: is_filter_before })
  }

  found
}

fn Narrowing.neighbor(self, list: [Member]) -> Int {
  if @is_before { 0 } else { list.size - 1 }
}

// Returns true if the member is whole days, and no spell stands between it and the words.
fn Narrowing.is_beside_days(self, list: [Member], at: Int) -> Bool {
  neighbor = @neighbor(list)
  list[min(at, neighbor)..max(at, neighbor) + 1].all(member => not member.is_spell)
}

pub fn Narrowing.narrows(self, list: [Member], at: Int) -> Bool {
  list[@neighbor(list)].is_spell or @is_beside_days(list, at)
}

pub fn is_unclear(list: [Member], words: [Narrowing]) -> Bool {
  if words.all(each => list[each.neighbor(list)].is_spell) { return false }
  for at, member in list {
    if not member.is_spell and not words.any(each => each.is_beside_days(list, at)) { return true }
  }

  false
}

pub fn list_words(list: [Member], words: [Narrowing]) -> Text {
  before = words.filter(each => each.is_before).map(each => each.words)
  after = words.filter(each => not each.is_before).map(each => each.words)
  (before + [list.map(member => member.words).join(" and ")] + after).join(" ")
}

pub fn Narrowing.is_whole_night(self, list: [Member]) -> Bool {
  for at, member in list {
    if @narrows(list, at) and member.dates.is_empty() { return false }
  }

  @shape.part == singular_night
}

// Returns the hours of the list's days that `is_in_period` allows, or of those days' whole nights.
pub fn list_marks(
  pair: Pair,
  list: [Member],
  words: [Narrowing],
  is_in_period: fn(Date) -> Bool,
) -> List<Bool> {
  place = pair.world.place
  var marks = List.filled(pair.hours.size, false)
  for at, member in list {
    reaching = words.filter(each => each.narrows(list, at))
    is_whole_night = reaching.any(each => each.is_whole_night(list))
    for index, hour in pair.hours {
      is_marked = if is_whole_night {
        hour.night_date() is some(date)
          and is_in_period(date)
          and member.dates.has(date)
          and reaching.all(each => each.shape.has_date(place, date))
      } else {
        member.marks[index]
          and is_in_period(hour.day)
          and reaching.all(each => each.shape.has(place, hour))
      }

      if is_marked { marks[index] = true }
    }
  }

  marks
}

type Ahead = Int where 1 <= it <= 8
type Few = Int where 1 <= it <= 3
pub type Listed = days(Ahead, Few) | spell(Ahead, Few, Clock24, Clock24) | tonight | last_night

pub fn Listed.member(self, pair: Pair, today: Date) -> Member {
  (words, marks) = match self {
    :days(ahead, count) => {
      (first, last) = (shifted(today, ahead), shifted(today, ahead + count - 1))
      ("D+{ahead} to D+{ahead + count - 1}", pair.hours.map(hour => first <= hour.day <= last))
    }
    :spell(ahead, count, from, to) => {
      first = position(pair, shifted(today, ahead), from)
      end = position(pair, shifted(today, ahead + count), to)
      (
        "D+{ahead} {from}:00 to D+{ahead + count} {to}:00",
        List.filled_by(pair.hours.size, at => first <= at < end),
      )
    }
    :tonight => (copy "tonight", night_marks(pair, 22, 8, date => date == today))
    :last_night => (copy "last night", night_marks(pair, 22, 8, date => date == shifted(today, -1)))
  }

  dates: List<Date> = if self is :days(ahead, 1) { [shifted(today, ahead)] } else { [] }
  Member { words, is_spell: self is not :days(_, _), marks, dates }
}

pub type Weekly = weekday(Weekday) | spell(Weekday, Few, Clock24, Clock24)

pub fn Weekly.member(self, pair: Pair) -> Member {
  match self {
    :weekday(n) => Member {
      words: Kind.weekday(n).words(),
      is_spell: false,
      marks: pair.hours.map(hour => hour.day.weekday() == n),
      dates: pair.world.first.through(pair.world.last).filter(date => date.weekday() == n),
    }
    :spell(n, count, begins, ends) => {
      from: (Weekday, Clock24) = (n, begins)
      to: (Weekday, Clock24) = ((n + count - 1) % 7 + 1, ends)
      Member { words: weekly_words(from, to), is_spell: true, marks: weekly_marks(pair, from, to) }
    }
  }
}
