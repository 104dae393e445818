// The slow model's spells. It walks through the hours to each end.

import time { Date }
import tzdata
import ./dates { Kind, Weekday }
import ./markets { Pair, Place, shifted }
import ./shapes { Clock24 }

// Returns the position of the first hour that shows this time or a later one.
pub fn position(pair: Pair, date: Date, clock: Int) -> Int {
  if clock == 24 { return position(pair, shifted(date, 1), 0) }
  pair.hours.partition_point(hour => hour.date < date or (hour.date == date and hour.clock < clock))
}

pub fn is_repeated(pair: Pair, date: Date, clock: Int) -> Bool {
  next = pair.hours[position(pair, date, clock) + 1]
  next.is_repeat and next.clock == clock % 24
}

pub type Clock25 = Int where 0 <= it <= 24
pub type NearMidnight = Int where -2 <= it <= 4

pub fn weekly_words(from: (Weekday, Clock24), to: (Weekday, Clock25)) -> Text {
  "{Kind.weekday(from.0).words()} {from.1}:00 to {Kind.weekday(to.0).words()} {to.1}:00"
}

// Returns the positions of the spell's first hour, and of the one after its last, in each week.
pub fn each_week(pair: Pair, from: (Weekday, Clock24), to: (Weekday, Clock25)) -> List<(Int, Int)> {
  length = (to.0 - from.0).floor_mod(7)
  shifted(pair.world.first, 30)
    .through(shifted(pair.world.last, -30))
    .filter(date => date.weekday() == from.0)
    .map(date => (position(pair, date, from.1), position(pair, shifted(date, length), to.1)))
}

pub fn weekly_marks(pair: Pair, from: (Weekday, Clock24), to: (Weekday, Clock25)) -> List<Bool> {
  var is_marked = List.filled(pair.hours.size, false)
  for (first, end) in each_week(pair, from, to) {
    for at in first..end { is_marked[at] = true }
  }

  is_marked
}

// Asks the time zone, since the end of the last hour isn't one of the model's hours.
pub fn clock_name(place: Place, moment: Moment) -> Text {
  time_zone = tzdata.load(place.zone_name) else panic("it's a zone")
  wall = time_zone.to_local(moment)
  date = wall.date
  year = if date.year / 100 == 20 { (date.year % 100).zero_pad(2) } else { "{date.year}" }
  letter = if time_zone.to_local(moment - 1h) == wall {
    "B"
  } else if time_zone.to_local(moment + 1h) == wall {
    "A"
  } else {
    ""
  }

  "{date.day.zero_pad(2)}-{time.month_names[date.month - 1][..3]}-{year} {wall.time.hour.zero_pad(2)}:00{letter}"
}
