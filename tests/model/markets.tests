// The slow model's markets. It asks the time zone about every hour, and calls none of the library's
// code, apart from opening the market that it's compared with.

import time { Date }
import tzdata
import /core/market { Market }
import /periods { open_market }

pub table Place | zone_name: Str        | day_start: Int {
  germany       | "Europe/Berlin"       | 0
  pacific       | "America/Los_Angeles" | 0
  morning       | "Europe/Amsterdam"    | 6
  evening       | "Europe/London"       | -1
  no_holidays   | "America/New_York"    | 0
  afternoon     | "Australia/Adelaide"  | -10  // Its hours begin at half past in UTC.

  // These clocks skip a day's first hour. Chile's repeat its last, and the others its first.
  chile         | "America/Santiago"    | 0
  cuba          | "America/Havana"      | 0
  small_hours   | "Europe/Berlin"       | 2
}

// Weekdays are 1 to 7, from Monday.
data Peak { last_weekday: Int, from: Int, length: Int, on_holidays: Bool }

// The evening market's second rule takes in the 23:00 before each of its days.
fn Place.peaks(self) -> List<Peak> {
  office = Peak { last_weekday: 5, from: 8, length: 12, on_holidays: true }
  long_days = Peak { last_weekday: 6, from: 6, length: 16, on_holidays: false }
  nights = Peak { last_weekday: 2, from: 23, length: 4, on_holidays: false }
  match self {
    :morning => []
    :germany | :chile | :afternoon => [office]
    :pacific | :cuba | :no_holidays => [long_days]
    :evening | :small_hours => [office, nights]
  }
}

pub fn Place.has_peak(self) -> Bool { not @peaks().is_empty() }

pub fn Place.is_holiday(self, day: Date) -> Bool {
  match self {
    :germany | :evening | :small_hours => {
      (day.month, day.day) is (1, 1) | (3, 26) | (3, 29) | (5, 1) | (12, 25)
    }
    :pacific | :chile | :cuba =>
      (day.month, day.day) is (1, 1) | (5, 31) | (7, 5) | (9, 6) | (11, 25)
    :morning | :afternoon => (day.month, day.day) == (4, 27)
    :no_holidays => false
  }
}

// `day` is its delivery day, and `date` is the clock's. `is_repeat` is true if the clock showed the
// same time an hour earlier.
pub data Hour { start: Moment, day: Date, date: Date, clock: Int, is_repeat: Bool }

pub fn Hour.is_within(self, from: Int, length: Int) -> Bool { (@clock - from + 24) % 24 < length }

// Returns the date whose night of 22:00-06:00 the hour is in.
pub fn Hour.night_date(self) -> Date? {
  if @clock >= 22 { @date } else if @clock < 6 { shifted(@date, -1) } else { none }
}

pub fn Place.is_peak(self, hour: Hour) -> Bool {
  @peaks().any(peak => {
    hour.day.weekday() <= peak.last_weekday
      and hour.is_within(peak.from, peak.length)
      and (peak.on_holidays or not @is_holiday(hour.day))
  })
}

pub fn shifted(day: Date, count: Int) -> Date { day.plus_days(count) else panic("it's a date") }

// These reach into three centuries, and have 2100, which isn't a leap year.
pub type Year = Int where 1998 <= it <= 2101

// A place, with a calendar that runs from `first` to `last`.
pub data World { place: Place, first: Date, last: Date }

pub fn Place.in_years(self, first: time.Year, last: time.Year) -> World {
  World {
    place: self,
    first: Date { year: first, month: 1, day: 1 },
    last: Date { year: last, month: 12, day: 31 },
  }
}

pub fn World.hours(self) -> List<Hour> {
  time_zone = tzdata.load(@place.zone_name) else panic("it's a zone")
  day_start = @place.day_start
  var hours = List<Hour>(), start = time_zone.start_of_day(shifted(@first, -2))
  loop {
    wall = time_zone.to_local(start)
    clock = wall.time.hour
    day = if day_start >= 0 {
      shifted(wall.date, if clock < day_start { -1 } else { 0 })
    } else {
      shifted(wall.date, if clock >= 24 + day_start { 1 } else { 0 })
    }

    if day > @last { return hours }
    if day >= @first {
      hours.push(Hour {
        start,
        day,
        date: wall.date,
        clock,
        is_repeat: time_zone.to_local(start - 1h) == wall,
      })
    }

    start += 1h
  }
}

// Returns the days on which the clocks change.
pub fn change_days(hours: [Hour]) -> List<Date> {
  hours
    .chunks_by(hour => hour.day)
    .filter_map(day => if day.size == 24 { none } else { day[0].day })
}

// A market, and the model's hours for it.
pub data Pair { world: World, market: Market, hours: List<Hour> }

pub fn World.pair(self) -> Pair { Pair { world: self, market: @market(), hours: @hours() } }

// The calendar has a year on either side, so some periods fall outside it.
pub fn Place.around(self, year: time.Year) -> Pair { @in_years(year - 1, year + 1).pair() }

// Each is a name, a first hour and a length.
pub const blocks: [(Str, Int, Int); 3] = [("night", 22, 8), ("morning", 6, 4), ("rush hour", 16, 4)]

pub fn World.market(self) -> Market {
  open_market(@calendar(blocks)) catch e { panic("{e}") }
}

pub fn World.calendar(self, its_blocks: [(Str, Int, Int)]) -> Text {
  weekdays: [Str; 7] = ["mon", "tue", "wed", "thu", "fri", "sat", "sun"]
  peaks = @place.peaks().map(peak => {
    object([
      ("weekdays", list(weekdays[..peak.last_weekday].map(quoted))),
      ("hours", window(peak.from, peak.length)),
      ("on_holidays", "{peak.on_holidays}"),
    ])
  })

  holidays = @first.through(@last).filter(day => @place.is_holiday(day))
  named = its_blocks.map(((name, from, length)) => {
    object([("name", quoted(name)), ("hours", window(from, length))])
  })

  object([
    ("time_zone", quoted(@place.zone_name)),
    ("first_day", quoted("{@first}")),
    ("last_day", quoted("{@last}")),
    ("day_start", "{@place.day_start}"),
    ("peak", list(peaks)),
    ("holidays", list(holidays.map(day => quoted("{day}")))),
    ("blocks", list(named)),
  ])
}

fn window(from: Int, length: Int) -> Text {
  object([("from", "{from}"), ("to", "{(from + length) % 24}")])
}

fn object(fields: [(Str, Text)]) -> Text {
  "\{{fields.map(((name, value)) => "{quoted(name)}: {value}").join(", ")}}"
}

fn list(items: [Text]) -> Text { "[{items.join(", ")}]" }

fn quoted(text: Str) -> Text { "\"{text}\"" }
