// A market's calendar, as the caller supplies it, and what it says about each hour.

import json { Json }
import time { Date }
import tzdata
import ./days { Days, Weekday, weekday_of }
import ./problem { invalid_calendar }
import ./timeline { ClockHour, DayStart, Timeline, has_ordinary_clocks }

pub type ClockEnd = Int where 0 <= it <= 24

// The clock hours from `from` until `to`. It wraps past midnight if `to` is the smaller.
pub data Window { from: ClockHour, to: ClockEnd }
  where from != to, "can't end when it begins. The whole day is 0 to 24"

pub fn Window.has(self, clock: ClockHour) -> Bool {
  // Counting round the clock from `from`, the hour comes before `to` does.
  claim result == ((clock - @from).floor_mod(24) <= (@to - 1 - @from).floor_mod(24))

  if @from < @to { @from <= clock < @to } else { clock >= @from or clock < @to }
}

// `on_holidays` has no default, because markets differ: German peak goes on, and American stops.
pub data PeakRule { weekdays: List<Weekday>, hours: Window, on_holidays: Bool }

// A named part of each day, such as "night".
pub data Block { name: Text, hours: Window }

pub data Calendar {
  time_zone: Text,

  // The delivery days for which the rest is right. Holidays aren't known beyond them.
  first_day: Date,
  last_day: Date,
  day_start: DayStart = 0,
  peak: List<PeakRule> = [],
  holidays: List<Date> = [],
  blocks: List<Block> = [],
}

pub Calendar is Json

pub type Market {
  pub readonly calendar: Calendar,
  pub readonly timeline: Timeline,
  holidays: Set<Int>,
}
  claim every day: Int { @holidays.has(day) == lists_holiday(@calendar, day) }

pub spec fn lists_holiday(calendar: Calendar, day: Int) -> Bool {
  any date in calendar.holidays { date.day_number() == day }
}

// The timeline has the hours of the calendar's days, as they are in the calendar's time zone.
pub spec fn Market.has_its_real_hours(self) -> Bool {
  @timeline.days == days_of(@calendar)
    and @timeline.day_start == @calendar.day_start
    and tzdata.load(@calendar.time_zone) is some(time_zone)
    and @timeline.has_every_hour_in(time_zone)
    and @timeline.shows_the_time_in(time_zone)
    and @timeline.knows_its_edges_in(time_zone)
}

spec fn days_of(calendar: Calendar) -> Days {
  Days { first: calendar.first_day.day_number(), last: calendar.last_day.day_number() }
}

// A misspelled field is refused, since skipping "holiday" would silently lose every holiday.
pub fn Market.from_json(text: Str) -> Market {
  claim if succeeds { result.has_its_real_hours() }

  calendar = json.decode_strict<Calendar>(text) catch e { fail invalid_calendar("{e}") }
  Market.new(calendar)
}

pub fn Market.new(take calendar: Calendar) -> Market {
  claim if succeeds { identical(result.calendar, old calendar) }
  claim if succeeds { result.has_its_real_hours() }

  spec its_days = days_of(old calendar)
  claim if tzdata.load((old calendar).time_zone) is some(its_zone)
      and (old calendar).first_day.year >= 1
      and its_days.first <= its_days.last
      and has_ordinary_clocks(its_zone, its_days) {
    succeeds
  }

  time_zone = tzdata.load(calendar.time_zone)
    else fail invalid_calendar("no time zone is named '{calendar.time_zone}'")
  if calendar.last_day < calendar.first_day {
    fail invalid_calendar("last_day is before first_day")
  }

  // The first weekend of the year 0 is in a week of the year before, and so would have no name.
  if calendar.first_day.year == 0 { fail invalid_calendar("first_day is before the year 1") }

  days = Days { first: calendar.first_day.day_number(), last: calendar.last_day.day_number() }
  timeline = Timeline.new(time_zone, days, calendar.day_start)
  holidays = Set.of(calendar.holidays.map(date => Int(date.day_number())))
  Market { calendar, timeline, holidays }
}

pub fn Market.is_holiday(self, day: Int) -> Bool {
  claim result == lists_holiday(@calendar, day)

  @holidays.has(day)
}

// Weekdays and holidays go by the delivery day, and not by the date on the wall.
pub fn Market.is_peak(self, hour: Int) -> Bool {
  spec its_day = @timeline.day(hour)
  spec is_listed = lists_holiday(@calendar, its_day)

  claim result == any rule in @calendar.peak {
    rule.hours.has(@timeline.clock(hour))
      and rule.weekdays.has(weekday_of(its_day))
      and (rule.on_holidays or not is_listed)
  }

  // Nobody gets a peak hour on a holiday, unless their calendar asks for that.
  claim if result and is_listed {
    any rule in @calendar.peak { rule.on_holidays }
  }

  day = @timeline.day(hour)
  @calendar.peak.any(rule => {
    rule.hours.has(@timeline.clock(hour))
      and rule.weekdays.has(weekday_of(day))
      and (rule.on_holidays or not @is_holiday(day))
  })
}
