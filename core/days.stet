// Days, weekdays and runs of days. A day is its number, counted from 1 January 1970.

import json { Json }
import time { Date }

pub type Weekday = mon | tue | wed | thu | fri | sat | sun
pub Weekday is Json

pub fn weekday_of(day: Int) -> Weekday {
  claim every date: Date {
    if date.day_number() == day { Int(result) + 1 == date.weekday() }
  }

  Weekday.all[(day + 3).floor_mod(7)]  // Day 0 was a Thursday.
}

// Returns none outside the years 0 to 9999.
pub fn date_of(day: Int) -> Date? { Date.from_day_number(try time.DayNumber.of(day)) }

// It's no Date, but the last hour of a calendar may end on it.
pub const day_after_9999 = Date { year: 9999, month: 12, day: 31 }.day_number() + 1

// A run of delivery days, which includes both of its ends.
pub data Days { first: Int, last: Int }

pub Days is Shown {
  fn text(self) -> Text { "{day_text(@first)} to {day_text(@last)}" }
}

pub fn day_text(day: Int) -> Text {
  if date_of(day) is some(date) { "{date}" } else { "a day outside the years 0 to 9999" }
}

pub fn Days.has(self, day: Int) -> Bool { @first <= day <= @last }

pub fn Days.is_less_than_a_week(self) -> Bool { @last - @first + 1 < 7 }

pub fn Days.overlaps(self, other: Days) -> Bool {
  max(@first, other.first) <= min(@last, other.last)
}

pub fn Days.covers(self, other: Days) -> Bool { @first <= other.first and other.last <= @last }

// The weekdays from `first` to `last`. It may wrap, as Friday to Monday does.
pub data WeekdayRun { first: Weekday, last: Weekday }

pub const monday_to_friday = WeekdayRun { first: :mon, last: :fri }
pub const weekend = WeekdayRun { first: :sat, last: :sun }

pub fn WeekdayRun.has(self, weekday: Weekday) -> Bool {
  spec is_from_first = Int(weekday) >= Int(@first)
  spec is_until_last = Int(weekday) <= Int(@last)

  claim result
    == if Int(@first) <= Int(@last) {
      is_from_first and is_until_last
    } else {
      is_from_first or is_until_last
    }

  days_until(@first, weekday) <= days_until(@first, @last)
}

pub fn days_until(from: Weekday, to: Weekday) -> Int { (Int(to) - Int(from)).floor_mod(7) }

// Returns the run's days in the first week in which it hasn't ended before `day`.
pub fn WeekdayRun.first_from(self, day: Int) -> Days {
  last = day + days_until(weekday_of(day), @last)
  Days { first: last - days_until(@first, @last), last }
}
