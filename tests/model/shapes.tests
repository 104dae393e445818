// The slow model's words that pick hours out of a period.

import time { Date }
import ./markets { Hour, Place, blocks }

pub type Clock24 = Int where 0 <= it <= 23
pub type Length = Int where 1 <= it <= 23
type BlockIndex = Int where 0 <= it < blocks.size

pub type Filter = every_day | weekdays | weekends | workdays | holidays | friday_to_monday

pub type Part =
  | base
  | peak
  | offpeak
  | window(Clock24, Length)
  | block(BlockIndex)
  | nights
  | one_hour(clock: Clock24, is_repeat: Bool)

pub data Shape { filter: Filter, part: Part }

// With days that are named one at a time, it's each date's whole night.
pub const singular_night: Part = :block(0)

pub fn Shape.has_date(self, place: Place, day: Date) -> Bool {
  match @filter {
    :every_day => true
    :weekdays => day.weekday() <= 5
    :weekends => day.weekday() >= 6
    :workdays => day.weekday() <= 5 and not place.is_holiday(day)
    :holidays => place.is_holiday(day)
    :friday_to_monday => day.weekday() is 5 | 6 | 7 | 1
  }
}

pub fn Shape.has(self, place: Place, hour: Hour) -> Bool {
  in_part = match @part {
    :base => true
    :peak => place.is_peak(hour)
    :offpeak => not place.is_peak(hour)
    :window(from, length) => hour.is_within(from, length)
    :block(at) => hour.is_within(blocks[at].1, blocks[at].2)
    :nights => hour.is_within(22, 8)
    :one_hour(clock, is_repeat) => (hour.clock, hour.is_repeat) == (clock, is_repeat)
  }

  @has_date(place, hour.day) and in_part
}

pub fn Shape.terms(self) -> List<Text> {
  filter = match @filter {
    :every_day => ""
    :friday_to_monday => "Fri-Mon"
    :weekdays | :weekends | :workdays | :holidays => @filter.name
  }

  part = match @part {
    :base => "base"
    :peak => "peak"
    :offpeak => "off-peak"
    :window(from, length) => "{from}:00-{(from + length) % 24}:00"
    :block(at) => "{blocks[at].0}"
    :nights => "nights"
    :one_hour(clock, is_repeat) => "{clock}:00{if is_repeat { "B" } else { "A" }}"
  }

  terms: List<Text> = [filter, part]
  terms.filter(term => not term.is_empty())
}

pub fn Shape.words(self) -> Text { @terms().join(" ") }

pub fn Shape.is_known_in(self, place: Place) -> Bool {
  (place.has_peak() or @part is not :peak | :offpeak)
    and (place != :no_holidays or @filter is not :workdays | :holidays)
}
