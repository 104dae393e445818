// A product is one shape in one named period, such as "Q1-27 peak".
//
// Its name always has a year, so it means the same on whatever day it's read.

import time { Date }
import /core/cycle { Cycle }
import /core/days { Days, Weekday, date_of }
import /core/market { Market }
import /core/period { is_within_its_day }
import /core/selection { DayKind, Shape, Times, is_in, knows_days, knows_shape }
import /reading/nights { is_night_block }

// The lengths of period that have names, longest first.
pub table Tenor | cycle: Cycle {
  year          | cycle.yearly
  season        | cycle.seasonal
  quarter       | cycle.quarterly
  month         | cycle.monthly
  week          | cycle.weekly
  weekend       | cycle.weekends
  day           | :daily
}

// `days` is one period of the tenor, except that single days may come several in a row.
pub data Product { tenor: Tenor, days: Days, shape: Shape }

pub spec fn Product.has(self, market: Market, hour: Int) -> Bool {
  is_in(market, @days, @shape, hour)
}

// The product has an hour, and the calendar has its days and any peak or holidays that it names.
pub spec fn Product.is_deliverable(self, market: Market) -> Bool {
  knows_days(market, @days) and knows_shape(market, @shape) and any hour: Int { @has(market, hour) }
}

pub fn Product.hours(self, market: Market) -> List<Int> { @shape.hours_in(market, @days) }

pub fn Product.name(self, market: Market) -> Text {
  shape = @shape
  is_base = shape.loads.is_empty() and shape.times.is_empty()
  names_each_day = @days.first == @days.last or shape.has_only_single_weekdays()
  words = [
    period_name(@tenor, @days),
    shape.days.map(day_kind_name).join(","),
    if is_base { "base" } else { shape.loads.map(load => load.name).join(",") },
    shape.times.map(times => times_name(market, times, names_each_day)).join(","),
  ]

  words.filter(word => not word.is_empty()).join(" ")
}

fn period_name(tenor: Tenor, days: Days) -> Text {
  date = calendar_date(days.first)
  year = year_name(date.year)
  (week_year, week) = date.iso_week()
  match tenor {
    :year => "Cal-{year}"
    :season => if date.month == 4 { "Sum-{year}" } else { "Win-{year}" }
    :quarter => "Q{(date.month + 2) / 3}-{year}"
    :month => month_name(date)
    :week => "W{week.zero_pad(2)}-{year_name(week_year)}"
    :weekend => "WE{week.zero_pad(2)}-{year_name(week_year)}"
    :day if days.first == days.last => date_name(date)
    :day => "{date_name(date)} to {date_name(calendar_date(days.last))}"
  }
}

fn calendar_date(day: Int) -> Date { date_of(day) else panic("a calendar's days are dates") }

fn year_name(year: Int) -> Text {
  if 2000 <= year <= 2099 { (year - 2000).zero_pad(2) } else { year.zero_pad(4) }
}

fn month_name(date: Date) -> Text {
  "{time.month_names[date.month - 1].first_bytes(3)}-{year_name(date.year)}"
}

fn date_name(date: Date) -> Text { "{date.day.zero_pad(2)}-{month_name(date)}" }

pub fn day_name(day: Int) -> Text {
  if day == days.day_after_9999 { "01-Jan-10000" } else { date_name(calendar_date(day)) }
}

fn day_kind_name(kind: DayKind) -> Text {
  match kind {
    :weekdays(run) if run == days.monday_to_friday => "weekdays"
    :weekdays(run) if run == days.weekend => "weekends"
    :weekdays(run) if run.first == run.last => weekday_name(run.first)
    :weekdays(run) => "{weekday_name(run.first)}-{weekday_name(run.last)}"
    :workdays => "workdays"
    :holidays => "holidays"
  }
}

fn weekday_name(weekday: Weekday) -> Text { "{weekday.name[..1].upper_ascii()}{weekday.name[1..]}" }

fn times_name(market: Market, times: Times, names_each_day: Bool) -> Text {
  match times {
    :window(window) => {
      block = market.calendar.blocks.first_where(each => each.hours == window)
        else return "{window.from.zero_pad(2)}:00-{window.to.zero_pad(2)}:00"

      // "08-Jan-27 night" is that date's whole night, which may not be its delivery day's block.
      needs_plural = names_each_day
        and is_night_block(block)
        and not is_within_its_day(window, market.timeline.day_start)
      if needs_plural { "nights" } else { block.name }
    }
    :one_hour(clock, is_repeat) => "{clock.zero_pad(2)}:00{if is_repeat { "B" } else { "A" }}"
  }
}
