// Suggests shapes that might describe what's left to write in a period. A bad suggestion can make a
// description longer, but never wrong.

import ./product { Tenor }
import /core/days { Days, Weekday, WeekdayRun, monday_to_friday, weekday_of, weekend }
import /core/market { Market, Window }
import /core/selection { DayKind, Shape }

// Returns the shapes to try, with those that are better known first.
pub fn shapes_to_try(market: Market, tenor: Tenor, period: Days, left: Set<Int>) -> List<Shape> {
  var shapes = List<Shape>()
  for days in day_kinds_to_try(market, tenor, period, left) {
    shapes.push(Shape { days })

    // The peak of "weekends,holidays" may be only a few scattered days, which the name would hide.
    if not market.calendar.peak.is_empty() and not days.has(:holidays) {
      shapes.extend([Shape { days, loads: [:peak] }, Shape { days, loads: [:offpeak] }])
    }

    windows = market.calendar.blocks.map(block => block.hours)
      + full_windows(market, Shape { days }.hours_in(market, period), left)
    for window in windows { shapes.push(Shape { days, times: [:window(window)] }) }
  }

  shapes
}

// A week isn't narrowed to its weekend or to one day, since those have names of their own.
fn day_kinds_to_try(
  market: Market,
  tenor: Tenor,
  period: Days,
  left: Set<Int>,
) -> List<List<DayKind>> {
  weekdays: DayKind = :weekdays(monday_to_friday)
  weekends: DayKind = :weekdays(weekend)
  match tenor {
    :day | :weekend => [[]]
    :week => [[], [weekdays], [:workdays]]
    :month | :quarter | :season | :year => [
      [],
      [weekdays],
      [:workdays],
      [weekends],
      [weekends, :holidays],
      weekdays_in_use(market, period, left),
    ]
  }
}

// Returns the weekdays on which any hour is left, as runs such as "Mon" and "Wed-Fri".
fn weekdays_in_use(market: Market, period: Days, left: Set<Int>) -> List<DayKind> {
  var is_used = [false; 7]
  (first, end) = market.timeline.hours_in(period)
  for hour in first..end {
    if left.has(hour) { is_used[Int(weekday_of(market.timeline.day(hour)))] = true }
  }

  Weekday.all.split_where(weekday => not is_used[Int(weekday)]).filter_map(run => {
    DayKind.weekdays(WeekdayRun { first: try run.first(), last: try run.last() })
  })
}

type Presence = never_shown | always_left | sometimes_missing

// Returns the longest stretches of the delivery day in which every one of `hours` is left.
fn full_windows(market: Market, hours: [Int], left: Set<Int>) -> List<Window> {
  var presence = [Presence.never_shown; 24]
  for hour in hours {
    edit seen = presence[market.timeline.clock(hour)]
    if seen != :sometimes_missing {
      seen = if left.has(hour) { :always_left } else { :sometimes_missing }
    }
  }

  // A skipped hour neither breaks a stretch nor lengthens it.
  clocks = List
    .filled_by(24, i => (market.timeline.day_start + i).floor_mod(24))
    .filter(clock => presence[clock] != :never_shown)
  clocks.split_where(clock => presence[clock] == :sometimes_missing).filter_map(stretch => {
    (from, to) = (try stretch.first(), 1 + try stretch.last())
    if from == to % 24 { none } else { Window { from, to } }  // A whole day is base.
  })
}
