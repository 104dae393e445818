// Suggests shapes that might describe what's left to write in a period. A bad suggestion can make a
// description longer, but never wrong.

import ./product { Tenor }
import /core/days { Days }
import /core/market { Market, Window }
import /core/selection { Shape }

// Returns the shapes to try, with those that are better known first.
pub fn shapes_to_try(market: Market, tenor: Tenor, period: Days, left: Set<Int>) -> List<Shape> {
  var shapes: List<Shape> = [Shape {}]
  if tenor != :day { return shapes }
  for window in full_windows(market, Shape {}.hours_in(market, period), left) {
    shapes.push(Shape { times: [:window(window)] })
  }

  shapes
}

type Presence = never_shown | always_left | sometimes_missing

// Returns the longest stretches of the delivery day in which every one of `hours` is left.
fn full_windows(market: Market, hours: [Int], left: Set<Int>) -> List<Window> {
  var presence = [Presence.never_shown; 24]
  for hour in hours {
    edit seen = presence[market.timeline.clock(hour)]
    if seen != :sometimes_missing {
      seen = if left.has(hour) { :always_left } else { :sometimes_missing }
    }
  }

  // A skipped hour neither breaks a stretch nor lengthens it.
  clocks = List
    .filled_by(24, i => (market.timeline.day_start + i).floor_mod(24))
    .filter(clock => presence[clock] != :never_shown)
  clocks.split_where(clock => presence[clock] == :sometimes_missing).filter_map(stretch => {
    (from, to) = (try stretch.first(), 1 + try stretch.last())
    if from == to % 24 { none } else { Window { from, to } }  // A whole day is base.
  })
}
