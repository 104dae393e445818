// Covers a set of hours with products, exactly and without overlap, taking long periods first.

import ./product { Product, Tenor }
import ./proposals { shapes_to_try }
import /core/days { Days }
import /core/market { Market }
import /core/selection { Shape }

pub fn cover(market: Market, hours: Set<Int>) -> List<Product> {
  days = Set.of(hours.map(hour => market.timeline.day(hour))).keys().sorted()
  var left = copy hours, products = List<Product>()
  for tenor in Tenor.all {
    for period in periods_around(market, tenor, days) {
      while best_product(market, tenor, period, left) is some(product) {
        for hour in product.hours(market) { left.swap_remove(hour) }
        products.push(product)
      }
    }
  }

  // A window has both hours of a repeated pair, so one that came alone is still left.
  for hour in left.keys().sorted() { products.push(single_hour(market, hour)) }
  products
}

// Returns the tenor's periods that have any of `days`, which are in order. One that runs outside
// the calendar is left out, since its name would stand for hours that nobody gave.
fn periods_around(market: Market, tenor: Tenor, days: [Int]) -> List<Days> {
  var periods = List<Days>()
  for day in days {
    if periods.last() is some(last) and last.has(day) { continue }
    if tenor.cycle.around(day) is some(period) and market.timeline.days.covers(period) {
      periods.push(period)
    }
  }

  periods
}

// Returns the largest product in this period whose hours are all left.
fn best_product(market: Market, tenor: Tenor, period: Days, left: Set<Int>) -> Product? {
  shapes_to_try(market, tenor, period, left)
    .map(shape => Product { tenor, days: period, shape })
    .filter(product => fits(market, product, left))
    .max_by(product => product.hours(market).size)
}

// Returns true if the product has hours, and all of them are left.
fn fits(market: Market, product: Product, left: Set<Int>) -> Bool {
  (first, end) = market.timeline.hours_in(product.days)
  var has_hours = false
  for hour in first..end {
    if not product.shape.has(market, hour) { continue }
    if not left.has(hour) { return false }
    has_hours = true
  }

  has_hours
}

fn single_hour(market: Market, hour: Int) -> Product {
  timeline = market.timeline
  day = timeline.day(hour)
  shape = Shape {
    times: [:one_hour(clock: timeline.clock(hour), is_repeat: timeline.is_repeat(hour))],
  }

  Product { tenor: :day, days: Days { first: day, last: day }, shape }
}
