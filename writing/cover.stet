// Covers a set of hours with products, exactly and without overlap, taking long periods first.

import ./product { Product, Tenor }
import ./proposals { shapes_to_try, weekly_groups }
import /core/days { Days }
import /core/market { Market }
import /core/selection { Shape, knows_days, knows_shape }

pub fn cover(market: Market, hours: Set<Int>) -> List<Product> {
  proved require every hour in hours { 0 <= hour < market.timeline.size() }
  claim every hour: Int { times_covered(market, result, hour) == Int(hours.has(hour)) }
  claim are_deliverable(market, result)
  claim are_longest_first(result)
  claim result.size <= hours.size

  days = Set.of(hours.map(hour => market.timeline.day(hour))).keys().sorted()
  var left = copy hours, products = List<Product>()
  for at, tenor in Tenor.all {
    invariant is_shared_out(market, hours, products, left)
    invariant are_deliverable(market, products) and are_longest_first(products)

    for period in periods_around(market, tenor, days) {
      invariant are_deliverable(market, products) and are_longest_first(products)
      invariant every product in products { Int(product.tenor) <= at }
      invariant products.size + left.size <= hours.size

      write_period(market, tenor, period, edit products, edit left)
    }
  }

  // A window has both hours of a repeated pair, so one that came alone is still left.
  products + single_hours(market, left)
}

fn single_hours(market: Market, hours: Set<Int>) -> List<Product> {
  proved require every hour in hours { 0 <= hour < market.timeline.size() }
  claim every hour: Int { times_covered(market, result, hour) == Int(hours.has(hour)) }
  claim are_deliverable(market, result) and result.size == hours.size
  claim every product in result { product.tenor == :day }

  in_order = hours.keys().sorted()
  prove every hour: Int { in_order.has(hour) == hours.has(hour) }

  var products = List<Product>()
  for at, lone in in_order {
    invariant every hour: Int {
      times_covered(market, products, hour) == Int(in_order[..at].has(hour))
    }

    products.push(single_hour(market, lone))
  }

  products
}

pub spec fn times_covered(market: Market, products: [Product], hour: Int) -> Int {
  products.count(product => product.has(market, hour))
}

pub spec fn are_deliverable(market: Market, products: [Product]) -> Bool {
  every product in products { product.is_deliverable(market) }
}

pub spec fn are_longest_first(products: [Product]) -> Bool {
  every at in 1..products.size { Int(products[at - 1].tenor) <= Int(products[at].tenor) }
}

// Each given hour is either in one product or left, and no other hour is in either.
spec fn is_shared_out(
  market: Market,
  given: Set<Int>,
  products: [Product],
  left: Set<Int>,
) -> Bool {
  every hour: Int {
    times_covered(market, products, hour) + Int(left.has(hour)) == Int(given.has(hour))
  }
}

spec fn is_all_left(market: Market, product: Product, left: Set<Int>) -> Bool {
  every hour: Int {
    if product.has(market, hour) { left.has(hour) }
  }
}

// Moves hours from `left` into new products, for as long as this period has one that's worthwhile.
fn write_period(
  market: Market,
  tenor: Tenor,
  period: Days,
  edit products: List<Product>,
  edit left: Set<Int>,
) {
  claim every hour: Int {
    times_covered(market, products, hour) + Int(left.has(hour))
      == times_covered(market, old products, hour) + Int((old left).has(hour))
  }

  claim products.size + left.size <= (old products).size + (old left).size
  claim if are_deliverable(market, old products) and knows_days(market, period) {
    are_deliverable(market, products)
  }

  claim if are_longest_first(old products)
      and every product in old products { Int(product.tenor) <= Int(tenor) } {
    are_longest_first(products) and every product in products { Int(product.tenor) <= Int(tenor) }
  }

  while best_product(market, tenor, period, left) is some(best) {
    invariant products.size + left.size <= (old products).size + (old left).size
    invariant if are_deliverable(market, old products) and knows_days(market, period) {
      are_deliverable(market, products)
    }

    invariant if are_longest_first(old products)
        and every product in old products { Int(product.tenor) <= Int(tenor) } {
      are_longest_first(products) and every product in products { Int(product.tenor) <= Int(tenor) }
    }

    product = if tenor == :day { lengthened(market, best, left) } else { best }
    remove_hours(market, product, edit left)
    products.push(product)
  }
}

fn remove_hours(market: Market, product: Product, edit left: Set<Int>) {
  claim every hour: Int {
    left.has(hour) == ((old left).has(hour) and not product.has(market, hour))
  }

  claim if any hour: Int { product.has(market, hour) and (old left).has(hour) } {
    left.size < (old left).size
  }

  for hour in product.hours(market) {
    invariant left.size < (old left).size
      or every each: Int { left.has(each) == (old left).has(each) }

    left.swap_remove(hour)
  }
}

// Returns the tenor's periods that have any of `days`, which are in order. One that runs outside
// the calendar is left out, since its name would stand for hours that nobody gave.
fn periods_around(market: Market, tenor: Tenor, days: [Int]) -> List<Days> {
  claim every period in result { knows_days(market, period) }

  var periods = List<Days>()
  for day in days {
    if periods.last() is some(last) and last.has(day) { continue }
    if tenor.cycle.around(day) is some(period) and market.timeline.days.covers(period) {
      periods.push(period)
    }
  }

  periods
}

// Returns the product that most simplifies what's left in this period, or none if shorter periods
// would do better. A year that lacks one Sunday hour has all of its peak, for example, but taking
// that out would leave hundreds of pieces.
fn best_product(market: Market, tenor: Tenor, period: Days, left: Set<Int>) -> Product? {
  claim if result is some(product) { is_all_left(market, product, left) }
  claim if result is some(product) {
    product.tenor == tenor
      and product.days == period
      and knows_shape(market, product.shape)
      and any hour: Int { product.has(market, hour) }
  }

  (first, end) = market.timeline.hours_in(period)
  if not has_any(left, first, end) { return none }

  // Nothing is shorter than a day, and a weekly pattern would be written again for every week.
  groups = weekly_groups(market, period, left)
  takes_any = tenor == :day or not groups.is_empty()

  var best: Product? = none, best_score = (0, 0)
  for shape in shapes_to_try(market, tenor, period, groups, left) {
    product = Product { tenor, days: period, shape }
    if not fits(market, product, left) { continue }

    // A weekend's name would be misleading for hours that are all on its Saturday.
    hours = product.hours(market)
    is_one_day = market.timeline.day(hours[0]) == market.timeline.day(hours[hours.size - 1])
    if is_one_day and tenor != :day { continue }

    score = (max(runs_removed(market, product, left), 0), hours.size)
    if score > best_score and (score.0 > 0 or takes_any) {
      // A shape that treats a holiday differently would leave the rest of the pattern uneven.
      if not groups.is_empty() and weekly_groups(market, period, Set.of(hours)).is_empty() {
        continue
      }

      best = product
      best_score = score
    }
  }

  best
}

// Carries a day's product on through the following days, for as long as it suits them too.
fn lengthened(market: Market, product: Product, left: Set<Int>) -> Product {
  claim if is_all_left(market, product, left) { is_all_left(market, result, left) }
  claim if product.is_deliverable(market) { result.is_deliverable(market) }
  claim every hour: Int {
    if product.has(market, hour) { result.has(market, hour) }
  }

  claim result.tenor == product.tenor

  var last = product.days.last
  loop {
    next = Product { ..product, days: Days { first: last + 1, last: last + 1 } }
    if not fits(market, next, left) or runs_removed(market, next, left) <= 0 { break }
    last += 1
  }

  Product { ..product, days: Days { first: product.days.first, last } }
}

fn has_any(left: Set<Int>, first: Int, end: Int) -> Bool {
  for hour in first..end {
    if left.has(hour) { return true }
  }

  false
}

// Returns how many fewer unbroken runs of hours the product's period would have without it.
fn runs_removed(market: Market, product: Product, left: Set<Int>) -> Int {
  (first, end) = market.timeline.hours_in(product.days)
  var removed = 0, was_left = false, would_be_left = false
  for hour in first..end {
    is_left = left.has(hour)
    stays = is_left and not product.shape.has(market, hour)
    removed += Int(is_left and not was_left) - Int(stays and not would_be_left)
    was_left = is_left
    would_be_left = stays
  }

  removed
}

// Returns true if the product has hours, and all of them are left.
fn fits(market: Market, product: Product, left: Set<Int>) -> Bool {
  claim if result { is_all_left(market, product, left) }
  claim if result {
    any hour: Int { product.has(market, hour) }
  }

  (first, end) = market.timeline.hours_in(product.days)
  var has_hours = false
  for hour in first..end {
    if not product.shape.has(market, hour) { continue }
    if not left.has(hour) { return false }
    has_hours = true
  }

  has_hours
}

fn single_hour(market: Market, hour: Int) -> Product {
  proved require 0 <= hour < market.timeline.size()
  claim every other: Int { result.has(market, other) == (other == hour) }
  claim result.is_deliverable(market) and result.tenor == :day

  timeline = market.timeline
  day = timeline.day(hour)
  shape = Shape {
    times: [:one_hour(clock: timeline.clock(hour), is_repeat: timeline.is_repeat(hour))],
  }

  Product { tenor: :day, days: Days { first: day, last: day }, shape }
}
