// Turns traders' shorthand for delivery periods into exact hours, and hours into named products.
//
// An hour is given by the moment at which it begins.

import time { Date }
import ./core/days { date_of }
import ./core/market { Market }
import ./core/problem { Problem, invalid_hour, outside_calendar }
import ./core/selection { requested_hours }
import ./reading/block_names { check_block_names }
import ./reading/request { read_request }
import ./writing/cover { cover }

// `name` is shorthand that `resolve` turns back into `hours`, which are in order.
pub data NamedProduct { name: Text, hours: List<Moment> }

// Reads a market's calendar, which is JSON.
export fn open_market(calendar: Str) -> Market fails Problem {
  market = Market.from_json(calendar)
  check_block_names(market)
  market
}

// Returns the hours that `request` names, in order. `reference` is the delivery day that's "today".
export fn resolve(market: Market, reference: Date, request: Str) -> List<Moment> fails Problem {
  clauses = read_request(market, reference.day_number(), request)
  requested_hours(market, clauses).map(hour => market.timeline.start_of(hour))
}

// Returns products that cover exactly these hours, without overlap, and longest period first. The
// hours may be in any order, and one that's given twice counts once.
export fn describe(market: Market, hours: [Moment]) -> List<NamedProduct> fails Problem {
  var given = Set<Int>()
  for start in hours {
    hour = hour_at(market, start)
    if market.timeline.start_of(hour) != start {
      fail invalid_hour("{start} isn't the start of one of the market's hours")
    }

    given.add(hour)
  }

  cover(market, given).map(product => {
    starts = product.hours(market).map(hour => market.timeline.start_of(hour))
    NamedProduct { name: product.name(market), hours: starts }
  })
}

// Returns the delivery day that `moment` is in. Where days begin at 06:00, 05:00 is still
// yesterday.
export fn delivery_day(market: Market, moment: Moment) -> Date fails Problem {
  date_of(market.timeline.day(hour_at(market, moment))) else panic("a calendar's days are dates")
}

fn hour_at(market: Market, moment: Moment) -> Int {
  market.timeline.hour_at(moment)
    else fail outside_calendar("{moment} is outside the calendar, {market.timeline.days}")
}
