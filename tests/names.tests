// A product's name reads back as that product, in any year and with any blocks.

import time { Date }
import ./model/markets { World }
import /core/days { Days, WeekdayRun }
import /core/helpers { date, day }
import /core/market { Market }
import /core/selection { Clause, DayKind, Selection, Shape }
import /periods { describe, open_market, resolve }
import /reading/request { read_request }
import /writing/product { Product, Tenor }

// Each name is read alone, and then all of them are read as one request.
fn expect_read_back(market: Market, today: Date, products: [Product]) {
  names = products.map(product => product.name(market))
  clauses = products.map(product => {
    // A name says "base" where a shape has no load and no time of day.
    is_base = product.shape.loads.is_empty() and product.shape.times.is_empty()
    shape = if is_base { Shape { ..product.shape, loads: [:base] } } else { product.shape }
    Clause { included: [Selection { periods: [:days(product.days)], shape }], excluded: [] }
  })

  for at, name in names {
    expect (name, read_request(market, today.day_number(), name)) == (name, [clauses[at]])
  }

  expect read_request(market, today.day_number(), names.join(" + ")) == clauses
}

type FirstYear = Int where 1 <= it <= 9998

fn expect_years_read_back(first: FirstYear, today: Date) {
  (from, to) = (first.zero_pad(4), (first + 1).zero_pad(4))
  market = open_market(
    `{"time_zone": "UTC", "first_day": "FROM-01-01", "last_day": "TO-12-31"}`
      .replace("FROM", from)
      .replace("TO", to)
  )

  known = market.timeline.days
  var products = List<Product>()
  for each_day in known.first..=known.last {
    for tenor in Tenor.all {
      period = tenor.cycle.around(each_day) else continue
      if period.first == each_day and known.covers(period) {
        products.push(Product { tenor, days: period, shape: Shape {} })
      }
    }

    days = Days { first: each_day, last: each_day + 4 }
    if known.covers(days) {
      products.push(Product { tenor: :day, days, shape: Shape {} })
    }
  }

  expect_read_back(market, today, products)

  // This one goes through the exports, with a piece of most lengths.
  given = resolve(market, today, "{from}-01-27 to {to}-12-31 base ex 2 Nov {to} 12:00")
  names = describe(market, given).map(product => product.name)
  expect resolve(market, today, names.join(" + ")) == given
}

test "every period's name reads back, in any year and on any date" (first: FirstYear, today: Date) {
  set_time_limit(120s)
  expect_years_read_back(first, today)
}

test "every period's name reads back, where years change their number of digits" {
  set_time_limit(120s)
  first: FirstYear = each(1, 9, 27, 99, 999, 1999, 2009, 2099, 9998)
  expect_years_read_back(first, date(each("0000-01-01", "9999-12-31")))
}

// The shorthand's own words and parts of words, which are the likeliest to be misread.
const words: [Str; 56] = [
  "night", "nights", "EFA", "Früh", "s", "a", "B", "d", "day", "week",
  "W", "WE", "M", "Q", "Y", "Cal", "month", "season", "ahead", "of",
  "st", "ND", "rd", "th", "Feb", "May", "Dec", "Sum", "Win", "Mon",
  "Sat", "weekends", "holidays", "base", "peak", "off", "next", "rest", "today", "hour",
  "hours", "the", "and", "to", "ex", "plus", "plu", "-", "1", "02",
  "27", "28", "127", "2027", "2028", "",
]

// Returns none if the calendar is refused for its blocks.
fn market_with(names: [Text]) -> Market? {
  blocks = List.filled_by(names.size, at => (names[at][..], 18 + at, 7))
  world = World { place: :germany, first: date("2027-01-01"), last: date("2028-03-31") }

  some(open_market(world.calendar(blocks))) catch e {
    expect e.kind == :invalid_calendar and e.message.starts_with("block")
    none
  }
}

// Writes each block after each kind of period, and after each kind of day.
fn expect_blocks_read_back(market: Market) {
  saturday = day("2027-10-02")
  var periods =
    Tenor.all.map(tenor => (tenor, tenor.cycle.around(saturday) else panic("it's in one")))
  periods.push((:day, Days { first: saturday, last: saturday + 2 }))
  kinds: [DayKind; 3] = [
    :workdays,
    :weekdays(WeekdayRun { first: :sun, last: :sun }),
    :weekdays(WeekdayRun { first: :tue, last: :thu }),
  ]

  var products = List<Product>()
  for block in market.calendar.blocks {
    shape = Shape { times: [:window(block.hours)] }
    for (tenor, days) in periods { products.push(Product { tenor, days, shape }) }
    for kind in kinds {
      products.push(Product {
        tenor: periods[0].0,
        days: periods[0].1,
        shape: Shape { ..shape, days: [kind] },
      })
    }
  }

  expect_read_back(market, date("2027-01-08"), products + products)
}

test "a block's name of two words is refused, or reads back" {
  set_time_limit(120s)
  first = each(words)
  if market_with([first]) is none { return }
  for second in words {
    for gap in [" ", "-"] {
      if market_with(["{first}{gap}{second}"]) is some(market) { expect_blocks_read_back(market) }
    }
  }
}

type Word = Int where 0 <= it < words.size
type Gap = Int where 0 <= it <= 2
type Rest = List<(Gap, Word)> where it.size <= 3

// The names begin alike, so that one may be read where another was written.
test "any blocks' names are refused, or read back" (first: Word, rests: [Rest; 3]) {
  set_time_limit(120s)
  var names = List<Text>()
  for rest in rests {
    names.push(
      words[first] + rest.map(((gap, word)) => "{[" ", "-", ""][gap]}{words[word]}").join("")
    )
    if market_with(names) is some(market) {
      expect_blocks_read_back(market)
    } else {
      _ = names.pop()
    }
  }
}

test "a market isn't opened with a block that would be misread" {
  expect market_with([each("peak", "ST Dec", "th May")]) is none
  expect market_with(["night", "nights"]) is none
  expect market_with(["night", "night owl", "ST", "ST night", "Früh"]) is not none
}
