import /core/days { WeekdayRun }
import /core/helpers { day, german_calendar, open }
import /core/market { Window }
import /core/selection { requested_hours }
import /reading/request { read_request }

fn product(tenor: Tenor, date: Str, take shape: Shape = Shape {}) -> Product {
  Product { tenor, days: tenor.cycle.around(day(date)) else panic("{date} isn't in one"), shape }
}

fn expect_reads_back(market: Market, written: Product) {
  clauses = read_request(market, day("1999-12-31"), written.name(market))
  expect requested_hours(market, clauses) == written.hours(market)
}

test "each tenor has a name" {
  german = open(german_calendar)
  expect Tenor.all.map(tenor => product(tenor, "2027-01-02").name(german)) == [
    "Cal-27 base",
    "Win-26 base",
    "Q1-27 base",
    "Jan-27 base",
    "W53-26 base",
    "WE53-26 base",
    "02-Jan-27 base",
  ]
}

test "each shape has a name, which reads back" {
  german = open(german_calendar)
  monday: DayKind = :weekdays(WeekdayRun { first: :mon, last: :mon })
  (shape, name) = each(
    (Shape { days: [:workdays], loads: [:peak] }, "workdays peak"),
    (Shape { days: [:weekdays(days.weekend), :holidays] }, "weekends,holidays base"),
    (
      Shape { days: [monday, :weekdays(WeekdayRun { first: :wed, last: :fri })] },
      "Mon,Wed-Fri base",
    ),
    (Shape { times: [:window(Window { from: 16, to: 20 })] }, "rush hour"),
    (Shape { times: [:window(Window { from: 7, to: 24 })] }, "07:00-24:00"),
    (Shape { times: [:one_hour(clock: 2, is_repeat: true)] }, "02:00B"),
  )

  written = product(:season, "2027-10-31", shape)
  expect written.name(german) == "Win-27 {name}"
  expect_reads_back(german, written)
}

test "every period's name reads back, in this century and beside it" {
  (first, last) = each(("1998", "2001"), ("2098", "2101"))
  market = open(german_calendar.replace("2026-01-01", "{first}-01-01").replace("2029", last))
  for today in market.timeline.days.first..=market.timeline.days.last {
    for tenor in Tenor.all {
      period = tenor.cycle.around(today) else continue
      if period.first == today and market.timeline.days.covers(period) {
        expect_reads_back(market, Product { tenor, days: period, shape: Shape {} })
      }
    }
  }
}
