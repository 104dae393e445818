// Compares the singular "night" with the slow model, for any night block in each of its markets.

import time { Date }
import ./model { change_day, starts_where }
import ./model_markets { Pair, Place, Year, shifted }
import ./model_periods { Kind, day_in }
import ./model_shapes { Clock24, Length }
import ./model_spells { night_marks }
import /periods { describe, open_market, resolve }

type DaysOff = Int where -2 <= it <= 1

// A date near a clock change, in a market whose night has this first hour and length.
data Setting {
  place: Place,
  year: Year,
  is_first: Bool,
  days_off: DaysOff,
  night: (Clock24, Length),
}

fn Setting.open(self) -> (Pair, Date) {
  world = @place.in_years(@year, @year)
  market = open_market(world.calendar([("night", @night.0, @night.1)]))
  pair = Pair { world, market, hours: world.hours() }
  (pair, shifted(change_day(pair, day_in(@year, 0), @is_first), @days_off))
}

fn Setting.nights(self, pair: Pair, is_wanted: fn(Date) -> Bool) -> List<Moment> {
  is_marked = night_marks(pair, @night.0, @night.1, is_wanted)
  starts_where(pair, at => is_marked[at])
}

fn Setting.blocks(self, pair: Pair, is_wanted: fn(Date) -> Bool) -> List<Moment> {
  starts_where(pair, at => {
    is_wanted(pair.hours[at].day) and pair.hours[at].is_within(@night.0, @night.1)
  })
}

test "'night' with one day is that date's unbroken night, and 'nights' is its block" (
  setting: Setting,
) {
  set_time_limit(120s)
  (pair, date) = setting.open()
  (today, weekday) = (shifted(date, -1), Kind.weekday(date.weekday()).words())
  (night, block) =
    (setting.nights(pair, day => day == date), setting.blocks(pair, day => day == date))
  for at in 1..night.size { expect night[at] == night[at - 1] + 1h }

  around = resolve(pair.market, today, "last week to W+2")
  for name in ["{date}", "tomorrow", weekday, "next {weekday}", "{weekday} {date}"] {
    expect resolve(pair.market, today, "{name} night") == night
    expect resolve(pair.market, today, "night on {name}") == night
    expect resolve(pair.market, today, "{name} nights") == block
  }

  expect resolve(pair.market, today, "last week to W+2 base ex tomorrow night")
    == around.filter(start => not night.has(start))
}

test "'night' with a weekday is each of its whole nights, and with a range is the block" (
  setting: Setting,
) {
  set_time_limit(120s)
  (pair, date) = setting.open()
  (weekday, next) = (date.weekday(), shifted(date, 1).weekday())
  (one, other) = (Kind.weekday(weekday).words(), Kind.weekday(next).words())
  expect resolve(pair.market, date, "this month {one} and {other} night")
    == setting.nights(pair, day => day.month == date.month and [weekday, next].has(day.weekday()))
  expect resolve(pair.market, date, "this month {one}-{other} night")
    == setting.blocks(pair, day => day.month == date.month and [weekday, next].has(day.weekday()))
}

test "the block on one day or one weekday is written so that it reads back" (setting: Setting) {
  set_time_limit(120s)
  (pair, date) = setting.open()
  is_weekly = each(false, true)
  given = setting.blocks(pair, day => {
    day == date or (is_weekly and day.month == date.month and day.weekday() == date.weekday())
  })

  for product in describe(pair.market, given) {
    expect resolve(pair.market, date, product.name) == product.hours
  }
}
