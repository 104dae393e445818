// What the tests of requests share. Unless a test passes its own market or date, a request is made
// in the German sample on Wednesday 6 January 2027, as README.md's examples are.

import time { Date }
import /core/helpers { date, moment }
import /core/market { Market }
import /core/problem { Problem }
import /core/selection { Clause }
import /periods { describe_spells, open_market, resolve }
import /reading/request { read_request }

pub const german_json: Str = embed "../calendars/german-power.json"
pub const morning_json: Str = embed "../calendars/morning-start.json"

pub const german: Market = open_market(german_json)
pub const morning: Market = open_market(morning_json)

pub const wednesday = Date { year: 2027, month: 1, day: 6 }

// A spell that comes round every week, and the same one with its dates.
pub const weekly: Str = "Fri 18:00 to Mon 06:00"
pub const dated: Str = "8 Jan 18:00 to 11 Jan 06:00"

pub fn hours(request: Str, market: Market = german, today: Date = wednesday) -> List<Moment> {
  resolve(market, today, request)
}

pub fn hours_unless_refused(
  request: Str,
  market: Market = german,
  today: Date = wednesday,
) -> List<Moment>? {
  some(hours(request, market, today)) catch _ { none }
}

// Returns what the request is read as, or none if it's refused. It's far quicker than its hours.
pub fn meaning(request: Str, market: Market = german, today: Date = wednesday) -> List<Clause>? {
  some(read_request(market, today.day_number(), request)) catch _ { none }
}

// Returns none if the request is answered.
pub fn refusal(request: Str, market: Market = german, today: Date = wednesday) -> Problem? {
  _ = hours(request, market, today) catch e { return e }
  none
}

// Expects an invalid request, whose message has `advice` in it.
pub fn expect_refused(request: Str, advice: Str, market: Market = german, today: Date = wednesday) {
  problem = refusal(request, market, today) else panic("'{request}' wasn't refused")
  expect problem.kind == :invalid_request and problem.message.contains(advice)
}

// Returns the names of the request's spells, having checked that each reads back.
pub fn spell_names(request: Str, market: Market = german) -> List<Text> {
  spells = describe_spells(market, hours(request, market))
  for spell in spells {
    expect resolve(market, date("1999-07-01"), spell.name) == spell.hours
  }

  spells.map(spell => spell.name)
}

// Returns `count` hours in a row.
pub fn run(start: Str, count: Size) -> List<Moment> {
  List.filled_by(count, i => moment(start) + 1h * i)
}
