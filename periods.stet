// Turns traders' shorthand for delivery periods into exact hours, and hours into named products or
// unbroken spells.
//
// An hour is given by the moment at which it begins.

import time { Date }
import ./core/days { date_of }
import ./core/market { Market }
import ./core/problem { Problem }
import ./core/selection { Clause, is_requested, knows_clause, requested_hours }
import ./core/starts { hour_at, hours_starting_at, is_in_time_order, starts_of }
import ./reading/block_names { check_block_names }
import ./reading/request { read_request }
import ./writing/cover { are_deliverable, are_longest_first, cover, times_covered }
import ./writing/product { Product }
import ./writing/runs { Run, is_in_runs, runs_of }

// `name` is shorthand that `resolve` turns back into `hours`, which are in order.
pub data NamedProduct { name: Text, hours: List<Moment> }
pub data NamedSpell { name: Text, hours: List<Moment> }

// Reads a market's calendar, which is JSON.
export fn open_market(calendar: Str) -> Market fails Problem {
  claim if succeeds { result.has_its_real_hours() }

  market = Market.from_json(calendar)
  check_block_names(market)
  market
}

// Returns the hours that `request` names, in order. `reference` is the delivery day that's "today".
export fn resolve(market: Market, reference: Date, request: Str) -> List<Moment> fails Problem {
  claim succeeds == (read_request(market, reference.day_number(), request) succeeds)

  // Once a request has been read, it gets exactly the hours that it includes and doesn't exclude.
  claim if read_request(market, reference.day_number(), request) returns clauses {
    succeeds and lists_requested(market, clauses, result)
  }

  starts_requested(market, read_request(market, reference.day_number(), request))
}

fn starts_requested(market: Market, clauses: [Clause]) -> List<Moment> {
  // No answer rests on a day, a peak rule or holidays that the calendar doesn't have.
  proved require every clause in clauses { knows_clause(market, clause) }
  claim lists_requested(market, clauses, result)

  starts_of(market, requested_hours(market, clauses))
}

spec fn lists_requested(market: Market, clauses: [Clause], starts: [Moment]) -> Bool {
  is_in_time_order(starts) and every start: Moment {
    starts.has(start)
      == (market.timeline.is_start(start)
        and is_requested(market, clauses, market.timeline.position(start)))
  }
}

// Returns products that cover exactly these hours, without overlap, and longest period first. The
// hours may be in any order, and one that's given twice counts once.
export fn describe(market: Market, hours: [Moment]) -> List<NamedProduct> fails Problem {
  claim succeeds == every start in hours { market.timeline.is_start(start) }

  // Each given hour is in one product, once, and no other hour is in any.
  claim if succeeds {
    every start: Moment { times_listed(result, start) == Int(hours.has(start)) }
  }

  claim if succeeds {
    every product in result { is_in_time_order(product.hours) }
  }

  // No product is there for nothing, so there are never more products than hours.
  claim if succeeds {
    result.size <= hours.size and every product in result { product.hours.size > 0 }
  }

  given = hours_starting_at(market, hours)
  all_named(market, cover(market, given))
}

fn all_named(market: Market, products: [Product]) -> List<NamedProduct> {
  // No name stands for a day, a peak rule or holidays that the calendar doesn't have.
  proved require are_deliverable(market, products)
  proved require are_longest_first(products)

  claim result.size == products.size
  claim every at, product in products { result[at] == named(market, product) }
  claim every product in result { product.hours.size > 0 }
  claim every start: Moment {
    times_listed(result, start) == times_covered_at(market, products, start)
  }

  claim every product in result { is_in_time_order(product.hours) }

  var listed = List<NamedProduct>()
  for done, product in products {
    // The proof can find this by itself, but only with a long search.
    invariant every start: Moment {
      times_listed(listed, start) == times_covered_at(market, products[..done], start)
    }

    listed.push(named(market, product))
  }

  listed
}

spec fn times_listed(products: [NamedProduct], start: Moment) -> Int {
  products.count(product => product.hours.has(start))
}

spec fn times_covered_at(market: Market, products: [Product], start: Moment) -> Int {
  if not market.timeline.is_start(start) { return 0 }
  times_covered(market, products, market.timeline.position(start))
}

fn named(market: Market, product: Product) -> NamedProduct {
  claim every start: Moment {
    result.hours.has(start)
      == (market.timeline.is_start(start) and product.has(market, market.timeline.position(start)))
  }

  claim is_in_time_order(result.hours)

  NamedProduct { name: product.name(market), hours: starts_of(market, product.hours(market)) }
}

// Returns the longest unbroken runs of these hours, in order of time. It takes hours as `describe`
// does.
export fn describe_spells(market: Market, hours: [Moment]) -> List<NamedSpell> fails Problem {
  claim succeeds == every start in hours { market.timeline.is_start(start) }

  // Each given hour is in a spell, and no other hour is.
  claim if succeeds {
    every start: Moment { is_in_spells(result, start) == hours.has(start) }
  }

  claim if succeeds {
    every spell in result { is_unbroken(spell.hours) }
  }

  // A spell begins over an hour after the last hour of the one before began, so they never touch.
  claim if succeeds {
    every at in 1..result.size {
      earlier = result[at - 1].hours
      result[at].hours[0].micros() - earlier[earlier.size - 1].micros() > 3_600_000_000
    }
  }

  runs = runs_of(hours_starting_at(market, hours))
  prove every run in runs {
    is_in_runs(runs, run.first) and is_in_runs(runs, run.end - 1)
  }

  named_spells(market, runs)
}

fn named_spells(market: Market, runs: [Run]) -> List<NamedSpell> {
  proved require every run in runs { 0 <= run.first < run.end <= market.timeline.size() }
  claim result.size == runs.size
  claim every at, spell in result { spans_run(market, spell.hours, runs[at]) }
  claim every start: Moment {
    is_in_spells(result, start)
      == (market.timeline.is_start(start) and is_in_runs(runs, market.timeline.position(start)))
  }

  var spells = List<NamedSpell>()
  for run in runs { spells.push(named_spell(market, run)) }

  spells
}

spec fn is_in_spells(spells: [NamedSpell], start: Moment) -> Bool {
  any spell in spells { spell.hours.has(start) }
}

spec fn spans_run(market: Market, starts: [Moment], run: Run) -> Bool {
  is_unbroken(starts)
    and market.timeline.is_start(starts[0])
    and market.timeline.position(starts[0]) == run.first
    and market.timeline.is_start(starts[starts.size - 1])
    and market.timeline.position(starts[starts.size - 1]) == run.end - 1
}

spec fn is_unbroken(starts: [Moment]) -> Bool {
  starts.size > 0 and every at in 1..starts.size {
    starts[at].micros() - starts[at - 1].micros() == 3_600_000_000
  }
}

fn named_spell(market: Market, run: Run) -> NamedSpell {
  proved require 0 <= run.first < run.end <= market.timeline.size()
  claim every start: Moment {
    result.hours.has(start)
      == (market.timeline.is_start(start)
        and run.first <= market.timeline.position(start) < run.end)
  }

  claim spans_run(market, result.hours, run)

  hours = List.filled_by(run.end - run.first, at => market.timeline.start_of(run.first + at))
  NamedSpell { name: run.name(market.timeline), hours }
}

// Returns the delivery day that `moment` is in. Where days begin at 06:00, 05:00 is still
// yesterday.
export fn delivery_day(market: Market, moment: Moment) -> Date fails Problem {
  spec hour = market.timeline.position(moment)

  claim succeeds == (0 <= hour < market.timeline.size())
  claim if succeeds { result.day_number() == market.timeline.day(hour) }

  date_of(market.timeline.day(hour_at(market, moment))) else panic("a calendar's days are dates")
}
