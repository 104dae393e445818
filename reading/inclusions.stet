// Places the parts that come before any "ex".

import ./labels { check_listed_label, check_possible_label, has_possible_label, without_mislabeled }
import ./narrowing { Narrowing, knows_words }
import ./parts { Members, Part, parts_of }
import ./phrases { Phrase }
import ./placed { PlacedPart, is_found_in, periods_of }
import ./reach { are_placed, in_calendar, knows_members }
import ./repeats { check_repeats }
import ./sharing { check_shared_periods }
import ./spans { has_period, place }
import ./spells { are_uncut, check_times, weekly_spells }
import ./years { check_bare_years }
import /core/market { Market }
import /core/problem { invalid_request }
import /core/selection { Selection, knows_selection }

pub fn place_included(market: Market, today: Int, take phrases: List<Phrase>) -> List<PlacedPart> {
  claim if succeeds and every phrase in old phrases { knows_words(market, phrase.narrowing) } {
    every part in result { knows_selection(market, part.selection) }
  }

  parts = parts_of(phrases, today)
  check_bare_years(parts)

  // Unclear words in any part are reported before a mistake in an earlier part's periods. So these
  // checks can't wait for the placing below, and place the few lists that they're about.
  for part in parts {
    check_as_this_weekend(market, today, part)
    if has_possible_label(part) {
      check_possible_label(part, place(part.members.list, today).map(days => [days]))
    }
  }

  clause_has_period = parts.any(part => has_period(part.members.own()))
  var placed = List<PlacedPart>()
  placed.reserve(parts.size)
  for part in take parts {
    placed.push(inclusion(market, today, part, clause_has_period))
  }

  check_repeats(placed)
  placed
}

fn inclusion(market: Market, today: Int, part: Part, clause_has_period: Bool) -> PlacedPart {
  spec weekdays = part.narrowing.days.plain_weekdays
  spec named = if clause_has_period or part.members.first != part.members.end {
    part.members
  } else {
    Members { list: weekdays, first: 0, end: weekdays.size }
  }

  claim if succeeds and place(named.list, today) returns all {
    are_placed(named.list[named.first..named.end], all[named.first..named.end], result.members)
  }

  claim if succeeds {
    every period in result.selection.periods { is_found_in(result.members, period) }
  }

  claim if succeeds { result.selection.shape == part.narrowing.shape() }
  claim if succeeds and periods_of(result.members) returns all {
    are_uncut(market, part.narrowing.weekly, result.selection.weekly, all)
  }

  claim if succeeds {
    are_uncut(market, part.narrowing.weekly, result.selection.weekly, result.selection.periods)
  }

  claim if succeeds {
    knows_members(market, result.members, result.selection.shape)
  }

  // Beside another period, a weekday may only be a label, as it is in "Fri, 12 Feb".
  is_bare = part.members.is_empty() and not clause_has_period
  listed = if is_bare { Members.all(part.narrowing.days.plain_weekdays) } else { part.members }
  if listed.is_empty() {
    fail invalid_request("'{part.text}' needs a period, such as 'Q1' or 'next week'")
  }

  shape = part.narrowing.shape()
  members = in_calendar(market, listed.own(), listed.own_of(place(listed.list, today)), shape)
  for member in members { check_times(market, member.span, member.found[0].days) }
  for at, member in members { check_listed_label(member, listed.before(at)) }

  periods = periods_of(members)
  weekly = weekly_spells(market, part.narrowing.weekly, periods)
  check_shared_periods(part, periods, is_excluded: false)
  selection = without_mislabeled(Selection { periods, shape, weekly }, members)
  PlacedPart { sharing: part.sharing, members, selection }
}

// "weekend Fri 18:00 to Mon 06:00" would lose its Friday and its Monday, so it's refused where
// "this weekend" would be.
fn check_as_this_weekend(market: Market, today: Int, part: Part) {
  weekend = part.narrowing.days.plain_weekend else return
  weekly = part.members.own()
  if not weekly.any(span => span.is_spell()) { return }
  as_period = Part {
    text: part.text,
    members: Members.all([weekend]),
    narrowing: Narrowing { weekly },
    sharing: :own,
  }

  _ = inclusion(market, today, as_period, clause_has_period: true)
}
