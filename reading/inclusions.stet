// Places the parts that come before any "ex".

import ./labels { check_listed_label }
import ./narrowing { Narrowing }
import ./parts { Members, Part }
import ./reach { are_placed, periods_in_calendar }
import ./sharing { check_shared_periods }
import ./spans { place }
import ./spells { are_uncut, check_times, weekly_spells }
import /core/market { Market }
import /core/problem { invalid_request }
import /core/selection { Selection, knows_period }

pub fn inclusion(market: Market, today: Int, part: Part, clause_has_period: Bool) -> Selection {
  spec named = if clause_has_period or part.members.first != part.members.end {
    part.members
  } else {
    Members {
      list: part.narrowing.days.plain_weekdays,
      first: 0,
      end: part.narrowing.days.plain_weekdays.size,
    }
  }

  claim if succeeds and place(named.list, today) returns all {
    are_placed(named.list[named.first..named.end], all[named.first..named.end], result.periods)
  }

  claim if succeeds { result.shape == part.narrowing.shape() }
  claim if succeeds {
    are_uncut(market, part.narrowing.weekly, result.weekly, result.periods)
  }

  claim if succeeds {
    every period in result.periods { knows_period(market, period, result.shape) }
  }

  // Beside another period, a weekday may only be a label, as it is in "Fri, 12 Feb".
  is_bare = part.members.is_empty() and not clause_has_period
  members = if is_bare { Members.all(part.narrowing.days.plain_weekdays) } else { part.members }
  if members.is_empty() {
    fail invalid_request("'{part.text}' needs a period, such as 'Q1' or 'next week'")
  }

  (spans, shape) = (members.own(), part.narrowing.shape())
  listed = place(members.list, today)
  placed = listed[members.first..members.end]
  periods = periods_in_calendar(market, spans, placed, shape)
  for at, span in spans { check_times(market, span, placed[at]) }
  for at in 0..spans.size { check_listed_label(members, at, [placed[at]]) }
  weekly = weekly_spells(market, part.narrowing.weekly, periods)
  check_shared_periods(part, periods, is_excluded: false)
  Selection { periods, shape, weekly }
}

// "weekend Fri 18:00 to Mon 06:00" would lose its Friday and its Monday, so it's refused where
// "this weekend" would be.
pub fn check_as_this_weekend(market: Market, today: Int, part: Part) {
  weekend = part.narrowing.days.plain_weekend else return
  weekly = part.members.own()
  if not weekly.any(span => span.is_spell()) { return }
  as_period = Part {
    text: part.text,
    members: Members.all([weekend]),
    narrowing: Narrowing { weekly },
    sharing: :own,
  }

  _ = inclusion(market, today, as_period, clause_has_period: true)
}
