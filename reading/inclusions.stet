// Places the phrases that come before any "ex".

import ./phrases { Phrase }
import ./reach { are_placed, periods_in_calendar }
import ./sharing { check_shared_periods }
import ./spans { place }
import ./spells { are_uncut, check_times, weekly_spells }
import /core/market { Market }
import /core/problem { invalid_request }
import /core/selection { Selection, knows_period }

pub fn inclusion(market: Market, today: Int, phrase: Phrase, clause_has_period: Bool) -> Selection {
  spec named = if clause_has_period or phrase.spans.size > 0 {
    phrase.spans
  } else {
    phrase.bare_weekdays
  }

  spec skipped = phrase.listed_before.size

  claim if succeeds
      and place(phrase.listed_before + named + phrase.listed_after, today) returns all {
    are_placed(named, all[skipped..skipped + named.size], result.periods)
  }

  claim if succeeds { result.shape == phrase.shape }
  claim if succeeds {
    are_uncut(market, phrase.weekly, result.weekly, result.periods)
  }

  claim if succeeds {
    every period in result.periods { knows_period(market, period, phrase.shape) }
  }

  // Beside another period, a weekday may only be a label, as it is in "Fri, 12 Feb".
  is_bare = phrase.spans.is_empty() and not clause_has_period
  spans = if is_bare { phrase.bare_weekdays } else { phrase.spans }
  if spans.is_empty() {
    fail invalid_request("'{phrase.text}' needs a period, such as 'Q1' or 'next week'")
  }

  listed = place(phrase.listed_before + spans + phrase.listed_after, today)
  first = phrase.listed_before.size
  placed = listed[first..first + spans.size]
  periods = periods_in_calendar(market, spans, placed, phrase.shape)
  for at, span in spans { check_times(market, span, placed[at]) }
  for at in 0..phrase.spans.size { phrase.check_listed_label(at, [placed[at]]) }
  weekly = weekly_spells(market, phrase.weekly, periods)
  check_shared_periods(phrase, periods, is_excluded: false)
  Selection { periods, shape: phrase.shape, weekly }
}

// "weekend Fri 18:00 to Mon 06:00" would lose its Friday and its Monday, so it's refused where
// "this weekend" would be.
pub fn check_as_this_weekend(market: Market, today: Int, phrase: Phrase) {
  weekend = phrase.plain_weekend else return
  if not phrase.spans.any(span => span.is_spell()) { return }
  as_period = Phrase { spans: [weekend], weekly: phrase.spans }
  _ = inclusion(market, today, as_period, clause_has_period: true)
}
