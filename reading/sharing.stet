// Decides when a phrase with no period shares the one before it, as in "Q1 nights and weekends".

import ./phrases { Phrase }
import /core/period { Period }
import /core/problem { invalid_request }

pub fn sharing_period_of(earlier: Phrase, take phrase: Phrase) -> Phrase {
  if not shares_period_of(phrase, earlier) { return phrase }
  Phrase {
    ..phrase,
    spans: earlier.spans,
    shares_spans: true,
    follows_load_or_times: earlier.has_load_or_times() or earlier.follows_load_or_times,
  }
}

// The weekends of "Q1 nights and weekends" are in Q1. Fails where more or less might carry over, as
// in "Q1 weekday peak and nights" or "tomorrow peak and Friday".
fn shares_period_of(phrase: Phrase, earlier: Phrase) -> Bool {
  if not phrase.spans.is_empty() or earlier.spans.is_empty() or earlier.narrowings() == 0 {
    return false
  }

  if not phrase.weekly.is_empty() and not earlier.has_period() { return false }

  may_be_a_period = not (phrase.bare_weekdays.is_empty() and phrase.weekly.is_empty())
    and earlier.shape.days.is_empty()
    and earlier.weekly.is_empty()
  if may_be_a_period or phrase.narrowings() < earlier.narrowings() {
    fail invalid_request(
      "it's unclear how much of '{earlier.text}' applies to '{phrase.text}'. Give it its own period"
    )
  }

  true
}

// Nobody means the Saturdays of tomorrow by "tomorrow night and Saturdays", or only February's
// holidays by "ex Feb nights and holidays".
pub fn check_shared_periods(phrase: Phrase, periods: [Period], is_excluded: Bool) {
  if not phrase.follows_load_or_times or phrase.shape.days.is_empty() { return }
  if periods.all(period => period.is_less_than_a_week())
      or (is_excluded and phrase.shape.days.has(:holidays)) {
    shared = phrase.spans.map(span => span.text).join(" and ")
    fail invalid_request(
      "it's unclear whether '{phrase.text}' is only meant within '{shared}'. Give it its own period, "
        + "or its own 'ex'"
    )
  }
}
