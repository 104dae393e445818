// Decides when a phrase with no period shares the one before it, as in "Q1 nights and weekends".

import ./parts { Part }
import ./phrases { Phrase }
import ./spans { has_period }
import /core/period { Period }
import /core/problem { invalid_request }

// Whether some words have periods of their own.
pub type Sharing =
  | own
  | shared               // They were written earlier, with other words.
  | after_load_or_times  // They're shared, and those words had a load or a time of day.

// Returns how a further part of the same phrase has the same periods.
pub fn Sharing.again(self) -> Sharing {
  if self == :own { :shared } else { self }
}

pub fn sharing_period_of(earlier: Phrase, take phrase: Phrase) -> Phrase {
  if not shares_period_of(earlier, phrase) { return phrase }
  follows_hours = earlier.narrowing.has_load_or_times() or earlier.sharing == :after_load_or_times
  sharing: Sharing = if follows_hours { :after_load_or_times } else { :shared }
  Phrase { ..phrase, periods: earlier.periods, sharing }
}

// The weekends of "Q1 nights and weekends" are in Q1. Fails where more or less might carry over, as
// in "Q1 weekday peak and nights" or "tomorrow peak and Friday".
fn shares_period_of(earlier: Phrase, phrase: Phrase) -> Bool {
  (before, own) = (earlier.narrowing, phrase.narrowing)
  if not phrase.periods.is_empty() or earlier.periods.is_empty() { return false }
  if before.kind_count() == 0 { return false }
  if not own.weekly.is_empty() and not has_period(earlier.periods) { return false }

  may_be_a_period = not (own.days.plain_weekdays.is_empty() and own.weekly.is_empty())
    and not before.has_days()
    and before.weekly.is_empty()
  if may_be_a_period or own.kind_count() < before.kind_count() {
    fail invalid_request(
      "it's unclear how much of '{earlier.text}' applies to '{phrase.text}'. Give it its own period"
    )
  }

  true
}

// Nobody means the Saturdays of tomorrow by "tomorrow night and Saturdays", or only February's
// holidays by "ex Feb nights and holidays".
pub fn check_shared_periods(part: Part, periods: [Period], is_excluded: Bool) {
  if part.sharing != :after_load_or_times or not part.narrowing.has_days() { return }
  has_holidays = part.narrowing.days.kinds.has(:holidays)
  if periods.all(period => period.is_less_than_a_week()) or (is_excluded and has_holidays) {
    shared = part.members.own().map(span => span.text).join(" and ")
    fail invalid_request(
      "it's unclear whether '{part.text}' is only meant within '{shared}'. Give it its own period, "
        + "or its own 'ex'"
    )
  }
}
