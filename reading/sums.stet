// Refuses a sum such as "Jul+Aug peak", where one part's words may have been meant for both.

import ./phrases { Phrase }
import /core/problem { invalid_request }

// A clause, as a + beside it sees it. It begins or ends with days if its first or its last words
// are a period or a weekday, but not a spell or an exclusion.
pub type Side {
  text: Text,
  begins_with_days: Bool,
  ends_with_days: Bool,
  is_only_periods: Bool,
  is_narrowed: Bool,
}

pub fn Side.new(take text: Text, included: [Phrase], has_exclusion: Bool) -> Side {
  Side {
    text,
    begins_with_days: included[0].begins_with_days,
    ends_with_days: not has_exclusion and included[included.size - 1].ends_with_days,
    is_only_periods: not has_exclusion and included.all(phrase => phrase.is_only_periods()),
    is_narrowed: has_exclusion or included.any(phrase => phrase.is_narrowed()),
  }
}

pub fn check_sum(left: Side, right: Side) {
  if not (left.ends_with_days and right.begins_with_days) { return }
  check_not_narrowed_by(left, right)
  check_not_narrowed_by(right, left)
}

fn check_not_narrowed_by(side: Side, other: Side) {
  if not (side.is_only_periods and other.is_narrowed) { return }
  fail invalid_request(
    "it's unclear whether '{side.text}' is whole, or narrowed as '{other.text}' is. Join them with "
      + "'and' to narrow both, or write '{side.text} base' to have it whole"
  )
}
