// Refuses a request such as "Feb 26 - Mar 3, 2027", where a month and a number would be a day in
// one place and a whole month in another.
//
// It's checked before the request is read, since reading may stop short of the day. "Feb 3 and
// Feb 9, 2027" would stop at the 3, and "Feb 12 + Feb 14, 2027" at a month outside the calendar.

import ./period_names { is_month_first_day, month_and_number_at, read_period_name }
import ./shape_names { read_block, read_clock, read_clock_times }
import ./tokens { Tokens }
import /core/market { Market }
import /core/problem { invalid_request }

pub fn check_month_first(request: Tokens, market: Market, today: Int) {
  // Most requests have nothing like a month-first day, and needn't be stepped through twice.
  if not request.any_ahead(ahead => is_month_first_day(request, ahead)) { return }

  var tokens = copy request, has_day = false, first_unclear: Text? = none
  while not tokens.is_done() {
    from = tokens.position
    could_be_day = month_and_number_at(tokens, 0) is some((_, number)) and 1 <= number <= 31
    if could_be_day and not is_month_first_day(tokens, 0) {
      tokens.skip(2)
      if first_unclear is none { first_unclear = tokens.text_since(from) }
    } else {
      if could_be_day { has_day = true }
      skip_name(edit tokens, market, today)
    }
  }

  if has_day and first_unclear is some(words) {
    fail invalid_request(
      "it's unclear whether '{words}' is a day or a whole month. Either give the day its own year, "
        + "or write the month like 'Feb-26'"
    )
  }
}

// Steps over a whole name that may have a number, or else over one token. Only whole names show
// that "Feb 27" is part of a date in "12-Feb 27", and is a month in "W12-Feb 27" or "18:00 Feb 27".
fn skip_name(edit tokens: Tokens, market: Market, today: Int) {
  from = tokens.position

  // A name that goes wrong is reported when the request is read.
  _ = (read_period_name(edit tokens, today) is not none
    or (tokens.peek() == "24" and read_clock(edit tokens, 24) is not none)
    or read_clock_times(edit tokens) is not none
    or read_block(edit tokens, market.calendar.blocks) is not none) catch _ {}

  if tokens.position == from { tokens.skip() }
}
