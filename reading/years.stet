// Refuses a whole year that may only be there to place another period.

import ./parts { Part }
import ./period_names { PeriodName }
import ./spans { Span }
import /core/problem { invalid_request }

// The 2028 of "Q1 2027 and 2028" or "Q1 peak, 2028" may only be there to place Q1.
pub fn check_bare_years(list: [Part]) {
  if list.all(has_only_whole_years) { return }
  for part in list {
    span = part.members.own().first_where(each => each.has_bare_year()) else continue
    fail invalid_request(
      "it's unclear whether '{span.text}' names a whole year. If so, write that year like 'Cal-28', "
        + "and if not, give each period its own year"
    )
  }
}

fn has_only_whole_years(part: Part) -> Bool {
  not part.members.is_empty() and part.members.own().all(span => span.is_whole_years())
}

// The year of "Q3, this year" or "next year Q1" may only be there to place the quarter. The two
// spans were written in this order, with no "and" between them.
pub fn check_year_beside(earlier: Span, later: Span) {
  (year, period) = if earlier.ends_with_year and lacks_year(later, later.from) {
    (earlier.text, later.text)
  } else if later.begins_with_year and lacks_year(earlier, earlier.to) {
    (later.text, earlier.text)
  } else {
    return
  }

  fail invalid_request(
    "it's unclear whether '{year}' only says which year '{period}' is in. If so, write the year's "
      + "number, as in 'Q3 2027', and if not, write 'and' to have both"
  )
}

// Returns true if that end of the span is like "Q3" or "12 Feb", and the other gives it no year.
fn lacks_year(span: Span, end: PeriodName) -> Bool {
  end is :floating(named)
    and named is not :weekdays(_)
    and not span.has_year()
    and not span.is_spell()
}
