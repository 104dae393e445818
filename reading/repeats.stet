// Refuses a period with "next" that only repeats the one before it.

import ./parts { Part }
import ./spans { Span, at_or_before }
import /core/days { Days }
import /core/problem { Problem, invalid_request }

// On a Wednesday, "this weekend and next weekend" would be one weekend. `placed` gives the days of
// each span in a part's list.
pub fn check_repeats(list: [Part], placed: fn(Part) -> List<List<Days>> fails Problem) {
  // Most lists have no "next", and needn't be placed again.
  if not list.any(part => part.members.own().any(span => span.begins_with_next)) { return }

  written = list.filter(part => part.sharing == :own and not part.members.is_empty())
  spans = written.flat_map(part => copy part.members.own())
  found = written.flat_map(part => { copy placed(part)[part.members.first..part.members.end] })

  for at in 1..spans.size { check_follows(spans[at], spans[at - 1], found[at - 1]) }
}

// Fails if the span's "next" only repeats `earlier`, or the end of that range. `found` has each
// place where `earlier` was found, which is just one unless it's excluded.
fn check_follows(span: Span, earlier: Span, found: [Days]) {
  if not span.begins_with_next or found.is_empty() { return }
  :relative(next) | :counted(next) = span.from else return
  if found.all(days => days == next or at_or_before(earlier.to, days.last) == next) {
    fail unclear_next(span.text, earlier.text)
  }
}

pub fn unclear_next(later: Str, earlier: Str) -> Problem {
  invalid_request(
    "it's unclear which days '{later}' means, since 'next' only repeats days of '{earlier}' here. "
      + "Write the dates that you mean, or name the period only once"
  )
}
