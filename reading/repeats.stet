// Refuses a period with "next" that only repeats the one before it.

import ./placed { Placed, PlacedPart }
import ./spans { Span, at_or_before }
import /core/problem { Problem, invalid_request }

// On a Wednesday, "this weekend and next weekend" would be one weekend.
pub fn check_repeats(list: [PlacedPart]) {
  // Most lists have no "next", and needn't be copied.
  if not list.any(part => part.members.any(member => member.span.begins_with_next)) { return }

  written = list.filter(part => part.sharing == :own).flat_map(part => part.members)
  for at in 1..written.size { check_follows(written[at].span, written[at - 1]) }
}

// Fails if the span's "next" only repeats `earlier`, or the end of that range, wherever it's found.
fn check_follows(span: Span, earlier: Placed) {
  if not span.begins_with_next or earlier.found.is_empty() { return }
  :relative(next) | :counted(next) = span.from else return
  is_repeat = earlier.found.all(each => {
    each.days == next or at_or_before(earlier.span.to, each.days.last) == next
  })

  if is_repeat { fail unclear_next(span.text, earlier.span.text) }
}

pub fn unclear_next(later: Str, earlier: Str) -> Problem {
  invalid_request(
    "it's unclear which days '{later}' means, since 'next' only repeats days of '{earlier}' here. "
      + "Write the dates that you mean, or name the period only once"
  )
}
