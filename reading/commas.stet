// Refuses a comma that makes a list, but might have been meant to narrow.

import ./groups { Group }
import ./phrases { Phrase }
import ./spans { Span, has_period, place }
import /core/days { Days, Weekday, weekday_of }
import /core/problem { Problem, invalid_request }
import /core/timeline { DayStart }

// Fails if the words after a comma could narrow the phrase before it, as in "Q1 weekdays, peak".
pub fn check_comma_between(earlier: Phrase, later: Phrase) {
  // Without its comma, "Fri 18:00 to Mon 06:00 peak, Feb" would be in every week of February.
  follows_weekly_spell = not earlier.periods.is_empty() and not has_period(earlier.periods)
  if not (later.periods.is_empty() or follows_weekly_spell) { return }

  (before, after) = (earlier.narrowing, later.narrowing)
  repeats_a_kind = (after.has_days() and before.has_days())
    or (after.weekly.size > 0 and (before.weekly + earlier.periods).any(Span.is_weekly_spell))
    or (after.loads.size > 0 and before.loads.size > 0)
    or (after.times.size > 0 and before.times.size > 0)
  if not repeats_a_kind { fail unclear_comma(earlier.text, later.text) }
}

// A weekday can continue a list of periods, as in "next Wed, Thu". Fails if the periods before its
// comma have such a day, as in "next week, Mon-Fri", since it could narrow them instead.
pub fn check_weekday_commas(list: Group, today: Int, day_start: DayStart) {
  if not list.has_span(is_weekday) { return }
  spans = list.spans()
  placed = place(spans, today)
  periods = List.filled_by(spans.size, at => spans[at].period(placed[at]))
  check_commas(list, spans, placed, day_start, is_weekday, (at, _, others) => {
    run = try spans[at].whole_weekdays()

    // Both readings of "12 Feb, Friday" give the same day.
    if periods[at] == periods[at - 1] { return none }
    for weekday, earlier in others {
      if run.has(weekday) { return earlier }
    }

    none
  })
}

fn is_weekday(span: Span) -> Bool { span.whole_weekdays() is not none }

// Fails if a comma is between a weekly spell and something else that has one of its weekdays, as in
// "Feb, Fri 18:00 to Mon 06:00" or "Fri 18:00 to Mon 06:00, Sat", since one could narrow the other.
pub fn check_spell_commas(list: Group, today: Int, day_start: DayStart) {
  if not list.has_span(Span.is_weekly_spell) { return }
  spans = list.spans()
  placed = place(spans, today)
  check_commas(list, spans, placed, day_start, Span.is_weekly_spell, (_, week, others) => {
    for day in week.first..=week.last {
      if others.get(weekday_of(day)) is some(earlier) { return earlier }
    }

    none
  })
}

// Steps through a list whose members are of two sorts. If a lone comma came at the last change of
// sort, `narrowed` says which earlier member this one could narrow. It's given the member's
// position, up to a week of its days, and the position of the other sort's latest member on each
// weekday.
fn check_commas(
  list: Group,
  spans: [Span],
  placed: [Days],
  day_start: DayStart,
  sort_of: fn(Span) -> Bool,
  narrowed: fn(Int, Days, Map<Weekday, Int>) -> Int?,
) {
  var latest = [Map<Weekday, Int>(), Map<Weekday, Int>()], is_after_comma = false
  for at, span in spans {
    sort = sort_of(span)
    if at > 0 and sort != sort_of(spans[at - 1]) {
      is_after_comma = list.items[at].follows_lone_comma
    }

    days = span.period(placed[at]).delivery_days(day_start)
    week = Days { first: days.first, last: min(days.last, days.first + 6) }
    if is_after_comma and narrowed(at, week, latest[Int(not sort)]) is some(earlier) {
      fail unclear_comma(spans[earlier].text, span.text)
    }

    for day in week.first..=week.last { latest[Int(sort)][weekday_of(day)] = at }
  }
}

fn unclear_comma(earlier: Str, later: Str) -> Problem {
  invalid_request(
    "it's unclear whether '{later}' narrows '{earlier}'. Drop the comma to narrow, or write 'and' "
      + "to have both"
  )
}
