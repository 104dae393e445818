// Places the parts that come after "ex", within the periods that are included.

import ./labels { check_label, check_listed_label, labeled_count }
import ./nights { check_not_only_days }
import ./parts { Part }
import ./reach { check_dates_known }
import ./request { without_mislabeled }
import ./sharing { check_shared_periods }
import ./spans { Span, place }
import ./spells { are_uncut, check_times, weekly_spells }
import /core/days { Days, Weekday }
import /core/market { Market, Window }
import /core/period { Period, with_margin }
import /core/problem { invalid_request }
import /core/selection { Selection }
import /core/timeline { DayStart }

pub fn exclusion(market: Market, today: Int, part: Part, included: [Selection]) -> Selection {
  claim if succeeds { result.shape == part.narrowing.shape() }
  claim if succeeds {
    are_uncut(market, part.narrowing.weekly, result.weekly, result.periods)
  }

  whole = periods_of(included)
  has_nights = whole.any(period => period is :nights(_, _))
  if has_nights { check_not_only_days(part) }

  // "Q1 ex Feb peak" may be the peak of January and March, or all of Q1 but February's peak.
  group_count = part.narrowing.kind_count() + Int(not part.members.is_empty())
  names_hours =
    has_nights or included.any(each => each.shape.loads.size + each.shape.times.size > 0)
  if group_count > 1 and not names_hours {
    fail invalid_request(
      "it's unclear whether all of '{part.text}' is excluded. If so, write 'base' before 'ex', "
        + "and if not, move the rest there"
    )
  }

  (periods, labels): (List<Period>, List<Weekday?>) = if part.members.is_empty() {
    (
      whole.map(
        period => everywhere_in(period, part.narrowing.overnight(), market.timeline.day_start)
      ),
      [],
    )
  } else {
    excluded_periods(market, today, part, whole)
  }

  weekly = weekly_spells(market, part.narrowing.weekly, periods)
  check_shared_periods(part, periods, is_excluded: true)
  selection = Selection { periods, shape: part.narrowing.shape(), weekly }
  check_dates_known(market, selection, whole)
  without_mislabeled(selection, labels)
}

pub fn periods_of(selections: [Selection]) -> List<Period> {
  selections.flat_map(selection => selection.periods)
}

// An exclusion with no period applies to every hour that's included, even in a night that runs past
// its period's end, and to every night that has such an hour.
fn everywhere_in(period: Period, overnight: Window?, day_start: DayStart) -> Period {
  if overnight is some(night) {
    return :nights(with_margin(period.delivery_days(day_start)), night)
  }

  if period is :nights(_, _) { :spell(period.on_clock(day_start)) } else { period }
}

// Returns the periods, and for each of them any weekday that was written before its date.
fn excluded_periods(
  market: Market,
  today: Int,
  part: Part,
  whole: [Period],
) -> (List<Period>, List<Weekday?>) {
  found = place_excluded(market, today, part, whole)
  var periods = List<Period>(), labels = List<Weekday?>()
  for at, span in part.members.own() {
    own = found[part.members.first + at]
    check_listed_label(part.members, at, own)
    for days in own {
      check_times(market, span, days, span.is_weekly_spell())
      periods.push(span.period(days))
      labels.push(span.label)
    }
  }

  check_label(part, found[..labeled_count(part)].flat_map(each => each))
  (periods, labels)
}

pub fn place_excluded(market: Market, today: Int, part: Part, whole: [Period]) -> List<List<Days>> {
  place_exclusions(
    part.members.list,
    (part.members.first, part.members.end),
    today,
    whole,
    market.timeline.day_start,
  )
}

// Returns the days that each span in a list of exclusions takes out of `periods`. If the list has
// no year, a span is taken out each time that it comes round, so "Cal-27 to Cal-28 ex Aug" has no
// August. So is a weekday in any list, since no year says which one is meant. The spans outside
// `bounds` have other narrowing words, which may decide whether they're in `periods`.
fn place_exclusions(
  spans: [Span],
  bounds: (Int, Int),
  today: Int,
  periods: [Period],
  day_start: DayStart,
) -> List<List<Days>> {
  has_year = spans.any(span => span.has_year())
  dated = if has_year { place(spans, today) } else { [] }
  var excluded = List<List<Days>>(), follows_less_than_a_week = false
  for at, span in spans {
    is_weekday = span.weekdays_spanned() is not none
    found: List<Days> = if has_year and not is_weekday {
      [dated[at]]
    } else if span.is_floating() {
      periods.flat_map(period => span.occurrences_in(period, day_start))
    } else {
      place([span], today)
    }

    // The writer meant something else, as in "Q1 peak ex Feb, Q2 base".
    if bounds.0 <= at < bounds.1
        and not span.is_weekly_spell()
        and not found.any(
          days => periods.any(period => span.period(days).overlaps(period, day_start))
        ) {
      fail invalid_request("'{span.text}' isn't in the period that it's excluded from")
    }

    // The Thursday of "Q1 ex next Wed and Thu" may be just the next day.
    if not is_weekday {
      follows_less_than_a_week = found.any(days => days.is_less_than_a_week())
    } else if follows_less_than_a_week and found.any(days => days != found[0]) {
      fail invalid_request(
        "it's unclear whether '{span.text}' is excluded once or in every week. Either write its date, "
          + "or give it an 'ex' of its own"
      )
    }

    excluded.push(found)
  }

  excluded
}
