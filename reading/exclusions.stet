// Places the parts that come after "ex", within the periods that are included.

import ./labels { check_listed_label, check_possible_label, has_possible_label, without_mislabeled }
import ./narrowing { knows_words }
import ./nights { check_not_only_days }
import ./parts { Members, Part, parts_of }
import ./phrases { Phrase }
import ./placed { Occurrence, Placed, PlacedPart, periods_of }
import ./reach { check_dates_known }
import ./repeats { check_repeats }
import ./sharing { check_shared_periods }
import ./spans { place }
import ./spells { are_uncut, check_times, weekly_spells }
import ./years { check_bare_years }
import /core/days { Days }
import /core/market { Market, Window }
import /core/period { Period, with_margin }
import /core/problem { invalid_request }
import /core/selection { Selection, knows_shape }
import /core/timeline { DayStart }

// What a clause includes, as its exclusions see it.
type Whole { periods: List<Period>, has_nights: Bool, has_load_or_times: Bool }

fn Whole.new(included: [PlacedPart]) -> Whole {
  periods = included.flat_map(part => periods_of(part.members))
  has_nights = periods.any(period => period is :nights(_, _))
  has_load_or_times = has_nights
    or included.any(part => part.selection.shape.loads.size + part.selection.shape.times.size > 0)
  Whole { periods, has_nights, has_load_or_times }
}

// `phrases` are those of one "ex".
pub fn place_excluded(
  market: Market,
  today: Int,
  take phrases: List<Phrase>,
  included: [PlacedPart],
) -> List<PlacedPart> {
  claim if succeeds and every phrase in old phrases { knows_words(market, phrase.narrowing) } {
    every part in result { knows_shape(market, part.selection.shape) }
  }

  parts = parts_of(phrases, today)
  check_bare_years(parts)
  whole = Whole(included)
  var placed = List<PlacedPart>()
  for part in take parts { placed.push(exclusion(market, today, part, whole)) }
  check_repeats(placed)
  placed
}

fn exclusion(market: Market, today: Int, part: Part, whole: Whole) -> PlacedPart {
  claim if succeeds { result.selection.shape == part.narrowing.shape() }
  claim if succeeds {
    are_uncut(market, part.narrowing.weekly, result.selection.weekly, result.selection.periods)
  }

  if whole.has_nights { check_not_only_days(part) }

  // "Q1 ex Feb peak" may be the peak of January and March, or all of Q1 but February's peak.
  group_count = part.narrowing.kind_count() + Int(not part.members.is_empty())
  if group_count > 1 and not whole.has_load_or_times {
    fail invalid_request(
      "it's unclear whether all of '{part.text}' is excluded. If so, write 'base' before 'ex', "
        + "and if not, move the rest there"
    )
  }

  members = excluded_members(market, today, part, whole.periods)
  periods = if members.is_empty() {
    overnight = part.narrowing.overnight()
    whole.periods.map(period => everywhere_in(period, overnight, market.timeline.day_start))
  } else {
    periods_of(members)
  }

  weekly = weekly_spells(market, part.narrowing.weekly, periods)
  check_shared_periods(part, periods, is_excluded: true)
  named = Selection { periods, shape: part.narrowing.shape(), weekly }
  check_dates_known(market, named, whole.periods)
  selection = without_mislabeled(named, members)
  PlacedPart { sharing: part.sharing, members, selection }
}

fn excluded_members(market: Market, today: Int, part: Part, whole: [Period]) -> List<Placed> {
  listed = part.members
  all = find_excluded(listed, today, whole, market.timeline.day_start)
  var members = List<Placed>()
  members.reserve(listed.own().size)
  for at, span in listed.own() {
    found = listed.own_of(all)[at].map(days => Occurrence { days, period: span.period(days) })
    member = Placed { span, found }
    check_listed_label(member, listed.before(at))
    for each in member.found { check_times(market, span, each.days, span.is_weekly_spell()) }
    members.push(member)
  }

  if has_possible_label(part) { check_possible_label(part, all) }
  members
}

// An exclusion with no period applies to every hour that's included, even in a night that runs past
// its period's end, and to every night that has such an hour.
fn everywhere_in(period: Period, overnight: Window?, day_start: DayStart) -> Period {
  if overnight is some(night) {
    return :nights(with_margin(period.delivery_days(day_start)), night)
  }

  if period is :nights(_, _) { :spell(period.on_clock(day_start)) } else { period }
}

// Returns the days that each span in a list of exclusions takes out of `periods`. If the list has
// no year, a span is taken out each time that it comes round, so "Cal-27 to Cal-28 ex Aug" has no
// August. So is a weekday in any list, since no year says which one is meant. The rest of the
// members' list has other narrowing words, which may decide whether it's in `periods`.
fn find_excluded(
  members: Members,
  today: Int,
  periods: [Period],
  day_start: DayStart,
) -> List<List<Days>> {
  spans = members.list
  has_year = spans.any(span => span.has_year())
  dated = if has_year { place(spans, today) } else { [] }
  var excluded = List<List<Days>>(), follows_less_than_a_week = false
  for at, span in spans {
    is_weekday = span.weekdays_spanned() is not none
    found: List<Days> = if has_year and not is_weekday {
      [dated[at]]
    } else if span.is_floating() {
      periods.flat_map(period => span.occurrences_in(period, day_start))
    } else {
      place([span], today)
    }

    // The writer meant something else, as in "Q1 peak ex Feb, Q2 base".
    if members.first <= at < members.end
        and not span.is_weekly_spell()
        and not found.any(
          days => periods.any(period => span.period(days).overlaps(period, day_start))
        ) {
      fail invalid_request("'{span.text}' isn't in the period that it's excluded from")
    }

    // The Thursday of "Q1 ex next Wed and Thu" may be just the next day.
    if not is_weekday {
      follows_less_than_a_week = found.any(days => days.is_less_than_a_week())
    } else if follows_less_than_a_week and found.any(days => days != found[0]) {
      fail invalid_request(
        "it's unclear whether '{span.text}' is excluded once or in every week. Either write its date, "
          + "or give it an 'ex' of its own"
      )
    }

    excluded.push(found)
  }

  excluded
}
