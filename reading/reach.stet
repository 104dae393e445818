// Refuses a request that needs days or hours which the calendar doesn't reach.

import ./placed { Occurrence, Placed }
import ./spans { Span }
import /core/days { Days, day_text }
import /core/market { Market }
import /core/period { Period, night_of, with_margin }
import /core/problem { Problem, outside_calendar }
import /core/selection { Selection, Shape, knows_period }
import /core/spell { Spell }

// Each span is found just once, as what it stands for on its days.
pub spec fn are_placed(spans: [Span], placed: [Days], members: [Placed]) -> Bool {
  members.size == placed.size and every at, member in members {
    member.span == spans[at]
      and member.found is [only]
      and only.days == placed[at]
      and spans[at].stands_for(placed[at], only.period)
  }
}

pub spec fn knows_members(market: Market, members: [Placed], shape: Shape) -> Bool {
  every member in members {
    every each in member.found { knows_period(market, each.period, shape) }
  }
}

// A period that the calendar has only part of is refused, and never cut down to fit.
pub fn in_calendar(market: Market, spans: [Span], placed: [Days], shape: Shape) -> List<Placed> {
  require spans.size == placed.size
  claim if succeeds {
    are_placed(spans, placed, result) and knows_members(market, result, shape)
  }

  // Nothing else is refused, apart from a spell that doesn't end after it begins.
  claim if every span in spans { span.extent == :whole_days } {
    if every days in placed { knows_period(market, :days(days), shape) } {
      succeeds
    } else {
      fails Problem { kind: :outside_calendar, .. }
    }
  }

  var members = List<Placed>()
  members.reserve(spans.size)
  for at, span in spans {
    period = span.period(placed[at])
    check_covered(market, span.text, period, shape)
    members.push(Placed { span, found: [Occurrence { days: placed[at], period }] })
  }

  members
}

fn check_covered(market: Market, words: Str, period: Period, shape: Shape) {
  claim if knows_period(market, period, shape) {
    succeeds
  } else {
    fails Problem { kind: :outside_calendar, .. }
  }

  match period {
    :days(days) => check_days_covered(market, words, days)
    :spell(spell) => check_spell_covered(market, words, spell)
    :nights(dates, night) => {
      check_days_covered(market, words, dates)
      for date in dates.first..dates.last + 1 {
        if shape.has_day(market, date) { check_spell_covered(market, words, night_of(date, night)) }
      }
    }
  }
}

fn check_days_covered(market: Market, words: Str, days: Days) {
  if market.timeline.days.covers(days) { return }
  fail outside_calendar("'{words}' is {days}, but the calendar covers {market.timeline.days}")
}

fn check_spell_covered(market: Market, words: Str, spell: Spell) {
  timeline = market.timeline
  if timeline.covers(spell) { return }
  whole = Period.days(timeline.days).on_clock(timeline.day_start)
  fail outside_calendar("'{words}' takes in {spell}, but the calendar covers {whole}")
}

// Fails if holidays decide whether a night is taken out of `included`, and the calendar doesn't
// have that night's date.
pub fn check_dates_known(market: Market, exclusion: Selection, included: [Period]) {
  if exclusion.shape.days.all(kind => kind is :weekdays(_)) { return }

  (known, day_start) = (market.timeline.days, market.timeline.day_start)
  near = with_margin(known)
  for period in exclusion.periods {
    :nights(dates, night) = period else continue
    for (first, end) in [(near.first, known.first), (known.last + 1, near.last + 1)] {
      for date in max(first, dates.first)..min(end, dates.last + 1) {
        if included.any(each => each.overlaps(:spell(night_of(date, night)), day_start)) {
          fail outside_calendar(
            "the night of {day_text(date)} runs into the period, but the calendar doesn't say "
              + "whether that date is a holiday. Give the exclusion a period within {known}"
          )
        }
      }
    }
  }
}
