// Reads a whole request, and fixes each of its periods on the market's calendar.

import ./lists { with_whole_spells }
import ./month_first { check_month_first }
import ./nights { check_dates_known, check_not_only_days, with_night_decided, with_whole_nights }
import ./phrases { Phrase, read_phrases }
import ./spans { Span, place, place_exclusions }
import ./spells { are_uncut, check_times, weekly_spells }
import ./sums { Side, check_sum }
import ./tokens { Tokens }
import /core/days { Days, Weekday, weekday_of }
import /core/market { Market, Window }
import /core/period { Period, night_of, with_margin }
import /core/problem { Problem, invalid_request, outside_calendar }
import /core/selection {
  Clause, Selection, Shape, knows_clause, knows_period, knows_selection, knows_shape,
}
import /core/spell { Spell }
import /core/timeline { DayStart }

pub const adding_words: [Str; 3] = ["+", "plus", ";"]
pub const excluding_words: [Str; 5] = ["ex", "excl", "excluding", "except", "without"]

pub fn read_request(market: Market, today: Int, text: Str) -> List<Clause> {
  claim if succeeds {
    every clause in result { knows_clause(market, clause) }
  }

  var tokens = Tokens(text), clauses = List<Clause>(), previous: Side? = none
  check_month_first(tokens, market, today)
  loop {
    start = tokens.position
    (clause, side) = read_clause(edit tokens, market, today)
    if previous is some(left) { check_sum(left, side) }
    previous = side
    has_exclusion = not clause.excluded.is_empty()
    clauses.push(clause)
    if tokens.is_done() { return clauses }

    end = tokens.position
    if not tokens.accept(adding_words) { fail tokens.expected("a word that the market knows") }
    if has_exclusion and peek_only_periods(edit tokens, market, today) is some(periods) {
      check_not_excludable(tokens.text_between(start, end), periods, market, today)
    }
  }
}

// Returns the next clause's words if it's only periods. It leaves the position where it was.
fn peek_only_periods(edit tokens: Tokens, market: Market, today: Int) -> Text? {
  start = tokens.position
  phrases = read_phrases(edit tokens, market, today)
  is_whole_clause = tokens.is_done() or adding_words.has(tokens.peek())
  words = tokens.text_since(start)
  tokens.position = start

  // A date that's written with its weekday is added, if it's by itself.
  if phrases is [only] and only.spans is [date] and date.label is not none { return none }
  if is_whole_clause and phrases.all(phrase => phrase.is_only_periods()) { words } else { none }
}

// The + of "Cal-27 ex Jul+Aug" may have been meant as "and", if the clause can be read that way.
fn check_not_excludable(clause: Str, periods: Str, market: Market, today: Int) {
  var tokens = Tokens("{clause} and {periods}")
  _ = read_clause(edit tokens, market, today) catch _ { return }
  if not tokens.is_done() { return }
  fail invalid_request(
    "it's unclear whether '{periods}' is excluded or added. Write 'and' before it to exclude it, "
      + "or give it a load, as in '{periods} base', to add it"
  )
}

fn read_clause(edit tokens: Tokens, market: Market, today: Int) -> (Clause, Side) {
  claim if succeeds { knows_clause(market, result.0) }

  start = tokens.position
  phrases = read_parts(edit tokens, market, today, are_excluded: false)
  check_bare_years(phrases)
  for phrase in phrases {
    check_as_this_weekend(market, today, phrase)
    if phrase.labeled() > 0 {
      phrase.check_label(place(phrase.list(), today)[..phrase.labeled()])
    }
  }

  has_period = phrases.any(phrase => phrase.has_period())
  included = phrases.map(phrase => inclusion(market, today, phrase, has_period))
  check_repeats(phrases, phrase => place(phrase.list(), today).map(days => [days]))

  var excluded = List<Selection>()
  while tokens.accept(excluding_words) {
    tokens.accept(["."])
    exclusions = read_parts(edit tokens, market, today, are_excluded: true)
    check_bare_years(exclusions)
    for phrase in exclusions { excluded.push(exclusion(market, today, phrase, included)) }
    check_repeats(exclusions, phrase => place_excluded(market, today, phrase, periods_of(included)))
  }

  var kept = List<Selection>()
  for at, selection in take included {
    kept.push(without_mislabeled(selection, phrases[at].spans.map(span => span.label)))
  }

  side = Side(tokens.text_since(start), phrases, has_exclusion: not excluded.is_empty())
  (Clause { included: kept, excluded }, side)
}

// Drops a date such as "Thu 12 Feb" if it isn't a Thursday. This comes after every check, so that
// the rest is read as it is without that weekday. `labels` go with the periods, if there are any.
fn without_mislabeled(take selection: Selection, labels: [Weekday?]) -> Selection {
  claim result.shape == (old selection).shape and result.weekly == (old selection).weekly
  claim every period in result.periods { (old selection).periods.has(period) }

  for at, label in reverse labels {
    weekday = label else continue
    :days(date) | :nights(date, _) = selection.periods[at] else panic("only a date has a label")
    if weekday_of(date.first) != weekday { _ = selection.periods.remove(at) }
  }

  selection
}

// Reads phrases, and splits them until each has one shape for all of its spans.
fn read_parts(edit tokens: Tokens, market: Market, today: Int, are_excluded: Bool) -> List<Phrase> {
  claim if succeeds {
    every part in result { knows_shape(market, part.shape) }
  }

  parts = with_whole_spells(read_phrases(edit tokens, market, today, are_excluded))
  with_whole_nights(with_night_decided(parts, today))
}

// The 2028 of "Q1 2027 and 2028" or "Q1 peak, 2028" may only be there to place Q1.
fn check_bare_years(list: [Phrase]) {
  if list.all(has_only_whole_years) { return }
  for phrase in list {
    span = phrase.spans.first_where(each => each.has_bare_year()) else continue
    fail invalid_request(
      "it's unclear whether '{span.text}' names a whole year. If so, write that year like 'Cal-28', "
        + "and if not, give each period its own year"
    )
  }
}

fn has_only_whole_years(phrase: Phrase) -> Bool {
  not phrase.spans.is_empty() and phrase.spans.all(span => span.is_whole_years())
}

// "weekend Fri 18:00 to Mon 06:00" would lose its Friday and its Monday, so it's refused where
// "this weekend" would be.
fn check_as_this_weekend(market: Market, today: Int, phrase: Phrase) {
  weekend = phrase.plain_weekend else return
  if not phrase.spans.any(span => span.is_spell()) { return }
  as_period = Phrase { spans: [weekend], weekly: phrase.spans }
  _ = inclusion(market, today, as_period, clause_has_period: true)
}

// On a Wednesday, "this weekend and next weekend" would be one weekend. `placed` gives the days of
// each span in a phrase's list.
fn check_repeats(list: [Phrase], placed: fn(Phrase) -> List<List<Days>> fails Problem) {
  // Most lists have no "next", and needn't be placed again.
  if not list.any(phrase => phrase.spans.any(span => span.begins_with_next)) { return }

  written = list.filter(phrase => not phrase.shares_spans and not phrase.spans.is_empty())
  spans = written.flat_map(phrase => phrase.spans)
  found = written.flat_map(phrase => {
    (first, end) = phrase.bounds()
    copy placed(phrase)[first..end]
  })

  for at in 1..spans.size { spans[at].check_follows(spans[at - 1], found[at - 1]) }
}

fn periods_of(selections: [Selection]) -> List<Period> {
  selections.flat_map(selection => selection.periods)
}

fn inclusion(market: Market, today: Int, phrase: Phrase, clause_has_period: Bool) -> Selection {
  spec named = if clause_has_period or phrase.spans.size > 0 {
    phrase.spans
  } else {
    phrase.bare_weekdays
  }

  spec skipped = phrase.listed_before.size

  claim if succeeds
      and place(phrase.listed_before + named + phrase.listed_after, today) returns all {
    are_placed(named, all[skipped..skipped + named.size], result.periods)
  }

  claim if succeeds { result.shape == phrase.shape }
  claim if succeeds {
    are_uncut(market, phrase.weekly, result.weekly, result.periods)
  }

  claim if succeeds {
    every period in result.periods { knows_period(market, period, phrase.shape) }
  }

  // Beside another period, a weekday may only be a label, as it is in "Fri, 12 Feb".
  is_bare = phrase.spans.is_empty() and not clause_has_period
  spans = if is_bare { phrase.bare_weekdays } else { phrase.spans }
  if spans.is_empty() {
    fail invalid_request("'{phrase.text}' needs a period, such as 'Q1' or 'next week'")
  }

  listed = place(phrase.listed_before + spans + phrase.listed_after, today)
  first = phrase.listed_before.size
  placed = listed[first..first + spans.size]
  periods = periods_in_calendar(market, spans, placed, phrase.shape)
  for at, span in spans { check_times(market, span, placed[at]) }
  for at in 0..phrase.spans.size { phrase.check_listed_label(at, [placed[at]]) }
  weekly = weekly_spells(market, phrase.weekly, periods)
  check_shared_periods(phrase, periods, is_excluded: false)
  Selection { periods, shape: phrase.shape, weekly }
}

// Nobody means the Saturdays of tomorrow by "tomorrow night and Saturdays", or only February's
// holidays by "ex Feb nights and holidays".
fn check_shared_periods(phrase: Phrase, periods: [Period], is_excluded: Bool) {
  if not phrase.follows_load_or_times or phrase.shape.days.is_empty() { return }
  if periods.all(period => period.is_less_than_a_week())
      or (is_excluded and phrase.shape.days.has(:holidays)) {
    shared = phrase.spans.map(span => span.text).join(" and ")
    fail invalid_request(
      "it's unclear whether '{phrase.text}' is only meant within '{shared}'. Give it its own period, "
        + "or its own 'ex'"
    )
  }
}

spec fn are_placed(spans: [Span], placed: [Days], periods: [Period]) -> Bool {
  periods.size == placed.size
    and every at, period in periods { spans[at].stands_for(placed[at], period) }
}

// A period that the calendar has only part of is refused, and never cut down to fit.
fn periods_in_calendar(
  market: Market,
  spans: [Span],
  placed: [Days],
  shape: Shape,
) -> List<Period> {
  require spans.size == placed.size
  claim if succeeds {
    are_placed(spans, placed, result)
      and every period in result { knows_period(market, period, shape) }
  }

  // Nothing else is refused, apart from a spell that doesn't end after it begins.
  claim if every span in spans { span.extent == :whole_days } {
    if every days in placed { knows_period(market, :days(days), shape) } {
      succeeds
    } else {
      fails Problem { kind: :outside_calendar, .. }
    }
  }

  var periods = List<Period>()
  for at, span in spans {
    period = span.period(placed[at])
    check_covered(market, span.text, period, shape)
    periods.push(period)
  }

  periods
}

fn check_covered(market: Market, words: Str, period: Period, shape: Shape) {
  claim if knows_period(market, period, shape) {
    succeeds
  } else {
    fails Problem { kind: :outside_calendar, .. }
  }

  match period {
    :days(days) => check_days_covered(market, words, days)
    :spell(spell) => check_spell_covered(market, words, spell)
    :nights(dates, night) => {
      check_days_covered(market, words, dates)
      for date in dates.first..dates.last + 1 {
        if shape.has_day(market, date) { check_spell_covered(market, words, night_of(date, night)) }
      }
    }
  }
}

fn check_days_covered(market: Market, words: Str, days: Days) {
  if market.timeline.days.covers(days) { return }
  fail outside_calendar("'{words}' is {days}, but the calendar covers {market.timeline.days}")
}

fn check_spell_covered(market: Market, words: Str, spell: Spell) {
  timeline = market.timeline
  if timeline.covers(spell) { return }
  whole = Period.days(timeline.days).on_clock(timeline.day_start)
  fail outside_calendar("'{words}' takes in {spell}, but the calendar covers {whole}")
}

fn exclusion(market: Market, today: Int, phrase: Phrase, included: [Selection]) -> Selection {
  claim if succeeds { result.shape == phrase.shape }
  claim if succeeds {
    are_uncut(market, phrase.weekly, result.weekly, result.periods)
  }

  whole = periods_of(included)
  has_nights = whole.any(period => period is :nights(_, _))
  if has_nights { check_not_only_days(phrase) }

  // "Q1 ex Feb peak" may be the peak of January and March, or all of Q1 but February's peak.
  group_count = phrase.narrowings() + Int(not phrase.spans.is_empty())
  names_hours =
    has_nights or included.any(each => each.shape.loads.size + each.shape.times.size > 0)
  if group_count > 1 and not names_hours {
    fail invalid_request(
      "it's unclear whether all of '{phrase.text}' is excluded. If so, write 'base' before 'ex', "
        + "and if not, move the rest there"
    )
  }

  (periods, labels): (List<Period>, List<Weekday?>) = if phrase.spans.is_empty() {
    (whole.map(period => everywhere_in(period, phrase.overnight, market.timeline.day_start)), [])
  } else {
    excluded_periods(market, today, phrase, whole)
  }

  weekly = weekly_spells(market, phrase.weekly, periods)
  check_shared_periods(phrase, periods, is_excluded: true)
  selection = Selection { periods, shape: phrase.shape, weekly }
  check_dates_known(market, selection, whole)
  without_mislabeled(selection, labels)
}

// An exclusion with no period applies to every hour that's included, even in a night that runs past
// its period's end, and to every night that has such an hour.
fn everywhere_in(period: Period, overnight: Window?, day_start: DayStart) -> Period {
  if overnight is some(night) {
    return :nights(with_margin(period.delivery_days(day_start)), night)
  }

  if period is :nights(_, _) { :spell(period.on_clock(day_start)) } else { period }
}

// Returns the periods, and for each of them any weekday that was written before its date.
fn excluded_periods(
  market: Market,
  today: Int,
  phrase: Phrase,
  whole: [Period],
) -> (List<Period>, List<Weekday?>) {
  found = place_excluded(market, today, phrase, whole)
  var periods = List<Period>(), labels = List<Weekday?>()
  for at, span in phrase.spans {
    own = found[phrase.listed_before.size + at]
    phrase.check_listed_label(at, own)
    for days in own {
      check_times(market, span, days, span.is_weekly_spell())
      periods.push(span.period(days))
      labels.push(span.label)
    }
  }

  phrase.check_label(found[..phrase.labeled()].flat_map(each => each))
  (periods, labels)
}

fn place_excluded(market: Market, today: Int, phrase: Phrase, whole: [Period]) -> List<List<Days>> {
  place_exclusions(phrase.list(), phrase.bounds(), today, whole, market.timeline.day_start)
}
