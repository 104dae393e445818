// Reads a run of words such as "Jan and Feb peak, Mar weekday nights" into phrases.
//
// Words side by side narrow one another. A comma or "and" between words of one kind offers
// alternatives, and between words of different kinds it begins another phrase. A comma that might
// have been meant to narrow is refused.

import ./nights { read_overnight, read_relative_night }
import ./shape_names { read_block, read_clock_times, read_day_kind, read_load }
import ./sharing { shares_period_of }
import ./spans { Span, place }
import ./spells { may_begin_date, read_span_or_spell }
import ./tokens { Tokens }
import ./years { check_year_beside }
import /core/days { Days, Weekday, WeekdayRun, day_text, weekday_of }
import /core/market { Block, Market, Window }
import /core/problem { Problem, invalid_request }
import /core/selection { DayKind, Load, Shape, Times, knows_day_kind, knows_load, knows_shape }
import /core/timeline { DayStart }

pub data Phrase {
  text: Text = "",
  start: Int = 0,  // The position of its first token, which any parts that it's split into share.
  spans: List<Span> = [],
  shape: Shape = Shape {},

  // The calendar's night, if one of its times of day is "overnight".
  overnight: Window? = none,

  // The same for the singular "night", until its days show whether it's "overnight" or "nights".
  undecided_night: Window? = none,

  // "Friday" and "weekend" narrow a period if there is one, and otherwise are the period.
  bare_weekdays: List<Span> = [],

  // Spells such as "Fri 18:00 to Mon 06:00" that narrow its spans, and weekdays listed with them.
  weekly: List<Span> = [],

  // A plain "weekend" that narrows weekly spells with no period, and may have been meant as theirs.
  plain_weekend: Span? = none,

  possible_label: PossibleLabel? = none,

  // Its spans were written in an earlier phrase, as in "Q1 nights and weekends".
  shares_spans: Bool = false,

  // It's listed after a load or a time of day that has those same spans.
  follows_load_or_times: Bool = false,

  // Its first or its last words, as they were written, are a period or a weekday, but not a spell.
  begins_with_days: Bool = false,
  ends_with_days: Bool = false,

  // The kinds of its words, as they were written. Weekly spells that are its spans count as
  // periods.
  order: List<Kind> = [],

  // The rest of its spans' list, if it's only a part of what was written. These help to place them.
  listed_before: List<Span> = [],
  listed_after: List<Span> = [],
}

// Weekdays that come straight before a phrase's first date, and may only say which days are meant,
// as in "Mon 11-15 Jan" or "Sat and Sun 10 Jan". `text` runs from them to the end of the periods.
pub data PossibleLabel { text: Text, weekdays: WeekdayRun }

type Term =
  | span(Span)
  | days(DayKind)
  | load(Load)
  | times(Times)
  | overnight(Window)
  | undecided_night(Window)

pub table Kind | noun: Str {
  period       | "period"
  weekday      | "kind of day"
  days         | "kind of day"
  weekly       | "spell"
  load         | "load"
  times        | "time of day"
}

// Alternatives of one kind, such as "Jan and Feb". `start` and `end` are positions of tokens.
type Group { kind: Kind, items: List<Item>, start: Int, end: Int }

type Item {
  term: Term,
  is_plural: Bool,  // It's a kind of day such as "weekends" or "Mondays", but not "Thurs".

  // A lone comma has no "and" or "&" beside it, and isn't among exclusions.
  follows_lone_comma: Bool,

  // A tight comma has no space beside it either, as in a product's name, and may be anywhere.
  follows_tight_comma: Bool,
}

fn Group.last_term(self) -> read Term { @items[@items.size - 1].term }

fn Term.kind(self) -> Kind {
  match self {
    :span(span) if span.is_weekly_spell() => :weekly
    :span(span) => if span.whole_weekdays() is none { :period } else { :weekday }
    :days(_) => :days
    :load(_) => :load
    :times(_) | :overnight(_) | :undecided_night(_) => :times
  }
}

fn Term.is_whole_days(self) -> Bool { self is :span(span) and not span.is_spell() }

spec fn knows_term(market: Market, term: Term) -> Bool {
  match term {
    :days(kind) => knows_day_kind(market, kind)
    :load(load) => knows_load(market, load)
    :span(_) | :times(_) | :overnight(_) | :undecided_night(_) => true
  }
}

spec fn knows_group(market: Market, group: Group) -> Bool {
  every item in group.items { knows_term(market, item.term) }
}

// Returns a group's kind once a term has joined it, or none if the term can't.
table joined(group: Kind, term: Kind) -> Kind? {
  :period             | :period or :weekday or :weekly => :period
  :weekly             | :period                        => :period
  :weekday            | :weekday                       => :weekday
  :weekday or :weekly | :weekday or :weekly            => :weekly
  :weekday or :days   | :weekday or :days              => :days
  :load               | :load                          => :load
  :times              | :times                         => :times
  _                   | _                              => none
}

pub const fillers: [Str; 6] = ["the", "in", "on", "for", "during", "hours"]
pub const joiners: [Str; 3] = [",", "and", "&"]

// Reads one phrase or more, and stops at the first token that can't continue them.
pub fn read_phrases(
  edit tokens: Tokens,
  market: Market,
  today: Int,
  are_excluded: Bool = false,
) -> List<Phrase> {
  claim if succeeds {
    every phrase in result { knows_shape(market, phrase.shape) }
  }

  day_start = market.timeline.day_start
  var phrases = List<Phrase>(), groups = List<Group>()
  loop {
    invariant every phrase in phrases { knows_shape(market, phrase.shape) }
    invariant every each in groups { knows_group(market, each) }

    var is_joined = false, has_and = false, has_space = false
    while not groups.is_empty() and joiners.has(tokens.peek()) {
      is_joined = true
      if tokens.peek() != "," { has_and = true }
      if not (tokens.is_attached(0) and tokens.is_attached(1)) { has_space = true }
      tokens.skip()
    }

    while tokens.accept(fillers) {}

    start = tokens.position
    term = read_term(edit tokens, market, today) else {
      if is_joined or groups.is_empty() { fail tokens.expected("a period or a kind of hour") }
      break
    }

    end = tokens.position
    is_plural = term is :days(_) and tokens.peek(-1).ends_with("s")

    // Other fillers lead up to a term, but "hours" trails one, and so a joiner may follow it.
    if term.kind() != :period {
      while tokens.accept(["hours"]) {}
    }

    if is_joined and not has_and { groups[groups.size - 1].check_year_before(term) }

    var group = Group { kind: term.kind(), items: [], start, end }
    if is_joined {
      // A weekly spell only begins a list of periods if it has none to narrow.
      last = groups[groups.size - 1].kind
      narrows_period = last == :weekly
        and term.kind() == :period
        and (groups.any(each => each.kind == :period) or phrases.last()?.has_period() == true)
      if not narrows_period and joined(last, term.kind()) is some(kind) {
        group = Group { ..groups.remove(groups.size - 1), kind }
      } else {
        phrases.push(phrase_of(tokens, replace(edit groups, []), phrases.last(), today, day_start))
      }
    }

    group.items.push(Item {
      term,
      is_plural,
      follows_lone_comma: is_joined and not has_and and not are_excluded,
      follows_tight_comma: is_joined and not has_and and not has_space,
    })

    group.end = end
    groups.push(group)
  }

  phrases.push(phrase_of(tokens, groups, phrases.last(), today, day_start))
  phrases
}

fn read_term(edit tokens: Tokens, market: Market, today: Int) -> Term? {
  claim if succeeds and result is some(term) { knows_term(market, term) }

  if read_relative_night(edit tokens, market, ["last", "night"], today - 1) is some(span) {
    return :span(span)
  }

  if read_reserved_term(edit tokens, market, today) is some(term) { return term }

  start = tokens.position
  if read_block(edit tokens, market.calendar.blocks) is some(window) {
    is_night = tokens.position == start + 1 and tokens.peek(-1) == "night"
    return if is_night { :undecided_night(window) } else { :times(:window(window)) }
  }

  // A calendar may have blocks with these names, which come first.
  if read_overnight(edit tokens, market) is some(night) { return :overnight(night) }
  :span(try read_relative_night(edit tokens, market, ["tonight"], today))
}

// Reads a term that no block's name may begin with.
fn read_reserved_term(edit tokens: Tokens, market: Market, today: Int) -> Term? {
  claim if succeeds and result is some(term) { knows_term(market, term) }

  blocks = market.calendar.blocks
  if read_span_or_spell(edit tokens, blocks, today) is some(span) {
    return :span(read_labeled_date(edit tokens, span, blocks, today) else span)
  }

  if read_day_kind(edit tokens, market) is some(kind) { return :days(kind) }
  if read_load(edit tokens, market) is some(load) { return :load(load) }
  :times(try read_clock_times(edit tokens))
}

// Reads the date of "Fri 12 Feb", if `before` is one weekday and a single date comes next. The two
// are one term, so the weekday can't join or narrow anything else.
fn read_labeled_date(edit tokens: Tokens, before: Span, blocks: [Block], today: Int) -> Span? {
  weekday = try before.one_weekday()
  start = tokens.position
  while tokens.accept(fillers) {}
  if may_begin_date(tokens)
      and read_span_or_spell(edit tokens, blocks, today) is some(date)
      and date.from.is_date()
      and date.is_one_day(today) {
    return Span { ..date, label: weekday }
  }

  tokens.position = start
  none
}

// Returns true if `text` begins as a period or a kind of hour does in any market.
pub fn begins_with_term(text: Str, market: Market) -> Bool {
  var tokens = Tokens(text)

  // A failure means that a term began and then went wrong, as in "next best".
  (read_reserved_term(edit tokens, market, market.timeline.days.first) is not none) catch _ { true }
}

fn phrase_of(
  tokens: Tokens,
  groups: [Group],
  previous: Phrase?,
  today: Int,
  day_start: DayStart,
) -> Phrase {
  claim if succeeds {
    every load in result.shape.loads { has_term(groups, :load(load)) }
  }

  claim if succeeds {
    every kind in result.shape.days { kind is :weekdays(_) or has_term(groups, :days(kind)) }
  }

  start = groups[0].start
  last = groups[groups.size - 1]
  var phrase = Phrase {
    text: tokens.text_between(start, last.end),
    start,
    begins_with_days: groups[0].items[0].term.is_whole_days(),
    ends_with_days: last.last_term().is_whole_days(),
  }

  for at, group in groups {
    if groups[..at].first_where(other => other.kind.noun == group.kind.noun) is some(other) {
      other.check_year_before(group.items[0].term)
      first = tokens.text_between(other.start, other.end)
      second = tokens.text_between(group.start, group.end)
      fail invalid_request(
        "'{second}' is a second {group.kind.noun} after '{first}'. Join them with 'and'"
      )
    }

    phrase.order.push(group.kind)
    for item in group.items { phrase.add(item.term, group.kind) }
    if group.kind == :period and not (phrase.shape.days.is_empty() and phrase.weekly.is_empty()) {
      check_no_weekday_listed(phrase.spans)
      if phrase.spans[0].from.is_date() {
        phrase.possible_label = groups[at - 1].as_label(tokens, group.end)
      }
    }

    if group.kind == :weekly
        and not phrase.shape.days.is_empty()
        and not phrase.weekly.all(span => span.is_weekly_spell()) {
      check_no_weekday_listed(phrase.weekly)
    }

    if group.kind == :period {
      check_listed_spells(group.items, phrase.spans, today, day_start)
    }

    if group.kind == :weekly {
      check_listed_spells(group.items, phrase.weekly, today, day_start)
    }
  }

  check_labels_alone(tokens, groups, phrase.spans)
  if phrase.shape.days.is_empty()
      and groups.first_where(group => group.kind == :period) is some(periods) {
    check_listed_weekdays(periods.items, phrase.spans, today, day_start)
  }

  if previous is some(earlier) {
    if groups[0].items[0].follows_lone_comma and phrase.could_narrow(earlier) {
      fail unclear_comma(earlier.text, phrase.text)
    }

    if earlier.label_with(tokens, groups[0]) is some(label) { phrase.possible_label = label }
    phrase.shares_spans = shares_period_of(phrase, earlier)
    if phrase.shares_spans {
      phrase.spans = earlier.spans
      phrase.follows_load_or_times = earlier.has_load_or_times() or earlier.follows_load_or_times
    }
  }

  // With no period to narrow, weekly spells are the periods.
  if phrase.spans.is_empty() and phrase.order.find(:weekly) is some(at) {
    swap(edit phrase.spans, edit phrase.weekly)
    phrase.order[at] = :period
    phrase.plain_weekend = plain_weekend(groups, at)
  }

  check_narrowed_lists(tokens, groups)
  phrase
}

fn Group.check_year_before(self, term: Term) {
  if (@last_term(), term) is (:span(earlier), :span(later)) { check_year_beside(earlier, later) }
}

// Returns a plain "weekend" that "this" would make the period of the spells in `groups[spells_at]`.
// It would begin a list of periods then, which only plain weekdays can continue.
fn plain_weekend(groups: [Group], spells_at: Int) -> Span? {
  at = try groups.find_where(group => group.kind is :weekday | :days)
  items = groups[at].items
  outward = if at > spells_at { copy items[..1] } else { items.reversed() }
  for item in outward {
    :span(span) = item.term else break
    if span.is_plain_weekend() { return span }
  }

  none
}

spec fn has_term(groups: [Group], term: Term) -> Bool {
  any group in groups {
    any item in group.items { item.term == term }
  }
}

fn Phrase.could_narrow(self, earlier: Phrase) -> Bool {
  // Without its comma, "Fri 18:00 to Mon 06:00 peak, Feb" would be in every week of February.
  follows_weekly_spell = not earlier.spans.is_empty() and not earlier.has_period()
  (@spans.is_empty() or follows_weekly_spell)
    and (@shape.days.is_empty() or earlier.shape.days.is_empty())
    and (@weekly.is_empty()
      or not (earlier.weekly + earlier.spans).any(span => span.is_weekly_spell()))
    and (@shape.loads.is_empty() or earlier.shape.loads.is_empty())
    and not (@has_times() and earlier.has_times())
}

// The last words of "weekends and weekday nights" or "peak and offpeak weekends" may have been
// meant to narrow only the list's last item.
fn check_narrowed_lists(tokens: Tokens, groups: [Group]) {
  for at, group in groups {
    advice = group.advice_if_unclear() else continue
    later = groups[at + 1..].first_where(each => each.kind != :period) else continue
    fail invalid_request(
      "it's unclear whether '{tokens.text_between(later.start, later.end)}' narrows all of "
        + "'{tokens.text_between(group.start, group.end)}'. If so, {advice}, and if not, write each "
        + "part by itself, after a '+' to add it or an 'ex' to take it out"
    )
  }
}

// Returns how to have the whole list narrowed, or none if words after it can only do that.
fn Group.advice_if_unclear(self) -> Str? {
  match @kind {
    :days
      if @items.any(item => item.is_plural)
        and not @items[@items.size - 1].is_plural
        and not @items[1..].all(item => item.follows_tight_comma) => "end the list with a plural"
    :load if @items.any(item => item.term != @items[0].term) => "put the loads last"
    else => none
  }
}

// These periods follow a kind of day or a weekly spell. As one of them, the Saturday of "weekdays
// next week and Saturday" would be narrowed to nothing.
fn check_no_weekday_listed(spans: [Span]) {
  span = spans[1..].first_where(each => each.weekdays_spanned() is not none) else return
  fail invalid_request(
    "it's unclear whether '{span.text}' is another period or another kind of day. Write its date "
      + "to add it, or put '{spans[0].text}' first to narrow that by both"
  )
}

// A weekday can continue a list of periods, as in "next Wed, Thu". Fails if the periods before its
// comma have such a day, as in "next week, Mon-Fri", since it could narrow them instead.
fn check_listed_weekdays(items: [Item], spans: [Span], today: Int, day_start: DayStart) {
  require items.size == spans.size

  if spans.all(span => span.whole_weekdays() is none) { return }
  placed = place(spans, today)
  periods = List.filled_by(spans.size, at => spans[at].period(placed[at]))
  var period_with = Map<Weekday, Int>(), is_after_comma = false
  for at, period in periods {
    run = spans[at].whole_weekdays() else {
      days = period.delivery_days(day_start)
      for day in days.first..=min(days.last, days.first + 6) { period_with[weekday_of(day)] = at }
      is_after_comma = items.get(at + 1)?.follows_lone_comma == true
      continue
    }

    // Both readings of "12 Feb, Friday" give the same day.
    if not is_after_comma or period == periods[at - 1] { continue }
    for weekday, earlier in period_with {
      if run.has(weekday) { fail unclear_comma(spans[earlier].text, spans[at].text) }
    }
  }
}

// Fails if a comma is between a weekly spell and something else that has one of its weekdays, as in
// "Feb, Fri 18:00 to Mon 06:00" or "Fri 18:00 to Mon 06:00, Sat", since one could narrow the other.
fn check_listed_spells(items: [Item], spans: [Span], today: Int, day_start: DayStart) {
  require items.size == spans.size

  if not spans.any(span => span.is_weekly_spell()) { return }

  // It has the latest weekly spell on each weekday, and the latest of the other spans.
  var latest = Map<(Bool, Weekday), Int>(), is_after_comma = false
  for at, placed in place(spans, today) {
    is_spell = spans[at].is_weekly_spell()
    if at > 0 and is_spell != spans[at - 1].is_weekly_spell() {
      is_after_comma = items[at].follows_lone_comma
    }

    days = spans[at].period(placed).delivery_days(day_start)
    for day in days.first..=min(days.last, days.first + 6) {
      if is_after_comma and latest.get((not is_spell, weekday_of(day))) is some(earlier) {
        fail unclear_comma(spans[earlier].text, spans[at].text)
      }

      latest[(is_spell, weekday_of(day))] = at
    }
  }
}

// The Saturday of "Sat Sun 10 Jan" would narrow that date to nothing.
fn check_labels_alone(tokens: Tokens, groups: [Group], spans: [Span]) {
  date = spans.first_where(span => span.label is not none) else return
  days = groups.first_where(group => group.kind is :weekday | :days) else return
  fail invalid_request(
    "'{tokens.text_between(days.start, days.end)}' is a second kind of day beside the weekday of "
      + "'{date.text}'. Join them with 'and'"
  )
}

// The group comes straight before periods that begin with a date, and end at the position `end`.
// After other kinds of day, as in "holidays and Mon 27-31 Dec", only its last weekday counts.
fn Group.as_label(self, tokens: Tokens, end: Int) -> PossibleLabel? {
  :span(last) = @last_term() else return none
  weekdays = if @kind == :weekday and @items[0].term is :span(first) {
    WeekdayRun { first: (try first.whole_weekdays()).first, last: (try last.whole_weekdays()).last }
  } else {
    weekday = try last.one_weekday()
    WeekdayRun { first: weekday, last: weekday }
  }

  PossibleLabel { text: tokens.text_between(@start, end), weekdays }
}

// The Saturday of "Sat and Sun 10 Jan" is a phrase by itself, but may go with the `later` date's
// own weekday.
fn Phrase.label_with(self, tokens: Tokens, later: Group) -> PossibleLabel? {
  :span(date) = later.items[0].term else return none
  last = try date.label
  if not @spans.is_empty() or @order.last() != :weekday { return none }
  weekdays = WeekdayRun { first: (try @bare_weekdays[0].whole_weekdays()).first, last }
  PossibleLabel { text: tokens.text_between(@start, later.end), weekdays }
}

// Returns how many members of its list, from the first, are narrowed by what may be a label.
pub fn Phrase.labeled(self) -> Int {
  if @possible_label is none or not @listed_before.is_empty() { return 0 }
  @spans.size + (if @spans[0].is_spell() { @listed_after.size } else { 0 })
}

// Fails if the phrase's weekdays would drop days that a label leaves in, as they would in
// "Mon 11 Jan - 15 Jan" or "Mon to Fri 15 Jan". `periods` has the days of the labeled spans.
pub fn Phrase.check_label(self, periods: [Days]) {
  if periods.is_empty() { return }
  label = @possible_label else return
  ends = [label.weekdays.first, label.weekdays.last]
  weekday = weekday_of(periods[0].first)
  if not ends.has(weekday) { return }

  is_one_weekday = ends[0] == ends[1]
  is_one_date = @spans.size + @listed_after.size == 1 and @spans[0].from == @spans[0].to
  has_other_days = periods.any(days => days.last > days.first or weekday_of(days.first) != weekday)
  drops_days = if is_one_date { not is_one_weekday } else { is_one_weekday and has_other_days }
  if drops_days {
    fail invalid_request(
      "it's unclear whether the weekday in '{label.text}' narrows it or only says what day a date "
        + "is. Write just the dates to have them all, or put the weekday after them to narrow"
    )
  }
}

// Fails if a date that follows another period has the wrong weekday, as when its list's order puts
// it in the next year. `found` has each place where the span at `at` was found.
pub fn Phrase.check_listed_label(self, at: Int, found: [Days]) {
  span = @spans[at]
  weekday = span.label else return
  if found.any(days => weekday_of(days.first) == weekday) { return }
  if (@listed_before + @spans[..at]).all(each => each.weekdays_spanned() is not none) { return }
  fail invalid_request(
    "the weekday before '{span.text}' isn't that of {day_text(found[0].first)}. Correct it, or give "
      + "the date its year"
  )
}

fn unclear_comma(earlier: Str, later: Str) -> Problem {
  invalid_request(
    "it's unclear whether '{later}' narrows '{earlier}'. Drop the comma to narrow, or write 'and' "
      + "to have both"
  )
}

fn Phrase.add(edit self, term: Term, kind: Kind) {
  match term {
    :span(span) if kind == :weekly => @weekly.push(span)
    :span(span) => if kind != :period and span.whole_weekdays() is some(run) {
      @shape.days.push(:weekdays(run))
      if kind == :weekday { @bare_weekdays.push(span) }
    } else {
      @spans.push(span)
    }
    :days(days) => @shape.days.push(days)
    :load(load) => @shape.loads.push(load)
    :times(times) => @shape.times.push(times)
    :overnight(night) => @overnight = night
    :undecided_night(night) => @undecided_night = night
  }
}

// Returns the whole list that its spans were written in.
pub fn Phrase.list(self) -> List<Span> { @listed_before + @spans + @listed_after }

// Returns where its spans begin and end in that list.
pub fn Phrase.bounds(self) -> (Int, Int) {
  (@listed_before.size, @listed_before.size + @spans.size)
}

// Returns true if the phrase has a period that isn't only weekdays or a spell between them.
pub fn Phrase.has_period(self) -> Bool { @spans.any(span => span.weekdays_spanned() is none) }

// Returns how many of a kind of day, a weekly spell, a load and a time of day the phrase gives.
pub fn Phrase.narrowings(self) -> Int {
  [@shape.days.size, @weekly.size, @shape.loads.size].count(size => size > 0) + Int(@has_times())
}

fn Phrase.has_times(self) -> Bool {
  not @shape.times.is_empty() or @overnight is not none or @undecided_night is not none
}

pub fn Phrase.has_load_or_times(self) -> Bool { not @shape.loads.is_empty() or @has_times() }

// Returns true if nothing narrows the phrase. Where it has no other period, "Friday" is one.
pub fn Phrase.is_only_periods(self) -> Bool { @narrowings() == Int(@has_weekdays_as_period()) }

// Returns true if it has narrowing words other than "base".
pub fn Phrase.is_narrowed(self) -> Bool {
  has_only_base = not @shape.loads.is_empty() and @shape.loads.all(load => load == :base)
  @narrowings() > Int(@has_weekdays_as_period()) + Int(has_only_base)
}

fn Phrase.has_weekdays_as_period(self) -> Bool {
  @spans.is_empty() and not @bare_weekdays.is_empty()
}
