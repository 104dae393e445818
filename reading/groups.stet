// A phrase's terms as they were written, and the refusals that only depend on those.

import ./commas { check_spell_commas, check_weekday_commas }
import ./labels { check_label_alone }
import ./spans { Span }
import ./terms { Kind, Term, knows_term }
import ./tokens { Tokens }
import ./years { check_year_beside }
import /core/market { Market }
import /core/problem { invalid_request }
import /core/timeline { DayStart }

// Alternatives of one kind, such as "Jan and Feb". `start` and `end` are positions of tokens.
pub data Group { kind: Kind, items: List<Item>, start: Int, end: Int }

pub data Item {
  term: Term,
  is_plural: Bool,  // It's a kind of day such as "weekends" or "Mondays", but not "Thurs".

  // A lone comma has no "and" or "&" beside it, and isn't among exclusions.
  follows_lone_comma: Bool,

  // A tight comma has no space beside it either, as in a product's name, and may be anywhere.
  follows_tight_comma: Bool,
}

pub spec fn knows_group(market: Market, group: Group) -> Bool {
  every item in group.items { knows_term(market, item.term) }
}

pub spec fn has_term(groups: [Group], term: Term) -> Bool {
  any group in groups {
    any item in group.items { item.term == term }
  }
}

// Returns a group's kind once a term has joined it, or none if the term can't.
pub table joined(group: Kind, term: Kind) -> Kind? {
  :period             | :period or :weekday or :weekly => :period
  :weekly             | :period                        => :period
  :weekday            | :weekday                       => :weekday
  :weekday or :weekly | :weekday or :weekly            => :weekly
  :weekday or :days   | :weekday or :days              => :days
  :load               | :load                          => :load
  :times              | :times                         => :times
  _                   | _                              => none
}

pub fn Group.last_term(self) -> read Term { @items[@items.size - 1].term }

pub fn Group.text(self, tokens: Tokens) -> Text { tokens.text_between(@start, @end) }

pub fn Group.spans(self) -> List<Span> {
  @items.filter_map(item => if item.term is :span(span) { span } else { none })
}

pub fn Group.has_span(self, is_match: fn(Span) -> Bool) -> Bool {
  @items.any(item => item.term is :span(span) and is_match(span))
}

pub fn Group.is_kind_of_day(self) -> Bool { @kind is :weekday | :days }

pub fn Group.check_year_before(self, term: Term) {
  if (@last_term(), term) is (:span(earlier), :span(later)) { check_year_beside(earlier, later) }
}

// Fails if one phrase's groups can't all narrow one another, or might have been meant another way.
pub fn check_groups(tokens: Tokens, groups: [Group], today: Int, day_start: DayStart) {
  for at, group in groups {
    earlier = groups[..at]
    check_first_of_its_kind(tokens, group, earlier)
    if group.kind is not :period | :weekly { continue }

    // Weekly spells with no weekday or period among them may follow anything.
    follows_days = earlier.any(each => each.is_kind_of_day() or each.kind == :weekly)
    if follows_days and group.has_span(span => not span.is_weekly_spell()) {
      check_no_weekday_listed(group.spans())
    }

    check_spell_commas(group, today, day_start)
  }

  periods = groups.first_where(group => group.kind == :period) else return
  if groups.first_where(group => group.is_kind_of_day()) is some(days) {
    check_label_alone(tokens, periods, days)
  } else {
    check_weekday_commas(periods, today, day_start)
  }
}

fn check_first_of_its_kind(tokens: Tokens, group: Group, earlier: [Group]) {
  first = earlier.first_where(each => each.kind.noun == group.kind.noun) else return
  first.check_year_before(group.items[0].term)
  fail invalid_request(
    "'{group.text(tokens)}' is a second {group.kind.noun} after '{first.text(tokens)}'. Join them "
      + "with 'and'"
  )
}

// These periods follow a kind of day or a weekly spell. As one of them, the Saturday of "weekdays
// next week and Saturday" would be narrowed to nothing.
fn check_no_weekday_listed(spans: [Span]) {
  span = spans[1..].first_where(each => each.weekdays_spanned() is not none) else return
  fail invalid_request(
    "it's unclear whether '{span.text}' is another period or another kind of day. Write its date "
      + "to add it, or put '{spans[0].text}' first to narrow that by both"
  )
}

// The last words of "weekends and weekday nights" or "peak and offpeak weekends" may have been
// meant to narrow only the list's last item.
pub fn check_narrowed_lists(tokens: Tokens, groups: [Group]) {
  for at, group in groups {
    advice = group.advice_if_unclear() else continue
    later = groups[at + 1..].first_where(each => each.kind != :period) else continue
    fail invalid_request(
      "it's unclear whether '{later.text(tokens)}' narrows all of "
        + "'{group.text(tokens)}'. If so, {advice}, and if not, write each "
        + "part by itself, after a '+' to add it or an 'ex' to take it out"
    )
  }
}

// Returns how to have the whole list narrowed, or none if words after it can only do that.
fn Group.advice_if_unclear(self) -> Str? {
  match @kind {
    :days
      if @items.any(item => item.is_plural)
        and not @items[@items.size - 1].is_plural
        and not @items[1..].all(item => item.follows_tight_comma) => "end the list with a plural"
    :load if @items.any(item => item.term != @items[0].term) => "put the loads last"
    else => none
  }
}
