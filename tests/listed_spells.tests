// Spells in lists that have narrowing words.

import ./model/dates { day_in }
import ./model/lists { Listed, Weekly, is_unclear, list_marks, list_words, narrowings }
import ./model/markets { Place, Year, shifted }
import ./model/requests { change_day, starts_where }
import ./model/shapes { Shape }
import ./request_helpers { dated, expect_refused, hours, run, weekly }
import /periods { resolve }

test "tonight and tomorrow morning has all of tonight" {
  request = each(
    "tonight and tomorrow morning",
    "tonight, tomorrow morning",
    "today overnight and tomorrow morning",
    "tomorrow morning and tonight",
  )

  expect hours(request) == run("2027-01-06T22:00:00+01:00", 12)
}

test "words beside whole days leave the list's spells whole" {
  (request, count) = each(
    ("last night, tonight and tomorrow morning", 20),
    ("peak today and tonight", 20),
    ("tonight and Thu and Fri peak", 32),
    ("today peak, tonight and tomorrow morning", 24),
    ("{dated} and 12 Jan peak", 72),
    ("{dated} and Feb weekends", 252),
    ("Feb {weekly} and Wed evening", 256),
    ("Feb base ex {weekly} and Wed evening", 416),
  )

  expect hours(request).size == count
}

test "a list with a whole spell is still placed as one list" {
  expect hours("{weekly} and Thu peak")
    == run("2027-01-08T18:00:00+01:00", 60) + run("2027-01-14T08:00:00+01:00", 12)
}

test "a listed spell is excluded whole" {
  expect hours("this week base ex tonight and tomorrow morning")
    == run("2027-01-04T00:00:00+01:00", 70) + run("2027-01-07T10:00:00+01:00", 86)
}

test "words that might reach past a spell to other days are refused" {
  expect_refused("today, tonight and tomorrow morning", "'+'")
  expect hours("today + tonight + tomorrow morning").size == 34
  expect hours("today, tonight and tomorrow").size == 48
}

test "words beside a spell narrow its whole list, as do words in a list with no spell" {
  (request, count) = each(
    ("last night and tonight 00:00-03:00", 6),
    ("{dated} and 15 Jan 18:00 to 18 Jan 06:00 peak", 4),
    ("today and tonight peak", 12),
    ("tonight and tomorrow overnight", 16),
    ("today and tomorrow morning", 8),
  )

  expect hours(request).size == count
}

test "each word of a list narrows just the members that it reaches" {
  (request, meaning) = each(
    ("peak today, tonight and tomorrow morning", "today peak + tonight + tomorrow morning"),
    ("peak today and tonight evening", "today peak evening"),
    ("offpeak tonight and tomorrow morning", "tonight + tomorrow offpeak morning"),
    ("tonight and Feb {weekly}", "tonight + Feb {weekly}"),
    ("tonight and Feb {weekly} and Wed evening", "tonight + Feb {weekly} + Feb Wed evening"),
    ("Feb evening Wed and {weekly}", "Feb Wed evening + Feb {weekly}"),
    ("evening Feb Wed and {weekly}", "Feb Wed evening + Feb {weekly}"),
    ("{weekly} and Wed in Feb evening", "Feb Wed evening + Feb {weekly}"),
    ("evening Feb {weekly} and Wed", "Feb {weekly} evening + Feb Wed evening"),
    ("Mar {weekly} and Wed workdays", "Mar {weekly} + Mar Wed"),
    (
      "evening 1 Feb 12:00 to 1 Mar 12:00 Wed and {weekly}",
      "Feb Wed evening + Feb {weekly} evening",
    ),
    ("tonight and Feb nights and weekends", "tonight + Feb nights + Feb weekends"),
    ("{dated} and Feb weekends and overnight", "{dated} + Feb weekends + Feb overnight"),
    ("peak Feb and tonight and weekends", "Feb peak + tonight + Feb weekends"),
    ("{dated} and 12 Jan overnight", "{dated} + 12 Jan overnight"),
    ("{dated} and 12 Jan overnight and evening", "{dated} + 12 Jan overnight + 12 Jan evening"),
    ("Feb {weekly} and Wed overnight", "Feb {weekly} + Feb Wed overnight"),
    ("tonight and Feb Fridays overnight", "tonight + Feb Fridays overnight"),
    ("Fri 8 Jan and tonight", "8 Jan + tonight"),
    ("Mon-Fri 15 Jan and tonight", "15 Jan + tonight"),
    ("{weekly} and Wed Mon-Fri 1-28 Feb", "Feb {weekly} + Feb Wed"),
    ("{dated} and 12 Jan 28 peak", "8 Jan 28 18:00 to 11 Jan 06:00 + 12 Jan 28 peak"),
    ("{dated} and 5 Jan peak", "{dated} + 5 Jan 28 peak"),
    (
      "2027-2028 base ex {dated} and 12 Jan 28 peak",
      "2027-2028 base ex 8 Jan 28 18:00 to 11 Jan 06:00 ex 12 Jan 28 peak",
    ),
    ("Jan base ex tonight and 31 Dec overnight", "Jan base ex tonight ex 31 Dec overnight"),
    ("Jan overnight ex tonight and 15 Jan base", "Jan overnight ex tonight ex 15 Jan base"),
  )

  expect hours(request) == hours(meaning)
}

test "a list with a whole spell is still checked as one list" {
  (request, advice) = each(
    ("peak today, tonight and tomorrow", "'+'"),
    ("today, tonight and tomorrow base", "'+'"),
    ("today, tonight and tomorrow overnight", "'+'"),
    ("tonight and tomorrow and {dated} and 12 Jan peak", "'+'"),
    ("Feb Wed and {weekly} and Thu evening", "'+'"),
    ("Jan base ex today, tonight and tomorrow morning", "an 'ex' to take it out"),
    ("tonight, Thu peak", "Drop the comma"),
    ("tonight and this weekend and next weekend peak", "only repeats days"),
    ("tomorrow 06:00 to tomorrow 08:00 and next Thu peak", "only repeats days"),
    ("Mon 11 Jan - 15 Jan and tonight", "only says what day"),
    ("Sat on 9 Jan 06:00 to 9 Jan 18:00 and 12 Jan peak", "only says what day"),
    ("this week ex tonight and tomorrow morning", "write 'base' before 'ex'"),
    ("Jan base ex tonight and Thu peak", "once or in every week"),
    ("Jan base ex tonight and 1 Feb peak", "isn't in the period"),
    ("Feb base ex tonight and 1 Feb peak", "isn't in the period"),
    ("12 Jan and {dated} overnight", "Write 'overnight' with whole days"),
  )

  expect_refused(request, advice)
}

test "words narrow just the members of a list of periods that the model says" (
  place: Place,
  year: Year,
  is_first: Bool,
  listed: [Listed; 4],
  shape: Shape,
) {
  set_time_limit(120s)
  if not shape.is_known_in(place) { return }
  pair = place.in_years(year, year).pair()
  today = shifted(change_day(pair, day_in(year, 0), is_first), -2)
  members = listed.map(each => each.member(pair, today))
  (list, whole) = (members[..each(2..5)], "last month to next month")
  words = narrowings(shape, each(false, true), each(false, true))
  request = list_words(list, words)
  if is_unclear(list, words) {
    expect_refused(request, "'+'", pair.market, today)
    expect_refused("{whole} base ex {request}", "'+'", pair.market, today)
    return
  }

  marks = list_marks(pair, list, words, _ => true)
  expect resolve(pair.market, today, request) == starts_where(pair, at => marks[at])
  expect resolve(pair.market, today, "{whole} base ex {request}") == starts_where(
    pair,
    at => (pair.hours[at].day.month - today.month).abs() <= 1 and not marks[at],
  )
}

test "words narrow just the members of a weekly list that the model says" (
  place: Place,
  year: Year,
  is_first: Bool,
  listed: [Weekly; 4],
  shape: Shape,
) {
  set_time_limit(120s)
  if not shape.is_known_in(place) { return }
  pair = place.in_years(year, year).pair()
  today = change_day(pair, day_in(year, 0), is_first)
  members = listed.map(each => each.member(pair))
  list = members[..each(2..5)]

  // Weekdays alone are a kind of day, and a kind of day before listed weekdays is refused.
  if not list.any(member => member.is_spell) { return }
  words = narrowings(shape, false, each(false, true))
  request = list_words(list, words)

  // "overnight" is refused for a listed weekday that a kind of day narrows too, unless the list has
  // no period and so is one itself.
  is_night_refused = words.size > 1
    and words[0].is_whole_night(list)
    and List.filled_by(list.size, at => at).any(at => words.all(each => each.narrows(list, at)))
  for link in ["this month", "this month base ex", "this month base ex this year"] {
    if is_unclear(list, words) {
      expect_refused("{link} {request}", "'+'", pair.market, today)
    } else if is_night_refused and not link.ends_with("ex") {
      expect_refused("{link} {request}", "with whole days", pair.market, today)
    } else {
      is_kept = not link.contains("ex")
      marks = list_marks(pair, list, words, date => not is_kept or date.month == today.month)
      expect resolve(pair.market, today, "{link} {request}") == starts_where(pair, at => {
        if is_kept { marks[at] } else { pair.hours[at].day.month == today.month and not marks[at] }
      })
    }
  }
}
