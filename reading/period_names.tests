import /core/helpers { day }
import /core/problem { Problem }

// 8 January 2027 is a Friday.
fn read_whole(text: Str, today: Str = "2027-01-08") -> PeriodName? {
  var tokens = Tokens(text)
  name = read_period_name(edit tokens, day(today))
  if tokens.is_done() { name } else { none }
}

test "a name with a year" {
  (names, first, last) = each(
    ("Q2-27,q2 27,Q2'27,Q2/2027,Q227,2Q27", "2027-04-01", "2027-06-30"),
    ("Feb-28,Feb28,Feb 28,February 2028", "2028-02-01", "2028-02-29"),
    ("Cal-27,Cal27,year 2027", "2027-01-01", "2027-12-31"),
    ("Sum-27,Summer 2027", "2027-04-01", "2027-09-30"),
    ("Win-27,Winter 27/28,Win 2027/28", "2027-10-01", "2028-03-31"),
    ("W01-26,wk1 26,week 1 2026", "2025-12-29", "2026-01-04"),
    ("WE53-26,weekend 53 2026", "2027-01-02", "2027-01-03"),
    ("03-Sep-27,3 Sept 2027,3rd September 27,03Sep27,2027-09-03", "2027-09-03", "2027-09-03"),
  )

  for name in names.split(',') { expect read_whole(name) == :dated(helpers.days(first, last)) }
}

test "a name that's counted from the reference date" {
  (names, first, last) = each(
    ("today,D+0", "2027-01-08", "2027-01-08"),
    ("tomorrow,DA,day-ahead,D+1", "2027-01-09", "2027-01-09"),
    ("yesterday,last Thu", "2027-01-07", "2027-01-07"),
    ("next Friday,D+7", "2027-01-15", "2027-01-15"),
    ("this weekend,next weekend,WE+1,BOW", "2027-01-09", "2027-01-10"),
    ("next week,week ahead,W+1", "2027-01-11", "2027-01-17"),
    ("front month,next Feb,this Feb,M+1", "2027-02-01", "2027-02-28"),
    ("BOM,bal month,rest of the month", "2027-01-09", "2027-01-31"),
    ("Q+2,next Q3", "2027-07-01", "2027-09-30"),
    ("next Q1", "2028-01-01", "2028-03-31"),
    ("this season,this winter", "2026-10-01", "2027-03-31"),
    ("next winter,S+2", "2027-10-01", "2028-03-31"),
    ("next year,Cal+1,Y+1", "2028-01-01", "2028-12-31"),
  )

  for name in names.split(',') {
    expect read_whole(name) == :relative(helpers.days(first, last))
  }
}

test "during a weekend, the next one is a week away" {
  today = each("2027-01-09", "2027-01-10")
  expect read_whole("next weekend", today) == :relative(helpers.days("2027-01-16", "2027-01-17"))
}

expect read_whole("2027") == :bare_year(helpers.days("2027-01-01", "2027-12-31"))
expect read_whole("Feb") == :floating(once_a_year(2, 1))
expect read_whole("29 Feb") == :floating(:date(2, 29))
expect read_whole("peak") is none

test "a period that doesn't exist is refused" {
  name = each("30 Feb", "29 Feb 27", "W54", "W0", "W53-27", "2027-13-01", "D+9999999", "Win-9999")
  expect read_whole(name) fails invalid_request("there's no such period as '{name}'")
}

test "a name that goes wrong partway is refused" {
  name = each("next", "next peak", "Cal", "Win 27/29")
  expect read_whole(name) fails Problem { kind: :invalid_request, .. }
}
