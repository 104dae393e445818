import ./helpers { day }

fn span(first: Str, last: Str) -> Days? { helpers.days(first, last) }

test "the period around a day" {
  today = day("2027-01-08")
  expect weekly.around(today) == span("2027-01-04", "2027-01-10")
  expect monthly.around(day("2028-02-10")) == span("2028-02-01", "2028-02-29")
  expect quarterly.around(today) == span("2027-01-01", "2027-03-31")
  expect seasonal.around(today) == span("2026-10-01", "2027-03-31")
  expect seasonal.around(day("2027-04-01")) == span("2027-04-01", "2027-09-30")
  expect summers.around(today) is none and weekends.around(today) is none
}

test "the period that's under way is neither before nor after" {
  sunday = day("2027-01-10")
  expect weekends.at_or_after(sunday) == span("2027-01-09", "2027-01-10")
  expect weekends.at_or_before(sunday) == span("2027-01-09", "2027-01-10")
  expect weekends.after(sunday) == span("2027-01-16", "2027-01-17")
  expect weekends.before(sunday) == span("2027-01-02", "2027-01-03")
}

test "a winter belongs to the year that it begins in" {
  expect winters.in_year(2027) == span("2027-10-01", "2028-03-31")
  expect yearly.in_year(2027) == span("2027-01-01", "2027-12-31")
}

test "some years lack a week 53 or a 29 February" {
  expect Cycle.iso_week(53, whole_week).in_year(2026) == span("2026-12-28", "2027-01-03")
  expect Cycle.iso_week(53, whole_week).in_year(2027) is none
  expect Cycle.date(2, 29).in_year(2027) is none
  expect Cycle.date(2, 29).at_or_after(day("2097-01-01")) == span("2104-02-29", "2104-02-29")
}

test "every week is found by its number and its year" {
  part = each(whole_week, days.weekend)
  for today in day("2019-12-01")..day("2034-02-01") {
    period = Cycle.weekdays(part).around(today) else continue
    (year, number) = (date_of(today) else panic("it's a date")).iso_week()
    expect Cycle.iso_week(number, part).in_year(year) == period
  }
}

test "a search stops at the ends of the calendar" {
  expect yearly.after(day("9999-06-01")) is none
  expect winters.in_year(9999) is none
  expect monthly.before(day("0000-01-15")) is none
}
