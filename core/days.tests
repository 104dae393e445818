test "weekdays agree with the standard library's" (date: Date) {
  expect Int(weekday_of(date.day_number())) + 1 == date.weekday()
  expect date_of(date.day_number()) == date
}

expect date_of(3_000_000) is none

test "a run of weekdays can wrap past Sunday" {
  long_weekend = WeekdayRun { first: :fri, last: :mon }
  expect Weekday.all.filter(weekday => long_weekend.has(weekday)) == [:mon, :fri, :sat, :sun]
  expect Weekday.all.filter(weekday => weekend.has(weekday)) == [:sat, :sun]
}
