test "weekdays agree with the standard library's" (date: Date) {
  expect Int(weekday_of(date.day_number())) + 1 == date.weekday()
  expect date_of(date.day_number()) == date
}

expect date_of(3_000_000) is none
