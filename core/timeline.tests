import tzdata
import ./helpers { day, moment }

fn timeline(zone_name: Str, first: Str, last: Str, day_start: DayStart = 0) -> Timeline {
  time_zone = tzdata.load(zone_name) else panic("no zone is named {zone_name}")
  Timeline.new(time_zone, helpers.days(first, last), day_start)
}

fn Timeline.clocks_on(self, date: Str) -> List<Int> {
  (first, end) = @hours_in(helpers.days(date, date))
  List.filled_by(end - first, i => Int(@clock(first + i)))
}

test "a skipped hour isn't there, and a repeated one is there twice" {
  berlin = timeline("Europe/Berlin", "2027-01-01", "2027-12-31")
  expect berlin.size() == 8760
  expect berlin.start_of(0) == moment("2026-12-31T23:00:00Z")
  expect berlin.clocks_on("2027-03-28")[..4] == [0, 1, 3, 4]
  expect berlin.clocks_on("2027-10-31")[..5] == [0, 1, 2, 2, 3]

  second = berlin.hour_at(moment("2027-10-31T02:00:00+01:00")) else panic("it's in 2027")
  expect berlin.is_repeat(second)
  expect not berlin.is_repeat(second - 1) and not berlin.is_repeat(second + 1)
}

test "where days begin in the morning, the clocks change on Saturday" {
  gas = timeline("Europe/Amsterdam", "2027-01-01", "2027-12-31", 6)
  expect gas.start_of(0) == moment("2027-01-01T06:00:00+01:00")
  expect gas.clocks_on("2027-03-27").size == 23 and gas.clocks_on("2027-03-28").size == 24
  expect gas.clocks_on("2027-10-30").size == 25 and gas.clocks_on("2027-10-31").size == 24
}

test "a day can begin on the evening before" {
  london = timeline("Europe/London", "2027-07-01", "2027-07-01", -1)
  expect london.start_of(0) == moment("2027-06-30T23:00:00+01:00")
  expect london.size() == 24 and london.day(0) == day("2027-07-01")
}

test "a day can begin in the hour that's skipped or repeated" {
  expect timeline("Europe/Berlin", "2027-03-28", "2027-03-28", 2).clocks_on("2027-03-28")[0] == 3
  expect timeline("Europe/Berlin", "2027-10-31", "2027-10-31", 2).size() == 25
  expect timeline("Europe/Berlin", "2027-10-30", "2027-10-30", 2).size() == 24
}

test "a day that the clocks skipped has no hours" {
  samoa = timeline("Pacific/Apia", "2011-12-30", "2011-12-31")
  expect samoa.clocks_on("2011-12-30").is_empty() and samoa.size() == 24
}

test "a moment is in an hour from its start until just before its end" {
  india = timeline("Asia/Kolkata", "2027-01-01", "2027-01-01")
  start = moment("2026-12-31T18:30:00Z")
  expect india.hour_at(start - 1us) is none and india.hour_at(start + 24h) is none
  expect india.hour_at(start) == 0 and india.hour_at(start + 24h - 1us) == 23
}

test "clocks that move by half an hour, or back by two, are refused" {
  name = each("Australia/Lord_Howe", "Antarctica/Troll")
  expect timeline(name, "2027-01-01", "2027-12-31") fails Problem { kind: :invalid_calendar, .. }
}

// At 03:00 on 31 October, Troll's clocks go back to 01:00, which is in the day that had just ended.
test "clocks that go back into the last day are refused, and don't leave it an hour short" {
  expect timeline("Antarctica/Troll", "2027-10-30", "2027-10-30", 2) fails Problem {
    kind: :invalid_calendar,
    ..,
  }

  expect timeline("Antarctica/Troll", "2027-10-30", "2027-10-30", 1).size() == 24
}

test "every zone has a whole year, but for the two whose clocks change oddly" {
  set_time_limit(120s)
  var refused = List<Text>()
  for name in tzdata.names() {
    year = timeline(name, "2027-01-01", "2027-12-31") catch _ {
      refused.push(name)
      continue
    }

    time_zone = tzdata.load(name) else panic("it's listed")
    expect year.start_of(0) == time_zone.start_of_day(helpers.date("2027-01-01"))
    expect year.start_of(year.size()) == time_zone.start_of_day(helpers.date("2028-01-01"))
  }

  expect refused == ["Antarctica/Troll", "Australia/LHI", "Australia/Lord_Howe"]
}

test "the first and last days that a calendar can have are whole" {
  date = each("0001-01-01", "9999-12-31")
  ends = timeline(each("Pacific/Kiritimati", "Pacific/Pago_Pago"), date, date, each(-23, 0, 23))
  expect ends.size() == 24 and ends.day(0) == day(date) and ends.day(23) == day(date)
}

fn at(date: Str, clock: Int, is_repeat: Bool = false) -> ClockTime {
  ClockTime { reading: 24 * day(date) + clock, is_repeat }
}

fn Timeline.count(self, from: ClockTime, to: ClockTime) -> Int {
  (first, end) = @hours_during(Spell { from, to })
  end - first
}

test "a repeated time is the first of its pair, and a skipped one is the jump" {
  berlin = timeline("Europe/Berlin", "2027-01-01", "2027-12-31")
  expect berlin.count(at("2027-10-30", 22), at("2027-10-31", 2)) == 4
  expect berlin.count(at("2027-10-30", 22), at("2027-10-31", 2, is_repeat: true)) == 5
  expect berlin.count(at("2027-03-27", 22), at("2027-03-28", each(2, 3))) == 4
  expect berlin.repeats(at("2027-10-31", 2).reading)
  expect not berlin.repeats(at(each("2027-03-28", "2027-10-30", "2028-10-29"), 2).reading)
}

test "the clocks may change just as the timeline ends" {
  spring = timeline("Europe/Berlin", "2027-03-27", "2027-03-27", 2)
  expect spring.time_at(spring.size()) == at("2027-03-28", 3)
  expect spring.covers(Spell { from: at("2027-03-27", 2), to: at("2027-03-28", 3) })
  expect not spring.covers(Spell { from: at("2027-03-27", 2), to: at("2027-03-28", 4) })

  autumn = timeline("Europe/Berlin", "2027-10-30", "2027-10-30", 2)
  expect autumn.repeats(at("2027-10-31", 2).reading)
  expect autumn.covers(Spell { from: at("2027-10-30", 2), to: at("2027-10-31", 2) })
  expect not autumn.covers(Spell { from: at("2027-10-30", 2), to: at("2027-10-31", 2, true) })
}

test "the clocks may jump just as the timeline begins" {
  spring = timeline("Europe/Berlin", "2027-03-28", "2027-03-28", 3)
  expect spring.covers(Spell { from: at("2027-03-28", 2), to: at("2027-03-28", 6) })
  expect not spring.covers(Spell { from: at("2027-03-28", 1), to: at("2027-03-28", 6) })
}
