import ./days { weekend }
import ./helpers { german_calendar, morning_calendar, open }
import ./spell { ClockTime, Spell }

fn select(first: Str, last: Str, take shape: Shape = Shape {}) -> Selection {
  Selection { periods: [:days(helpers.days(first, last))], shape }
}

fn count(take included: List<Selection>, take excluded: List<Selection> = []) -> Int {
  requested_hours(open(german_calendar), [Clause { included, excluded }]).size
}

test "2027 has 261 weekdays of twelve peak hours" {
  expect count([select("2027-01-01", "2027-12-31", Shape { loads: [:peak] })]) == 3132
  expect count([select("2027-01-01", "2027-12-31", Shape { loads: [:offpeak] })]) == 8760 - 3132
}

test "workdays leave out the holidays that fall on weekdays" {
  expect count([select("2027-01-01", "2027-12-31", Shape { days: [:workdays] })]) == 258 * 24
  expect count([select("2027-01-01", "2027-12-31", Shape { days: [:holidays] })]) == 5 * 24
}

test "an hour matches one item of every list" {
  shape = Shape {
    days: [:weekdays(weekend), :holidays],
    times: [:window(Window { from: 22, to: 1 }), :window(Window { from: 12, to: 13 })],
  }

  expect count([select("2027-01-01", "2027-01-07", shape)]) == 3 * 4
}

test "a window has both repeated hours and no skipped one" {
  shape = Shape { times: [:window(Window { from: 2, to: 3 })] }
  expect count([select("2027-10-31", "2027-10-31", shape)]) == 2
  expect count([select("2027-03-28", "2027-03-28", shape)]) == 0

  one = Shape { times: [:one_hour(clock: 2, is_repeat: each(false, true))] }
  expect count([select("2027-10-31", "2027-10-31", one)]) == 1
}

test "overlapping selections count once, and an exclusion belongs to its clause" {
  january = select("2027-01-01", "2027-01-31")
  day = select("2027-01-08", "2027-01-08")
  expect count([day, january]) == 744
  expect count([january], [day]) == 720

  clauses = [
    Clause { included: [day], excluded: [] },
    Clause { included: [january], excluded: [day] },
  ]

  hours = requested_hours(open(german_calendar), clauses)
  expect hours.size == 744 and hours.is_sorted()
}

test "a spell goes by the clock, and its kinds of day by the delivery day" {
  friday = 24 * helpers.day("2027-01-08")
  spell = Spell { from: ClockTime { reading: friday + 18 }, to: ClockTime { reading: friday + 78 } }
  expect count([Selection { periods: [:spell(spell)], shape: Shape {} }]) == 60

  market = open(morning_calendar)
  selection = Selection { periods: [:spell(spell)], shape: Shape { days: [:weekdays(weekend)] } }
  hours = requested_hours(market, [Clause { included: [selection], excluded: [] }])
  expect hours.size == 48 and market.timeline.clock(hours[0]) == 6
}
