// Converts between the timeline's hours and the moments at which they start, which callers use.

import ./market { Market }
import ./problem { invalid_hour, outside_calendar }
import ./selection { is_rising }

pub spec fn is_in_time_order(starts: [Moment]) -> Bool {
  every at in 1..starts.size { starts[at - 1] < starts[at] }
}

pub fn hour_at(market: Market, moment: Moment) -> Int {
  market.timeline.hour_at(moment)
    else fail outside_calendar("{moment} is outside the calendar, {market.timeline.days}")
}

// Fails unless each moment is exactly the start of one of the market's hours.
pub fn hours_starting_at(market: Market, starts: [Moment]) -> Set<Int> {
  claim succeeds == every start in starts { market.timeline.is_start(start) }
  claim if succeeds { result.size <= starts.size }
  claim if succeeds {
    every hour: Int {
      result.has(hour) == any start in starts { market.timeline.position(start) == hour }
    }
  }

  var hours = Set<Int>()
  for start in starts {
    hour = hour_at(market, start)
    if market.timeline.start_of(hour) != start {
      fail invalid_hour("{start} isn't the start of one of the market's hours")
    }

    hours.add(hour)
  }

  hours
}

pub fn starts_of(market: Market, hours: [Int]) -> List<Moment> {
  proved require every hour in hours { 0 <= hour < market.timeline.size() }
  claim every start: Moment {
    result.has(start)
      == (market.timeline.is_start(start) and hours.has(market.timeline.position(start)))
  }

  claim if is_rising(hours) { is_in_time_order(result) }

  hours.map(hour => market.timeline.start_of(hour))
}
