// How a customer's dial is taken to go on after its last reading. Nothing here is ever stored.
import ./balance { Basis }
import ./dial { Dial, Liters, Reading }
import ./ids { MeterId }
import ./state { State }

const day = 24h
const shortest_average = day * 28

// Fifty-two weeks, so that a day is compared with the same day of the week.
const year = day * 364

// `start` is the dial a year before its last reading, and a rate is in liters a day.
type Pace = last_year(start: Int) | own_average(rate: Size)

pub type Forecast { pub readonly last: Reading, pace: Pace }

// Returns none unless this is a customer's meter, with readings and a basis.
pub fn Forecast.of(state: State, id: MeterId) -> Forecast? {
  if state.meters.get(id)?.measures is not some(:customer(_)) { return none }
  (first, last) = (try state.first_reading(id), try state.last_reading(id))
  if last.at - first.at >= year {
    return Forecast { last, pace: :last_year(dial_a_year_before(state, id, last.at)) }
  }

  Forecast { last, pace: :own_average(try daily_rate(first, last)) }
}

fn dial_a_year_before(state: State, id: MeterId, at: Moment) -> Int {
  state.dial_at(id, at - year)?.liters else panic("its readings cover the year before their last")
}

// Returns none if the readings are too close together to average.
fn daily_rate(first: Reading, last: Reading) -> Size? {
  interval = last.at - first.at
  if interval < shortest_average { return none }
  (last.liters - first.liters).mul_div(day.micros(), interval.micros(), :floor) else never
}

pub fn Forecast.basis(self) -> Basis {
  match @pace {
    :last_year(_) => :last_year
    :own_average(_) => :own_average
  }
}

// Returns none more than a year after the last reading.
pub fn Forecast.dial_at(self, state: State, id: MeterId, at: Moment) -> Dial? {
  require at > @last.at

  elapsed = at - @last.at
  if elapsed > year { return none }
  advance = match @pace {
    :last_year(start) => dial_a_year_before(state, id, at) - start
    :own_average(rate) => rate.mul_div(elapsed.micros(), day.micros(), :floor)
      else panic("a year at the highest rate fits in an Int")
  }

  Dial { liters: @last.liters + advance, least: @last.liters, most: none, is_estimate: true }
}
