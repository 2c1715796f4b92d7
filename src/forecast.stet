// How a customer's dial is taken to go on after its last reading. Nothing here is ever stored.
import ./balance { Basis }
import ./dial { Dial, Liters, Reading }
import ./ids { MeterId, SectionId }
import ./state { State }

const day = 24h
const shortest_average = day * 28

// Fifty-two weeks, so that a day is compared with the same day of the week.
const year = day * 364

// `start` is the dial a year before its last reading, and a rate is in liters a day.
type Pace = last_year(start: Int) | own_average(rate: Size) | section_median(rate: Size)

pub type Forecast { pub readonly last: Reading, pace: Pace }

// A section's median rate is worked out once for a balance, and shared by all of its new meters.
pub type Medians = Map<SectionId, Size?>

// Returns none unless this is a customer's meter, with a basis, whose readings stop before `until`.
pub fn Forecast.of(state: State, id: MeterId, until: Moment, edit medians: Medians) -> Forecast? {
  last = try state.last_reading(id)
  if last.at >= until { return none }

  (section, first) = (try customers_section(state, id), try state.first_reading(id))
  if last.at - first.at >= year {
    return Forecast { last, pace: :last_year(dial_a_year_before(state, id, last.at)) }
  }

  if daily_rate(first, last) is some(rate) { return Forecast { last, pace: :own_average(rate) } }

  if not medians.has(section) { medians[section] = median_rate(state, section) }
  Forecast { last, pace: :section_median(try medians[section]) }
}

fn customers_section(state: State, id: MeterId) -> SectionId? {
  if (try state.meters.get(id)).measures is :customer(outlet) { outlet.from } else { none }
}

// Of two middle rates, this is the lower. Returns none if no customer on the section has a rate.
fn median_rate(state: State, section: SectionId) -> Size? {
  rates = state.meters_on(section).filter_map(id => customers_rate(state, id)).sorted()
  if rates.is_empty() { none } else { rates[(rates.size - 1) / 2] }
}

fn customers_rate(state: State, id: MeterId) -> Size? {
  if customers_section(state, id) is none { return none }
  daily_rate(try state.first_reading(id), try state.last_reading(id))
}

fn dial_a_year_before(state: State, id: MeterId, at: Moment) -> Int {
  state.dial_at(id, at - year)?.liters else panic("its readings cover the year before their last")
}

// Returns none if the readings are too close together to average.
fn daily_rate(first: Reading, last: Reading) -> Size? {
  interval = last.at - first.at
  if interval < shortest_average { return none }
  (last.liters - first.liters).mul_div(day.micros(), interval.micros(), :floor) else never
}

pub fn Forecast.basis(self) -> Basis {
  match @pace {
    :last_year(_) => :last_year
    :own_average(_) => :own_average
    :section_median(_) => :section_median
  }
}

// Returns none more than a year after the last reading.
pub fn Forecast.dial_at(self, state: State, id: MeterId, at: Moment) -> Dial? {
  require at > @last.at

  elapsed = at - @last.at
  if elapsed > year { return none }
  advance = match @pace {
    :last_year(start) => dial_a_year_before(state, id, at) - start
    :own_average(rate) | :section_median(rate) => used_at(rate, elapsed)
  }

  Dial { liters: @last.liters + advance, least: @last.liters, most: none, is_estimate: true }
}

fn used_at(rate: Size, elapsed: Duration) -> Int {
  rate.mul_div(elapsed.micros(), day.micros(), :floor) else panic("a year's use fits in an Int")
}
