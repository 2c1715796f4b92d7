// How a customer's dial is taken to go on after its last reading. Nothing here is ever stored.
import ./balance { Basis }
import ./dial { Dial, Liters, Reading }
import ./facts
import ./forecast_facts
import ./ids { MeterId, SectionId }
import ./state { State }

const day = 24h
const shortest_average = day * 28

// Fifty-two weeks, so that a day is compared with the same day of the week.
const year = day * 364

// `start` is the dial a year before its last reading, and a rate is in liters a day.
type Pace = last_year(start: Int) | own_average(rate: Size) | section_median(rate: Size)

pub type Forecast { pub readonly last: Reading, pace: Pace }

// A section's median rate is worked out once for a balance, and shared by all of its new meters.
pub type Medians = Map<SectionId, Size?>

pub spec fn medians_are_right(state: State, medians: Medians) -> Bool {
  every section, rate in medians { is_same(rate, forecast_facts.median_of(state, section)) }
}

spec fn is_same(rate: Size?, exact: Int?) -> Bool {
  if rate is some(liters) { exact is some(other) and other == liters } else { exact is none }
}

pub spec fn Forecast.is_for(self, state: State, id: MeterId) -> Bool {
  section = forecast_facts.section_of(state, id) else return false
  basis = forecast_facts.basis_of(state, id)
  forecast_facts.last_reading(state, id) == @last and match @pace {
    :last_year(start) =>
      basis == :last_year and start == facts.divided(state, id, @last.at - forecast_facts.year)
    :own_average(rate) => basis == :own_average and is_same(rate, forecast_facts.rate_of(state, id))
    :section_median(rate) =>
      basis == :section_median and is_same(rate, forecast_facts.median_of(state, section))
  }
}

// Returns none unless this is a customer's meter, with a basis, whose readings stop before `until`.
pub fn Forecast.of(state: State, id: MeterId, until: Moment, edit medians: Medians) -> Forecast? {
  proved require medians_are_right(state, medians)
  claim medians_are_right(state, medians)
  claim if result is some(found) { found.is_for(state, id) }
  claim (result is not none)
    == (forecast_facts.basis_of(state, id) is not none
      and forecast_facts.last_reading(state, id) is some(reading)
      and reading.at < until)

  last = try state.last_reading(id)
  if last.at >= until { return none }

  (section, first) = (try customers_section(state, id), try state.first_reading(id))
  if last.at - first.at >= year {
    return Forecast { last, pace: :last_year(dial_a_year_before(state, id, last.at)) }
  }

  if daily_rate(first, last) is some(rate) { return Forecast { last, pace: :own_average(rate) } }

  if not medians.has(section) { medians[section] = median_rate(state, section) }
  Forecast { last, pace: :section_median(try medians[section]) }
}

fn customers_section(state: State, id: MeterId) -> SectionId? {
  if (try state.meters.get(id)).measures is :customer(outlet) { outlet.from } else { none }
}

// Of two middle rates, this is the lower. Returns none if no customer on the section has a rate.
fn median_rate(state: State, section: SectionId) -> Size? {
  claim is_same(result, forecast_facts.median_of(state, section))

  customers =
    state.meters_on(section).filter(id => customers_section(state, id) == section).sorted()
  proof forecast_facts.are_the_customers(state, section, customers)
  var rates = List<Size>()
  for done, id in customers {
    invariant identical(
      rates,
      customers[..done].filter_map(each => forecast_facts.rate_of(state, each)),
    )

    if rate_of(state, id) is some(rate) { rates.push(rate) }
  }

  if rates.is_empty() { none } else { rates.sorted()[(rates.size - 1) / 2] }
}

fn rate_of(state: State, id: MeterId) -> Size? {
  claim if forecast_facts.section_of(state, id) is not none {
    is_same(result, forecast_facts.rate_of(state, id))
  }

  daily_rate(try state.first_reading(id), try state.last_reading(id))
}

fn dial_a_year_before(state: State, id: MeterId, at: Moment) -> Int {
  state.dial_at(id, at - year)?.liters else panic("its readings cover the year before their last")
}

// Returns none if the readings are too close together to average.
fn daily_rate(first: Reading, last: Reading) -> Size? {
  interval = last.at - first.at
  if interval < shortest_average { return none }
  (last.liters - first.liters).mul_div(day.micros(), interval.micros(), :floor) else never
}

pub fn Forecast.basis(self) -> Basis {
  match @pace {
    :last_year(_) => :last_year
    :own_average(_) => :own_average
    :section_median(_) => :section_median
  }
}

// Returns none more than a year after the last reading.
pub fn Forecast.dial_at(self, state: State, id: MeterId, at: Moment) -> Dial? {
  require at > @last.at

  claim if @is_for(state, id) {
    (result is not none) == forecast_facts.can_be_projected(state, id, at)
      and if result is some(found) {
        found.liters == @last.liters + forecast_facts.advance(state, id, at)
      }
  }

  elapsed = at - @last.at
  if elapsed > year { return none }
  advance = match @pace {
    :last_year(start) => dial_a_year_before(state, id, at) - start
    :own_average(rate) | :section_median(rate) => used_at(rate, elapsed)
  }

  Dial { liters: @last.liters + advance, least: @last.liters, most: none, is_estimate: true }
}

fn used_at(rate: Size, elapsed: Duration) -> Int {
  rate.mul_div(elapsed.micros(), day.micros(), :floor) else panic("a year's use fits in an Int")
}
