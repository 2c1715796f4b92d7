// What a projection should be, in terms of the stored rows. Like facts.stet, it never runs.
import ./balance { Basis }
import ./dial { Reading }
import ./facts { has_reading, is_read }
import ./ids { MeterId, SectionId }
import ./state { State }

const start_of_time = Moment.epoch() - 1us * (1 << 59)
const end_of_time = Moment.epoch() + 1us * (1 << 59)
const micros_in_day = 86_400_000_000

// forecast.stet has a `year` of its own, so that one slip can't change both the code and its
// claims.
pub const year = 24h * 364

pub spec fn first_reading(state: State, meter: MeterId) -> Reading? {
  opaque

  claim if result is some(found) { has_reading(state, meter, found) }
  claim every at: Moment {
    if is_read(state, meter, at) { result is some(found) and found.at <= at }
  }

  facts.reading_from(state, meter, start_of_time)
}

pub spec fn last_reading(state: State, meter: MeterId) -> Reading? {
  opaque

  claim if result is some(found) { has_reading(state, meter, found) }
  claim every at: Moment {
    if is_read(state, meter, at) { result is some(found) and at <= found.at }
  }

  facts.reading_by(state, meter, end_of_time)
}

// Returns none unless this is a customer's meter.
pub spec fn section_of(state: State, id: MeterId) -> SectionId? {
  meter = state.meters.row(id) else return none
  if meter.measures is :customer(outlet) { outlet.from } else { none }
}

// Whole liters a day, for a customer whose readings span at least 28 days.
pub spec fn rate_of(state: State, meter: MeterId) -> Size? {
  opaque
  first = first_reading(state, meter) else return none
  last = last_reading(state, meter) else return none
  interval = last.at.micros() - first.at.micros()
  if section_of(state, meter) is none or interval < 28 * micros_in_day { return none }
  rate = ((last.liters - first.liters) * micros_in_day).floor_div(interval)
  if 0 <= rate <= 1 << 56 { rate } else { none }  // It always is, since no meter runs backward.
}

pub spec fn customers_on(state: State, section: SectionId) -> [MeterId] {
  ids = state.meters.contents().keys().filter(id => section_of(state, id) == section)

  // Only a proof's list can be too long to sort.
  if ids.size <= Size.max_items() { ids.sorted() } else { [] }
}

pub spec fn median_of(state: State, section: SectionId) -> Size? {
  opaque
  rates = customers_on(state, section).filter_map(id => rate_of(state, id))
  if rates.size == 0 { none } else { rates.sorted()[(rates.size - 1) / 2] }
}

pub spec fn basis_of(state: State, meter: MeterId) -> Basis? {
  section = section_of(state, meter) else return none
  first = first_reading(state, meter) else return none
  last = last_reading(state, meter) else return none
  if last.at - first.at >= year { return :last_year }
  if rate_of(state, meter) is not none { return :own_average }
  if median_of(state, section) is not none { :section_median } else { none }
}

// Whether a meter has a basis, and this moment is in the year after its last reading.
pub spec fn can_be_projected(state: State, meter: MeterId, at: Moment) -> Bool {
  last = last_reading(state, meter) else return false
  basis_of(state, meter) is not none and last.at < at and at - last.at <= year
}

// How far a dial is taken to have gone since its last reading, or 0 where it can't be projected.
pub spec fn advance(state: State, meter: MeterId, at: Moment) -> Int {
  opaque

  claim can_be_projected(state, meter, at) or result == 0

  if not can_be_projected(state, meter, at) { return 0 }
  last = last_reading(state, meter) else return 0
  section = section_of(state, meter) else return 0
  if basis_of(state, meter) == :last_year {
    return facts.divided(state, meter, at - year) - facts.divided(state, meter, last.at - year)
  }

  rate = rate_of(state, meter) else median_of(state, section) else 0
  (rate * (at.micros() - last.at.micros())).floor_div(micros_in_day)
}

// No move comes into a projection.
pub proof fn ignores_moves(before: State, after: State, meter: MeterId) {
  require identical(before.meters, after.meters), identical(before.readings, after.readings)

  claim last_reading(before, meter) == last_reading(after, meter)
  claim basis_of(before, meter) == basis_of(after, meter)
  claim every at: Moment { advance(before, meter, at) == advance(after, meter, at) }
  claim every at: Moment {
    facts.estimate(before, meter, at) == facts.estimate(after, meter, at)
  }
}

pub proof fn are_the_customers(state: State, section: SectionId, ids: [MeterId]) {
  require ids.size <= Size.max_items(), ids.strictly_sorted((a, b) => a < b)
  require every id: MeterId { ids.has(id) == (section_of(state, id) == section) }

  claim identical(ids, customers_on(state, section))

  stored = state.meters.contents().keys().filter(id => section_of(state, id) == section)
  prove every id: MeterId { stored.has(id) == ids.has(id) }
  prove stored.all_distinct(id => id) and ids.all_distinct(id => id)
  prove is_permutation(ids, stored)
}
