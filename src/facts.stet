// What the stored rows say, one moment at a time. The claims about balances are worded in these
// terms. None of this runs, so it steps through time by the microsecond, and shares no code with
// the calculation that it describes.
import ./dial { Reading }
import ./flow { Role }
import ./forecast_facts
import ./history { History, Move }
import ./ids { MeterId, SectionId, ZoneId }
import ./meter { Pipe }
import ./state { State }

spec fn is_start_of_time(at: Moment) -> Bool { at - 1us == at }
spec fn is_end_of_time(at: Moment) -> Bool { at + 1us == at }

// A section joins a zone at the moment of a move, and otherwise stays where it was.
pub spec fn zone_of(state: State, section: SectionId, at: Moment) -> ZoneId? {
  decreases at.micros() + (1 << 59)
  claim if state.sections.row(section) is not none { result is not none }
  claim if result is some(zone) {
    state.sections.row(section)?.first_zone == zone
      or any moved: Moment { state.moves.row((section, moved))?.zone == zone }
  }

  if state.moves.row((section, at)) is some(move) { return move.zone }
  if is_start_of_time(at) { return state.sections.row(section)?.first_zone }
  zone_of(state, section, at - 1us)
}

pub proof fn stays_where_it_began(state: State, section: SectionId, at: Moment) {
  require every moved: Moment { moved > at or state.moves.row((section, moved)) is none }

  claim zone_of(state, section, at) == state.sections.row(section)?.first_zone
}

pub proof fn stays_until_it_moves(state: State, section: SectionId, since: Moment, at: Moment) {
  require since <= at
  require every moved: Moment {
    not since < moved <= at or state.moves.row((section, moved)) is none
  }

  claim zone_of(state, section, at) == zone_of(state, section, since)
}

// A history that starts in the right zone, and has just a period's moves, is right throughout it.
pub proof fn follows_from_moves(
  state: State,
  section: SectionId,
  history: History,
  from: Moment,
  to: Moment,
) {
  require zone_of(state, section, from) == history.first_zone
  require every move: Move {
    history.moves.has(move)
      == (from < move.at <= to and state.moves.row((section, move.at))?.zone == move.zone)
  }

  claim every at: Moment {
    if from <= at <= to { zone_of(state, section, at) == history.zone_at(at) }
  } by {
    prove every moved: Moment {
      if from < moved <= to and state.moves.row((section, moved)) is some(row) {
        history.moves.has(Move { at: moved, zone: row.zone })
      }
    }

    if from <= at <= to {
      if history.moves.last_where(move => move.at <= at) is some(move) {
        stays_until_it_moves(state, section, move.at, at)
      } else {
        stays_until_it_moves(state, section, from, at)
      }
    }
  }
}

// What a meter's water is to a zone at this moment, or none if it doesn't count for that zone.
pub spec fn role_of(state: State, id: MeterId, zone: ZoneId, at: Moment) -> Role? {
  meter = state.meters.row(id) else return none
  if meter.installed_at is some(start) and at < start { return none }
  if meter.removed_at is some(end) and at >= end { return none }
  pipe_role(state, meter.measures, zone, at)
}

pub spec fn pipe_role(state: State, pipe: Pipe, zone: ZoneId, at: Moment) -> Role? {
  match pipe {
    :supply(inlet) if zone_of(state, inlet.into, at) == zone => :supplied
    :customer(outlet) if zone_of(state, outlet.from, at) == zone => :consumed
    :export(outlet) if zone_of(state, outlet.from, at) == zone => :exported
    :link(link) => {
      (source, sink) = (zone_of(state, link.from, at), zone_of(state, link.into, at))
      if source == sink { return none }
      if source == zone { :transferred_out } else if sink == zone { :transferred_in } else { none }
    }
    else => none
  }
}

// Whether a move at this very moment changes what a meter's water is to the zone.
pub spec fn is_moved(state: State, id: MeterId, zone: ZoneId, at: Moment) -> Bool {
  meter = state.meters.row(id) else return false
  pipe_role(state, meter.measures, zone, at - 1us) != pipe_role(state, meter.measures, zone, at)
}

// The section that a customer's meter serves at this moment. It's none for any other meter, and for
// one that's out of service.
pub spec fn served_section(state: State, id: MeterId, at: Moment) -> SectionId? {
  meter = state.meters.row(id) else return none
  if meter.installed_at is some(start) and at < start { return none }
  if meter.removed_at is some(end) and at >= end { return none }
  if meter.measures is :customer(outlet) { outlet.from } else { none }
}

// Counting among any list that has all of a section's customers, once each, finds them all.
pub proof fn counts_all_served(state: State, section: SectionId, at: Moment, ids: [MeterId]) {
  require ids.all_distinct(id => id)
  require every id: MeterId { served_section(state, id, at) != section or ids.has(id) }

  claim ids.count(id => served_section(state, id, at) == section)
    == state.meters.contents().keys().count(id => served_section(state, id, at) == section)

  listed = ids.filter(id => served_section(state, id, at) == section)
  stored = state.meters.contents().keys().filter(id => served_section(state, id, at) == section)
  prove every id: MeterId { stored.has(id) == listed.has(id) }
  prove stored.all_distinct(id => id) and listed.all_distinct(id => id)
  prove is_permutation(listed, stored)
}

// Whether a meter is one of the zone's customers at this moment, before any move that's made then.
pub spec fn is_customer(state: State, id: MeterId, zone: ZoneId, at: Moment) -> Bool {
  served_section(state, id, at) is some(section) and zone_of(state, section, at - 1us) == zone
}

pub spec fn customer_count(state: State, zone: ZoneId, at: Moment) -> Int {
  state.meters.contents().keys().count(id => is_customer(state, id, zone, at))
}

pub spec fn is_read(state: State, meter: MeterId, at: Moment) -> Bool {
  state.readings.row((meter, at)) is not none
}

pub spec fn has_reading(state: State, meter: MeterId, reading: Reading) -> Bool {
  state.readings.row((meter, reading.at))?.liters == reading.liters
}

// The meter's last reading at or before this moment.
pub spec fn reading_by(state: State, meter: MeterId, at: Moment) -> Reading? {
  decreases at.micros() + (1 << 59)
  claim if result is some(found) { found.at <= at and has_reading(state, meter, found) }
  claim every other: Moment {
    if other <= at and is_read(state, meter, other) { result is some(found) and other <= found.at }
  }

  if state.readings.row((meter, at)) is some(row) { return Reading { at, liters: row.liters } }
  if is_start_of_time(at) { none } else { reading_by(state, meter, at - 1us) }
}

// The meter's first reading at or after this moment.
pub spec fn reading_from(state: State, meter: MeterId, at: Moment) -> Reading? {
  decreases (1 << 59) - at.micros()
  claim if result is some(found) { found.at >= at and has_reading(state, meter, found) }
  claim every other: Moment {
    if other >= at and is_read(state, meter, other) { result is some(found) and other >= found.at }
  }

  if state.readings.row((meter, at)) is some(row) { return Reading { at, liters: row.liters } }
  if is_end_of_time(at) { none } else { reading_from(state, meter, at + 1us) }
}

// Whether the meter has a reading on each side of this moment, or at it.
pub spec fn is_covered(state: State, meter: MeterId, at: Moment) -> Bool {
  reading_by(state, meter, at) is not none and reading_from(state, meter, at) is not none
}

// Whether a balance has a figure for the dial at this moment.
pub spec fn is_known(state: State, meter: MeterId, at: Moment, is_provisional: Bool) -> Bool {
  is_covered(state, meter, at)
    or (is_provisional and forecast_facts.can_be_projected(state, meter, at))
}

pub proof fn is_known_between(
  state: State,
  meter: MeterId,
  from: Moment,
  at: Moment,
  to: Moment,
  is_provisional: Bool,
) {
  require is_known(state, meter, from, is_provisional), is_known(state, meter, to, is_provisional)
  require from <= at <= to

  claim is_known(state, meter, at, is_provisional)
  claim if is_covered(state, meter, to) { is_covered(state, meter, at) }
}

// The least that the dial can have shown at a moment that's covered, and the most. The least holds
// after the last reading too.
pub spec fn lowest(state: State, meter: MeterId, at: Moment) -> Int {
  reading_by(state, meter, at)?.liters else 0
}

pub spec fn highest(state: State, meter: MeterId, at: Moment) -> Int {
  reading_from(state, meter, at)?.liters else 0
}

// The figure for a dial at any moment that's known.
pub spec fn estimate(state: State, meter: MeterId, at: Moment) -> Int {
  opaque
  if is_covered(state, meter, at) { return divided(state, meter, at) }
  lowest(state, meter, at) + forecast_facts.advance(state, meter, at)
}

pub spec fn divided(state: State, meter: MeterId, at: Moment) -> Int {
  opaque
  before = reading_by(state, meter, at) else return 0
  after = reading_from(state, meter, at) else return 0
  if before.at == after.at { return before.liters }

  elapsed = at.micros() - before.at.micros()
  interval = after.at.micros() - before.at.micros()
  before.liters + ((after.liters - before.liters) * elapsed).floor_div(interval)
}

pub proof fn a_reading_is_its_own_estimate(state: State, meter: MeterId, at: Moment) {
  claim if state.readings.row((meter, at)) is some(row) { estimate(state, meter, at) == row.liters }
}

// No reading is lower than an earlier one of the same meter, however many lie between them.
pub spec fn meters_run_forward(state: State) -> Bool {
  every meter: MeterId {
    every early: Moment {
      every late: Moment {
        if early < late
            and state.readings.row((meter, early)) is some(first)
            and state.readings.row((meter, late)) is some(second) {
          first.liters <= second.liters
        }
      }
    }
  }
}

// Every zone and section that a row names is stored.
pub spec fn nothing_dangles(state: State) -> Bool {
  (every id: SectionId {
    if state.sections.row(id) is some(section) { state.zones.row(section.first_zone) is not none }
  })
    and (every key: (SectionId, Moment) {
      if state.moves.row(key) is some(move) {
        state.sections.row(key.0) is not none and state.zones.row(move.zone) is not none
      }
    })
    and every id: MeterId {
      if state.meters.row(id) is some(meter) {
        meter.measures.sections().all(section => state.sections.row(section) is not none)
      }
    }
}

// `State.rules` has it proved that every route keeps both of these.
pub proof fn a_new_store_is_sound() {
  claim meters_run_forward(State {}) and nothing_dangles(State {})
}

// Whether two states differ only in their moves from this moment on, as far as a balance can see.
pub spec fn agree_until(before: State, after: State, limit: Moment) -> Bool {
  identical(before.sections, after.sections)
    and identical(before.meters, after.meters)
    and identical(before.readings, after.readings)
    and every section: SectionId {
      every at: Moment {
        at >= limit or before.moves.row((section, at)) == after.moves.row((section, at))
      }
    }
}

pub proof fn roles_agree(
  before: State,
  after: State,
  limit: Moment,
  meter: MeterId,
  zone: ZoneId,
  at: Moment,
) {
  require agree_until(before, after, limit), at < limit

  claim role_of(before, meter, zone, at) == role_of(after, meter, zone, at)
  claim is_moved(before, meter, zone, at) == is_moved(after, meter, zone, at)

  prove every section: SectionId {
    zone_of(before, section, at - 1us) == zone_of(after, section, at - 1us)
  }

  prove every section: SectionId { zone_of(before, section, at) == zone_of(after, section, at) }
}

pub proof fn customers_agree(before: State, after: State, limit: Moment, zone: ZoneId) {
  require agree_until(before, after, limit), limit - 1us < limit

  claim customer_count(before, zone, limit) == customer_count(after, zone, limit)

  prove every section: SectionId {
    zone_of(before, section, limit - 1us) == zone_of(after, section, limit - 1us)
  }
}
