// What all of the zones' estimates come to together. Like facts.stet, it never runs.
import ./balance { Line }
import ./facts { role_of, zone_of }
import ./flow { Role }
import ./ids { MeterId, SectionId, ZoneId }
import ./line_facts
import ./meter { Pipe }
import ./period { Period }
import ./state { State }
import ./water { meter_ids, passed }

// Whether each zone is listed once, and every meter's sections are always in one of them.
pub spec fn is_whole(state: State, zones: [ZoneId]) -> Bool {
  zones.all_distinct(zone => zone) and every id: MeterId {
    every section: SectionId {
      every at: Moment {
        if state.meters.row(id) is some(meter) and meter.measures.sections().has(section) {
          zone_of(state, section, at) is some(zone) and zones.has(zone)
        }
      }
    }
  }
}

pub proof fn the_stored_zones_are_whole(state: State) {
  require facts.nothing_dangles(state)

  claim is_whole(state, state.zones.contents().keys())
}

// The role that a meter has wherever its section is. A link has none of its own.
spec fn fixed_role(pipe: Pipe) -> Role? {
  match pipe {
    :supply(_) => :supplied
    :customer(_) => :consumed
    :export(_) => :exported
    :link(_) => none
  }
}

// How far a meter's dial went while it was in service, if it has this role. No move comes into it.
pub spec fn undivided(
  state: State,
  dial: fn(MeterId, Moment) -> Int,
  id: MeterId,
  role: Role,
  from: Moment,
  to: Moment,
) -> Int {
  meter = state.meters.row(id) else return 0
  start = max(from, meter.installed_at else from)
  end = min(to, meter.removed_at else to)
  if fixed_role(meter.measures) == role and start < end {
    dial(id, end) - dial(id, start)
  } else {
    0
  }
}

pub spec fn total(
  state: State,
  dial: fn(MeterId, Moment) -> Int,
  zones: [ZoneId],
  role: Role,
  period: Period,
) -> Int {
  zones.sum(zone => water.total(state, dial, zone, role, period))
}

pub proof fn transfers_cancel(
  state: State,
  dial: fn(MeterId, Moment) -> Int,
  zones: [ZoneId],
  period: Period,
) {
  require is_whole(state, zones)

  claim total(state, dial, zones, :transferred_in, period)
    == total(state, dial, zones, :transferred_out, period)

  // Added up by meter instead of by zone, the two sides match term for term.
  total_by_meter(state, dial, zones, :transferred_in, period)
  total_by_meter(state, dial, zones, :transferred_out, period)
  prove every meter in meter_ids(state) {
    passed_anywhere(state, dial, meter, zones, :transferred_in, period.from, period.to)
      == passed_anywhere(state, dial, meter, zones, :transferred_out, period.from, period.to)
  } by {
    one_meters_transfers_cancel(state, dial, meter, zones, period.from, period.to)
  }
}

pub proof fn parts_make_the_whole(
  state: State,
  dial: fn(MeterId, Moment) -> Int,
  zones: [ZoneId],
  role: Role,
  period: Period,
) {
  require is_whole(state, zones), role is :supplied | :exported | :consumed

  claim total(state, dial, zones, role, period)
    == meter_ids(state).sum(meter => undivided(state, dial, meter, role, period.from, period.to))

  total_by_meter(state, dial, zones, role, period)
  prove every meter in meter_ids(state) {
    passed_anywhere(state, dial, meter, zones, role, period.from, period.to)
      == undivided(state, dial, meter, role, period.from, period.to)
  } by {
    one_meters_parts_make_the_whole(state, dial, meter, zones, role, period.from, period.to)
  }
}

spec fn passed_anywhere(
  state: State,
  dial: fn(MeterId, Moment) -> Int,
  meter: MeterId,
  zones: [ZoneId],
  role: Role,
  from: Moment,
  to: Moment,
) -> Int {
  zones.sum(zone => passed(state, dial, meter, zone, role, from, to))
}

proof fn total_by_meter(
  state: State,
  dial: fn(MeterId, Moment) -> Int,
  zones: [ZoneId],
  role: Role,
  period: Period,
) {
  claim total(state, dial, zones, role, period) == meter_ids(state)
    .sum(meter => passed_anywhere(state, dial, meter, zones, role, period.from, period.to))

  sum_by_rows_or_columns(
    zones,
    meter_ids(state),
    (zone, meter) => passed(state, dial, meter, zone, role, period.from, period.to),
    zone => water.total(state, dial, zone, role, period),
    meter => passed_anywhere(state, dial, meter, zones, role, period.from, period.to),
  )
}

// The last microsecond's water counts for one zone, if there's one that the meter has this role
// for.
proof fn last_moment_counts_once(
  state: State,
  dial: fn(MeterId, Moment) -> Int,
  meter: MeterId,
  zones: [ZoneId],
  role: Role,
  from: Moment,
  to: Moment,
) {
  require zones.all_distinct(zone => zone), from < to
  decreases zones.size

  spec at = to - 1us

  claim passed_anywhere(state, dial, meter, zones, role, from, to)
    == passed_anywhere(state, dial, meter, zones, role, from, at)
      + if zones.any(zone => role_of(state, meter, zone, at) == role) {
        dial(meter, to) - dial(meter, at)
      } else {
        0
      }

  if zones.size > 0 {
    last_moment_counts_once(state, dial, meter, zones[..zones.size - 1], role, from, to)
  }
}

proof fn one_meters_transfers_cancel(
  state: State,
  dial: fn(MeterId, Moment) -> Int,
  meter: MeterId,
  zones: [ZoneId],
  from: Moment,
  to: Moment,
) {
  require is_whole(state, zones)
  decreases to.micros() - from.micros()

  claim passed_anywhere(state, dial, meter, zones, :transferred_in, from, to)
    == passed_anywhere(state, dial, meter, zones, :transferred_out, from, to)

  if from < to {
    one_meters_transfers_cancel(state, dial, meter, zones, from, to - 1us)
    last_moment_counts_once(state, dial, meter, zones, :transferred_in, from, to)
    last_moment_counts_once(state, dial, meter, zones, :transferred_out, from, to)
    counts_somewhere(state, meter, zones, to - 1us)
  }
}

proof fn one_meters_parts_make_the_whole(
  state: State,
  dial: fn(MeterId, Moment) -> Int,
  meter: MeterId,
  zones: [ZoneId],
  role: Role,
  from: Moment,
  to: Moment,
) {
  require is_whole(state, zones), role is :supplied | :exported | :consumed
  decreases to.micros() - from.micros()

  claim passed_anywhere(state, dial, meter, zones, role, from, to)
    == undivided(state, dial, meter, role, from, to)

  if from < to {
    one_meters_parts_make_the_whole(state, dial, meter, zones, role, from, to - 1us)
    last_moment_counts_once(state, dial, meter, zones, role, from, to)
    counts_somewhere(state, meter, zones, to - 1us)
  }
}

proof fn counts_somewhere(state: State, id: MeterId, zones: [ZoneId], at: Moment) {
  require is_whole(state, zones)

  claim zones.any(zone => role_of(state, id, zone, at) == :transferred_in)
    == zones.any(zone => role_of(state, id, zone, at) == :transferred_out)
  claim every role: Role {
    if role is :supplied | :exported | :consumed {
      zones.any(zone => role_of(state, id, zone, at) == role)
        == (state.meters.row(id) is some(meter)
          and fixed_role(meter.measures) == role
          and not (meter.installed_at is some(start) and at < start)
          and not (meter.removed_at is some(end) and at >= end))
    }
  }

  if state.meters.row(id) is some(meter) {
    prove every section in meter.measures.sections() {
      zone_of(state, section, at) is some(zone) and zones.has(zone)
    }
  }
}
