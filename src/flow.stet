// What a meter's water means to a zone, as valves move.
import ./history { History }
import ./ids { ZoneId }
import ./period { Period }

pub table Role    | enters: Bool | is_transfer: Bool {
  supplied        | true         | false
  transferred_in  | true         | true
  transferred_out | false        | true
  exported        | false        | false
  consumed        | false        | false
}

// A meter's pipe, with the history of each section in place of its id.
pub type Flow =
  | supply(Frozen<History>)
  | customer(Frozen<History>)
  | export(Frozen<History>)
  | link(from: Frozen<History>, into: Frozen<History>)

// Returns none if the water neither enters nor leaves the zone at this moment.
pub fn Flow.role_at(self, zone: ZoneId, at: Moment) -> Role? {
  match self {
    :supply(section) => if section.zone_at(at) == zone { :supplied } else { none }
    :customer(section) => if section.zone_at(at) == zone { :consumed } else { none }
    :export(section) => if section.zone_at(at) == zone { :exported } else { none }
    :link(from, into) => match (from.zone_at(at) == zone, into.zone_at(at) == zone) {
      (true, false) => :transferred_out
      (false, true) => :transferred_in
      (true, true) | (false, false) => none
    }
  }
}

// Whenever a link's water leaves a zone it enters exactly one other, and the other way around.
// Within one zone it counts as nothing.
pub proof fn transfers_pair_up(
  from: Frozen<History>,
  into: Frozen<History>,
  at: Moment,
  zone: ZoneId,
) {
  spec role = Flow.link(from, into).role_at(zone, at)
  spec crosses = from.zone_at(at) != into.zone_at(at)
  claim (role == :transferred_out) == (crosses and zone == from.zone_at(at))
  claim (role == :transferred_in) == (crosses and zone == into.zone_at(at))
  claim role is none | some(:transferred_in) | some(:transferred_out)
}

// A customer's water counts for the zone that their section is in at that moment, and no other.
pub proof fn customers_follow_their_section(section: Frozen<History>, at: Moment, zone: ZoneId) {
  claim Flow.customer(section).role_at(zone, at)
    == if zone == section.zone_at(at) { some(Role.consumed) } else { none }
}

fn Flow.stays_until(self, from: Moment, limit: Moment) -> Moment {
  require from < limit

  claim from < result <= limit
  claim every zone: ZoneId {
    every at: Moment {
      if from <= at < result { @role_at(zone, at) == @role_at(zone, from) }
    }
  }

  match self {
    :supply(section) | :customer(section) | :export(section) => section.stays_until(from, limit)
    :link(one, other) => min(one.stays_until(from, limit), other.stays_until(from, limit))
  }
}

// Returns the parts of a period in which the meter has this role for the zone, in order.
pub fn Flow.spans(self, zone: ZoneId, role: Role, period: Period) -> List<Period> {
  claim every at: Moment {
    result.any(span => span.has(at)) == (period.has(at) and @role_at(zone, at) == role)
  }

  // No moment counts twice. Spans don't even touch, since a needless cut would need an estimate.
  claim every i in 1..result.size { result[i - 1].to < result[i].from }

  var spans = List<Period>(), from = period.from
  while from < period.to {
    // The spans are right for all the time before `from`.
    invariant every at: Moment {
      spans.any(span => span.has(at)) == (period.from <= at < from and @role_at(zone, at) == role)
    }

    to = @stays_until(from, period.to)
    if @role_at(zone, from) == role { extend(edit spans, Period { from, to }) }
    from = to
  }

  spans
}

// Adds a span at the end, and joins it to the last one if they touch.
fn extend(edit spans: List<Period>, next: Period) {
  if spans.last() is some(last) and last.to == next.from {
    spans[spans.size - 1] = Period { from: last.from, to: next.to }
  } else {
    spans.push(next)
  }
}
