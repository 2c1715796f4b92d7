// What a line of a balance should say, in terms of the stored rows. Like facts.stet, it never runs.
import ./balance { Line }
import ./facts { estimate, highest, is_covered, is_read, lowest }
import ./flow { Role }
import ./ids { MeterId, ZoneId }
import ./period { Period }
import ./state { State }

// Whether these are a zone's lines for a period: each is right, none is missing, and none repeats.
pub spec fn is_survey(state: State, zone: ZoneId, period: Period, lines: [Line]) -> Bool {
  lines.all(line => is_right(state, zone, period, line))
    and are_in_order(lines)
    and every meter: MeterId { has_lines_of(state, zone, period, lines, meter) }
}

pub spec fn is_right(state: State, zone: ZoneId, period: Period, line: Line) -> Bool {
  opaque
  adds_up(state, line, spans_of(state, line.meter, zone, line.role, period.from, period.to))
}

// Whether there's a line for each role that the meter had, even for a moment.
pub spec fn has_lines_of(
  state: State,
  zone: ZoneId,
  period: Period,
  lines: [Line],
  meter: MeterId,
) -> Bool {
  every at: Moment {
    if period.has(at) and facts.role_of(state, meter, zone, at) is some(role) {
      lines.any(line => line.meter == meter and line.role == role)
    }
  }
}

pub spec fn are_in_order(lines: [Line]) -> Bool {
  every j in 0..lines.size {
    every i in 0..j {
      lines[i].meter < lines[j].meter
        or (lines[i].meter == lines[j].meter and Int(lines[i].role) < Int(lines[j].role))
    }
  }
}

// The longest spans from `from` until `to` in which a meter has this role for the zone.
pub spec fn spans_of(
  state: State,
  meter: MeterId,
  zone: ZoneId,
  role: Role,
  from: Moment,
  to: Moment,
) -> [Period] {
  decreases to.micros() - from.micros()
  claim period.are_apart(result)
  claim every span in result { from <= span.from and span.to <= to }
  claim every at: Moment {
    result.any(span => span.has(at))
      == (from <= at < to and facts.role_of(state, meter, zone, at) == role)
  }

  if to <= from { return [] }
  at = to - 1us
  earlier = spans_of(state, meter, zone, role, from, at)
  if facts.role_of(state, meter, zone, at) != role { return earlier }
  if earlier.last() is some(last) and last.to == at {
    earlier[..earlier.size - 1] + [Period { from: last.from, to }]
  } else {
    earlier + [Period { from: at, to }]
  }
}

// Whether a line says what its meter counted over these spans of time.
pub spec fn adds_up(state: State, line: Line, spans: [Period]) -> Bool {
  first = spans.first() else return false
  last = spans.last() else return false
  meter = line.meter
  if line.extent.from != first.from or line.extent.to != last.to { return false }
  if not (is_covered(state, meter, first.from) and is_covered(state, meter, last.to)) {
    return line.volume is none
  }

  counted = line.volume else return false
  counted.liters == spans.sum(span => estimate_in(state, meter, span))
    and counted.least == spans.sum(span => least_in(state, meter, span))
    and counted.most
      == min(spans.sum(span => most_in(state, meter, span)), most_in(state, meter, line.extent))
    and counted.is_estimate == spans.any(span => is_divided(state, meter, span))
}

pub spec fn estimate_in(state: State, meter: MeterId, span: Period) -> Int {
  estimate(state, meter, span.to) - estimate(state, meter, span.from)
}

pub spec fn least_in(state: State, meter: MeterId, span: Period) -> Int {
  max(lowest(state, meter, span.to) - highest(state, meter, span.from), 0)
}

pub spec fn most_in(state: State, meter: MeterId, span: Period) -> Int {
  highest(state, meter, span.to) - lowest(state, meter, span.from)
}

pub spec fn is_divided(state: State, meter: MeterId, span: Period) -> Bool {
  not (is_read(state, meter, span.from) and is_read(state, meter, span.to))
}
