// What a line of a balance should say, in terms of the stored rows. Like facts.stet, it never runs.
import ./balance { Line }
import ./facts { estimate, highest, is_covered, is_known, is_read, lowest }
import ./flow { Role }
import ./forecast_facts { advance }
import ./ids { MeterId, ZoneId }
import ./period { Period }
import ./state { State }

// Whether these are a zone's lines for a period: each is right, none is missing, and none repeats.
pub spec fn is_survey(
  state: State,
  zone: ZoneId,
  period: Period,
  lines: [Line],
  is_provisional: Bool,
) -> Bool {
  lines.all(line => is_right(state, zone, period, line, is_provisional))
    and are_in_order(lines)
    and every meter: MeterId { has_lines_of(state, zone, period, lines, meter) }
}

pub spec fn is_right(
  state: State,
  zone: ZoneId,
  period: Period,
  line: Line,
  is_provisional: Bool,
) -> Bool {
  opaque
  spans = spans_of(state, line.meter, zone, line.role, period.from, period.to)
  adds_up(state, line, spans, is_provisional)
    and line.straddles_move
      == spans.any(span => straddles_move(state, line.meter, zone, period, span))
}

// Whether a span begins or ends unread, other than where the period alone cuts it. A move at the
// very start of a period is in that period, and one at its end is in the next. Nor is a move in a
// meter's time in service if it comes at the moment of its removal.
pub spec fn straddles_move(
  state: State,
  meter: MeterId,
  zone: ZoneId,
  period: Period,
  span: Period,
) -> Bool {
  is_cut_at_start = span.from == period.from and not facts.is_moved(state, meter, zone, period.from)
  is_cut_at_end = span.to == period.to or state.meters.row(meter)?.removed_at == span.to
  not ((is_cut_at_start or is_read(state, meter, span.from))
    and (is_cut_at_end or is_read(state, meter, span.to)))
}

// Whether there's a line for each role that the meter had, even for a moment.
pub spec fn has_lines_of(
  state: State,
  zone: ZoneId,
  period: Period,
  lines: [Line],
  meter: MeterId,
) -> Bool {
  every at: Moment {
    if period.has(at) and facts.role_of(state, meter, zone, at) is some(role) {
      lines.any(line => line.meter == meter and line.role == role)
    }
  }
}

pub spec fn are_in_order(lines: [Line]) -> Bool {
  every j in 0..lines.size {
    every i in 0..j {
      lines[i].meter < lines[j].meter
        or (lines[i].meter == lines[j].meter and Int(lines[i].role) < Int(lines[j].role))
    }
  }
}

// The longest spans from `from` until `to` in which a meter has this role for the zone.
pub spec fn spans_of(
  state: State,
  meter: MeterId,
  zone: ZoneId,
  role: Role,
  from: Moment,
  to: Moment,
) -> [Period] {
  decreases to.micros() - from.micros()
  claim period.are_apart(result)
  claim every span in result { from <= span.from and span.to <= to }
  claim every at: Moment {
    result.any(span => span.has(at))
      == (from <= at < to and facts.role_of(state, meter, zone, at) == role)
  }

  if to <= from { return [] }
  at = to - 1us
  earlier = spans_of(state, meter, zone, role, from, at)
  if facts.role_of(state, meter, zone, at) != role { return earlier }
  if earlier.last() is some(last) and last.to == at {
    earlier[..earlier.size - 1] + [Period { from: last.from, to }]
  } else {
    earlier + [Period { from: at, to }]
  }
}

// Whether a line says what its meter counted over these spans of time.
pub spec fn adds_up(state: State, line: Line, spans: [Period], is_provisional: Bool) -> Bool {
  first = spans.first() else return false
  last = spans.last() else return false
  meter = line.meter
  if line.extent.from != first.from or line.extent.to != last.to { return false }
  if not is_known_in(state, meter, line.extent, is_provisional) {
    return line.volume is none and line.projection is none
  }

  counted = line.volume else return false
  is_projected = not is_covered(state, meter, last.to)
  counted.liters == spans.sum(span => estimate_in(state, meter, span))
    and balance.is_bound(counted.least, false, spans.sum(span => least_in(state, meter, span)))
    and balance.is_bound(
      counted.most,
      is_projected,
      min(spans.sum(span => most_in(state, meter, span)), most_in(state, meter, line.extent)),
    )
    and counted.is_estimate == spans.any(span => is_divided(state, meter, span))
    and (line.projection is not none) == is_projected
    and if line.projection is some(projection) {
      forecast_facts.basis_of(state, meter) == projection.basis
        and projection.liters == spans.sum(span => projected_in(state, meter, span))
    }
}

pub spec fn is_known_in(state: State, meter: MeterId, span: Period, is_provisional: Bool) -> Bool {
  is_known(state, meter, span.from, is_provisional)
    and is_known(state, meter, span.to, is_provisional)
}

pub spec fn projected_in(state: State, meter: MeterId, span: Period) -> Int {
  advance(state, meter, span.to) - advance(state, meter, span.from)
}

pub spec fn estimate_in(state: State, meter: MeterId, span: Period) -> Int {
  estimate(state, meter, span.to) - estimate(state, meter, span.from)
}

pub spec fn least_in(state: State, meter: MeterId, span: Period) -> Int {
  if not is_covered(state, meter, span.from) { return 0 }
  max(lowest(state, meter, span.to) - highest(state, meter, span.from), 0)
}

pub spec fn most_in(state: State, meter: MeterId, span: Period) -> Int {
  highest(state, meter, span.to) - lowest(state, meter, span.from)
}

pub spec fn is_divided(state: State, meter: MeterId, span: Period) -> Bool {
  not (is_read(state, meter, span.from) and is_read(state, meter, span.to))
}

pub proof fn survey_stays_right(
  before: State,
  after: State,
  zone: ZoneId,
  period: Period,
  lines: [Line],
  is_provisional: Bool,
) {
  require facts.agree_until(before, after, period.to),
    is_survey(before, zone, period, lines, is_provisional)

  claim is_survey(after, zone, period, lines, is_provisional)

  prove every line in lines { is_right(after, zone, period, line, is_provisional) } by {
    line_stays_right(before, after, zone, period, line, is_provisional)
  }

  prove every meter: MeterId { has_lines_of(after, zone, period, lines, meter) } by {
    prove every at: Moment {
      if at < period.to {
        facts.role_of(before, meter, zone, at) == facts.role_of(after, meter, zone, at)
      }
    } by {
      facts.roles_agree(before, after, period.to, meter, zone, at)
    }
  }
}

proof fn line_stays_right(
  before: State,
  after: State,
  zone: ZoneId,
  period: Period,
  line: Line,
  is_provisional: Bool,
) {
  require facts.agree_until(before, after, period.to),
    is_right(before, zone, period, line, is_provisional)

  claim is_right(after, zone, period, line, is_provisional)

  Line { meter, role, .. } = line
  spans = spans_of(before, meter, zone, role, period.from, period.to)
  prove every at: Moment {
    if at < period.to {
      facts.role_of(before, meter, zone, at) == facts.role_of(after, meter, zone, at)
    }
  } by {
    facts.roles_agree(before, after, period.to, meter, zone, at)
  }

  facts.roles_agree(before, after, period.to, meter, zone, period.from)
  amounts_agree(before, after, line, spans, is_provisional)
}

proof fn amounts_agree(
  before: State,
  after: State,
  line: Line,
  spans: [Period],
  is_provisional: Bool,
) {
  require identical(before.meters, after.meters), identical(before.readings, after.readings)
  require adds_up(before, line, spans, is_provisional)

  claim adds_up(after, line, spans, is_provisional)

  // The two states have the same readings, so each span has the same figures in both.
  meter = line.meter
  forecast_facts.ignores_moves(before, after, meter)
  sum_same(
    spans,
    span => projected_in(before, meter, span),
    span => projected_in(after, meter, span),
  )
  sum_same(spans, span => estimate_in(before, meter, span), span => estimate_in(after, meter, span))
  sum_same(spans, span => least_in(before, meter, span), span => least_in(after, meter, span))
  sum_same(spans, span => most_in(before, meter, span), span => most_in(after, meter, span))
}

// So `is_survey` leaves the code no choice in what it returns.
pub proof fn there_is_one_survey(
  state: State,
  zone: ZoneId,
  period: Period,
  ours: [Line],
  theirs: [Line],
  is_provisional: Bool,
) {
  require is_survey(state, zone, period, ours, is_provisional),
    is_survey(state, zone, period, theirs, is_provisional)

  claim ours == theirs

  // Each of our lines is right, and theirs is a survey, so it can't leave one out.
  prove every line in ours { theirs.has(line) } by {
    has_every_right_line(state, zone, period, theirs, line, is_provisional)
  }

  prove every line in theirs { ours.has(line) } by {
    // Nor can theirs have an extra line, since that would be right, and so be in our survey.
    has_every_right_line(state, zone, period, ours, line, is_provisional)
  }

  // Only their order could still differ, and both are sorted.
  same_lines_same_order(ours, theirs)
}

proof fn has_every_right_line(
  state: State,
  zone: ZoneId,
  period: Period,
  lines: [Line],
  line: Line,
  is_provisional: Bool,
) {
  require is_survey(state, zone, period, lines, is_provisional),
    is_right(state, zone, period, line, is_provisional)

  claim lines.has(line)

  counts_at_its_start(state, zone, period, line, is_provisional)
}

proof fn same_lines_same_order(ours: [Line], theirs: [Line]) {
  require are_in_order(ours), are_in_order(theirs)
  require ours.all(line => theirs.has(line)), theirs.all(line => ours.has(line))
  decreases ours.size

  claim ours == theirs

  if ours.size > 0 and theirs.size > 0 { same_lines_same_order(ours[1..], theirs[1..]) }
}

pub proof fn counts_at_its_start(
  state: State,
  zone: ZoneId,
  period: Period,
  line: Line,
  is_provisional: Bool,
) {
  require is_right(state, zone, period, line, is_provisional)

  claim period.has(line.extent.from)
    and facts.role_of(state, line.meter, zone, line.extent.from) == line.role
}

// Whether a meter counts for the zone at a moment for which there's no figure.
pub spec fn needs_readings(
  state: State,
  meter: MeterId,
  zone: ZoneId,
  period: Period,
  is_provisional: Bool,
) -> Bool {
  any at: Moment {
    period.has(at)
      and facts.role_of(state, meter, zone, at) is not none
      and not (is_known(state, meter, at, is_provisional)
        and is_known(state, meter, at + 1us, is_provisional))
  }
}

pub proof fn lines_show_missing_readings(
  state: State,
  meter: MeterId,
  zone: ZoneId,
  period: Period,
  lines: [Line],
  is_provisional: Bool,
) {
  require is_survey(state, zone, period, lines, is_provisional)

  claim needs_readings(state, meter, zone, period, is_provisional)
    == lines.any(line => line.meter == meter and line.volume is none)

  prove every line in lines {
    (line.volume is none) == has_uncovered_moment(state, zone, period, line, is_provisional)
  } by {
    line_shows_missing_readings(state, zone, period, line, is_provisional)
  }
}

spec fn has_uncovered_moment(
  state: State,
  zone: ZoneId,
  period: Period,
  line: Line,
  is_provisional: Bool,
) -> Bool {
  any at: Moment {
    period.has(at)
      and facts.role_of(state, line.meter, zone, at) == line.role
      and not (is_known(state, line.meter, at, is_provisional)
        and is_known(state, line.meter, at + 1us, is_provisional))
  }
}

proof fn line_shows_missing_readings(
  state: State,
  zone: ZoneId,
  period: Period,
  line: Line,
  is_provisional: Bool,
) {
  require is_right(state, zone, period, line, is_provisional)

  claim (line.volume is none) == has_uncovered_moment(state, zone, period, line, is_provisional)

  Line { meter, extent, .. } = line
  if line.volume is not none {
    prove every at: Moment {
      if extent.from <= at <= extent.to { is_known(state, meter, at, is_provisional) }
    } by {
      facts.is_known_between(state, meter, extent.from, at, extent.to, is_provisional)
    }
  }
}

// Whether a meter takes on this role or gives it up, within the period or at either end of it, at
// a moment when it wasn't read.
pub spec fn is_cut_between_readings(
  state: State,
  meter: MeterId,
  zone: ZoneId,
  role: Role,
  period: Period,
) -> Bool {
  any at: Moment {
    counted_before =
      period.from < at <= period.to and facts.role_of(state, meter, zone, at - 1us) == role
    counts_after = period.has(at) and facts.role_of(state, meter, zone, at) == role
    counted_before != counts_after and not is_read(state, meter, at)
  }
}

proof fn spans_end_at_cuts(state: State, meter: MeterId, zone: ZoneId, role: Role, period: Period) {
  spec spans = spans_of(state, meter, zone, role, period.from, period.to)
  claim is_cut_between_readings(state, meter, zone, role, period)
    == spans.any(span => is_divided(state, meter, span))
}

pub proof fn lines_show_estimates(
  state: State,
  zone: ZoneId,
  role: Role,
  period: Period,
  lines: [Line],
  is_provisional: Bool,
) {
  require is_survey(state, zone, period, lines, is_provisional)
  require every line in lines { line.role != role or line.volume is not none }

  claim lines.any(line => line.role == role and balance.is_estimated(line))
    == any meter: MeterId { is_cut_between_readings(state, meter, zone, role, period) }

  prove every line in lines {
    if line.role == role {
      balance.is_estimated(line) == is_cut_between_readings(state, line.meter, zone, role, period)
    }
  } by {
    spans_end_at_cuts(state, line.meter, zone, role, period)
  }
}

pub spec fn is_labeled(state: State, line: Line, is_provisional: Bool) -> Bool {
  (line.projection is not none)
      == (line.volume is not none and not is_covered(state, line.meter, line.extent.to))
    and if line.projection is not none {
      is_provisional and state.meters.row(line.meter)?.measures is some(:customer(_))
    }
}

pub proof fn right_line_is_labeled(
  state: State,
  zone: ZoneId,
  period: Period,
  line: Line,
  is_provisional: Bool,
) {
  require is_right(state, zone, period, line, is_provisional)

  claim is_labeled(state, line, is_provisional)
}

pub proof fn read_line_is_right_either_way(state: State, zone: ZoneId, period: Period, line: Line) {
  require is_right(state, zone, period, line, false), line.volume is not none

  claim is_right(state, zone, period, line, true)
}
