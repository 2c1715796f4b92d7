// The water that passed a meter, going by any account of its dial, and how a line compares with it.
// It's added up a microsecond at a time, so it owes nothing to how the code cuts a period into
// spans. Like facts.stet, it never runs.
import ./balance { Line }
import ./facts { highest, is_covered, is_read, lowest, role_of }
import ./flow { Role }
import ./ids { MeterId, ZoneId }
import ./line_facts { is_right, least_in, most_in, spans_of }
import ./period { Period, are_apart }
import ./state { State }

// Whether the dials could truly have shown this: none ran backward, and each was read correctly.
pub spec fn is_possible(state: State, dial: fn(MeterId, Moment) -> Int) -> Bool {
  every meter: MeterId {
    every at: Moment {
      (if state.readings.row((meter, at)) is some(row) { dial(meter, at) == row.liters })
        and every later: Moment {
          if at <= later { dial(meter, at) <= dial(meter, later) }
        }
    }
  }
}

// Whether a meter's dial is rightly estimated at each end of a period where it counts for the zone,
// as it is if it was read then, and at its removal. Nothing is asked of a link, or of a meter at
// the moment of a move.
pub spec fn ends_are_right(
  state: State,
  dial: fn(MeterId, Moment) -> Int,
  meter: MeterId,
  zone: ZoneId,
  period: Period,
) -> Bool {
  from = period.from
  to = min(period.to, state.meters.row(meter)?.removed_at else period.to)
  counts_at_start = role_of(state, meter, zone, from) is some(:supplied)
      | some(:exported)
      | some(:consumed)
    and not facts.is_moved(state, meter, zone, from)
  counts_at_end = from < to
    and role_of(state, meter, zone, to - 1us) is some(:supplied) | some(:exported) | some(:consumed)

  (if counts_at_start { facts.estimate(state, meter, from) == dial(meter, from) })
    and (if counts_at_end { facts.estimate(state, meter, to) == dial(meter, to) })
}

// Whether each meter's ends are right, apart from those that moved into or out of the zone unread.
// Nothing is asked of those, nor of a link.
pub spec fn only_boundaries_are_in_doubt(
  state: State,
  dial: fn(MeterId, Moment) -> Int,
  zone: ZoneId,
  period: Period,
) -> Bool {
  every meter: MeterId {
    ends_are_right(state, dial, meter, zone, period) or every role: Role {
      spans = spans_of(state, meter, zone, role, period.from, period.to)
      spans.is_empty()
        or spans.any(span => line_facts.straddles_move(state, meter, zone, period, span))
    }
  }
}

// How far a meter's dial went from `from` until `to`, while it had this role for the zone.
pub spec fn passed(
  state: State,
  dial: fn(MeterId, Moment) -> Int,
  meter: MeterId,
  zone: ZoneId,
  role: Role,
  from: Moment,
  to: Moment,
) -> Int {
  decreases to.micros() - from.micros()

  if to <= from { return 0 }
  at = to - 1us
  earlier = passed(state, dial, meter, zone, role, from, at)
  if role_of(state, meter, zone, at) != role { return earlier }
  earlier + dial(meter, to) - dial(meter, at)
}

pub proof fn spans_miss_no_water(
  state: State,
  dial: fn(MeterId, Moment) -> Int,
  meter: MeterId,
  zone: ZoneId,
  role: Role,
  from: Moment,
  to: Moment,
) {
  decreases to.micros() - from.micros()
  claim passed(state, dial, meter, zone, role, from, to)
    == spans_of(state, meter, zone, role, from, to)
      .sum(span => dial(meter, span.to) - dial(meter, span.from))

  if from < to {
    spans_miss_no_water(state, dial, meter, zone, role, from, to - 1us)
  }
}

// This is why a line's `most` can be capped.
proof fn spans_have_no_more_than_the_whole(
  state: State,
  dial: fn(MeterId, Moment) -> Int,
  meter: MeterId,
  spans: [Period],
) {
  require is_possible(state, dial), are_apart(spans), spans.size > 0
  decreases spans.size

  claim spans.sum(span => dial(meter, span.to) - dial(meter, span.from))
    <= dial(meter, spans[spans.size - 1].to) - dial(meter, spans[0].from)

  if spans.size > 1 {
    spans_have_no_more_than_the_whole(state, dial, meter, spans[..spans.size - 1])
  }
}

proof fn dial_is_between_readings(
  state: State,
  dial: fn(MeterId, Moment) -> Int,
  meter: MeterId,
  at: Moment,
) {
  require is_possible(state, dial), facts.reading_by(state, meter, at) is not none

  claim lowest(state, meter, at) <= dial(meter, at)
  claim if is_covered(state, meter, at) { dial(meter, at) <= highest(state, meter, at) }
}

proof fn span_holds_the_truth(
  state: State,
  dial: fn(MeterId, Moment) -> Int,
  meter: MeterId,
  span: Period,
) {
  require is_possible(state, dial), facts.reading_by(state, meter, span.from) is not none

  spec truth = dial(meter, span.to) - dial(meter, span.from)
  claim least_in(state, meter, span) <= truth
  claim if is_covered(state, meter, span.to) { truth <= most_in(state, meter, span) }

  dial_is_between_readings(state, dial, meter, span.from)
  dial_is_between_readings(state, dial, meter, span.to)
}

// Whatever the dial truly did between its readings, a line's bounds hold the water that passed.
pub proof fn line_holds_the_truth(
  state: State,
  dial: fn(MeterId, Moment) -> Int,
  zone: ZoneId,
  period: Period,
  line: Line,
  is_provisional: Bool,
) {
  require is_possible(state, dial), is_right(state, zone, period, line, is_provisional)

  claim if line.volume is some(counted) {
    counted.allows(passed(state, dial, line.meter, zone, line.role, period.from, period.to))
  }

  Line { meter, role, extent, .. } = line
  spans = spans_of(state, meter, zone, role, period.from, period.to)
  prove line_facts.adds_up(state, line, spans, is_provisional)
  if line.volume is not none {
    spans_miss_no_water(state, dial, meter, zone, role, period.from, period.to)
    spans_have_no_more_than_the_whole(state, dial, meter, spans)
    span_holds_the_truth(state, dial, meter, extent)
    prove every span in spans {
      truth = dial(meter, span.to) - dial(meter, span.from)
      least_in(state, meter, span) <= truth
        and if is_covered(state, meter, extent.to) { truth <= most_in(state, meter, span) }
    } by {
      facts.is_known_between(state, meter, extent.from, span.from, extent.to, is_provisional)
      facts.is_known_between(state, meter, extent.from, span.to, extent.to, is_provisional)
      span_holds_the_truth(state, dial, meter, span)
    }

    sum_le(
      spans,
      span => least_in(state, meter, span),
      span => dial(meter, span.to) - dial(meter, span.from),
    )
    if is_covered(state, meter, extent.to) {
      sum_le(
        spans,
        span => dial(meter, span.to) - dial(meter, span.from),
        span => most_in(state, meter, span),
      )
    }
  }
}

// A line that's at no boundary is only estimated at the period's ends, so it's right if they are.
proof fn line_is_the_truth(
  state: State,
  dial: fn(MeterId, Moment) -> Int,
  zone: ZoneId,
  period: Period,
  line: Line,
  is_provisional: Bool,
) {
  require is_possible(state, dial), is_right(state, zone, period, line, is_provisional)
  require only_boundaries_are_in_doubt(state, dial, zone, period)

  claim if line.volume is some(counted) and not balance.is_at_boundary(line) {
    counted.liters == passed(state, dial, line.meter, zone, line.role, period.from, period.to)
  }

  Line { meter, role, .. } = line
  spans = spans_of(state, meter, zone, role, period.from, period.to)
  if line.volume is not none and not balance.is_at_boundary(line) {
    spans_miss_no_water(state, dial, meter, zone, role, period.from, period.to)
    prove every span in spans {
      line_facts.estimate_in(state, meter, span) == dial(meter, span.to) - dial(meter, span.from)
    } by {
      // Each end of the span was read, unless it's an end of the period or the meter's removal.
      prove not line_facts.straddles_move(state, meter, zone, period, span)

      // An end that was read has no error, and the premise says as much of the others.
      facts.a_reading_is_its_own_estimate(state, meter, span.from)
      facts.a_reading_is_its_own_estimate(state, meter, span.to)
    }
  }
}

// The same water, through all of the stored meters.
pub spec fn total(
  state: State,
  dial: fn(MeterId, Moment) -> Int,
  zone: ZoneId,
  role: Role,
  period: Period,
) -> Int {
  meter_ids(state).sum(meter => passed(state, dial, meter, zone, role, period.from, period.to))
}

pub spec fn lost(
  state: State,
  dial: fn(MeterId, Moment) -> Int,
  zone: ZoneId,
  period: Period,
) -> Int {
  total(state, dial, zone, :supplied, period)
    + total(state, dial, zone, :transferred_in, period)
    - total(state, dial, zone, :transferred_out, period)
    - total(state, dial, zone, :exported, period)
    - total(state, dial, zone, :consumed, period)
}

pub proof fn total_holds_the_truth(
  state: State,
  dial: fn(MeterId, Moment) -> Int,
  zone: ZoneId,
  role: Role,
  period: Period,
  lines: [Line],
  is_provisional: Bool,
) {
  require is_possible(state, dial), line_facts.is_survey(state, zone, period, lines, is_provisional)

  claim if balance.total(lines, role) is some(sum) {
    sum.allows(total(state, dial, zone, role, period))
  }

  lines_miss_no_water(state, dial, zone, role, period, lines, is_provisional)
  prove every line in lines {
    if line.volume is some(counted) {
      counted.allows(passed(state, dial, line.meter, zone, line.role, period.from, period.to))
    }
  } by {
    line_holds_the_truth(state, dial, zone, period, line, is_provisional)
  }
}

pub proof fn shown_loss_is_real(
  state: State,
  dial: fn(MeterId, Moment) -> Int,
  zone: ZoneId,
  period: Period,
  lines: [Line],
  is_provisional: Bool,
) {
  require is_possible(state, dial), line_facts.is_survey(state, zone, period, lines, is_provisional)
  require only_boundaries_are_in_doubt(state, dial, zone, period)

  claim if balance.loss(lines) is :known(shown) {
    truly_lost = lost(state, dial, zone, period)
    if shown.liters > 0 { 2 * truly_lost >= shown.liters } else { truly_lost <= 0 }
  }

  prove every line in lines {
    if line.volume is some(counted) {
      truth = passed(state, dial, line.meter, zone, line.role, period.from, period.to)
      counted.allows(truth) and (balance.is_at_boundary(line) or truth == counted.liters)
    }
  } by {
    line_holds_the_truth(state, dial, zone, period, line, is_provisional)
    line_is_the_truth(state, dial, zone, period, line, is_provisional)
  }

  if balance.loss(lines) is :known(_) {
    balance.a_known_loss_is_borne_out(
      lines,
      line => passed(state, dial, line.meter, zone, line.role, period.from, period.to),
    )
    prove every role: Role {
      total(state, dial, zone, role, period) == balance.sum_of(
        lines,
        role,
        line => passed(state, dial, line.meter, zone, line.role, period.from, period.to),
      )
    } by {
      lines_miss_no_water(state, dial, zone, role, period, lines, is_provisional)
    }
  }
}

pub proof fn total_is_the_estimate(
  state: State,
  zone: ZoneId,
  role: Role,
  period: Period,
  lines: [Line],
  is_provisional: Bool,
) {
  require line_facts.is_survey(state, zone, period, lines, is_provisional)

  claim if balance.total(lines, role) is some(sum) {
    sum.liters == total(state, (meter, at) => facts.estimate(state, meter, at), zone, role, period)
  }

  lines_miss_no_water(
    state,
    (meter, at) => facts.estimate(state, meter, at),
    zone,
    role,
    period,
    lines,
    is_provisional,
  )
  prove every line in lines {
    if line.volume is some(counted) {
      counted.liters == passed(
        state,
        (meter, at) => facts.estimate(state, meter, at),
        line.meter,
        zone,
        line.role,
        period.from,
        period.to,
      )
    }
  } by {
    spans_miss_no_water(
      state,
      (meter, at) => facts.estimate(state, meter, at),
      line.meter,
      zone,
      line.role,
      period.from,
      period.to,
    )
    prove line_facts.adds_up(
      state,
      line,
      spans_of(state, line.meter, zone, line.role, period.from, period.to),
      is_provisional,
    )
  }
}

pub spec fn meter_ids(state: State) -> [MeterId] { state.meters.contents().keys() }

// A zone's lines leave out no meter's water, and count none twice.
pub proof fn lines_miss_no_water(
  state: State,
  dial: fn(MeterId, Moment) -> Int,
  zone: ZoneId,
  role: Role,
  period: Period,
  lines: [Line],
  is_provisional: Bool,
) {
  require line_facts.is_survey(state, zone, period, lines, is_provisional)

  claim total(state, dial, zone, role, period) == lines.sum(line => if line.role == role {
    passed(state, dial, line.meter, zone, role, period.from, period.to)
  } else {
    0
  })

  prove every line in lines { meter_ids(state).has(line.meter) } by {
    line_facts.counts_at_its_start(state, zone, period, line, is_provisional)
  }

  prove every meter in meter_ids(state) {
    lines.any(line => line.meter == meter and line.role == role)
      or passed(state, dial, meter, zone, role, period.from, period.to) == 0
  } by {
    prove line_facts.has_lines_of(state, zone, period, lines, meter)
    passes_nothing_without_the_role(state, dial, meter, zone, role, period.from, period.to)
  }

  sum_by_lines(
    meter_ids(state),
    lines,
    role,
    meter => passed(state, dial, meter, zone, role, period.from, period.to),
  )
}

proof fn passes_nothing_without_the_role(
  state: State,
  dial: fn(MeterId, Moment) -> Int,
  meter: MeterId,
  zone: ZoneId,
  role: Role,
  from: Moment,
  to: Moment,
) {
  claim passed(state, dial, meter, zone, role, from, to) == 0
    or any at: Moment { from <= at < to and role_of(state, meter, zone, at) == role }
}

proof fn sum_by_lines(meters: [MeterId], lines: [Line], role: Role, amount: fn(MeterId) -> Int) {
  require meters.all_distinct(meter => meter), line_facts.are_in_order(lines)
  require every line in lines { meters.has(line.meter) }
  require every meter in meters {
    lines.any(line => line.meter == meter and line.role == role) or amount(meter) == 0
  }

  claim meters.sum(amount)
    == lines.sum(line => if line.role == role { amount(line.meter) } else { 0 })

  sum_by_rows_or_columns(
    meters,
    lines,
    (meter, line) => if line.meter == meter and line.role == role { amount(meter) } else { 0 },
    amount,
    line => if line.role == role { amount(line.meter) } else { 0 },
  )
}
