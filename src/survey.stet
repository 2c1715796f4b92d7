// Finds the meters that count for a zone in a period, and what each of them counted.
import ./balance { Line, Projection }
import ./dial { Dial }
import ./facts
import ./flow { Flow, Role }
import ./forecast { Forecast, Medians, medians_are_right }
import ./forecast_facts
import ./history { History }
import ./ids { MeterId, SectionId, ZoneId }
import ./line_facts
import ./meter { Pipe }
import ./period { Period, are_apart, same_moments_same_spans }
import ./state { State }
import ./volume { Volume }

// One zone's survey for one period, and what its meters share as it goes. A section's history is
// fetched once. It begins just before the period, so that it shows a move at the very start.
type Survey {
  zone: ZoneId,
  period: Period,
  is_provisional: Bool,
  histories: Map<SectionId, Frozen<History>> = Map(),
  medians: Medians = Medians(),
}

spec fn Survey.histories_are_right(self, state: State) -> Bool {
  every id, history in @histories {
    every at: Moment {
      if @period.from - 1us <= at < @period.to {
        facts.zone_of(state, id, at) == history.zone_at(at)
      }
    }
  }
}

// The lines are in the order of their meters' ids. Only provisional ones are ever projected.
pub fn lines(state: State, zone: ZoneId, period: Period, is_provisional: Bool) -> List<Line> {
  claim line_facts.is_survey(state, zone, period, result, is_provisional)

  var found = List<Line>(), survey = Survey { zone, period, is_provisional }
  ids = meters_near(state, zone)
  for done, id in ids {
    invariant every line in found {
      line_facts.is_right(state, zone, period, line, is_provisional)
        and done > 0
        and line.meter <= ids[done - 1]
    }

    invariant every i in 0..done { line_facts.has_lines_of(state, zone, period, found, ids[i]) }

    found.append(survey.lines_of(state, id))
  }

  found
}

// A line for each role that this meter had for the zone.
fn Survey.lines_of(edit self, state: State, id: MeterId) -> List<Line> {
  proved require @histories_are_right(state) and medians_are_right(state, @medians)
  claim @histories_are_right(state) and medians_are_right(state, @medians)
  claim every line in result {
    line.meter == id and line_facts.is_right(state, @zone, @period, line, @is_provisional)
  }

  claim line_facts.has_lines_of(state, @zone, @period, result, id)
  claim line_facts.are_in_order(result)

  meter = state.meters.get(id) else panic("an index only lists stored meters")
  service = meter.service_during(@period) else return []
  flow = @flow_of(state, meter.measures)
  var found = List<Line>()
  for done, role in Role.all {
    invariant every line in found {
      line.meter == id
        and Int(line.role) < done
        and line_facts.is_right(state, @zone, @period, line, @is_provisional)
    }

    invariant every at: Moment {
      if @period.has(at) and facts.role_of(state, id, @zone, at) is some(had) and Int(had) < done {
        found.any(line => line.meter == id and line.role == had)
      }
    }

    spans = flow.spans(@zone, role, service)
    proof same_moments_same_spans(
      spans,
      line_facts.spans_of(state, id, @zone, role, @period.from, @period.to),
    )
    if spans.is_empty() { continue }

    straddles_move = spans.any(span => {
      (@begins_with_move(span, flow) and not state.readings.has((id, span.from)))
        or (ends_with_move(span, service) and not state.readings.has((id, span.to)))
    })

    prove straddles_move
      == spans.any(span => line_facts.straddles_move(state, id, @zone, @period, span))

    until = spans[spans.size - 1].to
    forecast = if @is_provisional { Forecast.of(state, id, until, edit @medians) } else { none }
    line = line_of(state, id, role, spans, straddles_move, forecast)
    prove line_facts.adds_up(state, line, spans, @is_provisional)
    found.push(line)
  }

  found
}

// A span that begins after the period does could also begin with its meter's installation. That's
// taken for a move too, which is harmless, since a meter that wasn't read then has no volume.
fn Survey.begins_with_move(self, span: Period, flow: Flow) -> Bool {
  span.from != @period.from
    or flow.role_at(@zone, span.from - 1us) != flow.role_at(@zone, span.from)
}

// `service` is the part of the period in which the meter was in service. Only a move ends a span
// before that's over.
fn ends_with_move(span: Period, service: Period) -> Bool { span.to < service.to }

fn Survey.flow_of(edit self, state: State, pipe: Pipe) -> Flow {
  proved require @histories_are_right(state)
  claim @histories_are_right(state)
  claim every zone: ZoneId {
    every at: Moment {
      if @period.from - 1us <= at < @period.to {
        result.role_at(zone, at) == facts.pipe_role(state, pipe, zone, at)
      }
    }
  }

  for id in pipe.sections() {
    if not @histories.has(id) {
      @histories[id] = Frozen.of(state.history(id, @period.from - 1us, @period.to))
    }
  }

  match pipe {
    :supply(inlet) => :supply(@histories[inlet.into])
    :customer(outlet) => :customer(@histories[outlet.from])
    :export(outlet) => :export(@histories[outlet.from])
    :link(link) => :link(@histories[link.from], @histories[link.into])
  }
}

// The meters on every section that has ever been in the zone.
fn meters_near(state: State, zone: ZoneId) -> List<MeterId> {
  claim every i in 1..result.size { result[i - 1] < result[i] }
  claim every id: MeterId {
    every at: Moment { facts.role_of(state, id, zone, at) is none or result.has(id) }
  }

  var ids = Set<MeterId>()
  sections = state.sections_ever_in(zone)
  for section in sections {
    invariant every id: MeterId {
      every each in sections {
        if not _rest.has(each)
            and state.meters.row(id) is some(meter)
            and meter.measures.sections().has(each) {
          ids.has(id)
        }
      }
    }

    ids.extend(state.meters_on(section))
  }

  ids.keys().sorted()
}

spec fn is_none_or_right(state: State, meter: MeterId, forecast: Forecast?) -> Bool {
  if forecast is some(ahead) { ahead.is_for(state, meter) } else { true }
}

fn line_of(
  state: State,
  meter: MeterId,
  role: Role,
  spans: [Period],
  straddles_move: Bool,
  forecast: Forecast?,
) -> Line {
  proved require not spans.is_empty() and are_apart(spans)
  proved require is_none_or_right(state, meter, forecast)
  proved require if forecast is some(ahead) { ahead.last.at < spans[spans.size - 1].to }

  claim result.meter == meter and result.role == role and result.straddles_move == straddles_move
  claim line_facts.adds_up(state, result, spans, forecast is not none)

  extent = Period { from: spans[0].from, to: spans[spans.size - 1].to }
  whole = counted(state, meter, extent, forecast)
    else return Line { meter, role, extent, volume: none, straddles_move }
  usage = if spans.size == 1 {
    whole
  } else {
    counted_in_parts(state, meter, spans, whole, forecast)
  }

  projection = forecast.map(ahead => Projection { basis: ahead.basis(), liters: usage.projected })
  Line { meter, role, extent, volume: usage.volume, straddles_move, projection }
}

// `projected` is how many of the volume's liters fall after the meter's last reading.
data Usage { volume: Volume, projected: Int }

// `whole` is what the meter counted from the start of the first span to the end of the last.
fn counted_in_parts(
  state: State,
  meter: MeterId,
  spans: [Period],
  whole: Usage,
  forecast: Forecast?,
) -> Usage {
  proved require is_none_or_right(state, meter, forecast)
  claim result.volume.liters == spans.sum(span => line_facts.estimate_in(state, meter, span))
  claim balance.is_bound(
    result.volume.least,
    false,
    spans.sum(span => line_facts.least_in(state, meter, span)),
  )
  claim if whole.volume.most is some(cap) {
    balance.is_bound(
      result.volume.most,
      spans.any(span => not facts.is_covered(state, meter, span.to)),
      min(spans.sum(span => line_facts.most_in(state, meter, span)), cap),
    )
  }

  claim (result.volume.most is none)
    == spans.any(span => not facts.is_covered(state, meter, span.to))
  claim result.volume.is_estimate == spans.any(span => line_facts.is_divided(state, meter, span))
  claim result.projected == spans.sum(span => line_facts.projected_in(state, meter, span))

  var sum = volume.zero, projected = 0
  for done, span in spans {
    invariant balance.is_bound(
      sum.least,
      false,
      spans[..done].sum(each => line_facts.least_in(state, meter, each)),
    )
    invariant balance.is_bound(
      sum.most,
      spans[..done].any(each => not facts.is_covered(state, meter, each.to)),
      spans[..done].sum(each => line_facts.most_in(state, meter, each)),
    )

    part =
      counted(state, meter, span, forecast) else panic("what covers the whole covers each part")
    sum = sum.plus(part.volume)
    projected += part.projected
  }

  // Spans between the same two readings can't each have had all of that water.
  if sum.most is some(most) and whole.volume.most is some(cap) {
    sum = Volume { ..sum, most: min(most, cap) }
  }

  Usage { volume: sum, projected }
}

fn counted(state: State, meter: MeterId, span: Period, forecast: Forecast?) -> Usage? {
  proved require is_none_or_right(state, meter, forecast)
  claim (result is not none) == line_facts.is_known_in(state, meter, span, forecast is not none)
  claim if result is some(usage) {
    found = usage.volume
    found.liters == line_facts.estimate_in(state, meter, span)
      and balance.is_bound(found.least, false, line_facts.least_in(state, meter, span))
      and balance.is_bound(
        found.most,
        not facts.is_covered(state, meter, span.to),
        line_facts.most_in(state, meter, span),
      )
      and found.is_estimate == line_facts.is_divided(state, meter, span)
      and usage.projected == line_facts.projected_in(state, meter, span)
  }

  start = try read_or_projected(state, meter, span.from, forecast)
  end = try read_or_projected(state, meter, span.to, forecast)
  Usage { volume: volume.between(start, end), projected: end.projected() - start.projected() }
}

fn read_or_projected(state: State, meter: MeterId, at: Moment, forecast: Forecast?) -> Dial? {
  proved require is_none_or_right(state, meter, forecast)
  claim (result is not none) == facts.is_known(state, meter, at, forecast is not none)
  claim if result is some(found) {
    found.liters == facts.estimate(state, meter, at)
      and found.least == facts.lowest(state, meter, at)
      and (if found.most is some(most) { most == facts.highest(state, meter, at) })
      and (found.most is not none) == facts.is_covered(state, meter, at)
      and found.is_estimate == not facts.is_read(state, meter, at)
      and found.projected() == forecast_facts.advance(state, meter, at)
  }

  if forecast is some(ahead) and at > ahead.last.at { return ahead.dial_at(state, meter, at) }
  state.dial_at(meter, at)
}
