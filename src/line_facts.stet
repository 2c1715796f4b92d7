// What a line of a balance should say, in terms of the stored rows. Like facts.stet, it never runs.
import ./balance { Line }
import ./facts { estimate, highest, is_covered, is_read, lowest }
import ./ids { MeterId }
import ./period { Period }
import ./state { State }

// Whether a line says what its meter counted over these spans of time.
pub spec fn adds_up(state: State, line: Line, spans: [Period]) -> Bool {
  first = spans.first() else return false
  last = spans.last() else return false
  meter = line.meter
  if line.extent.from != first.from or line.extent.to != last.to { return false }
  if not (is_covered(state, meter, first.from) and is_covered(state, meter, last.to)) {
    return line.volume is none
  }

  counted = line.volume else return false
  counted.liters == spans.sum(span => estimate_in(state, meter, span))
    and counted.least == spans.sum(span => least_in(state, meter, span))
    and counted.most
      == min(spans.sum(span => most_in(state, meter, span)), most_in(state, meter, line.extent))
    and counted.is_estimate == spans.any(span => is_divided(state, meter, span))
}

pub spec fn estimate_in(state: State, meter: MeterId, span: Period) -> Int {
  estimate(state, meter, span.to) - estimate(state, meter, span.from)
}

pub spec fn least_in(state: State, meter: MeterId, span: Period) -> Int {
  max(lowest(state, meter, span.to) - highest(state, meter, span.from), 0)
}

pub spec fn most_in(state: State, meter: MeterId, span: Period) -> Int {
  highest(state, meter, span.to) - lowest(state, meter, span.from)
}

pub spec fn is_divided(state: State, meter: MeterId, span: Period) -> Bool {
  not (is_read(state, meter, span.from) and is_read(state, meter, span.to))
}
