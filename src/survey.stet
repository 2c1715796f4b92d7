// Finds the meters that count for a zone in a period, and what each of them counted.
import ./balance { Line }
import ./dial { Dial }
import ./facts
import ./flow { Flow, Role }
import ./history { History }
import ./ids { MeterId, SectionId, ZoneId }
import ./line_facts
import ./meter { Pipe }
import ./period { Period }
import ./state { State }
import ./volume { Volume }

// A section's history is fetched once, and shared by all of its meters.
type Histories = Map<SectionId, Frozen<History>>

// The lines are in the order of their meters' ids.
pub fn lines(state: State, zone: ZoneId, period: Period) -> List<Line> {
  var found = List<Line>(), histories = Histories()
  for id in meters_near(state, zone) {
    meter = state.meters.get(id) else panic("an index only lists stored meters")
    service = meter.service_during(period) else continue
    flow = flow_of(state, meter.measures, period, edit histories)
    for role in Role.all {
      if line_of(state, id, role, flow.spans(zone, role, service)) is some(line) {
        found.push(line)
      }
    }
  }

  found
}

// The meters on every section that has ever been in the zone.
fn meters_near(state: State, zone: ZoneId) -> List<MeterId> {
  var sections = Set.of(state.sections.all_with_key(it => it.first_zone, zone).keys())
  for move in state.moves.all_with_key(it => it.zone, zone) { _ = sections.add(move.key().0) }

  var ids = Set<MeterId>()
  for section in sections {
    ids.extend(state.meters.all_with_key(it => it.section, section).keys())
  }

  ids.keys().sorted()
}

fn flow_of(state: State, pipe: Pipe, period: Period, edit histories: Histories) -> Flow {
  for id in pipe.sections() {
    if not histories.has(id) {
      histories[id] = Frozen.of(state.history(id, period.from, period.to))
    }
  }

  match pipe {
    :supply(inlet) => :supply(histories[inlet.into])
    :customer(outlet) => :customer(histories[outlet.from])
    :export(outlet) => :export(histories[outlet.from])
    :link(link) => :link(histories[link.from], histories[link.into])
  }
}

fn line_of(state: State, meter: MeterId, role: Role, spans: [Period]) -> Line? {
  claim (result is none) == spans.is_empty()
  claim if result is some(line) {
    line.meter == meter and line.role == role and line_facts.adds_up(state, line, spans)
  }

  extent = Period { from: (try spans.first()).from, to: (try spans.last()).to }
  whole = counted(state, meter, extent)
  if spans.size == 1 or whole is none { return Line { meter, role, extent, volume: whole } }

  var sum = volume.zero
  for span in spans {
    sum = sum.plus(
      counted(state, meter, span) else panic("readings that cover the whole cover each part")
    )
  }

  // Spans between the same two readings can't each have had all of that water.
  Line {
    meter,
    role,
    extent,
    volume: whole.map(all => Volume { ..sum, most: min(sum.most, all.most) }),
  }
}

fn counted(state: State, meter: MeterId, span: Period) -> Volume? {
  claim (result is not none)
    == (facts.is_covered(state, meter, span.from) and facts.is_covered(state, meter, span.to))
  claim if result is some(found) {
    found.liters == line_facts.estimate_in(state, meter, span)
      and found.least == line_facts.least_in(state, meter, span)
      and found.most == line_facts.most_in(state, meter, span)
      and found.is_estimate == line_facts.is_divided(state, meter, span)
  }

  volume.between(try dial_of(state, meter, span.from), try dial_of(state, meter, span.to))
}

// Returns none before a meter's first reading and after its last, where nothing is guessed.
fn dial_of(state: State, meter: MeterId, at: Moment) -> Dial? {
  claim (result is not none) == facts.is_covered(state, meter, at)
  claim if result is some(found) {
    found.liters == facts.estimate(state, meter, at)
      and found.least == facts.lowest(state, meter, at)
      and found.most == facts.highest(state, meter, at)
      and found.is_estimate == not facts.is_read(state, meter, at)
  }

  dial.dial_at(try state.last_reading_by(meter, at), try state.first_reading_from(meter, at), at)
}
