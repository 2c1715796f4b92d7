// These tests make up a small town in which every term's true flow is known, and compare its
// balances with a plain model that goes through the terms one by one.
import json
import server/scenarios
import ./calendar { hour }
import ./customers
import ./meter { Inlet, Link, Meter, Outlet }
import ./scenes
import ./state { MoveRow, ReadingRow, Section }

// A term is a third of 364 days, so that it isn't a whole number of
const hours_in_term = 2912
const last_term = 6

type Term = Int where 0 <= it <= last_term
type Place = Int where 0 <= it <= 2  // one of three zones, or of three sections
type Kind = supply | customer | export | link_up | link_down

data TownMove { section: Place, zone: Place, at: Term }

data TownMeter {
  kind: Kind,
  section: Place,
  used: [u16; last_term],
  is_read: [Bool; last_term + 1],
  has_end_readings: Bool,
  installed: Term?,
  removed: Term?,
}

// The moves are in the order that they're reported. A second one for the same moment is refused.
data Town {
  first_zones: [Place; 3],
  moves: List<TownMove>,
  meters: List<TownMeter>,
  is_provisional: Bool,
}

fn TownMeter.far_section(self) -> Int {
  (@section + if @kind is :link_up { 1 } else { 2 }) % 3
}

fn TownMeter.start(self) -> Int { @installed else 0 }
fn TownMeter.end(self) -> Int { max(@start(), @removed else last_term) }
fn TownMeter.true_dial(self, term: Int) -> Int { @used[..term].sum(liters => Int(liters)) }

fn TownMeter.was_read(self, term: Int) -> Bool {
  is_end = term == @start() or term == @end()
  @start() <= term <= @end() and (@is_read[term] or (is_end and @has_end_readings))
}

// The same town before its customers' last visit, with only their use left to project.
fn Town.before_the_visit(self) -> Town {
  var town = Town { ..self, is_provisional: true }
  for edit meter in town.meters {
    meter.has_end_readings = meter.kind is not :customer
    start = meter.start()
    meter.is_read[start] = true
  }

  town
}

// The model.

fn Town.zone_of(self, section: Int, term: Int) -> Int {
  var zone: Int = @first_zones[section], since = -1
  for move in @moves {
    if move.section == section and since < move.at <= term {
      zone = move.zone
      since = move.at
    }
  }

  zone
}

fn Town.role_of(self, meter: TownMeter, zone: Int, term: Int) -> Role? {
  if not meter.start() <= term < meter.end() { return none }
  (near, far) = (@zone_of(meter.section, term), @zone_of(meter.far_section(), term))
  match meter.kind {
    :supply if near == zone => :supplied
    :customer if near == zone => :consumed
    :export if near == zone => :exported
    :link_up | :link_down if near != far and near == zone => :transferred_out
    :link_up | :link_down if near != far and far == zone => :transferred_in
    else => none
  }
}

// The customers at the start of term `to`, before any valve that moves then.
fn Town.customers_at(self, zone: Int, to: Int) -> Int {
  @meters.count(meter => {
    is_in_service = meter.start() <= to and (meter.removed is none or to < meter.end())
    meter.kind is :customer and is_in_service and @zone_of(meter.section, to - 1) == zone
  })
}

fn TownMeter.guessed_dial(self, term: Int) -> Int? {
  var before: Int? = none, after: Int? = none
  for each in 0..=last_term {
    if @was_read(each) and each <= term { before = each }
    if @was_read(each) and each >= term and after is none { after = each }
  }

  (from, to) = (try before, try after)
  if from == to { return @true_dial(from) }
  @true_dial(from) + (@true_dial(to) - @true_dial(from)) * (term - from) / (to - from)
}

fn TownMeter.terms_read(self) -> List<Int> { [0, 1, 2, 3, 4, 5, 6].filter(term => @was_read(term)) }

fn TownMeter.hours_read(self) -> Int {
  terms = @terms_read()
  ((terms.last() else 0) - (terms.first() else 0)) * hours_in_term
}

fn TownMeter.daily_rate(self) -> Int? {
  if @kind is not :customer or @hours_read() < 28 * 24 { return none }
  terms = @terms_read()
  (@true_dial(try terms.last()) - @true_dial(terms[0])) * 24 / @hours_read()
}

// The lowest rate that at least half of the section's rates are no higher than.
fn Town.median_rate(self, section: Int) -> Int? {
  rates = @meters.filter(meter => meter.section == section).filter_map(meter => meter.daily_rate())
  rates.filter(rate => 2 * rates.count(other => other <= rate) >= rates.size).min()
}

// `liters` is how far the dial is taken to have gone since its last reading.
data ModelProjection is json.Json { basis: Text, liters: Int }

fn Town.projection(self, meter: TownMeter, term: Int) -> ModelProjection? {
  last = try meter.terms_read().last()
  hours = (term - last) * hours_in_term
  if not (@is_provisional and meter.kind is :customer and 0 < hours <= 364 * 24) { return none }
  if meter.hours_read() >= 364 * 24 {
    liters = (try meter.guessed_dial(term - 3)) - (try meter.guessed_dial(last - 3))
    return ModelProjection { basis: "last_year", liters }
  }

  if meter.daily_rate() is some(rate) {
    return ModelProjection { basis: "own_average", liters: rate * hours / 24 }
  }

  ModelProjection {
    basis: "section_median",
    liters: (try @median_rate(meter.section)) * hours / 24,
  }
}

fn Town.dial(self, meter: TownMeter, term: Int) -> Int? {
  projection = @projection(meter, term) else return meter.guessed_dial(term)
  (try meter.nearest_dial(term, -1)) + projection.liters
}

data Expected {
  liters: Int = 0,
  truth: Int = 0,
  is_estimate: Bool = false,
  is_projected: Bool = false,
}

fn Town.expected(self, zone: Int, role: Role, from: Int, to: Int) -> Expected? {
  var sum = Expected {}
  for meter in @meters {
    for term in from..to {
      if @role_of(meter, zone, term) != role { continue }
      sum.liters += (try @dial(meter, term + 1)) - (try @dial(meter, term))
      if @projection(meter, term + 1) is not none { sum.is_projected = true }
      sum.truth += Int(meter.used[term])
      starts = term == from or @role_of(meter, zone, term - 1) != role
      ends = term + 1 == to or @role_of(meter, zone, term + 1) != role
      if (starts and not meter.was_read(term)) or (ends and not meter.was_read(term + 1)) {
        sum.is_estimate = true
      }
    }
  }

  sum
}

// The same town, in the store.

fn moment(term: Int) -> Moment { hour(hours_in_term * term) }
fn zone_id(zone: Int) -> ZoneId { ZoneId("zone-{zone}") }
fn section_id(section: Int) -> SectionId { SectionId("section-{section}") }

fn Town.stored(self) -> State {
  var state = State {}
  for section, first_zone in @first_zones {
    state.sections.insert(section_id(section), Section {
      name: "a section",
      first_zone: zone_id(first_zone),
    })
  }

  for move in @moves {
    key = (section_id(move.section), moment(move.at))
    row = MoveRow { zone: zone_id(move.zone), valve: none, reported_by: "tess", reported_at: key.1 }
    if not state.moves.has(key) { state.moves.insert(key, row) }
  }

  for number, meter in @meters {
    id = MeterId("meter-{number}")
    state.meters.insert(id, meter.stored())
    for term in 0..=last_term {
      row = ReadingRow {
        liters: meter.true_dial(term),
        reported_by: "tess",
        reported_at: moment(term),
      }

      if meter.was_read(term) { state.readings.insert((id, moment(term)), row) }
    }
  }

  state
}

fn TownMeter.stored(self) -> Meter {
  near = section_id(@section)
  measures: Pipe = match @kind {
    :supply => :supply(Inlet { into: near })
    :customer => :customer(Outlet { from: near })
    :export => :export(Outlet { from: near })
    :link_up | :link_down => :link(Link { from: near, into: section_id(@far_section()) })
  }

  Meter {
    measures,
    installed_at: @installed.map(term => moment(term)),
    removed_at: @removed.map(_ => moment(@end())),
  }
}

fn Town.lines_for(self, state: State, zone: Int, from: Int, to: Int) -> List<Line> {
  lines(state, zone_id(zone), Period { from: moment(from), to: moment(to) }, @is_provisional)
}

test "every total agrees with the model, and its range holds the truth" (
  town: Town,
  one: Term,
  other: Term,
) {
  (from, to) = if one == other { (0, last_term) } else { (min(one, other), max(one, other)) }
  state = town.stored()
  for zone in 0..3 {
    found = town.lines_for(state, zone, from, to)
    for role in Role.all {
      actual = balance.total(found, role)
      if town.expected(zone, role, from, to) is some(expected) {
        expect actual is some(total)
          and total.liters == expected.liters
          and total.is_estimate == expected.is_estimate
          and total.least is some(least)
          and (total.most is none) == expected.is_projected
          and least <= expected.truth <= (total.most else expected.truth)
          and (total.is_estimate or total.least == total.most)
      } else {
        expect actual is none and balance.loss(found) == :missing_readings
      }
    }
  }
}

test "as much enters zones as leaves them, through each meter" (town: Town) {
  var read_town = copy town
  for edit meter in read_town.meters { meter.has_end_readings = true }
  state = read_town.stored()
  for to in 1..=last_term {
    all_lines = [0, 1, 2].flat_map(zone => town.lines_for(state, zone, to / 2, to))
    for id in state.meters.all().keys() {
      own = all_lines.filter(line => line.meter == id)
      expect balance.total(own, :transferred_in) is some(entered)
        and balance.total(own, :transferred_out)?.liters == entered.liters
    }
  }
}

test "a late move changes no balance that ended by its moment" (town: Town, move: TownMove) {
  (before, after) = (town.stored(), Town { ..town, moves: town.moves + [move] }.stored())
  for zone in 0..3 {
    for from in 0..move.at {
      expect town.lines_for(after, zone, from, move.at)
        == town.lines_for(before, zone, from, move.at)
      period = Period { from: moment(from), to: moment(move.at) }
      expect customers.count(after, zone_id(zone), period)
        == customers.count(before, zone_id(zone), period)
    }
  }
}

// A line for a meter that was read exactly, and accounts for all that the zone truly lost or
// gained.
fn Town.remainder(self, zone: Int) -> Line {
  liters = Role.all.sum(role => {
    counted = @expected(zone, role, 0, last_term) else panic("every meter was read at its ends")
    if role is :supplied | :transferred_in { counted.truth } else { -counted.truth }
  })

  Line {
    meter: "remainder",
    role: if liters < 0 { :supplied } else { :consumed },
    extent: Period { from: moment(0), to: moment(last_term) },
    volume: Volume {
      liters: liters.abs(),
      least: liters.abs(),
      most: liters.abs(),
      is_estimate: false,
    },
    straddles_move: false,
  }
}

test "with readings at a period's ends, no moves show a loss in a zone that lost nothing" (
  town: Town,
) {
  var read_town = copy town
  for edit meter in read_town.meters { meter.has_end_readings = true }
  state = read_town.stored()
  for zone in 0..3 {
    found = town.lines_for(state, zone, 0, last_term) + [read_town.remainder(zone)]
    if balance.loss(found) is :known(lost) { expect lost.liters <= 0 }
  }
}

test "moves neither make nor lose projected water" (drawn: Town) {
  town = drawn.before_the_visit()
  with_and_without = [town.stored(), Town { ..town, moves: [] }.stored()]
  for to in 1..=last_term {
    sums = with_and_without[..].map(state => {
      all_lines = [0, 1, 2].flat_map(zone => town.lines_for(state, zone, to / 2, to))
      used = try balance.total(all_lines, :consumed)
      some((used.liters, all_lines.sum(line => line.projection?.liters else 0)))
    })

    expect sums[0] == sums[1]
  }
}

// The whole reply, with the town entered through the routes.

data Figure { liters: Int = 0, is_estimate: Bool = false, least: Int? = 0, most: Int? = 0 }
Figure is json.Json { writes_null = true }

fn plus(one: Int?, other: Int?) -> Int? { (try one) + (try other) }
fn minus(one: Int?, other: Int?) -> Int? { (try one) - (try other) }

data ModelLine {
  meter: Text,
  role: Role,
  figure: Figure?,
  projection: ModelProjection?,
  is_at_boundary: Bool,
}

// The dial at the nearest reading, looking a term at a time in the direction of `step`.
fn TownMeter.nearest_dial(self, term: Int, step: Int) -> Int? {
  var at = term
  while 0 <= at <= last_term {
    if @was_read(at) { return @true_dial(at) }
    at += step
  }

  none
}

// What the meter counted in these terms, which are in order.
fn Town.figure(self, meter: TownMeter, terms: [Int]) -> Figure? {
  var sum = Figure {}
  for start in terms.filter(term => not terms.has(term - 1)) {
    var end = start
    while terms.has(end) { end += 1 }
    sum.liters += (try @dial(meter, end)) - (try @dial(meter, start))
    proved = minus(meter.nearest_dial(end, -1), meter.nearest_dial(start, 1)) else 0
    sum.least = plus(sum.least, max(proved, 0))
    sum.most = plus(sum.most, minus(meter.nearest_dial(end, 1), meter.nearest_dial(start, -1)))
    if not (meter.was_read(start) and meter.was_read(end)) { sum.is_estimate = true }
  }

  most = sum.most else return sum
  whole = minus(meter.nearest_dial(terms[terms.size - 1] + 1, 1), meter.nearest_dial(terms[0], -1))
  Figure { ..sum, most: min(most, try whole) }
}

fn Town.projection_in(self, meter: TownMeter, terms: [Int]) -> ModelProjection? {
  at_end = try @projection(meter, terms[terms.size - 1] + 1)
  liters = terms.sum(term => {
    (@projection(meter, term + 1)?.liters else 0) - (@projection(meter, term)?.liters else 0)
  })

  ModelProjection { basis: at_end.basis, liters }
}

// Whether the meter's section joined or left the zone as this term began, with no reading taken.
fn Town.moved_unread(self, meter: TownMeter, zone: Int, term: Int) -> Bool {
  (@zone_of(meter.section, term - 1) == zone) != (@zone_of(meter.section, term) == zone)
    and not meter.was_read(term)
}

fn Town.model_lines(self, zone: Int, from: Int, to: Int) -> List<ModelLine> {
  var found = List<ModelLine>()
  for number, meter in @meters {
    for role in Role.all {
      var terms = List<Int>()
      for term in from..to {
        if @role_of(meter, zone, term) == role { terms.push(term) }
      }

      if terms.is_empty() { continue }
      var is_at_boundary = role is :transferred_in | :transferred_out
      for term in max(from, meter.start())..min(to, meter.end()) {
        has_term_beside = terms.has(term) or terms.has(term - 1)
        if has_term_beside and @moved_unread(meter, zone, term) { is_at_boundary = true }
      }

      figure = @figure(meter, terms)
      found.push(ModelLine {
        meter: "meter-{number}",
        role,
        figure,
        projection: if figure is none { none } else { @projection_in(meter, terms) },
        is_at_boundary,
      })
    }
  }

  found.sorted_by(line => copy line.meter)
}

fn model_total(model: [ModelLine], roles: [Role]) -> Figure? {
  var sum = Figure {}
  for line in model.filter(line => roles.has(line.role)) {
    figure = try line.figure
    sum.liters += figure.liters
    sum.least = plus(sum.least, figure.least)
    sum.most = plus(sum.most, figure.most)
    if figure.is_estimate { sum.is_estimate = true }
  }

  sum
}

fn model_rate(lost: Figure, houses: Int, terms: Int) -> Figure? {
  if houses == 0 { return none }
  hours = houses * terms * hours_in_term
  Figure {
    liters: (lost.liters * 24).floor_div(hours),
    is_estimate: lost.is_estimate,
    least: lost.least.map(least => (least * 24).floor_div(hours)),
    most: lost.most.map(most => (most * 24).floor_div(hours)),
  }
}

fn expect_incomplete(reply: scenarios.Reply, reason: Str, doubtful: [ModelLine]) {
  var meters = doubtful.map(line => copy line.meter)
  meters.dedup()
  expect reply.text_at("status") == "incomplete" and reply.json_at("loss") == "null"
  expect reply.json_at("loss_per_customer_day") == "null"
  expect reply.text_at("incomplete.reason") == reason
  expect reply.json_at("incomplete.meters") == json.encode(meters)
}

fn expect_reply(reply: scenarios.Reply, model: [ModelLine], houses: Int, terms: Int) {
  expect reply.int_at("customers") == houses
  for role in Role.all {
    expect reply.json_at(role.name) == json.encode(model_total(model, [role]))
  }

  expect reply.int_at("meters.size") == model.size
  for i, line in model {
    expect reply.text_at("meters.{i}.meter") == line.meter
      and reply.text_at("meters.{i}.role") == line.role.name
      and reply.json_at("meters.{i}.volume") == json.encode(line.figure)
      and reply.json_at("meters.{i}.projection") == json.encode(line.projection)
  }

  expect reply.int_at("projected_liters") == model.sum(line => line.projection?.liters else 0)

  unread = model.filter(line => line.figure is none)
  if not unread.is_empty() { return expect_incomplete(reply, "missing_readings", unread) }

  entered = model_total(model, [:supplied, :transferred_in]) else panic("all were read")
  left = model_total(model, [:transferred_out, :exported, :consumed]) else panic("all were read")
  doubtful = model.filter(line => line.is_at_boundary and line.figure?.is_estimate == true)
  received = model_total(doubtful, [:supplied, :transferred_in]) else panic("all were read")
  sent = model_total(doubtful, [:transferred_out, :exported, :consumed]) else panic("all were read")
  lost = Figure {
    liters: entered.liters - left.liters,
    is_estimate: entered.is_estimate or left.is_estimate,
    least: minus(entered.least, left.most),
    most: minus(entered.most, left.least),
  }

  // The boundary estimates range over their bounds, and every other entry is left as it is.
  others = lost.liters - received.liters + sent.liters
  lowest = plus(others, minus(received.least, sent.most))
  highest = plus(others, minus(received.most, sent.least))
  is_shown = (lost.liters > 0 and lowest is some(low) and 2 * low >= lost.liters)
    or (lost.liters <= 0 and highest is some(high) and high <= 0)
  if not is_shown {
    return expect_incomplete(reply, "uncertain_transfer", doubtful)
  }

  expect reply.json_at("loss") == json.encode(lost) and reply.json_at("incomplete") == "null"
  expect reply.json_at("loss_per_customer_day") == json.encode(model_rate(lost, houses, terms))
  if model.any(line => line.projection is not none) {
    expect reply.text_at("status") == "provisional"
  } else if lost.is_estimate {
    expect reply.text_at("status") == "estimated"
  } else {
    expect reply.text_at("status") == "measured"
  }
}

fn Town.post(self) {
  for zone in 0..3 { scenes.add_zone("zone-{zone}") }
  for section, zone in @first_zones { scenes.add_section("section-{section}", "zone-{zone}") }
  for number, meter in @meters {
    id = "meter-{number}"
    stored = meter.stored()
    body = json.object()
      .put("measures", stored.measures)
      .put("installed_at", stored.installed_at)
      .put("removed_at", stored.removed_at)
    expect scenes.post_meter(id, body).status() == 201
    for term in reverse 0..last_term + 1 {
      if not meter.was_read(term) { continue }
      expect scenes.post_reading(id, moment(term), meter.true_dial(term)).status() == 201
    }
  }

  for i, move in @moves {
    first = @moves[..i].first_where(other => other.section == move.section and other.at == move.at)
    status = if first is none { 201 } else if first?.zone == move.zone { 200 } else { 409 }
    expect scenes.post_move("section-{move.section}", "zone-{move.zone}", moment(move.at)).status()
      == status
  }
}

fn Town.expect_replies(self) {
  scenes.with_server(() => {
    @post()
    for (from, to) in [(0, last_term), (0, 2), (1, 5), (3, 4)] {
      for zone in 0..3 {
        path = scenes.balance_path("zone-{zone}", moment(from), moment(to))
        reply = scenes.supervisor().get("{path}&provisional={@is_provisional}")
        expect_reply(reply, @model_lines(zone, from, to), @customers_at(zone, to), to - from)
      }
    }
  })
}

test "the server's whole reply agrees with the model" (drawn: Town, has_all_end_readings: Bool)
    with scenarios {
  set_time_limit(120s)
  var town = copy drawn
  for edit meter in town.meters {
    meter.has_end_readings = meter.has_end_readings or has_all_end_readings
  }

  town.expect_replies()
}

test "so does a provisional reply, where only customers lack readings" (drawn: Town)
    with scenarios {
  set_time_limit(120s)
  drawn.before_the_visit().expect_replies()
}
