// The route for a zone's balance.
part guarantees

import error
import json { Json }
import server/http { Request }
import server/verbs { Verbs }
import ./access { Supervisor }
import ./balance { Line, Loss, Projection }
import ./facts
import ./flow { Role }
import ./ids { MeterId, ZoneId }
import ./line_facts
import ./network
import ./period { Period }
import ./requests { Time }
import ./state { database, State }
import ./survey
import ./volume { Volume }
import ./water

pub fn add_routes(edit router: http.Router<Text>) { router.read("GET /zones/:id/balance", show) }

data Figure { liters: Int, is_estimate: Bool, least: Int?, most: Int? }
Figure is Json { writes_null = true }

data LineJson {
  meter: MeterId,
  role: Role,
  from: Moment,
  to: Moment,
  volume: Figure?,
  projection: Projection?,
}

LineJson is Json { writes_null = true }

type Status = measured | estimated | provisional | incomplete
type Reason = missing_readings | uncertain_transfer

// `meters` are those that need more readings.
data Shortfall is Json { reason: Reason, meters: List<MeterId> }

data BalanceJson {
  zone: ZoneId,
  from: Moment,
  to: Moment,
  status: Status,
  incomplete: Shortfall?,
  loss: Figure?,
  customers: Size,
  loss_per_customer_day: Figure?,
  supplied: Figure?,
  transferred_in: Figure?,
  transferred_out: Figure?,
  exported: Figure?,
  consumed: Figure?,
  projected_liters: Int,
  meters: List<LineJson>,
}

BalanceJson is Json { writes_null = true }

// A query's Bool would also take other words, such as "yes".
type Flag = Text where it == "true" or it == "false", "must be true or false"

data BalanceQuery is http.Query { from: Time, to: Time, provisional: Flag = "false" }

fn show(_: Supervisor, request: Request, id: ZoneId, query: BalanceQuery) -> BalanceJson {
  period = requests.checked_period(query.from, query.to)
  database.read(request, state => {
    if not state.zones.has(id) { fail error.not_found() }
    report(state, id, period, query.provisional == "true")
  })
}

// guarantees.stet says what's proved of this.
fn report(state: State, zone: ZoneId, period: Period, is_provisional: Bool) -> BalanceJson {
  lines = survey.lines(state, zone, period, is_provisional)
  balance_json(zone, period, lines, survey.customers(state, zone, period))
}

fn balance_json(zone: ZoneId, period: Period, lines: [Line], customers: Size) -> BalanceJson {
  claim if succeeds { reports(result, zone, period, lines) }
  claim if succeeds {
    result.customers == customers
      and is_rate(result.loss_per_customer_day, result.loss, customers, period)
  }

  // A balance is only refused if one of its figures is too large.
  claim if fails {
    (balance.loss(lines) is :known(lost) and not fits(lost))
      or (any role: Role { not fits(balance.total(lines, role)) })
      or lines.any(line => not fits(line.volume))
      or not Int.min_value() <= lines.sum(projected_of) <= Int.max_value()
  }

  loss = balance.loss(lines)
  prove if shortfall(loss, lines) is some(why) { not why.meters.is_empty() }
  known_loss: Volume? = if loss is :known(lost) { lost } else { none }
  shown_loss = figure(known_loss)
  BalanceJson {
    zone,
    from: period.from,
    to: period.to,
    status: status_of(loss, lines),
    incomplete: shortfall(loss, lines),
    loss: shown_loss,
    customers,
    loss_per_customer_day: per_customer_day(shown_loss, customers, period),
    supplied: figure(balance.total(lines, :supplied)),
    transferred_in: figure(balance.total(lines, :transferred_in)),
    transferred_out: figure(balance.total(lines, :transferred_out)),
    exported: figure(balance.total(lines, :exported)),
    consumed: figure(balance.total(lines, :consumed)),
    projected_liters: projected_liters(lines),
    meters: lines.map(line => LineJson {
      meter: line.meter,
      role: line.role,
      from: line.extent.from,
      to: line.extent.to,
      volume: figure(line.volume),
      projection: line.projection,
    }),
  }
}

// Returns none if there's no loss or no customer, or if any of its numbers is too large for an Int.
fn per_customer_day(loss: Figure?, customers: Size, period: Period) -> Figure? {
  claim is_rate(result, loss, customers, period)

  lost = try loss
  if customers == 0 { return none }

  Figure {
    liters: try daily_share(lost.liters, customers, period),
    is_estimate: lost.is_estimate,
    least: if lost.least is some(least) { try daily_share(least, customers, period) } else { none },
    most: if lost.most is some(most) { try daily_share(most, customers, period) } else { none },
  }
}

// There's only one division, so that it's only rounded once.
fn daily_share(liters: Int, customers: Size, period: Period) -> Int? {
  require customers > 0

  claim (result is not none) == share_fits(liters, customers, period)
  claim if result is some(share) { share == exact_share(liters, customers, period) }

  customer_micros = i128(customers) * (period.to - period.from).micros()
  Int.of((i128(liters) * 24h.micros()).floor_div(customer_micros))
}

fn projected_liters(lines: [Line]) -> Int {
  claim succeeds == (Int.min_value() <= lines.sum(projected_of) <= Int.max_value())
  claim if succeeds { result == lines.sum(projected_of) }

  as_int(lines.sum(line => i128(line.projection?.liters else 0)))
}

fn status_of(loss: Loss, lines: [Line]) -> Status {
  match loss {
    :known(_) if lines.any(line => line.projection is not none) => :provisional
    :known(lost) => if lost.is_estimate { :estimated } else { :measured }
    :missing_readings | :uncertain_transfer => :incomplete
  }
}

fn shortfall(loss: Loss, lines: [Line]) -> Shortfall? {
  claim if loss is :missing_readings {
    result is some(why) and names_once(why.meters, lines.filter(line => line.volume is none))
  }

  claim if loss is :uncertain_transfer {
    result is some(why)
      and names_once(why.meters, lines.filter(line => balance.is_boundary_estimate(line)))
  }

  claim if result is some(why) and lines.any(line => if loss is :missing_readings {
    line.volume is none
  } else {
    balance.is_boundary_estimate(line)
  }) {
    not why.meters.is_empty()
  }

  match loss {
    :known(_) => none
    :missing_readings => Shortfall {
      reason: :missing_readings,
      meters: meters_where(lines, line => line.volume is none),
    }
    :uncertain_transfer => Shortfall {
      reason: :uncertain_transfer,
      meters: meters_where(lines, line => line.is_boundary_estimate()),
    }
  }
}

// A link can have two lines, if it led both into the zone and out of it.
fn meters_where(lines: [Line], is_wanted: fn(Line) -> Bool) -> List<MeterId> {
  claim names_once(result, lines.filter(is_wanted))

  Set.of(lines.filter(is_wanted).map(line => line.meter)).keys()
}

fn figure(amount: Volume?) -> Figure? {
  claim succeeds == fits(amount)
  claim if succeeds { shows(result, amount) }

  known = try amount
  Figure {
    liters: as_int(known.liters),
    is_estimate: known.is_estimate,
    least: known.least.map(least => as_int(least)),
    most: known.most.map(most => as_int(most)),
  }
}

fn as_int(liters: i128) -> Int {
  Int.of(liters) else fail error.new(422, "a total is too large to report", code: "too_large")
}

// Whether every field of the reply, but the two about customers, says what these lines add up to.
spec fn reports(reply: BalanceJson, zone: ZoneId, period: Period, lines: [Line]) -> Bool {
  reply.zone == zone
    and reply.from == period.from
    and reply.to == period.to
    and gives_verdict(reply, balance.loss(lines), lines)
    and (every role: Role { shows(reply.total(role), balance.total(lines, role)) })
    and reply.projected_liters == lines.sum(projected_of)
    and reply.meters.size == lines.size
    and every i, line in lines {
      listed = reply.meters[i]
      listed.meter == line.meter
        and listed.role == line.role
        and listed.from == line.extent.from
        and listed.to == line.extent.to
        and shows(listed.volume, line.volume)
        and listed.projection == line.projection
    }
}

spec fn is_rate(shown: Figure?, loss: Figure?, customers: Int, period: Period) -> Bool {
  lost = loss else return shown is none
  can_be_given = customers > 0
    and share_fits(lost.liters, customers, period)
    and (if lost.least is some(least) { share_fits(least, customers, period) })
    and (if lost.most is some(most) { share_fits(most, customers, period) })
  rate = shown else return not can_be_given
  can_be_given
    and rate.is_estimate == lost.is_estimate
    and is_share(rate.liters, lost.liters, customers, period)
    and is_share(rate.least, lost.least, customers, period)
    and is_share(rate.most, lost.most, customers, period)
}

spec fn is_share(shown: Int?, whole: Int?, customers: Int, period: Period) -> Bool {
  liters = whole else return shown is none
  shown is some(share) and share == exact_share(liters, customers, period)
}

spec fn share_fits(liters: Int, customers: Int, period: Period) -> Bool {
  Int.min_value() <= exact_share(liters, customers, period) <= Int.max_value()
}

// Whole liters for each customer and each 24 hours, rounded down, however large that is.
spec fn exact_share(liters: Int, customers: Int, period: Period) -> Int {
  opaque
  if customers <= 0 { return 0 }
  (liters * 86_400_000_000).floor_div(customers * (period.to.micros() - period.from.micros()))
}

spec fn projected_of(line: Line) -> Int { line.projection?.liters else 0 }

spec fn gives_verdict(reply: BalanceJson, loss: Loss, lines: [Line]) -> Bool {
  match loss {
    :known(lost) => shows(reply.loss, lost)
      and reply.incomplete is none
      and reply.status
        == if lines.any(line => line.projection is not none) {
          :provisional
        } else if lines.any(line => balance.is_estimated(line)) {
          :estimated
        } else {
          :measured
        }
    :missing_readings =>
      is_withheld(reply, :missing_readings, lines.filter(line => line.volume is none))
    :uncertain_transfer => is_withheld(
      reply,
      :uncertain_transfer,
      lines.filter(line => balance.is_boundary_estimate(line)),
    )
  }
}

// Whether the reply gives no loss, says why, and names the meters of these lines, once each.
spec fn is_withheld(reply: BalanceJson, reason: Reason, doubtful: [Line]) -> Bool {
  reply.status == :incomplete
    and reply.loss is none
    and reply.incomplete is some(why)
    and why.reason == reason
    and not why.meters.is_empty()
    and names_once(why.meters, doubtful)
}

spec fn names_once(meters: [MeterId], lines: [Line]) -> Bool {
  meters.all_distinct(id => id)
    and lines.all(line => meters.has(line.meter))
    and meters.all(id => lines.any(line => line.meter == id))
}

spec fn BalanceJson.total(self, role: Role) -> Figure? {
  match role {
    :supplied => @supplied
    :transferred_in => @transferred_in
    :transferred_out => @transferred_out
    :exported => @exported
    :consumed => @consumed
  }
}

spec fn shows(shown: Figure?, amount: Volume?) -> Bool {
  known = amount else return shown is none
  shown is some(it)
    and it.liters == known.liters
    and balance.is_bound(known.least, it.least is none, it.least else 0)
    and balance.is_bound(known.most, it.most is none, it.most else 0)
    and it.is_estimate == known.is_estimate
}

spec fn fits(amount: Volume?) -> Bool {
  known = amount else return true
  Int.min_value() <= (known.least else known.liters)
    and (known.most else known.liters) <= Int.max_value()
}
