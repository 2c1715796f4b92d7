// The reply for a zone's balance. reply_facts.stet says what each field should be, and
// guarantees.stet proves the rules of NOTES.md from that.
part guarantees, reply_facts

import json { Json }
import ./balance { Line, Loss, Projection }
import ./customers
import ./facts
import ./figure { as_int, Figure, fits, shows }
import ./flow { Role }
import ./ids { MeterId, ZoneId }
import ./line_facts
import ./loss_rate { is_rate, per_customer_day }
import ./network
import ./period { Period }
import ./state { State }
import ./survey
import ./volume { Volume }
import ./water

data LineJson {
  meter: MeterId,
  role: Role,
  from: Moment,
  to: Moment,
  volume: Figure?,
  projection: Projection?,
}

LineJson is Json { writes_null = true }

type Status = measured | estimated | provisional | incomplete
type Reason = missing_readings | uncertain_transfer

// `meters` are those that need more readings.
data Shortfall is Json { reason: Reason, meters: List<MeterId> }

pub data BalanceJson {
  zone: ZoneId,
  from: Moment,
  to: Moment,
  status: Status,
  incomplete: Shortfall?,
  loss: Figure?,
  customers: Size,
  loss_per_customer_day: Figure?,
  supplied: Figure?,
  transferred_in: Figure?,
  transferred_out: Figure?,
  exported: Figure?,
  consumed: Figure?,
  projected_liters: Int,
  meters: List<LineJson>,
}

pub BalanceJson is Json { writes_null = true }

pub fn report(state: State, zone: ZoneId, period: Period, is_provisional: Bool) -> BalanceJson {
  lines = survey.lines(state, zone, period, is_provisional)
  balance_json(zone, period, lines, customers.count(state, zone, period))
}

fn balance_json(zone: ZoneId, period: Period, lines: [Line], customers: Size) -> BalanceJson {
  claim if succeeds { reports(result, zone, period, lines) }
  claim if succeeds {
    result.customers == customers
      and is_rate(result.loss_per_customer_day, result.loss, customers, period)
  }

  // A balance is only refused if one of its figures is too large.
  claim if fails {
    (balance.loss(lines) is :known(lost) and not fits(lost))
      or (any role: Role { not fits(balance.total(lines, role)) })
      or lines.any(line => not fits(line.volume))
      or not Int.min_value() <= lines.sum(projected_of) <= Int.max_value()
  }

  loss = balance.loss(lines)
  prove if shortfall(loss, lines) is some(why) { not why.meters.is_empty() }
  known_loss: Volume? = if loss is :known(lost) { lost } else { none }
  shown_loss = Figure.of(known_loss)
  BalanceJson {
    zone,
    from: period.from,
    to: period.to,
    status: status_of(loss, lines),
    incomplete: shortfall(loss, lines),
    loss: shown_loss,
    customers,
    loss_per_customer_day: per_customer_day(shown_loss, customers, period),
    supplied: Figure.of(balance.total(lines, :supplied)),
    transferred_in: Figure.of(balance.total(lines, :transferred_in)),
    transferred_out: Figure.of(balance.total(lines, :transferred_out)),
    exported: Figure.of(balance.total(lines, :exported)),
    consumed: Figure.of(balance.total(lines, :consumed)),
    projected_liters: projected_liters(lines),
    meters: lines.map(line => LineJson {
      meter: line.meter,
      role: line.role,
      from: line.extent.from,
      to: line.extent.to,
      volume: Figure.of(line.volume),
      projection: line.projection,
    }),
  }
}

fn projected_liters(lines: [Line]) -> Int {
  claim succeeds == (Int.min_value() <= lines.sum(projected_of) <= Int.max_value())
  claim if succeeds { result == lines.sum(projected_of) }

  as_int(lines.sum(line => i128(line.projection?.liters else 0)))
}

fn status_of(loss: Loss, lines: [Line]) -> Status {
  match loss {
    :known(_) if lines.any(line => line.projection is not none) => :provisional
    :known(lost) => if lost.is_estimate { :estimated } else { :measured }
    :missing_readings | :uncertain_transfer => :incomplete
  }
}

fn shortfall(loss: Loss, lines: [Line]) -> Shortfall? {
  claim if loss is :missing_readings {
    result is some(why) and names_once(why.meters, lines.filter(line => line.volume is none))
  }

  claim if loss is :uncertain_transfer {
    result is some(why)
      and names_once(why.meters, lines.filter(line => balance.is_boundary_estimate(line)))
  }

  claim if result is some(why) and lines.any(line => if loss is :missing_readings {
    line.volume is none
  } else {
    balance.is_boundary_estimate(line)
  }) {
    not why.meters.is_empty()
  }

  match loss {
    :known(_) => none
    :missing_readings => Shortfall {
      reason: :missing_readings,
      meters: meters_where(lines, line => line.volume is none),
    }
    :uncertain_transfer => Shortfall {
      reason: :uncertain_transfer,
      meters: meters_where(lines, line => line.is_boundary_estimate()),
    }
  }
}

// A link can have two lines, if it led both into the zone and out of it.
fn meters_where(lines: [Line], is_wanted: fn(Line) -> Bool) -> List<MeterId> {
  claim names_once(result, lines.filter(is_wanted))

  Set.of(lines.filter(is_wanted).map(line => line.meter)).keys()
}
