// The route for a zone's balance.
import error
import json { Json }
import server/http { Request }
import server/verbs { Verbs }
import ./access { Supervisor }
import ./balance { Line, Loss }
import ./flow { Role }
import ./ids { MeterId, ZoneId }
import ./period { Period }
import ./requests
import ./state { database }
import ./survey
import ./volume { Volume }

pub fn add_routes(edit router: http.Router<Text>) { router.read("GET /zones/:id/balance", show) }

data Figure is Json { liters: Int, is_estimate: Bool, least: Int, most: Int }

data LineJson { meter: MeterId, role: Role, from: Moment, to: Moment, volume: Figure? }
LineJson is Json { writes_null = true }

type Status = measured | estimated | incomplete
type Reason = missing_readings | uncertain_transfer

// `meters` are those that need more readings.
data Shortfall is Json { reason: Reason, meters: List<MeterId> }

data BalanceJson {
  zone: ZoneId,
  from: Moment,
  to: Moment,
  status: Status,
  incomplete: Shortfall?,
  loss: Figure?,
  supplied: Figure?,
  transferred_in: Figure?,
  transferred_out: Figure?,
  exported: Figure?,
  consumed: Figure?,
  meters: List<LineJson>,
}

BalanceJson is Json { writes_null = true }

data PeriodQuery is http.Query { from: Moment, to: Moment }

fn show(_: Supervisor, request: Request, id: ZoneId, query: PeriodQuery) -> BalanceJson {
  period = requests.checked_period(query.from, query.to)
  database.read(request, state => {
    if not state.zones.has(id) { fail error.not_found() }
    balance_json(id, period, survey.lines(state, id, period))
  })
}

fn balance_json(zone: ZoneId, period: Period, lines: [Line]) -> BalanceJson {
  loss = balance.loss(lines)
  known_loss: Volume? = if loss is :known(lost) { lost } else { none }
  BalanceJson {
    zone,
    from: period.from,
    to: period.to,
    status: status_of(loss),
    incomplete: shortfall(loss, lines),
    loss: figure(known_loss),
    supplied: figure(balance.total(lines, :supplied)),
    transferred_in: figure(balance.total(lines, :transferred_in)),
    transferred_out: figure(balance.total(lines, :transferred_out)),
    exported: figure(balance.total(lines, :exported)),
    consumed: figure(balance.total(lines, :consumed)),
    meters: lines.map(line => LineJson {
      meter: line.meter,
      role: line.role,
      from: line.extent.from,
      to: line.extent.to,
      volume: figure(line.volume),
    }),
  }
}

fn status_of(loss: Loss) -> Status {
  match loss {
    :known(lost) => if lost.is_estimate { :estimated } else { :measured }
    :missing_readings | :uncertain_transfer => :incomplete
  }
}

fn shortfall(loss: Loss, lines: [Line]) -> Shortfall? {
  match loss {
    :known(_) => none
    :missing_readings => Shortfall {
      reason: :missing_readings,
      meters: meters_where(lines, line => line.volume is none),
    }
    :uncertain_transfer => Shortfall {
      reason: :uncertain_transfer,
      meters: meters_where(
        lines,
        line => line.role.is_transfer and line.volume?.is_estimate == true,
      ),
    }
  }
}

// A link can have two lines, if it led both into the zone and out of it.
fn meters_where(lines: [Line], is_wanted: fn(Line) -> Bool) -> List<MeterId> {
  Set.of(lines.filter(is_wanted).map(line => line.meter)).keys()
}

fn figure(amount: Volume?) -> Figure? {
  known = try amount
  Figure {
    liters: as_int(known.liters),
    is_estimate: known.is_estimate,
    least: as_int(known.least),
    most: as_int(known.most),
  }
}

fn as_int(liters: i128) -> Int {
  Int.of(liters) else fail error.new(422, "a total is too large to report", code: "too_large")
}
