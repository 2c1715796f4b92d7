// The routes for leak investigations.
import error
import json { Json }
import server/http { Created, Reply, Request, Response }
import server/verbs { Verbs }
import ./access { Supervisor }
import ./ids { ZoneId }
import ./requests { Listing, Paging, Time }
import ./state { database, Investigation, Note, Signed }

pub fn add_routes(edit router: http.Router<Text>) {
  router.read("GET /investigations", list)
  router.read("GET /investigations/:id", show)
  router.write("POST /investigations", open)
  router.write("POST /investigations/:id/close", close)
}

type Status = open | closed

data InvestigationJson {
  id: Text,
  status: Status,
  zone: ZoneId,
  from: Moment,
  to: Moment,
  opened: Signed,
  closed: Signed?,
}

InvestigationJson is Json { writes_null = true }

fn investigation_json(id: Str, row: Investigation) -> InvestigationJson {
  status: Status = if row.closed is none { :open } else { :closed }
  InvestigationJson {
    id,
    status,
    zone: row.zone,
    from: row.period.from,
    to: row.period.to,
    opened: row.opened,
    closed: row.closed,
  }
}

data Filter is http.Query { zone: ZoneId?, status: Status? }

fn list(
  _: Supervisor,
  request: Request,
  filter: Filter,
  paging: Paging,
) -> Listing<InvestigationJson> {
  database.read(request, state => {
    Listing(state.investigations.all().reversed().page(paging.cursor, paging.limit, (id, row) => {
      shown = investigation_json(id, row)
      is_wanted = (filter.zone is none or filter.zone == shown.zone)
        and (filter.status is none or filter.status == shown.status)
      if is_wanted { some(shown) } else { none }
    }))
  })
}

fn show(_: Supervisor, request: Request, id: Str) -> InvestigationJson {
  investigation_json(id, error.found(database.read(request, state => state.investigations.get(id))))
}

data Opening is Json { zone: ZoneId, from: Time, to: Time, note: Note }

fn open(caller: Supervisor, request: Request, opening: Opening) -> Response {
  period = requests.checked_period(opening.from, opening.to)
  database.write(request, caller, (state, tx) => {
    access.check_supervisor(tx)
    requests.check_known("zone", state.zones.has(opening.zone))
    id = tx.new_id()
    opened = Signed { note: opening.note, by: tx.user_id, at: tx.now }
    row = Investigation { zone: opening.zone, period, opened, closed: none }
    state.investigations.insert(id, row)
    Created(investigation_json(id, row)).respond()
  })
}

data Closing is Json { note: Note }

fn close(caller: Supervisor, request: Request, id: Str, closing: Closing) -> Response {
  database.write(request, caller, (state, tx) => {
    access.check_supervisor(tx)
    var row = error.found(state.investigations.get(id))
    if row.closed is not none {
      fail error.conflict("it's already closed", code: "already_closed")
    }

    row.closed = Signed { note: closing.note, by: tx.user_id, at: tx.now }
    state.investigations.put(id, row)
    http.json_of(200, investigation_json(id, row))
  })
}
