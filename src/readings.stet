// The routes for meter readings.
import error
import json { Json }
import server/http { Created, Reply, Request, Response }
import server/verbs { Verbs }
import ./access { Employee, Supervisor }
import ./dial { Liters, Reading }
import ./ids { MeterId }
import ./requests { Listing, Paging, Time }
import ./state { database, ReadingRow }

pub fn add_routes(edit router: http.Router<Text>) {
  router.read("GET /meters/:id/readings", list)
  router.write("POST /meters/:id/readings", record)
  router.write("DELETE /meters/:id/readings/:at", withdraw)
}

data ReadingJson is Json { at: Moment, liters: Int, reported_by: Text, reported_at: Moment }

fn reading_json(at: Moment, row: ReadingRow) -> ReadingJson {
  ReadingJson { at, liters: row.liters, reported_by: row.reported_by, reported_at: row.reported_at }
}

fn list(_: Employee, request: Request, id: MeterId, paging: Paging) -> Listing<ReadingJson> {
  database.read(request, state => {
    if not state.meters.has(id) { fail error.not_found() }
    newest_first = state.readings.all().under(id).reversed()
    Listing(
      newest_first.page(paging.cursor, paging.limit, ((_, at), row) => some(reading_json(at, row)))
    )
  })
}

data NewReading is Json { at: Time, liters: Liters }

fn record(caller: Employee, request: Request, id: MeterId, new: NewReading) -> Response {
  database.write(request, caller, (state, tx) => {
    meter = error.found(state.meters.get(id))
    requests.check_has_happened(new.at, tx.now)
    if not meter.can_be_read_at(new.at) {
      fail error.conflict("the meter wasn't in service then", code: "out_of_service")
    }

    if state.readings.get((id, new.at)) is some(known) {
      if known.liters == new.liters { return http.json_of(200, reading_json(new.at, known)) }
      fail error.conflict("the meter read {known.liters} at that moment", code: "reading_differs")
    }

    if state.contradiction(id, Reading { at: new.at, liters: new.liters }) is some(other) {
      fail error.conflict("the meter read {other.liters} at {other.at}", code: "runs_backward")
    }

    if state.withdrawn_readings.has((id, new.at, new.liters)) { access.check_may_bring_back(tx) }

    row = ReadingRow { liters: new.liters, reported_by: tx.user_id, reported_at: tx.now }
    state.readings.insert((id, new.at), row)
    Created(reading_json(new.at, row)).respond()
  })
}

// Without this, one reading that was typed too high would block all the later ones.
fn withdraw(caller: Supervisor, request: Request, id: MeterId, at: Moment) -> Response {
  database.write(request, caller, (state, tx) => {
    access.check_supervisor(tx)
    row = error.found(state.readings.get((id, at)))
    state.readings.remove((id, at))
    state.withdrawn_readings.put((id, at, row.liters), ())
    http.empty(204)
  })
}
