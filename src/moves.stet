// The routes for the valve moves that shift a section between zones.
import error
import json { Json }
import server/http { Created, Reply, Request, Response }
import server/verbs { Verbs }
import ./access { Employee, Supervisor }
import ./ids { Name, SectionId, ZoneId }
import ./requests { Listing, Paging, Time }
import ./state { database, move_report, MoveReport, MoveRow }

pub fn add_routes(edit router: http.Router<Text>) {
  router.read("GET /sections/:id/moves", list)
  router.write("POST /sections/:id/moves", record)
  router.write("DELETE /sections/:id/moves/:at", withdraw)
}

data MoveJson is Json {
  at: Moment,
  zone: ZoneId,
  valve: Name?,
  reported_by: Text,
  reported_at: Moment,
}

fn move_json(at: Moment, row: MoveRow) -> MoveJson {
  MoveRow { zone, valve, reported_by, reported_at } = row
  MoveJson { at, zone, valve, reported_by, reported_at }
}

fn list(_: Employee, request: Request, id: SectionId, paging: Paging) -> Listing<MoveJson> {
  database.read(request, state => {
    if not state.sections.has(id) { fail error.not_found() }
    newest_first = state.moves.all().under(id).reversed()
    Listing(
      newest_first.page(paging.cursor, paging.limit, ((_, at), row) => some(move_json(at, row)))
    )
  })
}

// A report repeats a move if it names the same zone, and either the same valve or none.
fn repeats_of(id: SectionId, at: Moment, row: MoveRow) -> [MoveReport; 2] {
  [move_report(id, at, row.zone, row.valve), move_report(id, at, row.zone, none)]
}

data NewMove is Json { at: Time, zone: ZoneId, valve: Name? }

// A move to the zone that the section seems to be in already is accepted, since the move that took
// it out of that zone may not have been reported yet.
fn record(caller: Employee, request: Request, id: SectionId, new: NewMove) -> Response {
  database.write(request, caller, (state, tx) => {
    if not state.sections.has(id) { fail error.not_found() }
    requests.check_known("zone", state.zones.has(new.zone))
    requests.check_has_happened(new.at, tx.now)

    report = move_report(id, new.at, new.zone, new.valve)
    if state.moves.get((id, new.at)) is some(known) {
      if repeats_of(id, new.at, known).has(report) {
        return http.json_of(200, move_json(new.at, known))
      }

      fail error.conflict("that moment's move has another zone or valve", code: "move_differs")
    }

    if state.withdrawn_moves.has(report) { access.check_may_bring_back(tx) }

    row = MoveRow { zone: new.zone, valve: new.valve, reported_by: tx.user_id, reported_at: tx.now }
    state.moves.insert((id, new.at), row)
    Created(move_json(new.at, row)).respond()
  })
}

fn withdraw(caller: Supervisor, request: Request, id: SectionId, at: Moment) -> Response {
  database.write(request, caller, (state, tx) => {
    access.check_supervisor(tx)
    row = error.found(state.moves.get((id, at)))
    state.moves.remove((id, at))
    for report in repeats_of(id, at, row) { state.withdrawn_moves.put(report, ()) }
    http.empty(204)
  })
}
