// The routes for pipe sections, and for the valve moves that shift them between zones.
import error
import json { Json }
import server/http { Created, Reply, Request, Response }
import server/verbs { Verbs }
import ./access { Employee, Supervisor }
import ./history { History, Move }
import ./ids { Name, SectionId, ZoneId }
import ./requests { Listing, PageSize, Paging }
import ./state { database, Section }

pub fn add_routes(edit router: http.Router<Text>) {
  router.read("GET /sections", list)
  router.read("GET /sections/:id", show)
  router.read("GET /zones/:id/sections", list_members)
  router.write("POST /sections", create)
  router.write("POST /sections/:id/moves", record_move)
  router.write("DELETE /sections/:id/moves/:at", withdraw_move)
}

// A section's row is saved whole at each move, so it can't grow without limit.
const max_moves = 10_000

data SectionJson is Json { id: SectionId, name: Name, zone: ZoneId }

fn section_json(id: SectionId, section: Section, at: Moment) -> SectionJson {
  SectionJson { id, name: section.name, zone: section.history.zone_at(at) }
}

fn list(_: Employee, request: Request, paging: Paging) -> Listing<SectionJson> {
  now = Clock.now()
  database.read(request, state => {
    Listing(
      state.sections.all()
        .page(paging.cursor, paging.limit, (id, section) => some(section_json(id, section, now)))
    )
  })
}

data MembersQuery is http.Query { at: Moment? }

fn list_members(
  _: Employee,
  request: Request,
  id: ZoneId,
  query: MembersQuery,
  paging: Paging,
) -> Listing<SectionJson> {
  at = query.at else Clock.now()
  database.read(request, state => {
    if not state.zones.has(id) { fail error.not_found() }
    ever_members = state.sections.all_with_key(it => it.zone, id)
    Listing(ever_members.page(paging.cursor, paging.limit, (section_id, section) => {
      shown = section_json(section_id, section, at)
      if shown.zone == id { some(shown) } else { none }
    }))
  })
}

data SectionDetail is Json {
  id: SectionId,
  name: Name,
  zone: ZoneId,
  first_zone: ZoneId,
  moves: List<Move>,
}

fn show(_: Employee, request: Request, id: SectionId) -> SectionDetail {
  Section { name, history } = error.found(database.read(request, state => state.sections.get(id)))
  SectionDetail {
    id,
    name,
    zone: history.zone_at(Clock.now()),
    first_zone: history.first_zone,
    moves: history.moves,
  }
}

fn create(caller: Supervisor, request: Request, new: SectionJson) -> Response {
  database.write(request, caller, (state, _) => {
    if state.sections.has(new.id) { fail requests.id_taken() }
    requests.check_known("zone", state.zones.has(new.zone))
    state.sections.insert(new.id, Section { name: new.name, history: History(new.zone) })
    Created(new).respond()
  })
}

data NewMove is Json { at: Moment, zone: ZoneId, valve: Name? }

// A move to the zone that the section seems to be in already is accepted, since the move that took
// it out of that zone may not have been reported yet.
fn record_move(caller: Employee, request: Request, id: SectionId, new: NewMove) -> Response {
  database.write(request, caller, (state, tx) => {
    var section = error.found(state.sections.get(id))
    requests.check_known("zone", state.zones.has(new.zone))
    requests.check_has_happened(new.at, tx.now)
    if section.history.move_at(new.at) is some(known) {
      if known.zone == new.zone { return http.json_of(200, known) }
      fail error.conflict("the section moved to another zone at that moment", code: "move_differs")
    }

    if section.history.moves.size >= max_moves {
      fail error.conflict("a section can have {max_moves} moves at most", code: "too_many_moves")
    }

    move = Move {
      at: new.at,
      zone: new.zone,
      valve: new.valve,
      reported_by: tx.user_id,
      reported_at: tx.now,
    }

    section.history.record(move)
    state.sections.put(id, section)
    Created(move).respond()
  })
}

fn withdraw_move(caller: Supervisor, request: Request, id: SectionId, at: Moment) -> Response {
  database.write(request, caller, (state, _) => {
    var section = error.found(state.sections.get(id))
    if not section.history.withdraw(at) { fail error.not_found() }
    state.sections.put(id, section)
    http.empty(204)
  })
}
