// The routes for pipe sections.
import error
import json { Json }
import server/http { Created, Reply, Request, Response }
import server/verbs { Verbs }
import ./access { Employee, Supervisor }
import ./ids { Name, SectionId, ZoneId }
import ./requests { Listing, Paging, Time }
import ./state { database, Section, State }

pub fn add_routes(edit router: http.Router<Text>) {
  router.read("GET /sections", list)
  router.read("GET /sections/:id", show)
  router.write("POST /sections", create)
}

data SectionJson is Json { id: SectionId, name: Name, zone: ZoneId }

fn section_json(state: State, id: SectionId, section: Section, at: Moment) -> SectionJson {
  SectionJson { id, name: section.name, zone: state.history(id, at, at).zone_at(at) }
}

data Filter is http.Query { zone: ZoneId?, at: Time? }

fn list(_: Employee, request: Request, filter: Filter, paging: Paging) -> Listing<SectionJson> {
  at = filter.at else Clock.now()
  database.read(request, state => {
    Listing(state.sections.all().page(paging.cursor, paging.limit, (id, section) => {
      shown = section_json(state, id, section, at)
      if filter.zone is none or filter.zone == shown.zone { some(shown) } else { none }
    }))
  })
}

fn show(_: Employee, request: Request, id: SectionId) -> SectionJson {
  now = Clock.now()
  database.read(request, state => section_json(state, id, error.found(state.sections.get(id)), now))
}

fn create(caller: Supervisor, request: Request, new: SectionJson) -> Response {
  database.write(request, caller, (state, _) => {
    if state.sections.has(new.id) { fail requests.id_taken() }
    requests.check_known("zone", state.zones.has(new.zone))
    state.sections.insert(new.id, Section { name: new.name, first_zone: new.zone })
    Created(new).respond()
  })
}
