// The routes for zones.
import json { Json }
import server/http { Created, Reply, Request, Response }
import server/verbs { Verbs }
import ./access { Employee, Supervisor }
import ./ids { Name, ZoneId }
import ./requests { Listing, Paging }
import ./state { database, Zone }

pub fn add_routes(edit router: http.Router<Text>) {
  router.read("GET /zones", list)
  router.write("POST /zones", create)
}

data ZoneJson is Json { id: ZoneId, name: Name }

fn list(_: Employee, request: Request, paging: Paging) -> Listing<ZoneJson> {
  database.read(request, state => {
    Listing(state.zones.all()
      .page(paging.cursor, paging.limit, (id, zone) => some(ZoneJson { id, name: zone.name })))
  })
}

fn create(caller: Supervisor, request: Request, new: ZoneJson) -> Response {
  database.write(request, caller, (state, _) => {
    if state.zones.has(new.id) { fail requests.id_taken() }
    state.zones.insert(new.id, Zone { name: new.name })
    Created(new).respond()
  })
}
