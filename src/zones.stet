// The routes for zones.
import error
import json { Json }
import server/http { Created, Reply, Request, Response }
import server/verbs { Verbs }
import ./access { Supervisor }
import ./ids { Name, ZoneId }
import ./state { database, Zone }

pub fn add_routes(edit router: http.Router<Text>) { router.write("POST /zones", create) }

data ZoneJson is Json { id: ZoneId, name: Name }

fn create(caller: Supervisor, request: Request, new: ZoneJson) -> Response {
  database.write(request, caller, (state, _) => {
    if state.zones.has(new.id) { fail error.conflict("a zone has that id", code: "id_taken") }
    state.zones.insert(new.id, Zone { name: new.name })
    Created(new).respond()
  })
}
