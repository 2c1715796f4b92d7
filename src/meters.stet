// The routes for meters.
import error
import format
import json { Json }
import server/http { Created, Reply, Request, Response }
import server/verbs { Verbs }
import ./access { Employee, Supervisor }
import ./ids { MeterId }
import ./meter { Meter }
import ./requests { Listing, Paging }
import ./state { database, State }

pub fn add_routes(edit router: http.Router<Text>) {
  router.read("GET /meters", list)
  router.read("GET /meters/:id", show)

  // allow(mass-assignment): a supervisor describes the whole meter
  router.write("POST /meters", create)

  // allow(mass-assignment): likewise
  router.write("PUT /meters/:id", correct)
}

data MeterJson is Json { id: MeterId, meter: format.Flat<Meter> }

fn meter_json(id: MeterId, meter: Meter) -> MeterJson {
  MeterJson { id, meter: format.Flat(meter) }
}

fn list(_: Employee, request: Request, paging: Paging) -> Listing<MeterJson> {
  database.read(request, state => {
    Listing(
      state.meters.all()
        .page(paging.cursor, paging.limit, (id, meter) => some(meter_json(id, meter)))
    )
  })
}

fn show(_: Employee, request: Request, id: MeterId) -> MeterJson {
  meter_json(id, error.found(database.read(request, state => state.meters.get(id))))
}

// Refuses a description that doesn't fit the stored sections, or the readings under this id.
fn check_description(state: State, id: MeterId, meter: Meter) {
  requests.check_known("measures", meter.measures.sections().all(each => state.sections.has(each)))
  if not state.readings_fit(id, meter) {
    fail error.conflict("the meter has readings from outside that time", code: "out_of_service")
  }
}

fn create(caller: Supervisor, request: Request, new: MeterJson) -> Response {
  database.write(request, caller, (state, _) => {
    if state.meters.has(new.id) { fail requests.id_taken() }
    check_description(state, new.id, new.meter.value)
    state.meters.insert(new.id, new.meter.value)
    Created(new).respond()
  })
}

// Records that a meter was removed, or mends a mistake in how it was entered.
fn correct(caller: Supervisor, request: Request, id: MeterId, meter: Meter) -> Response {
  database.write(request, caller, (state, _) => {
    if not state.meters.has(id) { fail error.not_found() }
    check_description(state, id, meter)
    state.meters.put(id, meter)
    http.json_of(200, meter_json(id, meter))
  })
}
