// The routes for meters.
import codec
import error
import format
import json { Json }
import sha256
import server/http { Created, Reply, Request, Response }
import server/verbs { Verbs }
import ./access { Employee, Supervisor }
import ./ids { MeterId }
import ./meter { is_in_order, Meter, Pipe }
import ./requests { Listing, Paging, Time }
import ./state { database, State }

pub fn add_routes(edit router: http.Router<Text>) {
  router.read("GET /meters", list)
  router.read("GET /meters/:id", show)
  router.write("POST /meters", create)
  router.write("PUT /meters/:id", correct)
}

data MeterJson is Json { id: MeterId, meter: format.Flat<Meter> }

fn meter_json(id: MeterId, meter: Meter) -> MeterJson {
  MeterJson { id, meter: format.Flat(meter) }
}

fn list(_: Employee, request: Request, paging: Paging) -> Listing<MeterJson> {
  database.read(request, state => {
    Listing(
      state.meters.all()
        .page(paging.cursor, paging.limit, (id, meter) => some(meter_json(id, meter)))
    )
  })
}

// The tag is a hash of the description, so nothing else changes it, and it needn't be stored.
fn etag_of(id: MeterId, meter: Meter) -> Text {
  "\"{codec.hex(sha256.sha256(json.encode(meter_json(id, meter))))}\""
}

// `Request.check_preconditions` would apply the other conditional headers too, which are ignored.
fn check_if_match(request: Request, etag: Str) {
  tags = request.header_bytes("if-match") else return
  if tags.trim() != "*" and not tags.split(',').any(tag => tag.trim() == etag.bytes) {
    fail error.new(412, "that isn't the meter's current tag", code: "outdated_tag")
  }
}

fn show(_: Employee, request: Request, id: MeterId) -> Response {
  meter = error.found(database.read(request, state => state.meters.get(id)))
  http.json_of(200, meter_json(id, meter)).header("etag", etag_of(id, meter))
}

// A meter as a supervisor sends it. It differs from `Meter` only in that its times are `Time`s.
// `Meter` can't have that limit, since older data with other times has to open. The check is
// repeated so that a bad body gets 400 as it's read, instead of panicking in `meter`.
data Description is Json { measures: Pipe, installed_at: Time?, removed_at: Time? }
  where is_in_order(installed_at, removed_at), "can't be removed before it's installed"

fn Description.meter(self) -> Meter {
  Meter { measures: @measures, installed_at: @installed_at, removed_at: @removed_at }
}

data NewMeter is Json { id: MeterId, description: format.Flat<Description> }

// Refuses a description that doesn't fit the stored sections, or the readings under this id.
fn check_description(state: State, id: MeterId, meter: Meter) {
  requests.check_known("measures", meter.measures.sections().all(each => state.sections.has(each)))
  if not state.readings_fit(id, meter) {
    fail error.conflict("the meter has readings from outside that time", code: "out_of_service")
  }
}

fn create(caller: Supervisor, request: Request, new: NewMeter) -> Response {
  meter = new.description.value.meter()
  database.write(request, caller, (state, _) => {
    if state.meters.has(new.id) { fail requests.id_taken() }
    check_description(state, new.id, meter)
    state.meters.insert(new.id, meter)
    Created(meter_json(new.id, meter)).respond()
  })
}

// Records that a meter was removed, or mends a mistake in how it was entered.
fn correct(caller: Supervisor, request: Request, id: MeterId, new: Description) -> Response {
  meter = new.meter()
  database.write(request, caller, (state, _) => {
    check_if_match(request, etag_of(id, error.found(state.meters.get(id))))
    check_description(state, id, meter)
    state.meters.put(id, meter)
    http.json_of(200, meter_json(id, meter))
  })
}
