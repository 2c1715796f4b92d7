// Helpers for the tests that run the real server on a simulated network, disk and clock. That clock
// starts on 2027-03-01, just after 09:00 UTC, which is day 1,155 of calendar.tests.
import json
import server/scenarios { Reply, TestClient, as_user }
import ./calendar { on_day }
import ./main

pub const tokens: List<Text> = [
  "TECHNICIAN_TOKENS=tess:token-of-tess-0123456789",
  "SUPERVISOR_TOKENS=sam:token-of-sam-0123456789",
]

pub fn with_server(scene: fn()) { scenarios.run(main.main, settings: tokens, scene) }

pub fn signed_in(name: Str) -> TestClient {
  as_user(name).with_header("authorization", "Bearer token-of-{name}-0123456789")
}

pub fn technician() -> TestClient { signed_in("tess") }
pub fn supervisor() -> TestClient { signed_in("sam") }

pub fn add_zone(id: Str) {
  body = json.object().put("id", id).put("name", "Zone {id}").finish()
  expect supervisor().post("/zones", body).status() == 201
}

pub fn post_section(id: Str, zone: Str) -> Reply {
  body = json.object().put("id", id).put("name", "Section {id}").put("zone", zone).finish()
  supervisor().post("/sections", body)
}

pub fn add_section(id: Str, zone: Str) { expect post_section(id, zone).status() == 201 }

// `at` is a Moment, or a text for a test of how times are written.
pub fn post_move<At: json.Json>(section: Str, zone: Str, at: At) -> Reply {
  technician()
    .post("/sections/{section}/moves", json.object().put("zone", zone).put("at", at).finish())
}

pub fn add_move(section: Str, zone: Str, day: Int) {
  expect post_move(section, zone, on_day(day)).status() == 201
}

// The body that describes a meter. `from` and `into` are sections, and "" leaves one out.
pub fn meter_body(kind: Str, from: Str = "", into: Str = "") -> json.Writer {
  var pipe = json.object().put("kind", kind)
  if from != "" { pipe = pipe.put("from", from) }
  if into != "" { pipe = pipe.put("into", into) }
  json.object().object("measures", pipe)
}

pub fn post_meter(id: Str, take body: json.Writer) -> Reply {
  supervisor().post("/meters", body.put("id", id).finish())
}

pub fn add_meter(id: Str, kind: Str, from: Str = "", into: Str = "") {
  expect post_meter(id, meter_body(kind, from, into)).status() == 201
}

pub fn post_reading<At: json.Json>(meter: Str, at: At, liters: Int) -> Reply {
  technician()
    .post("/meters/{meter}/readings", json.object().put("at", at).put("liters", liters).finish())
}

// Each reading is a day and the liters on the dial.
pub fn add_readings(meter: Str, readings: [(Int, Int)]) {
  for (day, liters) in readings {
    expect post_reading(meter, on_day(day), liters).status() == 201
  }
}

// `from` and `to` are Moments, or texts for a test of how times are written.
pub fn balance_path<At: Shown>(zone: Str, from: At, to: At) -> Text {
  (start, end) = ("{from}", "{to}")
  "/zones/{zone}/balance?from={start.percent_encode()}&to={end.percent_encode()}"
}

pub fn balance_between<At: Shown>(zone: Str, from: At, to: At, provisional: Bool = false) -> Reply {
  path = balance_path(zone, from, to)
  supervisor().get(if provisional { "{path}&provisional=true" } else { path })
}

// The same, from one day to another.
pub fn balance_of(zone: Str, from: Int, to: Int, provisional: Bool = false) -> Reply {
  balance_between(zone, on_day(from), on_day(to), provisional)
}

pub fn rate_in(balance: Reply) -> Text { balance.json_at("loss_per_customer_day") }

pub fn open_investigation(client: TestClient, zone: Str, note: Str = "High night flow") -> Reply {
  body = json.object().put("zone", zone).put("from", on_day(1)).put("to", on_day(5))
  client.post("/investigations", body.put("note", note).finish())
}

pub fn expect_conflict(reply: Reply, code: Str) {
  expect reply.status() == 409
  expect reply.text_at("error") == code
}
