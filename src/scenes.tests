// Helpers for the tests that run the real server on a simulated network, disk and clock. That clock
// starts on 2027-03-01, just after 09:00 UTC.
import json
import server/scenarios { Reply, TestClient, as_user }
import ./main

pub const tokens: List<Text> = [
  "TECHNICIAN_TOKENS=tess:token-of-tess-0123456789",
  "SUPERVISOR_TOKENS=sam:token-of-sam-0123456789",
]

pub fn with_server(scene: fn()) { scenarios.run(main.main, settings: tokens, scene) }

pub fn signed_in(name: Str) -> TestClient {
  as_user(name).with_header("authorization", "Bearer token-of-{name}-0123456789")
}

pub fn technician() -> TestClient { signed_in("tess") }
pub fn supervisor() -> TestClient { signed_in("sam") }

pub fn add_zone(id: Str) {
  body = json.object().put("id", id).put("name", "Zone {id}").finish()
  expect supervisor().post("/zones", body).status() == 201
}

// Midnight at the start of this day of February 2027.
pub fn feb(day: Int) -> Text { "2027-02-{day.zero_pad(2)}T00:00:00.000Z" }

pub fn add_section(id: Str, zone: Str) {
  body = json.object().put("id", id).put("name", "Section {id}").put("zone", zone).finish()
  expect supervisor().post("/sections", body).status() == 201
}

pub fn post_move(section: Str, zone: Str, at: Str) -> Reply {
  technician()
    .post("/sections/{section}/moves", json.object().put("zone", zone).put("at", at).finish())
}
