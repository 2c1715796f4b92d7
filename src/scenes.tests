// Helpers for the tests that run the real server on a simulated network, disk and clock. That clock
// starts on 2027-03-01, just after 09:00 UTC.
import json
import server/scenarios { Reply, TestClient, as_user }
import ./main

pub const tokens: List<Text> = [
  "TECHNICIAN_TOKENS=tess:token-of-tess-0123456789",
  "SUPERVISOR_TOKENS=sam:token-of-sam-0123456789",
]

pub fn with_server(scene: fn()) { scenarios.run(main.main, settings: tokens, scene) }

pub fn signed_in(name: Str) -> TestClient {
  as_user(name).with_header("authorization", "Bearer token-of-{name}-0123456789")
}

pub fn technician() -> TestClient { signed_in("tess") }
pub fn supervisor() -> TestClient { signed_in("sam") }

pub fn add_zone(id: Str) {
  body = json.object().put("id", id).put("name", "Zone {id}").finish()
  expect supervisor().post("/zones", body).status() == 201
}
