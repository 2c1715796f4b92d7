import server/scenarios
import ./scenes {
  add_meter, add_section, feb, meter_body, post_meter, supervisor, technician, with_mill_lane,
}

with scenarios

test "each kind of meter is stored as it was sent" {
  with_mill_lane(() => {
    add_section("hill", "south")
    add_meter("works", "supply", into: "mill")
    add_meter("house", "customer", from: "mill")
    add_meter("border", "export", from: "hill")
    add_meter("bridge", "link", from: "mill", into: "hill")
    expect technician().get("/meters").int_at("items.size") == 4
    expect technician().get("/meters/bridge").body
      == `{"id":"bridge","measures":{"kind":"link","from":"mill","into":"hill"}}`
  })
}

test "a meter that makes no sense is refused" {
  with_mill_lane(() => {
    add_meter("house", "customer", from: "mill")
    expect post_meter("house", meter_body("export", from: "mill")).text_at("error") == "id_taken"
    expect post_meter("m", meter_body("link", from: "mill", into: "hill")).text_at("error")
      == "unknown_id"
    expect post_meter("m", meter_body("link", from: "mill", into: "mill")).status() == 400
    expect post_meter("m", meter_body("supply", from: "mill")).status() == 400

    backward =
      meter_body("customer", from: "mill").put("installed_at", feb(2)).put("removed_at", feb(1))
    expect post_meter("m", backward).status() == 400
  })
}

// The access test in main.tests notes that it misses one of the kinds, but doesn't say which.
test "only a supervisor adds or changes any kind of meter" {
  (kind, from, into) = each(
    ("supply", "", "mill"),
    ("customer", "mill", ""),
    ("export", "mill", ""),
    ("link", "mill", "hill"),
  )
  with_mill_lane(() => {
    add_section("hill", "south")
    new = meter_body(kind, from, into).put("id", "m").finish()
    expect scenarios.anonymous().post("/meters", new).status() == 401
    expect technician().post("/meters", new).status() == 403
    expect supervisor().post("/meters", new).status() == 201

    changed = meter_body(kind, from, into).put("removed_at", feb(9)).finish()
    expect technician().put("/meters/m", changed).status() == 403
    expect supervisor().put("/meters/m", changed).status() == 200
  })
}

test "only a supervisor records that a meter was removed" {
  with_mill_lane(() => {
    add_meter("house", "customer", from: "mill")
    removed = meter_body("customer", from: "mill").put("removed_at", feb(9)).finish()
    expect technician().put("/meters/house", removed).status() == 403
    expect supervisor().put("/meters/shed", removed).status() == 404
    expect supervisor().put("/meters/house", removed).status() == 200
    expect technician().get("/meters/house").text_at("removed_at") == feb(9)
  })
}

test "a time keeps its microseconds through a restart" {
  with_mill_lane(() => {
    at = "2027-02-01T00:00:00.123456Z"
    expect post_meter("house", meter_body("customer", from: "mill").put("installed_at", at))
        .status()
      == 201
    expect scenes.post_reading("house", at, 0).status() == 201
    scenarios.kill()
    scenarios.start([])
    expect technician().get("/meters/house").text_at("installed_at") == at
    expect technician().get("/meters/house/readings").text_at("items.0.at") == at
  })
}
