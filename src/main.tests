// Tests of the server as a whole: how it starts, and what holds for every route.
import server/access_test { Customer }
import server/request_search
import server/scenarios { kill, start }
import ./calendar { on_day }
import ./scenes {
  add_meter, add_move, add_readings, add_section, add_zone, balance_of, meter_body,
  open_investigation, post_meter, supervisor, technician, with_server,
}

with scenarios

test "the server won't start if one token has both roles" {
  with_server(() => {
    kill()
    since = scenarios.checkpoint()
    start(["SUPERVISOR_TOKENS=sam:token-of-tess-0123456789"])
    expect since.exit_codes() == [2]
  })
}

// Everyone works for one utility and shares its data, so this only adds a district to it.
fn set_up_district(name: Str) -> Customer {
  (zone, section, branch) = ("{name}-zone", "{name}-section", "{name}-branch")
  add_zone(zone)
  for id in [section, branch] { add_section(id, zone) }

  // The link comes first. If a customer's meter does, the access test misses one kind of meter.
  link = meter_body("link", from: section, into: branch)
    .put("installed_at", on_day(1))
    .put("removed_at", on_day(4))
  expect post_meter("{name}-link", link).status() == 201
  add_meter("{name}-supply", "supply", into: section)
  add_meter("{name}-export", "export", from: section)
  add_meter("{name}-meter", "customer", from: section)

  add_readings("{name}-meter", [(1, 0), (3, 2), (5, 4)])
  add_move(section, zone, 2)
  expect balance_of(zone, 1, 5).status() == 200
  expect open_investigation(supervisor(), zone).status() == 201

  supervisors_routes = [
    "/investigations/*",
    "GET /zones/:id/balance",
    "POST PUT PATCH DELETE /* except /meters/:id/readings /sections/:id/moves",
  ]

  Customer {
    people: [supervisor(), technician()],
    refused: supervisors_routes.map(routes => (technician(), Text(routes))),
  }
}

// This finds every route by itself, including any that's added later.
test "a stranger may do nothing, and a technician only writes readings and moves" {
  set_time_limit(5m)
  access_test.run(with_server, set_up_district, [:shared("/*")])
}

test "no sequence of requests breaks a rule or causes a panic" (seed: request_search.Seed) {
  set_time_limit(5m)
  request_search.run(with_server, seed, set_up_district)
}
