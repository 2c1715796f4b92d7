import json
import tasks
import server/access_test { Customer }
import server/request_search
import server/scenarios { anonymous, kill, start }
import ./calendar { on_day }
import ./scenes {
  add_meter, add_move, add_readings, add_section, add_zone, balance_of, expect_conflict, meter_body,
  open_investigation, post_meter, signed_in, supervisor, technician, with_server,
}
import ./town { add_house, with_house, with_town }

with scenarios

const north = `{"id":"north","name":"North"}`

test "only a supervisor's token adds a zone" {
  with_server(() => {
    expect anonymous().post("/zones", north).status() == 401
    expect signed_in("nobody").post("/zones", north).status() == 401
    expect technician().post("/zones", north).status() == 403
    expect supervisor().post("/zones", north).status() == 201
  })
}

test "a zone survives a crash, and its id can't be used again" {
  with_server(() => {
    add_zone("north")
    kill()
    start([])
    expect supervisor().post("/zones", north).text_at("error") == "id_taken"
  })
}

test "an id has to be fit for a URL" {
  with_server(() => {
    expect supervisor().post("/zones", `{"id":"a/b","name":"A"}`).status() == 400
    expect supervisor().post("/zones", `{"id":"","name":"A"}`).status() == 400
  })
}

test "the server won't start if one token has both roles" {
  with_server(() => {
    kill()
    since = scenarios.checkpoint()
    start(["SUPERVISOR_TOKENS=sam:token-of-tess-0123456789"])
    expect since.exit_codes() == [2]
  })
}

// Everyone works for one utility and shares its data, so this only adds a district to it.
fn set_up_district(name: Str) -> Customer {
  (zone, section, meter) = ("{name}-zone", "{name}-section", "{name}-meter")
  add_zone(zone)
  add_section(section, zone)
  add_meter(meter, "customer", from: section)
  add_section("{name}-branch", zone)
  add_meter("{name}-supply", "supply", into: section)
  add_meter("{name}-export", "export", from: section)
  link = meter_body("link", from: section, into: "{name}-branch")
  expect post_meter("{name}-link", link.put("installed_at", on_day(1)).put("removed_at", on_day(4)))
      .status()
    == 201
  add_readings(meter, [(1, 0), (3, 2), (5, 4)])
  add_move(section, zone, 2)
  expect balance_of(zone, 1, 5).status() == 200
  expect open_investigation(supervisor(), zone).status() == 201

  supervisors_routes = [
    "/investigations/*",
    "GET /zones/:id/balance",
    "POST PUT PATCH DELETE /* except /meters/:id/readings /sections/:id/moves",
  ]

  Customer {
    people: [supervisor(), technician()],
    refused: supervisors_routes.map(routes => (technician(), Text(routes))),
  }
}

// This finds every route by itself, including any that's added later.
test "a stranger may do nothing, and a technician only writes readings and moves" {
  set_time_limit(5m)
  access_test.run(with_server, set_up_district, [:shared("/*")])
}

test "no sequence of requests breaks a rule or causes a panic" (seed: request_search.Seed) {
  set_time_limit(5m)
  request_search.run(with_server, seed, set_up_district)
}

test "a list comes in pages" {
  with_town(() => {
    first = technician().get("/zones?limit=1")
    second = technician().get("/zones?limit=1&cursor={first.text_at("next")}")
    expect first.text_at("items.0.id") == "north" and second.text_at("items.0.id") == "south"
    expect second.json_at("next") == "null"
  })
}

// There are few of each, so that reports often meet.
type Day = Int where 1 <= it <= 2
type Dial = Int where 0 <= it <= 2
type Zone = north | south
type Valve = v17 | v18
type Report = reading(Day, Dial) | move(Day, Zone, Valve?)

Zone is json.Json
Valve is json.Json

fn Report.path(self) -> Text {
  if self is :reading(_, _) { "/meters/h/readings" } else { "/sections/mill/moves" }
}

fn Report.body(self) -> Text {
  match self {
    :reading(day, liters) => json.object().put("at", on_day(day)).put("liters", liters).finish()
    :move(day, zone, valve) =>
      json.object().put("at", on_day(day)).put("zone", zone).put("valve", valve).finish()
  }
}

data Listed { at: Text, liters: Dial?, zone: Zone?, valve: Valve? }
data Listing is json.Json { items: List<Listed> }

// Whether one stored row has every value that the report gave.
fn Report.is_stored(self) -> Bool {
  json.decode<Listing>(technician().get(@path()).body).items.any(row => match self {
    :reading(day, liters) => row.at == "{on_day(day)}" and row.liters == liters
    :move(day, zone, valve) =>
      row.at == "{on_day(day)}" and row.zone == zone and (valve is none or row.valve == valve)
  })
}

test "a reading or a move is acknowledged exactly when all that it says is kept" (
  reports: [Report; 6],
) {
  with_house(() => {
    statuses = reports[..].map(report => technician().post(report.path(), report.body()).status())
    for i, report in reports {
      if report.is_stored() { expect statuses[i] is 200 | 201 } else { expect statuses[i] == 409 }
    }
  })
}

test "a reading or a move stays in the name of whoever reported it first" {
  report = each(Report.reading(1, 0), Report.move(1, :south, none))
  (first, second) = each(("sam", "tess"), ("tess", "sam"))
  with_house(() => {
    expect signed_in(first).post(report.path(), report.body()).status() == 201
    expect signed_in(second).post(report.path(), report.body()).status() == 200
    expect technician().get(report.path()).text_at("items.0.reported_by") == first
  })
}

fn rows_at(path: Str) -> List<Listed> { json.decode<Listing>(technician().get(path).body).items }

test "withdrawing a reading or a move leaves all the others as they were" {
  day = each(1..=3)
  path = each("/meters/h/readings", "/sections/mill/moves")
  with_town(() => {
    add_section("hill", "south")
    for (meter, section) in [("h", "mill"), ("farm", "hill")] {
      add_house(meter, [(1, 0), (2, 1), (3, 2)], section)
      for moved in 1..=3 { add_move(section, "south", moved) }
    }

    lists: List<Text> = [
      "/meters/h/readings",
      "/meters/farm/readings",
      "/sections/mill/moves",
      "/sections/hill/moves",
    ]

    kept = lists.map(list => rows_at(list).filter(row => list != path or row.at != "{on_day(day)}"))
    expect supervisor().delete("{path}/{on_day(day)}").status() == 204
    expect lists.map(list => rows_at(list)) == kept
  })
}

// A plain model of what the server remembers.
data Ledger { stored: List<Report> = [], withdrawn: List<Report> = [] }

fn Report.day(self) -> Day {
  match self {
    :reading(day, _) | :move(day, _, _) => day
  }
}

fn Report.address(self) -> Text { "{@path()}/{on_day(@day())}" }

fn Report.repeats(self, first: Report) -> Bool {
  self == first or (first is :move(day, zone, _) and self == :move(day, zone, none))
}

fn Report.contradicts(self, other: Report) -> Bool {
  self is :reading(day, liters)
    and other is :reading(other_day, other_liters)
    and (day - other_day) * (liters - other_liters) < 0
}

// Sends a report, and expects the answer that NOTES.md gives.
fn Ledger.send(edit self, report: Report, by_supervisor: Bool) {
  client = if by_supervisor { supervisor() } else { technician() }
  reply = client.post(report.path(), report.body())
  if @stored.any(first => report.repeats(first)) {
    expect reply.status() == 200
  } else if @stored.any(other => other.address() == report.address()) {
    expect_conflict(
      reply,
      if report is :reading(_, _) { "reading_differs" } else { "move_differs" },
    )
  } else if @stored.any(other => report.contradicts(other)) {
    expect_conflict(reply, "runs_backward")
  } else if not by_supervisor and @withdrawn.any(first => report.repeats(first)) {
    expect_conflict(reply, "withdrawn")
  } else {
    expect reply.status() == 201
    @stored.push(report)
  }
}

// Withdraws whatever is stored for this report's moment.
fn Ledger.withdraw(edit self, report: Report) {
  taken = @stored.filter(other => other.address() == report.address())
  expect supervisor().delete(report.address()).status() == if taken.is_empty() { 404 } else { 204 }
  @stored.retain(other => not taken.has(other))
  @withdrawn.append(taken)
}

data Step { report: Report, by_supervisor: Bool, is_withdrawn: Bool }

test "any reports and withdrawals get the model's answers, and so does their repeat after a restart" (
  steps: [Step; 8],
) {
  set_time_limit(120s)
  with_house(() => {
    var ledger = Ledger {}
    for step in steps {
      ledger.send(step.report, step.by_supervisor)
      if step.is_withdrawn { ledger.withdraw(step.report) }
    }

    kill()
    start([])
    for step in steps { ledger.send(step.report, false) }
    expect ledger.stored.all(report => report.is_stored())
    expect rows_at("/meters/h/readings").size + rows_at("/sections/mill/moves").size
      == ledger.stored.size
  })
}

test "a report that races its own withdrawal doesn't bring it back" {
  report = each(Report.reading(1, 0), Report.move(1, :south, none))
  with_house(() => {
    expect technician().post(report.path(), report.body()).status() == 201
    statuses = simulate(only: [], () => tasks.map_index(3, i => {
      if i == 1 { return supervisor().delete(report.address()).status() }
      technician().post(report.path(), report.body()).status()
    }))

    expect statuses[1] == 204 and statuses[0] is 200 | 409 and statuses[2] is 200 | 409
    expect not report.is_stored()
  })
}

test "a retry under the first idempotency key gets the first reply, and brings nothing back" {
  report = each(Report.reading(1, 0), Report.move(1, :south, none))
  with_house(() => {
    client = technician().with_header("idempotency-key", "round-1")
    expect client.post(report.path(), report.body()).status() == 201
    expect supervisor().delete(report.address()).status() == 204
    expect client.post(report.path(), report.body()).status() == 201
    expect not report.is_stored()
  })
}
