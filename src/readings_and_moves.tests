// The rules that readings and moves share: what's acknowledged is kept, a repeat counts once, and a
// withdrawal is remembered. A `Report` is one or the other.
import json
import tasks
import server/scenarios { Reply, TestClient, kill, start }
import ./calendar { on_day }
import ./scenes {
  add_move, add_section, expect_conflict, post_move, post_reading, signed_in, supervisor,
  technician,
}
import ./town { add_house, with_house, with_town }

with scenarios

// There are few of each, so that reports often meet.
type Day = Int where 1 <= it <= 2
type Dial = Int where 0 <= it <= 2
type Zone = north | south
type Valve = v17 | v18
type Report = reading(Day, Dial) | move(Day, Zone, Valve?)

Zone is json.Json
Valve is json.Json

fn Report.path(self) -> Text {
  if self is :reading(_, _) { "/meters/h/readings" } else { "/sections/mill/moves" }
}

fn Report.body(self) -> Text {
  match self {
    :reading(day, liters) => json.object().put("at", on_day(day)).put("liters", liters).finish()
    :move(day, zone, valve) =>
      json.object().put("at", on_day(day)).put("zone", zone).put("valve", valve).finish()
  }
}

fn Report.send_as(self, client: TestClient) -> Reply { client.post(@path(), @body()) }

data Listed { at: Text, liters: Dial?, zone: Zone?, valve: Valve? }
data Listing is json.Json { items: List<Listed> }

fn rows_at(path: Str) -> List<Listed> { json.decode<Listing>(technician().get(path).body).items }

// Whether one stored row has every value that the report gave.
fn Report.is_stored(self) -> Bool {
  rows_at(@path()).any(row => match self {
    :reading(day, liters) => row.at == "{on_day(day)}" and row.liters == liters
    :move(day, zone, valve) =>
      row.at == "{on_day(day)}" and row.zone == zone and (valve is none or row.valve == valve)
  })
}

test "a reading or a move is acknowledged exactly when all that it says is kept" (
  reports: [Report; 6],
) {
  with_house(() => {
    statuses = reports[..].map(report => report.send_as(technician()).status())
    for i, report in reports {
      if report.is_stored() { expect statuses[i] is 200 | 201 } else { expect statuses[i] == 409 }
    }
  })
}

test "a reading or a move stays in the name of whoever reported it first" {
  report = each(Report.reading(1, 0), Report.move(1, :south, none))
  (first, second) = each(("sam", "tess"), ("tess", "sam"))
  with_house(() => {
    expect report.send_as(signed_in(first)).status() == 201
    expect report.send_as(signed_in(second)).status() == 200
    expect technician().get(report.path()).text_at("items.0.reported_by") == first
  })
}

test "withdrawing a reading or a move leaves all the others as they were" {
  day = each(1..=3)
  path = each("/meters/h/readings", "/sections/mill/moves")
  with_town(() => {
    add_section("hill", "south")
    for (meter, section) in [("h", "mill"), ("farm", "hill")] {
      add_house(meter, [(1, 0), (2, 1), (3, 2)], section)
      for moved in 1..=3 { add_move(section, "south", moved) }
    }

    lists: List<Text> = [
      "/meters/h/readings",
      "/meters/farm/readings",
      "/sections/mill/moves",
      "/sections/hill/moves",
    ]

    kept = lists.map(list => rows_at(list).filter(row => list != path or row.at != "{on_day(day)}"))
    expect supervisor().delete("{path}/{on_day(day)}").status() == 204
    expect lists.map(list => rows_at(list)) == kept
  })
}

// A plain model of what the server remembers.
data Ledger { stored: List<Report> = [], withdrawn: List<Report> = [] }

fn Report.day(self) -> Day {
  match self {
    :reading(day, _) | :move(day, _, _) => day
  }
}

fn Report.address(self) -> Text { "{@path()}/{on_day(@day())}" }

fn Report.repeats(self, first: Report) -> Bool {
  self == first or (first is :move(day, zone, _) and self == :move(day, zone, none))
}

fn Report.contradicts(self, other: Report) -> Bool {
  self is :reading(day, liters)
    and other is :reading(other_day, other_liters)
    and (day - other_day) * (liters - other_liters) < 0
}

// Sends a report, and expects the answer that NOTES.md gives.
fn Ledger.send(edit self, report: Report, by_supervisor: Bool) {
  client = if by_supervisor { supervisor() } else { technician() }
  reply = report.send_as(client)
  if @stored.any(first => report.repeats(first)) {
    expect reply.status() == 200
  } else if @stored.any(other => other.address() == report.address()) {
    expect_conflict(
      reply,
      if report is :reading(_, _) { "reading_differs" } else { "move_differs" },
    )
  } else if @stored.any(other => report.contradicts(other)) {
    expect_conflict(reply, "runs_backward")
  } else if not by_supervisor and @withdrawn.any(first => report.repeats(first)) {
    expect_conflict(reply, "withdrawn")
  } else {
    expect reply.status() == 201
    @stored.push(report)
  }
}

// Withdraws whatever is stored for this report's moment.
fn Ledger.withdraw(edit self, report: Report) {
  taken = @stored.filter(other => other.address() == report.address())
  expect supervisor().delete(report.address()).status() == if taken.is_empty() { 404 } else { 204 }
  @stored.retain(other => not taken.has(other))
  @withdrawn.append(taken)
}

data Step { report: Report, by_supervisor: Bool, is_withdrawn: Bool }

test "any reports and withdrawals get the model's answers, and so does their repeat after a restart" (
  steps: [Step; 8],
) {
  set_time_limit(120s)
  with_house(() => {
    var ledger = Ledger {}
    for step in steps {
      ledger.send(step.report, step.by_supervisor)
      if step.is_withdrawn { ledger.withdraw(step.report) }
    }

    kill()
    start([])
    for step in steps { ledger.send(step.report, false) }
    expect ledger.stored.all(report => report.is_stored())
    expect rows_at("/meters/h/readings").size + rows_at("/sections/mill/moves").size
      == ledger.stored.size
  })
}

test "a report that races its own withdrawal doesn't bring it back" {
  report = each(Report.reading(1, 0), Report.move(1, :south, none))
  with_house(() => {
    expect report.send_as(technician()).status() == 201
    statuses = simulate(only: [], () => tasks.map_index(3, i => {
      if i == 1 { return supervisor().delete(report.address()).status() }
      report.send_as(technician()).status()
    }))

    expect statuses[1] == 204 and statuses[0] is 200 | 409 and statuses[2] is 200 | 409
    expect not report.is_stored()
  })
}

test "a retry under the first idempotency key gets the first reply, and brings nothing back" {
  report = each(Report.reading(1, 0), Report.move(1, :south, none))
  with_house(() => {
    client = technician().with_header("idempotency-key", "round-1")
    expect report.send_as(client).status() == 201
    expect supervisor().delete(report.address()).status() == 204
    expect report.send_as(client).status() == 201
    expect not report.is_stored()
  })
}

// This runs many times, with a crash, a power loss, a full disk or a failed sync at each write.
test "whatever fails, what was acknowledged is kept, and a retry counts once" {
  set_time_limit(120s)
  reports = [Report.reading(1, 2), Report.move(1, :south, none)]
  with_house(() => {
    replies = simulate(() => tasks.map_index(2, i => reports[i].send_as(technician())))
    for i, reply in replies {
      retry = reports[i].send_as(technician()).status()
      if reply.end is :status(201) { expect retry == 200 } else { expect retry is 200 | 201 }
    }

    for report in reports { expect rows_at(report.path()).size == 1 }
  })
}

test "a reading or a move may be 4 minutes ahead of the server's clock, but not 6" {
  with_house(() => {
    (soon, later) = (Clock.now() + 4m, Clock.now() + 6m)
    expect post_reading("h", soon, 0).status() == 201
    expect post_move("mill", "south", soon).status() == 201
    for reply in [post_reading("h", later, 0), post_move("mill", "south", later)] {
      expect reply.status() == 422 and reply.text_at("error") == "in_future"
    }
  })
}
