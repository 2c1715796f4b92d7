import tasks
import server/scenarios { TestClient }
import ./calendar { on_day }
import ./scenes { open_investigation, supervisor, technician }
import ./town { with_town }

with scenarios

fn close_as(client: TestClient, id: Str, note: Str = "Mended") -> Int {
  client.post("/investigations/{id}/close", json.object().put("note", note).finish()).status()
}

test "only a supervisor opens or closes an investigation" {
  with_town(() => {
    expect open_investigation(technician(), "north").status() == 403
    id = open_investigation(supervisor(), "north").text_at("id")
    expect close_as(technician(), id) == 403
    expect supervisor().get("/investigations/{id}").text_at("status") == "open"
    expect close_as(supervisor(), id) == 200

    closed = supervisor().get("/investigations/{id}")
    expect closed.text_at("status") == "closed" and closed.text_at("closed.by") == "sam"
  })
}

test "an investigation keeps its zone, its period and both of its notes" {
  with_town(() => {
    id = open_investigation(supervisor(), "south").text_at("id")
    expect close_as(supervisor(), id, "Mended a joint") == 200

    kept = supervisor().get("/investigations/{id}")
    expect kept.text_at("zone") == "south"
    expect kept.text_at("from") == "{on_day(1)}" and kept.text_at("to") == "{on_day(5)}"
    expect kept.text_at("opened.note") == "High night flow" and kept.text_at("opened.by") == "sam"
    expect kept.text_at("closed.note") == "Mended a joint"
  })
}

fn open_with_key(key: Str) -> scenarios.Reply {
  open_investigation(supervisor().with_header("idempotency-key", key), "north")
}

fn investigation_count() -> Int { supervisor().get("/investigations").int_at("items.size") }

test "opening an investigation again with the same idempotency-key opens only one" {
  with_town(() => {
    replies = simulate(only: [], () => tasks.map_index(2, _ => open_with_key("first")))
    expect replies.all(reply => reply.status() == 201 and reply.body == replies[0].body)

    scenarios.kill()
    scenarios.start([])
    expect open_with_key("first").body == replies[0].body
    expect investigation_count() == 1

    expect open_with_key("second").text_at("id") != replies[0].text_at("id")
    expect investigation_count() == 2
  })
}

test "an idempotency-key is remembered for a day" {
  with_town(() => {
    id = open_with_key("first").text_at("id")
    scenarios.wait(23h)
    expect open_with_key("first").text_at("id") == id
    scenarios.wait(2h)
    expect open_with_key("first").text_at("id") != id
  })
}

test "whatever fails, a retry with the same idempotency-key leaves one investigation" {
  set_time_limit(120s)
  with_town(() => {
    first = simulate(() => open_with_key("first"))
    retry = open_with_key("first")
    expect retry.status() == 201 and investigation_count() == 1
    if first.end is :status(201) { expect retry.body == first.body }
  })
}

test "when two requests close an investigation, the first one's note stands" {
  with_town(() => {
    id = open_investigation(supervisor(), "north").text_at("id")
    statuses = simulate(only: [], () => tasks.map_index(2, i => close_as(supervisor(), id, "{i}")))
    expect statuses.sorted() == [200, 409]
    expect supervisor().get("/investigations/{id}").text_at("closed.note")
      == if statuses[0] == 200 { "0" } else { "1" }
  })
}

test "investigations are listed newest first, by zone and by status" {
  with_town(() => {
    ids = ["north", "south", "north"].map(
      zone => open_investigation(supervisor(), zone).text_at("id")
    )
    expect close_as(supervisor(), ids[2]) == 200
    expect supervisor().get("/investigations").text_at("items.0.id") == ids[2]

    found = supervisor().get("/investigations?zone=north&status=open")
    expect found.int_at("items.size") == 1 and found.text_at("items.0.id") == ids[0]
  })
}

test "an unknown zone or investigation is refused" {
  with_town(() => {
    expect open_investigation(supervisor(), "west").text_at("error") == "unknown_id"
    expect close_as(supervisor(), "none") == 404
  })
}

test "a note has up to 4,000 bytes" {
  with_town(() => {
    expect open_investigation(supervisor(), "north", note: "a".repeat(4000)).status() == 201
    expect open_investigation(supervisor(), "north", note: "a".repeat(4001)).status() == 400
  })
}
