import tasks
import server/scenarios
import ./calendar { on_day }
import ./scenes {
  add_meter, add_readings, add_section, expect_conflict, meter_body, post_meter, post_reading,
  supervisor, technician,
}
import ./town { add_house, house_body, with_house, with_town }

with scenarios

test "each kind of meter is stored as it was sent" {
  with_town(() => {
    add_section("hill", "south")
    add_house("h")
    add_meter("border", "export", from: "hill")
    add_meter("bridge", "link", from: "mill", into: "hill")
    expect technician().get("/meters").int_at("items.size") == 4
    expect technician().get("/meters/bridge").body
      == `{"id":"bridge","measures":{"kind":"link","from":"mill","into":"hill"}}`
  })
}

test "a meter that makes no sense is refused" {
  with_house(() => {
    expect post_meter("h", meter_body("export", from: "mill")).text_at("error") == "id_taken"
    expect post_meter("m", meter_body("link", from: "mill", into: "hill")).text_at("error")
      == "unknown_id"
    expect post_meter("m", meter_body("link", from: "mill", into: "mill")).status() == 400
    expect post_meter("m", meter_body("supply", from: "mill")).status() == 400

    backward = house_body(installed: 2, removed: 1)
    expect post_meter("m", backward).status() == 400
  })
}

test "only a supervisor adds or changes any kind of meter" {
  (kind, from, into) = each(
    ("supply", "", "mill"),
    ("customer", "mill", ""),
    ("export", "mill", ""),
    ("link", "mill", "hill"),
  )
  with_town(() => {
    add_section("hill", "south")
    new = meter_body(kind, from, into).put("id", "m").finish()
    expect scenarios.anonymous().post("/meters", new).status() == 401
    expect technician().post("/meters", new).status() == 403
    expect supervisor().post("/meters", new).status() == 201

    changed = meter_body(kind, from, into).put("removed_at", on_day(9)).finish()
    expect technician().put("/meters/m", changed).status() == 403
    expect supervisor().put("/meters/m", changed).status() == 200
  })
}

test "only a supervisor records that a meter was removed" {
  with_house(() => {
    removed = house_body(removed: 9).finish()
    expect technician().put("/meters/h", removed).status() == 403
    expect supervisor().put("/meters/shed", removed).status() == 404
    expect supervisor().put("/meters/h", removed).status() == 200
    expect technician().get("/meters/h").text_at("removed_at") == "{on_day(9)}"
  })
}

test "a time keeps its microseconds through a restart" {
  with_town(() => {
    at = "2024-01-01T00:00:00.123456Z"
    expect post_meter("h", house_body().put("installed_at", at)).status() == 201
    expect post_reading("h", at, 0).status() == 201
    scenarios.kill()
    scenarios.start([])
    expect technician().get("/meters/h").text_at("installed_at") == at
    expect technician().get("/meters/h/readings").text_at("items.0.at") == at
  })
}

// Edits from an older copy.

fn house() -> scenarios.Reply { supervisor().get("/meters/h") }

fn put_house(if_match: Str?, body: Str) -> scenarios.Reply {
  client = if if_match is some(tags) {
    supervisor().with_header("if-match", tags)
  } else {
    supervisor()
  }

  client.put("/meters/h", body)
}

const removal = `{"measures":{"kind":"customer","from":"mill"},"removed_at":"2024-01-06T00:00:00Z"}`
const on_trunk = `{"measures":{"kind":"customer","from":"trunk"}}`

test "an edit whose If-Match matches nothing doesn't undo a removal" {
  with_house(() => {
    expect put_house(none, removal).status() == 200
    removed = house()
    weak = "W/{removed.header("etag")}"
    expect put_house(each(`"nothing"`, "nothing", " ", `"*"`, weak), on_trunk).status() == 412
    expect house().body == removed.body
  })
}

test "a meter's tag outlasts readings and restarts, but not an edit" {
  with_house(() => {
    tag = house().header("etag")
    add_readings("h", [(0, 0)])
    scenarios.kill()
    scenarios.start([])
    expect house().header("etag") == tag
    expect put_house(tag, removal).status() == 200

    expect put_house(tag, on_trunk).status() == 412
    expect house().text_at("measures.from") == "mill"
    expect house().text_at("removed_at") == "{on_day(5)}"

    current = house().header("etag")
    if_match: Text? = each(some(current), some("{tag}, {current}"), some("*"), none)
    expect put_house(if_match, on_trunk).status() == 200
    expect house().body == `{"id":"h","measures":{"kind":"customer","from":"trunk"}}`
  })
}

test "an outdated tag is refused after an unknown meter, and before an unknown section" {
  with_house(() => {
    client = supervisor().with_header("if-match", each(`"nothing"`, "*"))
    expect client.put("/meters/shed", on_trunk).status() == 404
    expect put_house(`"nothing"`, meter_body("customer", from: "none").finish()).status() == 412
  })
}

test "a meter that's put back as it was has its first tag, and its withdrawals still stand" {
  with_house(() => {
    expect post_reading("h", on_day(10), 100).status() == 201
    expect supervisor().delete("/meters/h/readings/{on_day(10)}").status() == 204
    tag = house().header("etag")
    expect put_house(tag, removal).status() == 200

    // Any other refusal comes before `withdrawn`, and a bad body comes before an outdated tag.
    expect_conflict(post_reading("h", on_day(10), 100), "out_of_service")
    expect put_house(tag, house_body(installed: 2, removed: 1).finish()).status() == 400

    expect put_house(none, house_body().finish()).status() == 200
    expect house().header("etag") == tag
    expect_conflict(post_reading("h", on_day(10), 100), "withdrawn")
  })
}

test "without If-Match, other conditions are ignored" {
  (name, value) = each(("if-none-match", "*"), ("if-unmodified-since", "never"))
  with_house(() => {
    expect supervisor().with_header(name, value).put("/meters/h", on_trunk).status() == 200
  })
}

type Kind = supply | customer | export
type Place = mill | trunk
type Micros = Int where 0 <= it <= 1

// `copy_of` chooses which of the copies so far the edit was made from.
data Edit { kind: Kind, place: Place, installed: Micros?, removed: Micros?, copy_of: u8 }

fn Edit.body(self) -> Text {
  pipe = if @kind is :supply {
    meter_body("supply", into: @place.name)
  } else {
    meter_body(@kind.name, from: @place.name)
  }

  pipe
    .put("installed_at", @installed.map(n => on_day(0) + 1us * n))
    .put("removed_at", @removed.map(n => on_day(5) + 1us * n))
    .finish()
}

test "an edit is only taken if its copy is what's stored, and tags differ just when copies do" (
  edits: [Edit; 8],
) {
  with_house(() => {
    var copies: List<scenarios.Reply> = [house()]
    for change in edits {
      (before, theirs) = (house(), copies[Int(change.copy_of) % copies.size])
      status = put_house(theirs.header("etag"), change.body()).status()
      if theirs.body == before.body {
        expect status == 200
      } else {
        expect status == 412 and house().body == before.body
        expect put_house(before.header("etag"), change.body()).status() == 200
      }

      after = house()
      for earlier in copies {
        expect (earlier.header("etag") == after.header("etag")) == (earlier.body == after.body)
      }

      copies.push(after)
    }
  })
}

test "of two edits that race from the same copy, one is kept and the other changes nothing" {
  with_house(() => {
    (tag, bodies) = (house().header("etag"), [removal, on_trunk])
    statuses = simulate(only: [], () => tasks.map_index(2, i => put_house(tag, bodies[i]).status()))
    expect statuses.sorted() == [200, 412]
    expect house().contains("removed_at") == (statuses[0] == 200)
    expect house().text_at("measures.from") == if statuses[0] == 200 { "mill" } else { "trunk" }
  })
}
