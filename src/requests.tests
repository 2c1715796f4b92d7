// What several routes share: pages of a list, and times in bodies and queries.
import json
import time
import server/rules
import server/saved_state
import server/scenarios { Reply }
import ./calendar { on_day }
import ./main
import ./meter { Meter, Outlet }
import ./scenes {
  add_readings, balance_between, post_meter, post_move, post_reading, supervisor, technician,
}
import ./state { database, MoveRow, ReadingRow, Section, Zone }
import ./town { add_house, house_body, with_house, with_town }

with scenarios

test "a list comes in pages" {
  with_town(() => {
    first = technician().get("/zones?limit=1")
    second = technician().get("/zones?limit=1&cursor={first.text_at("next")}")
    expect first.text_at("items.0.id") == "north" and second.text_at("items.0.id") == "south"
    expect second.json_at("next") == "null"
  })
}

test "a page of readings has the newest first, and a limit of 1 to 1,000" {
  with_house(() => {
    add_readings("h", [(0, 0), (1, 10), (2, 20)])
    first = technician().get("/meters/h/readings?limit=2")
    expect first.int_at("items.size") == 2
    expect first.int_at("items.0.liters") == 20 and first.int_at("items.1.liters") == 10

    second = technician().get("/meters/h/readings?limit=2&cursor={first.text_at("next")}")
    expect second.int_at("items.size") == 1 and second.int_at("items.0.liters") == 0
    expect second.json_at("next") == "null"

    expect [1000, 0, 1001].map(n => technician().get("/meters/h/readings?limit={n}").status())
      == [200, 400, 400]
  })
}

const too_early = "0000-01-01T00:00:00+23:59"
const too_late = "9999-12-31T23:59:59-05:00"

fn expect_refused(reply: Reply, field: Str) {
  expect reply.status() == 400
  expect reply.text_at("field") == field
}

fn new_house(field: Str, at: Str) -> json.Writer { house_body().put(field, at) }

fn sections_at(at: Str) -> Reply { technician().get("/sections?at={at.percent_encode()}") }

fn investigate(from: Str, to: Str) -> Reply {
  body = json.object().put("zone", "north").put("from", from).put("to", to).put("note", "Wet road")
  supervisor().post("/investigations", body.finish())
}

test "a meter can't be removed after the year 9999" {
  with_town(() => {
    expect_refused(post_meter("h", new_house("removed_at", too_late)), "removed_at")
    expect technician().get("/meters/h").status() == 404
    expect post_meter("h", new_house("removed_at", "9999-12-31T23:59:59Z")).status() == 201
  })
}

test "no report, list or period is from before the year 0000" {
  with_house(() => {
    expect_refused(balance_between("north", too_early, "{on_day(1)}"), "from")
    expect_refused(investigate(too_early, "{on_day(1)}"), "from")
    expect_refused(post_reading("h", too_early, 0), "at")
    expect_refused(post_move("mill", "south", too_early), "at")
    expect_refused(sections_at(too_early), "at")
    expect balance_between("north", "0000-01-01T00:00:00Z", "9999-12-31T23:59:59Z").status() == 200
  })
}

type OffsetMinutes = Int where -1439 <= it <= 1439

fn with_offset(at: Moment, minutes: OffsetMinutes) -> Text {
  local = "{at + 1m * minutes}"
  sign = if minutes < 0 { "-" } else { "+" }
  "{local.trim_suffix("Z")}{sign}{(minutes.abs() / 60).zero_pad(2)}:{(minutes.abs() % 60).zero_pad(2)}"
}

// `steps` is how far the time is from one end of those years. `time.parse` only reads RFC 3339.
test "any time field takes just the times that RFC 3339 can give back in UTC" (
  steps: i8,
  is_in_hours: Bool,
  is_late: Bool,
  minutes: OffsetMinutes,
) {
  (first, last) = ("0000-01-01T00:00:00.000Z", "9999-12-31T23:59:59.999999Z")
  end = time.parse(if is_late { last } else { first }) else panic("both are RFC 3339")
  at = end + (if is_in_hours { 1h } else { 1us }) * steps
  (sent, in_utc) = (with_offset(at, minutes), "{at}")
  with_house(() => {
    add_house("edited")

    // Each has its field, and its status if the time is in range.
    replies = [
      ("installed_at", 201, post_meter("a", new_house("installed_at", sent))),
      ("removed_at", 201, post_meter("b", new_house("removed_at", sent))),
      (
        "installed_at",
        200,
        supervisor().put("/meters/edited", new_house("installed_at", sent).finish()),
      ),
      (
        "removed_at",
        200,
        supervisor().put("/meters/edited", new_house("removed_at", sent).finish()),
      ),
      ("at", if is_late { 422 } else { 201 }, post_reading("h", sent, 0)),
      ("at", if is_late { 422 } else { 201 }, post_move("mill", "south", sent)),
      ("from", if in_utc == last { 400 } else { 200 }, balance_between("north", sent, last)),
      ("to", if in_utc == first { 400 } else { 200 }, balance_between("north", first, sent)),
      ("from", if in_utc == last { 400 } else { 201 }, investigate(sent, last)),
      ("to", if in_utc == first { 400 } else { 201 }, investigate(first, sent)),
    ]

    if time.parse(in_utc) is none {
      for (field, _, reply) in replies { expect_refused(reply, field) }
      return expect_refused(sections_at(sent), "at")
    }

    expect sections_at(sent).status() == 200
    for (field, status, reply) in replies {
      expect reply.status() == status
      if status < 400 { expect reply.text_at(field) == in_utc }
    }
  })
}

// Saves rows with times that only an earlier release took.
fn save_old_data() {
  with saved_state.Store = database.open() {
    database.change(rules.no_caller(), (state, tx) => {
      at = Moment.from_seconds(-62_167_305_540)
      state.zones.insert("north", Zone { name: "North" })
      state.sections.insert("mill", Section { name: "Mill Lane", first_zone: "north" })
      state.meters.insert("h", Meter {
        measures: :customer(Outlet { from: "mill" }),
        installed_at: none,
        removed_at: Moment.from_seconds(253_402_318_799),
      })

      state.readings.insert(("h", at), ReadingRow {
        liters: 0,
        reported_by: "tess",
        reported_at: tx.now,
      })

      state.moves.insert(("mill", at), MoveRow {
        zone: "north",
        valve: none,
        reported_by: "tess",
        reported_at: tx.now,
      })
    })
  }
}

fn main_on_old_data() -> u8 {
  save_old_data() catch _ { return 1 }
  main.main()
}

test "data with such times still opens, and such a reading or move can be withdrawn" {
  at = each(too_early, "-000001-12-31T00:01:00.000Z")
  scenarios.run(main_on_old_data, settings: scenes.tokens, () => {
    expect technician().get("/meters/h").text_at("removed_at") == "+010000-01-01T04:59:59.000Z"
    expect technician().get("/meters").int_at("items.size") == 1
    for list in ["/meters/h/readings", "/sections/mill/moves"] {
      expect technician().get(list).int_at("items.size") == 1
      expect supervisor().delete("{list}/{at}").status() == 204
      expect technician().get(list).int_at("items.size") == 0
    }
  })
}
