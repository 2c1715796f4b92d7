import tasks
import server/scenarios
import ./calendar { on_day }
import ./scenes { expect_conflict, post_move, supervisor, technician }
import ./town { with_town }

with scenarios

fn member_count(zone: Str, day: Int) -> Int {
  technician().get("/sections?zone={zone}&at={on_day(day)}").int_at("items.size")
}

test "moves that are reported out of order take effect in the order that they happened" {
  with_town(() => {
    expect post_move("mill", "north", on_day(20)).status() == 201
    expect post_move("mill", "south", on_day(10)).status() == 201
    expect [9, 10, 19, 20].map(day => member_count("north", day)) == [2, 1, 1, 2]
    expect [9, 10, 19, 20].map(day => member_count("south", day)) == [0, 1, 1, 0]

    expect technician().get("/sections/mill").text_at("zone") == "north"
    listed = technician().get("/sections/mill/moves")
    expect listed.text_at("items.1.at") == "{on_day(10)}"
      and listed.text_at("items.1.reported_by") == "tess"
  })
}

test "a move that's sent twice counts once, however its time is written" {
  with_town(() => {
    expect post_move("mill", "south", on_day(10)).status() == 201
    expect post_move("mill", "south", "2024-01-11T01:00:00+01:00").status() == 200
    expect technician().get("/sections/mill/moves").int_at("items.size") == 1
  })
}

fn post_valve(valve: Str) -> scenarios.Reply {
  body = json.object().put("zone", "south").put("at", on_day(10)).put("valve", valve)
  technician().post("/sections/mill/moves", body.finish())
}

test "a move that names another valve isn't taken for a repeat" {
  with_town(() => {
    expect post_valve("V17").status() == 201
    expect post_valve("V17").status() == 200
    expect post_valve("V18").status() == 409
    expect technician().get("/sections/mill/moves").text_at("items.0.valve") == "V17"
  })
}

test "of two moves at the same moment to different zones, only one is kept" {
  with_town(() => {
    zones: List<Text> = ["north", "south"]
    statuses = simulate(
      only: [],
      () => tasks.map_index(2, i => post_move("mill", zones[i], on_day(10)).status()),
    )
    expect statuses.sorted() == [201, 409]
    expect technician().get("/sections/mill").text_at("zone")
      == if statuses[0] == 201 { "north" } else { "south" }
  })
}

test "a move needs a known section and zone, and can't be in the future" {
  with_town(() => {
    expect post_move("none", "south", on_day(10)).status() == 404
    expect post_move("mill", "west", on_day(10)).text_at("error") == "unknown_id"
    expect post_move("mill", "south", "2027-03-01T09:10:00Z").text_at("error") == "in_future"
    expect post_move("mill", "south", "yesterday").status() == 400
    expect technician().get("/sections/mill/moves").int_at("items.size") == 0
  })
}

test "only a supervisor withdraws a move" {
  with_town(() => {
    at = post_move("mill", "south", on_day(10) + 123_456us).text_at("at")
    expect post_move("mill", "north", on_day(20)).status() == 201
    expect technician().delete("/sections/mill/moves/{at}").status() == 403
    expect supervisor().delete("/sections/mill/moves/{at}").status() == 204
    expect supervisor().delete("/sections/mill/moves/{at}").status() == 404
    expect technician().get("/sections").text_at("items.0.zone") == "north"
    expect member_count("south", 11) == 0
    expect technician().get("/sections/mill/moves").int_at("items.size") == 1
  })
}

test "a technician can't bring back a withdrawn move, but can report another valve" {
  with_town(() => {
    expect post_valve("V17").status() == 201
    expect supervisor().delete("/sections/mill/moves/{on_day(10)}").status() == 204
    expect_conflict(post_valve("V17"), "withdrawn")
    expect_conflict(post_move("mill", "south", on_day(10)), "withdrawn")
    expect technician().get("/sections/mill/moves").int_at("items.size") == 0
    expect post_valve("V18").status() == 201
  })
}
