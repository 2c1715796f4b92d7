import tasks
import server/scenarios
import ./calendar { on_day }
import ./scenes { add_readings, balance_of, expect_conflict, post_reading, supervisor, technician }
import ./town { add_house, house_body, with_house, with_town }

with scenarios

fn stored() -> scenarios.Reply { technician().get("/meters/h/readings") }

test "readings may arrive in any order, but a meter can't run backward" {
  with_house(() => {
    add_readings("h", [(20, 900), (10, 500)])
    expect post_reading("h", on_day(15), 499).text_at("error") == "runs_backward"
    expect post_reading("h", on_day(15), 901).text_at("error") == "runs_backward"
    add_readings("h", [(15, 500), (16, 900)])
    expect stored().int_at("items.size") == 4 and stored().text_at("items.0.at") == "{on_day(20)}"
  })
}

test "one meter's readings don't limit another's" {
  with_house(() => {
    add_house("h2")
    add_readings("h", [(10, 500)])
    add_readings("h2", [(11, 3)])
    add_readings("h", [(12, 600)])
  })
}

test "a reading that's sent twice counts once" {
  with_house(() => {
    add_readings("h", [(10, 500)])
    expect post_reading("h", on_day(10), 500).status() == 200
    expect post_reading("h", on_day(10), 501).text_at("error") == "reading_differs"
    expect stored().int_at("items.size") == 1
  })
}

test "of two readings that contradict each other and arrive together, only one is kept" {
  with_house(() => {
    statuses = simulate(
      only: [],
      () => tasks.map_index(2, i => post_reading("h", on_day(10 + i), 500 - i).status()),
    )
    expect statuses.sorted() == [201, 409]
  })
}

test "a reading has to be in range, in the past and of a known meter" {
  with_house(() => {
    expect post_reading("h", on_day(10), -1).status() == 400
    expect post_reading("h", on_day(10), 1_000_000_000_000_000).status() == 400
    expect post_reading("h", "2027-03-02T00:00:00Z", 5).text_at("error") == "in_future"
    expect post_reading("shed", on_day(10), 5).status() == 404
  })
}

test "a meter only has readings from its time in service" {
  with_house(() => {
    service = house_body(installed: 5, removed: 9)
    expect supervisor().put("/meters/h", service.finish()).status() == 200
    add_readings("h", [(5, 0), (9, 40)])
    expect post_reading("h", on_day(4), 0).text_at("error") == "out_of_service"
    expect post_reading("h", on_day(10), 50).text_at("error") == "out_of_service"
    for field in ["installed_at", "removed_at"] {
      shorter = house_body().put(field, on_day(7)).finish()
      expect supervisor().put("/meters/h", shorter).text_at("error") == "out_of_service"
    }
  })
}

test "a supervisor withdraws a mistyped reading, which unblocks the later ones" {
  with_house(() => {
    add_readings("h", [(10, 50_000)])
    expect technician().delete("/meters/h/readings/{on_day(10)}").status() == 403
    expect supervisor().delete("/meters/h/readings/{on_day(10)}").status() == 204
    expect supervisor().delete("/meters/h/readings/{on_day(10)}").status() == 404
    add_readings("h", [(10, 500), (11, 600)])
  })
}

test "a withdrawn reading only comes back if a supervisor sends it" {
  with_town(works: [(0, 0), (10, 1000)], () => {
    add_house("h", [(0, 0)])
    at = on_day(10)
    for liters in [100, 200] {
      expect post_reading("h", at, liters).status() == 201
      expect supervisor().delete("/meters/h/readings/{at}").status() == 204
      expect_conflict(post_reading("h", at, liters), "withdrawn")
      expect balance_of("north", 0, 10).text_at("incomplete.reason") == "missing_readings"
    }

    scenarios.kill()
    scenarios.start([])
    for liters in [100, 200] { expect_conflict(post_reading("h", at, liters), "withdrawn") }
    expect technician().get("/meters/h/readings").int_at("items.size") == 1

    body = json.object().put("at", at).put("liters", 100).finish()
    expect supervisor().post("/meters/h/readings", body).status() == 201
    balance = balance_of("north", 0, 10)
    expect balance.text_at("status") == "measured" and balance.int_at("loss.liters") == 900
    expect post_reading("h", at, 100).status() == 200
    expect_conflict(post_reading("h", at, 200), "reading_differs")
  })
}
