// Provisional balances, through the routes.
import server/scenarios
import ./calendar { on_day }
import ./scenes {
  add_meter, add_move, add_readings, add_section, balance_between, balance_of, balance_path,
  post_reading, supervisor, technician,
}
import ./town { add_house, add_tee, with_town }

with scenarios

const h_is_missing = `{"reason":"missing_readings","meters":["h"]}`

test "an unread house is projected at its own average, until its reading comes" {
  with_town(works: [(80, 0), (100, 5000)], () => {
    add_house("h", [(0, 0), (30, 6000), (90, 9010)])
    early = balance_of("north", 80, 100, provisional: true)
    used = `{"liters":1502,"is_estimate":true,"least":0,"most":null}`
    expect early.text_at("status") == "provisional" and early.json_at("incomplete") == "null"
    expect early.json_at("meters.0.volume") == used and early.json_at("consumed") == used
    expect early.json_at("meters.0.projection") == `{"basis":"own_average","liters":1000}`
    expect early.json_at("meters.1.projection") == "null"
    expect early.int_at("projected_liters") == 1000
    expect early.json_at("loss") == `{"liters":3498,"is_estimate":true,"least":null,"most":5000}`

    ordinary = balance_of("north", 80, 100)
    expect ordinary.text_at("status") == "incomplete"
    expect ordinary.json_at("incomplete") == h_is_missing
    expect ordinary.int_at("projected_liters") == 0
    path = balance_path("north", on_day(80), on_day(100))
    expect supervisor().get("{path}&provisional=false").body == ordinary.body
    expect technician().get("/meters/h/readings").int_at("items.size") == 3

    add_readings("h", [(100, 10_500)])
    late = balance_of("north", 80, 100, provisional: true)
    expect late.body == balance_of("north", 80, 100).body
    expect late.text_at("status") == "estimated"
    expect late.int_at("consumed.liters") == 1992 and late.int_at("loss.liters") == 3008
    expect late.json_at("meters.0.projection") == "null" and late.int_at("projected_liters") == 0
  })
}

test "the option is true or false, and gives a technician nothing" {
  with_town(() => {
    path = balance_path("north", on_day(80), on_day(100))
    for value in ["yes", "no", "on", "off", "1", "0", "True", "TRUE", "null", "", "true%20"] {
      expect (value, supervisor().get("{path}&provisional={value}").status()) == (value, 400)
    }

    expect technician().get("{path}&provisional=true").status() == 403
  })
}

test "a projected entry's least is what its readings prove" {
  with_town(works: [(10, 0), (100, 9000)], () => {
    add_house("h", [(0, 0), (30, 6000), (90, 9000)])
    reply = balance_of("north", 10, 100, provisional: true)
    expect reply.json_at("consumed")
      == `{"liters":8000,"is_estimate":true,"least":3000,"most":null}`
    expect reply.json_at("loss") == `{"liters":1000,"is_estimate":true,"least":null,"most":6000}`
  })
}

test "a projection of no water still makes a balance provisional" {
  with_town(works: [(90, 0), (100, 800)], () => {
    add_house("h", [(0, 0), (90, 89)])
    reply = balance_of("north", 90, 100, provisional: true)
    expect reply.text_at("status") == "provisional" and reply.int_at("projected_liters") == 0
    expect reply.json_at("consumed") == `{"liters":0,"is_estimate":true,"least":0,"most":null}`
  })
}

test "a house with a year of readings repeats that year, and no more" {
  with_town(works: [(364, 0), (384, 1000), (404, 5500), (728, 60_000), (729, 60_000)], () => {
    add_house("h", [(0, 0), (30, 3000), (60, 12_000), (364, 50_000)])
    reply = balance_of("north", 384, 404, provisional: true)
    expect reply.json_at("meters.0.projection") == `{"basis":"last_year","liters":4000}`
    expect reply.int_at("loss.liters") == 500
    expect balance_of("north", 364, 728, provisional: true).int_at("projected_liters") == 50_000

    too_long = balance_between("north", on_day(364), on_day(728) + 1s, provisional: true)
    expect too_long.text_at("status") == "incomplete"
    expect too_long.json_at("incomplete") == h_is_missing
    expect too_long.json_at("meters.0.projection") == "null"
  })
}

test "a new house takes the lower median rate of its own section" {
  with_town(works: [(90, 0), (100, 20_000)], () => {
    add_house("h", [(63, 0), (90, 27)], installed: 63)
    add_section("hill", "north")
    add_house("other", [(0, 0), (100, 0)], section: "hill")
    expect balance_of("north", 90, 100, provisional: true).json_at("incomplete") == h_is_missing

    for n in [9, 1, 3, 2] { add_house("house-{n}", [(0, 0), (100, n * 10_000)]) }
    reply = balance_of("north", 90, 100, provisional: true)
    expect reply.json_at("meters.0.projection") == `{"basis":"section_median","liters":2000}`
    expect reply.int_at("projected_liters") == 2000 and reply.int_at("consumed.liters") == 17_000
  })
}

test "a median counts removed customers, but no other kind of meter and no new one" {
  with_town(works: [(0, 0), (100, 0)], () => {
    add_section("hill", "north")
    add_meter("well", "supply", into: "mill")
    add_meter("border", "export", from: "mill")
    add_meter("bridge", "link", from: "mill", into: "hill")
    for id in ["well", "border", "bridge"] { add_readings(id, [(0, 0), (100, 0)]) }
    add_house("old", [(0, 0), (28, 2827)], removed: 28)
    add_house("h", [(90, 0)])
    add_house("h2", [(70, 0), (90, 0)])

    // Each section has its own median, in the same balance.
    add_house("h3", [(90, 0)], section: "hill")
    add_house("neighbor", [(0, 0), (400, 2800)], section: "hill")
    reply = balance_of("north", 90, 100, provisional: true)
    expect [1, 2, 3].map(i => reply.int_at("meters.{i}.projection.liters")) == [1000, 1000, 70]
  })
}

test "a large customer's new meter gets its section's median, which looks like a leak" {
  with_town(works: [(90, 0), (100, 102_000)], () => {
    for id in ["h", "h2"] { add_house(id, [(0, 0), (90, 9000), (100, 10_000)]) }
    add_house("factory", [(0, 0), (90, 900_000)], removed: 90)
    add_house("factory-2", [(90, 0)], installed: 90)

    reply = balance_of("north", 90, 100, provisional: true)
    expect reply.text_at("status") == "provisional"
      and reply.text_at("meters.0.meter") == "factory-2"
    expect reply.json_at("meters.0.projection") == `{"basis":"section_median","liters":1000}`
    expect reply.json_at("loss") == `{"liters":99000,"is_estimate":true,"least":null,"most":100000}`
    expect reply.int_at("customers") == 3 and reply.int_at("loss_per_customer_day.liters") == 3300
  })
}

test "a basis needs its whole span of readings, to the microsecond" {
  (span, projection) = each(
    (24h * 364, `{"basis":"last_year","liters":1000}`),
    (24h * 364 - 1us, `{"basis":"own_average","liters":1000}`),
    (24h * 28, `{"basis":"own_average","liters":13000}`),
    (24h * 28 - 1us, "null"),
  )

  with_town(() => {
    add_house("h", [(400, 36_400)])
    expect post_reading("h", on_day(400) - span, 0).status() == 201
    expect balance_of("north", 400, 410, provisional: true).json_at("meters.0.projection")
      == projection
  })
}

test "the fastest dial can be projected for a year, past the largest reading" {
  largest = 999_999_999_999_999
  (first_day, liters) = each((36, largest), (372, largest / 28 * 364))
  with_town(() => {
    add_house("h", [(first_day, 0), (400, largest)])
    expect balance_of("north", 400, 764, provisional: true).int_at("consumed.liters") == liters
    expect balance_of("north", 400, 765, provisional: true).json_at("consumed") == "null"
  })
}

test "only a customer's use after their last reading is projected" {
  with_town(works: [(0, 0), (90, 9000)], () => {
    add_section("hill", "south")
    add_meter("border", "export", from: "mill")
    add_meter("bridge", "link", from: "mill", into: "hill")
    for id in ["border", "bridge"] { add_readings(id, [(0, 0), (90, 9000)]) }
    add_house("h", [(0, 0), (90, 9000)])
    add_house("late", [(95, 0), (100, 500)])
    add_house("unread")

    reply = balance_of("north", 90, 100, provisional: true)
    expect reply.text_at("status") == "incomplete" and reply.json_at("loss") == "null"
    expect reply.json_at("incomplete")
      == `{"reason":"missing_readings","meters":["border","bridge","late","unread","works"]}`
    expect reply.json_at("meters.2.projection") == `{"basis":"own_average","liters":1000}`
    expect reply.int_at("projected_liters") == 1000
  })
}

test "a meter that was removed unread is projected up to its removal" {
  with_town(works: [(90, 0), (100, 800)], () => {
    add_house("h", [(0, 0), (90, 9000)], removed: 95)
    reply = balance_of("north", 90, 100, provisional: true)
    expect reply.text_at("status") == "provisional" and reply.int_at("loss.liters") == 300
    expect reply.int_at("meters.0.projection.liters") == 500

    // A move at that moment takes none of its water, so it adds no doubt.
    for section in ["trunk", "mill"] { add_move(section, "south", 95) }
    add_readings("works", [(95, 700)])
    expect balance_of("north", 90, 100, provisional: true).int_at("loss.liters") == 200
  })
}

// `works` and `tee` are read on days 90, 95 and 100, and `h` hasn't been since day 90.
fn with_h_overdue(scene: fn()) {
  with_town(works: [(90, 0), (95, 700), (100, 1500)], () => {
    add_tee([(90, 0), (95, 500), (100, 1200)])
    add_house("h", [(0, 0), (90, 9000)])
    scene()
  })
}

const h_is_uncertain = `{"reason":"uncertain_transfer","meters":["h"]}`

test "projected use follows a move, and withholds the loss until it's read at that move" {
  with_h_overdue(() => {
    before = balance_of("north", 90, 95, provisional: true)
    expect before.text_at("status") == "provisional" and before.int_at("loss.liters") == 200
    add_move("mill", "south", 95)
    expect balance_of("north", 90, 95, provisional: true).body == before.body
    for zone in ["north", "south"] {
      reply = balance_of(zone, 90, 100, provisional: true)
      expect reply.int_at("projected_liters") == 500 and reply.text_at("status") == "incomplete"
      expect reply.json_at("incomplete") == h_is_uncertain
    }

    // A period that begins with the move has that move in it, and a later one doesn't.
    expect balance_of("south", 95, 100, provisional: true).json_at("incomplete") == h_is_uncertain
    add_readings("tee", [(96, 600)])
    expect balance_of("south", 96, 100, provisional: true).text_at("status") == "provisional"

    add_readings("h", [(95, 9500)])
    north = balance_of("north", 90, 100, provisional: true)
    south = balance_of("south", 90, 100, provisional: true)
    expect north.text_at("status") == "measured" and north.int_at("loss.liters") == 300
    expect south.text_at("status") == "provisional" and south.int_at("loss.liters") == 200
    expect south.int_at("transferred_in.liters") == 700 and south.int_at("projected_liters") == 500
  })
}

test "a projected entry has just the liters of its stays in the zone" {
  with_h_overdue(() => {
    add_move("mill", "south", 92)
    add_move("mill", "north", 95)

    north = balance_of("north", 85, 100, provisional: true)
    expect north.json_at("consumed") == `{"liters":1200,"is_estimate":true,"least":0,"most":null}`
    expect north.int_at("projected_liters") == 700
    expect balance_of("south", 85, 100, provisional: true).int_at("projected_liters") == 300
  })
}
