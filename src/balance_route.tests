// Balances, through the route. forecast.tests has the provisional ones.
import server/scenarios
import ./calendar { on_day }
import ./scenes {
  add_meter, add_move, add_readings, add_section, balance_between, balance_of, balance_path,
  meter_body, post_reading, rate_in, supervisor, technician,
}
import ./town { add_house, add_tee, with_town }

with scenarios

// South has the section hill, which `well` supplies. `works` gives 1,000 liters a day and `well`
// 500, and both are read on days 1, 3 and 5.
fn with_two_supplies(scene: fn()) {
  with_town(works: [(1, 0), (3, 2000), (5, 4000)], () => {
    add_section("hill", "south")
    add_meter("well", "supply", into: "hill")
    add_readings("well", [(1, 0), (3, 1000), (5, 2000)])
    scene()
  })
}

test "water passed between zones leaves one and enters the other, and isn't loss" {
  with_two_supplies(() => {
    add_meter("bridge", "link", from: "trunk", into: "hill")
    add_meter("border", "export", from: "hill")
    add_readings("bridge", [(1, 7000), (5, 8500)])
    add_readings("border", [(1, 0), (5, 3500)])
    add_house("h", [(1, 0), (5, 2400)])

    (north, south) = (balance_of("north", 1, 5), balance_of("south", 1, 5))
    expect north.text_at("status") == "measured" and north.json_at("incomplete") == "null"
    expect north.int_at("transferred_out.liters") == 1500
      and south.int_at("transferred_in.liters") == 1500
    expect north.json_at("loss") == `{"liters":100,"is_estimate":false,"least":100,"most":100}`
    expect south.int_at("exported.liters") == 3500 and south.int_at("loss.liters") == 0
  })
}

test "a late move shifts customers from its moment on, and leaves earlier balances alone" {
  with_two_supplies(() => {
    add_house("h", [(1, 0), (3, 300), (5, 1000)])
    earlier = ["north", "south"].map(zone => balance_of(zone, 1, 3).body)

    add_move("mill", "south", 3)
    expect ["north", "south"].map(zone => balance_of(zone, 1, 3).body) == earlier
    expect balance_of("north", 1, 5).int_at("consumed.liters") == 300
    expect balance_of("south", 1, 5).int_at("consumed.liters") == 700
    expect balance_of("south", 1, 5).text_at("status") == "measured"
  })
}

test "usage that straddles a move is divided by time, and labeled an estimate" {
  with_two_supplies(() => {
    add_house("h", [(1, 0), (5, 1001)])
    add_move("mill", "south", 2)

    (north, south) = (balance_of("north", 1, 5), balance_of("south", 1, 5))
    expect north.json_at("consumed") == `{"liters":250,"is_estimate":true,"least":0,"most":1001}`
    expect south.json_at("consumed") == `{"liters":751,"is_estimate":true,"least":0,"most":1001}`
    expect south.text_at("status") == "estimated" and south.json_at("loss.is_estimate") == "true"
    expect south.json_at("supplied.is_estimate") == "false"

    // Two stays between the same readings can't have used more than the meter counted.
    add_move("mill", "north", 4)
    expect balance_of("north", 1, 5).json_at("consumed")
      == `{"liters":501,"is_estimate":true,"least":0,"most":1001}`
  })
}

test "a period that lies between two readings may have had none of their usage, or all" {
  with_two_supplies(() => {
    add_house("h", [(1, 0), (9, 800)])
    add_move("mill", "south", 3)
    add_move("mill", "north", 4)
    expect balance_of("north", 2, 5).json_at("consumed")
      == `{"liters":200,"is_estimate":true,"least":0,"most":800}`
  })
}

test "an unread boundary meter makes both zones incomplete, until its reading comes" {
  with_two_supplies(() => {
    add_meter("bridge", "link", from: "trunk", into: "hill")
    add_readings("bridge", [(1, 0), (3, 900)])
    for zone in ["north", "south"] {
      reply = balance_of(zone, 1, 5)
      expect reply.text_at("status") == "incomplete" and reply.json_at("loss") == "null"
      expect reply.json_at("incomplete") == `{"reason":"missing_readings","meters":["bridge"]}`
    }

    add_readings("bridge", [(5, 1800)])
    expect balance_of("north", 1, 5).int_at("loss.liters") == 2200
  })
}

test "a meter inside a zone needs no readings, until a move puts it on the boundary" {
  with_two_supplies(() => {
    add_tee()
    expect balance_of("north", 1, 5).text_at("status") == "measured"
    add_move("mill", "south", 3)
    expect balance_of("north", 1, 3).text_at("status") == "measured"
    expect balance_of("north", 1, 5).text_at("status") == "incomplete"
  })
}

// All of the tee's water passed before its valve was shut, but dividing by time gives half of it to
// the days after. South would seem to have received that half, and lost it.
test "an estimated transfer isn't reported as a leak" {
  with_two_supplies(() => {
    add_tee([(1, 0), (5, 800)])
    add_house("farm", [(1, 0), (5, 2000)], section: "hill")
    add_move("mill", "south", 3)

    south = balance_of("south", 1, 5)
    expect south.json_at("transferred_in")
      == `{"liters":400,"is_estimate":true,"least":0,"most":800}`
    expect south.text_at("status") == "incomplete" and south.json_at("loss") == "null"
    expect south.json_at("incomplete") == `{"reason":"uncertain_transfer","meters":["tee"]}`

    add_readings("tee", [(3, 800)])
    expect balance_of("south", 1, 5).int_at("loss.liters") == 0
  })
}

// The house used 200 liters before the move and 600 after it, but dividing by time has it the other
// way around. South would seem to have lost 400 of the 600 that the tee passed to it.
test "water that went to a moved customer isn't reported as a leak" {
  with_town(works: [(1, 0), (5, 800)], () => {
    add_tee([(1, 0), (4, 200), (5, 800)])
    add_house("h", [(1, 0), (5, 800)])
    add_move("mill", "south", 4)

    from = each(1, 4)  // A period that begins with the move has that move in it.
    south = balance_of("south", from, 5)
    expect south.json_at("loss") == "null"
    expect south.json_at("incomplete") == `{"reason":"uncertain_transfer","meters":["h"]}`
    expect south.json_at("consumed") == `{"liters":200,"is_estimate":true,"least":0,"most":800}`

    add_readings("h", [(4, 200)])
    expect balance_of("south", from, 5).int_at("loss.liters") == 0
  })
}

test "a link that led both into a zone and out of it has two entries, and is named once" {
  with_town(works: [(0, 0), (4, 1000)], () => {
    add_tee([(0, 0), (10, 1000)])
    add_move("mill", "south", 2)
    add_move("trunk", "south", 4)
    add_move("mill", "north", 6)

    unread = balance_of("north", 0, 10)
    expect [0, 1, 2].map(i => unread.text_at("meters.{i}.meter")) == ["tee", "tee", "works"]
    expect unread.text_at("meters.0.role") == "transferred_in"
    expect unread.json_at("meters.0.volume")
      == `{"liters":400,"is_estimate":true,"least":0,"most":1000}`
    expect unread.text_at("meters.1.role") == "transferred_out"
    expect unread.json_at("meters.1.volume")
      == `{"liters":200,"is_estimate":true,"least":0,"most":1000}`
    expect_uncertain(unread, "tee")

    add_readings("tee", [(2, 100), (4, 300), (6, 500)])
    reply = balance_of("north", 0, 10)
    expect reply.text_at("status") == "measured" and reply.int_at("loss.liters") == 1300
  })
}

test "usage is divided over a gap of any length, so a mistyped year gives an estimated leak" {
  with_town(works: [(0, 0), (10, 1000)], () => {
    add_house("h", [(10, 1000)])
    expect balance_of("north", 0, 10).text_at("incomplete.reason") == "missing_readings"

    expect post_reading("h", "2014-01-01T00:00:00Z", 0).status() == 201
    reply = balance_of("north", 0, 10)
    expect reply.text_at("status") == "estimated"
    expect reply.json_at("loss") == `{"liters":997,"is_estimate":true,"least":0,"most":1000}`
  })
}

test "the example in README.md loses 200 liters, and passes 200 more to south" {
  with_town(works: [(1, 0), (5, 1000)], () => {
    add_tee([(1, 0), (5, 800)])
    add_house("house", [(1, 0), (5, 800)])
    add_move("mill", "south", 4)
    expect balance_of("north", 1, 5).json_at("incomplete")
      == `{"reason":"uncertain_transfer","meters":["house","tee"]}`

    add_readings("tee", [(4, 600)])
    add_readings("house", [(4, 600)])
    (north, south) = (balance_of("north", 1, 5), balance_of("south", 1, 5))
    passed = `{"liters":200,"is_estimate":false,"least":200,"most":200}`
    expect north.json_at("transferred_out") == passed and south.json_at("transferred_in") == passed
    expect north.json_at("loss") == `{"liters":200,"is_estimate":false,"least":200,"most":200}`
    expect south.int_at("loss.liters") == 0
    expect north.text_at("status") == "measured" and south.text_at("status") == "measured"
    expect north.int_at("customers") == 0 and rate_in(north) == "null"
    expect south.int_at("customers") == 1
    expect rate_in(south) == `{"liters":0,"is_estimate":false,"least":0,"most":0}`
  })
}

test "a meter and its replacement each count for their own time" {
  with_two_supplies(() => {
    add_house("old", [(1, 99_000), (3, 99_400)], removed: 3)
    add_house("new", [(3, 0), (5, 500)], installed: 3)
    expect balance_of("north", 1, 5).int_at("consumed.liters") == 900
    expect balance_of("north", 1, 3).text_at("status") == "measured"
  })
}

test "mending a meter that was entered on the wrong section mends past balances too" {
  with_two_supplies(() => {
    add_house("h", [(1, 0), (5, 700)])
    expect supervisor().put("/meters/h", meter_body("export", from: "hill").finish()).status()
      == 200
    expect balance_of("north", 1, 5).int_at("consumed.liters") == 0
    expect balance_of("south", 1, 5).int_at("exported.liters") == 700
  })
}

test "a balance is for a supervisor, a known zone and a period that runs forward" {
  with_two_supplies(() => {
    expect technician().get(balance_path("north", on_day(1), on_day(5))).status() == 403
    expect balance_of("west", 1, 5).status() == 404
    expect balance_of("north", 5, 5).status() == 400 and balance_of("north", 5, 1).status() == 400

    all_time = balance_between("north", "0000-01-01T00:00:00Z", "9999-12-31T23:59:59Z")
    expect all_time.text_at("status") == "incomplete"
  })
}

// How far a loss may rest on boundary estimates.

fn expect_uncertain(reply: scenarios.Reply, meter: Str) {
  expect reply.text_at("status") == "incomplete"
  expect reply.json_at("incomplete")
    == "\{\"reason\":\"uncertain_transfer\",\"meters\":[\"{meter}\"]}"
  expect reply.json_at("loss") == "null" and rate_in(reply) == "null"
}

test "a loss is withheld if more than half of it could be transfer, until the link is read" {
  supplied = each(10_001, 18_999)
  with_town(works: [(0, 0), (10, supplied)], () => {
    add_move("mill", "south", 9)
    add_tee([(0, 0), (10, 10_000)])
    unread = balance_of("north", 0, 10)
    expect_uncertain(unread, "tee")
    expect unread.json_at("transferred_out")
      == `{"liters":1000,"is_estimate":true,"least":0,"most":10000}`

    add_readings("tee", [(9, 0)])
    reply = balance_of("north", 0, 10)
    expect reply.text_at("status") == "measured"
    expect reply.int_at("loss.liters") == supplied - 10_000
  })
}

test "a loss is shown if exactly half of it is certain" {
  with_town(works: [(0, 0), (10, 19_000)], () => {
    add_move("mill", "south", 9)
    add_tee([(0, 0), (10, 10_000)])
    reply = balance_of("north", 0, 10)
    expect reply.text_at("status") == "estimated"
    expect reply.json_at("loss") == `{"liters":18000,"is_estimate":true,"least":9000,"most":19000}`
  })
}

test "a loss of zero is withheld if the link's estimate could hide a leak, until it's read" {
  with_town(works: [(0, 0), (10, 5000)], () => {
    add_move("mill", "south", -1)
    add_tee([(0, 0), (20, 10_000)])
    expect_uncertain(balance_of("north", 0, 10), "tee")

    add_readings("tee", [(10, 0)])
    reply = balance_of("north", 0, 10)
    expect reply.text_at("status") == "measured"
    expect reply.int_at("loss.liters") == 5000
  })
}

test "a loss below zero is only shown if no error in the link's estimate could hide a leak" {
  supplied = each(4000, 4001)
  with_town(works: [(0, 0), (10, supplied)], () => {
    add_move("mill", "south", -1)
    add_tee([(0, 0), (8, 4000), (12, 6000)])
    if supplied == 4001 { return expect_uncertain(balance_of("north", 0, 10), "tee") }

    reply = balance_of("north", 0, 10)
    expect reply.text_at("status") == "estimated"
    expect reply.json_at("loss") == `{"liters":-1000,"is_estimate":true,"least":-2000,"most":0}`
  })
}

test "a moved customer's projection can't hide a leak either" {
  supplied = each(0, 400)
  with_town(works: [(0, 0), (10, supplied)], () => {
    add_house("h", [(-30, 0), (0, 3000)])
    add_move("mill", "south", 5)
    reply = balance_of("north", 0, 10, provisional: true)
    expect reply.int_at("projected_liters") == 500
    if supplied == 400 { return expect_uncertain(reply, "h") }

    expect reply.text_at("status") == "provisional"
    expect reply.json_at("loss") == `{"liters":-500,"is_estimate":true,"least":null,"most":0}`
  })
}

test "an estimate that's at no boundary withholds nothing" {
  (supplied, lost) = each(
    (1000, `{"liters":0,"is_estimate":true,"least":-1000,"most":1000}`),
    (1001, `{"liters":1,"is_estimate":true,"least":-999,"most":1001}`),
  )

  with_town(works: [(0, 0), (10, supplied)], () => {
    add_house("h", [(0, 0), (20, 2000)])
    reply = balance_of("north", 0, 10)
    expect reply.text_at("status") == "estimated"
    expect reply.json_at("loss") == lost
  })
}
