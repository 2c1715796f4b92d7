import server/scenarios
import ./calendar { hour, hours, on_day }
import ./scenes {
  add_meter, add_move, add_readings, balance_between, balance_of, post_move, post_reading, rate_in,
  supervisor,
}
import ./town { add_house, add_tee, house_body, with_houses, with_town }

with scenarios

fn remove_house(id: Str, day: Int) {
  expect supervisor().put("/meters/{id}", house_body(removed: day).finish()).status() == 200
}

test "the rate is the loss for each customer and day, rounded down" {
  (supplied, lost, rate) = each(
    (10_000, 7000, `{"liters":233,"is_estimate":false,"least":233,"most":233}`),
    (2000, -1000, `{"liters":-34,"is_estimate":false,"least":-34,"most":-34}`),
  )

  with_houses([(10, supplied)], [(10, 1000)], () => {
    reply = balance_of("north", 0, 10)
    expect reply.int_at("loss.liters") == lost and reply.int_at("customers") == 3
    expect rate_in(reply) == rate
  })
}

test "an estimated loss and its bounds are divided by the period's exact days" {
  with_houses([(10, 10_000)], [(10, 1000)], () => {
    end = hour(36)
    expect post_reading("works", end, 1500).status() == 201

    reply = balance_between("north", on_day(0), end)
    expect reply.json_at("loss") == `{"liters":1050,"is_estimate":true,"least":-1500,"most":1500}`
    expect rate_in(reply) == `{"liters":233,"is_estimate":true,"least":-334,"most":333}`
  })
}

test "a rate too large for 64 bits is null, and the rest of the balance is given" {
  with_houses([], [], () => {
    (end, largest) = (on_day(0) + 1s, 999_999_999_999_999)
    expect post_reading("works", end, largest).status() == 201
    for id in town.houses { expect post_reading(id, end, 0).status() == 201 }

    reply = balance_between("north", on_day(0), end)
    expect reply.status() == 200 and reply.text_at("status") == "measured"
    expect reply.int_at("loss.liters") == largest
    expect reply.int_at("customers") == 3 and rate_in(reply) == "null"
  })
}

test "each of a rate's three numbers has to fit in 64 bits" {
  half_day = hours(0, 12)
  (low, high) = (Int.min_value() / 2, Int.max_value() / 2)
  widest = Figure { liters: 0, is_estimate: true, least: low, most: high }
  expect per_customer_day(widest, 1, half_day)
    == Figure { ..widest, least: low * 2, most: high * 2 }

  too_large = each(
    Figure { ..widest, least: low - 1 },
    Figure { ..widest, most: high + 1 },
    Figure { ..widest, liters: low - 1, least: none },
  )

  expect per_customer_day(too_large, 1, half_day) is none
}

test "customers are those in service at the period's end, so a replacement counts once" {
  with_houses([(10, 10_000)], [], () => {
    for (id, day) in [("a", 10), ("b", 10), ("c", 4)] { add_readings(id, [(day, 1000)]) }
    remove_house("c", 4)
    remove_house("b", 10)
    add_house("b2", installed: 10)
    add_house("d", installed: 11)

    reply = balance_of("north", 0, 10)
    expect reply.text_at("status") == "measured" and reply.int_at("loss.liters") == 7000
    expect reply.int_at("customers") == 2 and reply.int_at("loss_per_customer_day.liters") == 350
  })
}

test "customers count without their readings, in an incomplete balance or a provisional one" {
  with_houses([(30, 10_000), (40, 15_000)], [(30, 3000)], () => {
    ordinary = balance_of("north", 30, 40)
    provisional = balance_of("north", 30, 40, provisional: true)
    expect ordinary.text_at("status") == "incomplete" and ordinary.int_at("customers") == 3
    expect rate_in(ordinary) == "null"
    expect provisional.int_at("customers") == 3
    expect rate_in(provisional) == `{"liters":66,"is_estimate":true,"least":null,"most":166}`
  })
}

test "an export isn't a customer, and a zone with no customers has no rate" {
  with_town(works: [(0, 0), (10, 10_000)], () => {
    add_meter("border", "export", from: "mill")
    add_readings("border", [(0, 0), (10, 1000)])

    reply = balance_of("north", 0, 10)
    expect reply.text_at("status") == "measured" and reply.int_at("loss.liters") == 9000
    expect reply.int_at("customers") == 0 and rate_in(reply) == "null"
  })
}

test "customers who moved in the period count for the zone that they ended it in" {
  with_town(works: [(0, 0), (5, 2000), (10, 4000)], () => {
    add_tee([(0, 0), (5, 1200), (10, 2400)])
    for (id, section) in [("a", "trunk"), ("b", "mill"), ("c", "mill")] {
      add_house(id, [(0, 0), (5, 500), (10, 1000)], section)
    }

    add_move("mill", "south", 5)
    (north, south) = (balance_of("north", 0, 10), balance_of("south", 0, 10))
    expect north.int_at("loss.liters") == 800 and north.int_at("customers") == 1
    expect south.int_at("loss.liters") == 200 and south.int_at("customers") == 2
    expect north.int_at("loss_per_customer_day.liters") == 80
    expect south.int_at("loss_per_customer_day.liters") == 10
  })
}

// Rule 3 of NOTES.md.
test "a move at the period's very end takes no customers out of its balance" {
  with_houses([(10, 10_000)], [(10, 1000)], () => {
    add_house("d", installed: 10)
    (north, south) = (balance_of("north", 0, 10), balance_of("south", 0, 10))
    expect north.int_at("customers") == 4 and south.int_at("customers") == 0

    for section in ["trunk", "mill"] { add_move(section, "south", 10) }
    expect balance_of("north", 0, 10).body == north.body
      and balance_of("south", 0, 10).body == south.body

    expect post_move("mill", "south", on_day(10) - 1us).status() == 201
    expect balance_of("north", 0, 10).int_at("customers") == 0
      and balance_of("south", 0, 10).int_at("customers") == 4
  })
}
