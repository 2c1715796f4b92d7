import server/scenarios
import ./calendar { on_day }
import ./scenes { add_meter, add_move, add_readings, balance_of, post_move, rate_in, supervisor }
import ./town { add_house, add_tee, house_body, with_houses, with_town }

with scenarios

fn remove_house(id: Str, day: Int) {
  expect supervisor().put("/meters/{id}", house_body(removed: day).finish()).status() == 200
}

test "customers are those in service at the period's end, so a replacement counts once" {
  with_houses([(10, 10_000)], [], () => {
    for (id, day) in [("a", 10), ("b", 10), ("c", 4)] { add_readings(id, [(day, 1000)]) }
    remove_house("c", 4)
    remove_house("b", 10)
    add_house("b2", installed: 10)
    add_house("d", installed: 11)

    reply = balance_of("north", 0, 10)
    expect reply.text_at("status") == "measured" and reply.int_at("loss.liters") == 7000
    expect reply.int_at("customers") == 2 and reply.int_at("loss_per_customer_day.liters") == 350
  })
}

test "customers count without their readings, in an incomplete balance or a provisional one" {
  with_houses([(30, 10_000), (40, 15_000)], [(30, 3000)], () => {
    ordinary = balance_of("north", 30, 40)
    provisional = balance_of("north", 30, 40, provisional: true)
    expect ordinary.text_at("status") == "incomplete" and ordinary.int_at("customers") == 3
    expect rate_in(ordinary) == "null"
    expect provisional.int_at("customers") == 3
    expect rate_in(provisional) == `{"liters":66,"is_estimate":true,"least":null,"most":166}`
  })
}

test "an export isn't a customer, and a zone with no customers has no rate" {
  with_town(works: [(0, 0), (10, 10_000)], () => {
    add_meter("border", "export", from: "mill")
    add_readings("border", [(0, 0), (10, 1000)])

    reply = balance_of("north", 0, 10)
    expect reply.text_at("status") == "measured" and reply.int_at("loss.liters") == 9000
    expect reply.int_at("customers") == 0 and rate_in(reply) == "null"
  })
}

test "customers who moved in the period count for the zone that they ended it in" {
  with_town(works: [(0, 0), (5, 2000), (10, 4000)], () => {
    add_tee([(0, 0), (5, 1200), (10, 2400)])
    for (id, section) in [("a", "trunk"), ("b", "mill"), ("c", "mill")] {
      add_house(id, [(0, 0), (5, 500), (10, 1000)], section)
    }

    add_move("mill", "south", 5)
    (north, south) = (balance_of("north", 0, 10), balance_of("south", 0, 10))
    expect north.int_at("loss.liters") == 800 and north.int_at("customers") == 1
    expect south.int_at("loss.liters") == 200 and south.int_at("customers") == 2
    expect north.int_at("loss_per_customer_day.liters") == 80
    expect south.int_at("loss_per_customer_day.liters") == 10
  })
}

// Rule 3 of NOTES.md.
test "a move at the period's very end takes no customers out of its balance" {
  with_houses([(10, 10_000)], [(10, 1000)], () => {
    add_house("d", installed: 10)
    (north, south) = (balance_of("north", 0, 10), balance_of("south", 0, 10))
    expect north.int_at("customers") == 4 and south.int_at("customers") == 0

    for section in ["trunk", "mill"] { add_move(section, "south", 10) }
    expect balance_of("north", 0, 10).body == north.body
      and balance_of("south", 0, 10).body == south.body

    expect post_move("mill", "south", on_day(10) - 1us).status() == 201
    expect balance_of("north", 0, 10).int_at("customers") == 0
      and balance_of("south", 0, 10).int_at("customers") == 4
  })
}
