import server/scenarios
import ./calendar { hour, hours, on_day }
import ./scenes { balance_between, balance_of, post_reading, rate_in }
import ./town { with_houses }

with scenarios

test "the rate is the loss for each customer and day, rounded down" {
  (supplied, lost, rate) = each(
    (10_000, 7000, `{"liters":233,"is_estimate":false,"least":233,"most":233}`),
    (2000, -1000, `{"liters":-34,"is_estimate":false,"least":-34,"most":-34}`),
  )

  with_houses([(10, supplied)], [(10, 1000)], () => {
    reply = balance_of("north", 0, 10)
    expect reply.int_at("loss.liters") == lost and reply.int_at("customers") == 3
    expect rate_in(reply) == rate
  })
}

test "an estimated loss and its bounds are divided by the period's exact days" {
  with_houses([(10, 10_000)], [(10, 1000)], () => {
    end = hour(36)
    expect post_reading("works", end, 1500).status() == 201

    reply = balance_between("north", on_day(0), end)
    expect reply.json_at("loss") == `{"liters":1050,"is_estimate":true,"least":-1500,"most":1500}`
    expect rate_in(reply) == `{"liters":233,"is_estimate":true,"least":-334,"most":333}`
  })
}

test "a rate too large for 64 bits is null, and the rest of the balance is given" {
  with_houses([], [], () => {
    (end, largest) = (on_day(0) + 1s, 999_999_999_999_999)
    expect post_reading("works", end, largest).status() == 201
    for id in town.houses { expect post_reading(id, end, 0).status() == 201 }

    reply = balance_between("north", on_day(0), end)
    expect reply.status() == 200 and reply.text_at("status") == "measured"
    expect reply.int_at("loss.liters") == largest
    expect reply.int_at("customers") == 3 and rate_in(reply) == "null"
  })
}

test "each of a rate's three numbers has to fit in 64 bits" {
  half_day = hours(0, 12)
  (low, high) = (Int.min_value() / 2, Int.max_value() / 2)
  widest = Figure { liters: 0, is_estimate: true, least: low, most: high }
  expect per_customer_day(widest, 1, half_day)
    == Figure { ..widest, least: low * 2, most: high * 2 }

  too_large = each(
    Figure { ..widest, least: low - 1 },
    Figure { ..widest, most: high + 1 },
    Figure { ..widest, liters: low - 1, least: none },
  )

  expect per_customer_day(too_large, 1, half_day) is none
}
