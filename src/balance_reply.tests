import error
import ./calendar { hours }

// Lines for this many meters of the largest size, and for one more that counted `rest`.
fn full_meters(role: Role, count: Int, rest: Int) -> List<Line> {
  (List.filled(count, 999_999_999_999_999) + [rest]).map(liters => Line {
    meter: "m",
    role,
    extent: hours(0, 1),
    volume: Volume { liters, least: liters, most: liters, is_estimate: false },
    straddles_move: false,
  })
}

test "projected liters too large for 64 bits get 422, even if no total is shown" {
  lines = full_meters(:consumed, 9224, 0).map(line => Line {
    ..line,
    projection: Projection { basis: :last_year, liters: 999_999_999_999_999 },
  })

  unread = Line { ..lines[0], volume: none, projection: none }
  expect balance_json("north", hours(0, 1), [unread] + lines, 0) fails error.Error {
    status: 422,
    ..,
  }
}

// It takes 9,224 meters, so test/run.stet tries this over HTTP.
test "a total too large for 64 bits gets 422" {
  role = each(Role.all)
  rest = Int.max_value() - 9223 * 999_999_999_999_999
  largest = balance_json("north", hours(0, 1), full_meters(role, 9223, rest), 0)
  expect largest.loss?.liters == if role.enters { Int.max_value() } else { -Int.max_value() }
  expect balance_json(
    "north",
    hours(0, 1),
    full_meters(role, 9223, rest + 1),
    0,
  ) fails error.Error { status: 422, .. }
}
