import ./calendar { hour }

test "usage between two readings is divided by time" {
  (before, after) = (Reading { at: hour(0), liters: 100 }, Reading { at: hour(3), liters: 200 })
  expect [0, 1, 2, 3].map(n => dial_at(before, after, hour(n)).liters) == [100, 133, 166, 200]
  expect [0, 1, 2, 3].map(n => dial_at(before, after, hour(n)).is_estimate)
    == [false, true, true, false]
}

test "the largest reading can be divided over thousands of years" {
  before = Reading { at: hour(-10_000_000), liters: 0 }
  after = Reading { at: hour(20_000_000), liters: 999_999_999_999_999 }
  expect dial_at(before, after, hour(0)).liters == 333_333_333_333_333
}
