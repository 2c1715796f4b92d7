// Helpers for the scenes that count in days. Day 0 is the first day of 2024.
import server/scenarios { Reply }
import ./scenes { add_meter, post_reading, supervisor }

pub fn on_day(n: Int) -> Moment { Moment.from_seconds(1_704_067_200) + 24h * n }

// Each reading is a day and the liters on the dial.
pub fn add_readings(meter: Str, readings: [(Int, Int)]) {
  for (n, liters) in readings {
    expect post_reading(meter, "{on_day(n)}", liters).status() == 201
  }
}

pub fn add_house(id: Str, readings: [(Int, Int)], section: Str = "mill") {
  add_meter(id, "customer", from: section)
  add_readings(id, readings)
}

// Runs a scene in which the meter `works` supplies mill, and has these readings.
pub fn with_works(readings: [(Int, Int)], scene: fn()) {
  scenes.with_mill_lane(() => {
    add_meter("works", "supply", into: "mill")
    add_readings("works", readings)
    scene()
  })
}

pub fn path(from: Int, to: Int, zone: Str = "north") -> Text {
  "/zones/{zone}/balance?from={on_day(from)}&to={on_day(to)}"
}

pub fn provisional(from: Int, to: Int, zone: Str = "north") -> Reply {
  supervisor().get("{path(from, to, zone)}&provisional=true")
}
