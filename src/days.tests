// Helpers for the scenes about balances.
import server/scenarios { Reply }
import ./calendar { on_day }
import ./scenes { add_meter, add_readings, supervisor }

pub fn add_house(id: Str, readings: [(Int, Int)], section: Str = "mill") {
  add_meter(id, "customer", from: section)
  add_readings(id, readings)
}

// Runs a scene in which the meter `works` supplies mill, and has these readings.
pub fn with_works(readings: [(Int, Int)], scene: fn()) {
  scenes.with_mill_lane(() => {
    add_meter("works", "supply", into: "mill")
    add_readings("works", readings)
    scene()
  })
}

pub fn path(from: Int, to: Int, zone: Str = "north") -> Text {
  "/zones/{zone}/balance?from={on_day(from)}&to={on_day(to)}"
}

pub fn provisional(from: Int, to: Int, zone: Str = "north") -> Reply {
  supervisor().get("{path(from, to, zone)}&provisional=true")
}
