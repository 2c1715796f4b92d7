// The town that the scenes are set in. It has the zones north and south, and the sections trunk and
// mill, which both begin in north. The meter `works` supplies trunk. A scene adds what else it
// needs, such as the link `tee` and the houses:
//
//     --works--> trunk --tee--> mill --h-->
import json
import ./calendar { on_day }
import ./scenes {
  add_meter, add_readings, add_section, add_zone, meter_body, post_meter, with_server,
}

// `works` is that meter's readings, as `add_readings` takes them.
pub fn with_town(works: [(Int, Int)] = [], scene: fn()) {
  with_server(() => {
    for zone in ["north", "south"] { add_zone(zone) }
    for section in ["trunk", "mill"] { add_section(section, "north") }
    add_meter("works", "supply", into: "trunk")
    add_readings("works", works)
    scene()
  })
}

// The town has the house `h` too, with no readings yet.
pub fn with_house(scene: fn()) {
  with_town(() => {
    add_house("h")
    scene()
  })
}

pub const houses: List<Text> = ["a", "b", "c"]

// Mill has three houses. They and `works` read 0 on day 0, and then have these readings.
pub fn with_houses(works: [(Int, Int)], each_house: [(Int, Int)], scene: fn()) {
  with_town(works: [(0, 0)] + works, () => {
    for id in houses { add_house(id, [(0, 0)] + each_house) }
    scene()
  })
}

pub fn add_tee(readings: [(Int, Int)] = []) {
  add_meter("tee", "link", from: "trunk", into: "mill")
  add_readings("tee", readings)
}

// The body that describes a customer's meter. `installed` and `removed` are days.
pub fn house_body(
  section: Str = "mill",
  installed: Int? = none,
  removed: Int? = none,
) -> json.Writer {
  var body = meter_body("customer", from: section)
  if installed is some(day) { body = body.put("installed_at", on_day(day)) }
  if removed is some(day) { body = body.put("removed_at", on_day(day)) }
  body
}

pub fn add_house(
  id: Str,
  readings: [(Int, Int)] = [],
  section: Str = "mill",
  installed: Int? = none,
  removed: Int? = none,
) {
  expect post_meter(id, house_body(section, installed, removed)).status() == 201
  add_readings(id, readings)
}
