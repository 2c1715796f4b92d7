import ./calendar { hour }

fn move_to(zone: ZoneId, at: Int) -> Move { Move { at: hour(at), zone } }

test "a move counts from its own moment" {
  var history = History("north")
  history.record(move_to("south", 5))
  expect history.zone_at(hour(5) - 1us) == "north"
  expect history.zone_at(hour(5)) == "south"
  expect history.zone_at(hour(1_000_000)) == "south"
}

test "a move that's reported late holds only until the next one" {
  var history = History("north")
  history.record(move_to("north", 8))
  history.record(move_to("south", 5))
  expect history.zone_at(hour(4)) == "north"
  expect history.zone_at(hour(7)) == "south"
  expect history.zone_at(hour(8)) == "north"
}
