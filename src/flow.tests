import ./calendar { hour, hours }
import ./history { Move }

fn section(first_zone: ZoneId, moves: [(Int, ZoneId)] = []) -> Frozen<History> {
  var history = History(first_zone)
  for (at, zone) in moves { history.record(Move { at: hour(at), zone }) }
  Frozen.of(history)
}

test "a customer counts for each zone while their section is in it" {
  flow = Flow.customer(section("north", [(3, "south"), (7, "north")]))
  expect flow.spans("north", :consumed, hours(0, 10)) == [hours(0, 3), hours(7, 10)]
  expect flow.spans("south", :consumed, hours(0, 10)) == [hours(3, 7)]
  expect flow.spans("south", :consumed, hours(0, 3)).is_empty()
}

test "a link is a transfer only while its sections are in different zones" {
  flow = Flow.link(section("north", [(8, "south")]), section("north", [(3, "south")]))
  expect flow.spans("north", :transferred_out, hours(0, 10)) == [hours(3, 8)]
  expect flow.spans("south", :transferred_in, hours(0, 10)) == [hours(3, 8)]
  expect flow.spans("north", :transferred_in, hours(0, 10)).is_empty()
}

test "a move that changes nothing for a zone doesn't cut its span" {
  flow = Flow.link(section("north", [(2, "north")]), section("south", [(5, "east")]))
  expect flow.spans("north", :transferred_out, hours(0, 10)) == [hours(0, 10)]
}
