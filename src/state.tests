// These tests break each rule in `State.rules` on purpose. The routes never do, so nothing else
// would notice if a rule were weakened or removed.
import ./access { technician_role }
import ./calendar { hour, hours }
import ./meter { Outlet }

fn reading(liters: Liters) -> ReadingRow {
  ReadingRow { liters, reported_by: "tess", reported_at: hour(9) }
}

fn move(valve: Name?) -> MoveRow {
  MoveRow { zone: "north", valve, reported_by: "tess", reported_at: hour(9) }
}

fn signed() -> Signed { Signed { note: "a note", by: "sam", at: hour(9) } }

fn meter_on(section: SectionId) -> Meter {
  Meter { measures: :customer(Outlet { from: section }), installed_at: hour(0), removed_at: none }
}

fn investigation(closed: Signed?) -> Investigation {
  Investigation { zone: "north", period: hours(0, 1), opened: signed(), closed }
}

fn sample() -> State {
  var state = State {}
  state.zones.insert("north", Zone { name: "North" })
  state.sections.insert("mill", Section { name: "Mill Lane", first_zone: "north" })
  state.moves.insert(("mill", hour(1)), move("V17"))
  state.meters.insert("house", meter_on("mill"))
  state.readings.insert(("house", hour(5)), reading(100))
  state.withdrawn_moves.insert(("mill", hour(2), "north", ""), ())
  state.withdrawn_readings.insert(("house", hour(7), 200), ())
  state.investigations.insert("open", investigation(none))
  state.investigations.insert("closed", investigation(signed()))
  state
}

fn is_allowed(role: Int, make_edit: fn(edit State)) -> Bool {
  before = sample()
  var after = copy before, tx = saved_state.fake_tx("someone", hour(9), role)
  make_edit(edit after)
  saved_state.run_rules(before, after, edit tx)
  tx.broken_rule is none
}

fn needs_supervisor(make_edit: fn(edit State)) -> Bool {
  is_allowed(supervisor_role, make_edit) and not is_allowed(technician_role, make_edit)
}

fn is_refused(make_edit: fn(edit State)) -> Bool { not is_allowed(supervisor_role, make_edit) }

test "nothing that a balance refers to goes missing" {
  expect is_refused(state => state.zones.remove("north"))
  expect is_refused(state => state.sections.remove("mill"))
  expect is_refused(state => state.meters.remove("house"))
  expect is_refused(state => state.meters.insert("shed", meter_on("nowhere")))
}

// These remove the sample's reading or move, and remember it by what they're given.
fn withdraw_reading(edit state: State, liters: Liters) {
  state.readings.remove(("house", hour(5)))
  state.withdrawn_readings.insert(("house", hour(5), liters), ())
}

fn withdraw_move(edit state: State, valves: [Str]) {
  state.moves.remove(("mill", hour(1)))
  for valve in valves {
    state.withdrawn_moves.insert(("mill", hour(1), "north", valve), ())
  }
}

test "moves and readings are kept, unless a supervisor withdraws them" {
  expect needs_supervisor(state => withdraw_reading(edit state, 100))
  expect needs_supervisor(state => withdraw_move(edit state, ["V17", ""]))
  expect is_refused(state => state.sections.put("mill", Section {
    name: "Mill Lane",
    first_zone: "south",
  }))
}

test "a withdrawal is remembered for good, and only a supervisor brings back what it took" {
  expect is_refused(state => withdraw_reading(edit state, 101))
  expect is_refused(state => withdraw_move(edit state, [each("V17", "")]))
  expect is_refused(state => state.withdrawn_readings.remove(("house", hour(7), 200)))
  expect is_refused(state => state.withdrawn_moves.remove(("mill", hour(2), "north", "")))
  expect needs_supervisor(state => state.readings.insert(("house", hour(7)), reading(200)))
  expect needs_supervisor(state => state.moves.insert(("mill", hour(2)), move(none)))
}

test "a meter never runs backward" {
  expect is_allowed(
    technician_role,
    state => state.readings.insert(("house", hour(each(4, 6))), reading(100)),
  )
  expect is_refused(state => state.readings.insert(("house", hour(4)), reading(101)))
  expect is_refused(state => state.readings.insert(("house", hour(6)), reading(99)))
}

test "a meter is only read while it's in service" {
  expect is_refused(state => state.readings.insert(("house", hour(-1)), reading(0)))
  expect is_refused(state => state.meters.put("house", Meter {
    ..meter_on("mill"),
    removed_at: hour(4),
  }))
}

test "only a supervisor opens or closes an investigation, and a closed one stays as it is" {
  expect needs_supervisor(state => state.investigations.insert("new", investigation(none)))
  expect needs_supervisor(state => state.investigations.put("open", investigation(signed())))
  expect is_refused(state => state.investigations.put("closed", investigation(none)))
  expect is_refused(state => state.investigations.remove("open"))
}
