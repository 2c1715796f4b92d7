// The rules that every change to the tables has to pass. The functions below test them, and the
// routes mustn't call those, or one slip would change both a route and its check.
part of state

pub State is saved_state.Stored {
  // This runs after every change. If a rule is broken, nothing is saved. Each `proved require` also
  // has it proved that no route breaks that rule.
  fn rules(before: State, after: State, edit tx: Tx) {
    // A new table won't compile until it's listed here.
    State {
      zones: _,
      sections: _,
      moves: _,
      meters: _,
      readings: _,
      investigations: _,
      withdrawn_moves: _,
      withdrawn_readings: _,
    } = after

    keep_network_rules(before, after, edit tx)
    keep_reading_rules(before, after, edit tx)
    keep_withdrawal_rules(before, after, edit tx)
    keep_investigation_rules(before, after, edit tx)

    // These are about whole tables, so they're only proved. The first doesn't rest on
    // `contradiction`, which `new_readings_run_forward` shares with the route.
    if not tx.skips_proof {
      proved require if facts.meters_run_forward(before) { facts.meters_run_forward(after) }
      proved require if facts.nothing_dangles(before) { facts.nothing_dangles(after) }
    }
  }
}

// The network.

fn keep_network_rules(before: State, after: State, edit tx: Tx) {
  zones_stay = tx.keeps_rule("a zone is never removed", no_zone_is_removed(before, after))
  proved require zones_stay

  sections_stay = tx.keeps_rule(
    "a section is never removed, and keeps the zone that it began in",
    sections_keep_their_first_zone(before, after),
  )
  proved require sections_stay

  sections_exist =
    tx.keeps_rule("a meter is on sections that exist", meters_are_on_known_sections(before, after))
  proved require sections_exist
}

fn no_zone_is_removed(before: State, after: State) -> Bool {
  after.zones.all_changes(before.zones, (id, _, _) => after.zones.has(id))
}

fn sections_keep_their_first_zone(before: State, after: State) -> Bool {
  after.sections.all_changes(before.sections, (_, old_section, new_section) => {
    old_section is none or new_section?.first_zone == old_section?.first_zone
  })
}

fn meters_are_on_known_sections(before: State, after: State) -> Bool {
  after.meters.all_new_values(
    before.meters,
    meter => meter.measures,
    pipe => pipe.sections().all(id => after.sections.has(id)),
  )
}

// Readings.

fn keep_reading_rules(before: State, after: State, edit tx: Tx) {
  in_service = tx.keeps_rule(
    "a meter is only read while it's in service",
    new_readings_are_in_service(before, after) and changed_meters_fit_their_readings(before, after),
  )
  proved require in_service

  runs_forward =
    tx.keeps_rule("a meter never runs backward", new_readings_run_forward(before, after))
  proved require runs_forward
}

fn new_readings_are_in_service(before: State, after: State) -> Bool {
  after.readings.all_changes(before.readings, ((id, at), _, row) => {
    row is none or (after.meters.get(id) is some(meter) and meter.can_be_read_at(at))
  })
}

// This also keeps a meter's row from being removed.
fn changed_meters_fit_their_readings(before: State, after: State) -> Bool {
  after.meters.all_changes(before.meters, (id, _, new_meter) => {
    new_meter is some(meter) and after.readings_fit(id, meter)
  })
}

fn new_readings_run_forward(before: State, after: State) -> Bool {
  after.readings.all_changes(before.readings, ((id, at), _, new_row) => {
    row = new_row else return true
    after.contradiction(id, Reading { at, liters: row.liters }) is none
  })
}

// Withdrawals.

fn keep_withdrawal_rules(before: State, after: State, edit tx: Tx) {
  by_supervisor = tx.role >= supervisor_role
  moves_stay = tx.keeps_rule(
    "a move is kept, unless a supervisor withdraws it",
    by_supervisor or no_move_is_changed(before, after),
  )
  proved require moves_stay

  readings_stay = tx.keeps_rule(
    "a reading is kept, unless a supervisor withdraws it",
    by_supervisor or no_reading_is_changed(before, after),
  )
  proved require readings_stay

  remembered_for_good = tx.keeps_rule(
    "a withdrawal is remembered for good",
    new_withdrawals_are_recorded(before, after) and no_withdrawal_is_forgotten(before, after),
  )
  proved require remembered_for_good

  supervisor_brings_back = tx.keeps_rule(
    "only a supervisor brings back a withdrawn reading or move",
    by_supervisor or nothing_withdrawn_is_back(before, after),
  )
  proved require supervisor_brings_back
}

fn no_move_is_changed(before: State, after: State) -> Bool {
  after.moves.all_old_rows(before.moves, _ => false)
}

fn no_reading_is_changed(before: State, after: State) -> Bool {
  after.readings.all_old_rows(before.readings, _ => false)
}

fn new_withdrawals_are_recorded(before: State, after: State) -> Bool {
  moves_are_recorded = after.moves.all_changes(before.moves, ((id, at), old_row, _) => {
    row = old_row else return true
    after.withdrawn_moves.has(move_report(id, at, row.zone, row.valve))
      and after.withdrawn_moves.has(move_report(id, at, row.zone, none))
  })

  moves_are_recorded and after.readings.all_changes(before.readings, ((id, at), old_row, _) => {
    row = old_row else return true
    after.withdrawn_readings.has((id, at, row.liters))
  })
}

fn no_withdrawal_is_forgotten(before: State, after: State) -> Bool {
  State { withdrawn_moves: moves, withdrawn_readings: readings, .. } = after
  moves.all_changes(before.withdrawn_moves, (key, _, _) => moves.has(key))
    and readings.all_changes(before.withdrawn_readings, (key, _, _) => readings.has(key))
}

fn nothing_withdrawn_is_back(before: State, after: State) -> Bool {
  no_move_is_back = after.moves.all_changes(before.moves, ((id, at), _, new_row) => {
    row = new_row else return true
    not before.withdrawn_moves.has(move_report(id, at, row.zone, row.valve))
  })

  no_move_is_back and after.readings.all_changes(before.readings, ((id, at), _, new_row) => {
    row = new_row else return true
    not before.withdrawn_readings.has((id, at, row.liters))
  })
}

// Investigations.

fn keep_investigation_rules(before: State, after: State, edit tx: Tx) {
  by_supervisor = tx.role >= supervisor_role
  supervisor_investigates = tx.keeps_rule(
    "only a supervisor opens or closes an investigation",
    by_supervisor or no_investigation_is_touched(before, after),
  )
  proved require supervisor_investigates

  closed_once = tx.keeps_rule(
    "an investigation only changes by being closed, once",
    investigations_only_get_closed(before, after),
  )
  proved require closed_once
}

fn no_investigation_is_touched(before: State, after: State) -> Bool {
  after.investigations.all_changes(before.investigations, (_, _, _) => false)
}

fn investigations_only_get_closed(before: State, after: State) -> Bool {
  after.investigations.all_changes(before.investigations, (_, old_row, new_row) => {
    was = old_row else return true
    new_row is some(row)
      and was.closed is none
      and row == Investigation { ..was, closed: row.closed }
  })
}
