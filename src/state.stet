// The stored data, and the rules that it follows. Rows are kept in memory, and each change is
// synced to a log on disk before its response is sent.
import server/saved_state { Tx }
import server/store
import ./access { supervisor_role }
import ./history { History }
import ./ids { MeterId, Name, SectionId, ZoneId }
import ./meter { Meter }

pub data Zone { name: Name }
pub data Section { name: Name, history: History }

pub type State {
  pub zones: store.Table<ZoneId, Zone> = store.Table(),
  pub sections: store.Table<SectionId, Section, store.InMemory, SectionIndexes> = store.Table(),
  pub meters: store.Table<MeterId, Meter, store.InMemory, MeterIndexes> = store.Table(),
}

pub State is store.Tables

pub const database = saved_state.Database<State>.new()

// A section is found by every zone that it has ever been in.
pub data SectionIndexes { zone: store.Index<ZoneId> }

SectionIndexes is store.Indexes<SectionId, Section> {
  fn add_keys(edit self, _id: SectionId, section: Section) {
    @zone.add(section.history.first_zone)
    for move in section.history.moves { @zone.add(move.zone) }
  }
}

pub data MeterIndexes { section: store.Index<SectionId> }

MeterIndexes is store.Indexes<MeterId, Meter> {
  fn add_keys(edit self, _id: MeterId, meter: Meter) {
    for section in meter.measures.sections() { @section.add(section) }
  }
}

pub State is saved_state.Stored {
  // This runs after every change. If a rule is broken, nothing is saved.
  fn rules(before: State, after: State, edit tx: Tx) {
    // A new table won't compile until it's listed here.
    State { zones, sections, meters } = after
    by_supervisor = tx.role >= supervisor_role

    tx.guard_rule(
      "a zone is never removed",
      zones.all_changes(before.zones, (id, _, _) => zones.has(id)),
    )

    history_is_kept = sections.all_changes(before.sections, (_, old_section, new_section) => {
      was = old_section else return true
      section = new_section else return false
      section.history.first_zone == was.history.first_zone
        and (by_supervisor
          or was.history.moves.all(move => section.history.move_at(move.at) == move))
    })

    tx.guard_rule(
      "a section keeps its history, unless a supervisor withdraws a move",
      history_is_kept,
    )

    on_known_sections = meters.all_new_values(
      before.meters,
      meter => meter.measures,
      pipe => pipe.sections().all(id => sections.has(id)),
    )
    tx.guard_rule("a meter is on sections that exist", on_known_sections)
  }
}
