// The stored data, and the ways to look things up in it. Rows are kept in memory, and each change
// is synced to a log on disk before its response is sent.
part state_rules

import server/saved_state { Tx }
import server/store
import ./access { supervisor_role }
import ./dial { Dial, Liters, Reading }
import ./facts
import ./forecast_facts
import ./history { History, Move }
import ./ids { MeterId, Name, SectionId, ZoneId }
import ./meter { Meter }
import ./period { Period }

pub data Zone { name: Name }
pub data Section { name: Name, first_zone: ZoneId }
pub data MoveRow { zone: ZoneId, valve: Name?, reported_by: Text, reported_at: Moment }
pub data ReadingRow { liters: Liters, reported_by: Text, reported_at: Moment }

pub type Note = Text where 1 <= it.size <= 4_000
pub data Signed { note: Note, by: Text, at: Moment }
pub data Investigation { zone: ZoneId, period: Period, opened: Signed, closed: Signed? }

// All that a report of a move says, as a key of `withdrawn_moves`. The last part is the valve, or
// "" if the report names none, which is safe because a Name is never empty.
pub type MoveReport = (SectionId, Moment, ZoneId, Text)

pub fn move_report(id: SectionId, at: Moment, zone: ZoneId, valve: Name?) -> MoveReport {
  (id, at, zone, Text(valve else ""))
}

pub type State {
  pub zones: store.Table<ZoneId, Zone> = store.Table(),
  pub sections: store.Table<SectionId, Section, store.InMemory, SectionIndexes> = store.Table(),
  pub moves: store.Table<(SectionId, Moment), MoveRow, store.InMemory, MoveIndexes> = store.Table(),
  pub meters: store.Table<MeterId, Meter, store.InMemory, MeterIndexes> = store.Table(),
  pub readings: store.Table<(MeterId, Moment), ReadingRow> = store.Table(),
  pub investigations: store.Table<Text, Investigation> = store.Table(),

  // Each key is a report that would repeat one that was withdrawn.
  pub withdrawn_moves: store.Table<MoveReport, ()> = store.Table(),
  pub withdrawn_readings: store.Table<(MeterId, Moment, Liters), ()> = store.Table(),
}

pub State is store.Tables

pub const database = saved_state.Database<State>.new()

pub data SectionIndexes { first_zone: store.Index<ZoneId> }

SectionIndexes is store.Indexes<SectionId, Section> {
  fn add_keys(edit self, _id: SectionId, section: Section) { @first_zone.add(section.first_zone) }
}

pub data MoveIndexes { zone: store.Index<ZoneId> }

MoveIndexes is store.Indexes<(SectionId, Moment), MoveRow> {
  fn add_keys(edit self, _key: (SectionId, Moment), move: MoveRow) { @zone.add(move.zone) }
}

pub data MeterIndexes { section: store.Index<SectionId> }

MeterIndexes is store.Indexes<MeterId, Meter> {
  fn add_keys(edit self, _id: MeterId, meter: Meter) {
    claim every id: SectionId {
      @section.has(id) == ((old @section).has(id) or meter.measures.sections().has(id))
    }

    for section in meter.measures.sections() { @section.add(section) }
  }
}

// Returns as much of a stored section's history as says where it was from `from` through `to`.
pub fn State.history(self, id: SectionId, from: Moment, to: Moment) -> History {
  claim every at: Moment {
    if from <= at <= to { facts.zone_of(self, id, at) == result.zone_at(at) }
  }

  section = @sections.get(id) else panic("only a stored section has a history")
  last_move = @moves.all().under(id).through((id, from)).reversed().first()
  var history = History(if last_move is some(row) { row.value().zone } else { section.first_zone })
  proof if last_move is some(row) {
    facts.stays_until_it_moves(self, id, row.key().1, from)
  } else {
    facts.stays_where_it_began(self, id, from)
  }

  prove facts.zone_of(self, id, from) == history.first_zone
  for row in @moves.all().under(id).after((id, from)).through((id, to)) {
    // It has the period's moves, apart from those still to come.
    invariant every move: Move {
      history.moves.has(move)
        == (from < move.at <= to
          and @moves.row((id, move.at))?.zone == move.zone
          and not _rest.rows_left().has((id, move.at)))
    }

    history.record(Move { at: row.key().1, zone: row.value().zone })
  }

  proof facts.follows_from_moves(self, id, history, from, to)
  history
}

pub fn State.sections_ever_in(self, zone: ZoneId) -> Set<SectionId> {
  claim every id: SectionId {
    every at: Moment { facts.zone_of(self, id, at) != zone or result.has(id) }
  }

  var sections = Set.of(@sections.all_with_key(it => it.first_zone, zone).keys())
  for move in @moves.all_with_key(it => it.zone, zone) {
    invariant every id: SectionId { @sections.row(id)?.first_zone != zone or sections.has(id) }

    invariant every id: SectionId {
      every at: Moment {
        @moves.row((id, at))?.zone != zone or sections.has(id) or _rest.rows_left().has((id, at))
      }
    }

    _ = sections.add(move.key().0)
  }

  sections
}

pub fn State.meters_on(self, section: SectionId) -> List<MeterId> {
  claim every id: MeterId {
    result.has(id) == (@meters.row(id) is some(meter) and meter.measures.sections().has(section))
  }

  claim result.all_distinct(id => id)

  @meters.all_with_key(it => it.section, section).keys()
}

// The meter's last reading at or before this moment.
pub fn State.last_reading_by(self, meter: MeterId, at: Moment) -> Reading? {
  claim result == facts.reading_by(self, meter, at)

  row = try @readings.all().under(meter).through((meter, at)).reversed().first()
  Reading { at: row.key().1, liters: row.value().liters }
}

// The meter's first reading at or after this moment.
pub fn State.first_reading_from(self, meter: MeterId, at: Moment) -> Reading? {
  claim result == facts.reading_from(self, meter, at)

  row = try @readings.all().under(meter).from((meter, at)).first()
  Reading { at: row.key().1, liters: row.value().liters }
}

pub fn State.first_reading(self, meter: MeterId) -> Reading? {
  claim result == forecast_facts.first_reading(self, meter)

  row = try @readings.all().under(meter).first()
  Reading { at: row.key().1, liters: row.value().liters }
}

pub fn State.last_reading(self, meter: MeterId) -> Reading? {
  claim result == forecast_facts.last_reading(self, meter)

  row = try @readings.all().under(meter).reversed().first()
  Reading { at: row.key().1, liters: row.value().liters }
}

// Returns none before a meter's first reading and after its last, where nothing is guessed.
pub fn State.dial_at(self, meter: MeterId, at: Moment) -> Dial? {
  claim (result is not none) == facts.is_covered(self, meter, at)
  claim if result is some(found) {
    found.liters == facts.divided(self, meter, at)
      and found.least == facts.lowest(self, meter, at)
      and found.most == facts.highest(self, meter, at)
      and found.is_estimate == not facts.is_read(self, meter, at)
  }

  dial.dial_at(try @last_reading_by(meter, at), try @first_reading_from(meter, at), at)
}

// Returns a neighboring reading that would make the meter run backward, if this one were stored.
pub fn State.contradiction(self, meter: MeterId, reading: Reading) -> Reading? {
  if @last_reading_by(meter, reading.at - 1us) is some(earlier)
      and earlier.liters > reading.liters {
    return earlier
  }

  if @first_reading_from(meter, reading.at + 1us) is some(later) and later.liters < reading.liters {
    return later
  }

  none
}

// Whether all the readings under this id are from the meter's time in service.
pub fn State.readings_fit(self, id: MeterId, meter: Meter) -> Bool {
  claim result == every at: Moment {
    if facts.is_read(self, id, at) { meter.can_be_read_at(at) }
  }

  first = @readings.all().under(id).first() else return true
  last = @readings.all().under(id).reversed().first() else return true
  meter.can_be_read_at(first.key().1) and meter.can_be_read_at(last.key().1)
}
