// Which zone a section is in, at any moment.
import ./ids { ZoneId }

// A valve move, which puts a section in `zone` from the moment `at`. It doesn't name the zone that
// the section left, since an earlier move may still be reported.
pub data Move { at: Moment, zone: ZoneId }

// The moves are in the order that they happened, whatever order they were reported in.
pub type History { pub readonly first_zone: ZoneId, pub readonly moves: List<Move> = [] }
  claim every i in 1..@moves.size { @moves[i - 1].at < @moves[i].at }

pub fn History.new(first_zone: ZoneId) -> History { History { first_zone } }

// Counts the moves that had happened by this moment, including one at that very moment.
fn History.moves_by(self, at: Moment) -> Size {
  claim result <= @moves.size
  claim every i in 0..@moves.size { (i < result) == (@moves[i].at <= at) }

  @moves.partition_point(move => move.at <= at)
}

pub fn History.zone_at(self, at: Moment) -> ZoneId {
  // A section is where its latest move put it, or where it began if it hasn't moved yet.
  claim if @moves.all(move => move.at > at) { result == @first_zone }
  claim every move in @moves {
    if move.at <= at and not @moves.any(later => move.at < later.at <= at) { result == move.zone }
  }

  count = @moves_by(at)
  if count == 0 { @first_zone } else { @moves[count - 1].zone }
}

// Returns when the section next moves after `from`, or `limit` if that's sooner.
pub fn History.stays_until(self, from: Moment, limit: Moment) -> Moment {
  require from < limit

  claim from < result <= limit
  claim every at: Moment {
    if from <= at < result { @zone_at(at) == @zone_at(from) }
  }

  next = @moves.get(@moves_by(from)) else return limit
  min(next.at, limit)
}

pub fn History.record(edit self, move: Move) {
  proved require @moves.all(known => known.at != move.at)

  claim every other: Move {
    @moves.has(other) == (other == move or (old @moves).has(other))
  }

  // The past stays as it was.
  claim every at: Moment {
    if at < move.at { @zone_at(at) == (old self).zone_at(at) }
  }

  // The move holds from its own moment until the next move, which it doesn't undo.
  claim every at: Moment {
    if at >= move.at {
      @zone_at(at)
        == if (old @moves).any(later => move.at < later.at <= at) {
          (old self).zone_at(at)
        } else {
          move.zone
        }
    }
  }

  @moves.insert(@moves_by(move.at), move)
}
