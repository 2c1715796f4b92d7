// What a meter's dial showed, both when it was read and in between.

// Fifteen digits, which any JSON reader holds exactly.
pub type Liters = Int where 0 <= it <= 999_999_999_999_999

pub data Reading { at: Moment, liters: Liters }

// A dial never runs backward, so its true value was from `least` to `most`. After its last reading
// it has no `most`, and can be projected past the largest reading.
pub data Dial { liters: Int, least: Liters, most: Liters?, is_estimate: Bool }
  where least <= liters <= (most else liters), is_estimate or most == least

// How far the dial is taken to have gone since its last reading.
pub fn Dial.projected(self) -> Int {
  if @most is none { @liters - @least } else { 0 }
}

// `before` is the last reading at or before this moment, and `after` is the first at or after it.
// Usage between them is divided in proportion to time, and rounded down to a whole liter.
pub fn dial_at(before: Reading, after: Reading, at: Moment) -> Dial {
  require before.at <= at <= after.at and before.liters <= after.liters

  claim result.is_estimate == (before.at < at < after.at)
  claim if at == before.at {
    result.least == before.liters and result.most == before.liters
  }

  claim if before.at < at == after.at {
    result.least == after.liters and result.most == after.liters
  }

  claim if result.is_estimate {
    whole_time = after.at.micros() - before.at.micros()
    share = result.liters - before.liters
    exact_share_by_time = (after.liters - before.liters) * (at.micros() - before.at.micros())
    share * whole_time <= exact_share_by_time < (share + 1) * whole_time
      and result.least == before.liters
      and result.most == after.liters
  }

  if at == before.at { return as_read(before) }
  if at == after.at { return as_read(after) }

  elapsed = at.micros() - before.at.micros()
  interval = after.at.micros() - before.at.micros()
  share = (after.liters - before.liters).mul_div(elapsed, interval, :floor) else never
  Dial {
    liters: before.liters + share,
    least: before.liters,
    most: after.liters,
    is_estimate: true,
  }
}

fn as_read(reading: Reading) -> Dial {
  Dial { liters: reading.liters, least: reading.liters, most: reading.liters, is_estimate: false }
}

// However the time between two readings is divided, no part gets a negative amount of water.
pub proof fn never_runs_backward(before: Reading, after: Reading, early: Moment, late: Moment) {
  require before.at <= early <= late <= after.at and before.liters <= after.liters

  claim dial_at(before, after, early).liters <= dial_at(before, after, late).liters
}
