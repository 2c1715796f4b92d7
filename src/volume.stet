import ./dial { Dial }

// An amount of water. The readings allow any true amount from `least` to `most`, and a bound is
// none if they don't set one. It's an i128, since enough meters would add up to more than an Int.
pub data Volume { liters: i128, least: i128?, most: i128?, is_estimate: Bool }
  where (least else liters) <= liters <= (most else liters),
    is_estimate or (least == liters and most == liters)

pub spec fn Volume.allows(self, truth: Int) -> Bool {
  (if @least is some(least) { least <= truth }) and (if @most is some(most) { truth <= most })
}

pub const zero = Volume { liters: 0, least: 0, most: 0, is_estimate: false }

pub fn exactly(liters: i128) -> Volume {
  Volume { liters, least: liters, most: liters, is_estimate: false }
}

// What a meter counted from one moment to a later one.
pub fn between(start: Dial, end: Dial) -> Volume {
  require start.liters <= end.liters

  claim result.liters == end.liters - start.liters
  claim result.is_estimate == (start.is_estimate or end.is_estimate)
  claim every true_start in start.least..=(start.most else Int.max_value()) {
    every true_end in end.least..=(end.most else Int.max_value()) {
      if true_start <= true_end { result.allows(true_end - true_start) }
    }
  }

  Volume {
    liters: end.liters - start.liters,
    least: if start.most is some(most) { max(end.least - most, 0) } else { 0 },
    most: end.most.map(most => i128(most - start.least)),
    is_estimate: start.is_estimate or end.is_estimate,
  }
}

pub fn Volume.plus(self, other: Volume) -> Volume {
  Volume {
    liters: @liters + other.liters,
    least: add_bounds(@least, other.least),
    most: add_bounds(@most, other.most),
    is_estimate: @is_estimate or other.is_estimate,
  }
}

fn add_bounds(one: i128?, other: i128?) -> i128? { (try one) + (try other) }

pub fn Volume.negated(self) -> Volume {
  Volume {
    liters: -@liters,
    least: @most.map(most => -most),
    most: @least.map(least => -least),
    is_estimate: @is_estimate,
  }
}

// When a move splits a meter's usage between two zones, the parts add up to the whole.
pub proof fn dividing_loses_nothing(start: Dial, move: Dial, end: Dial) {
  require start.liters <= move.liters <= end.liters

  claim between(start, move).liters + between(move, end).liters == between(start, end).liters
}
