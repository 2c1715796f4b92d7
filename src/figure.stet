// A volume as a reply shows it, in numbers of 64 bits.
import error
import json { Json }
import ./balance
import ./volume { Volume }

pub data Figure { liters: Int, is_estimate: Bool, least: Int?, most: Int? }
pub Figure is Json { writes_null = true }

pub fn Figure.of(amount: Volume?) -> Figure? {
  claim succeeds == fits(amount)
  claim if succeeds { shows(result, amount) }

  known = try amount
  Figure {
    liters: as_int(known.liters),
    is_estimate: known.is_estimate,
    least: known.least.map(least => as_int(least)),
    most: known.most.map(most => as_int(most)),
  }
}

pub fn as_int(liters: i128) -> Int {
  Int.of(liters) else fail error.new(422, "a total is too large to report", code: "too_large")
}

pub spec fn shows(shown: Figure?, amount: Volume?) -> Bool {
  known = amount else return shown is none
  shown is some(it)
    and it.liters == known.liters
    and balance.is_bound(known.least, it.least is none, it.least else 0)
    and balance.is_bound(known.most, it.most is none, it.most else 0)
    and it.is_estimate == known.is_estimate
}

pub spec fn fits(amount: Volume?) -> Bool {
  known = amount else return true
  Int.min_value() <= (known.least else known.liters)
    and (known.most else known.liters) <= Int.max_value()
}
