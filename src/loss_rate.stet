// The loss per customer per day.
import ./figure { Figure }
import ./period { Period }

// Returns none if there's no loss or no customer, or if any of its numbers is too large for an Int.
pub fn per_customer_day(loss: Figure?, customers: Size, period: Period) -> Figure? {
  claim is_rate(result, loss, customers, period)

  lost = try loss
  if customers == 0 { return none }

  Figure {
    liters: try daily_share(lost.liters, customers, period),
    is_estimate: lost.is_estimate,
    least: if lost.least is some(least) { try daily_share(least, customers, period) } else { none },
    most: if lost.most is some(most) { try daily_share(most, customers, period) } else { none },
  }
}

// There's only one division, so that it's only rounded once.
fn daily_share(liters: Int, customers: Size, period: Period) -> Int? {
  require customers > 0

  claim (result is not none) == share_fits(liters, customers, period)
  claim if result is some(share) { share == exact_share(liters, customers, period) }

  customer_micros = i128(customers) * (period.to - period.from).micros()
  Int.of((i128(liters) * 24h.micros()).floor_div(customer_micros))
}

// What the rate should be. None of this runs.

pub spec fn is_rate(shown: Figure?, loss: Figure?, customers: Int, period: Period) -> Bool {
  lost = loss else return shown is none
  can_be_given = customers > 0
    and share_fits(lost.liters, customers, period)
    and (if lost.least is some(least) { share_fits(least, customers, period) })
    and (if lost.most is some(most) { share_fits(most, customers, period) })
  rate = shown else return not can_be_given
  can_be_given
    and rate.is_estimate == lost.is_estimate
    and is_share(rate.liters, lost.liters, customers, period)
    and is_share(rate.least, lost.least, customers, period)
    and is_share(rate.most, lost.most, customers, period)
}

spec fn is_share(shown: Int?, whole: Int?, customers: Int, period: Period) -> Bool {
  liters = whole else return shown is none
  shown is some(share) and share == exact_share(liters, customers, period)
}

spec fn share_fits(liters: Int, customers: Int, period: Period) -> Bool {
  Int.min_value() <= exact_share(liters, customers, period) <= Int.max_value()
}

// Whole liters for each customer and each 24 hours, rounded down, however large that is.
spec fn exact_share(liters: Int, customers: Int, period: Period) -> Int {
  opaque
  if customers <= 0 { return 0 }
  (liters * 86_400_000_000).floor_div(customers * (period.to.micros() - period.from.micros()))
}
