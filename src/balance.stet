// Adding up a zone's meters, and deciding whether that says how much was lost.
import json { Json }
import ./flow { Role }
import ./ids { MeterId }
import ./period { Period }
import ./volume { Volume }

pub type Basis = last_year | own_average | section_median

// The liters of a line that fall after its meter's last reading, and what they're based on.
pub data Projection is Json { basis: Basis, liters: Int }

// What one meter counted for a zone in one role. `extent` runs from the first moment that it had
// that role to the last, and `volume` is none if neither its readings nor a projection cover that.
// `straddles_move` says that a move in the period gave it that role, or took it away, unread.
pub data Line {
  meter: MeterId,
  role: Role,
  extent: Period,
  volume: Volume?,
  straddles_move: Bool,
  projection: Projection? = none,
}

// An error in a boundary estimate puts water on the wrong side of a boundary between zones.
pub fn Line.is_boundary_estimate(self) -> Bool {
  (@role.is_transfer or @straddles_move) and @volume?.is_estimate == true
}

pub type Loss = known(Volume) | missing_readings | uncertain_transfer

// Returns none if a meter with this role lacks readings, since a part would pass for the whole.
pub fn total(lines: [Line], role: Role) -> Volume? {
  claim (result is none) == lines.any(line => line.role == role and line.volume is none)
  claim if result is some(sum) {
    sum.liters == lines.sum(line => if line.role == role { liters_of(line) } else { 0 })
      and is_bound(
        sum.least,
        lines.any(line => line.role == role and lacks_least(line)),
        lines.sum(line => if line.role == role { least_of(line) } else { 0 }),
      )
      and is_bound(
        sum.most,
        lines.any(line => line.role == role and lacks_most(line)),
        lines.sum(line => if line.role == role { most_of(line) } else { 0 }),
      )
      and sum.is_estimate == lines.any(line => line.role == role and is_estimated(line))
  }

  var sum = volume.zero
  for line in lines {
    if line.role == role { sum = sum.plus(try line.volume) }
  }

  sum
}

pub fn loss(lines: [Line]) -> Loss {
  claim (result is :missing_readings) == lines.any(line => line.volume is none)
  claim (result is :uncertain_transfer)
    == (lines.all(line => line.volume is not none)
      and if lines.sum(line => gain(line.role, liters_of(line))) > 0 {
        lines.any(line => lacks_lowest_gain(line))
          or 2 * lines.sum(line => lowest_gain(line))
            < lines.sum(line => gain(line.role, liters_of(line)))
      } else {
        lines.any(line => lacks_highest_gain(line)) or lines.sum(line => highest_gain(line)) > 0
      })

  claim if result is :uncertain_transfer { lines.any(line => is_boundary_estimate(line)) }
  claim if result is :known(lost) {
    lost.liters == lines.sum(line => gain(line.role, liters_of(line)))
      and is_bound(lost.least, lines.any(lacks_least_gain), lines.sum(least_gain))
      and is_bound(lost.most, lines.any(lacks_most_gain), lines.sum(most_gain))
      and lost.is_estimate == lines.any(line => is_estimated(line))
  }

  var lost = volume.zero

  // The same loss, where only the boundary estimates range over their bounds.
  var range = volume.zero
  for done, line in lines {
    invariant is_bound(
      range.least,
      lines[..done].any(each => lacks_lowest_gain(each)),
      lines[..done].sum(each => lowest_gain(each)),
    )
    invariant is_bound(
      range.most,
      lines[..done].any(each => lacks_highest_gain(each)),
      lines[..done].sum(each => highest_gain(each)),
    )

    counted = line.volume else return :missing_readings
    gained = if line.role.enters { counted } else { counted.negated() }
    lost = lost.plus(gained)
    ranging = if line.is_boundary_estimate() { gained } else { volume.exactly(gained.liters) }
    range = range.plus(ranging)
  }

  if can_be_shown(lost.liters, range.least, range.most) {
    :known(lost)
  } else {
    :uncertain_transfer
  }
}

// `lowest` and `highest` are how far the boundary estimates could move a loss of these liters.
fn can_be_shown(liters: i128, lowest: i128?, highest: i128?) -> Bool {
  if liters > 0 { is_at_least_half_real(liters, lowest) } else { hides_no_leak(highest) }
}

fn is_at_least_half_real(liters: i128, lowest: i128?) -> Bool {
  lowest is some(real) and 2 * real >= liters
}

fn hides_no_leak(highest: i128?) -> Bool { highest is some(lost) and lost <= 0 }

// Each line is paired with the amount that truly passed its meter. If those are within the lines'
// bounds, the true loss is within the loss's.
pub proof fn true_loss_is_in_range(truths: [(Line, Int)]) {
  require every (line, truth) in truths { line.volume is some(counted) and counted.allows(truth) }

  claim if loss(truths.map(((line, _)) => line)) is :known(lost) {
    lost.allows(truths.sum(((line, truth)) => gain(line.role, truth)))
  }
}

// A loss and its bounds are the sum that README.md gives.
pub proof fn loss_follows_from_totals(lines: [Line]) {
  spec supplied = total_of(lines, :supplied)
  spec received = total_of(lines, :transferred_in)
  spec sent = total_of(lines, :transferred_out)
  spec exported = total_of(lines, :exported)
  spec consumed = total_of(lines, :consumed)

  claim if loss(lines) is :known(lost) {
    lost.liters
        == supplied.liters + received.liters - sent.liters - exported.liters - consumed.liters
      and is_bound(
        lost.least,
        lines.any(lacks_least_gain),
        supplied.least + received.least - sent.most - exported.most - consumed.most,
      )
      and is_bound(
        lost.most,
        lines.any(lacks_most_gain),
        supplied.most + received.most - sent.least - exported.least - consumed.least,
      )
  }

  sum_by_role(
    lines,
    line => gain(line.role, liters_of(line)),
    liters_of,
    liters_of,
    liters_of,
    liters_of,
  )
  sum_by_role(lines, least_gain, least_of, least_of, most_of, most_of)
  sum_by_role(lines, most_gain, most_of, most_of, least_of, least_of)
}

// If each total's bounds hold its true amount, then the loss's bounds hold the true loss.
pub proof fn totals_bound_the_loss(lines: [Line], truth: fn(Role) -> Int) {
  require every role: Role { total(lines, role) returns _ }
  require every role: Role {
    if total(lines, role) is some(sum) { sum.allows(truth(role)) }
  }

  spec entered = truth(:supplied) + truth(:transferred_in)
  spec left = truth(:transferred_out) + truth(:exported) + truth(:consumed)
  claim if loss(lines) is :known(lost) { lost.allows(entered - left) }

  loss_follows_from_totals(lines)
}

// A loss that's shown above zero would still be above zero with the least transferred in and the
// most out. That's weaker than the rule about half, and is all that
// `right_totals_show_no_false_leak` needs of it.
pub proof fn links_never_explain_a_whole_loss(lines: [Line]) {
  spec untransferred = sum_of(lines, :supplied, liters_of)
    - sum_of(lines, :exported, liters_of)
    - sum_of(lines, :consumed, liters_of)
  spec least_received = sum_of(lines, :transferred_in, least_of)
  spec most_sent = sum_of(lines, :transferred_out, most_of)

  claim if loss(lines) is :known(lost) and lost.liters > 0 {
    not lines.any(lacks_lowest_gain) and untransferred + least_received - most_sent > 0
  }

  sum_by_role(lines, gain_with_least_through_links, liters_of, least_of, most_of, liters_of)
  sum_le(lines, lowest_gain, gain_with_least_through_links)
}

// If only its boundary estimates are in doubt, a zone truly lost at least half of any loss that
// it's shown, and lost nothing if it's shown zero or less.
pub proof fn a_known_loss_is_borne_out(lines: [Line], truth: fn(Line) -> Int) {
  require every line in lines {
    if line.volume is some(counted) {
      counted.allows(truth(line)) and (is_at_boundary(line) or truth(line) == counted.liters)
    }
  }

  spec truly_lost = sum_of(lines, :supplied, truth)
    + sum_of(lines, :transferred_in, truth)
    - sum_of(lines, :transferred_out, truth)
    - sum_of(lines, :exported, truth)
    - sum_of(lines, :consumed, truth)

  claim if loss(lines) is :known(lost) {
    if lost.liters > 0 { 2 * truly_lost >= lost.liters } else { truly_lost <= 0 }
  }

  if loss(lines) is :known(lost) {
    sum_by_role(lines, line => gain(line.role, truth(line)), truth, truth, truth, truth)
    if lost.liters > 0 {
      sum_le(lines, lowest_gain, line => gain(line.role, truth(line)))
    } else {
      sum_le(lines, line => gain(line.role, truth(line)), highest_gain)
    }
  }
}

proof fn sum_by_role(
  lines: [Line],
  gained: fn(Line) -> Int,
  supplied: fn(Line) -> Int,
  received: fn(Line) -> Int,
  sent: fn(Line) -> Int,
  used: fn(Line) -> Int,
) {
  require every line in lines {
    gained(line) == match line.role {
      :supplied => supplied(line)
      :transferred_in => received(line)
      :transferred_out => -sent(line)
      :exported | :consumed => -used(line)
    }
  }

  decreases lines.size

  claim lines.sum(gained)
    == sum_of(lines, :supplied, supplied)
      + sum_of(lines, :transferred_in, received)
      - sum_of(lines, :transferred_out, sent)
      - sum_of(lines, :exported, used)
      - sum_of(lines, :consumed, used)

  if lines.size > 0 {
    sum_by_role(lines[..lines.size - 1], gained, supplied, received, sent, used)
  }
}

spec data Sum { liters: Int, least: Int, most: Int }

spec fn total_of(lines: [Line], role: Role) -> Sum {
  Sum {
    liters: sum_of(lines, role, liters_of),
    least: sum_of(lines, role, least_of),
    most: sum_of(lines, role, most_of),
  }
}

pub spec fn sum_of(lines: [Line], role: Role, amount: fn(Line) -> Int) -> Int {
  lines.sum(line => if line.role == role { amount(line) } else { 0 })
}

pub spec fn liters_of(line: Line) -> Int {
  if line.volume is some(counted) { counted.liters } else { 0 }
}

// A bound that a line lacks adds no doubt to these, so each claim also says when one is lacking.
pub spec fn least_of(line: Line) -> Int { line.volume?.least else liters_of(line) }
pub spec fn most_of(line: Line) -> Int { line.volume?.most else liters_of(line) }

spec fn lacks_least(line: Line) -> Bool { line.volume is some(counted) and counted.least is none }
pub spec fn lacks_most(line: Line) -> Bool { line.volume is some(counted) and counted.most is none }

pub spec fn is_bound(bound: i128?, is_lacking: Bool, amount: Int) -> Bool {
  if bound is some(limit) { not is_lacking and limit == amount } else { is_lacking }
}

pub spec fn is_estimated(line: Line) -> Bool {
  line.volume is some(counted) and counted.is_estimate
}

// A move takes a section's own meters across a boundary, as surely as a link crosses one.
pub spec fn is_at_boundary(line: Line) -> Bool {
  line.role is :transferred_in | :transferred_out or line.straddles_move
}

pub spec fn is_boundary_estimate(line: Line) -> Bool { is_at_boundary(line) and is_estimated(line) }

spec fn gain(role: Role, liters: Int) -> Int {
  if role is :supplied | :transferred_in { liters } else { -liters }
}

spec fn least_gain(line: Line) -> Int {
  min(gain(line.role, least_of(line)), gain(line.role, most_of(line)))
}

spec fn most_gain(line: Line) -> Int {
  max(gain(line.role, least_of(line)), gain(line.role, most_of(line)))
}

spec fn lacks_least_gain(line: Line) -> Bool {
  if line.role is :supplied | :transferred_in { lacks_least(line) } else { lacks_most(line) }
}

spec fn lacks_most_gain(line: Line) -> Bool {
  if line.role is :supplied | :transferred_in { lacks_most(line) } else { lacks_least(line) }
}

// A line's part in the lowest and the highest loss, where only boundary estimates range over their
// bounds. A line at a boundary that isn't an estimate has no range, so it needn't be left out.
spec fn lacks_lowest_gain(line: Line) -> Bool { is_at_boundary(line) and lacks_least_gain(line) }
spec fn lacks_highest_gain(line: Line) -> Bool { is_at_boundary(line) and lacks_most_gain(line) }

spec fn lowest_gain(line: Line) -> Int {
  if is_at_boundary(line) { least_gain(line) } else { gain(line.role, liters_of(line)) }
}

spec fn highest_gain(line: Line) -> Int {
  if is_at_boundary(line) { most_gain(line) } else { gain(line.role, liters_of(line)) }
}

spec fn gain_with_least_through_links(line: Line) -> Int {
  if line.role is :transferred_in | :transferred_out {
    least_gain(line)
  } else {
    gain(line.role, liters_of(line))
  }
}
