// The rules of NOTES.md, proved of the reply that the route makes from any stored rows. `dial`
// stands for what each meter's dial truly showed at each moment, which the service never learns.
part of balance_reply

// Each total's bounds hold the true amount, and so do the loss's. One that isn't an estimate is
// the true amount.
pub proof fn figures_hold_the_truth(
  state: State,
  dial: fn(MeterId, Moment) -> Int,
  zone: ZoneId,
  period: Period,
  is_provisional: Bool,
) {
  require water.is_possible(state, dial)

  claim if report(state, zone, period, is_provisional) returns reply {
    holds(reply.loss, water.lost(state, dial, zone, period)) and every role: Role {
      holds(reply.total(role), water.total(state, dial, zone, role, period))
    }
  }

  if report(state, zone, period, is_provisional) returns _ {
    lines = survey.lines(state, zone, period, is_provisional)
    prove every role: Role {
      if balance.total(lines, role) is some(sum) {
        sum.allows(water.total(state, dial, zone, role, period))
      }
    } by {
      water.total_holds_the_truth(state, dial, zone, role, period, lines, is_provisional)
    }

    balance.totals_bound_the_loss(lines, role => water.total(state, dial, zone, role, period))
  }
}

spec fn holds(shown: Figure?, truth: Int) -> Bool {
  figure = shown else return true
  (figure.least else truth) <= truth <= (figure.most else truth)
    and (figure.is_estimate or figure.liters == truth)
}

// Rule 1. This is the guarantee that a transfer isn't mistaken for a leak. When only boundary
// estimates are in doubt, at least half of any loss shown above zero is real, and a zone that's
// shown zero or less lost nothing.
pub proof fn boundary_estimates_never_mislead(
  state: State,
  dial: fn(MeterId, Moment) -> Int,
  zone: ZoneId,
  period: Period,
  is_provisional: Bool,
) {
  require water.is_possible(state, dial)
  require water.only_boundaries_are_in_doubt(state, dial, zone, period)

  claim if report(state, zone, period, is_provisional) returns reply and reply.loss is some(shown) {
    truly_lost = water.lost(state, dial, zone, period)
    if shown.liters > 0 { 2 * truly_lost >= shown.liters } else { truly_lost <= 0 }
  }

  if report(state, zone, period, is_provisional) returns _ {
    water.shown_loss_is_real(
      state,
      dial,
      zone,
      period,
      survey.lines(state, zone, period, is_provisional),
      is_provisional,
    )
  }
}

// This promises less than the guarantee, but from another premise, so that doesn't cover it. If the
// supplied, exported and consumed totals are right, even by errors that cancel, then a zone that
// lost nothing is shown no loss, however wrong the estimates of its links are.
pub proof fn right_totals_show_no_false_leak(
  state: State,
  dial: fn(MeterId, Moment) -> Int,
  zone: ZoneId,
  period: Period,
  is_provisional: Bool,
) {
  require water.is_possible(state, dial), water.lost(state, dial, zone, period) <= 0

  claim if report(state, zone, period, is_provisional) returns reply
      and reply.supplied?.liters == water.total(state, dial, zone, :supplied, period)
      and reply.exported?.liters == water.total(state, dial, zone, :exported, period)
      and reply.consumed?.liters == water.total(state, dial, zone, :consumed, period)
      and reply.loss is some(lost) {
    lost.liters <= 0
  }

  if report(state, zone, period, is_provisional) returns _ {
    figures_hold_the_truth(state, dial, zone, period, is_provisional)
    balance.links_never_explain_a_whole_loss(survey.lines(state, zone, period, is_provisional))
  }
}

// Rule 3. Moves from the end of a period on don't change its balance, whether they're reported or
// withdrawn.
pub proof fn later_moves_change_nothing(
  before: State,
  after: State,
  zone: ZoneId,
  period: Period,
  is_provisional: Bool,
) {
  require facts.agree_until(before, after, period.to)

  claim if report(before, zone, period, is_provisional) returns first
      and report(after, zone, period, is_provisional) returns second {
    first == second
  }

  if report(before, zone, period, is_provisional) returns _
      and report(after, zone, period, is_provisional) returns _ {
    (ours, theirs) = (
      survey.lines(before, zone, period, is_provisional),
      survey.lines(after, zone, period, is_provisional),
    )
    facts.customers_agree(before, after, period.to, zone)
    line_facts.survey_stays_right(before, after, zone, period, ours, is_provisional)
    line_facts.there_is_one_survey(after, zone, period, ours, theirs, is_provisional)
  }
}

// Rule 4. A meter needs readings if it counts at some moment, and wasn't read both by then and
// afterward. The reply says so exactly when one does, names just those meters, and gives no loss.
pub proof fn missing_readings_are_reported(
  state: State,
  zone: ZoneId,
  period: Period,
  is_provisional: Bool,
) {
  claim if report(state, zone, period, is_provisional) returns reply {
    (every meter: MeterId {
      line_facts.needs_readings(state, meter, zone, period, is_provisional)
        == (reply.incomplete is some(why)
          and why.reason == :missing_readings
          and why.meters.has(meter))
    })
      and (reply.incomplete is none) == (reply.status != :incomplete)
      and (reply.incomplete is none) == (reply.loss is not none)
      and (if reply.incomplete is some(why) { not why.meters.is_empty() })
  }

  if report(state, zone, period, is_provisional) returns reply {
    lines = survey.lines(state, zone, period, is_provisional)

    // The reply and the stored rows are compared by way of the lines that have no volume.
    names_the_unread_lines(reply, lines)
    prove every meter: MeterId {
      line_facts.needs_readings(state, meter, zone, period, is_provisional)
        == lines.any(line => line.meter == meter and line.volume is none)
    } by {
      line_facts.lines_show_missing_readings(state, meter, zone, period, lines, is_provisional)
    }
  }
}

proof fn names_the_unread_lines(reply: BalanceJson, lines: [Line]) {
  require balance.loss(lines) returns _, gives_verdict(reply, balance.loss(lines), lines)

  claim every meter: MeterId {
    lines.any(line => line.meter == meter and line.volume is none)
      == (reply.incomplete is some(why)
        and why.reason == :missing_readings
        and why.meters.has(meter))
  }
}

// Rule 5. A total is an estimate exactly when some meter starts or stops counting for it at a
// moment when it wasn't read.
pub proof fn divided_usage_is_labeled(
  state: State,
  zone: ZoneId,
  role: Role,
  period: Period,
  is_provisional: Bool,
) {
  claim if report(state, zone, period, is_provisional) returns reply
      and reply.total(role) is some(figure) {
    figure.is_estimate == any meter: MeterId {
      line_facts.is_cut_between_readings(state, meter, zone, role, period)
    }
  }

  if report(state, zone, period, is_provisional) returns reply and reply.total(role) is not none {
    line_facts.lines_show_estimates(
      state,
      zone,
      role,
      period,
      survey.lines(state, zone, period, is_provisional),
      is_provisional,
    )
  }
}

// Rule 2. Each total is how far the estimated dials went, over just the moments when their meters
// had that role for the zone.
pub proof fn totals_follow_the_moves(
  state: State,
  zone: ZoneId,
  period: Period,
  is_provisional: Bool,
) {
  claim if report(state, zone, period, is_provisional) returns reply {
    reply.zone == zone and follows_the_moves(state, period, reply)
  }

  if report(state, zone, period, is_provisional) returns _ {
    lines = survey.lines(state, zone, period, is_provisional)
    prove every role: Role {
      if balance.total(lines, role) is some(sum) {
        sum.liters
          == water.total(state, (meter, at) => facts.estimate(state, meter, at), zone, role, period)
      }
    } by {
      water.total_is_the_estimate(state, zone, role, period, lines, is_provisional)
    }
  }
}

// Every reply meets this, as was just proved, so it's all that the next two rules ask of one.
spec fn follows_the_moves(state: State, period: Period, reply: BalanceJson) -> Bool {
  every role: Role {
    if reply.total(role) is some(figure) {
      figure.liters == water.total(
        state,
        (meter, at) => facts.estimate(state, meter, at),
        reply.zone,
        role,
        period,
      )
    }
  }
}

// Rule 1. Over all of the zones, exactly as much is transferred in as out, despite rounding.
pub proof fn as_much_enters_as_leaves(state: State, period: Period, replies: [BalanceJson]) {
  require network.is_whole(state, replies.map(reply => reply.zone))
  require replies.all(reply => follows_the_moves(state, period, reply))
  require replies.all(
    reply => reply.transferred_in is not none and reply.transferred_out is not none
  )

  claim liters_in(replies, :transferred_in) == liters_in(replies, :transferred_out)

  // What entered is put in terms of the estimated dials, since the network's lemma is about dials.
  replies_add_up(state, period, replies, :transferred_in)

  // What left comes from the same estimate of each dial, so its rounding cancels too.
  replies_add_up(state, period, replies, :transferred_out)
  network.transfers_cancel(
    state,
    (meter, at) => facts.estimate(state, meter, at),
    replies.map(reply => reply.zone),
    period,
  )
}

// Rule 5. Over all of the zones, the other totals are what they'd be if no valve had ever moved.
pub proof fn dividing_makes_no_water(
  state: State,
  period: Period,
  replies: [BalanceJson],
  role: Role,
) {
  require network.is_whole(state, replies.map(reply => reply.zone))
  require replies.all(reply => follows_the_moves(state, period, reply))
  require role is :supplied | :exported | :consumed
  require replies.all(reply => reply.total(role) is not none)

  claim liters_in(replies, role) == water.meter_ids(state).sum(
    id => network.undivided(
      state,
      (meter, at) => facts.estimate(state, meter, at),
      id,
      role,
      period.from,
      period.to,
    )
  )

  // As for transfers, the replies are first put in terms of the estimated dials.
  replies_add_up(state, period, replies, role)
  network.parts_make_the_whole(
    state,
    (meter, at) => facts.estimate(state, meter, at),
    replies.map(reply => reply.zone),
    role,
    period,
  )
}

spec fn liters_in(replies: [BalanceJson], role: Role) -> Int {
  replies.sum(reply => reply.total(role)?.liters else 0)
}

proof fn replies_add_up(state: State, period: Period, replies: [BalanceJson], role: Role) {
  require replies.all(reply => follows_the_moves(state, period, reply))
  require replies.all(reply => reply.total(role) is not none)

  claim liters_in(replies, role) == network.total(
    state,
    (meter, at) => facts.estimate(state, meter, at),
    replies.map(reply => reply.zone),
    role,
    period,
  )
}

// Rules 4 and 8. An entry says that it's projected exactly when it runs past its meter's readings,
// and then it's a customer's, it was asked for, and a complete balance is provisional.
pub proof fn projections_are_labeled(
  state: State,
  zone: ZoneId,
  period: Period,
  is_provisional: Bool,
) {
  claim if report(state, zone, period, is_provisional) returns reply {
    every entry in reply.meters {
      (entry.projection is not none)
          == (entry.volume is not none and not facts.is_covered(state, entry.meter, entry.to))
        and if entry.projection is not none {
          is_provisional
            and state.meters.row(entry.meter)?.measures is some(:customer(_))
            and reply.status is :provisional | :incomplete
        }
    }
  }

  if report(state, zone, period, is_provisional) returns _ {
    prove every line in survey.lines(state, zone, period, is_provisional) {
      line_facts.is_labeled(state, line, is_provisional)
    } by {
      line_facts.right_line_is_labeled(state, zone, period, line, is_provisional)
    }
  }
}

// Rule 8. A balance that lacks no readings is the same with the option as without.
pub proof fn the_option_only_fills_gaps(state: State, zone: ZoneId, period: Period) {
  claim if report(state, zone, period, false) returns ordinary
      and report(state, zone, period, true) returns provisional
      and ordinary.meters.all(entry => entry.volume is not none) {
    ordinary == provisional
  }

  if report(state, zone, period, false) returns ordinary
      and report(state, zone, period, true) returns _
      and ordinary.meters.all(entry => entry.volume is not none) {
    (ours, theirs) =
      (survey.lines(state, zone, period, false), survey.lines(state, zone, period, true))

    prove every line in ours { line_facts.is_right(state, zone, period, line, true) } by {
      line_facts.read_line_is_right_either_way(state, zone, period, line)
    }

    line_facts.there_is_one_survey(state, zone, period, ours, theirs, true)
  }
}

// Rule 9. The rate is the reply's own loss, shared among the zone's customers, and says no more.
pub proof fn the_rate_follows_the_loss(
  state: State,
  zone: ZoneId,
  period: Period,
  is_provisional: Bool,
) {
  claim if report(state, zone, period, is_provisional) returns reply {
    reply.customers == facts.customer_count(state, zone, period.to)
      and is_rate(reply.loss_per_customer_day, reply.loss, reply.customers, period)
      and if reply.loss_per_customer_day is some(rate) {
        reply.loss is some(lost) and rate.is_estimate == lost.is_estimate
      }
  }
}

// Rules 1 and 9. No crew is sent by a rate above zero unless the loss is above zero too.
pub proof fn the_rate_makes_no_leak(
  state: State,
  zone: ZoneId,
  period: Period,
  is_provisional: Bool,
) {
  claim if report(state, zone, period, is_provisional) returns reply
      and reply.loss_per_customer_day is some(rate)
      and rate.liters > 0 {
    reply.loss is some(lost) and lost.liters > 0
  }
}
