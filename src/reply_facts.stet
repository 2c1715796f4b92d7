// What a balance's reply should say, in terms of its lines. Like facts.stet, it never runs.
part of balance_reply

// Whether every field of the reply, but the two about customers, says what these lines add up to.
spec fn reports(reply: BalanceJson, zone: ZoneId, period: Period, lines: [Line]) -> Bool {
  reply.zone == zone
    and reply.from == period.from
    and reply.to == period.to
    and gives_verdict(reply, balance.loss(lines), lines)
    and (every role: Role { shows(reply.total(role), balance.total(lines, role)) })
    and reply.projected_liters == lines.sum(projected_of)
    and reply.meters.size == lines.size
    and every i, line in lines {
      listed = reply.meters[i]
      listed.meter == line.meter
        and listed.role == line.role
        and listed.from == line.extent.from
        and listed.to == line.extent.to
        and shows(listed.volume, line.volume)
        and listed.projection == line.projection
    }
}

spec fn projected_of(line: Line) -> Int { line.projection?.liters else 0 }

spec fn gives_verdict(reply: BalanceJson, loss: Loss, lines: [Line]) -> Bool {
  match loss {
    :known(lost) => shows(reply.loss, lost)
      and reply.incomplete is none
      and reply.status
        == if lines.any(line => line.projection is not none) {
          :provisional
        } else if lines.any(line => balance.is_estimated(line)) {
          :estimated
        } else {
          :measured
        }
    :missing_readings =>
      is_withheld(reply, :missing_readings, lines.filter(line => line.volume is none))
    :uncertain_transfer => is_withheld(
      reply,
      :uncertain_transfer,
      lines.filter(line => balance.is_boundary_estimate(line)),
    )
  }
}

// Whether the reply gives no loss, says why, and names the meters of these lines, once each.
spec fn is_withheld(reply: BalanceJson, reason: Reason, doubtful: [Line]) -> Bool {
  reply.status == :incomplete
    and reply.loss is none
    and reply.incomplete is some(why)
    and why.reason == reason
    and not why.meters.is_empty()
    and names_once(why.meters, doubtful)
}

spec fn names_once(meters: [MeterId], lines: [Line]) -> Bool {
  meters.all_distinct(id => id)
    and lines.all(line => meters.has(line.meter))
    and meters.all(id => lines.any(line => line.meter == id))
}

spec fn BalanceJson.total(self, role: Role) -> Figure? {
  match role {
    :supplied => @supplied
    :transferred_in => @transferred_in
    :transferred_out => @transferred_out
    :exported => @exported
    :consumed => @consumed
  }
}
