// Counts a zone's customer meters at the end of a period.
import ./facts
import ./ids { SectionId, ZoneId }
import ./period { Period }
import ./state { State }
import ./water

// A move at the period's very end belongs to the next period, and mustn't change this one's
// balance, so sections are where they were before it.
pub fn count(state: State, zone: ZoneId, period: Period) -> Size {
  claim result == facts.customer_count(state, zone, period.to)

  last_moment = period.to - 1us
  sections = state.sections_ever_in(zone).keys()
  var total = 0
  for done, section in sections {
    invariant total == water.meter_ids(state).count(id => {
      facts.is_customer(state, id, zone, period.to)
        and facts.served_section(state, id, period.to) is some(served)
        and sections[..done].has(served)
    })

    if state.history(section, last_moment, last_moment).zone_at(last_moment) == zone {
      total += count_on(state, section, period.to)
    }
  }

  total
}

fn count_on(state: State, section: SectionId, at: Moment) -> Size {
  claim result == water.meter_ids(state).count(id => facts.served_section(state, id, at) == section)

  ids = state.meters_on(section)
  proof facts.counts_all_served(state, section, at, ids)
  ids.count(id => {
    meter = state.meters.get(id) else panic("an index only lists stored meters")
    meter.measures is :customer(_) and meter.is_in_service_at(at)
  })
}
