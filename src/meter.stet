// What a meter measures, and when it's in service. A meter belongs to sections and not to zones, so
// it follows them through every valve move.
import json { Json }
import ./ids { SectionId }
import ./period { Period }

pub data Inlet { into: SectionId }
pub data Outlet { from: SectionId }

pub data Link { from: SectionId, into: SectionId }
  where from != into, "must join two different sections"

// A meter counts one way, so a pipe that flows both ways has two.
pub type Pipe =
  | supply(Inlet)  // from a works, a reservoir or another utility
  | customer(Outlet)
  | export(Outlet)  // out of the network, as to another utility
  | link(Link)

pub Pipe is Json { tag = :member("kind") }

pub fn Pipe.sections(self) -> List<SectionId> {
  match self {
    :supply(inlet) => [inlet.into]
    :customer(outlet) | :export(outlet) => [outlet.from]
    :link(link) => [link.from, link.into]
  }
}

// Without `installed_at` a meter has always been there, and without `removed_at` it still is.
pub data Meter is Json { measures: Pipe, installed_at: Moment?, removed_at: Moment? }
  where is_in_order(installed_at, removed_at), "can't be removed before it's installed"

// A meter can be read as it's installed, and as it's removed.
pub fn Meter.can_be_read_at(self, at: Moment) -> Bool {
  claim result == ((@installed_at else at) <= at <= (@removed_at else at))

  is_in_order(@installed_at, at) and is_in_order(at, @removed_at)
}

// A meter is in service from the moment that it's installed, and not at the one that it's removed.
pub fn Meter.is_in_service_at(self, at: Moment) -> Bool {
  @can_be_read_at(at) and @removed_at != at
}

// Returns the part of a period for which the meter was in service, if any.
pub fn Meter.service_during(self, period: Period) -> Period? {
  claim every at: Moment {
    (result is some(part) and part.has(at))
      == (period.has(at)
        and not (@installed_at is some(start) and at < start)
        and not (@removed_at is some(end) and at >= end))
  }

  from = max(period.from, @installed_at else period.from)
  to = min(period.to, @removed_at else period.to)
  if from < to { Period { from, to } } else { none }
}

pub fn is_in_order(first: Moment?, second: Moment?) -> Bool {
  not (first is some(earlier) and second is some(later) and later < earlier)
}
