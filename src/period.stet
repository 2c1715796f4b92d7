// A stretch of time that includes its start and not its end. So a move at the very end of a period
// belongs to the next one.
pub data Period { from: Moment, to: Moment } where from < to

pub spec fn Period.has(self, at: Moment) -> Bool { @from <= at < @to }

// Whether the spans are in order, and don't overlap or even touch.
pub spec fn are_apart(spans: [Period]) -> Bool {
  every j in 0..spans.size {
    every i in 0..j { spans[i].to < spans[j].from }
  }
}

// There's only one way to list some moments as spans that are apart.
pub proof fn same_moments_same_spans(ours: [Period], theirs: [Period]) {
  require are_apart(ours), are_apart(theirs)
  require every at: Moment {
    ours.any(span => span.has(at)) == theirs.any(span => span.has(at))
  }

  decreases ours.size

  claim ours == theirs

  if ours.first() is some(one) { prove theirs.any(span => span.has(one.from)) }
  if theirs.first() is some(other) { prove ours.any(span => span.has(other.from)) }
  if ours.first() is some(one) and theirs.first() is some(other) {
    prove one.from == other.from
    prove not ours.any(span => span.has(one.to))
    prove not theirs.any(span => span.has(other.to))
    prove one.to == other.to
    prove every at: Moment {
      ours[1..].any(span => span.has(at)) == (at > one.to and ours.any(span => span.has(at)))
    }

    prove every at: Moment {
      theirs[1..].any(span => span.has(at)) == (at > one.to and theirs.any(span => span.has(at)))
    }

    same_moments_same_spans(ours[1..], theirs[1..])
  }
}

// A span starts or ends at a moment exactly when just one of it and the moment before is in a span.
pub proof fn ends_are_where_moments_change(spans: [Period], at: Moment) {
  require are_apart(spans)

  claim spans.any(span => span.from == at or span.to == at)
    == (spans.any(span => span.from < at <= span.to) != spans.any(span => span.has(at)))
}
