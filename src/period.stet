// A stretch of time that includes its start and not its end. So a move at the very end of a period
// belongs to the next one.
pub data Period { from: Moment, to: Moment } where from < to

pub spec fn Period.has(self, at: Moment) -> Bool { @from <= at < @to }

// Whether the spans are in order, and don't overlap or even touch.
pub spec fn are_apart(spans: [Period]) -> Bool {
  every j in 0..spans.size {
    every i in 0..j { spans[i].to < spans[j].from }
  }
}

// There's only one way to list some moments as spans that are apart.
pub proof fn same_moments_same_spans(ours: [Period], theirs: [Period]) {
  require are_apart(ours), are_apart(theirs)
  require every at: Moment {
    ours.any(span => span.has(at)) == theirs.any(span => span.has(at))
  }

  decreases ours.size

  claim ours == theirs

  if ours.first() is some(one) { prove theirs.any(span => span.has(one.from)) }
  if theirs.first() is some(other) { prove ours.any(span => span.has(other.from)) }
  if ours.first() is some(one) and theirs.first() is some(other) {
    prove not ours.any(span => span.has(one.to))
    prove not theirs.any(span => span.has(other.to))

    same_moments_same_spans(ours[1..], theirs[1..])
  }
}
