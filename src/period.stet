// A stretch of time that includes its start and not its end. So a move at the very end of a period
// belongs to the next one.
pub data Period { from: Moment, to: Moment } where from < to

pub spec fn Period.has(self, at: Moment) -> Bool { @from <= at < @to }
