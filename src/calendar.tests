// The one calendar that every test counts in. Day 0 and hour 0 begin at 2024-01-01T00:00:00Z.
import ./period { Period }

pub fn on_day(n: Int) -> Moment { Moment.from_seconds(1_704_067_200) + 24h * n }
pub fn hour(n: Int) -> Moment { on_day(0) + 1h * n }
pub fn hours(from: Int, to: Int) -> Period { Period { from: hour(from), to: hour(to) } }
