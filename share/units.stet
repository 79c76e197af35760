// The mill's measures. They're exact decimals, so nothing is lost in a sum.

pub type Meters = Decimal(2)
pub type Lira = Decimal(2)
pub type PointsPerMeter = Decimal(2)

// The planner's work grows with the square of a roll's length, so that has a limit.
pub type Length = Meters where 0 < it <= 1_000, "Enter a length above 0 and up to 1,000 m."

// How far something is from the start of its roll.
pub type Position = Meters where 0 <= it <= 1_000, "Enter a position from 0 to 1,000 m."
