// The quantities that the other modules count in.

pub type Money = Decimal(2)
pub type Amount = Money where it >= 0, "can't be negative"
pub type Meters = Decimal(2)
pub type Percent = Int where 0 <= it <= 100

// What work on some ground costs, as a percentage of the same work on ordinary ground.
pub type GroundPercent = Int where it >= 1

pub const ordinary_ground = 100
