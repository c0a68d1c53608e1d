// The quantities in a plan. All are exact. Their ranges are far beyond any vineyard's, and are only
// there to keep sums and products from overflowing.

pub const max_flow = 1_000_000_000
pub const max_total_flow = 1_000_000_000_000
pub const max_liters = 1_000_000_000_000
pub const max_weeks = 1_000_000

pub type Flow = Int where 0 <= it <= max_flow             // in liters per hour
pub type TotalFlow = Int where 0 <= it <= max_total_flow  // of all the blocks, or all the refills
pub type Liters = Int where 0 <= it <= max_liters
pub type Weeks = Int where 1 <= it <= max_weeks

// Pressures are in meters too, as the height of water that they would hold up.
pub type Meters = Decimal(3)
pub type Distance = Meters where 0 <= it <= 100_000
pub type Elevation = Meters where -100_000 <= it <= 100_000

// This limit is a real one: air pressure holds up about 10 m of water.
pub type Suction = Meters where 0 <= it <= 10
