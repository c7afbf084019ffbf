// The numbers that callers send. Their ranges are far beyond a nursing station's, and keep an
// order's totals from overflowing.

// A count of single things, such as gloves or bags.
pub const max_units = 1_000_000
pub type Units = Int where 1 <= it <= max_units
pub type MonthlyUse = Int where 0 <= it <= max_units

// The cases in a crate. A supply only goes by sea in full ones.
pub type CrateSize = Int where 1 <= it <= 1000

// Flights are planned by the month, so what one brings has to last for a month.
pub type ShelfLife = Int where 31 <= it <= 3660

// The weeks of use that a supply should still have in hand when a month ends.
pub const max_reserve_weeks = 13
pub type ReserveWeeks = Int where 0 <= it <= max_reserve_weeks

pub type Litres = Decimal(2)
pub type CaseLitres = Litres where 0 < it <= 10_000
pub type Space = Litres where 0 <= it <= 1_000_000

pub type Money = Decimal(2)
pub type Freight = Money where 0 <= it <= 100_000
pub type FreightPaid = Money where 0 <= it <= 10_000_000
