// Amounts are counted in whole cents, so that they add up exactly.

pub type Cents = Int

pub const max_cost = 10_000_000_00

// What it cost to write a score down.
pub type Cost = Int where 1_00 <= it <= max_cost

// A payment or a refund, which can't be more than a whole score costs.
pub type Amount = Int where 0 <= it <= max_cost
