// How a score's cost is shared among companies of different sizes.
import ./money { Cents, Cost }

// A company's size. One with twice the weight bears twice as much of a score's cost.
pub type Weight = Int where 1 <= it <= 1_000, "Choose a weight from 1 to 1,000."

// A company's part of a cost, rounded down to the cent. Any rounding that hands the odd cents to
// earlier companies could raise a part when another company joins, and rounding down never does.
pub fn fair_part(cost: Cost, weight: Weight, total_weight: Int) -> Cents {
  require total_weight >= weight
  claim result * total_weight <= cost * weight < (result + 1) * total_weight
  claim 0 <= result <= cost

  cost * weight / total_weight
}
