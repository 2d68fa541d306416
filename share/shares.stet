// How a score's cost is shared among companies of different sizes.

// A company's size. One with twice the weight bears twice as much of a score's cost.
pub type Weight = Int where 1 <= it <= 1_000, "Choose a weight from 1 to 1,000."
