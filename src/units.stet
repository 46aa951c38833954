// The ranges of the numbers that people enter.

pub type Centimeters = Int where 1 <= it <= 100_000
pub type Months = Int where 1 <= it <= 1200
pub type Quantity = Int where 1 <= it <= 1_000_000
