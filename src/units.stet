// The ranges of the numbers that people enter.

pub type Centimeters = Int where 1 <= it <= 100_000
pub type Months = Int where 1 <= it <= 1200
