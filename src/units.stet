// The ranges of the numbers and dates that people enter.
import time { Date }

pub type Centimeters = Int where 1 <= it <= 100_000
pub type Months = Int where 1 <= it <= 1200
pub type Quantity = Int where 1 <= it <= 1_000_000

// The upper limit leaves room for the longest warranty.
pub type PlantingDate = Date where 1900 <= it.year <= 2999, "must be in the years 1900 to 2999"
