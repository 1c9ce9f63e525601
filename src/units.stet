// The numbers of a site file, as integers (R1), with the ranges that the spec gives them.

pub type Area = Int where 0 <= it <= 1_000_000          // tenths of a square metre
pub type Level = Int where -500_000 <= it <= 9_000_000  // millimetres
pub type Weight = Int where 0 <= it <= 100_000          // hundredths
pub type Run = Int where 1 <= it <= 1_000_000           // millimetres
pub type Slope = Int where -10_000 <= it <= 10_000      // hundredths of a percent
pub type Height = Int where 0 <= it <= 50_000           // millimetres
pub type Length = Int where 0 <= it <= 100_000          // centimetres
pub type Rate = Int where 0 <= it <= 1_000_000          // hundredths
pub type Fee = Int where 0 <= it <= 100_000_000         // hundredths
