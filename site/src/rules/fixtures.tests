import ./crate { Crate }
import ./measures { Depth, Milliliters }
import ./storm { Storm }

// Each reading is its minute, its depth, and what its bottle holds if it has one.
pub fn storm_of(readings: [(Int, Depth, Milliliters?)], crate: Crate = Crate {}) -> Storm {
  var storm = Storm(crate)
  for (minute, depth, holds) in readings { storm.log(minute * 60, depth, holds) }
  storm
}
