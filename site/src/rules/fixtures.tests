import ./crate { Crate }
import ./measures { Depth, Milliliters }
import ./rating { Point, Rating }
import ./spare { Letter }
import ./storm { Storm }

// Each reading is its minute, its depth, and what its bottle holds if it has one.
pub fn storm_of(readings: [(Int, Depth, Milliliters?)], crate: Crate = Crate {}) -> Storm {
  var storm = Storm(crate)
  for (minute, depth, holds) in readings { storm.log(minute * 60, depth, holds) }
  storm
}

// Logs a bottle, and then a spare beside it.
pub fn log_pair(
  edit storm: Storm,
  minute: Int,
  depth: Depth,
  levels: (Milliliters, Milliliters),
  letter: Letter,
) {
  storm.log(minute * 60, depth, levels.0)
  storm.fill_spare(letter, levels.1)
}

// The flow is twice the depth, which is easy to follow by hand.
pub fn doubling_rating() -> Rating {
  var rating = Rating()
  rating.put(Point { depth: 0, flow: 0 })
  rating.put(Point { depth: 300, flow: 600 })
  rating
}
