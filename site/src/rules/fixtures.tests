import ./crate { Crate }
import ./measures { Depth, Milliliters }
import ./rating { Point, Rating }
import ./spare { Letter }
import ./storm { Storm }

// Each reading is its minute, its depth, and what its bottle holds if it has one.
pub fn storm_of(readings: [(Int, Depth, Milliliters?)], crate: Crate = Crate {}) -> Storm {
  var storm = Storm(crate)
  for (minute, depth, holds) in readings { storm.log(minute * 60, depth, holds) }
  storm
}

// Logs a bottle, and then a spare beside it.
pub fn log_pair(
  edit storm: Storm,
  minute: Int,
  depth: Depth,
  levels: (Milliliters, Milliliters),
  letter: Letter,
) {
  storm.log(minute * 60, depth, levels.0)
  storm.fill_spare(letter, levels.1)
}

// Of 3,000 mL, bottle 1 gives 125, bottle 2 and spare B give 1,500, and bottle 3 and A give 1,375.
pub fn short_storm() -> Storm {
  var storm = storm_of([(0, 5, 1000)], crate: Crate { spares: 2 })
  log_pair(edit storm, 10, 20, (750, 1000), 1)
  storm.log(20 * 60, 10, none)
  log_pair(edit storm, 40, 22.5, (1000, 1000), 0)
  storm.end()
  storm
}

// The flow is twice the depth, which is easy to follow by hand.
pub fn doubling_rating() -> Rating {
  var rating = Rating()
  rating.put(Point { depth: 0, flow: 0 })
  rating.put(Point { depth: 300, flow: 600 })
  rating
}
