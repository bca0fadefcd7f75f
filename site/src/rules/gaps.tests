import ./crate { Crate }
import ./fixtures { storm_of }

fn minutes(storm: Storm) -> List<(Int, Int)> {
  long_gaps(storm).map(gap => (gap.from / 60, gap.to / 60))
}

test "a gap is long by the crate as it now stands, with or without a bottle at each end" {
  var storm = storm_of([(0, 5, 1000), (60, 5, none), (121, 5, none), (300, 5, 1000)])
  expect minutes(storm) == [(60, 121), (121, 300)]
  storm.change_crate(Crate { first_wait: 11 }, 0)
  expect minutes(storm) == [(121, 300)]
}

test "a depth is warned of just when logging it makes a long gap" {
  (seconds, is_warned) = each((1, false), (3600, false), (3601, true))
  var storm = storm_of([(0, 5, 1000)])
  expect would_make_long_gap(storm, seconds) == is_warned
  storm.log(seconds, 0, none)
  expect long_gaps(storm).is_empty() != is_warned
}

expect long_gaps(storm_of([])).is_empty() and not would_make_long_gap(storm_of([]), 100_000)
