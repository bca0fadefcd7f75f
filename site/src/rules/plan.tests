import ./crate { Crate }
import ./fixtures { doubling_rating, short_storm, storm_of }
import ./measures { Hundredths }

fn minutes(plan: Plan) -> List<(Int, Int)> {
  plan.periods.map(period => (period.from / 60, period.to / 60))
}

test "shares follow both the flow and the length of each period" {
  // That's 10 L/s for 5 minutes, 40 L/s for 15, and 35 L/s for 10.
  plan =
    Plan(storm_of([(0, 5, 1000), (10, 20, 1000), (30, 17.5, 1000)]), doubling_rating(), 1000, 1)
  expect minutes(plan) == [(0, 5), (5, 20), (20, 30)]
  expect plan.runoff() == 60_000 * 1000
  expect plan.recipe.pours == [50, 600, 350]
}

test "a lost bottle's neighbors share its period, and the flow that was read there" {
  plan = Plan(storm_of([(0, 5, 1000), (10, 20, 0), (30, 17.5, 1000)]), doubling_rating(), 1000, 1)
  expect minutes(plan) == [(0, 15), (15, 30)]
  expect plan.shares().map(share => (share.number, share.pour.bottle)) == [(1, 450), (3, 550)]
}

test "the outer bottles stand for the flow before the first and after the last" {
  storm = storm_of([(0, 5, none), (10, 5, 1000), (20, 5, 1000), (60, 5, none)])
  plan = Plan(storm, doubling_rating(), 1000, 1)
  expect minutes(plan) == [(0, 15), (15, 60)] and plan.recipe.pours == [250, 750]
}

test "a storm with no length, no flow or no bottle has no mixture" {
  storm = each(
    storm_of([]),
    storm_of([(0, 5, 1000)]),
    storm_of([(0, 0, 1000), (10, 0, 1000)]),
    storm_of([(0, 5, none), (10, 5, none)]),
  )
  expect Plan(storm, doubling_rating(), 1000, 1).recipe.total == 0
}

fn pours(storm: Storm) -> List<(Int, Int)> {
  shares = Plan(storm, doubling_rating(), 3000, 1).shares()
  shares.map(share => (Int(share.pour.bottle), Int(share.pour.spare)))
}

test "a bottle and its spare count as their sum, and are missing only as a pair" {
  var storm = short_storm()
  expect pours(storm) == [(125, 0), (750, 750), (1000, 375)]
  storm.change_bottle(2, bottle => bottle.holds = 0)
  expect pours(storm) == [(83, 0), (0, 1000), (917, 0)]
  storm.change_bottle(2, bottle => bottle.is_left_out = true)
  expect pours(storm) == [(1000, 0), (1000, 181)]
}

data Visit { minutes_later: u8, depth: u8, holds: u8? }

// Ties go to the later time, as they do between periods.
fn nearest(times: [Int], time: Int) -> Int {
  var best = 0
  for i, other in times {
    if (other - time).abs() <= (times[best] - time).abs() { best = i }
  }

  best
}

test "matches giving each half minute's water to the nearest bottle" (visits: List<Visit>) {
  var storm = Storm(Crate { count: 48 }), now = 0
  for visit in visits[..min(visits.size, 12)] {
    now += 60 * (1 + Int(visit.minutes_later) % 30)
    storm.log(now, Hundredths(visit.depth), visit.holds.map(holds => Int(holds)))
  }

  times = storm.readings.map(reading => Int(reading.time))
  filled =
    storm.readings.filter(reading => reading.bottle_holds() > 0).map(reading => Int(reading.time))
  if filled.is_empty() { return }
  var expected = List.filled(filled.size, 0)
  for time in times[0]..now by 30 {
    flow = 20 * storm.readings[nearest(times, time)].depth.units
    expected[nearest(filled, time)] += flow * 30
  }

  expect Plan(storm, doubling_rating(), 1000, 1).shares().map(share => Int(share.runoff))
    == expected
}
