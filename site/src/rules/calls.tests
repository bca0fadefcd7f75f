import ./crate { Crate }
import ./fixtures { storm_of }

test "the first bottle is called at once" {
  expect next_call(storm_of([]), 77) == Call { errand: :bottle(1), due: 77 }
  expect next_call(storm_of([(1, 0, none)]), 77) == Call { errand: :bottle(1), due: 77 }
}

test "someone who answers every call gets the timetable, with depths in the long waits" {
  var storm = storm_of([]), now = 0, bottles = List<Int>(), depths = List<Int>()
  while now < 300 * 60 {
    call = next_call(storm, now)
    now = call.due
    if call.errand is :depth { depths.push(now / 60) } else { bottles.push(now / 60) }
    storm.log(now, 5, if call.errand is :depth { none } else { 1000 })
  }

  expect bottles == [0, 10, 20, 30, 40, 50, 70, 90, 110, 150, 190, 270]
  expect depths == [130, 170, 210, 230, 250, 290, 310]
}

test "missed calls use no bottles, and the wait starts again from the next one" {
  var storm = storm_of([(0, 5, 1000)])
  expect calls_missed_by(storm, 20 * 60 - 1) == 0 and calls_missed_by(storm, 20 * 60) == 1
  expect calls_missed_by(storm, 43 * 60) == 3
  expect next_call(storm, 43 * 60) == Call { errand: :bottle(2), due: 10 * 60 }
  storm.log(43 * 60, 5, 1000)
  expect next_call(storm, 43 * 60) == Call { errand: :bottle(3), due: 53 * 60 }
}

test "no call is missed before the first bottle, or after the last" {
  used_up = storm_of([(0, 5, 1000), (1, 5, 1000), (2, 5, 1000)], crate: Crate { count: 3 })
  expect calls_missed_by(each(storm_of([(0, 5, none)]), used_up), 100_000) == 0
}

test "a skipped bottle is called again after the shortest wait" {
  var storm = storm_of([(0, 5, 1000), (10, 5, 1000)], crate: Crate { count: 3 })
  storm.postpone(31 * 60)
  expect forecast(storm, 31 * 60) == [41 * 60]
  expect next_call(storm, 31 * 60) == Call { errand: :bottle(3), due: 41 * 60 }
}

test "an extra depth doesn't delay the bottle" {
  expect next_call(storm_of([(0, 5, 1000), (9, 5, none)]), 9 * 60).due == 10 * 60
}

test "the forecast slides while a bottle is late" {
  storm = storm_of([(0, 5, 1000)], crate: Crate { count: 3 })
  expect forecast(storm, 60) == [10 * 60, 30 * 60]
  expect forecast(storm, 14 * 60) == [14 * 60, 34 * 60]
}
