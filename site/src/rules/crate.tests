fn minutes(crate: Crate) -> List<Int> { crate.timetable(0, crate.count).map(time => time / 60) }

test "the wait doubles at a half, a quarter and an eighth of the crate" {
  expect minutes(Crate {}) == [0, 10, 20, 30, 40, 50, 70, 90, 110, 150, 190, 270]
  expect minutes(Crate { count: 3, first_wait: 15 }) == [0, 15, 45]
  expect minutes(Crate { count: 48, first_wait: 1 }).last() == 23 + 24 + 24 + 24 + 32 + 32
}

test "a timetable can begin partway through the crate" {
  expect Crate {}.timetable(100, 2) == [100, 100 + 80 * 60]
  expect Crate {}.timetable(100, 0).is_empty()
}
