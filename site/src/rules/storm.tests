import ./fixtures { log_pair, storm_of }

test "a depth on its own uses no bottle" {
  storm = storm_of([(0, 5, 1000), (5, 6, none), (10, 7, 400)])
  expect storm.bottles_used() == 2 and storm.bottles_left() == 10
}

test "the log refuses what can't have happened" {
  var storm = storm_of([(0, 5, 1000), (10, 5, 1000)], crate: Crate { count: 3 })
  expect storm.log(600, 5, 1000) fails Refusal.out_of_order
  expect storm.log(601, 5, 1001) fails Refusal.overfilled
  storm.log(601, 5, 1000)
  expect storm.log(602, 5, 1000) fails Refusal.no_bottle_left
  storm.end()
  expect storm.log(602, 5, none) fails Refusal.has_ended
  storm.resume(602)
  storm.log(602, 5, none)
  expect storm.readings.size == 4
}

test "a corrected reading stays between its neighbors" {
  var storm = storm_of([(0, 5, 1000), (5, 6, none), (10, 7, 1000)])
  (first, second) = (copy storm.readings[0], copy storm.readings[1])
  expect storm.correct(second, Reading { time: 0, depth: 6 }) fails Refusal.out_of_order
  expect storm.correct(second, Reading { time: 600, depth: 6 }) fails Refusal.out_of_order
  expect storm.correct(first, Reading { time: 0, depth: 6 }) fails Refusal.would_renumber
  storm.correct(second, Reading { time: 420, depth: 9 })
  expect storm == storm_of([(0, 5, 1000), (7, 9, none), (10, 7, 1000)])
}

test "a correction can't overfill a bottle, or change a reading that has gone" {
  var storm = storm_of([(0, 5, 1000)])
  expect storm.change_bottle(1, bottle => bottle.holds = 1001) fails Refusal.overfilled
  expect storm.change_bottle(2, bottle => bottle.holds = 5) fails Refusal.no_such_reading
  gone = Reading { time: 60, depth: 5 }
  expect storm.correct(gone, Reading { time: 60, depth: 6 }) fails Refusal.no_such_reading
}

test "removing an ended storm's only reading lets it begin again" {
  var storm = storm_of([(0, 5, 1000)])
  storm.end()
  storm.remove(0)
  expect storm == storm_of([])
}

test "only the latest bottle can be removed, so that the others keep their numbers" {
  var storm = storm_of([(0, 5, 1000), (5, 6, none), (10, 7, 1000), (15, 7, none)])
  expect storm.remove(0) fails Refusal.would_renumber
  storm.remove(300)
  storm.remove(600)
  expect storm == storm_of([(0, 5, 1000), (15, 7, none)])
}

test "a bottle is found by its number" {
  var storm = storm_of([(0, 5, 1000), (5, 6, none), (10, 7, 1000)])
  storm.change_bottle(2, bottle => bottle.holds = 250)
  expect storm.readings.map(reading => reading.bottle_holds()) == [1000, 0, 250]
}

test "the crate can change, so long as the log fits it" {
  var storm = storm_of([(0, 5, 500), (1, 5, 500), (2, 5, 500), (3, 5, 500)])
  expect storm.change_crate(Crate { count: 3 }, 600) fails Refusal.crate_too_small
  expect storm.change_crate(Crate { size: 499 }, 600) fails Refusal.crate_too_small
  storm.change_crate(Crate { count: 4, size: 500 }, 600)
  expect storm.bottles_left() == 0
}

// Bottle 1 has 600 mL in spare A, and bottle 2 has 800 mL in B.
fn with_two_pairs() -> Storm {
  var storm = Storm(Crate { spares: 2 })
  log_pair(edit storm, 0, 5, (500, 600), 0)
  log_pair(edit storm, 10, 5, (500, 800), 1)
  storm
}

fn Storm.letters(self) -> List<Letter?> { @readings.map(reading => reading.letter()) }

test "a spare leaves its old bottle only when it's logged, and is free if that's as empty" {
  var storm = with_two_pairs()
  storm.log(1200, 5, 500)
  expect storm.fill_spare(0, 1001) fails Refusal.overfilled
  expect storm.letters() == [0, 1, none]
  storm.fill_spare(1, 0)
  expect storm.letters() == [0, none, none]
  storm.fill_spare(0, 1000)
  expect storm.letters() == [none, none, 0]
}

test "a correction can't overfill a spare or take another's, and removing a bottle frees its own" {
  var storm = with_two_pairs()
  expect storm.change_bottle(1, it => it.spare = Spare {
    letter: 0,
    holds: 1001,
  }) fails Refusal.overfilled

  expect storm.change_bottle(1, it => it.spare = Spare {
    letter: 1,
    holds: 5,
  }) fails Refusal.would_renumber

  storm.remove(600)
  expect storm.letters() == [0]
}

test "the crate can't lose a filled spare, even if an earlier one is empty, or overfill one" {
  var storm = with_two_pairs()
  storm.change_bottle(1, it => it.spare = none)
  expect storm.change_crate(Crate { spares: 1 }, 600) fails Refusal.would_lose_spare
  expect storm.change_crate(Crate { spares: 2, size: 799 }, 600) fails Refusal.would_lose_spare
  storm.change_crate(Crate { spares: 6, size: 800 }, 600)
  expect storm.letters() == [none, 1]
}

test "a saved storm isn't used if two bottles have one spare" {
  saved = json.encode(with_two_pairs())
  expect json.try_decode<Storm>(saved) == with_two_pairs()
  expect json.try_decode<Storm>(saved.replace(`"letter":1`, `"letter":0`)) is none
}
