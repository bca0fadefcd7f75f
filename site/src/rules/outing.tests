import ./fixtures { doubling_rating, short_storm, storm_of }

// The pours are 50, 600 and 350 mL.
fn pouring() -> Outing {
  var storm = storm_of([(0, 5, 1000), (10, 20, 1000), (30, 17.5, 1000)])
  storm.end()
  var outing = Outing(notes: Notes { rating: doubling_rating(), wanted: 1000, storm })
  outing.begin_pouring()
  outing
}

fn Outing.step(self) -> Step { @round()?.next_step() else panic("there's a step to take") }
fn Outing.shown(self) -> Round { @round() else panic("the pouring has begun") }

fn Outing.levels(self) -> List<Int> {
  @notes.storm.readings.map(reading => Int(reading.bottle_holds()))
}

test "the notes are locked until the pouring is taken back" {
  var outing = pouring()
  expect outing.revise(notes => notes.wanted = 500) fails IsPouring {}
  outing.go_back(outing.shown())
  outing.revise(notes => notes.wanted = 500)
  expect outing.notes.wanted == 500
}

test "a step that's reported twice is taken once" {
  var outing = pouring()
  first = outing.step()
  outing.finish_step(first)
  outing.finish_step(first)
  expect outing.step().amount == 600
}

test "a shortage can be taken back" {
  var outing = pouring()
  outing.finish_step(outing.step())
  before = outing
  outing.report_shortage(outing.step(), Levels { bottle: 300 })
  expect outing.round()?.recipe.total == 500
  outing.go_back(outing.shown())
  expect outing == before
}

test "a shortage before anything is poured corrects the log" {
  var outing = pouring()
  outing.report_shortage(outing.step(), Levels { bottle: 20 })
  expect outing.round() is none and outing.levels() == [20, 1000, 1000]
}

test "a spilled jug takes every pour with it, including those before a shortage" {
  var outing = pouring()
  outing.finish_step(outing.step())
  outing.report_shortage(outing.step(), Levels { bottle: 300 })
  for _ in 0..3 { outing.finish_step(outing.step()) }
  outing.discard_jug(outing.shown())
  expect outing.levels() == [950, 0, 825]
}

test "a spill is remembered until the storm is cleared, or its last reading is removed" {
  var outing = pouring()
  outing.finish_step(outing.step())
  outing.discard_jug(outing.shown())
  outing.revise(notes => {
    notes.storm.resume(2400)
    notes.storm.log(2400, 5, 1000)
    for minute in [40, 30, 10] { notes.storm.remove(60 * minute) }
  })

  expect outing.notes.storm.had_spill
  if each(true, false) {
    outing.clear_storm(copy outing)
  } else {
    outing.revise(notes => notes.storm.remove(0))
  }

  expect not outing.notes.storm.had_spill
}

test "a saved outing isn't used if it would pour more than the log has" {
  saved = json.encode(pouring())
  expect json.try_decode<Outing>(saved) == pouring()
  expect json.try_decode<Outing>(saved.replace(`"holds":1000,"wait"`, `"holds":500,"wait"`)) is none
}

// Bottle 1 has been poured, and the step is 750 mL from bottle 2 and 750 mL from its spare.
fn at_a_pair(marks: Marks = 1) -> Outing {
  var outing = Outing(notes: Notes { rating: doubling_rating(), marks, storm: short_storm() })
  outing.begin_pouring()
  outing.finish_step(outing.step())
  outing
}

fn both(levels: Levels) -> (Int, Int) { (levels.bottle, levels.spare) }

fn Outing.pairs(self) -> List<(Int, Int)> {
  @notes.storm.readings.filter_map(reading => reading.bottle.map(it => both(it.levels())))
}

test "after a spill, a bottle and its spare each hold what was left in it" {
  var outing = at_a_pair()
  expect both(outing.step().split()) == (750, 750)
  outing.finish_step(outing.step())
  outing.discard_jug(outing.shown())
  expect outing.pairs() == [(875, 0), (0, 250), (1000, 1000)]
  expect outing.notes.plan().recipe.pours == [21, 250, 229]
}

test "a short pair shrinks the mixture by its sum, and a spare that's used up is free" {
  var outing = at_a_pair()
  outing.report_shortage(outing.step(), Levels { bottle: 200, spare: 1000 })
  steps = outing.shown().steps()[1..].map(step => both(step.split()))
  expect outing.shown().recipe.total == 2400 and steps == [(100, 0), (200, 1000), (1000, 100)]
  for _ in 0..3 { outing.finish_step(outing.step()) }
  outing.discard_jug(outing.shown())
  expect outing.pairs() == [(875, 0), (0, 0), (0, 900)]
  expect outing.notes.storm.readings.map(reading => reading.letter()) == [none, none, none, 0]
}

test "a pair that still holds its pour changes just the split, and each report can be taken back" {
  var outing = at_a_pair(), history = List<Outing>()
  for (bottle, spare, split) in [(600, 1000, (600, 900)), (800, 700, (800, 700))] {
    history.push(outing)
    outing.report_shortage(outing.step(), Levels { bottle, spare })
    expect outing.shown().recipe.total == 3000 and both(outing.step().split()) == split
  }

  history.push(outing)
  outing.finish_step(outing.step())
  for before in reverse history {
    outing.go_back(outing.shown())
    expect outing == before
  }
}

test "a report is ignored if it's overfull or tells nothing new, and so is a step with an old split" {
  var outing = at_a_pair()
  stale = outing.step()
  outing.report_shortage(stale, Levels { bottle: 600, spare: 1000 })
  before = outing
  outing.finish_step(stale)
  outing.report_shortage(outing.step(), Levels { bottle: each(600, 1001), spare: 1000 })
  outing.report_shortage(outing.step(), Levels { bottle: 0, spare: 1001 })
  expect outing == before
}

test "a pair's measured levels outlast a later shortage, and a spill" {
  var outing = at_a_pair()
  outing.report_shortage(outing.step(), Levels { bottle: 600, spare: 1000 })
  outing.finish_step(outing.step())
  outing.report_shortage(outing.step(), Levels { bottle: 900, spare: 0 })
  outing.discard_jug(outing.shown())
  expect outing.pairs() == [(875, 0), (0, 100), (900, 0)]
}

test "a pair that's short before anything is poured corrects both of its levels in the log" {
  var outing = Outing(notes: at_a_pair().notes)
  outing.revise(notes => notes.storm.change_bottle(1, bottle => bottle.is_left_out = true))
  outing.begin_pouring()
  outing.report_shortage(outing.step(), Levels { bottle: 800, spare: 100 })
  expect outing.round() is none and outing.pairs() == [(1000, 0), (800, 100), (1000, 1000)]
}

// Bottle 3's exact share is 1,031.25 mL.
test "a pair that has just its rounded pour isn't short" {
  var outing =
    Outing(notes: Notes { rating: doubling_rating(), wanted: 2250, storm: short_storm() })
  outing.begin_pouring()
  for _ in 0..2 { outing.finish_step(outing.step()) }
  outing.report_shortage(outing.step(), Levels { bottle: 500, spare: 531 })
  expect outing.shown().recipe.total == 2250 and both(outing.step().split()) == (500, 531)
}

test "each of a pair gives whole marks, and the rest outlasts a spill only if either has a mark" {
  (spare, left) = each((909, (0, 0)), (910, (7, 10)))
  var outing = at_a_pair(marks: 10)
  outing.report_shortage(outing.step(), Levels { bottle: 607, spare })
  expect outing.shown().recipe.total == 3000 and both(outing.step().split()) == (600, 900)
  outing.finish_step(outing.step())
  outing.discard_jug(outing.shown())
  expect outing.pairs() == [(870, 0), left, (1000, 1000)]
}

test "a half-poured pair leaves its bottle less its amount, and its spare as it was found" {
  (bottle, spare, left) = each((750, 300, (0, 300)), (755, 9, (0, 0)), (999, 10, (9, 10)))
  var outing = at_a_pair(marks: 10)
  outing.report_shortage(outing.step(), Levels { bottle, spare: 1000 })
  outing.discard_half_pour(outing.shown(), spare)
  expect outing.pairs() == [(870, 0), left, (1000, 1000)] and outing.notes.storm.had_spill
}

test "a half-poured pair is ignored if its spare is overfull, or another tab has moved on" {
  var outing = at_a_pair()
  (before, seen) = (outing, outing.shown())
  outing.discard_half_pour(seen, 1001)
  expect outing == before
  outing.finish_step(outing.step())
  moved_on = outing
  outing.discard_half_pour(seen, 300)
  expect outing == moved_on
}

test "a pair can be short in whole marks though it's found with more than was logged" {
  var outing = Outing(notes: at_a_pair(marks: 10).notes)
  outing.revise(notes => notes.storm.set_levels(2, Levels { bottle: 750, spare: 750 }, none))
  outing.begin_pouring()
  outing.finish_step(outing.step())
  outing.report_shortage(outing.step(), Levels { bottle: 759, spare: 749 })
  expect outing.shown().recipe.total == 2980
  expect json.try_decode<Outing>(json.encode(outing)) == outing
  outing.finish_step(outing.step())
  expect both(outing.step().split()) == (750, 740)
}

test "less than a mark isn't kept midway, since that would leave no mixture" {
  var outing = at_a_pair(marks: 10)
  (before, found) = (outing, Levels { bottle: 9, spare: 9 })
  outing.report_shortage(outing.step(), found)
  expect outing == before and outing.shown().larger_without(found)?.recipe.total == 1500
  outing.report_shortage(outing.step(), Levels { bottle: 10 })
  expect outing.shown().recipe.total == 20
}

test "a saved pouring isn't used if its marks aren't the ones that were chosen" {
  saved = json.encode(at_a_pair(marks: 10))
  expect json.try_decode<Outing>(saved) == at_a_pair(marks: 10)
  expect json.try_decode<Outing>(saved.replace(`"marks":10,"storm"`, `"marks":5,"storm"`)) is none
}
