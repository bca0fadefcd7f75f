import ./fixtures { doubling_rating, short_storm, storm_of }
import ./measures { Hundredths, Milliliters }

// The pours are 50, 600 and 350 mL.
fn pouring() -> Outing {
  var storm = storm_of([(0, 5, 1000), (10, 20, 1000), (30, 17.5, 1000)])
  storm.end()
  var outing = Outing(notes: Notes { rating: doubling_rating(), wanted: 1000, storm })
  outing.begin_pouring()
  outing
}

fn Outing.step(self) -> Step { @round()?.next_step() else panic("there's a step to take") }
fn Outing.shown(self) -> Round { @round() else panic("the pouring has begun") }
fn Outing.levels(self) -> List<Int> { @notes.storm.readings.map(reading => Int(reading.held())) }

test "the notes are locked until the pouring is taken back" {
  var outing = pouring()
  expect outing.revise(notes => notes.wanted = 500) fails IsPouring {}
  outing.go_back(outing.shown())
  outing.revise(notes => notes.wanted = 500)
  expect outing.notes.wanted == 500
}

test "a step that's reported twice is taken once" {
  var outing = pouring()
  first = outing.step()
  outing.finish_step(first)
  outing.finish_step(first)
  expect outing.step().amount == 600
}

test "a shortage can be taken back" {
  var outing = pouring()
  outing.finish_step(outing.step())
  before = outing
  outing.report_shortage(outing.step(), Levels { bottle: 300 })
  expect outing.round()?.recipe.total == 500
  outing.go_back(outing.shown())
  expect outing == before
}

test "a shortage before anything is poured corrects the log" {
  var outing = pouring()
  outing.report_shortage(outing.step(), Levels { bottle: 20 })
  expect outing.round() is none and outing.levels() == [20, 1000, 1000]
}

test "a spilled jug takes every pour with it, including those before a shortage" {
  var outing = pouring()
  outing.finish_step(outing.step())
  outing.report_shortage(outing.step(), Levels { bottle: 300 })
  for _ in 0..3 { outing.finish_step(outing.step()) }
  outing.discard_jug(outing.shown())
  expect outing.levels() == [950, 0, 825]
}

test "a spill is remembered until the storm is cleared, or its last reading is removed" {
  var outing = pouring()
  outing.finish_step(outing.step())
  outing.discard_jug(outing.shown())
  outing.revise(notes => {
    notes.storm.resume(2400)
    notes.storm.log(2400, 5, 1000)
    for minute in [40, 30, 10] { notes.storm.remove(60 * minute) }
  })

  expect outing.notes.storm.had_spill
  if each(true, false) {
    outing.clear_storm(copy outing)
  } else {
    outing.revise(notes => notes.storm.remove(0))
  }

  expect not outing.notes.storm.had_spill
}

test "a saved outing isn't used if it would pour more than the log has" {
  saved = json.encode(pouring())
  expect json.try_decode<Outing>(saved) == pouring()
  expect json.try_decode<Outing>(saved.replace(`"holds":1000,"wait"`, `"holds":500,"wait"`)) is none
}

// Bottle 1 has been poured, and the step is 750 mL from bottle 2 and 750 mL from its spare.
fn at_a_pair(marks: Marks = 1) -> Outing {
  var outing = Outing(notes: Notes { rating: doubling_rating(), marks, storm: short_storm() })
  outing.begin_pouring()
  outing.finish_step(outing.step())
  outing
}

fn both(levels: Levels) -> (Int, Int) { (levels.bottle, levels.spare) }

fn Outing.pairs(self) -> List<(Int, Int)> {
  @notes.storm.readings.filter_map(reading => reading.bottle.map(it => both(it.levels())))
}

test "after a spill, a bottle and its spare each hold what was left in it" {
  var outing = at_a_pair()
  expect both(outing.step().split()) == (750, 750)
  outing.finish_step(outing.step())
  outing.discard_jug(outing.shown())
  expect outing.pairs() == [(875, 0), (0, 250), (1000, 1000)]
  expect outing.notes.plan().recipe.pours == [21, 250, 229]
}

test "a short pair shrinks the mixture by its sum, and a spare that's used up is free" {
  var outing = at_a_pair()
  outing.report_shortage(outing.step(), Levels { bottle: 200, spare: 1000 })
  steps = outing.shown().steps()[1..].map(step => both(step.split()))
  expect outing.shown().recipe.total == 2400 and steps == [(100, 0), (200, 1000), (1000, 100)]
  for _ in 0..3 { outing.finish_step(outing.step()) }
  outing.discard_jug(outing.shown())
  expect outing.pairs() == [(875, 0), (0, 0), (0, 900)]
  expect outing.notes.storm.readings.map(reading => reading.letter()) == [none, none, none, 0]
}

test "a pair that still holds its pour changes just the split, and each report can be taken back" {
  var outing = at_a_pair(), history = List<Outing>()
  for (bottle, spare, split) in [(600, 1000, (600, 900)), (800, 700, (800, 700))] {
    history.push(outing)
    outing.report_shortage(outing.step(), Levels { bottle, spare })
    expect outing.shown().recipe.total == 3000 and both(outing.step().split()) == split
  }

  history.push(outing)
  outing.finish_step(outing.step())
  for before in reverse history {
    outing.go_back(outing.shown())
    expect outing == before
  }
}

test "a report is ignored if it's overfull or tells nothing new, and so is a step with an old split" {
  var outing = at_a_pair()
  stale = outing.step()
  outing.report_shortage(stale, Levels { bottle: 600, spare: 1000 })
  before = outing
  outing.finish_step(stale)
  outing.report_shortage(outing.step(), Levels { bottle: each(600, 1001), spare: 1000 })
  outing.report_shortage(outing.step(), Levels { bottle: 0, spare: 1001 })
  expect outing == before
}

test "a pair's measured levels outlast a later shortage, and a spill" {
  var outing = at_a_pair()
  outing.report_shortage(outing.step(), Levels { bottle: 600, spare: 1000 })
  outing.finish_step(outing.step())
  outing.report_shortage(outing.step(), Levels { bottle: 900, spare: 0 })
  outing.discard_jug(outing.shown())
  expect outing.pairs() == [(875, 0), (0, 100), (900, 0)]
}

test "a pair that's short before anything is poured corrects both of its levels in the log" {
  var outing = Outing(notes: at_a_pair().notes)
  outing.revise(notes => notes.storm.change_bottle(1, bottle => bottle.is_left_out = true))
  outing.begin_pouring()
  outing.report_shortage(outing.step(), Levels { bottle: 800, spare: 100 })
  expect outing.round() is none and outing.pairs() == [(1000, 0), (800, 100), (1000, 1000)]
}

// Bottle 3's exact share is 1,031.25 mL.
test "a pair that has just its rounded pour isn't short" {
  var outing =
    Outing(notes: Notes { rating: doubling_rating(), wanted: 2250, storm: short_storm() })
  outing.begin_pouring()
  for _ in 0..2 { outing.finish_step(outing.step()) }
  outing.report_shortage(outing.step(), Levels { bottle: 500, spare: 531 })
  expect outing.shown().recipe.total == 2250 and both(outing.step().split()) == (500, 531)
}

test "each of a pair gives whole marks, and the rest outlasts a spill only if either has a mark" {
  (spare, left) = each((909, (0, 0)), (910, (7, 10)))
  var outing = at_a_pair(marks: 10)
  outing.report_shortage(outing.step(), Levels { bottle: 607, spare })
  expect outing.shown().recipe.total == 3000 and both(outing.step().split()) == (600, 900)
  outing.finish_step(outing.step())
  outing.discard_jug(outing.shown())
  expect outing.pairs() == [(870, 0), left, (1000, 1000)]
}

test "a half-poured pair leaves its bottle less its amount, and its spare as it was found" {
  (bottle, spare, left) = each((750, 300, (0, 300)), (755, 9, (0, 0)), (999, 10, (9, 10)))
  var outing = at_a_pair(marks: 10)
  outing.report_shortage(outing.step(), Levels { bottle, spare: 1000 })
  outing.discard_jug(outing.shown(), in_spare: spare)
  expect outing.pairs() == [(870, 0), left, (1000, 1000)] and outing.notes.storm.had_spill
}

test "a half-poured pair is ignored if its spare is overfull, or another tab has moved on" {
  var outing = at_a_pair()
  (before, seen) = (outing, outing.shown())
  outing.discard_jug(seen, in_spare: 1001)
  expect outing == before
  outing.finish_step(outing.step())
  moved_on = outing
  outing.discard_jug(seen, in_spare: 300)
  expect outing == moved_on
}

test "a pair can be short in whole marks though it's found with more than was logged" {
  var outing = Outing(notes: at_a_pair(marks: 10).notes)
  outing.revise(notes => notes.storm.set_levels(2, Levels { bottle: 750, spare: 750 }, none))
  outing.begin_pouring()
  outing.finish_step(outing.step())
  outing.report_shortage(outing.step(), Levels { bottle: 759, spare: 749 })
  expect outing.shown().recipe.total == 2980
  expect json.try_decode<Outing>(json.encode(outing)) == outing
  outing.finish_step(outing.step())
  expect both(outing.step().split()) == (750, 740)
}

test "less than a mark isn't kept midway, since that would leave no mixture" {
  var outing = at_a_pair(marks: 10)
  (before, found) = (outing, Levels { bottle: 9, spare: 9 })
  outing.report_shortage(outing.step(), found)
  expect outing == before and outing.shown().larger_without(found)?.recipe.total == 1500
  outing.report_shortage(outing.step(), Levels { bottle: 10 })
  expect outing.shown().recipe.total == 20
}

test "a saved pouring isn't used if its marks aren't the ones that were chosen" {
  saved = json.encode(at_a_pair(marks: 10))
  expect json.try_decode<Outing>(saved) == at_a_pair(marks: 10)
  expect json.try_decode<Outing>(saved.replace(`"marks":10,"storm"`, `"marks":5,"storm"`)) is none
}

type Move = pour | find_short(u8) | discard | begin

test "real bottles never run dry, and the jug ends up at the stated size" (moves: List<Move>) {
  var outing = pouring(), bottles = [1000, 1000, 1000], jug = 0
  for move in moves + List.filled(8, Move.pour) {
    step = outing.round()?.next_step()
    match move {
      :pour => if step is some(next) {
        if next.source.vessel is :bottle(number) { bottles[number - 1] -= next.amount }
        jug += next.change()
        outing.finish_step(next)
      }
      :find_short(holds) => if step is some(next) and next.source.vessel is :bottle(number) {
        if holds < next.amount { bottles[number - 1] = holds }
        outing.report_shortage(next, Levels { bottle: holds })
      }
      :discard => {
        jug = 0
        if copy outing.round() is some(round) { outing.discard_jug(round) }
      }
      :begin => outing.begin_pouring()
    }

    expect bottles.all(left => left >= 0) and jug == (outing.round()?.in_jug() else 0)
    expect json.try_decode<Outing>(json.encode(outing)) == outing
  }

  expect jug == (outing.round()?.recipe.total else 0)
}

// The real water: what's left in each bottle, and how much of each is in the jug.
data Bench {
  bottles: List<Int>,
  jug: List<F64>,
  shortages: Int = 0,
  poured: List<Int> = [],
  found_empty: List<Int> = [],
}

fn Bench.new(bottles: [Int]) -> Bench { Bench { bottles, jug: List.filled(bottles.size, 0.0) } }

fn Bench.level(self) -> F64 { @jug.sum(part => part) }

fn Bench.pour(edit self, step: Step) {
  if step.source.vessel is :bottle(number) {
    @bottles[number - 1] -= step.amount
    @jug[number - 1] += F64(step.amount)
    @poured.push(number)
  } else {
    kept = F64(step.amount) / @level()
    for edit part in @jug { part *= kept }
  }
}

data Fill { depth: u8, holds: u8 }
type Fills = List<Fill> where 3 <= it.size <= 8
type Event = pour | pour_in_two_tabs | mistap | find_short(u8) | lack(u8) | spill_jug

test "the real jug ends up with each bottle's share" (
  fills: Fills,
  events: List<Event>,
  marks: Marks,
) {
  var storm = storm_of([])
  for i, fill in fills {
    storm.log(600 * i, Hundredths(fill.depth), 1000 - 3 * Int(fill.holds))
  }

  storm.end()
  var outing = Outing(notes: Notes { rating: doubling_rating(), wanted: 1000, marks, storm })
  var bench = Bench(outing.levels())
  for event in events + List.filled(9, Event.pour) {
    outing.begin_pouring()
    step = outing.round()?.next_step() else break
    play(edit outing, edit bench, step, event)
    expect bench.bottles.all(left => left >= 0)
    expect outing.round() is not none or outing.levels() == bench.bottles
    expect json.try_decode<Outing>(json.encode(outing)) == outing
  }

  total = F64(outing.round()?.recipe.total else 0)
  expect (bench.level() - total).abs() < 1e-6
  shares = outing.notes.plan().shares().filter(share => not bench.found_empty.has(share.number))
  whole = F64(max(1, shares.sum(share => share.runoff)))
  for share in shares {
    exact = total * F64(share.runoff) / whole
    expect (bench.jug[share.number - 1] - exact).abs() < F64(marks * (1 + bench.shortages))
  }
}

fn play(edit outing: Outing, edit bench: Bench, step: Step, event: Event) {
  match event {
    :pour | :pour_in_two_tabs => {
      bench.pour(step)
      outing.finish_step(step)
      if event is :pour_in_two_tabs {
        outing.finish_step(step)
        outing.report_shortage(step, Levels { bottle: 0 })
      }
    }
    :mistap => {
      outing.finish_step(step)
      outing.go_back(outing.shown())
    }
    :find_short(holds) => find_short(edit outing, edit bench, step, holds)
    :lack(amount) => find_short(edit outing, edit bench, step, max(0, step.amount - amount))
    :spill_jug => {
      for poured in bench.poured {
        if bench.bottles[poured - 1] < step.marks { bench.bottles[poured - 1] = 0 }
      }

      bench = Bench(bench.bottles)
      outing.discard_jug(outing.shown())
    }
  }
}

fn find_short(edit outing: Outing, edit bench: Bench, step: Step, holds: Milliliters) {
  outing.report_shortage(step, Levels { bottle: holds })
  :bottle(number) = step.source.vessel else return
  if holds >= step.amount { return }

  // With less than a mark, and some in the jug, she has to go without it.
  if 0 < holds < step.marks and bench.level() > 0.0 {
    find_short(edit outing, edit bench, step, 0)
    return
  }

  bench.bottles[number - 1] = holds
  bench.shortages += 1
  if holds == 0 { bench.found_empty.push(number) }
  if bench.level() == 0.0 { bench = Bench(bench.bottles) }
}

test "the largest crate can have every bottle short, and still be read back" {
  var storm = storm_of([], crate: Crate { count: 48, size: 10_000 })
  for i in 0..48 { storm.log(3600 * i, Hundredths(100 + i), 10_000) }
  storm.end()
  marks: Marks = each(1, 10)
  var outing = Outing(notes: Notes { rating: doubling_rating(), wanted: 100_000, marks, storm })
  var bench = Bench(outing.levels())
  outing.begin_pouring()
  while outing.round()?.next_step() is some(step) {
    is_unmeasured = step.source.vessel.number() == bench.shortages + 2
    play(edit outing, edit bench, step, if is_unmeasured { :lack(1) } else { :pour })
  }

  expect bench.shortages == 47
  expect bench.level().round() == F64(outing.round()?.recipe.total else 0)
  expect json.try_decode<Outing>(json.encode(outing)) == outing
}

// The real water in a bottle and its spare, either of which may lose some or be underestimated.
data PairFill { depth: u8, holds: u8, in_spare: u8? }
type PairFills = List<PairFill> where 3 <= it.size <= 6

type PairEvent =
  | pour
  | measure(bottle: u8, spare: u8)
  | measure_by_mistake(u8)
  | spill_jug
  | half_pour(spare: u8)

// A spilled jug uses up each of its bottles that has no whole mark left in it or its spare.
fn use_up(edit water: List<(Int, Int)>, in_jug: [Int], marks: Marks) {
  for number in in_jug {
    if max(water[number - 1].0, water[number - 1].1) < marks { water[number - 1] = (0, 0) }
  }
}

test "no real bottle or spare runs dry, and the page has what's in each and in the jug" (
  fills: PairFills,
  events: List<PairEvent>,
  marks: Marks,
) {
  set_time_limit(120s)
  var outing = small_pairs(fills, marks)
  var water = outing.pairs(), jug = 0, in_jug = List<Int>()
  for event in events + List.filled(8, PairEvent.pour) {
    outing.begin_pouring()
    step = outing.round()?.next_step() else break
    number = step.source.vessel.number()
    match event {
      :pour => {
        outing.finish_step(step)
        jug += step.change()
        expect jug % marks == 0
        if number is some(poured) {
          (had, split) = (water[poured - 1], step.split())
          expect split.bottle % marks == 0 and (split.spare == 0 or had.0 - split.bottle < marks)
          water[poured - 1] = (had.0 - split.bottle, had.1 - split.spare)
          in_jug.push(poured)
        }
      }
      :measure(bottle, spare) => if number is some(measured) {
        is_pair = step.source.spare is not none
        var found = Levels { bottle, spare: if is_pair { spare } else { 0 } }

        // With less than a mark, and some in the jug, she has to go without it.
        if jug > 0 and max(found.bottle, found.spare) < marks { found = Levels { bottle: 0 } }
        if is_pair or bottle < step.amount { water[measured - 1] = both(found) }
        outing.report_shortage(step, found)
      }
      :measure_by_mistake(bottle) => if jug > 0 {
        before = outing
        outing.report_shortage(step, Levels { bottle })
        if outing != before { outing.go_back(outing.shown()) }
        expect outing == before
      }
      :half_pour(spare) => if number is some(poured) and jug > 0 {
        split = step.split()
        if split.bottle == 0 or split.spare == 0 { continue }
        water[poured - 1] = (water[poured - 1].0 - split.bottle, spare)
        in_jug.push(poured)
        jug = 0
        use_up(edit water, in_jug, marks)
        outing.discard_jug(outing.shown(), in_spare: spare)
      }
      :spill_jug => {
        jug = 0
        use_up(edit water, in_jug, marks)
        outing.discard_jug(outing.shown())
      }
    }

    if outing.round() is none { in_jug.clear() }
    expect jug == (outing.round()?.in_jug() else 0)
    expect water.all(((bottle, spare)) => bottle >= 0 and spare >= 0)
    expect outing.round() is not none or outing.pairs() == water
    expect json.try_decode<Outing>(json.encode(outing)) == outing
  }

  expect jug == (outing.round()?.recipe.total else 0)
}

// The bottles are small, so that a pour often leaves just a few milliliters.
fn small_pairs(fills: [PairFill], marks: Marks) -> Outing {
  var storm = Storm(Crate { size: 255, spares: 6 })
  for i, fill in fills {
    storm.log(600 * i, Hundredths(fill.depth), max(1, fill.holds))
    if fill.in_spare is some(holds) { storm.fill_spare(i, holds) }
  }

  storm.end()
  Outing(notes: Notes { rating: doubling_rating(), wanted: 900, marks, storm })
}

test "no bottle that was poured into a spilled jug stops the next mixture" (
  fills: PairFills,
  pours_before_spills: List<u8>,
  marks: Marks,
) {
  var outing = small_pairs(fills.map(it => PairFill { ..it, holds: max(it.holds, 10) }), marks)
  for pours in pours_before_spills {
    outing.begin_pouring()
    if outing.round() is none { break }
    for _ in 0..=pours {
      if outing.round()?.next_step() is some(step) { outing.finish_step(step) }
    }

    outing.discard_jug(outing.shown())
    recipe = outing.notes.plan().recipe
    expect recipe.total > 0 or recipe.runoff() == 0

    // She left none out, and none was lost.
    for bottle in outing.notes.storm.readings.filter_map(reading => reading.bottle) {
      (holds, in_spare) = both(bottle.levels())
      expect (bottle.loss == :used_up) == (holds < marks and in_spare < marks)
    }
  }
}
