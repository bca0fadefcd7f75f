// Plays the pouring beside a model of the real water, which knows only what she does with it.
import json
import ./crate { Crate }
import ./fixtures { doubling_rating, storm_of }
import ./marks { Marks }
import ./measures { Hundredths, Milliliters }
import ./outing { Notes, Outing }
import ./round { Round }
import ./spare { Levels }
import ./step { Step }
import ./storm { Storm }

// `pairs` has what's in each bottle and its spare, and `parts` how much of each is in the jug. The
// fields after `parts` are about the mixture that's being made.
data Bench {
  pairs: List<(Int, Int)>,
  parts: List<F64>,
  jug: Int = 0,
  poured: List<Int> = [],
  found_empty: List<Int> = [],
  shortages: Int = 0,
}

fn Bench.new(pairs: [(Int, Int)]) -> Bench { Bench { pairs, parts: List.filled(pairs.size, 0.0) } }

fn Bench.pour(edit self, step: Step) {
  @jug += step.change()
  if step.source.vessel is :bottle(number) {
    ((bottle, spare), split) = (@pairs[number - 1], step.split())
    expect split.bottle % step.marks == 0
    expect split.spare == 0 or bottle - split.bottle < step.marks
    @pairs[number - 1] = (bottle - split.bottle, spare - split.spare)
    @parts[number - 1] += F64(step.amount)
    @poured.push(number)
  } else {
    kept = F64(step.amount) / @parts.sum(part => part)
    for edit part in @parts { part *= kept }
  }
}

// A spilled jug uses up each of its bottles that has no whole mark left in it or its spare.
fn Bench.spill(edit self, marks: Marks) {
  var left = copy @pairs
  for number in @poured {
    if max(left[number - 1].0, left[number - 1].1) < marks { left[number - 1] = (0, 0) }
  }

  self = Bench(left)
}

fn logged(outing: Outing) -> List<(Int, Int)> {
  bottles = outing.notes.storm.readings.filter_map(reading => reading.bottle)
  bottles.map(it => (Int(it.holds), Int(it.spare?.holds else 0)))
}

fn shown(outing: Outing) -> Round { outing.round() else panic("the pouring has begun") }

type Event =
  | pour
  | pour_in_two_tabs
  | mistap
  | measure(bottle: u8, spare: u8)
  | lack(u8)
  | measure_by_mistake(u8)
  | spill_jug
  | half_pour(spare: u8)

// A finished mixture can still be spilled, but nothing else can happen to it.
fn play(edit outing: Outing, edit bench: Bench, event: Event) {
  outing.begin_pouring()
  round = copy outing.round() else return
  if round.next_step() is some(step) {
    play_at(edit outing, edit bench, step, event)
  } else if event is :spill_jug {
    spill_jug(edit outing, edit bench)
  }

  expect_the_same_water(outing, bench)
}

fn play_at(edit outing: Outing, edit bench: Bench, step: Step, event: Event) {
  match event {
    :pour | :pour_in_two_tabs => {
      bench.pour(step)
      outing.finish_step(step)
      if event is :pour_in_two_tabs {
        outing.finish_step(step)
        outing.report_shortage(step, Levels { bottle: 0 })
      }
    }
    :mistap => {
      outing.finish_step(step)
      outing.go_back(shown(outing))
    }
    :measure(bottle, spare) => {
      in_spare = if step.source.spare is none { 0 } else { spare }
      measure(edit outing, edit bench, step, bottle, in_spare)
    }
    :lack(amount) => {
      left = max(0, step.amount - amount)
      in_bottle = min(left, step.split().bottle)
      measure(edit outing, edit bench, step, in_bottle, left - in_bottle)
    }
    :measure_by_mistake(bottle) => if bench.jug > 0 {
      before = outing
      outing.report_shortage(step, Levels { bottle })
      if outing != before { outing.go_back(shown(outing)) }
      expect outing == before
    }
    :half_pour(spare) => if step.source.vessel is :bottle(number) and bench.jug > 0 {
      split = step.split()
      if split.bottle == 0 or split.spare == 0 { return }
      bench.pairs[number - 1] = (bench.pairs[number - 1].0 - split.bottle, spare)
      bench.poured.push(number)
      bench.spill(step.marks)
      outing.discard_half_pour(shown(outing), spare)
    }
    :spill_jug => spill_jug(edit outing, edit bench)
  }
}

fn spill_jug(edit outing: Outing, edit bench: Bench) {
  bench.spill(outing.notes.marks)
  outing.discard_jug(shown(outing))
}

// A bottle may have lost some, and either of a pair may also have been underestimated.
fn measure(
  edit outing: Outing,
  edit bench: Bench,
  step: Step,
  bottle: Milliliters,
  spare: Milliliters,
) {
  outing.report_shortage(step, Levels { bottle, spare })
  :bottle(number) = step.source.vessel else return

  // With less than a mark, and some in the jug, she has to go without it.
  if 0 < max(bottle, spare) < step.marks and bench.jug > 0 {
    measure(edit outing, edit bench, step, 0, 0)
    return
  }

  is_short = (bottle / step.marks + spare / step.marks) * step.marks < step.amount
  if is_short or step.source.spare is not none { bench.pairs[number - 1] = (bottle, spare) }
  if not is_short { return }
  bench.shortages += 1
  if bottle + spare == 0 { bench.found_empty.push(number) }
  if bench.jug == 0 { bench = Bench(bench.pairs) }
}

fn expect_the_same_water(outing: Outing, bench: Bench) {
  expect bench.pairs.all(((bottle, spare)) => bottle >= 0 and spare >= 0)
  expect bench.jug == (outing.round()?.in_jug() else 0) and bench.jug % outing.notes.marks == 0
  expect outing.round() is not none or logged(outing) == bench.pairs
  if outing.round()?.next_step() is none { expect_true_shares(outing, bench) }
}

fn expect_true_shares(outing: Outing, bench: Bench) {
  total = outing.round()?.recipe.total else 0
  expect bench.jug == total and (bench.parts.sum(part => part) - F64(total)).abs() < 1e-6
  shares = outing.notes.plan().shares().filter(share => not bench.found_empty.has(share.number))
  whole = F64(max(1, shares.sum(share => share.runoff)))
  for share in shares {
    error = bench.parts[share.number - 1] - F64(total) * F64(share.runoff) / whole
    expect error.abs() < F64(outing.notes.marks * (1 + bench.shortages))
  }
}

// No real bottle or spare runs dry, the page has what's in each and in the jug, and the finished
// jug has each bottle's share.
fn play_to_the_end(take outing: Outing, events: List<Event>) {
  var bench = Bench(logged(outing))
  for event in events + List.filled(9, Event.pour) {
    before = outing
    play(edit outing, edit bench, event)
    expect outing == before or json.try_decode<Outing>(json.encode(outing)) == outing
  }

  expect_true_shares(outing, bench)
}

fn ended(take storm: Storm, wanted: Milliliters, marks: Marks) -> Outing {
  storm.end()
  Outing(notes: Notes { rating: doubling_rating(), wanted, marks, storm })
}

test "the page follows the water of three full bottles" (events: List<Event>) {
  storm = storm_of([(0, 5, 1000), (10, 20, 1000), (30, 17.5, 1000)])
  play_to_the_end(ended(storm, 1000, 1), events)
}

data Fill { depth: u8, holds: u8 }
type Fills = List<Fill> where 3 <= it.size <= 8

test "the page follows the water of any bottles" (fills: Fills, events: List<Event>, marks: Marks) {
  var storm = storm_of([])
  for i, fill in fills {
    storm.log(600 * i, Hundredths(fill.depth), 1000 - 3 * Int(fill.holds))
  }

  play_to_the_end(ended(storm, 1000, marks), events)
}

data PairFill { depth: u8, holds: u8, in_spare: u8? }
type PairFills = List<PairFill> where 3 <= it.size <= 6

// The bottles are small, so that a pour often leaves just a few milliliters.
fn small_pairs(fills: [PairFill], marks: Marks) -> Outing {
  var storm = Storm(Crate { size: 255, spares: 6 })
  for i, fill in fills {
    storm.log(600 * i, Hundredths(fill.depth), max(1, fill.holds))
    if fill.in_spare is some(holds) { storm.fill_spare(i, holds) }
  }

  ended(storm, 900, marks)
}

test "the page follows the water of small bottles and their spares" (
  fills: PairFills,
  events: List<Event>,
  marks: Marks,
) {
  play_to_the_end(small_pairs(fills, marks), events)
}

test "the largest crate can have every bottle short, and still be read back" {
  var storm = storm_of([], crate: Crate { count: 48, size: 10_000 })
  for i in 0..48 { storm.log(3600 * i, Hundredths(100 + i), 10_000) }
  var outing = ended(storm, 100_000, each(1, 10))
  var bench = Bench(logged(outing))
  outing.begin_pouring()
  while outing.round()?.next_step() is some(step) {
    is_unmeasured = step.source.vessel.number() == bench.shortages + 2
    play(edit outing, edit bench, if is_unmeasured { :lack(1) } else { :pour })
  }

  expect bench.shortages == 47 and bench.jug == outing.round()?.recipe.total
  expect json.try_decode<Outing>(json.encode(outing)) == outing
}

test "no bottle that was poured into a spilled jug stops the next mixture" (
  fills: PairFills,
  pours_before_spills: List<u8>,
  marks: Marks,
) {
  var outing = small_pairs(fills.map(it => PairFill { ..it, holds: max(it.holds, 10) }), marks)
  for pours in pours_before_spills {
    outing.begin_pouring()
    if outing.round() is none { break }
    for _ in 0..=pours {
      if outing.round()?.next_step() is some(step) { outing.finish_step(step) }
    }

    outing.discard_jug(shown(outing))
    recipe = outing.notes.plan().recipe
    expect recipe.total > 0 or recipe.runoff() == 0

    // She left none out, and none was lost.
    for bottle in outing.notes.storm.readings.filter_map(reading => reading.bottle) {
      (holds, in_spare) = (bottle.holds, bottle.spare?.holds else 0)
      expect (bottle.loss == :used_up) == (holds < marks and in_spare < marks)
    }
  }
}
