import ./fixtures { doubling_rating, storm_of }

// The pours are 50, 600 and 350 mL.
fn pouring() -> Outing {
  var storm = storm_of([(0, 5, 1000), (10, 20, 1000), (30, 17.5, 1000)])
  storm.end()
  var outing = Outing(notes: Notes { rating: doubling_rating(), wanted: 1000, storm })
  outing.begin_pouring()
  outing
}

fn Outing.step(self) -> Step { @round()?.next_step() else panic("there's a step to take") }
fn Outing.levels(self) -> List<Int> { @notes.storm.readings.map(reading => Int(reading.held())) }

test "the notes are locked until the pouring is taken back" {
  var outing = pouring()
  expect outing.revise(notes => notes.wanted = 500) fails IsPouring {}
  outing.go_back()
  outing.revise(notes => notes.wanted = 500)
  expect outing.notes.wanted == 500
}

test "a step that's reported twice is taken once" {
  var outing = pouring()
  first = outing.step()
  outing.finish_step(first)
  outing.finish_step(first)
  expect outing.step().amount == 600
}

test "a shortage can be taken back" {
  var outing = pouring()
  outing.finish_step(outing.step())
  before = outing
  outing.report_shortage(outing.step(), 300)
  expect outing.round()?.recipe.total == 500
  outing.go_back()
  expect outing == before
}

test "a shortage before anything is poured corrects the log" {
  var outing = pouring()
  outing.report_shortage(outing.step(), 20)
  expect outing.round() is none and outing.levels() == [20, 1000, 1000]
}

test "a spilled jug takes every pour with it, including those before a shortage" {
  var outing = pouring()
  outing.finish_step(outing.step())
  outing.report_shortage(outing.step(), 300)
  for _ in 0..3 { outing.finish_step(outing.step()) }
  outing.discard_jug()
  expect outing.levels() == [950, 0, 825]
}

test "a saved outing isn't used if it would pour more than the log has" {
  saved = json.encode(pouring())
  expect json.try_decode<Outing>(saved) == pouring()
  expect json.try_decode<Outing>(saved.replace(`"holds":1000,"wait"`, `"holds":500,"wait"`)) is none
}

type Move = pour | find_short(u8) | discard | begin

test "real bottles never run dry, and the jug ends up at the stated size" (moves: List<Move>) {
  var outing = pouring(), bottles = [1000, 1000, 1000], jug = 0
  for move in moves + List.filled(8, Move.pour) {
    step = outing.round()?.next_step()
    match move {
      :pour => if step is some(next) {
        if next.source.vessel is :bottle(number) { bottles[number - 1] -= next.amount }
        jug += next.change()
        outing.finish_step(next)
      }
      :find_short(holds) => if step is some(next) and next.source.vessel is :bottle(number) {
        if holds < next.amount { bottles[number - 1] = holds }
        outing.report_shortage(next, holds)
      }
      :discard => {
        jug = 0
        outing.discard_jug()
      }
      :begin => outing.begin_pouring()
    }

    expect bottles.all(left => left >= 0) and jug == (outing.round()?.in_jug() else 0)
    expect json.try_decode<Outing>(json.encode(outing)) == outing
  }

  expect jug == (outing.round()?.recipe.total else 0)
}
