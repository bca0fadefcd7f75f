import ./measures { Runoff }

fn round_of(runoffs: [Runoff], wanted: Milliliters, marks: Marks = 1) -> Round {
  sources = List.filled_by(runoffs.size, i => Source {
    vessel: :bottle(i + 1),
    runoff: runoffs[i],
    combined: 1000,
  })

  Round(Recipe(sources, wanted, marks))
}

fn changes(steps: [Step]) -> List<Int> { steps.map(step => step.change()) }

test "the steps go forward and back, passing over a bottle with no share" {
  var round = round_of([1, 0, 3], 400)
  expect not round.go_back()
  round.advance()
  expect round.in_jug() == 100 and round.next_step()?.source.vessel == :bottle(3)
  round.advance()
  expect round.in_jug() == 400 and round.next_step() is none
  expect round.go_back() and round.in_jug() == 100
  expect round.go_back() and round.in_jug() == 0
}

test "a bottle that's found short has the jug poured down to match" {
  var round = round_of([1, 3, 4, 2], 1000)
  round.advance()
  round.advance()
  round = round.with_shortage(Levels { bottle: 300 })
  expect round.recipe.total == 750 and round.in_jug() == 400
  expect changes(round.steps()) == [100, 300, -100, 300, 150]

  round.advance()
  round.advance()
  round = round.with_shortage(Levels { bottle: 100 })
  expect round.recipe.total == 500
  expect changes(round.steps()) == [100, 300, -100, 300, -200, 100]
}

test "a bottle that's spilled leaves the other pours as they were" {
  var round = round_of([1, 3, 4, 2], 1000)
  round.advance()
  round = round.with_shortage(Levels { bottle: 0 })
  expect round.recipe.total == 700 and changes(round.steps()) == [100, 0, 0, 400, 200]
  expect round.next_step()?.source.vessel == :bottle(3)
}

// The first bottle's exact share is 1.4 or 0.6 mL, and it's poured as 1 either way.
test "the rounding of what's in the jug doesn't decide the size of the mixture" {
  first = each(14, 6)
  var round = round_of([first, 1000, 9000 - first], 1000)
  expect round.recipe.pours == [1, 100, 899]
  round.advance()
  expect round.with_shortage(Levels { bottle: 99 }).recipe.pours == [1, 99, 890]
  expect round.with_shortage(Levels { bottle: 0 }).recipe.pours == [1, 0, 899]
}

test "a round that was saved when that rounding did decide it can still be read" {
  saved = `{"earlier":[{"source":{"vessel":{"bottle":1},"runoff":14,"holds":1000},"amount":1}],`
    + `"recipe":{"sources":[{"vessel":"jug","runoff":14,"holds":1},`
    + `{"vessel":{"bottle":2},"runoff":1000,"holds":99},`
    + `{"vessel":{"bottle":3},"runoff":8986,"holds":1000}],"pours":[1,71,642],"total":714},`
    + `"done":0}`
  expect json.try_decode<Round>(saved)?.recipe.total == 714
}

// The second bottle's exact share is 1.4 mL, so with just 1 mL the mixture would be 714 mL.
test "a bottle that has its rounded pour isn't short, so there's no offer to go without it" {
  var round = round_of([5000, 14, 4986], 1000)
  round.advance()
  expect round.next_step()?.amount == 1 and round.larger_without(Levels { bottle: 1 }) is none
}
