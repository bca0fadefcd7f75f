// Each bottle is given as its runoff and what it holds.
fn recipe_of(bottles: [(Runoff, Milliliters)], wanted: Milliliters, marks: Marks = 1) -> Recipe {
  var sources = List<Source>()
  for i, (runoff, holds) in bottles {
    sources.push(Source { vessel: :bottle(i + 1), runoff, combined: holds })
  }

  Recipe(sources, wanted, marks)
}

test "pours follow the runoff" {
  expect recipe_of([(1, 1000), (6, 1000), (3, 1000)], 1000).pours == [100, 600, 300]
}

test "thirds still add up exactly" {
  expect recipe_of([(5, 1000), (5, 1000), (5, 1000)], 1000).pours == [333, 334, 333]
}

test "a short bottle shrinks every pour" {
  recipe = recipe_of([(1, 60), (6, 1000), (3, 150)], 1000)
  expect recipe.total == 500 and recipe.pours == [50, 300, 150]
  expect recipe.scarcest()?.vessel == :bottle(3)
}

test "a bottle that stands for no flow gives nothing and limits nothing" {
  recipe = recipe_of([(0, 1), (4, 1000)], 800)
  expect recipe.pours == [0, 800] and recipe.scarcest()?.vessel == :bottle(2)
}

test "there's no mixture without runoff" {
  expect recipe_of([], 800).total == 0
  expect recipe_of([(0, 1000)], 800).total == 0
}

test "the greatest runoff doesn't overflow" {
  half = 1_000_000_000 << 32
  expect recipe_of([(half, 100_000), (half, 100_000)], 100_000).pours == [50_000, 50_000]
}

test "the greatest runoff can be read back, which tests a recipe's claims" {
  half = 1_000_000_000 << 32
  recipe = recipe_of([(half, 100_000), (half - 1, 100_000)], 100_000, marks: each(1, 10))
  expect json.try_decode<Recipe>(json.encode(recipe)) == recipe
}

test "the running total goes to the nearest mark, and a half goes up" {
  bottles: List<(Runoff, Milliliters)> = [(3, 1000), (36, 750), (33, 1000)]
  expect recipe_of(bottles, 3000, marks: 10).pours == [60, 750, 690]
  expect recipe_of(bottles, 3000, marks: 5).pours == [65, 750, 685]
  expect recipe_of(bottles, 3000, marks: 2).pours == [62, 750, 688]
  expect recipe_of(bottles, 1001, marks: 10).pours == [40, 510, 460]
  expect recipe_of([(1, 100_000)], 99_991, marks: 10).total == 100_000
}

test "a bottle counts for its whole marks, so it's never asked to round up past its level" {
  expect recipe_of([(1, 759), (1, 1000)], 1510, marks: 10).pours == [750, 750]
  expect recipe_of([(1, 9), (1, 1000)], 1510, marks: 10).total == 0
  expect recipe_of([(0, 9), (1, 1000)], 500, marks: 10).pours == [0, 500]
}

type Bottles = List<(u8, u8)> where it.size <= 6

test "matches trying each mark in turn" (bottles: Bottles, wanted: u8, marks: Marks) {
  whole = bottles.sum(((runoff, _)) => Int(runoff))
  if whole == 0 { return }
  var total = 0
  while total < wanted
      and bottles.all(
        ((runoff, holds)) => (total + marks) * runoff <= holds / marks * marks * whole
      ) {
    total += marks
  }

  var pours = List<Int>(), so_far = 0
  for (runoff, _) in bottles {
    so_far += runoff
    var level = 0
    while (2 * level + marks) * whole <= 2 * total * so_far { level += marks }
    pours.push(level - pours.sum())
  }

  sources: List<(Runoff, Milliliters)> = bottles.map(((runoff, holds)) => (runoff, holds))
  expect recipe_of(sources, wanted, marks: marks).pours.map(pour => Int(pour)) == pours
}
