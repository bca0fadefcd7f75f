// Each bottle is given as its runoff and what it holds.
fn recipe_of(bottles: [(Runoff, Milliliters)], wanted: Milliliters) -> Recipe {
  var sources = List<Source>()
  for i, (runoff, holds) in bottles {
    sources.push(Source { vessel: :bottle(i + 1), runoff, holds })
  }

  Recipe(sources, wanted)
}

test "pours follow the runoff" {
  expect recipe_of([(1, 1000), (6, 1000), (3, 1000)], 1000).pours == [100, 600, 300]
}

test "thirds still add up exactly" {
  expect recipe_of([(5, 1000), (5, 1000), (5, 1000)], 1000).pours == [333, 334, 333]
}

test "a short bottle shrinks every pour" {
  recipe = recipe_of([(1, 60), (6, 1000), (3, 150)], 1000)
  expect recipe.total == 500 and recipe.pours == [50, 300, 150]
  expect recipe.scarcest()?.vessel == :bottle(3)
}

test "a bottle that stands for no flow gives nothing and limits nothing" {
  recipe = recipe_of([(0, 1), (4, 1000)], 800)
  expect recipe.pours == [0, 800] and recipe.scarcest()?.vessel == :bottle(2)
}

test "there's no mixture without runoff" {
  expect recipe_of([], 800).total == 0
  expect recipe_of([(0, 1000)], 800).total == 0
}

test "the greatest runoff doesn't overflow" {
  half = 1_000_000_000 << 32
  expect recipe_of([(half, 100_000), (half, 100_000)], 100_000).pours == [50_000, 50_000]
}

test "the greatest runoff can be read back, which tests a recipe's claims" {
  half = 1_000_000_000 << 32
  recipe = recipe_of([(half, 100_000), (half - 1, 100_000)], 100_000)
  expect json.try_decode<Recipe>(json.encode(recipe)) == recipe
}
