part of contents

// The last steps are the recipe's.
spec fn ends_with(steps: [Step], recipe: Recipe) -> Bool {
  start = steps.size - recipe.sources.size
  start >= 0 and every at in start..steps.size {
    steps[at].source == recipe.sources[at - start]
      and steps[at].amount == recipe.pours[at - start]
      and (at == start or steps[at].source.vessel is not :jug)
  }
}

// That's what `Round.continues` says, in terms of the two rounds' steps.
spec fn is_after_shortage(planned: [Step], before: Recipe, steps: [Step], after: Recipe) -> Bool {
  start = steps.size - after.sources.size
  jug = steps[start].source
  ends_with(planned, before)
    and ends_with(steps, after)
    and after.marks == before.marks
    and steps.size == planned.size + 1
    and planned.size - before.sources.size < start < planned.size
    and steps[..start] == planned[..start]
    and jug.vessel is :jug
    and jug.combined > 0
    and is_nearest(jug.combined, before.total * jug.runoff, runoff_of(before.sources), before.marks)
    and jug.runoff + bottled_runoff(planned[start..]) == runoff_of(before.sources)
    and every at in start..planned.size {
      stands_for(steps[at + 1].source, planned[at].source, before.marks)
    }
}

proof fn steps_of_first_round(round: Round) {
  require round.is_first()
  claim ends_with(round.steps(), round.recipe) and round.steps().size == round.recipe.sources.size
  claim has_the_bottles_of(round.steps(), round.recipe)
}

proof fn steps_of_later_round(before: Round, after: Round) {
  require after.continues(before)
  claim is_after_shortage(before.steps(), before.recipe, after.steps(), after.recipe)

  (planned, steps) = (before.steps(), after.steps())
  (offset, start) =
    (planned.size - before.recipe.sources.size, steps.size - after.recipe.sources.size)
  steps_end_with_recipe(before)
  steps_end_with_recipe(after)
  prove every at in 0..start { steps[at] == planned[at] }
  bottles_stand_for_the_rest(planned, before.recipe, start - offset)
}

proof fn steps_end_with_recipe(round: Round) { claim ends_with(round.steps(), round.recipe) }

proof fn bottles_stand_for_the_rest(steps: [Step], recipe: Recipe, from: Int) {
  require ends_with(steps, recipe) and 0 <= from <= recipe.sources.size
  require every source in recipe.sources[from..] { source.vessel is not :jug }

  spec start = steps.size - recipe.sources.size + from
  claim bottled_runoff(steps[start..]) == runoff_of(recipe.sources[from..])

  decreases recipe.sources.size - from

  if from < recipe.sources.size { bottles_stand_for_the_rest(steps, recipe, from + 1) }
}

proof fn first_shares_are_true(steps: [Step], recipe: Recipe) {
  require ends_with(steps, recipe) and steps.size == recipe.sources.size
  require every source in recipe.sources { source.vessel is not :jug }
  claim has_true_shares(steps, recipe, recipe.marks)

  bottles_stand_for_the_rest(steps, recipe, 0)
  prove every at, step in steps {
    still_in_jug(steps, at).is_within(2 * recipe.marks, exact_share(recipe, step.source.runoff))
  } by {
    fresh_share_is_true(steps, recipe, at, 2 * recipe.marks)
  }
}

proof fn shortage_keeps_bottles(
  planned: [Step],
  before: Recipe,
  steps: [Step],
  after: Recipe,
  plan: Recipe,
) {
  require is_after_shortage(planned, before, steps, after) and has_the_bottles_of(planned, plan)
  require plan.marks == before.marks
  claim has_the_bottles_of(steps, plan)
}

proof fn shortage_keeps_shares(
  planned: [Step],
  before: Recipe,
  steps: [Step],
  after: Recipe,
  error: Int,
) {
  require is_after_shortage(planned, before, steps, after)
  require error >= 0 and has_true_shares(planned, before, error)
  claim has_true_shares(steps, after, error + after.marks)

  start = steps.size - after.sources.size
  jug = steps[start].source
  bottles_stand_for_the_rest(steps, after, 1)
  prove bottled_runoff(planned[..start]) == jug.runoff
  prove bottled_runoff(steps) == runoff_of(after.sources)
  prove every at, step in steps {
    if step.source.vessel is not :jug {
      still_in_jug(steps, at)
        .is_within(2 * (error + after.marks), exact_share(after, step.source.runoff))
    }
  } by {
    if at < start {
      thinned_share_is_true(planned, before, steps, after, at, 2 * error)
    } else {
      fresh_share_is_true(steps, after, at, 2 * (error + after.marks))
    }
  }
}

// A bottle that's poured after the last shortage is rounded once, and never thinned.
proof fn fresh_share_is_true(steps: [Step], recipe: Recipe, at: Int, halves: Int) {
  require ends_with(steps, recipe)
    and steps.size - recipe.sources.size <= at < steps.size
    and halves >= 2 * recipe.marks
  claim still_in_jug(steps, at).is_within(halves, exact_share(recipe, steps[at].source.runoff))

  bottles_thin_nothing(steps, at, at + 1)
  pour_is_near_its_share(recipe, at - (steps.size - recipe.sources.size), halves)
}

proof fn pour_is_near_its_share(recipe: Recipe, at: Int, halves: Int) {
  require 0 <= at < recipe.sources.size and halves >= 2 * recipe.marks
  claim Fraction { numerator: recipe.pours[at], denominator: 1 }.is_within(
    halves,
    exact_share(recipe, recipe.sources[at].runoff),
  )

  (poured, runoff) = (recipe.pours[..at].sum(pour => pour), runoff_of(recipe.sources[..at]))
  whole = runoff_of(recipe.sources)
  prove is_nearest(poured, recipe.total * runoff, whole, recipe.marks)
  prove runoff_of(recipe.sources[..at + 1]) == runoff + recipe.sources[at].runoff
}

proof fn thinned_share_is_true(
  planned: [Step],
  before: Recipe,
  steps: [Step],
  after: Recipe,
  at: Int,
  halves: Int,
) {
  spec start = steps.size - after.sources.size

  require is_after_shortage(planned, before, steps, after) and 0 <= at < start

  spec (source, jug) = (planned[at].source, steps[start])

  require source.vessel is not :jug and bottled_runoff(planned[..start]) == jug.source.runoff
  require still_in_jug(planned, at).is_within(halves, exact_share(before, source.runoff))

  claim still_in_jug(steps, at)
    .is_within(halves + 2 * after.marks, exact_share(after, source.runoff))

  bottles_thin_nothing(planned, at, start)
  bottles_thin_nothing(steps, at, start + 1)
  had = still_in_jug(planned, at)
  (held, kept) = (jug.source.combined, jug.amount)
  prove still_in_jug(steps, at) == had.times(kept, held)
  prove after.pours[..1].sum(pour => pour) == kept
    and runoff_of(after.sources[..1]) == jug.source.runoff

  // Going from the old mixture to the jug adds half a mark to the error. Pouring off only makes it
  // smaller.
  of_held = Fraction { numerator: held * source.runoff, denominator: jug.source.runoff }
  part_of_jug_is_near(before, held, jug.source.runoff, source.runoff)
  errors_add_up(had, exact_share(before, source.runoff), of_held, halves, after.marks)
  thinning_shrinks_errors(had, held, kept, source.runoff, jug.source.runoff, halves + after.marks)
  of_kept = Fraction { numerator: kept * source.runoff, denominator: jug.source.runoff }
  part_of_jug_is_near(after, kept, jug.source.runoff, source.runoff)

  // Going on from the jug to the new mixture adds the other half.
  errors_add_up(
    had.times(kept, held),
    of_kept,
    exact_share(after, source.runoff),
    halves + after.marks,
    after.marks,
  )
}

proof fn bottles_thin_nothing(steps: [Step], at: Int, end: Int) {
  require 0 <= at < end <= steps.size
  require every later in end..steps.size { steps[later].source.vessel is not :jug }
  claim still_in_jug(steps, at) == still_in_jug(steps[..end], at)

  if end < steps.size { bottles_thin_nothing(steps[..steps.size - 1], at, end) }
}

spec fn gap(a: Fraction, b: Fraction) -> Int {
  a.numerator * b.denominator - b.numerator * a.denominator
}

spec fn are_within_half_a_mark(a: Fraction, b: Fraction, marks: Marks) -> Bool {
  limit = marks * a.denominator * b.denominator
  a.denominator > 0 and b.denominator > 0 and -limit <= 2 * gap(a, b) <= limit
}

proof fn part_of_jug_is_near(recipe: Recipe, level: Int, jug_runoff: Int, runoff: Int) {
  spec whole = runoff_of(recipe.sources)

  require whole > 0 and jug_runoff > 0 and 0 <= runoff <= jug_runoff
  require is_nearest(level, recipe.total * jug_runoff, whole, recipe.marks)

  spec of_jug = Fraction { numerator: level * runoff, denominator: jug_runoff }
  claim are_within_half_a_mark(of_jug, exact_share(recipe, runoff), recipe.marks)
  claim are_within_half_a_mark(exact_share(recipe, runoff), of_jug, recipe.marks)
}

proof fn errors_add_up(a: Fraction, b: Fraction, c: Fraction, halves: Int, marks: Marks) {
  require a.is_within(halves, b) and are_within_half_a_mark(b, c, marks)
  claim a.is_within(halves + marks, c)
}

proof fn thinning_shrinks_errors(
  had: Fraction,
  held: Int,
  kept: Int,
  runoff: Int,
  whole: Int,
  halves: Int,
) {
  spec of_held = Fraction { numerator: held * runoff, denominator: whole }

  require 0 <= kept <= held and held > 0 and had.is_within(halves, of_held)

  claim had.times(kept, held)
    .is_within(halves, Fraction { numerator: kept * runoff, denominator: whole })

  smaller_factor_fits(2 * gap(had, of_held), halves * had.denominator * whole, kept, held)
}

proof fn smaller_factor_fits(value: Int, limit: Int, smaller: Int, larger: Int) {
  require -limit < value < limit and 0 <= smaller <= larger and larger > 0
  claim -limit * larger < value * smaller < limit * larger
}
