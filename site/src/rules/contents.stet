// What the finished jug has of each bottle, however many shortages there were. The page never works
// this out, so there are only definitions and proofs here.
import ./marks { Marks }
import ./recipe { Recipe, Source, is_nearest, runoff_of }
import ./round { Round }
import ./step { Step }

part proofs/contents

pub spec data Fraction { numerator: Int, denominator: Int }

spec fn Fraction.times(self, numerator: Int, denominator: Int) -> Fraction {
  Fraction { numerator: @numerator * numerator, denominator: @denominator * denominator }
}

// The two differ by less than `halves` half milliliters.
pub spec fn Fraction.is_within(self, halves: Int, other: Fraction) -> Bool {
  apart = @numerator * other.denominator - other.numerator * @denominator
  limit = halves * @denominator * other.denominator
  @denominator > 0 and other.denominator > 0 and -limit < 2 * apart < limit
}

// How much of the pour at `at` is in the jug after all of `steps`. Pouring some off thins all
// that's in it alike, since it's swirled first.
pub spec fn still_in_jug(steps: [Step], at: Int) -> Fraction {
  if not 0 <= at < steps.size { return Fraction { numerator: 0, denominator: 1 } }
  last = steps[steps.size - 1]
  if at == steps.size - 1 { return Fraction { numerator: last.amount, denominator: 1 } }
  before = still_in_jug(steps[..steps.size - 1], at)
  if last.source.vessel is :jug { before.times(last.amount, last.source.combined) } else { before }
}

pub spec fn exact_share(recipe: Recipe, runoff: Int) -> Fraction {
  Fraction { numerator: recipe.total * runoff, denominator: max(1, runoff_of(recipe.sources)) }
}

// The mixture stands for its bottles' runoff and no other, and what it has of each is less than
// `milliliters` from that bottle's exact share.
pub spec fn has_true_shares(steps: [Step], recipe: Recipe, milliliters: Int) -> Bool {
  bottled_runoff(steps) == runoff_of(recipe.sources) and every at, step in steps {
    step.source.vessel is :jug
      or still_in_jug(steps, at).is_within(2 * milliliters, exact_share(recipe, step.source.runoff))
  }
}

pub spec fn bottled_runoff(steps: [Step]) -> Int {
  steps.sum(step => if step.source.vessel is :jug { 0 } else { step.source.runoff })
}

// The steps have the plan's bottles, each standing for its planned runoff unless it was found
// empty.
pub spec fn has_the_bottles_of(steps: [Step], plan: Recipe) -> Bool {
  (every step in steps {
    step.source.vessel is :jug
      or any planned in plan.sources { stands_for(step.source, planned, plan.marks) }
  })
    and every planned in plan.sources {
      any step in steps { stands_for(step.source, planned, plan.marks) }
    }
}

pub spec fn stands_for(source: Source, planned: Source, marks: Marks) -> Bool {
  source.vessel == planned.vessel
    and source.backed_by_log(marks) <= planned.backed_by_log(marks)
    and (source.combined == 0 or planned.combined > 0)
    and (source.runoff == planned.runoff or (source.combined == 0 and source.runoff == 0))
}

// Each shortage rounds the jug's level once more, so it can add a mark to a share's error.
pub proof fn shares_outlast_shortages(rounds: [Round], shortages: Int) {
  require 0 <= shortages < rounds.size and rounds[0].is_first()
  require every i in 1..rounds.size { rounds[i].continues(rounds[i - 1]) }

  require every kept in rounds { kept.steps() returns _ }

  spec round = rounds[shortages]
  claim has_true_shares(round.steps(), round.recipe, (1 + shortages) * round.recipe.marks)
  claim round.recipe.marks == rounds[0].recipe.marks
  claim has_the_bottles_of(round.steps(), rounds[0].recipe)

  if shortages == 0 {
    steps_of_first_round(round)

    // Nothing has been poured off, so each bottle's error is just that of its own pour.
    first_shares_are_true(round.steps(), round.recipe)
  } else {
    shares_outlast_shortages(rounds, shortages - 1)
    before = rounds[shortages - 1]
    steps_of_later_round(before, round)
    shortage_keeps_shares(
      before.steps(),
      before.recipe,
      round.steps(),
      round.recipe,
      shortages * round.recipe.marks,
    )
    shortage_keeps_bottles(
      before.steps(),
      before.recipe,
      round.steps(),
      round.recipe,
      rounds[0].recipe,
    )
  }
}
