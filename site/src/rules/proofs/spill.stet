part of spill

// Each of the first `end` steps that used up its bottle has emptied it, and nothing else has
// changed.
spec fn has_used_up(steps: [Step], end: Int, before: Storm, after: Storm) -> Bool {
  every number in 1..=before.filled().size {
    if any at in 0..end { steps[at].is_from(number) and is_used_up(steps[at]) } {
      after.levels(number) == empty and after.loss(number) == :used_up
    } else {
      after.levels(number) == before.levels(number) and after.loss(number) == before.loss(number)
    }
  }
}

spec fn is_kept_if_in_hand(round: Round, after: Storm, number: Int) -> Bool {
  if round.next_step() is some(step) and step.is_from(number) {
    after.levels(number) == step.levels()
  }
}

// `drained` has the leftovers, and `after` has also had its bottles used up.
proof fn spill_leaves_one_bottle(
  round: Round,
  before: Storm,
  drained: Storm,
  after: Storm,
  number: Int,
) {
  require round.steps() returns _ and round.steps_taken() returns _ and round.draws_on(before)
  require 1 <= number <= before.filled().size
  require drained.filled().size == before.filled().size
    and after.filled().size == before.filled().size

  spec (steps, taken) = (round.steps(), round.steps_taken().size)

  require is_logged_at(drained, number, unpoured(round, before, number))
  require every step in steps {
    not step.is_from(number) or step.levels() != empty or drained.loss(number) == :dropped
  }

  require has_used_up(steps, taken, drained, after)

  claim is_left_by_spill(round, before, after, number)
  claim gains_no_water(round, before, after, number)
  claim has_its_reason(round, after, number) and is_kept_if_in_hand(round, after, number)

  steps_draw_on(round, before)
  one_step_leaves_it(round, before, number)
  if steps.find_where(step => step.is_from(number)) is some(at) {
    own = steps[at]
    prove steps.first_where(step => step.is_from(number)) == own
    prove own.marks == round.recipe.marks
    prove every other, step in steps { other == at or not step.is_from(number) }
    prove if at < taken and is_used_up(own) {
      after.levels(number) == empty and after.loss(number) == :used_up
    } else {
      after.levels(number) == drained.levels(number) and after.loss(number) == drained.loss(number)
    }
  }
}
