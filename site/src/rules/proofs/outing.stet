part of outing

// What `abandon` logs for each step comes to what the claims say of each bottle, since a bottle has
// just one step.
proof fn one_bottle_is_left(
  round: Round,
  mishap: Mishap,
  before: Storm,
  after: Storm,
  number: Int,
) {
  require round.steps() returns _ and round.steps_taken() returns _ and round.draws_on(before)
  require 1 <= number <= before.filled().size and after.filled().size == before.filled().size
  require if mishap is :spill(some(found)) { round.could_be_half_poured(found, before.crate) }

  spec (steps, taken) = (round.steps(), round.steps_taken().size)

  require every at, step in steps {
    if step.is_from(number) {
      after.levels(number) == left_after(mishap, step, at, taken)
        and after.loss(number) == loss_after(mishap, step, after.combined(number))
    }
  }

  require after.levels(number) == before.levels(number)
    or any step in steps { step.is_from(number) }

  claim if mishap is :spill(in_spare) {
    round.spill_leaves_bottle(before, after, in_spare, number)
      and counts_on_no_spilled_water(round, before, after, in_spare, number)
  } else {
    round.leaves_bottle(before, after, number)
  }

  steps_draw_on(round, before)
  bottle_has_one_step(steps, number, taken)
  prove round.steps_taken() == steps[..taken] and round.next_step() == steps.get(taken)
  if steps.find_where(step => step.is_from(number)) is some(at) {
    own = steps[at]
    prove steps.first_where(step => step.is_from(number)) == own
    prove own.marks == round.recipe.marks
    prove (round.next_step() is some(step) and step.is_from(number)) == (at == taken)
    prove drawn(round.steps_taken(), number) == if at < taken { own.amount } else { 0 }
    prove drawn_from_spare(round.steps_taken(), number)
      == if at < taken { own.split().spare } else { 0 }
  }
}
