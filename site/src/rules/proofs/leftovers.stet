part of leftovers

// A bottle has at most one step, so the sums over all of the steps come to that one's amounts.
pub proof fn one_step_leaves_it(round: Round, before: Storm, number: Int) {
  require round.steps() returns _ and round.steps_taken() returns _ and round.draws_on(before)
  require 1 <= number <= before.filled().size

  spec (steps, taken) = (round.steps(), round.steps_taken().size)
  spec left = unpoured(round, before, number)
  claim every at, step in steps {
    if step.is_from(number) {
      own = if at < taken { step.remainder() } else { step.levels() }
      own.bottle == left.0
        and own.spare == left.1
        and drawn(round.steps_taken(), number) == if at < taken { step.amount } else { 0 }
    }
  }

  claim (is_logged_at(before, number, left) and drawn(round.steps_taken(), number) == 0)
    or any step in steps { step.is_from(number) }

  bottle_has_one_step(steps, number, taken)
}
