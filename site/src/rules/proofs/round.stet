part of round

proof fn only_one_step_moves(steps: [Step], from: Int, to: Int) {
  require 0 <= from < to <= steps.size and steps[from].change() != 0
  require every at in from + 1..to { steps[at].change() == 0 }
  claim moving(steps[..to]) == moving(steps[..from]) + [steps[from]]
  claim steps[..to].sum(step => step.change())
    == steps[..from].sum(step => step.change()) + steps[from].change()

  if to > from + 1 { only_one_step_moves(steps, from, to - 1) }
}

proof fn idle_steps_change_nothing(before: Round, after: Round) {
  require identical(after.earlier, before.earlier) and identical(after.recipe, before.recipe)
  require identical(after.recounts, before.recounts)
  require before.position() < after.position()
  require every at in before.position() + 1..after.position() { before.step(at).change() == 0 }
  claim is_one_step_on(before, after)

  (steps, from, to) = (before.steps(), before.steps_taken().size, after.steps_taken().size)
  prove every at in from + 1..to { steps[at] == before.step(at - before.earlier.size) }
  only_one_step_moves(steps, from, to)
  prove after.steps() == steps
  prove before.steps_taken() == steps[..from] and after.steps_taken() == steps[..to]
}

pub proof fn steps_draw_on(round: Round, storm: Storm) {
  require round.draws_on(storm)
  claim every step in round.steps() { step.draws_on(storm) }
  claim has_no_bottle_twice(round.steps().map(step => step.source))
}
