// What the log keeps when a round is given up, so that the next plan counts on just what's left.
import ./recipe { Vessel }
import ./round { Round, steps_draw_on }
import ./spare { Levels, empty }
import ./step { Step, bottle_has_one_step, drawn, drawn_from_spare }
import ./storm { Loss, Storm }

part proofs/leftovers

// What a bottle and its spare were each last known to hold, less what has been poured from each.
pub spec fn unpoured(round: Round, before: Storm, number: Int) -> (Int, Int) {
  known =
    round.steps().first_where(step => step.is_from(number))?.levels() else before.levels(number)
  from_spare = drawn_from_spare(round.steps_taken(), number)
  from_bottle = drawn(round.steps_taken(), number) - from_spare
  (known.bottle - from_bottle, known.spare - from_spare)
}

pub spec fn is_logged_at(storm: Storm, number: Int, left: (Int, Int)) -> Bool {
  storm.levels(number).bottle == left.0 and storm.levels(number).spare == left.1
}

// The two are the same log, but for the levels and reasons of the bottles in this round.
pub spec fn changes_only_its_bottles(round: Round, before: Storm, after: Storm) -> Bool {
  after.differs_only_in_levels(before)
    and after.filled().size == before.filled().size
    and every number in 1..=before.filled().size {
      (after.levels(number) == before.levels(number) and after.loss(number) == before.loss(number))
        or any step in round.steps() { step.is_from(number) }
    }
}

pub spec fn has_leftovers(round: Round, before: Storm, after: Storm) -> Bool {
  changes_only_its_bottles(round, before, after) and every number in 1..=before.filled().size {
    is_logged_at(after, number, unpoured(round, before, number))
  }
}

fn left_of(step: Step, is_taken: Bool) -> Levels {
  if is_taken { step.remainder() } else { step.levels() }
}

// A bottle that was found empty is noted as dropped.
pub fn log_leftovers(edit storm: Storm, round: Round) {
  proved require round.draws_on(storm)
  claim succeeds and has_leftovers(round, old storm, storm)
  claim every step in round.steps() {
    if step.source.vessel is :bottle(number) {
      storm.loss(number) == if step.levels() == empty { some(Loss.dropped) } else { none }
    }
  }

  spec (before, steps) = (storm, round.steps())
  proof steps_draw_on(round, before)
  taken = round.steps_taken().size
  for at, step in round.steps() {
    invariant storm.differs_only_in_levels(before) and storm.filled().size == before.filled().size
    invariant every i in 0..at {
      if steps[i].source.vessel is :bottle(done) {
        storm.levels(done) == left_of(steps[i], i < taken)
          and storm.loss(done) == if steps[i].levels() == empty { some(Loss.dropped) } else { none }
      }
    }

    invariant every other in 1..=before.filled().size {
      (storm.levels(other) == before.levels(other) and storm.loss(other) == before.loss(other))
        or any i in 0..at { steps[i].is_from(other) }
    }

    :bottle(number) = step.source.vessel else continue
    loss: Loss? = if step.levels() == empty { :dropped } else { none }
    storm.set_levels(number, left_of(step, at < taken), loss)
  }

  prove every number in 1..=before.filled().size {
    is_logged_at(storm, number, unpoured(round, before, number))
  } by {
    one_step_leaves_it(round, before, number)
  }
}

// `short` was found short while the jug was empty, and `shrunk` has its true levels. No mixture
// went without it, so if it's empty, it's simply lost.
pub fn log_shortage(edit storm: Storm, shrunk: Round, short: Vessel) {
  proved require shrunk.draws_on(storm)
  claim succeeds and has_leftovers(shrunk, old storm, storm)
  claim every step in shrunk.steps() {
    if step.source.vessel is :bottle(number) {
      is_dropped = step.levels() == empty and step.source.vessel != short
      storm.loss(number) == if is_dropped { some(Loss.dropped) } else { none }
    }
  }

  proof steps_draw_on(shrunk, storm)
  log_leftovers(edit storm, shrunk)
  if short is :bottle(number)
      and shrunk.steps().any(step => step.source.vessel == short and step.levels() == empty) {
    storm.set_levels(number, empty, none)
  }
}
