// What a spilled jug does to the log, beyond leaving each bottle with its leftovers.
import ./leftovers {
  changes_only_its_bottles, is_logged_at, log_leftovers, one_step_leaves_it, unpoured,
}
import ./marks { Marks }
import ./measures { Milliliters }
import ./round { Round, steps_draw_on }
import ./spare { Levels, empty }
import ./step { Step, drawn }
import ./storm { Loss, Storm }

part proofs/spill

// A bottle that was poured into the spilled jug keeps `left`, unless there's no whole mark in it or
// its spare. Then it's used up, and both hold 0.
spec fn keeps_or_is_used_up(after: Storm, number: Int, left: (Int, Int), marks: Marks) -> Bool {
  if left.0 < marks and left.1 < marks {
    after.combined(number) == 0 and after.loss(number) == :used_up
  } else {
    is_logged_at(after, number, left)
  }
}

spec fn is_left_by_spill(round: Round, before: Storm, after: Storm, number: Int) -> Bool {
  left = unpoured(round, before, number)
  if drawn(round.steps_taken(), number) > 0 {
    keeps_or_is_used_up(after, number, left, round.recipe.marks)
  } else {
    is_logged_at(after, number, left)
  }
}

// An empty bottle was used up if it had a pour, and otherwise it had been dropped.
spec fn has_its_reason(round: Round, after: Storm, number: Int) -> Bool {
  every step in round.steps() {
    if step.is_from(number) and after.combined(number) == 0 {
      after.loss(number) == if step.amount > 0 { Loss.used_up } else { Loss.dropped }
    }
  }
}

spec fn tells_of_spill(round: Round, before: Storm, after: Storm) -> Bool {
  after.had_spill
    and changes_only_its_bottles(round, before, after)
    and every number in 1..=before.filled().size { has_its_reason(round, after, number) }
}

pub spec fn is_after_spill(round: Round, before: Storm, after: Storm) -> Bool {
  tells_of_spill(round, before, after)
    and every number in 1..=before.filled().size { is_left_by_spill(round, before, after, number) }
}

// It's a spill in which the bottle in hand was poured too, and its spare has `in_spare`.
pub spec fn is_after_half_pour(
  round: Round,
  in_spare: Milliliters,
  before: Storm,
  after: Storm,
) -> Bool {
  step = round.next_step() else return false
  left = (step.levels().bottle - step.split().bottle, Int(in_spare))
  tells_of_spill(round, before, after) and every number in 1..=before.filled().size {
    if step.is_from(number) {
      keeps_or_is_used_up(after, number, left, round.recipe.marks)
    } else {
      is_left_by_spill(round, before, after, number)
    }
  }
}

// The specs above take the round's word for what each bottle held. This one holds the round to the
// old log, so that water that went down the drain is never counted on again: what's left and what
// was spilled come to no more than was logged. Only a pair that was measured again can have more.
pub spec fn gains_no_water(round: Round, before: Storm, after: Storm, number: Int) -> Bool {
  own = round.steps().first_where(step => step.is_from(number))
  between_marks = if own is some(step) {
    step.source.combined - step.source.backed_by_log(step.marks)
  } else {
    0
  }

  after.combined(number) + drawn(round.steps_taken(), number)
    <= (own?.found?.combined() else (before.combined(number) + between_marks))
}

pub fn log_spill(edit storm: Storm, round: Round) {
  proved require round.draws_on(storm)
  claim succeeds and is_after_spill(round, old storm, storm)
  claim every number in 1..=storm.filled().size { gains_no_water(round, old storm, storm, number) }

  // Only the steps that were taken count, so the bottle in hand keeps all that it had.
  claim if round.next_step() is some(step) and step.source.vessel is :bottle(number) {
    round.steps().has(step) and storm.levels(number) == step.levels()
  }

  spec before = storm
  proof steps_draw_on(round, before)
  log_leftovers(edit storm, round)
  spec (drained, steps) = (storm, round.steps())
  for _at, step in round.steps_taken() {
    invariant storm.differs_only_in_levels(before) and storm.filled().size == before.filled().size
    invariant has_used_up(steps, _at, drained, storm)

    if step.source.vessel is :bottle(number) and is_used_up(step) {
      storm.set_levels(number, empty, :used_up)
    }
  }

  storm.note_spill()
  prove every number in 1..=before.filled().size {
    is_left_by_spill(round, before, storm, number)
      and gains_no_water(round, before, storm, number)
      and has_its_reason(round, storm, number)
      and is_kept_if_in_hand(round, storm, number)
  } by {
    spill_leaves_one_bottle(round, before, drained, storm, number)
  }
}

// Less than a mark can't be poured, so a spill that leaves only that has used the bottle up.
fn is_used_up(step: Step) -> Bool {
  step.amount > 0 and step.remainder().in_whole_marks(step.marks) == 0
}

pub fn log_half_pour(edit storm: Storm, round: Round, in_spare: Milliliters) {
  proved require round.draws_on(storm) and round.could_be_half_poured(in_spare, storm.crate)
  claim succeeds and is_after_half_pour(round, in_spare, old storm, storm)
  claim every number in 1..=storm.filled().size {
    round.next_step()?.source.vessel == :bottle(number)
      or gains_no_water(round, old storm, storm, number)
  }

  step = round.next_step() else panic("a half-poured pair is in hand")
  number = step.source.vessel.number() else panic("only a bottle has a spare")
  proof steps_draw_on(round, storm)
  log_spill(edit storm, round)
  left = Levels { ..step.remainder(), spare: in_spare }
  if left.in_whole_marks(step.marks) == 0 {
    storm.set_levels(number, empty, :used_up)
  } else {
    storm.set_levels(number, left, none)
  }
}
