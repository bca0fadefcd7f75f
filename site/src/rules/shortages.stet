// A bottle that's found short, and the smaller round that then takes this one's place.
part of round

// What comes of measuring the bottle in hand, and any spare.
pub type Finding =
  | no_change        // There's enough, and it's a lone bottle or a pair that has what was known.
  | new_split        // A pair has enough between them, at other levels.
  | fresh_plan       // It's short, and the jug is empty.
  | cannot_keep      // It's short, with some water but no whole mark.
  | smaller_mixture  // It's short, and the mixture shrinks to fit it.

// `step` is the one in hand.
pub fn Round.finding(self, step: Step, found: Levels) -> Finding {
  if not step.needs_more_than(found) {
    return if step.source.spare is none or found == step.levels() { :no_change } else { :new_split }
  }

  if @in_jug() == 0 { return :fresh_plan }
  if @cannot_keep(found) { :cannot_keep } else { :smaller_mixture }
}

// This round takes up where `before` was abandoned, at a bottle that was short. Its jug stands for
// all that had been poured, and every other vessel stands for what it did, unless it's empty.
pub spec fn Round.continues(self, before: Round) -> Bool {
  at = @earlier.size - before.earlier.size
  (planned, sources) = (before.recipe.sources, @recipe.sources)
  0 < at < planned.size
    and @recipe.marks == before.recipe.marks
    and @earlier[..before.earlier.size] == before.earlier
    and (every i in 0..at {
      taken = @earlier[before.earlier.size + i]
      taken.source == planned[i]
        and taken.amount == before.recipe.pours[i]
        and taken.found == before.step(i).found
    })
    and sources.size == planned.size - at + 1
    and sources[0].vessel is :jug
    and sources[0].runoff == runoff_of(planned[..at])
    and sources[0].combined == before.recipe.pours[..at].sum(pour => pour)
    and sources[0].combined > 0
    and sources[1].vessel == planned[at].vessel
    and sources[1].backed_by_log(@recipe.marks) < planned[at].backed_by_log(@recipe.marks)
    and sources[1].runoff == (if sources[1].combined == 0 { 0 } else { planned[at].runoff })
    and sources[2..] == planned[at + 1..]
}

// The mixture shrinks, to the largest of which the short bottle holds its exact share in whole
// marks. If the bottle is empty, the mixture loses that bottle's pour, and at most one more mark to
// rounding.
pub spec fn shrinks_to_fit(before: Recipe, step: Step, found: Levels, total: Int) -> Bool {
  if found.combined() == 0 {
    return 0 <= before.total - step.amount - total <= before.marks
  }

  (runoff, in_marks) = (step.source.runoff, found.in_whole_marks(before.marks))
  total < before.total
    and total * runoff <= in_marks * runoff_of(before.sources) < (total + before.marks) * runoff
}

// The bottle in hand and any spare turn out to hold only `found`. What's in the jug can't be
// unmixed, but its proportions are right. So the jug is the first ingredient of a smaller recipe,
// and stands for all the runoff that has been poured. An empty bottle's period is dropped from the
// mixture.
pub fn Round.with_shortage(self, found: Levels) -> Round {
  require found.spare == 0 or @next_step()?.source.spare is not none

  spec in_marks = found.in_whole_marks(@recipe.marks)
  claim result.recipe.total <= @recipe.total and result.recipe.marks == @recipe.marks
  claim if @next_step() is some(step) and step.source.vessel is :bottle(_) and @in_jug() > 0 {
    in_marks >= step.amount or result.continues(self)
  }

  claim if @next_step() is some(step)
      and (if step.source.spare is none { found.combined() } else { in_marks })
        <= step.source.backed_by_log(step.marks) {
    every storm: Storm {
      if @draws_on(storm) and found.fit(storm.crate) { result.draws_on(storm) }
    }
  }

  claim if @next_step() is some(step) and step.source.vessel is :bottle(_) {
    follows_the_flow(result.recipe)
      and not result.has_begun()
      and result.recounts.is_empty()
      and result.recipe.sources[1].vessel == step.source.vessel
      and result.recipe.sources[1].levels() == found
      and result.recipe.pours[1] <= in_marks
      and (in_marks >= step.amount or shrinks_to_fit(@recipe, step, found, result.recipe.total))
      and (@in_jug() <= 0 or @cannot_keep(found) or result.recipe.total > 0)
  }

  at = @position()
  in_hand = @recipe.sources.get(at) else return self
  if in_hand.vessel is :jug { return self }
  in_jug = @recipe.pours[..at].sum(pour => pour)
  prove @in_jug() == in_jug
  proof marks_add_up(@recipe.pours[..at], @recipe.marks)
  poured_runoff = @recipe.sources[..at].sum(source => source.runoff)
  jug = Source { vessel: :jug, runoff: poured_runoff, combined: in_jug }
  short = Source {
    ..in_hand,
    runoff: if found.combined() == 0 { 0 } else { in_hand.runoff },
    combined: found.combined(),
    spare: in_hand.spare.map(it => Spare { ..it, holds: found.spare }),
  }

  var sources: List<Source> = [jug, short]
  sources.extend(@recipe.sources[at + 1..])
  wanted = @recipe.total - (if short.combined == 0 { @recipe.pours[at] } else { 0 })
  recipe = Recipe(sources, wanted, @recipe.marks)
  proof shortage_sets_the_size(@recipe, at, recipe)
  Round { earlier: @steps_before(at), recipe }
}

// The bottle in hand has some water, but not a whole mark. Keeping it would have her pour off the
// whole jug, and end with nothing.
fn Round.cannot_keep(self, found: Levels) -> Bool {
  @in_jug() > 0 and found.combined() > 0 and found.in_whole_marks(@recipe.marks) == 0
}

// The mixture without the bottle in hand, if that's larger than one that makes do with `found`.
pub fn Round.larger_without(self, found: Levels) -> Round? {
  require found.spare == 0 or @next_step()?.source.spare is not none
  claim (result is not none)
    == (@in_jug() > 0
      and @next_step() is some(step)
      and step.source.vessel is :bottle(_)
      and found.in_whole_marks(@recipe.marks) < step.amount
      and @with_shortage(empty).recipe.total > @with_shortage(found).recipe.total)

  // What she's shown is what entering 0 would give, and it costs just that bottle's pour.
  claim if result is some(without) and @next_step() is some(step) {
    without == @with_shortage(empty)
      and without.recipe.total >= @recipe.total - step.amount - @recipe.marks
  }

  step = try @next_step()
  if @in_jug() <= 0 or step.source.vessel is :jug or not step.needs_more_than(found) { return none }
  without = @with_shortage(empty)
  if without.recipe.total > @with_shortage(found).recipe.total { without } else { none }
}
