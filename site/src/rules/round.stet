// One pass through a recipe, a step at a time.
import json { Json }
import ./crate { Crate }
import ./marks { Marks, marks_add_up, marks_are_apart }
import ./measures { Milliliters }
import ./recipe { Recipe, Source, follows_the_flow, is_nearest, runoff_of, shrinks_only_as_needed }
import ./spare { Levels, Spare, empty }
import ./storm { Storm }

part proofs/round

// `amount` is what the source gives to the mixture. For the jug, that's what stays in it.
// `found` is there if the bottle and its spare were measured again, and held enough between them.
pub data Step { source: Source, amount: Milliliters, found: Levels? = none, marks: Marks = 1 }
  where amount % marks == 0
    and amount <= source.in_whole_marks(marks)
    and source.suits(marks)
    and (found is none
      or (source.spare is not none and amount <= (found?.in_whole_marks(marks) else 0)))

pub Step is Json

// What the bottle and its spare were last known to hold, before this step.
pub fn Step.levels(self) -> Levels { @found else @source.levels() }

// What comes from each of them.
pub fn Step.split(self) -> Levels {
  claim result.combined() == @amount
    and result.bottle <= @levels().bottle
    and result.spare <= @levels().spare
  claim result.spare == 0
    or (@source.spare is not none and @levels().bottle - result.bottle < @marks)

  @levels().split(@amount, @marks)
}

pub fn Step.takes_from_both(self) -> Bool { @split().bottle > 0 and @split().spare > 0 }

// Says whether the step's bottle, and any spare, would be short at these levels.
pub fn Step.needs_more_than(self, found: Levels) -> Bool { found.in_whole_marks(@marks) < @amount }

// What's left in each of them afterward.
pub fn Step.remainder(self) -> Levels {
  (had, poured) = (@levels(), @split())
  Levels { bottle: had.bottle - poured.bottle, spare: had.spare - poured.spare }
}

// Says whether this step's bottle, and its spare if it has one, could be found at these levels.
pub fn Step.could_hold(self, found: Levels, crate: Crate) -> Bool {
  @source.vessel is not :jug
    and found.fit(crate)
    and (found.spare == 0 or @source.spare is not none)
}

fn already_in_jug(source: Source) -> Int {
  if source.vessel is :jug { source.combined } else { 0 }
}

// What the step adds to the jug, which is negative when some has to be poured off.
pub fn Step.change(self) -> Int {
  claim result == if @source.vessel is :bottle(_) { @amount } else { @amount - @source.combined }

  @amount - already_in_jug(@source)
}

// The steps that the technician is really asked to take.
pub spec fn moving(steps: [Step]) -> [Step] { steps.filter(step => step.change() != 0) }

// The pair at `at` in the recipe was measured again, which changed no share.
data Recount { at: Size, levels: Levels }
Recount is Json

// `earlier` has the steps that were taken under a recipe that had to be abandoned.
pub type Round {
  earlier: List<Step>,
  pub readonly recipe: Recipe,
  done: Size = 0,
  recounts: List<Recount> = [],
}
  claim @done <= @recipe.sources.size
  claim @earlier.sum(step => step.change()) == @recipe.sources.sum(already_in_jug)
  claim every step in @earlier { step.marks == @recipe.marks }
  // The jug is poured down before more is added to it, and each bottle has just one step.
  claim every at in 1..@recipe.sources.size { @recipe.sources[at].vessel is not :jug }
  claim has_no_bottle_twice(@earlier.map(step => step.source) + @recipe.sources)
  claim every recount in @recounts {
    recount.at < @recipe.sources.size
      and @recipe.sources[recount.at].spare is not none
      and @recipe.pours[recount.at] <= recount.levels.in_whole_marks(@recipe.marks)
  }

pub Round is Json

pub spec fn has_no_bottle_twice(sources: [Source]) -> Bool {
  every later in 0..sources.size {
    every earlier in 0..later {
      sources[later].vessel is :jug or sources[earlier].vessel != sources[later].vessel
    }
  }
}

pub fn Round.new(recipe: Recipe) -> Round {
  require every source in recipe.sources { source.vessel is not :jug }
  proved require has_no_bottle_twice(recipe.sources)
  claim result.is_first()
  claim result.recipe == recipe and result.steps().size == recipe.sources.size
  claim moving(result.steps_taken()).is_empty() and result.in_jug() == 0
  claim every step in result.steps() { step.levels() == step.source.levels() }

  Round { earlier: [], recipe }
}

fn Round.step(self, at: Int) -> Step {
  found = @recounts.last_where(recount => recount.at == at)?.levels
  Step { source: @recipe.sources[at], amount: @recipe.pours[at], found, marks: @recipe.marks }
}

fn Round.steps_before(self, end: Size) -> List<Step> {
  require end <= @recipe.sources.size
  claim result.size == @earlier.size + end and result[..@earlier.size] == @earlier
  claim every at in 0..end { result[@earlier.size + at] == @step(at) }
  claim result.sum(step => step.change())
    == @recipe.pours[..end].sum(pour => pour) + @recipe.sources[end..].sum(already_in_jug)

  var steps = @earlier
  for at in 0..end { steps.push(@step(at)) }
  steps
}

// Steps that would move no water are passed over.
fn Round.position(self) -> Size {
  claim @done <= result <= @recipe.sources.size
  claim every at in @done..result { @step(at).change() == 0 }
  claim result == @recipe.sources.size or @step(result).change() != 0

  for at in @done..@recipe.sources.size {
    if @step(at).change() != 0 { return at }
  }

  @recipe.sources.size
}

pub fn Round.steps(self) -> List<Step> {
  // However often the mixture has shrunk, what's poured in less what's poured off is its size.
  claim result.sum(step => step.change()) == @recipe.total
  claim every at, source in @recipe.sources {
    step = result[result.size - @recipe.sources.size + at]
    step.source == source and step.amount == @recipe.pours[at]
  }

  @steps_before(@recipe.sources.size)
}

pub fn Round.steps_taken(self) -> List<Step> {
  claim result.size <= @steps().size and result == @steps()[..result.size]

  @steps_before(@position())
}

pub fn Round.in_jug(self) -> Int { @steps_taken().sum(step => step.change()) }

pub fn Round.next_step(self) -> Step? {
  // She's led on until every step is taken, and by then the jug holds exactly the stated mixture.
  claim result == @steps().get(@steps_taken().size)
  claim if result is some(step) { step.change() != 0 } else { @in_jug() == @recipe.total }

  at = @position()
  if at < @recipe.sources.size { @step(at) } else { none }
}

// The step that `before` showed has been taken, and no other that moves water.
pub spec fn is_one_step_on(before: Round, after: Round) -> Bool {
  step = before.next_step() else return false
  after.recipe == before.recipe
    and after.steps() == before.steps()
    and moving(after.steps_taken()) == moving(before.steps_taken()) + [step]
    and after.in_jug() == before.in_jug() + step.change()
}

pub fn Round.advance(edit self) {
  claim if old @next_step() is not none { is_one_step_on(old self, self) }

  @done = min(@position() + 1, @recipe.sources.size)
  prove if old @next_step() is not none { is_one_step_on(old self, self) } by {
    idle_steps_change_nothing(old self, self)
  }
}

pub spec fn Round.has_begun(self) -> Bool {
  any at in 0..@done { @step(at).change() != 0 }
}

// Returns false if no step of this round has been taken.
pub fn Round.go_back(edit self) -> Bool {
  claim if result { is_one_step_on(self, old self) } else { identical(self, old self) }
  claim result == old @has_begun()

  for at in reverse 0..@done {
    if @step(at).change() != 0 {
      @done = at
      proof idle_steps_change_nothing(self, old self)
      return true
    }
  }

  false
}

// The pair in hand has been measured again since the last step was taken.
pub fn Round.was_just_recounted(self) -> Bool { @recounts.last()?.at == @position() }

// `after` has one more measurement of the pair in hand, and is otherwise the same.
pub spec fn is_one_recount_on(before: Round, after: Round) -> Bool {
  last = after.recounts.last() else return false
  after.recounts == before.recounts + [last]
    and last.at == before.position()
    and identical(after.earlier, before.earlier)
    and identical(after.recipe, before.recipe)
    and after.done == before.done
}

// The pair in hand turns out to hold `found`, which is still enough for its pour.
pub fn Round.recount(edit self, found: Levels) {
  require @next_step() is some(step)
    and step.source.spare is not none
    and not step.needs_more_than(found)
  claim is_one_recount_on(old self, self) and @was_just_recounted()

  // Only the split of this one step changes.
  claim @steps_taken() == old @steps_taken() and @steps().size == old @steps().size
  claim every at, was in old @steps() {
    @steps()[at] == if at == @steps_taken().size { Step { ..was, found } } else { was }
  }

  claim @next_step()?.levels() == found
  claim every storm: Storm {
    if (old self).draws_on(storm) and found.fit(storm.crate) { @draws_on(storm) }
  }

  @recounts.push(Recount { at: @position(), levels: found })
}

pub fn Round.take_back_recount(edit self) {
  require @was_just_recounted()
  claim is_one_recount_on(self, old self)

  _ = @recounts.pop()
}

pub type Act = start | step(Step) | shortage(number: Int) | recount

// What was done last, which is what Back would take back.
pub fn Round.latest_act(self) -> Act {
  claim (result is :recount) == @was_just_recounted()
  claim match result {
    :recount => true
    :step(step) => step.change() != 0 and any at in 0..@done {
      @step(at) == step and every later in at + 1..@done { @step(later).change() == 0 }
    }
    :start => @earlier.is_empty() and not @has_begun()
    :shortage(number) => not @has_begun() and @recipe.sources[1].vessel == :bottle(number)
  }

  if @was_just_recounted() { return :recount }
  var before = copy self
  if before.go_back() {
    return :step(before.next_step() else panic("a step was taken back"))
  }

  if @earlier.is_empty() { return :start }
  :shortage(@recipe.sources[1].vessel.number() else panic("the short bottle follows the jug"))
}

pub spec fn Round.is_first(self) -> Bool {
  @earlier.is_empty() and every source in @recipe.sources { source.vessel is not :jug }
}

// This round takes up where `before` was abandoned, at a bottle that was short. Its jug stands for
// all that had been poured, and every other vessel stands for what it did, unless it's empty.
pub spec fn Round.continues(self, before: Round) -> Bool {
  at = @earlier.size - before.earlier.size
  (planned, sources) = (before.recipe.sources, @recipe.sources)
  0 < at < planned.size
    and @recipe.marks == before.recipe.marks
    and @earlier[..before.earlier.size] == before.earlier
    and (every i in 0..at {
      taken = @earlier[before.earlier.size + i]
      taken.source == planned[i]
        and taken.amount == before.recipe.pours[i]
        and taken.found == before.step(i).found
    })
    and sources.size == planned.size - at + 1
    and sources[0].vessel is :jug
    and sources[0].runoff == runoff_of(planned[..at])
    and sources[0].combined == before.recipe.pours[..at].sum(pour => pour)
    and sources[0].combined > 0
    and sources[1].vessel == planned[at].vessel
    and sources[1].backed_by_log(@recipe.marks) < planned[at].backed_by_log(@recipe.marks)
    and sources[1].runoff == (if sources[1].combined == 0 { 0 } else { planned[at].runoff })
    and sources[2..] == planned[at + 1..]
}

// Each bottle is in the log with its own spare, and the two are planned on for no more than the log
// says. Neither was found to be overfull.
pub spec fn Round.draws_on(self, storm: Storm) -> Bool {
  (every step in @earlier { step.draws_on(storm) })
    and (every recount in @recounts { recount.levels.fit(storm.crate) })
    and every source in @recipe.sources { is_within_log(source, storm, @recipe.marks) }
}

pub spec fn Step.draws_on(self, storm: Storm) -> Bool {
  is_within_log(@source, storm, @marks) and if @found is some(found) { found.fit(storm.crate) }
}

pub spec fn is_within_log(source: Source, storm: Storm, marks: Marks) -> Bool {
  :bottle(number) = source.vessel else return true
  1 <= number <= storm.filled().size
    and source.backed_by_log(marks) <= storm.combined(number)
    and source.spare?.letter == storm.letter(number)
    and source.levels().fit(storm.crate)
}

// What the steps take out of one bottle and its spare.
pub spec fn drawn(steps: [Step], number: Int) -> Int {
  steps.sum(step => if step.is_from(number) { step.amount } else { 0 })
}

pub spec fn drawn_from_spare(steps: [Step], number: Int) -> Int {
  steps.sum(step => if step.is_from(number) { step.split().spare } else { 0 })
}

pub spec fn Step.is_from(self, number: Int) -> Bool {
  @source.vessel is :bottle(own) and own == number
}

// What the bottle and its spare were last known to hold, before any pour.
spec fn Round.known(self, storm: Storm, number: Int) -> Levels {
  @steps().first_where(step => step.is_from(number))?.levels() else storm.levels(number)
}

// Each bottle and each spare has what it was last known to hold, less what has been poured from it.
pub spec fn Round.leaves(self, before: Storm, after: Storm) -> Bool {
  after.differs_only_in_levels(before)
    and after.filled().size == before.filled().size
    and every number in 1..=before.filled().size { @leaves_bottle(before, after, number) }
}

pub spec fn Round.leaves_bottle(self, before: Storm, after: Storm, number: Int) -> Bool {
  known = @known(before, number)
  after.combined(number) == known.combined() - drawn(@steps_taken(), number)
    and after.levels(number).spare == known.spare - drawn_from_spare(@steps_taken(), number)
}

// Says whether the bottle in hand could have been mixed into other water, before its spare was
// found to hold `in_spare`. If the jug had nothing else, it could just be poured back.
pub fn Round.could_be_half_poured(self, in_spare: Milliliters, crate: Crate) -> Bool {
  step = @next_step() else return false
  step.takes_from_both() and @in_jug() > 0 and in_spare <= crate.size
}

// A spill leaves the same, with two differences. With `in_spare`, the bottle in hand has been
// poured too, and its spare has that. And a bottle that was poured from is used up if there's no
// whole mark in it or its spare, and both then hold 0.
pub spec fn Round.spill_leaves(self, before: Storm, after: Storm, in_spare: Milliliters?) -> Bool {
  after.differs_only_in_levels(before)
    and after.filled().size == before.filled().size
    and every number in 1..=before.filled().size {
      @spill_leaves_bottle(before, after, in_spare, number)
    }
}

pub spec fn Round.spill_leaves_bottle(
  self,
  before: Storm,
  after: Storm,
  in_spare: Milliliters?,
  number: Int,
) -> Bool {
  known = @known(before, number)
  from_spare = drawn_from_spare(@steps_taken(), number)
  (from_bottle, spare) = if in_spare is some(found)
      and @next_step() is some(step)
      and step.is_from(number) {
    (step.split().bottle, found)
  } else {
    (drawn(@steps_taken(), number) - from_spare, known.spare - from_spare)
  }

  bottle = known.bottle - from_bottle
  if from_bottle + from_spare > 0 and bottle < @recipe.marks and spare < @recipe.marks {
    after.combined(number) == 0 and after.loss(number) == :used_up
  } else {
    after.levels(number).bottle == bottle and after.levels(number).spare == spare
  }
}

// The mixture shrinks, to the largest of which the short bottle holds its exact share in whole
// marks. If the bottle is empty, the mixture loses that bottle's pour, and at most one more mark to
// rounding.
pub spec fn shrinks_to_fit(before: Recipe, step: Step, found: Levels, total: Int) -> Bool {
  if found.combined() == 0 {
    return 0 <= before.total - step.amount - total <= before.marks
  }

  (runoff, in_marks) = (step.source.runoff, found.in_whole_marks(before.marks))
  total < before.total
    and total * runoff <= in_marks * runoff_of(before.sources) < (total + before.marks) * runoff
}

// The bottle in hand and any spare turn out to hold only `found`. What's in the jug can't be
// unmixed, but its proportions are right. So the jug is the first ingredient of a smaller recipe,
// and stands for all the runoff that has been poured. An empty bottle's period is dropped from the
// mixture.
pub fn Round.with_shortage(self, found: Levels) -> Round {
  require found.spare == 0 or @next_step()?.source.spare is not none

  spec in_marks = found.in_whole_marks(@recipe.marks)
  claim result.recipe.total <= @recipe.total and result.recipe.marks == @recipe.marks
  claim if @next_step() is some(step) and step.source.vessel is :bottle(_) and @in_jug() > 0 {
    in_marks >= step.amount or result.continues(self)
  }

  claim if @next_step() is some(step)
      and (if step.source.spare is none { found.combined() } else { in_marks })
        <= step.source.backed_by_log(step.marks) {
    every storm: Storm {
      if @draws_on(storm) and found.fit(storm.crate) { result.draws_on(storm) }
    }
  }

  claim if @next_step() is some(step) and step.source.vessel is :bottle(_) {
    follows_the_flow(result.recipe)
      and not result.has_begun()
      and result.recounts.is_empty()
      and result.recipe.sources[1].vessel == step.source.vessel
      and result.recipe.sources[1].levels() == found
      and result.recipe.pours[1] <= in_marks
      and (in_marks >= step.amount or shrinks_to_fit(@recipe, step, found, result.recipe.total))
      and (@in_jug() <= 0 or @cannot_keep(found) or result.recipe.total > 0)
  }

  at = @position()
  in_hand = @recipe.sources.get(at) else return self
  if in_hand.vessel is :jug { return self }
  in_jug = @recipe.pours[..at].sum(pour => pour)
  prove @in_jug() == in_jug
  proof marks_add_up(@recipe.pours[..at], @recipe.marks)
  poured_runoff = @recipe.sources[..at].sum(source => source.runoff)
  jug = Source { vessel: :jug, runoff: poured_runoff, combined: in_jug }
  short = Source {
    ..in_hand,
    runoff: if found.combined() == 0 { 0 } else { in_hand.runoff },
    combined: found.combined(),
    spare: in_hand.spare.map(it => Spare { ..it, holds: found.spare }),
  }

  var sources: List<Source> = [jug, short]
  sources.extend(@recipe.sources[at + 1..])
  wanted = @recipe.total - (if short.combined == 0 { @recipe.pours[at] } else { 0 })
  recipe = Recipe(sources, wanted, @recipe.marks)
  proof shortage_sets_the_size(@recipe, at, recipe)
  Round { earlier: @steps_before(at), recipe }
}

// The bottle in hand has some water, but not a whole mark. Keeping it would have her pour off the
// whole jug, and end with nothing.
pub fn Round.cannot_keep(self, found: Levels) -> Bool {
  @in_jug() > 0 and found.combined() > 0 and found.in_whole_marks(@recipe.marks) == 0
}

// The mixture without the bottle in hand, if that's larger than one that makes do with `found`.
pub fn Round.larger_without(self, found: Levels) -> Round? {
  require found.spare == 0 or @next_step()?.source.spare is not none
  claim (result is not none)
    == (@in_jug() > 0
      and @next_step() is some(step)
      and step.source.vessel is :bottle(_)
      and found.in_whole_marks(@recipe.marks) < step.amount
      and @with_shortage(empty).recipe.total > @with_shortage(found).recipe.total)

  // What she's shown is what entering 0 would give, and it costs just that bottle's pour.
  claim if result is some(without) and @next_step() is some(step) {
    without == @with_shortage(empty)
      and without.recipe.total >= @recipe.total - step.amount - @recipe.marks
  }

  step = try @next_step()
  if @in_jug() <= 0 or step.source.vessel is :jug or not step.needs_more_than(found) { return none }
  without = @with_shortage(empty)
  if without.recipe.total > @with_shortage(found).recipe.total { without } else { none }
}
