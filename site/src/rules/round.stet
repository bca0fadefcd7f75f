// One pass through a recipe, a step at a time.
import json { Json }
import ./crate { Crate }
import ./marks { Marks, marks_add_up, marks_are_apart }
import ./measures { Milliliters }
import ./recipe { Recipe, Source, follows_the_flow, is_nearest, runoff_of, shrinks_only_as_needed }
import ./spare { Levels, Spare, empty }
import ./step { Step, already_in_jug, has_no_bottle_twice, is_within_log, moving }
import ./storm { Storm }

part recounts, shortages, proofs/round, proofs/shortages

// `earlier` has the steps that were taken under a recipe that had to be abandoned.
pub type Round {
  earlier: List<Step>,
  pub readonly recipe: Recipe,
  done: Size = 0,
  recounts: List<Recount> = [],
}
  claim @done <= @recipe.sources.size
  claim @earlier.sum(step => step.change()) == @recipe.sources.sum(already_in_jug)
  claim every step in @earlier { step.marks == @recipe.marks }
  // The jug is poured down before more is added to it, and each bottle has just one step.
  claim every at in 1..@recipe.sources.size { @recipe.sources[at].vessel is not :jug }
  claim has_no_bottle_twice(@earlier.map(step => step.source) + @recipe.sources)
  claim every recount in @recounts {
    recount.at < @recipe.sources.size
      and @recipe.sources[recount.at].spare is not none
      and @recipe.pours[recount.at] <= recount.levels.in_whole_marks(@recipe.marks)
  }

pub Round is Json

pub fn Round.new(recipe: Recipe) -> Round {
  require every source in recipe.sources { source.vessel is not :jug }
  proved require has_no_bottle_twice(recipe.sources)
  claim result.is_first()
  claim result.recipe == recipe and result.steps().size == recipe.sources.size
  claim moving(result.steps_taken()).is_empty() and result.in_jug() == 0
  claim every step in result.steps() { step.levels() == step.source.levels() }

  Round { earlier: [], recipe }
}

fn Round.step(self, at: Int) -> Step {
  found = @recounts.last_where(recount => recount.at == at)?.levels
  Step { source: @recipe.sources[at], amount: @recipe.pours[at], found, marks: @recipe.marks }
}

fn Round.steps_before(self, end: Size) -> List<Step> {
  require end <= @recipe.sources.size
  claim result.size == @earlier.size + end and result[..@earlier.size] == @earlier
  claim every at in 0..end { result[@earlier.size + at] == @step(at) }
  claim result.sum(step => step.change())
    == @recipe.pours[..end].sum(pour => pour) + @recipe.sources[end..].sum(already_in_jug)

  var steps = @earlier
  for at in 0..end { steps.push(@step(at)) }
  steps
}

// Steps that would move no water are passed over.
fn Round.position(self) -> Size {
  claim @done <= result <= @recipe.sources.size
  claim every at in @done..result { @step(at).change() == 0 }
  claim result == @recipe.sources.size or @step(result).change() != 0

  for at in @done..@recipe.sources.size {
    if @step(at).change() != 0 { return at }
  }

  @recipe.sources.size
}

pub fn Round.steps(self) -> List<Step> {
  // However often the mixture has shrunk, what's poured in less what's poured off is its size.
  claim result.sum(step => step.change()) == @recipe.total
  claim every at, source in @recipe.sources {
    step = result[result.size - @recipe.sources.size + at]
    step.source == source and step.amount == @recipe.pours[at]
  }

  @steps_before(@recipe.sources.size)
}

pub fn Round.steps_taken(self) -> List<Step> {
  claim result.size <= @steps().size and result == @steps()[..result.size]

  @steps_before(@position())
}

pub fn Round.in_jug(self) -> Int { @steps_taken().sum(step => step.change()) }

pub fn Round.next_step(self) -> Step? {
  // She's led on until every step is taken, and by then the jug holds exactly the stated mixture.
  claim result == @steps().get(@steps_taken().size)
  claim if result is some(step) { step.change() != 0 } else { @in_jug() == @recipe.total }

  at = @position()
  if at < @recipe.sources.size { @step(at) } else { none }
}

// The step that `before` showed has been taken, and no other that moves water.
pub spec fn is_one_step_on(before: Round, after: Round) -> Bool {
  step = before.next_step() else return false
  after.recipe == before.recipe
    and after.steps() == before.steps()
    and moving(after.steps_taken()) == moving(before.steps_taken()) + [step]
    and after.in_jug() == before.in_jug() + step.change()
}

pub fn Round.advance(edit self) {
  claim if old @next_step() is not none { is_one_step_on(old self, self) }

  @done = min(@position() + 1, @recipe.sources.size)
  prove if old @next_step() is not none { is_one_step_on(old self, self) } by {
    idle_steps_change_nothing(old self, self)
  }
}

pub spec fn Round.has_begun(self) -> Bool {
  any at in 0..@done { @step(at).change() != 0 }
}

// Returns false if no step of this round has been taken.
pub fn Round.go_back(edit self) -> Bool {
  claim if result { is_one_step_on(self, old self) } else { identical(self, old self) }
  claim result == old @has_begun()

  for at in reverse 0..@done {
    if @step(at).change() != 0 {
      @done = at
      proof idle_steps_change_nothing(self, old self)
      return true
    }
  }

  false
}

pub type Act = start | step(Step) | shortage(number: Int) | recount

// What was done last, which is what Back would take back.
pub fn Round.latest_act(self) -> Act {
  claim (result is :recount) == @was_just_recounted()
  claim match result {
    :recount => true
    :step(step) => step.change() != 0 and any at in 0..@done {
      @step(at) == step and every later in at + 1..@done { @step(later).change() == 0 }
    }
    :start => @earlier.is_empty() and not @has_begun()
    :shortage(number) => not @has_begun() and @recipe.sources[1].vessel == :bottle(number)
  }

  if @was_just_recounted() { return :recount }
  var before = copy self
  if before.go_back() {
    return :step(before.next_step() else panic("a step was taken back"))
  }

  if @earlier.is_empty() { return :start }
  :shortage(@recipe.sources[1].vessel.number() else panic("the short bottle follows the jug"))
}

pub spec fn Round.is_first(self) -> Bool {
  @earlier.is_empty() and every source in @recipe.sources { source.vessel is not :jug }
}

// Each bottle is in the log with its own spare, and the two are planned on for no more than the log
// says. Neither was found to be overfull.
pub spec fn Round.draws_on(self, storm: Storm) -> Bool {
  (every step in @earlier { step.draws_on(storm) })
    and (every recount in @recounts { recount.levels.fit(storm.crate) })
    and every source in @recipe.sources { is_within_log(source, storm, @recipe.marks) }
}

// Says whether the bottle in hand could have been mixed into other water, before its spare was
// found to hold `in_spare`. If the jug had nothing else, it could just be poured back.
pub fn Round.could_be_half_poured(self, in_spare: Milliliters, crate: Crate) -> Bool {
  step = @next_step() else return false
  step.takes_from_both() and @in_jug() > 0 and in_spare <= crate.size
}
