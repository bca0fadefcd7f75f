// One pass through a recipe, a step at a time.
import json { Json }
import ./measures { Milliliters }
import ./recipe { Recipe, Source, follows_the_flow }

// `amount` is what the source gives to the mixture. For the jug, that's what stays in it.
pub data Step { source: Source, amount: Milliliters } where amount <= source.holds
pub Step is Json

fn already_in_jug(source: Source) -> Int {
  if source.vessel is :jug { source.holds } else { 0 }
}

// What the step adds to the jug, which is negative when some has to be poured off.
pub fn Step.change(self) -> Int { @amount - already_in_jug(@source) }

// `earlier` has the steps that were taken under a recipe that had to be abandoned.
pub type Round { earlier: List<Step>, pub readonly recipe: Recipe, done: Size = 0 }
  claim @done <= @recipe.sources.size
  claim @earlier.sum(step => step.change()) == @recipe.sources.sum(already_in_jug)

pub Round is Json

pub fn Round.new(recipe: Recipe) -> Round {
  require every source in recipe.sources { source.vessel is not :jug }

  Round { earlier: [], recipe }
}

fn Round.step(self, at: Int) -> Step {
  Step { source: @recipe.sources[at], amount: @recipe.pours[at] }
}

fn Round.steps_before(self, end: Size) -> List<Step> {
  require end <= @recipe.sources.size
  claim result.sum(step => step.change())
    == @recipe.pours[..end].sum(pour => pour) + @recipe.sources[end..].sum(already_in_jug)

  var steps = @earlier
  for at in 0..end { steps.push(@step(at)) }
  steps
}

// Steps that would move no water are passed over.
fn Round.position(self) -> Size {
  for at in @done..@recipe.sources.size {
    if @step(at).change() != 0 { return at }
  }

  @recipe.sources.size
}

pub fn Round.steps(self) -> List<Step> {
  // However often the mixture has shrunk, what's poured in less what's poured off is its size.
  claim result.sum(step => step.change()) == @recipe.total

  @steps_before(@recipe.sources.size)
}

pub fn Round.steps_taken(self) -> List<Step> { @steps_before(@position()) }
pub fn Round.in_jug(self) -> Int { @steps_taken().sum(step => step.change()) }

pub fn Round.next_step(self) -> Step? {
  at = @position()
  if at < @recipe.sources.size { @step(at) } else { none }
}

pub fn Round.advance(edit self) { @done = min(@position() + 1, @recipe.sources.size) }

// Returns false if no step of this round has been taken.
pub fn Round.go_back(edit self) -> Bool {
  for at in reverse 0..@done {
    if @step(at).change() != 0 {
      @done = at
      return true
    }
  }

  false
}

// The bottle in hand turns out to hold only `holds`. What's in the jug can't be unmixed, but its
// proportions are right. So the jug is the first ingredient of a smaller recipe, and stands for all
// the runoff that has been poured. An empty bottle's period is dropped from the mixture.
pub fn Round.with_shortage(self, holds: Milliliters) -> Round {
  claim result.recipe.total <= @recipe.total
  claim if @next_step() is some(step) and step.source.vessel is :bottle(_) {
    follows_the_flow(result.recipe)
      and result.recipe.sources[1].vessel == step.source.vessel
      and result.recipe.pours[1] <= holds
  }

  at = @position()
  in_hand = @recipe.sources.get(at) else return self
  if in_hand.vessel is :jug { return self }
  in_jug = @recipe.pours[..at].sum(pour => pour)
  poured_runoff = @recipe.sources[..at].sum(source => source.runoff)
  jug = Source { vessel: :jug, runoff: if in_jug == 0 { 0 } else { poured_runoff }, holds: in_jug }
  short = Source { ..in_hand, runoff: if holds == 0 { 0 } else { in_hand.runoff }, holds }
  var sources: List<Source> = [jug, short]
  sources.extend(@recipe.sources[at + 1..])
  Round { earlier: @steps_before(at), recipe: Recipe(sources, @recipe.total) }
}
