// A pair that's measured again, and still holds its pour between them. Only its split changes.
part of round

// The pair at `at` in the recipe was measured again, which changed no share.
data Recount { at: Size, levels: Levels }
Recount is Json

// The pair in hand has been measured again since the last step was taken.
pub fn Round.was_just_recounted(self) -> Bool { @recounts.last()?.at == @position() }

// `after` has one more measurement of the pair in hand, and is otherwise the same.
pub spec fn is_one_recount_on(before: Round, after: Round) -> Bool {
  last = after.recounts.last() else return false
  after.recounts == before.recounts + [last]
    and last.at == before.position()
    and identical(after.earlier, before.earlier)
    and identical(after.recipe, before.recipe)
    and after.done == before.done
}

// The pair in hand turns out to hold `found`, which is still enough for its pour.
pub fn Round.recount(edit self, found: Levels) {
  require @next_step() is some(step)
    and step.source.spare is not none
    and not step.needs_more_than(found)
  claim is_one_recount_on(old self, self) and @was_just_recounted()

  // Only the split of this one step changes.
  claim @steps_taken() == old @steps_taken() and @steps().size == old @steps().size
  claim every at, was in old @steps() {
    @steps()[at] == if at == @steps_taken().size { Step { ..was, found } } else { was }
  }

  claim @next_step()?.levels() == found
  claim every storm: Storm {
    if (old self).draws_on(storm) and found.fit(storm.crate) { @draws_on(storm) }
  }

  @recounts.push(Recount { at: @position(), levels: found })
}

pub fn Round.take_back_recount(edit self) {
  require @was_just_recounted()
  claim is_one_recount_on(self, old self)

  _ = @recounts.pop()
}
