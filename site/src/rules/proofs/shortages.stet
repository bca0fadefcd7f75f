part of round

proof fn shortage_sets_the_size(before: Recipe, at: Size, after: Recipe) {
  require at < before.sources.size and after.sources.size >= 2
  require every i in at..before.sources.size { before.sources[i].vessel is not :jug }

  spec (jug, short, marks) = (after.sources[0], after.sources[1], before.marks)
  spec step = Step { source: before.sources[at], amount: before.pours[at], marks }

  require after.marks == marks
  require jug.vessel is :jug and jug.runoff == runoff_of(before.sources[..at])
  require jug.combined == before.pours[..at].sum(pour => pour)
  require short.vessel is not :jug
  require short.runoff == if short.combined == 0 { 0 } else { step.source.runoff }
  require after.sources[2..] == before.sources[at + 1..]
  require shrinks_only_as_needed(
    after,
    before.total - (if short.combined == 0 { step.amount } else { 0 }),
  )

  claim short.in_whole_marks(marks) >= step.amount
    or shrinks_to_fit(before, step, short.levels(), after.total)

  claim jug.combined == 0
    or (short.combined > 0 and short.in_whole_marks(marks) == 0)
    or after.total > 0

  (whole, remaining) = (runoff_of(before.sources), runoff_of(after.sources))
  (runoff, larger) = (step.source.runoff, after.total + marks)
  prove whole == jug.runoff + runoff + runoff_of(before.sources[at + 1..])
  prove remaining == jug.runoff + short.runoff + runoff_of(after.sources[2..])
  prove is_nearest(jug.combined, before.total * jug.runoff, whole, marks)
  prove runoff_of(before.sources[..at + 1]) == jug.runoff + runoff
  prove jug.combined + step.amount <= before.total
  wanted = before.total - (if short.combined == 0 { step.amount } else { 0 })
  marks_are_apart(after.total, wanted, marks)

  // Any vessel with a whole mark in it has its share of a mixture of one mark.
  if jug.combined > 0 and (short.combined == 0 or short.in_whole_marks(marks) > 0) {
    prove remaining > 0
    prove every source in before.sources[at + 1..] {
      source.runoff == 0 or source.in_whole_marks(marks) > 0
    }

    prove every source in after.sources { source.has_its_share(marks, remaining, marks) } by {
      one_mark_is_enough(source, remaining, marks)
    }
  }

  if short.in_whole_marks(marks) >= step.amount { return }
  prove whole > 0 and -marks * whole < step.amount * whole - before.total * runoff < marks * whole

  // The empty bottle stood for all of the runoff.
  if remaining == 0 {
    prove after.total == 0 and short.combined == 0 and runoff == whole
    return
  }

  marks_are_apart(short.in_whole_marks(marks), step.amount, marks)
  prove after.total <= wanted
    and after.total * short.runoff <= short.in_whole_marks(marks) * remaining

  // If the mixture could grow by a mark with no share larger than it was before, then the jug and
  // the later bottles would have enough, so it must be the short bottle that doesn't.
  if larger * whole <= before.total * remaining {
    smaller_share_fits(jug, before.total, whole, larger, remaining, marks)
    prove every source in before.sources[at + 1..] {
      source.has_its_share(larger, remaining, marks)
    } by {
      smaller_share_fits(source, before.total, whole, larger, remaining, marks)
    }

    prove larger <= wanted
    prove not short.has_its_share(larger, remaining, marks)
  } else if short.combined == 0 {
    prove before.total * remaining == before.total * whole - before.total * runoff
    cancel_factor(wanted, larger + marks, whole)
    marks_are_apart(larger, wanted, marks)
  } else {
    prove remaining == whole and short.in_whole_marks(marks) * whole < before.total * runoff
    prove after.total < before.total
  }
}

proof fn cancel_factor(smaller: Int, larger: Int, factor: Int) {
  require factor > 0 and smaller * factor < larger * factor
  claim smaller < larger
}

proof fn one_mark_is_enough(source: Source, whole: Int, marks: Marks) {
  require whole > 0
    and source.runoff <= whole
    and (source.runoff == 0 or source.in_whole_marks(marks) > 0)
  claim source.has_its_share(marks, whole, marks)
}

proof fn smaller_share_fits(
  source: Source,
  total: Int,
  whole: Int,
  new_total: Int,
  new_whole: Int,
  marks: Marks,
) {
  require whole > 0 and new_whole > 0 and new_total * whole <= total * new_whole
  require source.has_its_share(total, whole, marks)
  claim source.has_its_share(new_total, new_whole, marks)
}
