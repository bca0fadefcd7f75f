// One step of the pouring, and what a list of them takes from each bottle.
import json { Json }
import ./crate { Crate }
import ./marks { Marks }
import ./measures { Milliliters }
import ./recipe { Source }
import ./spare { Levels }
import ./storm { Storm }

// `amount` is what the source gives to the mixture. For the jug, that's what stays in it.
// `found` is there if the bottle and its spare were measured again, and held enough between them.
pub data Step { source: Source, amount: Milliliters, found: Levels? = none, marks: Marks = 1 }
  where amount % marks == 0
    and amount <= source.in_whole_marks(marks)
    and source.suits(marks)
    and (found is none
      or (source.spare is not none and amount <= (found?.in_whole_marks(marks) else 0)))

pub Step is Json

// What the bottle and its spare were last known to hold, before this step.
pub fn Step.levels(self) -> Levels { @found else @source.levels() }

// What comes from each of them.
pub fn Step.split(self) -> Levels {
  claim result.combined() == @amount
    and result.bottle <= @levels().bottle
    and result.spare <= @levels().spare
  claim result.spare == 0
    or (@source.spare is not none and @levels().bottle - result.bottle < @marks)

  @levels().split(@amount, @marks)
}

pub fn Step.takes_from_both(self) -> Bool { @split().bottle > 0 and @split().spare > 0 }

// Says whether the step's bottle, and any spare, would be short at these levels.
pub fn Step.needs_more_than(self, found: Levels) -> Bool { found.in_whole_marks(@marks) < @amount }

// What's left in each of them afterward.
pub fn Step.remainder(self) -> Levels {
  (had, poured) = (@levels(), @split())
  Levels { bottle: had.bottle - poured.bottle, spare: had.spare - poured.spare }
}

// Says whether this step's bottle, and its spare if it has one, could be found at these levels.
pub fn Step.could_hold(self, found: Levels, crate: Crate) -> Bool {
  @source.vessel is not :jug
    and found.fit(crate)
    and (found.spare == 0 or @source.spare is not none)
}

pub fn already_in_jug(source: Source) -> Int {
  if source.vessel is :jug { source.combined } else { 0 }
}

// What the step adds to the jug, which is negative when some has to be poured off.
pub fn Step.change(self) -> Int {
  claim result == if @source.vessel is :bottle(_) { @amount } else { @amount - @source.combined }

  @amount - already_in_jug(@source)
}

// The steps that the technician is really asked to take.
pub spec fn moving(steps: [Step]) -> [Step] { steps.filter(step => step.change() != 0) }

pub spec fn Step.draws_on(self, storm: Storm) -> Bool {
  is_within_log(@source, storm, @marks) and if @found is some(found) { found.fit(storm.crate) }
}

pub spec fn is_within_log(source: Source, storm: Storm, marks: Marks) -> Bool {
  :bottle(number) = source.vessel else return true
  1 <= number <= storm.filled().size
    and source.backed_by_log(marks) <= storm.combined(number)
    and source.spare?.letter == storm.letter(number)
    and source.levels().fit(storm.crate)
}

pub spec fn Step.is_from(self, number: Int) -> Bool {
  @source.vessel is :bottle(own) and own == number
}

// What the steps take out of one bottle and its spare.
pub spec fn drawn(steps: [Step], number: Int) -> Int {
  steps.sum(step => if step.is_from(number) { step.amount } else { 0 })
}

pub spec fn drawn_from_spare(steps: [Step], number: Int) -> Int {
  steps.sum(step => if step.is_from(number) { step.split().spare } else { 0 })
}

pub spec fn has_no_bottle_twice(sources: [Source]) -> Bool {
  every later in 0..sources.size {
    every earlier in 0..later {
      sources[later].vessel is :jug or sources[earlier].vessel != sources[later].vessel
    }
  }
}

pub proof fn bottle_has_one_step(steps: [Step], number: Int, end: Int) {
  require has_no_bottle_twice(steps.map(step => step.source)) and 0 <= end <= steps.size
  claim every at, step in steps {
    if step.is_from(number) {
      drawn(steps[..end], number) == (if at < end { step.amount } else { 0 })
        and drawn_from_spare(steps[..end], number) == if at < end { step.split().spare } else { 0 }
    }
  }

  claim (drawn(steps[..end], number) == 0 and drawn_from_spare(steps[..end], number) == 0)
    or any step in steps { step.is_from(number) }

  if end > 0 { bottle_has_one_step(steps, number, end - 1) }
}
