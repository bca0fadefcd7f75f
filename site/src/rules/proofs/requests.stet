part of requests

// Once a later bottle is usable, a bottle's own runoff can't grow, and the storm's can't shrink.
proof fn share_never_grows(
  storm: Storm,
  later: Storm,
  rating: Rating,
  wanted: Milliliters,
  marks: Marks,
  at: Int,
) {
  require Plan(storm, rating, wanted, marks) returns _
    and Plan(later, rating, wanted, marks) returns _

  spec (then, now) = (Plan(storm, rating, wanted, marks), Plan(later, rating, wanted, marks))

  require goes_on_from(later, storm) and 0 <= at < now.samples.size
  require storm.readings.last() is some(latest)
    and has_usable_bottle(latest)
    and now.samples[at].time < latest.time

  claim flowed(then.stretches, then.whole) <= flowed(now.stretches, now.whole)
  claim any i, sample in then.samples {
    sample.time == now.samples[at].time
      and sample.bottle.holds == now.samples[at].bottle.holds
      and now.recipe.sources[at].runoff <= then.recipe.sources[i].runoff
  }

  // Both plans have this bottle and its old neighbors, so its period can't have grown.
  plan_has_usable_bottles(storm, rating, wanted, marks)
  plan_has_usable_bottles(later, rating, wanted, marks)
  same_bottles_are_usable(storm, later, then.samples, now.samples, at)
  i = place_of(then.samples, now.samples[at].time)
  neighbors_only_close_in(then.samples, now.samples, i, at)
  part_has_less_runoff(now.stretches, now.periods[at], then.periods[i])
  part_has_less_runoff(now.stretches, then.whole, now.whole)

  // The flow in the past is as it was, both in its own period and in all.
  hydrographs_agree(storm, later, rating, wanted, marks)
  past_runoff_is_settled(then.stretches, now.stretches, then.periods[i], then.whole.to)
  past_runoff_is_settled(then.stretches, now.stretches, then.whole, then.whole.to)
}

spec fn place_of(samples: [Sample], time: Int) -> Int {
  samples.find_where(sample => sample.time == time) else -1
}

spec fn is_of(sample: Sample, reading: Reading) -> Bool {
  sample.time == reading.time and sample.bottle.holds == reading.bottle_holds()
}

spec fn are_the_usable_bottles(samples: [Sample], storm: Storm) -> Bool {
  are_in_order(samples)
    and (every reading in storm.readings {
      not has_usable_bottle(reading) or any sample in samples { is_of(sample, reading) }
    })
    and every sample in samples {
      any reading in storm.readings { has_usable_bottle(reading) and is_of(sample, reading) }
    }
}

proof fn plan_has_usable_bottles(storm: Storm, rating: Rating, wanted: Milliliters, marks: Marks) {
  require Plan(storm, rating, wanted, marks) returns _
  claim are_the_usable_bottles(Plan(storm, rating, wanted, marks).samples, storm)

  (all, usable) = (samples_of(storm), Plan(storm, rating, wanted, marks).samples)
  prove are_in_order(usable)
  prove every sample in usable { sample.is_usable() and is_logged(storm, sample) }
  prove every reading in storm.filled() {
    any sample in all {
      sample.time == reading.time and sample.bottle == reading.bottle
    }
  }
}

proof fn same_bottles_are_usable(
  storm: Storm,
  later: Storm,
  then: [Sample],
  now: [Sample],
  at: Int,
) {
  require are_the_usable_bottles(then, storm) and are_the_usable_bottles(now, later)
  require goes_on_from(later, storm) and 0 <= at < now.size
  require storm.readings.last() is some(latest)
    and has_usable_bottle(latest)
    and now[at].time < latest.time

  spec i = place_of(then, now[at].time)
  claim every sample in then {
    any other in now { other.time == sample.time }
  }

  claim 0 <= i < then.size
    and then[i].time == now[at].time
    and then[i].bottle.holds == now[at].bottle.holds
  claim any sample in then { sample.time > now[at].time }
}

proof fn neighbors_only_close_in(then: [Sample], now: [Sample], i: Int, at: Int) {
  require are_in_order(then) and are_in_order(now)
  require every sample in then {
    any other in now { other.time == sample.time }
  }

  require 0 <= i < then.size and 0 <= at < now.size and then[i].time == now[at].time
  require any sample in then { sample.time > now[at].time }

  claim i + 1 < then.size and at + 1 < now.size and now[at + 1].time <= then[i + 1].time
  claim i == 0 or (at > 0 and now[at - 1].time >= then[i - 1].time)
}

proof fn hydrographs_agree(
  storm: Storm,
  later: Storm,
  rating: Rating,
  wanted: Milliliters,
  marks: Marks,
) {
  require Plan(storm, rating, wanted, marks) returns _
    and Plan(later, rating, wanted, marks) returns _
  require goes_on_from(later, storm) and storm.readings.size > 0

  spec (then, now) = (Plan(storm, rating, wanted, marks), Plan(later, rating, wanted, marks))
  claim agree_until(then.stretches, now.stretches, then.whole.to)

  count = storm.readings.size
  prove every i in 0..count { now.stretches[i].flow == then.stretches[i].flow }
  prove every i in 0..count {
    now.stretches[i].period.from == then.stretches[i].period.from
  }

  prove every i in 1..count {
    then.stretches[i - 1].period.to == then.stretches[i].period.from
  }

  prove every i in 1..count {
    now.stretches[i - 1].period.to == now.stretches[i].period.from
  }
}

proof fn smaller_share_still_fits(
  wanted: Int,
  holds: Int,
  own: Int,
  whole: Int,
  new_own: Int,
  new_whole: Int,
) {
  require wanted >= 0 and holds >= 0 and new_own <= own and new_whole >= whole
  require wanted * own <= holds * whole
  claim wanted * new_own <= holds * new_whole
}

proof fn part_has_less_runoff(stretches: [Stretch], part: Period, whole: Period) {
  require whole.from <= part.from and part.to <= whole.to
  claim flowed(stretches, part) <= flowed(stretches, whole)

  if stretches.size > 0 {
    part_has_less_runoff(stretches[..stretches.size - 1], part, whole)
  }
}

// The two give the same flow at every moment before `end`.
spec fn agree_until(before: [Stretch], after: [Stretch], end: Int) -> Bool {
  before.size <= after.size
    and (every i, stretch in before {
      after[i].flow == stretch.flow
        and after[i].period.from == stretch.period.from
        and min(after[i].period.to, end) == min(stretch.period.to, end)
    })
    and every i in before.size..after.size { after[i].period.from >= end }
}

proof fn past_runoff_is_settled(before: [Stretch], after: [Stretch], period: Period, end: Int) {
  require agree_until(before, after, end) and period.to <= end
  claim flowed(before, period) == flowed(after, period)

  decreases after.size

  if after.size > 0 {
    last = after.size - 1
    past_runoff_is_settled(before[..min(before.size, last)], after[..last], period, end)
  }
}
