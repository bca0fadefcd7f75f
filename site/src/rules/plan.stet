// Turns a storm's log into the plan for its mixture.
import ./marks { Marks }
import ./measures { Flow, Milliliters, Runoff }
import ./periods {
  Period, Stretch, covers, divide, flowed, runoff_during, runoff_is_bounded, runoff_is_conserved,
}
import ./rating { Rating }
import ./recipe { Recipe, Source, follows_the_flow, shrinks_only_as_needed }
import ./samples { Sample, is_logged, samples_of }
import ./spare { Levels }
import ./storm { Storm }

// `samples` are the usable bottles. Each has the period, source and pour at the same position.
pub data Plan {
  whole: Period,
  stretches: List<Stretch>,
  samples: List<Sample>,
  periods: List<Period>,
  recipe: Recipe,
}

// One bottle's part in a plan. `pour` is what comes from it, and what comes from its spare.
pub data Share { key number: Int, period: Period, runoff: Runoff, pour: Levels }

fn span(storm: Storm) -> Period {
  Period { from: storm.readings.first()?.time else 0, to: storm.readings.last()?.time else 0 }
}

// Each depth gives the flow for the time that's nearest to it, which is the mid-interval method.
fn hydrograph(storm: Storm, rating: Rating) -> List<Stretch> {
  parts = divide(span(storm), storm.readings.map(reading => reading.time))
  List.filled_by(parts.size, i => Stretch {
    period: parts[i],
    flow: rating.flow_at(storm.readings[i].depth),
  })
}

// A bottle that's lost or left out still counts as a depth, and its neighbors share its period.
pub fn Plan.new(storm: Storm, rating: Rating, wanted: Milliliters, marks: Marks) -> Plan {
  spec count = result.samples.size
  claim result.periods.size == count and result.recipe.sources.size == count
  claim result.samples == samples_of(storm).filter(sample => sample.is_usable())

  // The storm runs from its first reading to its last.
  claim if storm.readings.first() is some(first) { result.whole.from == first.time }
  claim if storm.readings.last() is some(last) { result.whole.to == last.time }

  // The flow at each moment comes from the table, by the depth that was read in that stretch.
  claim result.stretches.size == storm.readings.size
  claim every i in 0..storm.readings.size {
    (stretch, reading) = (result.stretches[i], storm.readings[i])
    stretch.flow == rating.flow_at(reading.depth)
      and stretch.period.from <= reading.time <= stretch.period.to
  }

  // The stretches cover the storm, and change halfway between readings.
  claim storm.readings.is_empty() or covers(result.stretches.map(it => it.period), result.whole)
  claim every i in 1..storm.readings.size {
    result.stretches[i].period.from == (storm.readings[i - 1].time + storm.readings[i].time) / 2
  }

  // The periods cover the storm, change halfway between bottles, and never overlap.
  claim every i in 1..count {
    result.periods[i].from == (result.samples[i - 1].time + result.samples[i].time) / 2
  }

  claim count == 0 or covers(result.periods, result.whole)
  claim every reading in storm.readings { result.whole.from <= reading.time <= result.whole.to }
  claim every later in 0..count {
    every earlier in 0..later { result.periods[earlier].to <= result.periods[later].from }
  }

  // Each bottle stands for the flow in a period around its own time, and has enough for its pour.
  claim every i in 0..count {
    sample = result.samples[i]
    is_logged(storm, sample)
      and result.periods[i].from <= sample.time <= result.periods[i].to
      and result.recipe.sources[i].vessel == :bottle(sample.number)
      and result.recipe.sources[i].runoff == flowed(result.stretches, result.periods[i])
      and result.recipe.sources[i].levels() == sample.bottle.levels()
      and result.recipe.sources[i].spare == sample.bottle.spare
      and result.recipe.pours[i] <= sample.bottle.levels().combined()
  }

  claim every sample in result.samples {
    1 <= sample.number <= storm.filled().size
      and storm.filled()[sample.number - 1].bottle == sample.bottle
  }

  claim every later in 0..count {
    every earlier in 0..later {
      result.samples[earlier].number < result.samples[later].number
    }
  }

  claim result.recipe.marks == marks
  claim follows_the_flow(result.recipe) and shrinks_only_as_needed(result.recipe, wanted)

  // Between them, the bottles stand for all of the storm's water, once.
  claim count == 0
    or result.periods.sum(period => flowed(result.stretches, period))
      == flowed(result.stretches, result.whole)
  claim count == 0
    or result.recipe.sources.sum(source => source.runoff) == flowed(result.stretches, result.whole)

  whole = span(storm)
  stretches = hydrograph(storm, rating)
  samples = samples_of(storm).filter(sample => sample.is_usable())
  periods = divide(whole, samples.map(sample => sample.time))
  sources = List.filled_by(samples.size, i => Source {
    vessel: :bottle(samples[i].number),
    runoff: runoff_during(stretches, periods[i]),
    combined: samples[i].bottle.levels().combined(),
    spare: samples[i].bottle.spare,
  })

  if not samples.is_empty() {
    proof runoff_is_conserved(stretches, periods, whole)
  }

  Plan { whole, stretches, samples, periods, recipe: Recipe(sources, wanted, marks) }
}

// No water goes missing, and none is made up: if every flow that was read is from `low` to `high`,
// so is the average flow in any part of the storm.
pub proof fn no_water_is_lost(
  storm: Storm,
  rating: Rating,
  wanted: Milliliters,
  marks: Marks,
  part: Period,
  low: Flow,
  high: Flow,
) {
  require storm.readings.size > 0
  require storm.readings[0].time <= part.from
    and part.to <= storm.readings[storm.readings.size - 1].time
  require every reading in storm.readings { low <= rating.flow_at(reading.depth) <= high }

  spec seconds = part.to - part.from
  claim if Plan(storm, rating, wanted, marks) returns plan {
    low.units * seconds <= flowed(plan.stretches, part) <= high.units * seconds
  }

  if Plan(storm, rating, wanted, marks) returns plan {
    runoff_is_bounded(plan.stretches, plan.whole, part, low, high)
  }
}

pub fn Plan.runoff(self) -> Runoff {
  claim result == flowed(@stretches, @whole)

  runoff_during(@stretches, @whole)
}

pub fn Plan.shares(self) -> List<Share> {
  claim result.size == @samples.size
  claim every i, share in result {
    share.number == @samples[i].number
      and share.period == @periods[i]
      and share.runoff == @recipe.sources[i].runoff
      and share.pour == @recipe.sources[i].levels().split(@recipe.pours[i], @recipe.marks)
  }

  List.filled_by(@samples.size, i => Share {
    number: @samples[i].number,
    period: @periods[i],
    runoff: @recipe.sources[i].runoff,
    pour: @recipe.sources[i].levels().split(@recipe.pours[i], @recipe.marks),
  })
}

pub fn Plan.share_of(self, number: Int) -> Share? {
  @shares().first_where(share => share.number == number)
}
