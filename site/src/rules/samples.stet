// The filled bottles of a storm, each with the number that's written on it.
import ./measures { Time }
import ./storm { Bottle, Storm }

pub data Sample { key number: Int, time: Time, bottle: Bottle }

pub fn Sample.is_usable(self) -> Bool {
  claim (not result) == ((@bottle.holds == 0 and @bottle.spare is none) or @bottle.is_left_out)

  @bottle.levels().combined() > 0 and not @bottle.is_left_out
}

// Why a filled bottle isn't in the mixture.
pub type Absence = lost | left_out | used_up | dropped

// What the log says against using the bottle.
pub fn Sample.absence(self) -> Absence? {
  claim (result is none) == @is_usable()
  claim (result == :left_out) == (@bottle.is_left_out and @bottle.levels().combined() > 0)
  claim (result == :used_up) == (@bottle.loss == :used_up)
  claim (result == :dropped) == (@bottle.loss == :dropped)

  match @bottle.loss {
    some(:used_up) => :used_up
    some(:dropped) => :dropped
    none if @bottle.levels().combined() == 0 => :lost
    none => if @bottle.is_left_out { :left_out } else { none }
  }
}

pub spec fn is_logged(storm: Storm, sample: Sample) -> Bool {
  any at in 0..storm.readings.size {
    storm.readings[at].time == sample.time
      and storm.readings[at].bottle == sample.bottle
      and sample.number == 1 + storm.readings[..at].count(reading => reading.bottle is not none)
  }
}

pub spec fn are_in_order(samples: [Sample]) -> Bool {
  every later in 0..samples.size {
    every earlier in 0..later { samples[earlier].time < samples[later].time }
  }
}

pub fn samples_of(storm: Storm) -> List<Sample> {
  claim result.size == storm.bottles_used() and are_in_order(result)
  claim every sample in result { is_logged(storm, sample) }
  claim every i, sample in result {
    sample.number == i + 1
      and storm.filled()[i].bottle == sample.bottle
      and storm.filled()[i].time == sample.time
  }

  var samples = List<Sample>()
  for _at, reading in storm.readings {
    invariant samples.size == storm.readings[.._at].count(it => it.bottle is not none)
    invariant every i, sample in samples {
      sample.number == i + 1
        and storm.readings[.._at].filter(it => it.bottle is not none)[i].bottle == sample.bottle
        and storm.readings[.._at].filter(it => it.bottle is not none)[i].time == sample.time
    }

    bottle = reading.bottle else continue
    samples.push(Sample { number: samples.size + 1, time: reading.time, bottle })
  }

  samples
}
