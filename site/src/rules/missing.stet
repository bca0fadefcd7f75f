// The filled bottles that a mixture goes without.
import ./measures { Runoff, Time }
import ./periods { Period, divide, flowed, runoff_during }
import ./plan { Plan }
import ./round { Round }
import ./samples { Absence, Sample, samples_of }
import ./step { Step, drawn }
import ./storm { Storm }

// `period` and `runoff` are what the bottle would have stood for, with every filled bottle usable.
pub data Missing { number: Int, time: Time, reason: Absence, period: Period, runoff: Runoff }

// A bottle that was found empty still has a step, but one whose pour is just 0 mL isn't empty.
fn has_bottle(steps: [Step], number: Int) -> Bool {
  steps.any(step => step.source.vessel == :bottle(number) and step.source.combined > 0)
}

// `plan` is the storm's, and gives its span and its flow.
pub fn missing_from(round: Round, storm: Storm, plan: Plan) -> List<Missing> {
  require every reading in storm.readings { plan.whole.from <= reading.time <= plan.whole.to }

  // Every filled bottle is either in the recipe or named as missing, and never both.
  claim every number in 1..=storm.filled().size {
    (any step in round.steps() { step.is_from(number) and step.source.combined > 0 })
      != (any bottle in result { bottle.number == number })
  }

  // No bottle is called missing if any of its water was poured.
  claim every bottle in result { drawn(round.steps(), bottle.number) == 0 }

  // Its own period reaches halfway to the bottles on either side, whether they're usable or not.
  claim every bottle in result {
    (filled, at) = (samples_of(storm), bottle.number - 1)
    0 <= at < filled.size
      and bottle.time == filled[at].time
      and bottle.reason == (filled[at].absence() else Absence.dropped)
      and bottle.period.from
        == (if at == 0 { plan.whole.from } else { (filled[at - 1].time + bottle.time) / 2 })
      and bottle.period.to
        == (if at == filled.size - 1 {
          plan.whole.to
        } else {
          (bottle.time + filled[at + 1].time) / 2
        })
      and bottle.runoff == flowed(plan.stretches, bottle.period)
  }

  (samples, steps) = (samples_of(storm), round.steps())
  periods = divide(plan.whole, samples.map(sample => sample.time))
  var found = List<Missing>()
  for at, sample in samples {
    if has_bottle(steps, sample.number) { continue }
    found.push(Missing {
      number: sample.number,
      time: sample.time,
      // The log is locked during the pouring, so it still has a dropped bottle as usable.
      reason: sample.absence() else :dropped,
      period: periods[at],
      runoff: runoff_during(plan.stretches, periods[at]),
    })
  }

  found
}

// Nothing stands in for a bottle that's dropped from this mixture, nor for one whose whole period
// had gone to such bottles. A first bottle's period can be empty, and counts as taken over.
pub fn Missing.has_stand_in(self, round: Round, plan: Plan) -> Bool {
  steps = round.steps()
  @period.from == @period.to or plan.shares().any(share => {
    has_bottle(steps, share.number) and share.period.seconds_shared_with(@period) > 0
  })
}
