// Divides a storm among the moments at which it was observed, and adds up the flow in each part.
import ./measures { Flow, Runoff, Time }

// A period includes `from` and stops just before `to`.
pub data Period { from: Time, to: Time } where from <= to

// A period through which the flow is taken to be steady.
pub data Stretch { period: Period, flow: Flow }

// The periods follow one another, with no gap, from the start of `whole` to its end.
pub spec fn covers(periods: [Period], whole: Period) -> Bool {
  periods.size > 0
    and periods[0].from == whole.from
    and periods[periods.size - 1].to == whole.to
    and every i in 1..periods.size { periods[i - 1].to == periods[i].from }
}

// Gives each of `times` the part of `whole` that's nearer to it than to any of the others.
pub fn divide(whole: Period, times: [Time]) -> List<Period> {
  proved require every time in times { whole.from <= time <= whole.to }
  proved require every later in 0..times.size {
    every earlier in 0..later { times[earlier] < times[later] }
  }

  claim result.size == times.size
  claim times.is_empty() or covers(result, whole)
  claim every i in 0..times.size { result[i].from <= times[i] <= result[i].to }
  claim every i in 1..times.size { result[i].from == (times[i - 1] + times[i]) / 2 }
  claim every later in 0..result.size {
    every earlier in 0..later { result[earlier].to <= result[later].from }
  }

  List.filled_by(times.size, i => Period {
    from: if i == 0 { whole.from } else { (times[i - 1] + times[i]) / 2 },
    to: if i == times.size - 1 { whole.to } else { (times[i] + times[i + 1]) / 2 },
  })
}

pub fn Period.seconds_shared_with(self, other: Period) -> Time {
  claim result == @to.clamp(other.from, other.to) - @from.clamp(other.from, other.to)

  max(0, min(@to, other.to) - max(@from, other.from))
}

pub spec fn flowed(stretches: [Stretch], period: Period) -> Int {
  stretches.sum(stretch => stretch.flow.units * stretch.period.seconds_shared_with(period))
}

pub fn runoff_during(stretches: [Stretch], period: Period) -> Runoff {
  claim result == flowed(stretches, period)

  stretches.sum(stretch => stretch.flow.units * stretch.period.seconds_shared_with(period))
}

// However a storm is divided, none of its water is dropped or counted twice.
pub proof fn runoff_is_conserved(stretches: [Stretch], periods: [Period], whole: Period) {
  require covers(periods, whole)
  claim periods.sum(period => flowed(stretches, period)) == flowed(stretches, whole)

  last = periods[periods.size - 1]
  if periods.size > 1 {
    before = Period { from: whole.from, to: last.from }
    runoff_is_conserved(stretches, periods[..periods.size - 1], before)
    runoff_adds_up(stretches, before, last, whole)
  }
}

proof fn runoff_adds_up(stretches: [Stretch], first: Period, second: Period, both: Period) {
  require both.from == first.from and first.to == second.from and second.to == both.to
  claim flowed(stretches, first) + flowed(stretches, second) == flowed(stretches, both)

  if stretches.size > 0 {
    runoff_adds_up(stretches[..stretches.size - 1], first, second, both)
  }
}

pub proof fn runoff_is_bounded(
  stretches: [Stretch],
  whole: Period,
  part: Period,
  low: Flow,
  high: Flow,
) {
  require covers(stretches.map(it => it.period), whole)
  require every stretch in stretches { low <= stretch.flow <= high }

  spec seconds = whole.seconds_shared_with(part)
  claim low.units * seconds <= flowed(stretches, part) <= high.units * seconds

  last = stretches[stretches.size - 1]
  shared = last.period.seconds_shared_with(part)
  if stretches.size > 1 {
    before = Period { from: whole.from, to: last.period.from }
    prove seconds == before.seconds_shared_with(part) + shared
    runoff_is_bounded(stretches[..stretches.size - 1], before, part, low, high)
  }
}
