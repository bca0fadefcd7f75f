// Finds where the water went unwatched. Each depth holds for half of any gap, so one that's typed
// the next morning can outweigh the whole storm.
import ./measures { Time }
import ./periods { Period }
import ./storm { Storm }

const most_first_waits = 6

fn is_long(storm: Storm, seconds: Int) -> Bool {
  seconds > most_first_waits * storm.crate.first_wait_seconds()
}

pub fn long_gaps(storm: Storm) -> List<Period> {
  // Two neighboring readings are named if they're more than six first waits apart, and no others.
  claim every i in 1..storm.readings.size {
    (from, to) = (storm.readings[i - 1].time, storm.readings[i].time)
    if to - from > 6 * 60 * storm.crate.first_wait {
      any gap in result { gap.from == from and gap.to == to }
    }
  }

  claim every gap in result {
    gap.to - gap.from > 6 * 60 * storm.crate.first_wait and any i in 1..storm.readings.size {
      gap.from == storm.readings[i - 1].time and gap.to == storm.readings[i].time
    }
  }

  var gaps = List<Period>()
  for i in 1..storm.readings.size {
    (from, to) = (storm.readings[i - 1].time, storm.readings[i].time)
    if is_long(storm, to - from) { gaps.push(Period { from, to }) }
  }

  gaps
}

// Says whether a depth that's logged at `now` would make one.
pub fn would_make_long_gap(storm: Storm, now: Time) -> Bool {
  claim result
    == (storm.readings.last() is some(last) and now - last.time > 6 * 60 * storm.crate.first_wait)

  storm.readings.last() is some(last) and is_long(storm, now - last.time)
}
