// Decides what the technician is asked for next, and when.
import ./storm { Storm }

pub type Errand = bottle(number: Int) | depth
pub data Call { errand: Errand, due: Int }

fn last_filled(storm: Storm) -> Int? {
  storm.readings.last_where(reading => reading.bottle is not none)?.time
}

// The wait runs from when the last bottle was really filled, and not from when it was called. So a
// missed call costs no bottle, and is never followed by a burst of calls to catch up.
pub fn next_bottle_due(storm: Storm, now: Int) -> Int? {
  if storm.bottles_left() == 0 { return none }
  filled = last_filled(storm) else return now
  max(filled + storm.crate.wait(storm.bottles_left()), storm.postponed_until)
}

// In a long wait, and once the crate is empty, a depth is asked for on its own. Without those, a
// second peak could come and go unmeasured.
pub fn next_call(storm: Storm, now: Int) -> Call {
  // A bottle is called only if there's one to fill, and never hard on the heels of another.
  claim if result.errand is :bottle(number) {
    number == storm.bottles_used() + 1 and number <= storm.crate.count
  }

  claim result.errand is :depth or every reading in storm.readings {
    reading.bottle is none or result.due >= reading.time + storm.crate.wait(storm.bottles_left())
  }

  // A depth that goes unanswered never holds up a bottle.
  claim if next_bottle_due(storm, now) is some(due) and due <= now { result.errand is :bottle(_) }

  shortest_wait = storm.crate.shortest_wait()
  last_read = storm.readings.last()?.time else now
  depth_call = Call {
    errand: :depth,
    due: max(last_read + 2 * shortest_wait, storm.postponed_until),
  }

  bottle_due = next_bottle_due(storm, now) else return depth_call
  if now < bottle_due and depth_call.due + shortest_wait <= bottle_due { return depth_call }
  Call { errand: :bottle(storm.bottles_used() + 1), due: bottle_due }
}

// A call is late at first, and counts as missed once the one after it would have been due.
pub fn calls_missed(seconds_since_bottle: Int, wait: Int) -> Int {
  max(0, seconds_since_bottle / wait - 1)
}

pub fn calls_missed_by(storm: Storm, now: Int) -> Int {
  if storm.bottles_left() == 0 { return 0 }
  filled = last_filled(storm) else return 0
  calls_missed(now - filled, storm.crate.wait(storm.bottles_left()))
}

// When each of the empty bottles will be called, if none is late from now on.
pub fn forecast(storm: Storm, now: Int) -> List<Int> {
  due = next_bottle_due(storm, now) else return []
  storm.crate.timetable(max(due, now), storm.bottles_left())
}
