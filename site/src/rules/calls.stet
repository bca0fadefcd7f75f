// Decides what the technician is asked for next, and when.
import ./storm { Storm }

pub type Errand = bottle(number: Int) | depth
pub data Call { errand: Errand, due: Int }

// Says whether the reading at `at` is the one with the latest bottle, and another is left to fill.
spec fn awaits_bottle_after(storm: Storm, at: Int) -> Bool {
  storm.readings[at].bottle is not none
    and (every later in at + 1..storm.readings.size { storm.readings[later].bottle is none })
    and storm.readings.count(reading => reading.bottle is not none) < storm.crate.count
}

spec fn full_wait(storm: Storm) -> Int {
  storm.crate.wait(storm.crate.count - storm.readings.count(reading => reading.bottle is not none))
}

fn last_filled(storm: Storm) -> Int? {
  storm.readings.last_where(reading => reading.bottle is not none)?.time
}

// The wait runs from when the last bottle was really filled, and not from when it was called. So a
// missed call costs no bottle, and is never followed by a burst of calls to catch up.
pub fn next_bottle_due(storm: Storm, now: Int) -> Int? {
  wait = try storm.wait()
  filled = last_filled(storm) else return now
  due = max(filled + wait, storm.skipped_until)

  // A bottle that was overdue when the calls started over has been due only since then.
  max(due, storm.calls_began_by(now))
}

// In a long wait, and once the crate is empty, a depth is asked for on its own. Without those, a
// second peak could come and go unmeasured.
pub fn next_call(storm: Storm, now: Int) -> Call {
  // A bottle is called only if there's one to fill, and never hard on the heels of another.
  claim if result.errand is :bottle(number) {
    number == storm.bottles_used() + 1 and number <= storm.crate.count
  }

  claim result.errand is :depth or every reading in storm.readings {
    reading.bottle is none or result.due >= reading.time + storm.crate.wait(storm.bottles_left())
  }

  // A depth that goes unanswered never holds up a bottle.
  claim if next_bottle_due(storm, now) is some(due) and due <= now { result.errand is :bottle(_) }

  // The first bottle is called at once. Each other is due exactly one wait after the last, or when
  // a skipped call comes back or the calls started over, and no depth is asked for in the first
  // wait before that.
  claim if storm.bottles_used() == 0 { result == Call { errand: :bottle(1), due: now } }
  claim every at, reading in storm.readings {
    if awaits_bottle_after(storm, at) {
      due = max(reading.time + full_wait(storm), storm.skipped_until)
      match result.errand {
        :bottle(_) => result.due == max(due, min(storm.calls_began, now))
        :depth => now < due and result.due + 60 * storm.crate.first_wait <= due
      }
    }
  }

  // The water never goes unwatched. Whatever the crate says, she isn't told to wait for three first
  // waits after a reading, or for another after a skipped call has come back.
  claim if storm.readings.last() is some(last) and result.due > now {
    seconds = 60 * storm.crate.first_wait
    result.due < max(last.time + 3 * seconds, storm.skipped_until + seconds)
  }

  first_wait = storm.crate.first_wait_seconds()
  last_read = storm.readings.last()?.time else now
  depth_call = Call { errand: :depth, due: max(last_read + 2 * first_wait, storm.skipped_until) }

  bottle_due = next_bottle_due(storm, now) else return depth_call
  if now < bottle_due and depth_call.due + first_wait <= bottle_due { return depth_call }
  Call { errand: :bottle(storm.bottles_used() + 1), due: bottle_due }
}

// A call is late at first, and counts as missed once the one after it would have been due. `filled`
// is when the previous bottle was.
pub fn calls_missed(filled: Int, wait: Int, calls_began: Int, now: Int) -> Int {
  require wait > 0

  spec first = if filled + wait < calls_began { calls_began } else { filled + wait }
  claim if now < first + wait {
    result == 0
  } else {
    first + result * wait <= now < first + (result + 1) * wait
  }

  max(0, now - max(filled + wait, calls_began)) / wait
}

pub fn calls_missed_by(storm: Storm, now: Int) -> Int {
  claim every at, reading in storm.readings {
    if awaits_bottle_after(storm, at) {
      result == calls_missed(reading.time, full_wait(storm), storm.calls_began, now)
    }
  }

  // She's blamed for no call from before the storm was resumed, or the wait was shortened.
  claim result == 0 or storm.calls_began + result * full_wait(storm) <= now

  wait = storm.wait() else return 0
  filled = last_filled(storm) else return 0
  calls_missed(filled, wait, storm.calls_began, now)
}

// When each of the empty bottles will be called, if none is late from now on.
pub fn forecast(storm: Storm, now: Int) -> List<Int> {
  claim result.size == storm.bottles_left()
  claim if next_call(storm, now) is Call { errand: :bottle(_), due } {
    result == storm.crate.timetable(max(due, now), storm.bottles_left())
  }

  claim every at, reading in storm.readings {
    if awaits_bottle_after(storm, at) {
      start = max(now, max(reading.time + full_wait(storm), storm.skipped_until))
      result == storm.crate.timetable(start, storm.bottles_left())
    }
  }

  due = next_bottle_due(storm, now) else return []
  storm.crate.timetable(max(due, now), storm.bottles_left())
}
