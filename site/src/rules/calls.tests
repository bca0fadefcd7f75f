import json
import ../report { remarks }
import ./crate { Crate }
import ./fixtures { doubling_rating, storm_of }
import ./outing { Notes }
import ./samples { samples_of }

test "the first bottle is called at once" {
  expect next_call(storm_of([]), 77) == Call { errand: :bottle(1), due: 77 }
  expect next_call(storm_of([(1, 0, none)]), 77) == Call { errand: :bottle(1), due: 77 }
}

test "someone who answers every call gets the timetable, with depths in the long waits" {
  var storm = storm_of([]), now = 0, bottles = List<Int>(), depths = List<Int>()
  while now < 300 * 60 {
    call = next_call(storm, now)
    now = call.due
    if call.errand is :depth { depths.push(now / 60) } else { bottles.push(now / 60) }
    storm.log(now, 5, if call.errand is :depth { none } else { 1000 })
  }

  expect bottles == [0, 10, 20, 30, 40, 50, 70, 90, 110, 150, 190, 270]
  expect depths == [130, 170, 210, 230, 250, 290, 310]
}

test "missed calls use no bottles, and the wait starts again from the next one" {
  var storm = storm_of([(0, 5, 1000)])
  expect calls_missed_by(storm, 20 * 60 - 1) == 0 and calls_missed_by(storm, 20 * 60) == 1
  expect calls_missed_by(storm, 43 * 60) == 3
  expect next_call(storm, 43 * 60) == Call { errand: :bottle(2), due: 10 * 60 }
  storm.log(43 * 60, 5, 1000)
  expect next_call(storm, 43 * 60) == Call { errand: :bottle(3), due: 53 * 60 }
}

test "no call is missed before the first bottle, or after the last" {
  used_up = storm_of([(0, 5, 1000), (1, 5, 1000), (2, 5, 1000)], crate: Crate { count: 3 })
  expect calls_missed_by(each(storm_of([(0, 5, none)]), used_up), 100_000) == 0
}

test "a skipped bottle is called again after the first wait" {
  var storm = storm_of([(0, 5, 1000), (10, 5, 1000)], crate: Crate { count: 3 })
  storm.skip_call(31 * 60)
  expect forecast(storm, 31 * 60) == [41 * 60]
  expect next_call(storm, 31 * 60) == Call { errand: :bottle(3), due: 41 * 60 }
}

test "an extra depth doesn't delay the bottle" {
  expect next_call(storm_of([(0, 5, 1000), (9, 5, none)]), 9 * 60).due == 10 * 60
}

test "the forecast slides while a bottle is late" {
  storm = storm_of([(0, 5, 1000)], crate: Crate { count: 3 })
  expect forecast(storm, 60) == [10 * 60, 30 * 60]
  expect forecast(storm, 14 * 60) == [14 * 60, 34 * 60]
}

test "a bottle that's overdue when the storm is resumed is first called then, and only once" {
  var storm = storm_of([(0, 5, 1000), (9, 5, none)])
  storm.end()
  storm.resume(55 * 60)
  storm.resume(70 * 60)
  expect next_call(storm, 76 * 60) == Call { errand: :bottle(2), due: 55 * 60 }
  expect [64, 65, 76].map(minute => calls_missed_by(storm, minute * 60)) == [0, 1, 2]

  // Nor does removing the bottle that answered it bring back the time before.
  storm.log(76 * 60, 5, 1000)
  storm.remove(76 * 60)
  expect calls_missed_by(storm, 76 * 60) == 2
}

test "a skipped call still waits after the wait is shortened, and is counted from when it's back" {
  var storm = storm_of([(0, 5, 1000)], crate: Crate { first_wait: 60 })
  storm.skip_call(60 * 60)
  storm.change_crate(Crate { first_wait: 10 }, 65 * 60)
  expect next_bottle_due(storm, 65 * 60) == 120 * 60
  expect [120, 130].map(minute => calls_missed_by(storm, minute * 60)) == [0, 1]

  // If she fills it sooner, the next is counted as usual.
  storm.log(70 * 60, 5, 1000)
  expect calls_missed_by(storm, 90 * 60) == 1
}

type Minutes = Int where 1 <= it <= 60
type Count = Int where 3 <= it <= 6
type Doing = pass(Minutes) | fill | skip | end_for(Minutes) | set_wait(Minutes) | set_count(Count)

// The calls as she hears them, a minute at a time. `called` is when the bottle was first called.
data Heard { now: Int = 0, filled: Int = 0, skipped_until: Int = 0, called: Int? = none }

fn wait_of(storm: Storm) -> Int? {
  if storm.bottles_left() == 0 { none } else { storm.crate.wait(storm.bottles_left()) }
}

fn Heard.listen(edit self, storm: Storm, minutes: Int) {
  for minute in 0..=minutes {
    if minute > 0 { @now += 60 }
    wait = wait_of(storm) else continue
    if @called is none and @now >= max(@filled + wait, @skipped_until) { @called = @now }
  }
}

fn Heard.missed(self, storm: Storm) -> Int {
  wait = wait_of(storm) else return 0
  max(0, @now - (@called else @now)) / wait
}

fn change_crate(edit storm: Storm, edit heard: Heard, crate: Crate) {
  before = wait_of(storm)
  storm.change_crate(crate, heard.now)
  wait = wait_of(storm) else return
  is_shorter = before.map(it => wait < it) else true
  heard.called = if is_shorter {
    none
  } else {
    heard.called.map(it => max(it, heard.filled + wait))
  }
}

test "the call and the log count just the calls that were made and missed" (doings: List<Doing>) {
  var storm = storm_of([(0, 5, 1000)], crate: Crate { count: 4 }), heard = Heard {}
  var logged: List<Text> = [""]
  for doing in doings {
    match doing {
      :pass(minutes) => heard.listen(storm, minutes)
      :fill => if storm.bottles_left() > 0 and heard.now > heard.filled {
        missed = heard.missed(storm)
        logged.push(
          if missed == 0 { "" } else { "After {missed.with_noun("missed call", "missed calls")}." }
        )
        storm.log(heard.now, 5, 1000)
        heard = Heard { now: heard.now, filled: heard.now }
      }
      :skip => if next_bottle_due(storm, heard.now) is some(due) and due <= heard.now {
        storm.skip_call(heard.now)
        heard.skipped_until = heard.now + 60 * storm.crate.first_wait
      }
      :end_for(minutes) => {
        storm.end()
        (heard.now, heard.called) = (heard.now + 60 * minutes, none)
        storm.resume(heard.now)
      }
      :set_wait(first_wait) =>
        change_crate(edit storm, edit heard, Crate { ..storm.crate, first_wait })
      :set_count(count) => if count >= storm.bottles_used() {
        change_crate(edit storm, edit heard, Crate { ..storm.crate, count })
      }
    }

    heard.listen(storm, 0)
    storm = json.decode<Storm>(json.encode(storm))
    expect calls_missed_by(storm, heard.now) == heard.missed(storm)
    notes = Notes { rating: doubling_rating(), storm }
    expect storm.readings.map(reading => remarks(notes, samples_of(storm), reading)) == logged
  }
}
