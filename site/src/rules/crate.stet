// The crate of bottles, and how they're rationed over a storm whose length nobody knows.
import json { Json }

pub type BottleCount = Int where 3 <= it <= 48
pub type BottleSize = Int where 50 <= it <= 10_000
pub type WaitMinutes = Int where 1 <= it <= 120
pub type SpareCount = Int where 0 <= it <= 6

// `count` is that of the numbered bottles. The spares are extra, and have no place in the
// timetable.
pub data Crate {
  count: BottleCount = 12,
  size: BottleSize = 1000,
  first_wait: WaitMinutes = 10,
  spares: SpareCount = 0,
}

pub Crate is Json

// Given the crate's count divided by the bottles left, says how many times longer the wait is.
table stretch_factor(scarcity: Int) -> Int {
  0..=1   => 1
  2..=3   => 2
  4..=7   => 4
  8..=15  => 8
  16..=31 => 16
  else    => 32
}

// The seconds between one bottle and the next, when `left` are still empty. That doubles when half
// of the crate is left, again at a quarter, and so on, so that a short storm is sampled closely and
// a long one still has bottles for its tail.
pub fn Crate.wait(self, left: Int) -> Int {
  require 1 <= left <= @count
  claim @first_wait_seconds() <= result <= 32 * @first_wait_seconds()
  claim (result == @first_wait_seconds()) == (2 * left > @count)
  claim every factor in [1, 2, 4, 8, 16, 32] {
    if factor * left <= @count < 2 * factor * left { result == factor * 60 * @first_wait }
  }

  @first_wait_seconds() * stretch_factor(@count / left)
}

pub fn Crate.first_wait_seconds(self) -> Int { @first_wait * 60 }

pub proof fn waits_never_shorten(crate: Crate, fewer: Int, more: Int) {
  require 1 <= fewer <= more <= crate.count
  claim crate.wait(fewer) >= crate.wait(more)
}

pub proof fn spares_change_no_wait(crate: Crate, spares: SpareCount, left: Int) {
  require 1 <= left <= crate.count
  claim Crate { ..crate, spares }.wait(left) == crate.wait(left)
}

// When each of the last `left` bottles will be called, if the first is at `start` and none is late.
pub fn Crate.timetable(self, start: Int, left: Int) -> List<Int> {
  require 0 <= left <= @count
  claim result.size == left and (left == 0 or result[0] == start)
  claim every i in 1..left { result[i] == result[i - 1] + @wait(left - i) }

  var times = List<Int>(), time = start
  for still_empty in reverse 0..left {
    times.push(time)
    if still_empty > 0 { time += @wait(still_empty) }
  }

  times
}
