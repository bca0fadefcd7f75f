// A made-up storm, for learning the routine on a dry day. It runs under the same rules as a real
// one.
import json { Json }
import ./calls { next_call }
import ./crate { Crate }
import ./measures { Depth, Hundredths, Milliliters, Time }
import ./outing { Notes, Outing }
import ./pasted_rating { read_rating }
import ./requests { fill_requested, spare_request }
import ./storm { Storm }

// That's roughly a 60 cm concrete pipe on a gentle slope.
const flow_table = "5 4\n10 17\n15 38\n20 66\n30 137\n40 215"

// The depth every 20 minutes. There's a sharp first flush, and later a second shower.
const depths = [4, 17, 34, 27, 18, 14, 19, 23, 16, 10, 7, 5, 4, 3, 2]
const seconds_between_depths = 20 * 60
const storm_seconds = (depths.size - 1) * seconds_between_depths

// When the storm plays itself, this bottle is underfilled, so that a spare has to make up for it.
const short_bottle = 5

// `lead` is how many seconds the practice clock has been put ahead of the real one.
pub data Practice { outing: Outing, lead: Int = 0 }
pub Practice is Json

pub fn Practice.new() -> Practice {
  rating = read_rating(flow_table) catch _ { panic("the practice table is valid") }
  storm = Storm(Crate { spares: 2 })
  Practice { outing: Outing(notes: Notes { rating, storm }, site: "Practice outlet") }
}

fn Practice.elapsed(self, now: Time) -> Int {
  max(0, now - (@outing.notes.storm.readings.first()?.time else now))
}

pub fn Practice.gauge(self, now: Time) -> Depth {
  elapsed = min(@elapsed(now), storm_seconds)
  (at, past) = (elapsed / seconds_between_depths, elapsed % seconds_between_depths)
  rise = if past == 0 { 0 } else { depths[at + 1] - depths[at] }
  Hundredths(depths[at] + rise * past / seconds_between_depths)
}

// Puts the clock ahead to the next call, and returns the practice time.
pub fn Practice.jump_to_call(edit self, real_time: Time) -> Time {
  now = real_time + @lead
  @lead += max(0, next_call(@outing.notes.storm, now).due - now)
  real_time + @lead
}

fn Practice.fill_any_spare(edit self, now: Time) {
  request = spare_request(@outing.notes) else return
  if request.choice is :none_free or now >= request.lapses { return }
  full = @outing.notes.storm.crate.size
  @outing.revise(notes => fill_requested(edit notes, request, full, now))
}

// Answers the next call as a technician would, and ends the storm once it has died down. A request
// for a spare is left until the next turn, so that it can be seen.
pub fn Practice.play_call(edit self, real_time: Time) {
  @fill_any_spare(real_time + @lead)
  now = @jump_to_call(real_time)
  storm = copy @outing.notes.storm

  // A depth may have been logged by hand in this very second, while a bottle was due.
  if storm.readings.any(reading => reading.time >= now) { return }
  holds: Milliliters? = match next_call(storm, now).errand {
    :bottle(number) => if number == short_bottle { storm.crate.size / 4 } else { storm.crate.size }
    :depth => none
  }

  (depth, is_over) = (@gauge(now), @elapsed(now) >= storm_seconds)
  @outing.revise(notes => {
    notes.storm.log(now, depth, holds)
    if is_over { notes.storm.end() }
  })
}
