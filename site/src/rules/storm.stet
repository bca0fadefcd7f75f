// The log of one storm: every depth that was read, and every bottle that was filled.
import json { Json }
import ./crate { Crate }
import ./measures { Depth, Milliliters, Time }
import ./spare { Letter, Levels, Spare, empty }

part proofs/storm

// How a bottle came to be empty, in a mixture that was then started over.
pub type Loss = used_up | dropped
pub Loss is Json

// `wait` is how many seconds after the previous bottle this one was called for, though no call was
// made before `calls_began`. `holds` leaves out the spare, and a spare that's empty belongs to no
// bottle.
pub data Bottle {
  holds: Milliliters,
  wait: Int,
  is_left_out: Bool = false,
  loss: Loss? = none,
  spare: Spare? = none,
  calls_began: Int = 0,
} where wait > 0 and (loss is none or (holds == 0 and spare is none)) and spare?.holds != 0

pub Bottle is Json

pub fn Bottle.levels(self) -> Levels { Levels { bottle: @holds, spare: @spare?.holds else 0 } }

// A level of 0 frees the spare.
pub fn Bottle.with_levels(self, levels: Levels, loss: Loss?) -> Bottle {
  require (levels.spare == 0 or @spare is not none) and (loss is none or levels.combined() == 0)
  claim result.levels() == levels and result.loss == loss
  claim result.spare?.letter == if levels.spare == 0 { none } else { @spare?.letter }

  spare = if levels.spare == 0 {
    none
  } else {
    @spare.map(it => Spare { ..it, holds: levels.spare })
  }

  Bottle { ..self, holds: levels.bottle, loss, spare }
}

pub data Reading { time: Time, depth: Depth, bottle: Bottle? = none }
pub Reading is Json

pub type Refusal =
  | has_ended
  | out_of_order
  | no_bottle_left
  | not_next
  | overfilled
  | crate_too_small
  | would_lose_spare
  | would_renumber
  | no_such_reading
  | changed_elsewhere
  | request_lapsed

// A bottle's number is its place among the readings that have one. `skipped_until` is when a
// skipped call comes back. `calls_began` is when the calls last started over, since the storm was
// resumed or the wait was shortened.
pub type Storm {
  pub readonly crate: Crate,
  pub readonly readings: List<Reading> = [],
  pub readonly skipped_until: Int = 0,
  pub readonly has_ended: Bool = false,
  pub readonly had_spill: Bool = false,
  pub readonly calls_began: Int = 0,
}
  // allow(slow-guard): Each reading is typed by hand, so there are few.
  claim every later in 0..@readings.size {
    every earlier in 0..later { @readings[earlier].time < @readings[later].time }
  }
  claim @readings.count(reading => reading.bottle is not none) <= @crate.count
  claim every reading in @readings { reading.bottle_holds() <= @crate.size }
  // Each filled spare is one of the crate's, isn't overfull, and belongs to just one bottle.
  claim every reading in @readings { reading.spare_fits(@crate) }
  // allow(slow-guard): Each reading is typed by hand, so there are few.
  claim every later in 0..@readings.size {
    @readings[later].letter() is none
      or every earlier in 0..later { @readings[earlier].letter() != @readings[later].letter() }
  }

pub Storm is Json { skipped_until as "postponed_until" }

pub fn Storm.new(crate: Crate) -> Storm { Storm { crate } }

pub fn Reading.bottle_holds(self) -> Milliliters { @bottle?.holds else 0 }
pub fn Reading.spare(self) -> Spare? { @bottle?.spare }
pub fn Reading.letter(self) -> Letter? { @spare()?.letter }

fn Reading.spare_fits(self, crate: Crate) -> Bool {
  spare = @spare() else return true
  spare.fits(crate)
}

fn Reading.with_spare(self, spare: Spare?) -> Reading {
  Reading { ..self, bottle: @bottle.map(it => Bottle { ..it, spare }) }
}

pub fn Storm.bottles_used(self) -> Int {
  claim result == @filled().size

  @readings.count(reading => reading.bottle is not none)
}

pub fn Storm.bottles_left(self) -> Int {
  claim result >= 0 and result + @filled().size == @crate.count

  @crate.count - @bottles_used()
}

// The seconds from the latest bottle to the next, if one is left.
pub fn Storm.wait(self) -> Int? {
  spec left = @crate.count - @filled().size
  claim if left == 0 { result is none } else { result == @crate.wait(left) }

  if @bottles_left() == 0 { none } else { @crate.wait(@bottles_left()) }
}

// Calls that start over during a skip begin when it comes back, so `calls_began` can be in the
// future. Filling or removing a bottle ends that skip early, and its time must then hold up no call
// and hide no missed one.
pub fn Storm.calls_began_by(self, now: Int) -> Int { min(@calls_began, now) }

// The readings that have a bottle, so that bottle 1's is the first.
pub spec fn Storm.filled(self) -> [Reading] {
  @readings.filter(reading => reading.bottle is not none)
}

pub spec fn Storm.levels(self, number: Int) -> Levels {
  @filled()[number - 1].bottle?.levels() else empty
}

pub spec fn Storm.combined(self, number: Int) -> Int { @levels(number).combined() }
pub spec fn Storm.letter(self, number: Int) -> Letter? { @filled()[number - 1].letter() }
pub spec fn Storm.loss(self, number: Int) -> Loss? { @filled()[number - 1].bottle?.loss }

pub spec fn Storm.differs_only_in_levels(self, other: Storm) -> Bool {
  @crate == other.crate
    and @has_ended == other.has_ended
    and @readings.size == other.readings.size
    and every at, reading in other.readings {
      @readings[at].time == reading.time
        and @readings[at].depth == reading.depth
        and @readings[at].bottle?.wait == reading.bottle?.wait
        and @readings[at].bottle?.calls_began == reading.bottle?.calls_began
        and @readings[at].bottle?.is_left_out == reading.bottle?.is_left_out
        and (@readings[at].letter() is none or @readings[at].letter() == reading.letter())
    }
}

// Logs a depth, and with it the next bottle if `holds` says how full that is.
pub fn Storm.log(edit self, time: Time, depth: Depth, holds: Milliliters?) {
  claim if fails { identical(self, old self) }
  claim succeeds
    == (not old @has_ended
      and (every reading in old @readings { reading.time < time })
      and (holds is none or (old @bottles_used() < @crate.count and (holds else 0) <= @crate.size)))
  claim if succeeds {
    added = @readings[@readings.size - 1]
    @readings == old @readings + [added]
      and added.time == time
      and added.depth == depth
      and added.bottle?.holds == holds
      and added.bottle?.is_left_out != true
      and added.spare() is none
  }

  claim @crate == old @crate and @has_ended == old @has_ended

  // Filling a bottle answers any call that was skipped.
  claim @skipped_until == if succeeds and holds is not none { 0 } else { old @skipped_until }

  // The bottle keeps what its missed calls are counted from.
  claim if succeeds and @readings[@readings.size - 1].bottle is some(bottle) {
    bottle.wait == old @wait() and bottle.calls_began == min(old @calls_began, time)
  }

  if @has_ended { fail Refusal.has_ended }
  if @readings.last() is some(last) and time <= last.time { fail Refusal.out_of_order }
  var reading = Reading { time, depth }
  if holds is some(amount) {
    wait = @wait() else fail Refusal.no_bottle_left
    if amount > @crate.size { fail Refusal.overfilled }
    @skipped_until = 0
    @calls_began = @calls_began_by(time)
    reading.bottle = Bottle { holds: amount, wait, calls_began: @calls_began }
  }

  @readings.push(reading)
}

// The latest bottle has this spare unless it's empty, and no other does. Nothing else has changed,
// so no call has.
pub spec fn Storm.has_moved_spare(self, before: Storm, letter: Letter, holds: Milliliters) -> Bool {
  @crate == before.crate
    and @skipped_until == before.skipped_until
    and @has_ended == before.has_ended
    and @had_spill == before.had_spill
    and @calls_began == before.calls_began
    and @readings.size == before.readings.size
    and every at, was in before.readings {
      spare: Spare? = if at == @readings.size - 1 and holds > 0 {
        Spare { letter, holds }
      } else if was.letter() == letter {
        none
      } else {
        was.spare()
      }

      @readings[at].spare() == spare and @readings[at].with_spare(none) == was.with_spare(none)
    }
}

// The spare is emptied of any other bottle's water, and filled beside the latest reading's.
pub fn Storm.fill_spare(edit self, letter: Letter, holds: Milliliters) {
  require letter < @crate.spares
  require @readings.last()?.bottle is some(bottle) and bottle.holds > 0 and bottle.spare is none
  claim fails == (holds > @crate.size)
  claim if fails { identical(self, old self) } else { @has_moved_spare(old self, letter, holds) }

  if holds > @crate.size { fail Refusal.overfilled }
  if @readings.find_where(reading => reading.letter() == letter) is some(at) {
    @readings[at] = @readings[at].with_spare(none)
  }

  last = @readings.size - 1
  if holds > 0 {
    @readings[last] = @readings[last].with_spare(Spare { letter, holds })
  }
}

// Keeps the bottle that's due, to be called again after the first wait.
pub fn Storm.skip_call(edit self, now: Time) {
  claim @skipped_until == now + 60 * @crate.first_wait
  claim @readings == old @readings and @crate == old @crate

  @skipped_until = now + @crate.first_wait_seconds()
}

// The storm ends at its last reading, since nothing is known of the flow after that.
pub fn Storm.end(edit self) {
  claim identical(self, Storm { ..old self, has_ended: not (old @readings).is_empty() })

  @has_ended = not @readings.is_empty()
}

// An overdue bottle is first called now, or when a call that was skipped comes back.
fn Storm.restart_calls(edit self, now: Time) { @calls_began = max(now, @skipped_until) }

pub fn Storm.resume(edit self, now: Time) {
  claim identical(self, Storm { ..old self, has_ended: false, calls_began: @calls_began })
  claim @calls_began == if old @has_ended { max(now, @skipped_until) } else { old @calls_began }

  if @has_ended { @restart_calls(now) }
  @has_ended = false
}

pub fn Storm.note_spill(edit self) {
  claim identical(self, Storm { ..old self, had_spill: true })

  @had_spill = true
}

pub fn Storm.reading_at(self, time: Int) -> Reading? {
  @readings.first_where(reading => reading.time == time)
}

fn Storm.position_of(self, time: Time) -> Size {
  @readings.find_where(reading => reading.time == time) else fail Refusal.no_such_reading
}

// Bottles are labeled in the field, so no change to the log may give one a different number.
fn Storm.has_bottle_after(self, time: Time) -> Bool {
  @readings.any(reading => reading.time > time and reading.bottle is not none)
}

// `seen` is the reading as the technician saw it, in case another tab has changed it since.
pub fn Storm.correct(edit self, seen: Reading, reading: Reading) {
  claim if fails { identical(self, old self) } else { (old @readings).has(seen) }
  claim @crate == old @crate
    and @has_ended == old @has_ended
    and @readings.size == old @readings.size
  claim fails or every i, logged in old @readings {
    @readings[i] == if logged.time == seen.time { reading } else { logged }
  }

  // It's never refused if it keeps the time and the bottle, keeps or frees the spare, and overfills
  // neither.
  spec keeps_spare = reading.spare() is some(spare)
    and spare.letter == seen.letter()
    and spare.holds <= old @crate.size
  claim if reading.time == seen.time and reading.bottle_holds() <= @crate.size {
    every logged in old @readings {
      if logged == seen and (seen.bottle is none) == (reading.bottle is none) {
        succeeds == (reading.spare() is none or keeps_spare)
      }
    }
  }

  at = @position_of(seen.time)
  if @readings[at] != seen { fail Refusal.changed_elsewhere }
  if at > 0 and reading.time <= @readings[at - 1].time { fail Refusal.out_of_order }
  if @readings.get(at + 1) is some(next) and reading.time >= next.time { fail Refusal.out_of_order }
  if (reading.bottle is none) != (@readings[at].bottle is none) { fail Refusal.would_renumber }
  if reading.letter() is some(letter) and letter != seen.letter() { fail Refusal.would_renumber }
  if reading.bottle_holds() > @crate.size or not reading.spare_fits(@crate) {
    fail Refusal.overfilled
  }

  @readings[at] = reading
}

pub fn Storm.can_remove(self, reading: Reading) -> Bool {
  reading.bottle is none or not @has_bottle_after(reading.time)
}

pub fn Storm.remove(edit self, time: Time) {
  claim if fails {
    identical(self, old self)
  } else {
    every kept in @readings { kept.time != time }
  }

  claim every reading in old @readings { reading.time == time or @readings.has(reading) }
  claim fails or @readings.size == old @readings.size - 1

  // A bottle goes only if it's the latest, so the others keep the numbers that are written on them.
  claim fails or every gone in old @readings {
    gone.time != time
      or gone.bottle is none
      or every kept in @readings { kept.bottle is none or kept.time < time }
  }

  at = @position_of(time)
  if not @can_remove(@readings[at]) { fail Refusal.would_renumber }
  if @readings.remove(at).bottle is not none { @skipped_until = 0 }
  if @readings.is_empty() {
    @has_ended = false
    @had_spill = false
  }
}

pub fn Storm.change_bottle(edit self, number: Int, change: fn(edit Bottle)) {
  filled = @readings.filter(it => it.bottle is not none)
  logged = filled.get(number - 1) else fail Refusal.no_such_reading
  var reading = copy logged
  if edit reading.bottle is some(bottle) { change(edit bottle) }
  @correct(logged, reading)
}

pub fn Storm.set_levels(edit self, number: Int, levels: Levels, loss: Loss?) {
  proved require 1 <= number <= @filled().size and levels.fit(@crate)
  proved require levels.spare == 0 or @letter(number) is not none
  proved require loss is none or levels.combined() == 0
  claim succeeds and @differs_only_in_levels(old self) and @filled().size == old @filled().size
  claim every other in 1..=@filled().size {
    @levels(other) == (if other == number { levels } else { (old self).levels(other) })
      and @loss(other) == (if other == number { loss } else { (old self).loss(other) })
  }

  @change_bottle(number, bottle => bottle = bottle.with_levels(levels, loss))
  proof corrects_one_bottle(old self, self, number)
}

pub fn Storm.change_crate(edit self, crate: Crate, now: Time) {
  claim @readings == old @readings and @crate == if fails { old @crate } else { crate }
  claim succeeds
    == (@bottles_used() <= crate.count and every reading in @readings {
      reading.bottle_holds() <= crate.size
        and if reading.spare() is some(spare) {
          spare.letter < crate.spares and spare.holds <= crate.size
        }
    })

  // A crate that was used up had no calls, so adding bottles to it shortens the wait too.
  claim if @wait() is some(wait) and (if old @wait() is some(was) { wait < was }) {
    @calls_began == max(now, @skipped_until)
  } else {
    @calls_began == old @calls_began
  }

  if crate.count < @bottles_used()
      or @readings.any(reading => reading.bottle_holds() > crate.size) {
    fail Refusal.crate_too_small
  }

  if @readings.any(reading => not reading.spare_fits(crate)) { fail Refusal.would_lose_spare }
  before = @wait()
  @crate = crate
  if @wait() is some(after) and after < (before else Int.max_value()) { @restart_calls(now) }
}
