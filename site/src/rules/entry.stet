// Decides whether the depth that's being entered has a bottle with it. A bottle that's logged by
// mistake is never called, and the mixture counts on it.
import ./calls { Call, Errand }
import ./measures { Depth, Milliliters, Time }
import ./storm { Refusal, Storm }

// Someone who's watching the countdown will often fill the bottle a little early.
const seconds_early = 30
const seconds_that_a_tap_holds = 120

// The bottle that's near, or the depth that's called.
pub fn errand_at_hand(call: Call, now: Int) -> Errand? {
  early = if call.errand is :bottle(_) { seconds_early } else { 0 }
  if call.due - early <= now { call.errand } else { none }
}

fn bottle_of(errand: Errand?) -> Int? {
  if errand is some(:bottle(number)) { number } else { none }
}

// This keeps the bottle's number, since another tab may log that one while she types.
pub type Entry { bottle: Int?, has_text: Bool = false, tapped: Time? = none }

pub fn Entry.new(errand: Errand?) -> Entry { Entry { bottle: bottle_of(errand) } }

// The bottle that the form offers.
pub fn Entry.offer(self, storm: Storm) -> Int? {
  if @bottle == storm.bottles_used() + 1 and storm.bottles_left() > 0 { @bottle } else { none }
}

// The errand at hand has changed.
pub fn Entry.follow(edit self, errand: Errand?, now: Time) {
  claim if old @has_text or (old @tapped is some(time) and now <= time + 2 * 60) {
    identical(self, old self)
  } else {
    every number: Int { (@bottle == number) == (errand == :bottle(number)) }
  }

  if @has_text or (@tapped is some(time) and now - time <= seconds_that_a_tap_holds) { return }
  @bottle = bottle_of(errand)
}

pub fn Entry.choose(edit self, bottle: Int?, now: Time) {
  claim identical(self, Entry { ..old self, bottle, tapped: now })

  @bottle = bottle
  @tapped = now
}

pub fn Entry.skip(edit self) {
  claim identical(self, Entry { ..old self, bottle: none })

  @bottle = none
}

pub fn Entry.note_typing(edit self, has_text: Bool, storm: Storm) {
  claim @has_text == has_text and @offer(storm) == (old self).offer(storm)

  // However the log changes from now on, no bottle is offered but the one that she began with.
  claim every later: Storm {
    @offer(later) is none or @offer(later) == (old self).offer(storm)
  }

  @bottle = @offer(storm)
  @has_text = has_text
}

// `offered` is the bottle that she saw on the form. `holds` is none if it's full.
pub fn log_entry(edit storm: Storm, offered: Int?, now: Time, depth: Depth, holds: Milliliters?) {
  claim if succeeds and offered is some(number) {
    storm.bottles_used() == number and (old storm).bottles_used() == number - 1
  } else {
    storm.bottles_used() == (old storm).bottles_used()
  }

  if offered is some(number) and number != storm.bottles_used() + 1 { fail Refusal.not_next }
  storm.log(now, depth, offered.map(_ => holds else storm.crate.size))
}
