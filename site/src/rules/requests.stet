// Decides when the technician is asked to fill a spare, and which one.
import ./marks { Marks, down_to_mark, up_to_mark }
import ./measures { Milliliters, Time }
import ./outing { Notes }
import ./periods { Period, Stretch, flowed }
import ./plan { Plan }
import ./rating { Rating }
import ./recipe { runoff_of }
import ./samples { Sample, are_in_order, is_logged, samples_of }
import ./spare { Letter }
import ./storm { Reading, Refusal, Storm }

part proofs/requests

// `from` is the number of the bottle that has the spare now.
pub type Choice = empty(letter: Letter) | reused(letter: Letter, from: Int) | none_free

pub fn Choice.letter(self) -> Letter? {
  match self {
    :empty(letter) | :reused(letter, _) => letter
    :none_free => none
  }
}

// Bottle `number` needs a spare, which can be filled until just before `lapses`.
pub data Request { number: Int, choice: Choice, lapses: Int }

// The latest reading has a usable bottle with no spare. If its depth held for one more wait, and
// the storm ended there, that bottle's exact share of the lab's volume would be more than it holds.
spec fn is_spare_needed(notes: Notes, plan: Plan) -> Bool {
  latest = notes.storm.readings.last() else return false
  bottle = latest.bottle else return false
  if bottle.holds == 0 or bottle.is_left_out or bottle.spare is not none { return false }
  left = notes.storm.crate.count - notes.storm.filled().size
  to_come = notes.rating.flow_at(latest.depth).units
    * notes.storm.crate.wait(if left == 0 { 1 } else { left })
  own = flowed(plan.stretches, plan.periods[plan.periods.size - 1]) + to_come
  notes.wanted * own > bottle.holds * (flowed(plan.stretches, plan.whole) + to_come)
}

// The numbered bottle alone holds its exact share of the lab's volume, by the runoff so far. Both
// go by the marks, as the mixture does. One that's left out isn't in the plan, so it has no share.
spec fn can_do_without_spare(sample: Sample, plan: Plan, wanted: Milliliters) -> Bool {
  marks = plan.recipe.marks
  every source in plan.recipe.sources {
    source.vessel != :bottle(sample.number)
      or up_to_mark(wanted, marks) * source.runoff
        <= down_to_mark(sample.bottle.holds, marks) * flowed(plan.stretches, plan.whole)
  }
}

spec fn is_empty(storm: Storm, letter: Int) -> Bool {
  every sample in samples_of(storm) { sample.bottle.spare?.letter != letter }
}

spec fn can_be_freed(notes: Notes, plan: Plan, letter: Int) -> Bool {
  any sample in samples_of(notes.storm) {
    sample.bottle.spare?.letter == letter and can_do_without_spare(sample, plan, notes.wanted)
  }
}

// It's the first spare that's empty, or else the first that can be freed.
spec fn is_first_choice(notes: Notes, plan: Plan, choice: Choice) -> Bool {
  count = notes.storm.crate.spares
  are_all_filled = every other in 0..count { not is_empty(notes.storm, other) }
  match choice {
    :empty(letter) => letter < count
      and is_empty(notes.storm, letter)
      and every other in 0..letter { not is_empty(notes.storm, other) }
    :reused(letter, from) => letter < count
      and are_all_filled
      and (every other in 0..letter { not can_be_freed(notes, plan, other) })
      and any sample in samples_of(notes.storm) {
        sample.number == from
          and sample.bottle.spare?.letter == letter
          and can_do_without_spare(sample, plan, notes.wanted)
      }
    :none_free => are_all_filled
      and every other in 0..count { not can_be_freed(notes, plan, other) }
  }
}

// This takes no account of the time, so the request may have lapsed.
pub fn spare_request(notes: Notes) -> Request? {
  spec storm = notes.storm
  claim (result is not none)
    == (storm.crate.spares > 0 and not storm.has_ended and is_spare_needed(notes, notes.plan()))
  claim if result is some(request) and storm.readings.last() is some(latest) {
    request.number == storm.filled().size
      and request.lapses == latest.time + 60 * storm.crate.first_wait
      and is_first_choice(notes, notes.plan(), request.choice)
  }

  crate = notes.storm.crate
  if crate.spares == 0 or notes.storm.has_ended { return none }
  latest = try notes.storm.readings.last()
  bottle = try latest.bottle
  if bottle.holds == 0 or bottle.is_left_out or bottle.spare is not none { return none }

  plan = notes.plan()
  wait = crate.wait(max(1, notes.storm.bottles_left()))
  to_come = i128(notes.rating.flow_at(latest.depth).units) * wait
  own = plan.recipe.sources[plan.samples.size - 1].runoff + to_come
  if own * notes.wanted <= (plan.runoff() + to_come) * bottle.holds { return none }
  Request {
    number: notes.storm.bottles_used(),
    choice: choose(notes, plan),
    lapses: latest.time + crate.first_wait_seconds(),
  }
}

fn choose(notes: Notes, plan: Plan) -> Choice {
  claim is_first_choice(notes, plan, result)

  samples = samples_of(notes.storm)
  for letter in 0..notes.storm.crate.spares {
    if not samples.any(sample => sample.bottle.spare?.letter == letter) { return :empty(letter) }
  }

  for letter in 0..notes.storm.crate.spares {
    owner = samples.first_where(sample => {
      sample.bottle.spare?.letter == letter and holds_its_share(sample, plan, notes.wanted)
    })

    if owner is some(sample) { return :reused(letter, sample.number) }
  }

  :none_free
}

fn holds_its_share(sample: Sample, plan: Plan, wanted: Milliliters) -> Bool {
  claim result == can_do_without_spare(sample, plan, wanted)

  (whole, marks) = (i128(plan.runoff()), plan.recipe.marks)
  (mixture, holds) = (up_to_mark(wanted, marks), down_to_mark(sample.bottle.holds, marks))
  not plan.recipe.sources.any(source => {
    source.vessel == :bottle(sample.number) and i128(source.runoff) * mixture > whole * holds
  })
}

// `seen` is the request as she saw it. Another tab may have changed what can safely be freed.
pub fn fill_requested(edit notes: Notes, seen: Request, holds: Milliliters, now: Time) {
  claim succeeds
    == (spare_request(old notes) == seen
      and now < seen.lapses
      and seen.choice is not :none_free
      and holds <= old notes.storm.crate.size)
  claim if fails { identical(notes, old notes) }
  claim identical(notes, Notes { ..old notes, storm: notes.storm })
  claim if succeeds and seen.choice.letter() is some(letter) {
    notes.storm.has_moved_spare(old notes.storm, letter, holds)
  }

  // No spare is taken from a bottle that needs it.
  claim fails or every sample in samples_of(old notes.storm) {
    sample.bottle.spare?.letter != seen.choice.letter()
      or can_do_without_spare(sample, (old notes).plan(), notes.wanted)
  }

  if spare_request(notes) != seen or now >= seen.lapses { fail Refusal.request_lapsed }
  notes.storm.fill_spare(seen.choice.letter() else fail Refusal.request_lapsed, holds)
}

spec fn has_usable_bottle(reading: Reading) -> Bool {
  reading.bottle is some(bottle) and bottle.levels().combined() > 0 and not bottle.is_left_out
}

// `later` begins with the readings of `storm`. Spares may have moved, but the numbered bottles hold
// what they did, and the same ones are usable.
spec fn goes_on_from(later: Storm, storm: Storm) -> Bool {
  later.readings.size >= storm.readings.size and every at, reading in storm.readings {
    later.readings[at].time == reading.time
      and later.readings[at].depth == reading.depth
      and later.readings[at].bottle_holds() == reading.bottle_holds()
      and has_usable_bottle(later.readings[at]) == has_usable_bottle(reading)
  }
}

// However the storm goes on, a bottle whose spare was reused never runs short. Its own whole marks
// hold its share of the full mixture, so the spare could have added nothing to that.
pub proof fn freed_bottle_never_runs_short(notes: Notes, freed: Sample, later: Storm) {
  require notes.plan() returns _ and goes_on_from(later, notes.storm)
  require samples_of(notes.storm).has(freed)
  require spare_request(notes)?.choice is :reused(_, from) and from == freed.number

  spec full = up_to_mark(notes.wanted, notes.marks)
  claim if Plan(later, notes.rating, notes.wanted, notes.marks) returns plan {
    every i, sample in plan.samples {
      sample.time != freed.time
        or full * plan.recipe.sources[i].runoff
          <= down_to_mark(sample.bottle.holds, notes.marks) * runoff_of(plan.recipe.sources)
    }
  }

  if Plan(later, notes.rating, notes.wanted, notes.marks) returns plan {
    then = notes.plan()
    latest = notes.storm.readings.size - 1
    prove can_do_without_spare(freed, then, notes.wanted)
    prove freed.time < notes.storm.readings[latest].time
    prove every i, sample in plan.samples {
      sample.time != freed.time
        or full * plan.recipe.sources[i].runoff
          <= down_to_mark(sample.bottle.holds, notes.marks) * runoff_of(plan.recipe.sources)
    } by {
      if sample.time == freed.time {
        share_never_grows(notes.storm, later, notes.rating, notes.wanted, notes.marks, i)
        prove every j, other in then.samples {
          other.time != freed.time
            or (then.recipe.sources[j].vessel == :bottle(freed.number)
              and other.bottle == freed.bottle)
        }

        was = place_of(then.samples, freed.time)
        prove then.samples[was].time == freed.time and sample.bottle.holds == freed.bottle.holds
        smaller_share_still_fits(
          full,
          down_to_mark(freed.bottle.holds, notes.marks),
          then.recipe.sources[was].runoff,
          flowed(then.stretches, then.whole),
          plan.recipe.sources[i].runoff,
          runoff_of(plan.recipe.sources),
        )
      }
    }
  }
}
