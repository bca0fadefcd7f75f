// All that's known about one visit to an outlet, from the flow table to the last pour.
import json { Json }
import ./contents { has_the_bottles_of, has_true_shares, shares_outlast_shortages }
import ./crate { Crate }
import ./leftovers { has_leftovers, log_shortage }
import ./marks { Marks }
import ./measures { Milliliters, Units }
import ./plan { Plan }
import ./rating { Rating }
import ./round { Round, is_one_recount_on, is_one_step_on, shrinks_to_fit, steps_draw_on }
import ./spare { Levels }
import ./spill { gains_no_water, is_after_half_pour, is_after_spill, log_half_pour, log_spill }
import ./step { Step, bottle_has_one_step, drawn, is_within_log }
import ./storm { Storm }

pub type MixtureSize = Int where 50 <= it <= 100_000

pub data Notes {
  units: Units = :metric,
  rating: Rating = Rating(),
  wanted: MixtureSize = 3000,
  marks: Marks = 1,
  storm: Storm = Storm(Crate {}),
}

pub Notes is Json

pub fn Notes.plan(self) -> Plan { Plan(@storm, @rating, @wanted, @marks) }

// A plan's offer to leave out bottle `number`, and the larger mixture that she could then make.
pub data Gain { number: Int, total: Int }

pub fn Notes.gain_by_leaving_out(self) -> Gain? {
  recipe = @plan().recipe
  scarcest = try recipe.scarcest()
  number = try scarcest.vessel.number()

  // A full bottle that runs short is the storm's peak, which it would be a mistake to leave out.
  if scarcest.combined >= @storm.crate.size { return none }
  var without = copy self
  without.storm.change_bottle(number, bottle => bottle.is_left_out = true) catch _ {
    panic("a plan names only logged bottles")
  }

  total = without.plan().recipe.total
  if total > recipe.total { Gain { number, total } } else { none }
}

pub data IsPouring {}

// `rounds` is empty until pouring begins. The last is the one in use, and the others are kept so
// that a shortage that was entered by mistake can be taken back.
pub type Outing { pub site: Text = "", pub readonly notes: Notes, rounds: List<Round> = [] }
  claim @rounds.is_empty() or @rounds[0].is_first()
  claim every i in 1..@rounds.size { @rounds[i].continues(@rounds[i - 1]) }
  // allow(slow-guard): A crate has at most 48 bottles, and each shortage is typed by hand.
  claim every round in @rounds { round.draws_on(@notes.storm) }
  claim every round in @rounds { round.recipe.marks == @notes.marks }

pub Outing is Json

pub fn Outing.new(notes: Notes = Notes {}, site: Str = "") -> Outing { Outing { site, notes } }

pub fn Outing.round(self) -> Round? { @rounds.last() }

// Whatever has gone wrong, all that's asked of a bottle is no more than the log says that it holds.
pub proof fn no_bottle_is_overdrawn(outing: Outing, round: Round, number: Int) {
  require outing.round() == round and 1 <= number <= outing.notes.storm.filled().size
  claim drawn(round.steps(), number) <= outing.notes.storm.combined(number)

  steps_draw_on(round, outing.notes.storm)
  bottle_has_one_step(round.steps(), number, round.steps().size)
}

// Whatever has gone wrong, each amount that she's asked to pour in or off falls on one of her
// marks.
pub proof fn every_amount_is_on_a_mark(outing: Outing, round: Round) {
  require outing.round() == round

  spec marks = outing.notes.marks
  claim every step in round.steps() {
    step.change() % marks == 0
      and step.split().bottle % marks == 0
      and step.split().spare % marks == 0
  }
}

// What the finished jug has of each bottle is less than one mark from its share of the planned
// runoff, and each shortage allows one mark more.
pub proof fn finished_jug_follows_the_flow(outing: Outing, round: Round) {
  require outing.round() == round and round.next_step() is none

  require every kept in outing.rounds { kept.steps() returns _ }  // Its steps fit in memory.

  spec shortages = outing.rounds.size - 1
  claim has_the_bottles_of(round.steps_taken(), outing.rounds[0].recipe)
  claim has_true_shares(round.steps_taken(), round.recipe, (1 + shortages) * outing.notes.marks)

  shares_outlast_shortages(outing.rounds, shortages)
}

// The notes can't change during the pouring, or the jug would hold parts of two different mixtures.
pub fn Outing.revise<E>(edit self, change: fn(edit Notes) fails E) fails E | IsPouring {
  claim if old @round() is not none { fails and identical(self, old self) }

  if not @rounds.is_empty() { fail IsPouring {} }
  change(edit @notes)
}

pub fn Outing.begin_pouring(edit self) {
  claim identical(@notes, old @notes)
  claim if Plan(@notes.storm, @notes.rating, @notes.wanted, @notes.marks) returns plan {
    if @notes.storm.has_ended and old @round() is none and plan.recipe.total > 0 {
      @round() == Round(plan.recipe)
    } else {
      identical(self, old self)
    }
  }

  if not @notes.storm.has_ended or not @rounds.is_empty() { return }
  recipe = @notes.plan().recipe
  prove every source in recipe.sources { is_within_log(source, @notes.storm, @notes.marks) }
  if recipe.total > 0 { @rounds.push(Round(recipe)) }
}

// This and the changes below are given what the technician saw, and do nothing if another tab has
// moved on since.
pub fn Outing.finish_step(edit self, step: Step) {
  claim identical(@notes, old @notes)
  claim every i, round in @rounds { round.recipe == (old @rounds).get(i)?.recipe }
  claim if old @round() is some(before) and before.next_step() == step {
    @round() is some(after) and is_one_step_on(before, after)
  } else {
    identical(self, old self)
  }

  if @round()?.next_step() == step { @rounds[@rounds.size - 1].advance() }
}

pub fn Outing.go_back(edit self, seen: Round) {
  // This takes back the round's latest step or recount or, if it has none, whatever began the
  // round.
  claim identical(@notes, old @notes)
  claim every i, round in @rounds { round.recipe == (old @rounds).get(i)?.recipe }
  claim if old @round() != seen {
    identical(self, old self)
  } else if seen.was_just_recounted() {
    @round() is some(before) and is_one_recount_on(before, seen)
  } else if seen.has_begun() {
    @round() is some(before) and is_one_step_on(before, seen)
  } else {
    @rounds + [seen] == old @rounds
  }

  if @round() != seen { return }
  if seen.was_just_recounted() {
    @rounds[@rounds.size - 1].take_back_recount()
  } else if not @rounds[@rounds.size - 1].go_back() {
    _ = @rounds.pop()
  }
}

// While the jug is empty, nothing is lost by going back to the plan, where there's more choice.
pub fn Outing.report_shortage(edit self, step: Step, found: Levels) {
  spec is_in_hand =
    old @round()?.next_step() == step and step.could_hold(found, old @notes.storm.crate)
  spec in_marks = found.in_whole_marks(step.marks)
  spec is_too_little = in_marks == 0 and found.combined() > 0 and old @round()?.in_jug() != 0
  spec is_short = is_in_hand and in_marks < step.amount and not is_too_little
  spec is_recount = is_in_hand
    and in_marks >= step.amount
    and step.source.spare is not none
    and found != step.levels()
  claim is_short or is_recount or identical(self, old self)

  // If a bottle and its spare still hold the pour between them, only the split changes.
  claim if is_recount and old @round() is some(before) {
    @round() is some(after)
      and identical(@notes, old @notes)
      and @rounds == (old @rounds)[..@rounds.size - 1] + [after]
      and is_one_recount_on(before, after)
      and after.next_step()?.levels() == found
  }

  claim if is_short and old @round() is some(before) and before.in_jug() > 0 {
    @round() is some(after)
      and identical(@notes, old @notes)
      and @rounds == old @rounds + [after]
      and after == before.with_shortage(found)
      and not after.has_begun()
      and not after.was_just_recounted()
      and after.recipe.sources[1].levels() == found
      and shrinks_to_fit(before.recipe, step, found, after.recipe.total)
  }

  // She's never led to pour off the jug for a mixture of nothing.
  claim if is_short and @round() is some(after) { after.recipe.total > 0 }

  claim if is_short and old @round() is some(before) and before.in_jug() == 0 {
    succeeds
      and @round() is none
      and has_leftovers(before.with_shortage(found), old @notes.storm, @notes.storm)
  }

  round = @round() else return
  if round.next_step() != step or not step.could_hold(found, @notes.storm.crate) { return }
  match round.finding(step, found) {
    :no_change | :cannot_keep => {}
    :new_split => @rounds[@rounds.size - 1].recount(found)
    :smaller_mixture => @rounds.push(round.with_shortage(found))
    :fresh_plan => {
      shrunk = round.with_shortage(found)
      @rounds.clear()
      log_shortage(edit @notes.storm, shrunk, step.source.vessel)
    }
  }
}

// Goes back to the plan, with just what's left in each bottle.
pub fn Outing.discard_jug(edit self, seen: Round) {
  spec before = old @notes.storm
  claim succeeds
  claim if old @round() == seen {
    @round() is none
      and identical(@notes, Notes { ..old @notes, storm: @notes.storm })
      and is_after_spill(seen, before, @notes.storm)
  } else {
    identical(self, old self)
  }

  claim old @round() != seen or every number in 1..=@notes.storm.filled().size {
    gains_no_water(seen, before, @notes.storm, number)
  }

  if @round() != seen { return }
  @rounds.clear()
  log_spill(edit @notes.storm, seen)
}

// The bottle in hand was already in the jug when its spare was found to hold only `in_spare`. That
// can't be unmixed, so the jug is thrown away.
pub fn Outing.discard_half_pour(edit self, seen: Round, in_spare: Milliliters) {
  spec before = old @notes.storm
  spec is_discarded = old @round() == seen and seen.could_be_half_poured(in_spare, before.crate)
  claim succeeds
  claim if is_discarded {
    @round() is none
      and identical(@notes, Notes { ..old @notes, storm: @notes.storm })
      and is_after_half_pour(seen, in_spare, before, @notes.storm)
  } else {
    identical(self, old self)
  }

  // The spare may have had more than the log said, but no other bottle gains any water.
  claim if is_discarded and seen.next_step() is some(step) {
    every number in 1..=@notes.storm.filled().size {
      if step.is_from(number) {
        @notes.storm.combined(number) + step.split().bottle <= step.levels().bottle + in_spare
      } else {
        gains_no_water(seen, before, @notes.storm, number)
      }
    }
  }

  if @round() != seen or not seen.could_be_half_poured(in_spare, @notes.storm.crate) { return }
  @rounds.clear()
  log_half_pour(edit @notes.storm, seen, in_spare)
}

// These two say what she'd be left with, before she's asked whether to discard the jug.
pub fn Outing.notes_after_spill(self, seen: Round) -> Notes {
  var notes = copy @notes
  if @round() == seen { log_spill(edit notes.storm, seen) }
  notes
}

pub fn Outing.notes_after_half_pour(self, seen: Round, in_spare: Milliliters) -> Notes {
  var notes = copy @notes
  if @round() == seen and seen.could_be_half_poured(in_spare, notes.storm.crate) {
    log_half_pour(edit notes.storm, seen, in_spare)
  }

  notes
}

// Keeps the site, its table and the crate for the next storm.
pub fn Outing.clear_storm(edit self, seen: Outing) {
  claim if old self == seen {
    @round() is none
      and @site == seen.site
      and @notes == Notes { ..seen.notes, storm: Storm(seen.notes.storm.crate) }
  } else {
    identical(self, old self)
  }

  if self != seen { return }
  @notes.storm = Storm(@notes.storm.crate)
  @rounds.clear()
}
