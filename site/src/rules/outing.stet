// All that's known about one visit to an outlet, from the flow table to the last pour.
import json { Json }
import ./contents { has_the_bottles_of, has_true_shares, shares_outlast_shortages }
import ./crate { Crate }
import ./marks { Marks }
import ./measures { Milliliters, Units }
import ./plan { Plan }
import ./rating { Rating }
import ./recipe { Vessel }
import ./round { Round, is_one_recount_on, is_one_step_on, shrinks_to_fit, steps_draw_on }
import ./spare { Levels, empty }
import ./step { Step, bottle_has_one_step, drawn, drawn_from_spare, is_within_log }
import ./storm { Loss, Storm }

part proofs/outing

pub type MixtureSize = Int where 50 <= it <= 100_000, "Enter from 50 to 100,000\u{a0}mL."

pub data Notes {
  units: Units = :metric,
  rating: Rating = Rating(),
  wanted: MixtureSize = 3000,
  marks: Marks = 1,
  storm: Storm = Storm(Crate {}),
}

pub Notes is Json

pub fn Notes.plan(self) -> Plan { Plan(@storm, @rating, @wanted, @marks) }

// A plan's offer to leave out bottle `number`, and the larger mixture that she could then make.
pub data Gain { number: Int, total: Int }

pub fn Notes.gain_by_leaving_out(self) -> Gain? {
  recipe = @plan().recipe
  scarcest = try recipe.scarcest()
  number = try scarcest.vessel.number()

  // A full bottle that runs short is the storm's peak, which it would be a mistake to leave out.
  if scarcest.combined >= @storm.crate.size { return none }
  var without = copy self
  without.storm.change_bottle(number, bottle => bottle.is_left_out = true) catch _ {
    panic("a plan names only logged bottles")
  }

  total = without.plan().recipe.total
  if total > recipe.total { Gain { number, total } } else { none }
}

pub data IsPouring {}

// `rounds` is empty until pouring begins. The last is the one in use, and the others are kept so
// that a shortage that was entered by mistake can be taken back.
pub type Outing { pub site: Text = "", pub readonly notes: Notes, rounds: List<Round> = [] }
  claim @rounds.is_empty() or @rounds[0].is_first()
  claim every i in 1..@rounds.size { @rounds[i].continues(@rounds[i - 1]) }
  // allow(slow-guard): A crate has at most 48 bottles, and each shortage is typed by hand.
  claim every round in @rounds { round.draws_on(@notes.storm) }
  claim every round in @rounds { round.recipe.marks == @notes.marks }

pub Outing is Json

pub fn Outing.new(notes: Notes = Notes {}, site: Str = "") -> Outing { Outing { site, notes } }

pub fn Outing.round(self) -> Round? { @rounds.last() }

// Whatever has gone wrong, all that's asked of a bottle is no more than the log says that it holds.
pub proof fn no_bottle_is_overdrawn(outing: Outing, round: Round, number: Int) {
  require outing.round() == round and 1 <= number <= outing.notes.storm.filled().size
  claim drawn(round.steps(), number) <= outing.notes.storm.combined(number)

  steps_draw_on(round, outing.notes.storm)
  bottle_has_one_step(round.steps(), number, round.steps().size)
}

// Whatever has gone wrong, each amount that she's asked to pour in or off falls on one of her
// marks.
pub proof fn every_amount_is_on_a_mark(outing: Outing, round: Round) {
  require outing.round() == round

  spec marks = outing.notes.marks
  claim every step in round.steps() {
    step.change() % marks == 0
      and step.split().bottle % marks == 0
      and step.split().spare % marks == 0
  }
}

// What the finished jug has of each bottle is less than one mark from its share of the planned
// runoff, and each shortage allows one mark more.
pub proof fn finished_jug_follows_the_flow(outing: Outing, round: Round) {
  require outing.round() == round and round.next_step() is none

  require every kept in outing.rounds { kept.steps() returns _ }  // Its steps fit in memory.

  spec shortages = outing.rounds.size - 1
  claim has_the_bottles_of(round.steps_taken(), outing.rounds[0].recipe)
  claim has_true_shares(round.steps_taken(), round.recipe, (1 + shortages) * outing.notes.marks)

  shares_outlast_shortages(outing.rounds, shortages)
}

// The notes can't change during the pouring, or the jug would hold parts of two different mixtures.
pub fn Outing.revise<E>(edit self, change: fn(edit Notes) fails E) fails E | IsPouring {
  claim if old @round() is not none { fails and identical(self, old self) }

  if not @rounds.is_empty() { fail IsPouring {} }
  change(edit @notes)
}

pub fn Outing.begin_pouring(edit self) {
  claim identical(@notes, old @notes)
  claim if Plan(@notes.storm, @notes.rating, @notes.wanted, @notes.marks) returns plan {
    if @notes.storm.has_ended and old @round() is none and plan.recipe.total > 0 {
      @round() == Round(plan.recipe)
    } else {
      identical(self, old self)
    }
  }

  if not @notes.storm.has_ended or not @rounds.is_empty() { return }
  recipe = @notes.plan().recipe
  prove every source in recipe.sources { is_within_log(source, @notes.storm, @notes.marks) }
  if recipe.total > 0 { @rounds.push(Round(recipe)) }
}

// This and the changes below are given what the technician saw, and do nothing if another tab has
// moved on since.
pub fn Outing.finish_step(edit self, step: Step) {
  claim identical(@notes, old @notes)
  claim every i, round in @rounds { round.recipe == (old @rounds).get(i)?.recipe }
  claim if old @round() is some(before) and before.next_step() == step {
    @round() is some(after) and is_one_step_on(before, after)
  } else {
    identical(self, old self)
  }

  if @round()?.next_step() == step { @rounds[@rounds.size - 1].advance() }
}

pub fn Outing.go_back(edit self, seen: Round) {
  // This takes back the round's latest step or recount or, if it has none, whatever began the
  // round.
  claim identical(@notes, old @notes)
  claim every i, round in @rounds { round.recipe == (old @rounds).get(i)?.recipe }
  claim if old @round() != seen {
    identical(self, old self)
  } else if seen.was_just_recounted() {
    @round() is some(before) and is_one_recount_on(before, seen)
  } else if seen.has_begun() {
    @round() is some(before) and is_one_step_on(before, seen)
  } else {
    @rounds + [seen] == old @rounds
  }

  if @round() != seen { return }
  if seen.was_just_recounted() {
    @rounds[@rounds.size - 1].take_back_recount()
  } else if not @rounds[@rounds.size - 1].go_back() {
    _ = @rounds.pop()
  }
}

// While the jug is empty, nothing is lost by going back to the plan, where there's more choice.
pub fn Outing.report_shortage(edit self, step: Step, found: Levels) {
  spec is_in_hand =
    old @round()?.next_step() == step and step.could_hold(found, old @notes.storm.crate)
  spec in_marks = found.in_whole_marks(step.marks)
  spec is_too_little = in_marks == 0 and found.combined() > 0 and old @round()?.in_jug() != 0
  spec is_short = is_in_hand and in_marks < step.amount and not is_too_little
  spec is_recount = is_in_hand
    and in_marks >= step.amount
    and step.source.spare is not none
    and found != step.levels()
  claim is_short or is_recount or identical(self, old self)

  // If a bottle and its spare still hold the pour between them, only the split changes.
  claim if is_recount and old @round() is some(before) {
    @round() is some(after)
      and identical(@notes, old @notes)
      and @rounds == (old @rounds)[..@rounds.size - 1] + [after]
      and is_one_recount_on(before, after)
      and after.next_step()?.levels() == found
  }

  claim if is_short and old @round() is some(before) and before.in_jug() > 0 {
    @round() is some(after)
      and identical(@notes, old @notes)
      and @rounds == old @rounds + [after]
      and after == before.with_shortage(found)
      and not after.has_begun()
      and not after.was_just_recounted()
      and after.recipe.sources[1].levels() == found
      and shrinks_to_fit(before.recipe, step, found, after.recipe.total)
  }

  // She's never led to pour off the jug for a mixture of nothing.
  claim if is_short and @round() is some(after) { after.recipe.total > 0 }

  claim if is_short and old @round() is some(before) and before.in_jug() == 0 {
    succeeds
      and @round() is none
      and before.with_shortage(found).leaves(old @notes.storm, @notes.storm)
  }

  round = @round() else return
  if round.next_step() != step or not step.could_hold(found, @notes.storm.crate) { return }
  if not step.needs_more_than(found) {
    if step.source.spare is none or found == step.levels() { return }
    @rounds[@rounds.size - 1].recount(found)
    return
  }

  if round.cannot_keep(found) { return }
  shrunk = round.with_shortage(found)
  if round.in_jug() == 0 {
    @abandon(shrunk, :shortage(step.source.vessel))
  } else {
    @rounds.push(shrunk)
  }
}

// Water that went down the drain is never counted on again. Only measuring a pair again can show
// that it had more than the log said.
spec fn counts_on_no_spilled_water(
  round: Round,
  before: Storm,
  after: Storm,
  in_spare: Milliliters?,
  number: Int,
) -> Bool {
  if in_spare is some(found) and round.next_step() is some(step) and step.is_from(number) {
    return after.combined(number) + step.split().bottle <= step.levels().bottle + found
  }

  own = round.steps().first_where(step => step.is_from(number))
  uncounted = if own is some(step) {
    step.source.combined - step.source.backed_by_log(step.marks)
  } else {
    0
  }

  after.combined(number) + drawn(round.steps_taken(), number)
    <= (own?.found?.combined() else (before.combined(number) + uncounted))
}

// Goes back to the plan, with just what's left in each bottle. If the pair in hand is half poured,
// `in_spare` is what its spare was found to hold.
pub fn Outing.discard_jug(edit self, seen: Round, in_spare: Milliliters? = none) {
  spec is_discarded = old @round() == seen
    and if in_spare is some(found) { seen.could_be_half_poured(found, old @notes.storm.crate) }
  claim succeeds
  claim identical(@notes, Notes { ..old @notes, storm: @notes.storm })
  claim if is_discarded {
    @round() is none and seen.spill_leaves(old @notes.storm, @notes.storm, in_spare)
  } else {
    identical(self, old self)
  }

  claim if is_discarded {
    every number in 1..=@notes.storm.filled().size {
      counts_on_no_spilled_water(seen, old @notes.storm, @notes.storm, in_spare, number)
    }
  }

  // The spill is remembered, along with which bottles it used up and which had been dropped.
  claim if is_discarded {
    @notes.storm.had_spill and every step in seen.steps() {
      if step.source.vessel is :bottle(number) and @notes.storm.combined(number) == 0 {
        @notes.storm.loss(number) == if step.amount > 0 { Loss.used_up } else { Loss.dropped }
      }
    }
  }

  // A bottle that wasn't in this mixture keeps the reason that it had.
  claim every number in 1..=@notes.storm.filled().size {
    @notes.storm.loss(number) == (old @notes.storm).loss(number)
      or any step in seen.steps() { step.is_from(number) }
  }

  if not @can_discard(seen, in_spare) { return }
  @abandon(seen, :spill(in_spare))
  @notes.storm.note_spill()
}

fn Outing.can_discard(self, seen: Round, in_spare: Milliliters?) -> Bool {
  if @round() != seen { return false }
  found = in_spare else return true
  seen.could_be_half_poured(found, @notes.storm.crate)
}

pub fn Outing.notes_after_spill(self, seen: Round, in_spare: Milliliters?) -> Notes {
  var after = copy self
  if @can_discard(seen, in_spare) { after.abandon(seen, :spill(in_spare)) }
  after.notes
}

// Why a round is given up. A shortage ends one only while the jug is empty.
type Mishap = spill(in_spare: Milliliters?) | shortage(in_hand: Vessel)

// What the log is to have for the bottle and spare of the step at `at`, when `taken` steps have
// been taken. Less than a mark can't be poured, so a spill that leaves only that has used the
// bottle up.
fn left_after(mishap: Mishap, step: Step, at: Int, taken: Int) -> Levels {
  left = if at < taken and step.amount > 0 {
    step.remainder()
  } else if at == taken and mishap is :spill(some(in_spare)) {
    Levels { ..step.remainder(), spare: in_spare }
  } else {
    return step.levels()
  }

  if mishap is :spill(_) and left.in_whole_marks(step.marks) == 0 { empty } else { left }
}

// This is none if the bottle isn't empty, or is simply lost.
fn loss_after(mishap: Mishap, step: Step, left: Int) -> Loss? {
  if left > 0 or mishap == :shortage(step.source.vessel) { return none }
  if step.levels().combined() == 0 { return :dropped }
  if mishap is :spill(_) { :used_up } else { none }
}

fn Outing.abandon(edit self, round: Round, mishap: Mishap) {
  proved require round.draws_on(@notes.storm)
  proved require if mishap is :spill(some(found)) {
    round.could_be_half_poured(found, @notes.storm.crate)
  }

  claim succeeds and @rounds.is_empty()
  claim if mishap is :spill(in_spare) {
    round.spill_leaves(old @notes.storm, @notes.storm, in_spare)
      and every number in 1..=@notes.storm.filled().size {
        counts_on_no_spilled_water(round, old @notes.storm, @notes.storm, in_spare, number)
      }
  } else {
    round.leaves(old @notes.storm, @notes.storm)
  }

  claim identical(@notes, Notes { ..old @notes, storm: @notes.storm })
  claim every step in round.steps() {
    if step.source.vessel is :bottle(number) {
      @notes.storm.loss(number) == loss_after(mishap, step, @notes.storm.combined(number))
        and (@notes.storm.combined(number) > 0
          or (step.amount > 0) == (step.levels().combined() > 0))
    }
  }

  claim every number in 1..=@notes.storm.filled().size {
    @notes.storm.loss(number) == (old @notes.storm).loss(number)
      or any step in round.steps() { step.is_from(number) }
  }

  spec (before, steps) = (@notes.storm, round.steps())
  proof steps_draw_on(round, before)
  @rounds.clear()
  taken = round.steps_taken().size
  for at, step in round.steps() {
    invariant @notes.storm.differs_only_in_levels(before)
      and @notes.storm.filled().size == before.filled().size
    invariant every i in 0..at {
      if steps[i].source.vessel is :bottle(done) {
        @notes.storm.levels(done) == left_after(mishap, steps[i], i, taken)
          and @notes.storm.loss(done) == loss_after(mishap, steps[i], @notes.storm.combined(done))
      }
    }

    invariant every other in 1..=before.filled().size {
      (@notes.storm.levels(other) == before.levels(other)
          and @notes.storm.loss(other) == before.loss(other))
        or any i in 0..at { steps[i].is_from(other) }
    }

    :bottle(number) = step.source.vessel else continue
    left = left_after(mishap, step, at, taken)
    @notes.storm.set_levels(number, left, loss_after(mishap, step, left.combined()))
  }

  prove every number in 1..=before.filled().size {
    if mishap is :spill(in_spare) {
      round.spill_leaves_bottle(before, @notes.storm, in_spare, number)
        and counts_on_no_spilled_water(round, before, @notes.storm, in_spare, number)
    } else {
      round.leaves_bottle(before, @notes.storm, number)
    }
  } by {
    one_bottle_is_left(round, mishap, before, @notes.storm, number)
  }
}

// Keeps the site, its table and the crate for the next storm.
pub fn Outing.clear_storm(edit self, seen: Outing) {
  claim if old self == seen {
    @round() is none
      and @site == seen.site
      and @notes == Notes { ..seen.notes, storm: Storm(seen.notes.storm.crate) }
  } else {
    identical(self, old self)
  }

  if self != seen { return }
  @notes.storm = Storm(@notes.storm.crate)
  @rounds.clear()
}
